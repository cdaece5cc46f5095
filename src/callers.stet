// People who want to see a film but can't make its showings, and call to ask for another time.
import random { Rng }
import ./films { Film }
import ./outings
import ./runs { Run }
import ./schedule { Showing }
import ./times { Day, Showtime, hour }
import ./town { Party, PersonId, Town }

// The kinds of showing that people ask for. Of two that are as common, the first here is reported,
// so keep the earlier times first, and at each time the weekdays before the weekend.
pub table Wish    | start: Showtime | on_weekend: Bool {
  weekday_matinee | 14 * hour       | false
  weekend_matinee | 14 * hour       | true
  after_school    | 17 * hour       | false
  weekday_evening | 19 * hour       | false
  weekend_evening | 19 * hour       | true
  weekday_late    | 20 * hour       | false
  weekend_late    | 20 * hour       | true
}

fn Wish.days(self) -> List<Day> { Day.all.filter(day => day.is_weekend() == @on_weekend) }

// A wish gets a mention when this many parties share it.
const parties_for_a_request = 25

pub data Request { caller: PersonId, wish: Wish, day: Day }

// The caller's party wants the film, and could sit through the showing that they ask for, which
// the film doesn't have already.
pub spec fn Request.is_real(self, town: Town, run: Run, regular: [Showing]) -> Bool {
  (any party in town.parties {
    party.members.has(@caller)
      and outings.wants(town, party, run)
      and outings.are_free(town, party, @day, @wish.start, run.film.runtime)
  })
    and every showing in regular {
      not (showing.is_of(run.film) and showing.day == @day and showing.start == @wish.start)
    }
}

// Finds the kind of showing that the most parties are missing, and the day that suits most of them.
// `regular` is the whole schedule, with any showings that a preview set aside.
pub fn commonest_request(edit rng: Rng, town: Town, run: Run, regular: [Showing]) -> Request? {
  claim if result is some(request) { request.is_real(town, run, regular) }

  showings = regular.filter(showing => showing.film == run.film.id)
  waiting = town.parties.filter(party => outings.enthusiasm(town, party, run) is not none)
  wishes = Wish.all.map(
    wish => (wish, waiting.filter(party => would_gain(town, party, run.film, showings, wish)))
  )
  (wish, parties) = try wishes.max_by(each => each.1.size)
  if parties.size < parties_for_a_request { return none }

  days = wish.days()
  day = days.max_by(each => parties.count(party => can_come(town, party, run.film, wish, each)))
    else panic("every wish has some days")
  callers = parties.filter(party => can_come(town, party, run.film, wish, day))
  caller = callers[rng.below(callers.size)]
  prove waiting.has(caller) and would_gain(town, caller, run.film, showings, wish)
  prove town.parties.has(caller) and outings.wants(town, caller, run)
  Request { caller: caller.members[0], wish, day }
}

// Whether the party could make the showing that's wished for, but none that's on those days now.
fn would_gain(town: Town, party: Party, film: Film, showings: [Showing], wish: Wish) -> Bool {
  claim if result {
    every showing in showings {
      not (wish.days().has(showing.day)
        and outings.are_free(town, party, showing.day, showing.start, showing.runtime))
    }
  }

  days = wish.days()
  is_served =
    showings.any(showing => days.has(showing.day) and outings.can_all_make(town, party, showing))
  not is_served and days.any(day => can_come(town, party, film, wish, day))
}

fn can_come(town: Town, party: Party, film: Film, wish: Wish, day: Day) -> Bool {
  outings.can_all_stay(town, party, day, wish.start, film.runtime)
}
