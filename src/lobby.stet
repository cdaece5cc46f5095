// Listens in the lobby after a week. Every remark is true of real townspeople, but it's a small
// sample, so it can still mislead.
import random { Rng }
import ./accounts { Accounts }
import ./buzz { Verdict }
import ./films { Film }
import ./outings { Compromise }
import ./previews { was_guest }
import ./runs { Run }
import ./schedule { Showing }
import ./screenings { Screening, had_ticket }
import ./times { Day, Showtime, hour }
import ./town { Party, PersonId, Town }

// The kinds of showing that people ask for.
pub table Wish    | start: Showtime | on_weekend: Bool {
  weekday_matinee | 14 * hour       | false
  weekend_matinee | 14 * hour       | true
  after_school    | 17 * hour       | false
  weekday_evening | 19 * hour       | false
  weekend_evening | 19 * hour       | true
  weekday_late    | 20 * hour       | false
  weekend_late    | 20 * hour       | true
}

fn Wish.days(self) -> List<Day> { Day.all.filter(day => day.is_weekend() == @on_weekend) }

pub type Remark =
  | exit_poll(asked: Int, pleased: Int, heard_praise: Int)
  | review(viewer: PersonId, Verdict)
  | recommended(viewer: PersonId, source: PersonId)
  | warned_off(listener: PersonId, source: PersonId)
  | compromise(Compromise)
  | request(caller: PersonId, Wish, Day)

const poll_size = 12

// A wish gets a mention when this many parties share it.
const parties_for_a_request = 25

spec fn was_told(run: Run, listener: PersonId, source: PersonId, verdict: Verdict) -> Bool {
  run.buzz.verdicts.get(source) == verdict
    and run.buzz.heard.get(listener) is some(words)
    and any word in words { word.source == source and not word.is_secondhand }
}

spec fn is_first_viewing(film: Film, id: PersonId, week: [Screening], earlier: [Accounts]) -> Bool {
  had_ticket(week, film.id, id) and every past in earlier {
    not had_ticket(past.screenings, film.id, id) and not was_guest(past.preview, film.id, id)
  }
}

spec fn is_old_enough(town: Town, film: Film, id: PersonId) -> Bool {
  0 <= Int(id) < town.people.size and town.people[id].age >= film.rating.minimum_age
}

// A party made this compromise on its way in to this film.
spec fn was_made(week: [Screening], film: Film, made: Compromise) -> Bool {
  any screening in week {
    screening.showing.film == film.id and screening.compromises.has(made)
  }
}

// The caller's party wants the film, and could sit through the showing that they ask for.
spec fn would_come(town: Town, run: Run, caller: PersonId, wish: Wish, day: Day) -> Bool {
  any party in town.parties {
    party.members.has(caller)
      and outings.wants(town, party, run)
      and outings.are_free(town, party, day, wish.start, run.film.runtime)
  }
}

spec fn is_granted_by(showing: Showing, film: Film, wish: Wish, day: Day) -> Bool {
  showing.is_of(film) and showing.day == day and showing.start == wish.start
}

spec fn is_true(
  remark: Remark,
  town: Town,
  run: Run,
  week: [Screening],
  regular: [Showing],
  earlier: [Accounts],
) -> Bool {
  match remark {
    :exit_poll(_, _, _) => true  // The usher's counts are only tested.
    :review(viewer, verdict) => run.buzz.verdicts.get(viewer) == verdict
    :recommended(viewer, source) => run.buzz.verdicts.has(viewer)
      and is_first_viewing(run.film, viewer, week, earlier)
      and was_told(run, viewer, source, :loved)
    :warned_off(listener, source) => not run.buzz.verdicts.has(listener)
      and is_old_enough(town, run.film, listener)
      and was_told(run, listener, source, :disliked)
    :compromise(made) => was_made(week, run.film, made)
    :request(caller, wish, day) => would_come(town, run, caller, wish, day)
      and every showing in regular { not is_granted_by(showing, run.film, wish, day) }
  }
}

// Returns what's being said about one of the films that just played. `regular` is the whole
// schedule, with any showings that a preview set aside, and `earlier` is the weeks before this one.
pub fn overhear(
  edit rng: Rng,
  town: Town,
  run: Run,
  week: [Screening],
  regular: [Showing],
  earlier: [Accounts],
) -> List<Remark> {
  claim every remark in result { is_true(remark, town, run, week, regular, earlier) }

  own = week.filter(screening => screening.showing.film == run.film.id)
  parties = own.flat_map(screening => screening.parties)
  polled = rng.sample(parties.flat_map(party => party.members), poll_size)
  prove every id in polled {
    any each in own { each.audience().has(id) }
  }

  prove every id in polled { had_ticket(week, run.film.id, id) }

  var remarks = List<Remark>()
  if polled.first() is some(viewer) {
    remarks.push(exit_poll(run, polled))
    remarks.push(:review(viewer, verdict_of(run, viewer)))
  }

  compromises = own.flat_map(screening => screening.compromises)
  prove every made in compromises { was_made(week, run.film, made) }

  anecdotes = [
    rng.choice(polled.filter_map(viewer => recommendation(run, viewer, earlier))),
    rng.choice(
      rng.sample(run.buzz.heard.keys(), poll_size).filter_map(id => warning(town, run, id))
    ),
    rng.choice(compromises).map(made => Remark.compromise(made)),
  ]
  prove every found in anecdotes {
    if found is some(remark) { is_true(remark, town, run, week, regular, earlier) }
  }

  if rng.choice(anecdotes.filter_map(found => found)) is some(anecdote) { remarks.push(anecdote) }
  showings = regular.filter(showing => showing.film == run.film.id)
  if request(edit rng, town, run, showings) is some(asked) { remarks.push(asked) }
  remarks
}

fn verdict_of(run: Run, viewer: PersonId) -> Verdict {
  run.buzz.verdicts.get(viewer) else panic("everyone who's admitted gets a verdict")
}

fn exit_poll(run: Run, polled: [PersonId]) -> Remark {
  pleased = polled.count(viewer => verdict_of(run, viewer) is :loved | :liked)
  :exit_poll(polled.size, pleased, polled.count(viewer => run.buzz.sway(viewer) > 0))
}

fn told_firsthand(run: Run, listener: PersonId, verdict: Verdict) -> PersonId? {
  words = try run.buzz.heard.get(listener)
  words.first_where(word => word.verdict == verdict and not word.is_secondhand)?.source
}

fn recommendation(run: Run, viewer: PersonId, earlier: [Accounts]) -> Remark? {
  if earlier.any(past => past.has_viewer(run.film.id, viewer)) { return none }
  :recommended(viewer, try told_firsthand(run, viewer, :loved))
}

fn warning(town: Town, run: Run, listener: PersonId) -> Remark? {
  if town.people[listener].age < run.film.rating.minimum_age { return none }
  if run.buzz.verdicts.has(listener) or run.buzz.sway(listener) >= 0 { return none }
  :warned_off(listener, try told_firsthand(run, listener, :disliked))
}

// Finds the kind of showing that the most parties are missing, and the day that suits most of them.
fn request(edit rng: Rng, town: Town, run: Run, showings: [Showing]) -> Remark? {
  claim if result is some(remark) {
    remark is :request(caller, wish, day)
      and would_come(town, run, caller, wish, day)
      and every showing in showings { not is_granted_by(showing, run.film, wish, day) }
  }

  waiting = town.parties.filter(party => outings.enthusiasm(town, party, run) is not none)
  wishes = Wish.all.map(
    wish => (wish, waiting.filter(party => would_gain(town, party, run.film, showings, wish)))
  )
  (wish, parties) = try wishes.max_by(each => each.1.size)
  if parties.size < parties_for_a_request { return none }

  days = wish.days()
  day = days.max_by(each => parties.count(party => can_come(town, party, run.film, wish, each)))
    else panic("every wish has some days")
  callers = parties.filter(party => can_come(town, party, run.film, wish, day))
  caller = callers[rng.below(callers.size)]
  prove waiting.has(caller) and would_gain(town, caller, run.film, showings, wish)
  prove town.parties.has(caller) and outings.wants(town, caller, run)
  prove outings.are_free(town, caller, day, wish.start, run.film.runtime)
  :request(caller.members[0], wish, day)
}

// Whether the party could make the showing that's wished for, but none that's on those days now.
fn would_gain(town: Town, party: Party, film: Film, showings: [Showing], wish: Wish) -> Bool {
  claim if result {
    every showing in showings {
      not (wish.days().has(showing.day)
        and outings.are_free(town, party, showing.day, showing.start, showing.runtime))
    }
  }

  days = wish.days()
  is_served =
    showings.any(showing => days.has(showing.day) and outings.can_all_make(town, party, showing))
  not is_served and days.any(day => can_come(town, party, film, wish, day))
}

fn can_come(town: Town, party: Party, film: Film, wish: Wish, day: Day) -> Bool {
  claim result == outings.are_free(town, party, day, wish.start, film.runtime)

  wished = Showing { film: film.id, runtime: film.runtime, screen: :small, day, start: wish.start }
  outings.can_all_make(town, party, wished)
}
