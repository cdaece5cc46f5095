// How a party decides what to see. It takes one member who wants to go, and nobody who refuses.
import ./films { Film, Runtime }
import ./runs { Run }
import ./schedule { Showing }
import ./times { Day, Showtime }
import ./town { Party, PersonId, Town }

// With this much interest, someone will go along with the others.
pub const willing = 30

// With this much, they'll suggest it themselves.
const keen = 50

// Friends can talk someone into a film, but only so far.
const most_sway = 40

fn interest(town: Town, id: PersonId, run: Run) -> Int {
  // Someone who loved a film will come again with others, and nobody else sees one twice.
  if run.buzz.verdicts.get(id) is some(verdict) {
    return if verdict is :loved { willing } else { 0 }
  }

  town.people[id].taste(run.film.genre) + run.publicity() + min(run.buzz.sway(id), most_sway)
}

// The next three state the rules for claims. They share only the tables of ratings and verdicts
// with the code, so that a slip in its arithmetic or thresholds can't change both.
spec fn newcomers_interest(town: Town, id: PersonId, run: Run) -> Int {
  words = run.buzz.heard.get(id) else []
  talk = words.sum(word => word.verdict.sway / if word.is_secondhand { 2 } else { 1 })
  ads = run.film.publicity * 8 / (8 + run.weeks_played)
  town.people[id].tastes[Int(run.film.genre)] + ads + min(talk, 40)
}

// Nobody is let in under age, or is taken back to a film that they didn't love.
pub spec fn will_accept(town: Town, id: PersonId, run: Run) -> Bool {
  0 <= Int(id) < town.people.size
    and town.people[id].age >= run.film.rating.minimum_age
    and match run.buzz.verdicts.get(id) {
      some(verdict) => verdict is :loved
      none => newcomers_interest(town, id, run) >= 30
    }
}

// Everyone accepts the film, and someone who hasn't seen it is keen.
pub spec fn wants(town: Town, party: Party, run: Run) -> Bool {
  (every id in party.members { will_accept(town, id, run) }) and any id in party.members {
    not run.buzz.verdicts.has(id) and newcomers_interest(town, id, run) >= 50
  }
}

pub fn accepts(town: Town, id: PersonId, run: Run) -> Bool {
  claim result == will_accept(town, id, run)

  town.people[id].age >= run.film.rating.minimum_age and interest(town, id, run) >= willing
}

// Whether every member is free on this day, for `runtime` minutes from `start`.
pub fn can_all_stay(town: Town, party: Party, day: Day, start: Showtime, runtime: Runtime) -> Bool {
  claim result == are_free(town, party, day, start, runtime)

  party.members.all(id => {
    town.people[id].window(day) is some(free)
      and free.from <= start
      and start + runtime <= free.until
  })
}

pub fn can_all_make(town: Town, party: Party, showing: Showing) -> Bool {
  can_all_stay(town, party, showing.day, showing.start, showing.runtime)
}

// How much a party wants to see a film, or none if it won't go. The keenest and the most reluctant
// member count equally, so a film that suits everyone can beat one member's favorite.
pub fn enthusiasm(town: Town, party: Party, run: Run) -> Int? {
  claim (result is not none) == wants(town, party, run)

  if not party.members.all(id => accepts(town, id, run)) { return none }
  interests = party.members.map(id => interest(town, id, run))
  highest = try interests.max()
  lowest = try interests.min()
  if highest >= keen { (highest + lowest) / 2 } else { none }
}

pub spec fn are_free(town: Town, party: Party, day: Day, start: Int, runtime: Int) -> Bool {
  every id in party.members {
    0 <= Int(id) < town.people.size
      and town.people[id].windows[Int(day)] is some(window)
      and window.from <= start
      and start + runtime <= window.until
  }
}

// The showing is of this film, and every member accepts it and is free from its start to its end.
pub spec fn suits(town: Town, party: Party, run: Run, showing: Showing) -> Bool {
  showing.film == run.film.id
    and are_free(town, party, showing.day, showing.start, showing.runtime)
    and every id in party.members { will_accept(town, id, run) }
}

// `run` and `showing` are positions in the lists that `plans` was given.
pub data Plan { run: Size, showing: Size, enthusiasm: Int }

spec fn has_plan(found: [Plan], run: Int, showing: Int) -> Bool {
  any plan in found { plan.run == run and plan.showing == showing }
}

// With nothing to choose between two showings, a party tries the earlier first, and at the same
// time the large screen first.
spec fn may_precede(a: Plan, b: Plan, showings: [Showing], ideal_start: Int) -> Bool {
  first = showings.get(a.showing) else return false
  second = showings.get(b.showing) else return false
  (first_gap, second_gap) = ((first.start - ideal_start).abs(), (second.start - ideal_start).abs())
  if a.enthusiasm != b.enthusiasm { return a.enthusiasm > b.enthusiasm }
  if first_gap != second_gap { return first_gap < second_gap }
  if first.start != second.start { return first.start < second.start }
  first.screen is :large or second.screen is :small
}

// Returns the showings that a party would go to, best first. The film matters more than the time.
pub fn plans(
  town: Town,
  party: Party,
  runs: [Run],
  showings: [Showing],
  ideal_start: Int,
) -> List<Plan> {
  claim every plan in result {
    plan.run < runs.size
      and plan.showing < showings.size
      and wants(town, party, runs[plan.run])
      and suits(town, party, runs[plan.run], showings[plan.showing])
  }

  // No showing that the party wants and can make is left out.
  claim every r, run in runs {
    every s, showing in showings {
      if wants(town, party, run) and suits(town, party, run, showing) { has_plan(result, r, s) }
    }
  }

  claim every i in 0..result.size {
    every j in 0..i { may_precede(result[j], result[i], showings, ideal_start) }
  }

  var found = List<Plan>()
  for run_at, run in runs {
    invariant every r in 0..run_at {
      every s, each in showings {
        if wants(town, party, runs[r]) and suits(town, party, runs[r], each) {
          has_plan(found, r, s)
        }
      }
    }

    level = enthusiasm(town, party, run) else continue
    for showing_at, showing in showings {
      if showing.film == run.film.id and can_all_make(town, party, showing) {
        found.push(Plan { run: run_at, showing: showing_at, enthusiasm: level })
      }
    }
  }

  found.sort_by(plan => {
    showing = showings[plan.showing]
    (-plan.enthusiasm, (showing.start - ideal_start).abs(), showing.place_in_day())
  })

  found
}

// One member of a party would rather have seen another film, which a companion refused to try.
pub data Compromise { fan: PersonId, wanted: Film, objector: PersonId }

pub spec fn Compromise.is_within(self, party: Party) -> Bool {
  party.members.has(@fan) and party.members.has(@objector)
}

// As the ads and the talk stand in `playing`, the two disagree about the other film, and the fan is
// keener on it than on the chosen one. Someone who's coming back to a film is only just willing.
pub spec fn Compromise.is_real(self, town: Town, chosen: Run, playing: [Run]) -> Bool {
  any other in playing {
    other.film == @wanted
      and will_accept(town, @fan, other)
      and not will_accept(town, @objector, other)
      and newcomers_interest(town, @fan, other)
        > if chosen.buzz.verdicts.has(@fan) { 30 } else { newcomers_interest(town, @fan, chosen) }
  }
}

// Returns what a party gives up by choosing this film. Ads fade and talk spreads, so this can't be
// worked out after the day.
pub fn compromise(town: Town, party: Party, chosen: Run, playing: [Run]) -> Compromise? {
  proved require wants(town, party, chosen)

  claim if result is some(made) {
    made.is_within(party) and made.is_real(town, chosen, playing)
  }

  for other in playing {
    if party.members.any(id => other.buzz.verdicts.has(id)) { continue }
    fan = party.members.first_where(id => {
      accepts(town, id, other) and interest(town, id, other) > interest(town, id, chosen)
    }) else continue

    objector = party.members.first_where(id => not accepts(town, id, other)) else continue
    return Compromise { fan, wanted: other.film, objector }
  }

  none
}
