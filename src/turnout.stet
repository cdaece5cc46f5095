// Plays out a week in the town, a day at a time.
import random { Rng }
import ./outings
import ./previews { PlayedPreview, Preview, guest_seats, was_guest }
import ./runs { Run, are_distinct }
import ./schedule { Schedule, Showing }
import ./screenings { Screening, had_ticket, showings_of, tickets_held }
import ./slate { Offer }
import ./times { Day, hour }
import ./town { Party, PersonId, Town }

// The chance that a party thinks of going out.
table chance_of_outing(day: Day) -> F64 {
  :friday   => 0.15
  :saturday => 0.22
  :sunday   => 0.15
  else      => 0.07
}

// With this much enthusiasm, a party that thinks of going out always does.
const irresistible = 70

// The films, their contracts and their ages are the same. Only the word of mouth may differ.
spec fn are_same_bookings(before: [Run], now: [Run]) -> Bool {
  now.size == before.size and every at in 0..now.size {
    now[at].film == before[at].film and now[at].weeks_played == before[at].weeks_played
  }
}

// Each film's viewers are those that it had before, and the people with tickets for it.
spec fn viewers_match_tickets(before: [Run], now: [Run], screenings: [Screening]) -> Bool {
  now.size == before.size and every at in 0..now.size {
    every id: PersonId {
      now[at].buzz.verdicts.has(id)
        == (before[at].buzz.verdicts.has(id) or had_ticket(screenings, before[at].film.id, id))
    }
  }
}

// The offers keep their terms and deadlines, and their only new viewers are the preview's guests.
spec fn offers_match_guests(before: [Offer], now: [Offer], played: PlayedPreview?) -> Bool {
  now.size == before.size and every at in 0..now.size {
    now[at].film == before[at].film
      and now[at].first_week == before[at].first_week
      and every id: PersonId {
        now[at].buzz.verdicts.has(id)
          == (before[at].buzz.verdicts.has(id) or was_guest(played, before[at].film.id, id))
      }
  }
}

// Only the town's own parties are seated, whole, and where they're all free and old enough.
spec fn all_belong(town: Town, runs: [Run], screenings: [Screening]) -> Bool {
  every screening in screenings {
    every party in screening.parties {
      town.parties.has(party) and may_attend(town, runs, party, screening.showing)
    }
  }
}

spec fn may_attend(town: Town, runs: [Run], party: Party, showing: Showing) -> Bool {
  outings.are_free(town, party, showing.day, showing.start, showing.runtime) and any run in runs {
    run.film.id == showing.film
      and every id in party.members { town.people[id].age >= run.film.rating.minimum_age }
  }
}

// Returns each of the schedule's showings with its audience, and the preview with its guests. It
// updates the word of mouth of each film that's playing or on offer.
pub fn screen_week(
  edit rng: Rng,
  town: Town,
  schedule: Schedule,
  preview: Preview?,
  edit runs: [Run],
  edit offers: [Offer],
) -> (List<Screening>, PlayedPreview?) {
  proved require are_distinct(runs) and offers.all_distinct(offer => offer.film.id)

  // Each of the schedule's showings is screened once, and nothing else is.
  claim is_permutation(showings_of(result.0), schedule.showings)

  // So is the preview.
  claim result.1?.arranged == preview

  // Nobody has two seats in a week, so nobody is in two places at once.
  claim every id: PersonId { tickets_held(result.0, id) + guest_seats(result.1, id) <= 1 }

  claim are_same_bookings(old runs, runs)
  claim viewers_match_tickets(old runs, runs, result.0)
  claim offers_match_guests(old offers, offers, result.1)
  claim all_belong(town, old runs, result.0)

  var week = List<Screening>(), been_out = Set<PersonId>(), queue = copy town.parties
  var played: PlayedPreview? = none
  for day_at, day in Day.all {
    invariant is_permutation(
      showings_of(week),
      schedule.showings.filter(each => Int(each.day) < day_at),
    )
    invariant every id: PersonId {
      tickets_held(week, id) + guest_seats(played, id) == Int(been_out.has(id))
    }

    invariant are_same_bookings(old runs, runs) and viewers_match_tickets(old runs, runs, week)

    // The queue is only reordered, so just the town's own parties are ever seated.
    invariant all_belong(town, old runs, week) and every party in queue { town.parties.has(party) }

    invariant offers_match_guests(old offers, offers, played)
    invariant played?.arranged
      == if preview is some(due) and Int(due.invitation.day) < day_at { preview } else { none }

    // The guests were invited ahead, so they're seated before anyone makes plans for the day.
    if preview is some(due) and due.invitation.day == day {
      edit offer = offers.first_where(each => each.film == due.film)
        else panic("only a film on offer is previewed")
      played = previews.hold(edit rng, town, due, edit offer, edit been_out)
    }

    showings = schedule.showings_on(day)
    week += sell_tickets(edit rng, town, day, showings, edit queue, edit been_out, edit runs)
    spread_talk(edit rng, town, edit runs, edit offers)
  }

  (week, played)
}

// Returns a day's showings with their audiences. The parties get their turns in a new order each
// day, so that nobody is always first in line.
fn sell_tickets(
  edit rng: Rng,
  town: Town,
  day: Day,
  showings: [Showing],
  edit queue: [Party],
  edit been_out: Set<PersonId>,
  edit runs: [Run],
) -> List<Screening> {
  proved require are_distinct(runs) and every party in queue { town.parties.has(party) }

  claim showings_of(result) == showings
  claim every id: PersonId {
    Int(been_out.has(id)) == Int((old been_out).has(id)) + tickets_held(result, id)
  }

  claim are_same_bookings(old runs, runs) and viewers_match_tickets(old runs, runs, result)
  claim all_belong(town, old runs, result) and every party in queue { town.parties.has(party) }

  var today = showings.map(showing => Screening.new(showing))
  rng.shuffle(edit queue)
  for party in queue {
    invariant showings_of(today) == showings
    invariant every id: PersonId {
      Int(been_out.has(id)) == Int((old been_out).has(id)) + tickets_held(today, id)
    }

    invariant are_same_bookings(old runs, runs) and viewers_match_tickets(old runs, runs, today)
    invariant all_belong(town, old runs, today)

    if not rng.chance(chance_of_outing(day)) { continue }
    if party.members.any(id => been_out.has(id)) { continue }
    if go_out(edit rng, town, party, edit today, edit runs) { been_out.extend(party.members) }
  }

  today
}

// Passes a day's talk about each film, whether it's playing or was only previewed.
fn spread_talk(edit rng: Rng, town: Town, edit runs: [Run], edit offers: [Offer]) {
  for edit run in runs { run.buzz.spread(edit rng, town) }
  for edit offer in offers { offer.buzz.spread(edit rng, town) }
}

// Returns whether the party saw a film. If its first choice is full, it tries the others in turn.
fn go_out(
  edit rng: Rng,
  town: Town,
  party: Party,
  edit today: [Screening],
  edit runs: [Run],
) -> Bool {
  proved require are_distinct(runs)

  claim showings_of(today) == showings_of(old today)
  claim every id: PersonId {
    tickets_held(today, id) == tickets_held(old today, id) + Int(result and party.members.has(id))
  }

  claim are_same_bookings(old runs, runs)
  claim every at, screening in today {
    screening.parties == (old today)[at].parties
      or (screening.parties == (old today)[at].parties + [party]
        and may_attend(town, old runs, party, screening.showing))
  }

  // A compromise is only noted if it's true at the moment that the party chooses.
  claim every at, screening in today {
    every made in screening.compromises {
      (old today)[at].compromises.has(made) or any chosen in old runs {
        chosen.film.id == screening.showing.film and made.is_real(town, chosen, old runs)
      }
    }
  }

  // For each film and person, either nothing changes, or they now have a ticket and are a viewer.
  claim every at, run in runs {
    every id: PersonId {
      is_viewer = run.buzz.verdicts.has(id)
      has_ticket = had_ticket(today, run.film.id, id)
      was_viewer = (old runs)[at].buzz.verdicts.has(id)
      (is_viewer and has_ticket)
        or (is_viewer == was_viewer and has_ticket == had_ticket(old today, run.film.id, id))
    }
  }

  ideal_start = rng.between(16 * hour, 22 * hour)
  plans = outings.plans(town, party, runs, today.map(screening => screening.showing), ideal_start)
  favorite = plans.first() else return false
  if favorite.enthusiasm < rng.between(outings.willing, irresistible) { return false }

  plan = plans.first_where(each => today[each.showing].has_room(party)) else {
    today[favorite.showing].turn_away(party)
    return false
  }

  compromise = outings.compromise(town, party, runs[plan.run], runs)
  today[plan.showing].admit(edit rng, town, party, edit runs[plan.run], compromise)
  true
}
