// A sneak preview: one free showing of a film that isn't booked, for an invited crowd.
import random { Rng }
import ./buzz { Verdict }
import ./films { Film, FilmId }
import ./runs { Run }
import ./schedule { Screen, Showing }
import ./screenings { Screening }
import ./slate { Offer }
import ./times { Day, Showtime }
import ./town { Party, PersonId, Town }
import ./outings

// The crowds that can be invited. A party is in the last one whose age all its members have
// reached.
pub table Crowd | youngest: Int {
  families      | 0
  teens         | 13
  young         | 18
  workers       | 30
  retirees      | 60
}

fn crowd_of(town: Town, party: Party) -> Crowd {
  claim is_in_crowd(town, party, result)

  age = party.members.map(id => town.people[id].age).min() else panic("a party has members")
  Crowd.all.last_where(crowd => crowd.youngest <= age) else panic("no age is negative")
}

// This has its own ages, so that a slip in the table can't change both.
spec fn is_in_crowd(town: Town, party: Party, crowd: Crowd) -> Bool {
  match crowd {
    :families => has_under(town, party, 13)
    :teens => has_under(town, party, 18) and not has_under(town, party, 13)
    :young => has_under(town, party, 30) and not has_under(town, party, 18)
    :workers => has_under(town, party, 60) and not has_under(town, party, 30)
    :retirees => not has_under(town, party, 60)
  }
}

spec fn has_under(town: Town, party: Party, age: Int) -> Bool {
  any id in party.members {
    0 <= Int(id) < town.people.size and town.people[id].age < age
  }
}

pub data Invitation { screen: Screen, day: Day, start: Showtime, crowd: Crowd }

// A preview that's arranged for the coming week.
pub data Preview { film: Film, invitation: Invitation }

pub fn Preview.showing(self) -> Showing {
  claim result.is_of(@film)
  claim (result.screen, result.day, result.start)
    == (@invitation.screen, @invitation.day, @invitation.start)

  Invitation { screen, day, start, .. } = @invitation
  Showing { film: @film.id, runtime: @film.runtime, screen, day, start }
}

// A preview once it has played, with its guests and what they thought.
pub type PlayedPreview {
  pub readonly arranged: Preview,
  pub readonly screening: Screening,
  pub readonly cards: List<Verdict>,
}
  claim @screening.showing == @arranged.showing()

  // Every guest fills in one comment card.
  claim @cards.size == @screening.headcount

pub fn PlayedPreview.guests(self) -> Size { @screening.headcount }

pub spec fn guest_seats(preview: PlayedPreview?, id: PersonId) -> Int {
  if preview is some(played) { played.screening.audience().count_of(id) } else { 0 }
}

pub spec fn was_guest(preview: PlayedPreview?, film: FilmId, id: PersonId) -> Bool {
  preview is some(played) and played.arranged.film.id == film and guest_seats(preview, id) > 0
}

// The party was invited, and all its members are free, old enough and willing.
spec fn would_come(town: Town, party: Party, preview: Preview, run: Run) -> Bool {
  is_in_crowd(town, party, preview.invitation.crowd)
    and outings.suits(town, party, run, preview.showing())
}

fn accepts_invitation(town: Town, party: Party, preview: Preview, run: Run) -> Bool {
  proved require run.film == preview.film

  claim result == would_come(town, party, preview, run)

  crowd_of(town, party) == preview.invitation.crowd
    and outings.can_all_make(town, party, preview.showing())
    and party.members.all(id => outings.accepts(town, id, run))
}

// One of the party has been out, perhaps to this screening, or it has too few seats left for them.
spec fn is_dealt_with(party: Party, screening: Screening, been_out: Set<PersonId>) -> Bool {
  (any id in party.members { been_out.has(id) })
    or screening.headcount + party.members.size > screening.showing.screen.seats
}

// Seats the guests, and adds them to `been_out`. Their talk stays with the offer.
pub fn hold(
  edit rng: Rng,
  town: Town,
  preview: Preview,
  edit offer: Offer,
  edit been_out: Set<PersonId>,
) -> PlayedPreview {
  proved require offer.film == preview.film

  claim result.arranged == preview

  // Guests come as whole parties, and only to what they can all make and will accept.
  spec opening = (old offer).opening()
  claim every party in result.screening.parties {
    town.parties.has(party) and would_come(town, party, preview, opening)
  }

  // Such a party is only left out if one of them has been out this week, or if it doesn't fit.
  claim every party in town.parties {
    if would_come(town, party, preview, opening) {
      is_dealt_with(party, result.screening, been_out)
    }
  }

  // It's each guest's one outing of the week, and nobody else's.
  claim every id: PersonId {
    Int(been_out.has(id)) == Int((old been_out).has(id)) + guest_seats(result, id)
  }

  // Just the guests become viewers, and each one's card is their verdict.
  claim every id: PersonId {
    offer.buzz.verdicts.has(id)
      == ((old offer).buzz.verdicts.has(id) or guest_seats(result, id) > 0)
  }

  claim every at, id in result.screening.audience() {
    result.cards.get(at) == offer.buzz.verdicts.get(id)
  }

  // Guests weigh up the film as they would in its opening week, by the same rules as anyone who
  // pays, and those rules take a Run. The film isn't booked, so only the talk is kept afterward.
  var run = offer.opening()
  var queue = town.parties.filter(party => accepts_invitation(town, party, preview, run))
  rng.shuffle(edit queue)

  prove every party in town.parties {
    if would_come(town, party, preview, run) { queue.has(party) }
  }

  screening = seat_in_turn(edit rng, town, preview.showing(), queue, edit run, edit been_out)
  guests = screening.parties.flat_map(party => party.members)
  cards = guests.map(id => run.buzz.verdicts.get(id) else panic("every guest gets a verdict"))
  offer.buzz = run.buzz
  PlayedPreview { arranged: preview, screening, cards }
}

// Seats each party that fits and hasn't been out.
fn seat_in_turn(
  edit rng: Rng,
  town: Town,
  showing: Showing,
  queue: [Party],
  edit run: Run,
  edit been_out: Set<PersonId>,
) -> Screening {
  proved require every party in queue { outings.suits(town, party, run, showing) }

  claim result.showing == showing and result.audience().size == result.headcount
  claim every party in result.parties { queue.has(party) }
  claim every party in queue { is_dealt_with(party, result, been_out) }
  claim every id: PersonId {
    Int(been_out.has(id)) == Int((old been_out).has(id)) + result.audience().count_of(id)
  }

  claim every id: PersonId {
    run.buzz.verdicts.has(id)
      == ((old run).buzz.verdicts.has(id) or result.audience().count_of(id) > 0)
  }

  var screening = Screening.new(showing)
  for at, party in queue {
    invariant screening.showing == showing and screening.audience().size == screening.headcount
    invariant every earlier in queue[..at] { is_dealt_with(earlier, screening, been_out) }

    invariant every id: PersonId {
      Int(been_out.has(id)) == Int((old been_out).has(id)) + screening.audience().count_of(id)
    }

    // Seating one party doesn't change anyone else's mind.
    invariant run.film == (old run).film and run.weeks_played == (old run).weeks_played
    invariant every id: PersonId {
      been_out.has(id) or run.buzz.verdicts.get(id) == (old run).buzz.verdicts.get(id)
    }

    if party.members.any(id => been_out.has(id)) or not screening.has_room(party) { continue }
    screening.seat(edit rng, town, party, edit run)
    been_out.extend(party.members)
    prove been_out.has(party.members[0])
  }

  screening
}
