// A sneak preview: one free showing of a film that isn't booked, for an invited crowd.
import random { Rng }
import ./buzz { Verdict }
import ./films { Film, FilmId }
import ./runs { Run }
import ./schedule { Screen, Showing }
import ./screenings { Screening }
import ./times { Day, Showtime }
import ./town { Party, PersonId, Town }
import ./outings

// The crowds that can be invited. A party is in the last one whose age all its members have
// reached.
pub table Invitees | youngest: Int {
  families         | 0
  teens            | 13
  young            | 18
  workers          | 30
  retirees         | 60
}

fn crowd_of(town: Town, party: Party) -> Invitees {
  claim is_in_crowd(town, party, result)

  age = party.members.map(id => town.people[id].age).min() else panic("a party has members")
  Invitees.all.last_where(crowd => crowd.youngest <= age) else panic("no age is negative")
}

// This has its own ages, so that a slip in the table can't change both.
spec fn is_in_crowd(town: Town, party: Party, crowd: Invitees) -> Bool {
  match crowd {
    :families => has_under(town, party, 13)
    :teens => has_under(town, party, 18) and not has_under(town, party, 13)
    :young => has_under(town, party, 30) and not has_under(town, party, 18)
    :workers => has_under(town, party, 60) and not has_under(town, party, 30)
    :retirees => not has_under(town, party, 60)
  }
}

spec fn has_under(town: Town, party: Party, age: Int) -> Bool {
  any id in party.members {
    0 <= Int(id) < town.people.size and town.people[id].age < age
  }
}

pub data Invitation { screen: Screen, day: Day, start: Showtime, crowd: Invitees }

pub data Preview { film: Film, invitation: Invitation }

pub fn Preview.showing(self) -> Showing {
  Invitation { screen, day, start, .. } = @invitation
  Showing { film: @film.id, runtime: @film.runtime, screen, day, start }
}

// A preview that has played. Its screening's tickets were free.
pub type Tryout {
  pub readonly preview: Preview,
  pub readonly screening: Screening,
  pub readonly cards: List<Verdict>,
}
  claim @screening.showing == @preview.showing()

  // Every guest fills in one comment card.
  claim @cards.size == @screening.tickets

pub fn Tryout.guests(self) -> Size { @screening.tickets }

pub spec fn guest_seats(tryout: Tryout?, id: PersonId) -> Int {
  if tryout is some(held) { held.screening.audience().count_of(id) } else { 0 }
}

pub spec fn was_guest(tryout: Tryout?, film: FilmId, id: PersonId) -> Bool {
  tryout is some(held) and held.preview.film.id == film and guest_seats(tryout, id) > 0
}

// The party was invited, and all its members are free, old enough and willing.
spec fn would_come(town: Town, party: Party, preview: Preview, run: Run) -> Bool {
  is_in_crowd(town, party, preview.invitation.crowd)
    and outings.suits(town, party, run, preview.showing())
}

// Seats the guests, and adds them to `been_out`. `run` is the film as it would open.
pub fn hold(
  edit rng: Rng,
  town: Town,
  preview: Preview,
  edit run: Run,
  edit been_out: Set<PersonId>,
) -> Tryout {
  proved require run.film == preview.film

  claim result.preview == preview

  // Guests come as whole parties, and only to what they can all make and will accept.
  claim every party in result.screening.parties {
    town.parties.has(party) and would_come(town, party, preview, old run)
  }

  // Such a party is only left out if one of them has been out this week, or if it doesn't fit.
  claim every party in town.parties {
    if would_come(town, party, preview, old run) {
      (any id in party.members { been_out.has(id) }) or not result.screening.has_room(party)
    }
  }

  // It's each guest's one outing of the week, and nobody else's.
  claim every id: PersonId {
    Int(been_out.has(id)) == Int((old been_out).has(id)) + guest_seats(result, id)
  }

  // Just the guests become viewers, and each one's card is their verdict.
  claim every id: PersonId {
    run.buzz.verdicts.has(id) == ((old run).buzz.verdicts.has(id) or guest_seats(result, id) > 0)
  }

  claim every at, id in result.screening.audience() {
    result.cards.get(at) == run.buzz.verdicts.get(id)
  }

  var screening = Screening.new(preview.showing())
  var queue = town.parties.filter(party => crowd_of(town, party) == preview.invitation.crowd)
  rng.shuffle(edit queue)
  for party in queue {
    if party.members.any(id => been_out.has(id)) or not screening.has_room(party) { continue }
    if not outings.can_all_make(town, party, screening.showing) { continue }
    if not party.members.all(id => outings.accepts(town, id, run)) { continue }
    screening.seat(edit rng, town, party, edit run)
    been_out.extend(party.members)
  }

  guests = screening.parties.flat_map(party => party.members)
  cards = guests.map(id => run.buzz.verdicts.get(id) else panic("every guest gets a verdict"))
  Tryout { preview, screening, cards }
}
