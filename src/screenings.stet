// A showing with its audience. `seat` is the only way to get a seat, or to see a film.
import random { Rng }
import ./buzz { Verdict }
import ./films { Film, FilmId }
import ./outings { Compromise }
import ./runs { Run }
import ./schedule { Showing }
import ./town { Party, Person, PersonId, Town }

pub type Screening {
  pub readonly showing: Showing,
  pub readonly parties: List<Party> = [],
  // The people who have seats. They hold tickets, unless they're guests at a preview.
  pub readonly headcount: Size = 0,
  // The people who wanted this showing most, and went home because it was full.
  pub readonly turned_away: Size = 0,
  pub readonly compromises: List<Compromise> = [],
}
  claim @headcount == @parties.sum(party => party.members.size)
  claim @headcount <= @showing.screen.seats

  // The two people in a compromise came together.
  claim every made in @compromises {
    any party in @parties { made.is_within(party) }
  }

pub spec fn showings_of(screenings: [Screening]) -> [Showing] {
  screenings.map(each => each.showing)
}

// Everyone who had a seat, once for each seat.
pub spec fn Screening.audience(self) -> [PersonId] { @parties.flat_map(party => party.members) }

pub spec fn tickets_held(screenings: [Screening], id: PersonId) -> Int {
  screenings.sum(each => each.audience().count_of(id))
}

pub spec fn had_ticket(screenings: [Screening], film: FilmId, id: PersonId) -> Bool {
  any each in screenings {
    each.showing.film == film and each.audience().count_of(id) > 0
  }
}

pub fn Screening.new(showing: Showing) -> Screening { Screening { showing } }

pub fn Screening.has_room(self, party: Party) -> Bool {
  party.members.size <= @showing.screen.seats - @headcount
}

pub fn Screening.has_viewer(self, film: FilmId, id: PersonId) -> Bool {
  claim result == (@showing.film == film and @audience().count_of(id) > 0)

  @showing.film == film and @parties.any(party => party.members.has(id))
}

pub fn Screening.turn_away(edit self, party: Party) { @turned_away += party.members.size }

// Sells a party its tickets, which takes someone who's keen.
pub fn Screening.admit(
  edit self,
  edit rng: Rng,
  town: Town,
  party: Party,
  edit run: Run,
  compromise: Compromise? = none,
) {
  // A group attends only a showing that all its members can make and will accept.
  proved require outings.suits(town, party, run, @showing)
  proved require outings.wants(town, party, run)
  proved require @has_room(party)
  proved require if compromise is some(made) { made.is_within(party) }

  @seat(edit rng, town, party, edit run)
  if compromise is some(made) { @compromises.push(made) }
}

// Shows a party the film, whether they've paid or are guests.
pub fn Screening.seat(edit self, edit rng: Rng, town: Town, party: Party, edit run: Run) {
  proved require outings.suits(town, party, run, @showing)
  proved require @has_room(party)

  // The whole party is seated, and they're the only ones to gain an opinion of the film.
  claim @parties == old @parties + [party]
  claim every id: PersonId {
    @audience().count_of(id) == (old self).audience().count_of(id) + Int(party.members.has(id))
  }

  claim every id: PersonId {
    run.buzz.verdicts.has(id) == (party.members.has(id) or (old run.buzz.verdicts).has(id))
  }

  // Nobody else's view of the film changes.
  claim identical(run.buzz.heard, old run.buzz.heard)
  claim every id: PersonId {
    party.members.has(id) or run.buzz.verdicts.get(id) == (old run.buzz.verdicts).get(id)
  }

  @parties.push(party)
  @headcount += party.members.size
  for id in party.members {
    run.buzz.watch(id, judge(edit rng, town.people[id], run.film))
  }
}

// Publicity plays no part here, so a film can fill seats and still disappoint.
fn judge(edit rng: Rng, viewer: Person, film: Film) -> Verdict {
  enjoyment = film.appeal + viewer.taste(film.genre) / 2 + rng.between(-20, 20)
  match enjoyment {
    ..45 => :disliked
    45..65 => :shrugged
    65..88 => :liked
    else => :loved
  }
}
