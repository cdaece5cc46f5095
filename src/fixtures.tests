// People and films for tests to use.
import random { Rng }
import ./contracts { Contract }
import ./films { Film, FilmId, Genre }
import ./previews { Crowd, Invitation, Preview }
import ./runs { Run }
import ./schedule { Schedule, Showing }
import ./screenings { Screening }
import ./slate { Offer }
import ./town { Party, Person, PersonId, Taste, Town, Window }
import ./times { Showtime, hour }
import ./turnout

// Someone who's free from noon to midnight every day, and has the same taste for every genre.
pub fn easygoing(taste: Taste) -> Person {
  Person {
    name: "Pat",
    age: 40,
    stage: :midlife,
    tastes: [taste; 7],
    windows: [Window { from: 12 * hour, until: 24 * hour }; 7],
  }
}

pub fn id_in(town: Town, at: Int) -> PersonId { PersonId.at(town.people, at) }

// A town in which each of these lists of people goes out as a party.
pub fn town_of_parties(parties: [List<Person>]) -> Town {
  var town = Town {}
  for people in parties {
    first = town.people.size
    town.people.extend(people)
    town.parties.push(
      Party.new(:friends, List.filled_by(people.size, at => id_in(town, first + at)))
    )
  }

  town
}

// A town whose people all go out as one party.
pub fn town_of(people: [Person]) -> Town { town_of_parties([copy people]) }

// A film of 100 minutes, for all ages and with no publicity.
pub fn plain_run(number: Int, genre: Genre = :drama) -> Run {
  contract = Contract {
    minimum_weeks: 2,
    evenings: 4,
    opening_cut: 70,
    weekly_drop: 10,
    final_cut: 30,
  }

  film = Film {
    id: FilmId(number),
    title: "Film",
    premise: "",
    genre,
    rating: :everyone,
    runtime: 100,
    distributor: "",
    publicity: 0,
    stars: 3,
    appeal: 50,
    contract,
  }

  Run { film }
}

pub fn offer_of(film: Film) -> Offer { Offer { film, first_week: 1 } }

pub fn friday_showing(number: Int, start: Showtime) -> Showing {
  Showing { film: FilmId(number), runtime: 100, screen: :small, day: :friday, start }
}

pub fn friday_preview(film: Film, crowd: Crowd) -> Preview {
  Preview { film, invitation: Invitation { screen: :small, day: :friday, start: 19 * hour, crowd } }
}

// Plays a week that has no preview.
pub fn regular_week(
  edit rng: Rng,
  town: Town,
  schedule: Schedule,
  edit runs: [Run],
) -> List<Screening> {
  var offers = List<Offer>()
  turnout.screen_week(edit rng, town, schedule, none, edit runs, edit offers).0
}
