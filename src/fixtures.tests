// People for tests to use.
import ./town { Person, PersonId, Town, Window }
import ./times { hour }

// Someone who's free from noon to midnight every day, and has the same taste for every genre.
pub fn easygoing(taste: Int) -> Person {
  Person {
    name: "Pat",
    age: 40,
    crowd: :workers,
    tastes: [taste; 7],
    windows: [Window { from: 12 * hour, until: 24 * hour }; 7],
  }
}

pub fn id_in(town: Town, at: Int) -> PersonId { PersonId.at(town.people, at) }
