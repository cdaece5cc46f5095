// The townspeople: what they like, when they're free, and who they go out with.
import ./films { Genre }
import ./times { Day }

pub type PersonId = index of Town.people

// A person's stage of life sets their age and their hours. On a weekday they're free between these
// hours, give or take. Friday and Saturday nights run to `late_until`, and everyone's weekend
// begins by early afternoon.
pub table LifeStage | youngest: Int | oldest: Int | from: Int | until: Int | late_until: Int {
  child             | 6             | 12          | 16        | 20         | 21
  adolescent        | 14            | 17          | 16        | 22         | 24
  twenties          | 19            | 29          | 19        | 25         | 26
  midlife           | 30            | 59          | 18        | 23         | 24
  senior            | 62            | 85          | 12        | 21         | 21
}

// The part of a day when someone can be at the cinema.
pub data Window { from: Int, until: Int }

// How much a genre adds to someone's interest in a film.
pub type Taste = Int where -100 <= it <= 100

pub data Person {
  name: Text,
  age: Int,
  stage: LifeStage,
  tastes: [Taste; 7],     // by Genre
  windows: [Window?; 7],  // by Day, with none for a day that's taken
  // The people that they tell about films.
  friends: List<PersonId> = [],
}

pub fn Person.first_name(self) -> Str { @name.cut(' ').0 }

pub fn Person.taste(self, genre: Genre) -> Taste { @tastes[Int(genre)] }

pub fn Person.window(self, day: Day) -> Window? { @windows[Int(day)] }

pub type PartyKind = couple | family | friends

// People who go out together. Someone can be in several, such as a couple and a circle of friends.
pub type Party {
  pub readonly kind: PartyKind,
  pub readonly members: List<PersonId> where it.size >= 2,
}
  // Nobody takes up two of a party's seats.
  claim @members.all_distinct(id => id)

pub fn Party.new(kind: PartyKind, take members: List<PersonId>) -> Party {
  proved require members.all_distinct(id => id)

  Party { kind, members }
}

pub data Town { people: List<Person> = [], parties: List<Party> = [] }
