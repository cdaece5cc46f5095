// Invents a town. It's made of circles, which are three households with similar tastes.
import random { Rng }
import ./draw
import ./films { Genre }
import ./town { LifeStage, Party, Person, PersonId, Taste, Town, Window }
import ./times { Day, hour }

const households_per_circle = 3

// In Genre's order: action, comedy, drama, romance, horror, mystery, cartoon.
table usual_tastes(stage: LifeStage) -> [Taste; 7] {
  :child      => [26, 28, 0, 0, 0, 8, 44]
  :adolescent => [34, 28, 10, 22, 34, 16, 12]
  :twenties   => [27, 27, 23, 27, 29, 22, 12]
  :midlife    => [23, 25, 27, 26, 14, 28, 16]
  :senior     => [8, 21, 34, 28, 2, 33, 6]
}

table Circle | stage: LifeStage | count: Int | has_children: Bool {
  families   | :midlife         | 70         | true
  school     | :adolescent      | 60         | false
  young      | :twenties        | 100        | false
  working    | :midlife         | 80         | false
  retired    | :senior          | 80         | false
}

pub fn invent(edit rng: Rng) -> Town {
  var town = Town {}
  for circle in Circle.all {
    first = town.people.size
    for _ in 0..circle.count { add_circle(edit rng, edit town, circle) }
    add_friends(edit rng, edit town, first, 5)
  }

  // A few friendships cross the town, so that word can get from one kind of circle to another.
  add_friends(edit rng, edit town, 0, 2)
  town
}

spec fn are_different_people(town: Town, ids: [PersonId]) -> Bool {
  ids.all_distinct(id => id) and every id in ids { Int(id) < town.people.size }
}

// Each household goes out as a couple, or with its children. One from each also go out together.
fn add_circle(edit rng: Rng, edit town: Town, circle: Circle) {
  leanings = Genre.all.map(_ => rng.between(-10, 10))
  var gang = List<PersonId>()
  for _ in 0..households_per_circle {
    // Each newcomer gets the next id, so can't be in the party already.
    invariant are_different_people(town, gang)

    surname = draw.one_of(edit rng, surnames)
    var members = List<PersonId>()
    for _ in 0..2 {
      invariant are_different_people(town, gang + members)

      // Teenagers pair off with someone from another house.
      family_name = if circle is :school { draw.one_of(edit rng, surnames) } else { surname }
      members.push(
        add_person(edit town, invent_person(edit rng, circle.stage, family_name, leanings))
      )
    }

    gang.push(members[0])
    town.parties.push(Party.new(:couple, members))
    if not circle.has_children { continue }
    for _ in 0..rng.between(1, 3) {
      invariant are_different_people(town, gang) and are_different_people(town, members)

      members.push(add_person(edit town, invent_person(edit rng, :child, surname, leanings)))
    }

    town.parties.push(Party.new(:family, members))
  }

  for id in gang { town.people[id].friends += gang.filter(other => other != id) }
  town.parties.push(Party.new(:friends, gang))
}

fn add_person(edit town: Town, take person: Person) -> PersonId {
  town.people.push(person)
  PersonId.at(town.people, town.people.size - 1)
}

// Gives everyone from `first` on some more friends, from among the same people.
fn add_friends(edit rng: Rng, edit town: Town, first: Int, count: Int) {
  for at in first..town.people.size {
    for _ in 0..count {
      other = rng.between(first, town.people.size - 1)
      friend = PersonId.at(town.people, other)
      if other != at { town.people[at].friends.push_unique(friend) }
    }
  }
}

fn invent_person(edit rng: Rng, stage: LifeStage, surname: Str, leanings: [Int]) -> Person {
  var tastes = usual_tastes(stage), windows: [Window?; 7] = [none; 7]
  for at, leaning in leanings { tastes[at] += leaning + rng.between(-10, 10) }

  taken_day = rng.below(7)
  for day in Day.all {
    if Int(day) != taken_day { windows[Int(day)] = invent_window(edit rng, stage, day) }
  }

  age = rng.between(stage.youngest, stage.oldest)
  Person { name: "{draw.one_of(edit rng, first_names)} {surname}", age, stage, tastes, windows }
}

fn invent_window(edit rng: Rng, stage: LifeStage, day: Day) -> Window {
  from = if day.is_weekend() { min(stage.from, 13) } else { stage.from }
  until = if day is :friday | :saturday { stage.late_until } else { stage.until }
  Window { from: from * hour + rng.between(-60, 30), until: until * hour + rng.between(-15, 60) }
}

const first_names = """
  Ada Amir Bea Ben Carla Cyrus Dot Dev Edith Eli Faye Felix Greta Gus Hana Hugo Ida Ivan June Jonah
  Kit Kofi Lena Lou Mabel Milo Nell Nico Opal Otis Pia Priya Quinn Rosa Ray Sadie Sam Tess Theo Uma
  Vera Vic Wanda Walt Yara Yusuf Zoe Zeke
  """.words()
  .list()

const surnames = """
  Abbott Alvarez Baptiste Birch Chen Crabtree Dahl Duffy Ekwueme Finch Fontaine Garza Haddad Holt
  Ito Jessup Kowalski Lindqvist Lomax Mercer Moreno Nakamura Novak Okafor Pike Pruitt Quill Rao
  Rossi Sandoval Stroud Thorne Tran Underhill Vance Weiss Whitlock Yoon Zielinski
  """.words()
  .list()
