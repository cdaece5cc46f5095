fn town_for(seed: Int) -> Town {
  var rng = random.new(seed)
  invent(edit rng)
}

test "everyone has somebody to go out with, and is in no party twice" {
  town = town_for(each(1, 2))
  expect Set.of(town.parties.flat_map(party => party.members)).size == town.people.size
  for party in town.parties { expect Set.of(party.members).size == party.members.size }
}

test "everyone has friends besides themselves" {
  town = town_for(each(1, 2))
  for id: PersonId, person in town.people {
    expect person.friends.size >= 3 and not person.friends.has(id)
  }
}

test "children only go out with their parents" {
  town = town_for(1)
  for party in town.parties {
    has_child = party.members.any(id => town.people[id].stage is :child)
    expect has_child == (party.kind is :family)
    if has_child {
      expect party.members.count(id => town.people[id].age >= 30) == 2
    }
  }
}

test "on a Monday at 2pm, only retirees are free" {
  town = town_for(1)
  free = town.people.filter(
    person => person.window(:monday) is some(window) and window.from <= 14 * hour
  )
  expect free.size > 300 and free.all(person => person.stage is :senior)
}

test "each life stage's tastes are listed in the order of the genres" {
  town = town_for(1)
  for (stage, favorite) in [
    (LifeStage.child, Genre.cartoon),
    (:senior, :drama),
    (:twenties, :horror),
  ] {
    people = town.people.filter(person => person.stage == stage)
    expect Genre.all.max_by(genre => people.sum(person => person.taste(genre))) == favorite
  }
}
