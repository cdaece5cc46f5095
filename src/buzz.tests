import ./fixtures { easygoing, id_in }

// Four people, each of whom only talks to the next.
fn street() -> Town {
  var town = Town { people: List.filled(4, easygoing(0)) }
  for at in 0..3 { town.people[at].friends = [id_in(town, at + 1)] }
  town
}

// Returns each person's sway, a month after the first of them saw the film.
fn sways_after(verdict: Verdict, seed: Int) -> List<Int> {
  town = street()
  var buzz = Buzz.new(), rng = random.new(seed)
  buzz.watch(id_in(town, 0), verdict)
  for _ in 0..30 { buzz.spread(edit rng, town) }
  List.filled_by(4, at => buzz.sway(id_in(town, at)))
}

fn outcomes(verdict: Verdict) -> Set<List<Int>> {
  Set.of(List.filled_by(40, seed => sways_after(verdict, seed)))
}

test "a mild verdict reaches a friend, counts once and goes no further" {
  expect outcomes(:liked).keys() == [[0, 7, 0, 0]]
}

test "a strong verdict is sometimes passed on, one step and at half strength" {
  expect outcomes(:loved).keys().sorted() == [[0, 16, 0, 0], [0, 16, 8, 0]]
  expect outcomes(:disliked).keys().sorted() == [[0, -8, -4, 0], [0, -8, 0, 0]]
}

test "a second viewing doesn't change a verdict, and the talk dies down" {
  town = street()
  var buzz = Buzz.new(), rng = random.new(1)
  buzz.watch(id_in(town, 0), :loved)
  buzz.watch(id_in(town, 0), :disliked)
  expect buzz.verdicts.values() == [Verdict.loved] and buzz.talkers.size == 1
  for _ in 0..2 * days_of_talk { buzz.spread(edit rng, town) }
  expect buzz.talkers.is_empty()
}

test "a viewer talks for three weeks" {
  town = street()
  var buzz = Buzz.new(), rng = random.new(1)
  buzz.watch(id_in(town, 0), :liked)
  for _ in 0..20 { buzz.spread(edit rng, town) }
  expect buzz.talkers.size == 1
  buzz.spread(edit rng, town)
  expect buzz.talkers.is_empty()
}

// Otherwise the usher would say that they had heard good things, when they only heard them
// afterward.
test "someone who has seen a film is told nothing more about it" {
  town = street()
  var buzz = Buzz.new(), rng = random.new(1)
  for at in [0, 1] { buzz.watch(id_in(town, at), :loved) }
  for _ in 0..30 { buzz.spread(edit rng, town) }
  expect buzz.sway(id_in(town, 1)) == 0 and buzz.sway(id_in(town, 2)) == 16
}
