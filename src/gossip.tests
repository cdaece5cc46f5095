import ./fixtures { easygoing, id_in, plain_run, town_of }
import ./times { Day }

test "a compromise names who objected, and why" {
  child = Person { ..easygoing(0), name: "Kit Dahl", age: 9 }
  town = town_of([Person { ..easygoing(0), name: "Ada Dahl" }, child])
  var rng = random.new(1)
  var made = Compromise { fan: id_in(town, 0), wanted: plain_run(2).film, objector: id_in(town, 1) }
  expect wording(edit rng, town, :comedy, :compromise(made))
    == `Ada Dahl, 40: "I wanted to see Film, but Kit won't go."`
  made.wanted.rating = :teen
  expect wording(edit rng, town, :comedy, :compromise(made))
    == `Ada Dahl, 40: "I wanted to see Film, but Kit is too young."`
}

test "each count and name goes in its own place" {
  town = town_of([
    Person { ..easygoing(0), name: "Ada Dahl" },
    Person { ..easygoing(0), name: "Lou Rao", age: 31 },
  ])
  (ada, lou) = (id_in(town, 0), id_in(town, 1))
  var rng = random.new(1)
  expect wording(edit rng, town, :comedy, :exit_poll(12, 9, 4))
    == "The usher asked 12: 9 enjoyed it, and 4 had heard good things."
  expect wording(edit rng, town, :comedy, :recommended(ada, lou))
    == `Ada Dahl, 40: "Lou Rao wouldn't stop talking about it, so here we are."`
  expect wording(edit rng, town, :comedy, :warned_off(ada, lou))
    == `Ada Dahl, 40: "Lou Rao saw it, and told me to save my money."`
  request = Request { caller: lou, wish: :after_school, day: :monday }
  expect wording(edit rng, town, :comedy, :request(request))
    == `Several calls like this one, from Lou Rao, 31: "We could come if you had a Monday show at 5."`
}

test "a request's words give its day and its time" {
  for day in Day.all { expect day.title.lower_ascii() == day.name }
  (wish, day) = (each(callers.Wish.all), each(Day.all))
  town = town_of([easygoing(0), easygoing(0)])
  var rng = random.new(1)
  expect wording(edit rng, town, :comedy, :request(Request { caller: id_in(town, 0), wish, day }))
    .contains("a {day.title} show at {wish.start / 60 - 12}.")
}

// The verdicts whose reviews can have these words.
fn verdicts_behind(words: Str, genre: Genre) -> List<Verdict> {
  var rng = random.new(1)
  Verdict.all.filter(
    verdict => List.filled_by(100, _ => review(edit rng, genre, verdict)).has(words)
  )
}

test "a review's words fit its verdict, in every genre" {
  genre = each(Genre.all)
  expect verdicts_behind("I'm telling everyone I know.", genre) == [Verdict.loved]
  expect verdicts_behind("A good night out.", genre) == [Verdict.liked]
  expect verdicts_behind("The popcorn was good.", genre) == [Verdict.shrugged]
  expect verdicts_behind("The poster was the best part.", genre) == [Verdict.disliked]
  expect verdicts_behind(rave(genre), genre) == [Verdict.loved]
  expect verdicts_behind(pan(genre), genre) == [Verdict.disliked]
}

test "a film that nobody cares about still gets a line" {
  var rng = random.new(1)
  town = town_of([easygoing(0), easygoing(0)])
  expect page(edit rng, Lobby { town }, [plain_run(1)])
    == ["IN THE LOBBY", "  #1 Film", "    - Nobody mentions it."]
}
