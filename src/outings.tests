import ./films { Genre, Rating }
import ./fixtures { easygoing, friday_showing, id_in, plain_run, town_of }
import ./times { Day, hour }
import ./town { Person, Window }
import ./buzz { Verdict }

// The positions of the showings that the town's one party would go to, best first.
fn choices(town: Town, runs: [Run], showings: [Showing]) -> List<Int> {
  plans(town, town.parties[0], runs, showings, 19 * hour).map(plan => Int(plan.showing))
}

fn would_go(people: [Person], run: Run = plain_run(1)) -> Bool {
  choices(town_of(people), [run], [friday_showing(1, 19 * hour)]) == [0]
}

fn fan_of(favorite: Genre) -> Person {
  var person = easygoing(0)
  person.tastes[Int(favorite)] = 90
  person.tastes[Int(Genre.comedy)] = 65
  person
}

fn free_on_friday(window: Window?) -> Person {
  var person = easygoing(60)
  person.windows[Int(Day.friday)] = window
  person
}

test "it takes one who's keen, and nobody who's unwilling" {
  expect would_go([easygoing(50), easygoing(30)])
  expect not would_go([easygoing(49), easygoing(49)])
  expect not would_go([easygoing(99), easygoing(99), easygoing(29)])
}

test "one member who's too young keeps the party away" {
  (rating, age) = each((Rating.teen, 13), (Rating.adult, 18))
  var run = plain_run(1)
  run.film.rating = rating
  expect would_go([easygoing(60), Person { ..easygoing(60), age }], run)
  expect not would_go([easygoing(60), Person { ..easygoing(60), age: age - 1 }], run)
}

test "everyone has to be free from the start to the end" {
  (from, until) = (19 * hour, 19 * hour + 100)
  expect would_go([easygoing(60), free_on_friday(Window { from, until })])
  expect not would_go([easygoing(60), free_on_friday(Window { from: from + 1, until })])
  expect not would_go([easygoing(60), free_on_friday(Window { from, until: until - 1 })])
  expect not would_go([easygoing(60), free_on_friday(none)])
}

test "a couple settles on the second choice of both" {
  var people = [fan_of(:horror), fan_of(:romance)]
  people[1].tastes[Int(Genre.horror)] = 30
  runs = [plain_run(1, :horror), plain_run(2, :romance), plain_run(3, :comedy)]
  showings = [1, 2, 3].map(number => friday_showing(number, 19 * hour))
  expect choices(town_of(people), runs, showings) == [2, 0]
}

test "among showings of one film, the nearest to the ideal time comes first" {
  showings = [14, 21, 18].map(start => friday_showing(1, start * hour))
  expect choices(town_of([easygoing(60), easygoing(60)]), [plain_run(1)], showings) == [2, 1, 0]
}

test "publicity brings people in at first, and then fades" {
  var run = plain_run(1)
  run.film.publicity = 30
  expect would_go([easygoing(25), easygoing(25)], run)
  run.weeks_played = 3
  expect not would_go([easygoing(25), easygoing(25)], run)
}

test "only someone who loved a film comes again, and only to bring someone new" {
  people = [easygoing(60), easygoing(60)]
  town = town_of(people)
  var liked = plain_run(1), loved = plain_run(1)
  liked.buzz.watch(id_in(town, 0), :liked)
  loved.buzz.watch(id_in(town, 0), :loved)
  expect not would_go(people, liked) and would_go(people, loved)
  loved.buzz.watch(id_in(town, 1), :loved)
  expect not would_go(people, loved)
}

test "a compromise needs a fan, an objector and a film that neither has seen" {
  var people = [easygoing(40), easygoing(40)]
  people[0].tastes[Int(Genre.horror)] = 60
  (seen, wanted) = (plain_run(1, :drama), plain_run(2, :horror))
  agreeable = town_of(people)
  expect compromise(agreeable, agreeable.parties[0], seen, [wanted]) is none

  people[1].tastes[Int(Genre.horror)] = 29
  town = town_of(people)
  (fan, objector) = (id_in(town, 0), id_in(town, 1))
  expect compromise(town, town.parties[0], seen, [wanted])
    == Compromise { fan, wanted: wanted.film, objector }

  var already_seen = copy wanted
  already_seen.buzz.watch(each(fan, objector), each(Verdict.loved, :disliked))
  expect compromise(town, town.parties[0], seen, [already_seen]) is none
}
