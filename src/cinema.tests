// In week 1, film 1 owes 14 evenings, films 2 and 3 owe 7 each, and films 4 and 5 owe 4 each.
fn cinema_with(numbers: [Int]) -> Cinema {
  var cinema = Cinema.new(1)
  for number in numbers { _ = cinema.book(FilmId(number)) }
  cinema
}

fn numbers_on_offer(cinema: Cinema) -> List<Int> {
  cinema.offers().map(offer => Int(offer.film.id))
}

test "a film can be booked once, and only while it's on offer" {
  var cinema = cinema_with([2])
  expect numbers_on_offer(cinema) == [1, 3, 4, 5]
  expect cinema.book(FilmId(2)) fails :already_booked(_)
  expect cinema.book(FilmId(each(-1, 0, 6, 999))) fails :not_on_offer(_)
}

test "contracts can fill every evening, but no more" {
  var cinema = cinema_with([1, 2, 3])
  expect cinema.evenings_owed() == 28
  expect cinema.book(FilmId(4)) fails :overbooked(_, 0)
}

test "a booking can be called off before the film opens" {
  var cinema = cinema_with([1, 2])
  _ = cinema.drop(FilmId(1))
  expect numbers_on_offer(cinema) == [1, 3, 4, 5]
  expect cinema.drop(FilmId(1)) fails :not_booked(_)
}
