import ./fixtures { easygoing, friday_showing, plain_run, town_of_parties }
import ./gossip
import ./lobby { Lobby }
import ./screenings { Screening }
import ./town { Window }
import ./typed/replies { flatten }

// In each couple, one partner is only free in this window on this day.
fn town_of_busy_couples(couples: Size, window: Window, day: Day = :tuesday) -> Town {
  var busy = easygoing(60)
  busy.windows = [none; 7]
  busy.windows[Int(day)] = window
  town_of_parties(List.filled_by(couples, _ => [easygoing(60), busy]))
}

// Returns those couples' request, after a week with these showings of a 100-minute film.
fn wish_of(couples: Size, window: Window, showings: [Showing] = []) -> Wish? {
  town = town_of_busy_couples(couples, window)
  var rng = random.new(1)
  commonest_request(edit rng, town, plain_run(1), showings)?.wish
}

test "a caller only asks for a showing that their whole party could sit through" {
  (start, wish) = each(
    (14 * hour, Wish.weekday_matinee),
    (17 * hour, Wish.after_school),
    (19 * hour, Wish.weekday_evening),
  )
  expect wish_of(25, Window { from: start, until: start + 100 }) == wish
  expect wish_of(25, Window { from: start + 1, until: start + 101 }) is none
  expect wish_of(25, Window { from: start - 1, until: start + 99 }) is none
}

test "callers ask for 2, 7 or 8 on any day, or 5 on a weekday, and for no other time" {
  (day, start) = (each(Day.all), each(24..=46) * 30)
  town = town_of_busy_couples(25, Window { from: start, until: start + 100 }, day)
  var rng = random.new(1)
  request = commonest_request(edit rng, town, plain_run(1), [])
  hours: List<Int> = if day is :saturday | :sunday { [2, 7, 8] } else { [2, 5, 7, 8] }
  if hours.any(named => start == (12 + named) * hour) {
    expect request is some(asked) and (asked.day, asked.wish.start) == (day, start)
  } else {
    expect request is none
  }
}

test "a request takes 25 parties that can't make any of the film's showings on such a day" {
  evening = Window { from: 19 * hour, until: 23 * hour }
  tuesday = Showing { ..friday_showing(1, 21 * hour), day: :tuesday }
  expect wish_of(24, evening) is none
  expect wish_of(25, evening, [tuesday]) is none
  expect wish_of(25, evening, [Showing { ..tuesday, day: :monday }]) == :weekday_evening
  expect wish_of(25, evening, [Showing { ..tuesday, film: plain_run(2).film.id }])
    == :weekday_evening
}

test "of two requests that are as common, the earlier is reported, and then the weekday one" {
  expect Wish.all.map(wish => (wish.start, wish.on_weekend)).is_sorted()

  // With no showings, these couples would gain from every wish.
  town = town_of_parties(List.filled_by(25, _ => [easygoing(60), easygoing(60)]))
  var rng = random.new(1)
  expect commonest_request(edit rng, town, plain_run(1), [])?.wish == :weekday_matinee
}

test "a caller names the day that they need, since another weekday may be no use to them" {
  // These couples are only free on Tuesdays, and the film is on at 7 on Monday.
  town = town_of_busy_couples(25, Window { from: 19 * hour, until: 23 * hour })
  monday = Screening.new(Showing { ..friday_showing(1, 19 * hour), day: :monday })
  var rng = random.new(1)
  page =
    gossip.page(edit rng, Lobby { town, week: [monday], regular: [monday.showing] }, [plain_run(1)])
  expect flatten(page.join("\n")).ends_with(`"We could come if you had a Tuesday show at 7."`)
}
