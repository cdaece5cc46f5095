import ./times { hour }

test "case and spacing don't matter" {
  expect parse("  ") == :nothing
  expect parse(" HELP ") == :help
  expect parse("Book  #12") == :book(FilmId(12))
}

test "show takes times and days in either order, and means every day if none is named" {
  rest = each("sun weekend 2pm 4:30 2", "2pm 4:30 2 sun weekend")
  expect parse("show 3 small {rest}") == :show(FilmId(3), Slots {
    screen: :small,
    days: [:sunday, :saturday],
    starts: [14 * hour, 16 * hour + 30],
  })

  expect parse("show 3 large 7") == parse("show 3 large 7 daily")
}

test "cancel takes a film, a screen, times and days, and any may be left out" {
  expect parse("cancel 7") == :cancel(Selection { film: FilmId(7) })
  expect parse("cancel 7pm") == :cancel(Selection { starts: [19 * hour] })
  expect parse("cancel 2 large 7 mon")
    == :cancel(Selection { film: FilmId(2), screen: :large, days: [:monday], starts: [19 * hour] })
}

test "preview takes a film, a screen, a time and a day in either order, and a crowd" {
  expect parse(each("preview 5 small 7pm sun young", "Preview #5 small sunday 7 YOUNG"))
    == :preview(FilmId(5), Invitation {
      screen: :small,
      day: :sunday,
      start: 19 * hour,
      crowd: :young,
    })

  expect parse("preview off") == :preview_off
}

test "replace takes two films, and gives an example for anything else" {
  expect parse(each("replace 3 6", "Replace #3 #6")) == :replace(FilmId(3), FilmId(6))
  rest = each("", "2", "2 5 large", "2 5 6", "2 large", "two 5", "2 #", "2 99999999999999999999")
  expect parse("replace {rest}") fails Mistake { advice: "Write it like this: replace 3 6" }
}

test "a line that's only nearly a command is a mistake" {
  line = each(
    "help me",
    "drop twelve",
    "book",
    "cancel",
    "show 3 large",
    "show 3 big 7",
    "show 3 large sat",
    "show 3 large 9am",
    "cancel large soon",
    "preview",
    "preview off 5",
    "preview 5 small 7 sun",
    "preview 5 small 7 young",
    "preview 5 small 7 9 young",
    "preview 5 small 7 9 sun young",
    "preview 5 small 7 weekend young",
    "preview 5 small sat sun young",
    "preview 5 small 7 sun children",
    "book 99999999999999999999",
  )
  expect parse(line) fails Mistake { .. }
}

type When = day(Day) | time(Showtime)

test "times and days are accepted only if they can't be read as pairs" (words: List<When>) {
  (is_show, start) = each((true, "show 3 small"), (false, "cancel 3 small"))
  line = start
    + words
      .map(word => match word {
        :day(day) => " {day.name}"
        :time(time) => " {times.clock(time)}"
      })
      .join("")

  are_days = words.map(word => word is :day(_))
  for at, is_day in are_days {
    if are_days[..at].has(not is_day) and are_days[at..].has(not is_day) {
      expect parse(line) fails Mistake { .. }
      return
    }
  }

  var days = List<Day>(), starts = List<Showtime>()
  for word in words {
    match word {
      :day(day) => days.push_unique(day)
      :time(time) => starts.push_unique(time)
    }
  }

  if not is_show {
    expect parse(line) == :cancel(Selection { film: FilmId(3), screen: :small, days, starts })
  } else if days.size > 0 and starts.size > 0 {
    expect parse(line) == :show(FilmId(3), Slots { screen: :small, days, starts })
  }
}
