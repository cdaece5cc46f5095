// Setting the schedule, with `show`, `run`, `swap` and `cancel`.
import ./replies { expect_refused_in, film_row_in, flat_reply_in, reply_in }

test "showtimes are laid out by screen, time and day" {
  expect reply_in(1, ["book 4", "show 4 small 7 mon-wed", "show 4 small 2:15 weekend"]) == """
    SHOWTIMES FOR WEEK 1
      large screen, 120 seats: dark
      small screen, 40 seats     Fri   Sat   Sun   Mon   Tue   Wed   Thu
         2:15pm-4:20pm  #4         .     x     x     .     .     .     .
         7:00pm-9:05pm  #4         .     .     .     x     x     x     .
      #4 The Salt Piano: 5 showings, and OWES 1 more in the evening
    """
}

test "only a booked film is on the schedule" {
  expect reply_in(1, ["show 4 large 7"]).starts_with("You haven't booked film #4.")
  expect not reply_in(1, ["book 4", "show 4 large 7", "drop 4", "times"]).contains("#4")
}

test "if one showing clashes, none of the others is added" {
  before = ["book 4", "show 4 large 7 thu"]
  expect reply_in(1, before + ["show 4 large 2 9"])
    .starts_with("Nothing was changed. On Thu, #4 (9:00pm")
  expect reply_in(1, before + ["show 4 large 2 9", "times"]) == reply_in(1, before)
}

test "run and swap reach the screens that they name" {
  lines = ["book 4", "run 4 small"]
  expect reply_in(1, lines).contains("large screen, 120 seats: dark")
  expect reply_in(1, lines + ["swap"]) == reply_in(1, ["book 4", "run 4 large"])
}

test "cancel says so if it finds nothing" {
  expect reply_in(1, ["book 4", "show 4 large 7", "cancel small"]) == "No showing matches that."
  expect reply_in(1, ["book 4", "show 4 large 7", "cancel mon-thu"]).contains("3 showings")
}

test "a number at the front of cancel is a film, as the help says" {
  expect flat_reply_in(7, ["book 2", "run 2 large", "cancel 2 sat"]).ends_with(": 13 showings")
  expect flat_reply_in(7, ["book 2", "run 2 large", "cancel 2pm sat"]).ends_with(": 15 showings")
  expect flat_reply_in(7, ["help"]).contains("cancel 2 sat a number at the front is a film")
  expect flat_reply_in(7, ["help"]).contains("cancel 2pm sat for the time")
}

test "a show or cancel that mixes its times and days is refused, and changes nothing" {
  line = each(
    "cancel 2 large 6:30 fri 2 sat",
    "show 2 small 7 fri 2 sat",
    "show 2 small fri 7 sat 2",
    "show 2 small fri 7 sat",
  )
  expect_refused_in(
    7,
    ["book 2", "run 2 large"],
    line,
    "Every time goes with every day, so use a command for each pairing.",
  )
}

test "a command for each pairing changes just those showings" {
  lines = ["book 2", "run 2 large", "cancel 2 large 6:30 fri", "cancel 2 large 2 sat"]
  expect flat_reply_in(7, lines).ends_with(": 14 showings")
  expect flat_reply_in(7, lines + ["show 2 small fri sat 2 7"]).ends_with(": 18 showings")
}

test "next says which contract is keeping the doors shut" {
  expect reply_in(1, ["book 4", "show 4 small 7 weekend", "next"]).replace("\n", " ")
    == "You can't open yet. The contract for #4 The Salt Piano demands 4 showings that start from "
      + "6:00pm to 9:30pm, and you have 2."
}

test "one film on both screens sells the same, whichever screen was typed first" {
  (large, small) = ("show 1 large 7", "show 1 small 7")
  (first, second) = each((small, large), (large, small))
  lines = ["book 1", first, second, each("", "swap"), "next"]
  expect film_row_in(7, lines, "#1 Little Teapot")?.tickets == 642
  expect flat_reply_in(7, lines).contains("#1 *120 *119 119 27 47 50 54 small screen")
  expect flat_reply_in(7, lines).contains("#1 39 39 28 0 0 0 0")
  expect reply_in(7, lines) == reply_in(7, ["book 1", large, small, "next"])
}

test "two times give the same report, whichever was typed first" {
  for town in 1..=40 {
    expect reply_in(town, ["book 1", "show 1 large 6 9", "next"])
      == reply_in(town, ["book 1", "show 1 large 9 6", "next"])
  }
}
