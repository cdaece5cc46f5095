import ./previews
import ./times { Day }
import ./typed/replies { film_row_in, flat_reply_in, flatten, reply_in }

test "report repeats the figures that next printed" {
  expect reply_in(1, ["report"]) == "There are no figures until you've played a week."
  week = ["book 4", "show 4 small 7", "next"]
  expect reply_in(1, week)
    .starts_with(reply_in(1, week + ["drop 4", "cancel 4", "book 1", "report"]))
}

test "the welcome's first steps work in any town" (seed: Int) {
  var session = Session.new(seed)
  expect session.welcome().join("\n").contains("book 2, run 2 large, next")
  for line in ["book 2", "run 2 large", "next"] { _ = session.respond(line) }
  expect session.cinema.week() == 2
}

test "every example in the help is a command" {
  for line in guide.help()[1..] {
    if line.starts_with("    ") { continue }  // It's the rest of a description.
    examples = line.trim().cut_text("  ").0
    for example in examples.split(',') { expect commands.parse(example) is not :nothing }
  }
}

test "the lobby talks about the week that was just played" {
  expect reply_in(1, ["next", "book 1", "run 1 large", "next"]).contains("The usher asked 12")
}

test "the help and the rules explain previews, and name every crowd" {
  page = flat_reply_in(7, [each("help", "rules")])
  expect page.contains("preview") and previews.Crowd.all.all(crowd => page.contains(crowd.name))
}

test "the help gives an example of replace" { expect reply_in(1, ["help"]).contains("replace 3 6") }

test "a caller names the time, since the day may have a matinee already" {
  lines = ["book 1", "show 1 large 1pm 7:30 9:30", "next"]
  expect film_row_in(7, lines, "#1 Little Teapot")?.tickets == 636
  expect flat_reply_in(7, lines).contains(`"We could come if you had a Sunday show at 2."`)
}

test "nobody calls for a showing that a preview only set aside" {
  lines: List<Str> = ["book 1", "show 1 large 7:30 9:30", "show 1 large 2 sun"]
    + ["preview 5 large 2 sun young", "next"]
  expect film_row_in(7, lines, "#1 Little Teapot")?.tickets == 575
  expect flat_reply_in(7, lines).contains("Previewed for 120 guests")
  expect not flat_reply_in(7, lines).contains("if you had a Sunday")
}

// Plays the week, and returns the words for the showing that a caller asks for.
fn Session.next_request(edit self) -> Text? {
  report = flatten(@respond("next").join("\n"))
  expect report.contains("IN THE LOBBY")
  rest = try report.cut_text("We could come if you had a ").1
  rest.cut('.').0
}

type EveningStart = Int where 18 * 60 <= it <= 21 * 60 + 30
type MatineeHour = Int where 12 <= it <= 15

test "a caller names a day and a time that the film's regular schedule doesn't have" (
  seed: u8,
  evening: EveningStart,
  matinees: List<(Day, MatineeHour)>,
) {
  var granted = Session.new(seed)
  for line in ["book 2", "show 2 large {times.clock(evening)}"] { _ = granted.respond(line) }
  for (day, start) in matinees { _ = granted.respond("show 2 large {start} {day.name}") }

  var played = copy granted
  wanted = played.next_request() else return
  [day, "show", "at", time] = wanted.words().list() else panic("no time is named in: {wanted}")
  start = times.parse_showtime(time) else panic("{time} isn't a time")
  expect not played.cinema.schedule.showings.any(
    each => each.day.title == day and each.start == start
  )

  // Had that showing been on the schedule, they wouldn't have asked, even if it was set aside.
  _ = granted.respond("show 2 small {time} {day}")
  expect granted.respond("preview 5 small {time} {day} young").join(" ").contains("set aside")
  expect granted.next_request() != wanted
}

test "someone who's back for a second viewing doesn't credit a friend" {
  lines = ["book 4", "run 4 large", "next", "next"]
  expect film_row_in(22, lines, "#4 Don't Open the Cabin")?.tickets == 171
  expect not reply_in(22, lines).contains("Ben Duffy, 14")
}

test "someone at their first viewing can still credit a friend" {
  expect reply_in(22, ["book 4", "run 4 large", "next"]).contains("wouldn't stop talking about it")
}

test "a child isn't warned off a 13+ film" {
  lines = ["book 2", "run 2 large", "next"]
  expect film_row_in(7, lines, "#2 The Second Colonel")?.tickets == 434
  ages =
    flat_reply_in(7, lines).split_text(`: "`).filter_map(before => before.words().last()?.to_int())
  expect ages.size > 0 and ages.all(age => age >= 13)
}

test "the usher only says what people had heard" {
  expect flat_reply_in(7, ["book 2", "run 2 large", "next"])
    .contains("The usher asked 12: 1 enjoyed it, and 0 had heard good things.")
}

test "people call for a later show" {
  lines = ["book 1", "show 1 large 7", "show 1 small 7", "show 1 large 2 weekend", "next"]
  expect film_row_in(7, lines, "#1 Little Teapot")?.tickets == 693
  expect flat_reply_in(7, lines).contains(`"We could come if you had a Friday show at 8."`)
}

test "a week that ends at exactly $0 doesn't close the house" {
  lines = ["preview 5 large 7 sun young", "next", "preview 6 large 8 sun teens", "next", "next"]
  expect flat_reply_in(7, lines[..2]).contains("Previewed for 120 guests")
  expect flat_reply_in(7, lines[..4]).contains("Previewed for 110 guests")
  expect flat_reply_in(7, lines).ends_with("WEEK 4 OF 20, with $0.00 in the bank")
  expect flat_reply_in(7, lines + ["next"]).contains("THE END, after 4 weeks, with -$1,400.00")
}

test "a viewer who disliked the film says so" {
  expect flat_reply_in(7, ["book 2", "run 2 large", "next"])
    .contains(`Tess Nakamura, 37: "The poster was the best part."`)
}

test "the ledger is empty until something has played" {
  expect flat_reply_in(7, ["ledger"]) == "THE LEDGER Nothing has played."
}

test "a question mark asks for the help" { expect reply_in(7, ["?"]) == reply_in(7, ["help"]) }

test "a mistake says what to type instead" {
  expect reply_in(7, ["book two"]) == "Call a film by its number, as in 3 or #3."
  expect reply_in(7, ["run 2 big"]) == "The screens are called large and small."
  expect reply_in(7, ["show 2 large sat"]) == "Give at least one time, such as 7pm."
}
