// What's said in the lobby, and what callers ask for.
import ../session { Session }
import ../times { Day }
import ./replies { film_row_in, flat_reply_in, flatten, reply_in }

type EveningStart = Int where 18 * 60 <= it <= 21 * 60 + 30
type MatineeHour = Int where 12 <= it <= 15

// Plays the week, and returns the words for the showing that a caller asks for.
fn next_request(edit game: Session) -> Text? {
  report = flatten(game.respond("next").join("\n"))
  expect report.contains("IN THE LOBBY")
  rest = try report.cut_text("We could come if you had a ").1
  rest.cut('.').0
}

test "the lobby talks about the week that was just played" {
  expect reply_in(1, ["next", "book 1", "run 1 large", "next"]).contains("The usher asked 12")
}

test "the usher only says what people had heard" {
  expect flat_reply_in(7, ["book 2", "run 2 large", "next"])
    .contains("The usher asked 12: 1 enjoyed it, and 0 had heard good things.")
}

test "a viewer who disliked the film says so" {
  expect flat_reply_in(7, ["book 2", "run 2 large", "next"])
    .contains(`Tess Nakamura, 37: "The poster was the best part."`)
}

test "someone at their first viewing can still credit a friend" {
  expect reply_in(22, ["book 4", "run 4 large", "next"]).contains("wouldn't stop talking about it")
}

test "someone who's back for a second viewing doesn't credit a friend" {
  lines = ["book 4", "run 4 large", "next", "next"]
  expect film_row_in(22, lines, "#4 Don't Open the Cabin")?.tickets == 171
  expect not reply_in(22, lines).contains("Ben Duffy, 14")
}

test "a child isn't warned off a 13+ film" {
  lines = ["book 2", "run 2 large", "next"]
  expect film_row_in(7, lines, "#2 The Second Colonel")?.tickets == 434
  ages =
    flat_reply_in(7, lines).split_text(`: "`).filter_map(before => before.words().last()?.to_int())
  expect ages.size > 0 and ages.all(age => age >= 13)
}

test "a caller names the time, since the day may have a matinee already" {
  lines = ["book 1", "show 1 large 1pm 7:30 9:30", "next"]
  expect film_row_in(7, lines, "#1 Little Teapot")?.tickets == 636
  expect flat_reply_in(7, lines).contains(`"We could come if you had a Sunday show at 2."`)
}

test "people call for a later show" {
  lines = ["book 1", "show 1 large 7", "show 1 small 7", "show 1 large 2 weekend", "next"]
  expect film_row_in(7, lines, "#1 Little Teapot")?.tickets == 693
  expect flat_reply_in(7, lines).contains(`"We could come if you had a Friday show at 8."`)
}

test "nobody calls for a showing that a preview only set aside" {
  lines: List<Str> = ["book 1", "show 1 large 7:30 9:30", "show 1 large 2 sun"]
    + ["preview 5 large 2 sun young", "next"]
  expect film_row_in(7, lines, "#1 Little Teapot")?.tickets == 575
  expect flat_reply_in(7, lines).contains("Previewed for 120 guests")
  expect not flat_reply_in(7, lines).contains("if you had a Sunday")
}

test "a caller names a day and a time that the film's regular schedule doesn't have" (
  seed: u8,
  evening: EveningStart,
  matinees: List<(Day, MatineeHour)>,
) {
  var granted = Session.new(seed)
  for line in ["book 2", "show 2 large {times.clock(evening)}"] { _ = granted.respond(line) }
  for (day, start) in matinees { _ = granted.respond("show 2 large {start} {day.name}") }

  var played = copy granted
  wanted = next_request(edit played) else return
  [day, "show", "at", time] = wanted.words().list() else panic("no time is named in: {wanted}")
  start = times.parse_showtime(time) else panic("{time} isn't a time")
  expect not session.regular_showings(played)
    .any(each => each.day.title == day and each.start == start)

  // Had that showing been on the schedule, they wouldn't have asked, even if it was set aside.
  _ = granted.respond("show 2 small {time} {day}")
  expect granted.respond("preview 5 small {time} {day} young").join(" ").contains("set aside")
  expect next_request(edit granted) != wanted
}
