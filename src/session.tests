import ./previews
import ./times { Day }
import ./typed/replies { expect_refused_in, film_row_in, flat_reply_in, flatten, reply_in }

test "a booked film moves from the offers to your films" {
  expect reply_in(1, ["offers"]).contains("#4 ")
  expect not reply_in(1, ["book 4", "offers"]).contains("#4 ")
  expect reply_in(1, ["book 4", "films"]).contains("Contracts claim 4 of your 28 evening slots.")
  expect reply_in(1, ["book 4", "drop 4", "films"]).starts_with("You have no films.")
}

test "a refusal says why" {
  expect reply_in(1, ["book 77"]) == "Film #77 isn't on offer this week. Type offers for the list."
  expect reply_in(1, ["book 1", "book 2", "book 4", "book 3"]).ends_with("room for 3.")
}

test "showtimes are laid out by screen, time and day" {
  expect reply_in(1, ["book 4", "show 4 small 7 mon-wed", "show 4 small 2:15 weekend"]) == """
    SHOWTIMES FOR WEEK 1
      large screen, 120 seats: dark
      small screen, 40 seats     Fri   Sat   Sun   Mon   Tue   Wed   Thu
         2:15pm-4:20pm  #4         .     x     x     .     .     .     .
         7:00pm-9:05pm  #4         .     .     .     x     x     x     .
      #4 The Salt Piano: 5 showings, and OWES 1 more in the evening
    """
}

test "if one showing clashes, none of the others is added" {
  before = ["book 4", "show 4 large 7 thu"]
  expect reply_in(1, before + ["show 4 large 2 9"])
    .starts_with("Nothing was changed. On Thu, #4 (9:00pm")
  expect reply_in(1, before + ["show 4 large 2 9", "times"]) == reply_in(1, before)
}

test "only a booked film is on the schedule" {
  expect reply_in(1, ["show 4 large 7"]).starts_with("You haven't booked film #4.")
  expect not reply_in(1, ["book 4", "show 4 large 7", "drop 4", "times"]).contains("#4")
}

test "cancel says so if it finds nothing" {
  expect reply_in(1, ["book 4", "show 4 large 7", "cancel small"]) == "No showing matches that."
  expect reply_in(1, ["book 4", "show 4 large 7", "cancel mon-thu"]).contains("3 showings")
}

test "next says which contract is keeping the doors shut" {
  expect reply_in(1, ["book 4", "show 4 small 7 weekend", "next"]).replace("\n", " ")
    == "You can't open yet. The contract for #4 The Salt Piano demands 4 showings that start from "
      + "6:00pm to 9:30pm, and you have 2."
}

test "report repeats the figures that next printed" {
  expect reply_in(1, ["report"]) == "There are no figures until you've played a week."
  week = ["book 4", "show 4 small 7", "next"]
  expect reply_in(1, week)
    .starts_with(reply_in(1, week + ["drop 4", "cancel 4", "book 1", "report"]))
}

test "run and swap reach the screens that they name" {
  lines = ["book 4", "run 4 small"]
  expect reply_in(1, lines).contains("large screen, 120 seats: dark")
  expect reply_in(1, lines + ["swap"]) == reply_in(1, ["book 4", "run 4 large"])
}

test "the welcome's first steps work in any town" (seed: Int) {
  var session = Session.new(seed)
  expect session.welcome().join("\n").contains("book 2, run 2 large, next")
  for line in ["book 2", "run 2 large", "next"] { _ = session.respond(line) }
  expect session.cinema.week() == 2
}

test "every example in the help is a command" {
  for line in guide.help()[1..] {
    if line.starts_with("    ") { continue }  // It's the rest of a description.
    examples = line.trim().cut_text("  ").0
    for example in examples.split(',') { expect commands.parse(example) is not :nothing }
  }
}

test "the pages give a contract's terms, and where it stands as the film ages" {
  expect reply_in(1, ["offers"]).contains(
    "Book by week 3.\n      Minimum 2 weeks of 4 evening showings. You keep 40/52/64/65%."
  )

  one_week = ["book 4", "show 4 large 7", "next"]
  expect reply_in(1, one_week).ends_with("you'd keep 52%. It has to stay.")
  expect reply_in(1, one_week + ["films"]).contains(
    "Week 2 of at least 2, with 4 evening showings owed.\n      From this week you keep 52/64/65%."
  )

  expect reply_in(1, one_week + ["next"]).ends_with("you'd keep 64%. Hold it over?")
  expect reply_in(1, one_week + ["next", "films"]).contains("Week 3, held over.")
}

test "the lobby talks about the week that was just played" {
  expect reply_in(1, ["next", "book 1", "run 1 large", "next"]).contains("The usher asked 12")
}

test "the help and the rules explain previews, and name every crowd" {
  page = flat_reply_in(7, [each("help", "rules")])
  expect page.contains("preview") and previews.Crowd.all.all(crowd => page.contains(crowd.name))
}

test "the help gives an example of replace" { expect reply_in(1, ["help"]).contains("replace 3 6") }

test "one film on both screens sells the same, whichever screen was typed first" {
  (large, small) = ("show 1 large 7", "show 1 small 7")
  (first, second) = each((small, large), (large, small))
  lines = ["book 1", first, second, each("", "swap"), "next"]
  expect film_row_in(7, lines, "#1 Little Teapot")?.tickets == 642
  expect flat_reply_in(7, lines).contains("#1 *120 *119 119 27 47 50 54 small screen")
  expect flat_reply_in(7, lines).contains("#1 39 39 28 0 0 0 0")
  expect reply_in(7, lines) == reply_in(7, ["book 1", large, small, "next"])
}

test "two times give the same report, whichever was typed first" {
  for town in 1..=40 {
    expect reply_in(town, ["book 1", "show 1 large 6 9", "next"])
      == reply_in(town, ["book 1", "show 1 large 9 6", "next"])
  }
}

test "a caller names the time, since the day may have a matinee already" {
  lines = ["book 1", "show 1 large 1pm 7:30 9:30", "next"]
  expect film_row_in(7, lines, "#1 Little Teapot")?.tickets == 636
  expect flat_reply_in(7, lines).contains(`"We could come if you had a Sunday show at 2."`)
}

test "nobody calls for a showing that a preview only set aside" {
  lines: List<Str> = ["book 1", "show 1 large 7:30 9:30", "show 1 large 2 sun"]
    + ["preview 5 large 2 sun young", "next"]
  expect film_row_in(7, lines, "#1 Little Teapot")?.tickets == 575
  expect flat_reply_in(7, lines).contains("Previewed for 120 guests")
  expect not flat_reply_in(7, lines).contains("if you had a Sunday")
}

// Plays the week, and returns the words for the showing that a caller asks for.
fn Session.next_request(edit self) -> Text? {
  report = flatten(@respond("next").join("\n"))
  expect report.contains("IN THE LOBBY")
  rest = try report.cut_text("We could come if you had a ").1
  rest.cut('.').0
}

type EveningStart = Int where 18 * 60 <= it <= 21 * 60 + 30
type MatineeHour = Int where 12 <= it <= 15

test "a caller names a day and a time that the film's regular schedule doesn't have" (
  seed: u8,
  evening: EveningStart,
  matinees: List<(Day, MatineeHour)>,
) {
  var granted = Session.new(seed)
  for line in ["book 2", "show 2 large {times.clock(evening)}"] { _ = granted.respond(line) }
  for (day, start) in matinees { _ = granted.respond("show 2 large {start} {day.name}") }

  var played = copy granted
  wanted = played.next_request() else return
  [day, "show", "at", time] = wanted.words().list() else panic("no time is named in: {wanted}")
  start = times.parse_showtime(time) else panic("{time} isn't a time")
  expect not played.cinema.schedule.showings.any(
    each => each.day.title == day and each.start == start
  )

  // Had that showing been on the schedule, they wouldn't have asked, even if it was set aside.
  _ = granted.respond("show 2 small {time} {day}")
  expect granted.respond("preview 5 small {time} {day} young").join(" ").contains("set aside")
  expect granted.next_request() != wanted
}

test "a show or cancel that mixes its times and days is refused, and changes nothing" {
  line = each(
    "cancel 2 large 6:30 fri 2 sat",
    "show 2 small 7 fri 2 sat",
    "show 2 small fri 7 sat 2",
    "show 2 small fri 7 sat",
  )
  expect_refused_in(
    7,
    ["book 2", "run 2 large"],
    line,
    "Every time goes with every day, so use a command for each pairing.",
  )
}

test "a command for each pairing changes just those showings" {
  lines = ["book 2", "run 2 large", "cancel 2 large 6:30 fri", "cancel 2 large 2 sat"]
  expect flat_reply_in(7, lines).ends_with(": 14 showings")
  expect flat_reply_in(7, lines + ["show 2 small fri sat 2 7"]).ends_with(": 18 showings")
}

test "a number at the front of cancel is a film, as the help says" {
  expect flat_reply_in(7, ["book 2", "run 2 large", "cancel 2 sat"]).ends_with(": 13 showings")
  expect flat_reply_in(7, ["book 2", "run 2 large", "cancel 2pm sat"]).ends_with(": 15 showings")
  expect flat_reply_in(7, ["help"]).contains("cancel 2 sat a number at the front is a film")
  expect flat_reply_in(7, ["help"]).contains("cancel 2pm sat for the time")
}

test "someone who's back for a second viewing doesn't credit a friend" {
  lines = ["book 4", "run 4 large", "next", "next"]
  expect film_row_in(22, lines, "#4 Don't Open the Cabin")?.tickets == 171
  expect not reply_in(22, lines).contains("Ben Duffy, 14")
}

test "someone at their first viewing can still credit a friend" {
  expect reply_in(22, ["book 4", "run 4 large", "next"]).contains("wouldn't stop talking about it")
}

test "a child isn't warned off a 13+ film" {
  lines = ["book 2", "run 2 large", "next"]
  expect film_row_in(7, lines, "#2 The Second Colonel")?.tickets == 434
  ages =
    flat_reply_in(7, lines).split_text(`: "`).filter_map(before => before.words().last()?.to_int())
  expect ages.size > 0 and ages.all(age => age >= 13)
}

test "the usher only says what people had heard" {
  expect flat_reply_in(7, ["book 2", "run 2 large", "next"])
    .contains("The usher asked 12: 1 enjoyed it, and 0 had heard good things.")
}

test "people call for a later show" {
  lines = ["book 1", "show 1 large 7", "show 1 small 7", "show 1 large 2 weekend", "next"]
  expect film_row_in(7, lines, "#1 Little Teapot")?.tickets == 693
  expect flat_reply_in(7, lines).contains(`"We could come if you had a Friday show at 8."`)
}

test "a week that ends at exactly $0 doesn't close the house" {
  lines = ["preview 5 large 7 sun young", "next", "preview 6 large 8 sun teens", "next", "next"]
  expect flat_reply_in(7, lines[..2]).contains("Previewed for 120 guests")
  expect flat_reply_in(7, lines[..4]).contains("Previewed for 110 guests")
  expect flat_reply_in(7, lines).ends_with("WEEK 4 OF 20, with $0.00 in the bank")
  expect flat_reply_in(7, lines + ["next"]).contains("THE END, after 4 weeks, with -$1,400.00")
}

test "a viewer who disliked the film says so" {
  expect flat_reply_in(7, ["book 2", "run 2 large", "next"])
    .contains(`Tess Nakamura, 37: "The poster was the best part."`)
}

test "an offer names its distributor, and says how loud the ads are" {
  (film, source) = each(
    ("#1 ", "From Monolith, with ads everywhere."),
    ("#2 ", "From Harbor Pictures, with a fair campaign."),
    ("#5 ", "From Lantern Films, with hardly any ads."),
  )
  expect flat_reply_in(7, ["offers"]).cut_text(film).1?.cut('#').0.contains(source) == true
}

test "a film with no showings goes back when the week is played" {
  lines = ["book 3", "run 3 large", "next", "next", "cancel 3"]
  expect flat_reply_in(7, lines)
    .ends_with("#3 Rogue Protocol: no showings, so it goes back when you open")
  report = flat_reply_in(7, lines + ["next"])
  expect report.starts_with("#3 Rogue Protocol goes back to Harbor Pictures.")
  expect report.contains("IN THE LOBBY Only the hum of the drinks machine.")
  expect report.ends_with("with $2,223.44 in the bank")
}

test "the ledger is empty until something has played" {
  expect flat_reply_in(7, ["ledger"]) == "THE LEDGER Nothing has played."
}

test "a question mark asks for the help" { expect reply_in(7, ["?"]) == reply_in(7, ["help"]) }

test "a mistake says what to type instead" {
  expect reply_in(7, ["book two"]) == "Call a film by its number, as in 3 or #3."
  expect reply_in(7, ["run 2 big"]) == "The screens are called large and small."
  expect reply_in(7, ["show 2 large sat"]) == "Give at least one time, such as 7pm."
}

test "a film can't be booked twice" {
  expect reply_in(7, ["book 2", "book 2"]) == "You already have #2 The Second Colonel."
}

test "the order of booking may change a week's luck" {
  week = ["run 2 large", "run 5 small", "next"]
  expect film_row_in(7, ["book 2", "book 5"] + week, "#2 The Second Colonel")?.tickets == 422
  expect film_row_in(7, ["book 5", "book 2"] + week, "#2 The Second Colonel")?.tickets == 434
}
