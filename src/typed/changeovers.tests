// Giving one film's showings to another, with `replace`.
import ./replies { FilmRow, expect_refused_in, film_row_in, flat_reply_in, reply_in }

test "a new film takes over the old one's times, and opens on its own terms" {
  lines = ["book 3", "run 3 large", "next", "next", "book 6", "replace 3 6"]
  expect reply_in(7, lines) == """
    #3 Rogue Protocol goes back to Harbor Pictures.
    SHOWTIMES FOR WEEK 3
      large screen, 120 seats    Fri   Sat   Sun   Mon   Tue   Wed   Thu
         2:00pm-4:10pm  #6         .     x     x     .     .     .     .
         6:30pm-8:40pm  #6         x     x     x     x     x     x     x
         9:30pm-11:40pm #6         x     x     x     x     x     x     x
      small screen, 40 seats: dark
      #6 Maximum Payload: 16 showings
    """
  expect flat_reply_in(7, lines + ["book 3"]).starts_with("Film #3 isn't on offer")
  expect film_row_in(7, lines + ["next"], "#6 Maximum Payload")
    is some(FilmRow { week: 1, cut: 70, .. })
  expect flat_reply_in(7, lines + ["next"]).contains("-$320.00 -$1,400.00")
}

test "the new film keeps its own showings, and an unopened one is on offer again" {
  lines: List<Str> = ["book 2", "book 5", "show 2 large 7 fri sat", "show 2 small 2 sun"]
    + ["show 5 small 7 mon-thu", "replace #2 #5"]
  expect reply_in(7, lines) == """
    #2 The Second Colonel goes back to Harbor Pictures.
    SHOWTIMES FOR WEEK 1
      large screen, 120 seats    Fri   Sat   Sun   Mon   Tue   Wed   Thu
         7:00pm-8:35pm  #5         x     x     .     .     .     .     .
      small screen, 40 seats     Fri   Sat   Sun   Mon   Tue   Wed   Thu
         2:00pm-3:35pm  #5         .     .     x     .     .     .     .
         7:00pm-8:35pm  #5         .     .     .     x     x     x     x
      #5 Two Tickets to Lisbon: 7 showings
    """
  offers = flat_reply_in(7, lines + ["offers"])
  expect offers == flat_reply_in(7, ["book 5", "offers"])
  expect offers.cut_text("#2 The Second").1?.cut_text("#3").0.contains("Book by week 3.") == true
}

test "a changeover leaves a third film alone, and frees the old one's evenings" {
  lines = ["book 2", "book 3", "book 5", "show 3 large 6", "show 2 large 9", "replace 3 5"]
  expect flat_reply_in(7, lines)
    .contains("Thu 6:00pm-7:35pm #5 x x x x x x x 9:00pm-10:40pm #2 x x x x x x x small screen")
  expect flat_reply_in(7, lines + ["films"])
    .ends_with("Contracts claim 11 of your 28 evening slots.")
}

test "a new film can still be short of its evenings after a changeover" {
  lines = ["book 5", "book 1", "show 5 small 7", "replace 5 1"]
  expect flat_reply_in(7, lines)
    .ends_with("#1 Little Teapot: 7 showings, and OWES 7 more in the evening")
  expect flat_reply_in(7, lines + ["next"]).starts_with("You can't open yet. The contract for #1")
}

test "a film that's already playing keeps its age when it takes over another's times" {
  lines = ["book 3", "book 5", "run 3 large", "show 5 small 7", "next", "next", "replace 3 5"]
  page = flat_reply_in(7, lines)
  expect page.contains("9:30pm-11:05pm #5 x x x x x x x small screen")
  expect page.ends_with("7:00pm-8:35pm #5 x x x x x x x #5 Two Tickets to Lisbon: 23 showings")
  expect film_row_in(7, lines + ["next"], "#5 Two Tickets to Lisbon")
    is some(FilmRow { week: 3, cut: 36, .. })
  expect flat_reply_in(7, lines + ["next"]).contains("-$460.00 -$1,400.00")
}

test "a changeover costs nothing, and the week plays as if the times had been typed in again" {
  start = ["book 3", "run 3 large", "next", "next", "book 6"]
  expect reply_in(7, start + ["replace 3 6", "next"])
    == reply_in(7, start + ["drop 3", "show 6 large 6:30 9:30", "show 6 large 2 weekend", "next"])
}

test "a showing that's set aside changes hands too, and the preview stays" {
  lines = ["book 2", "book 1", "run 2 large", "preview 5 large 2 sun young", "replace 2 1"]
  page = flat_reply_in(7, lines)
  expect page.contains("for the young crowd, on Sun at 2:00pm on the large screen.")
  expect page.ends_with("this week: #1 on Sun at 2:00pm. #1 Little Teapot: 15 showings")
  expect flat_reply_in(7, lines + ["next"]).contains("-$320.00 -$1,400.00")
  expect flat_reply_in(7, lines + ["next", "times"]).ends_with("#1 Little Teapot: 16 showings")
}

test "what the preview sets aside goes by the new film's length" {
  lines = ["book 1", "book 3", "show 1 large 2 sun", "preview 5 large 4 sun young", "replace 1 3"]
  expect not flat_reply_in(7, lines[..4]).contains("set aside")
  expect flat_reply_in(7, lines).contains("set aside this week: #3 on Sun at 2:00pm.")
  expect flat_reply_in(7, lines + ["book 1", "replace 3 1", "times"])
    == flat_reply_in(7, lines[..4] + ["drop 3", "times"])
}

test "a changeover that's refused says why, and changes nothing" {
  (line, reason) = each(
    ("replace 2 4", "You haven't booked film #4."),
    ("replace 4 5", "You haven't booked film #4."),
    ("replace 2 2", "#2 The Second Colonel can't replace itself."),
    ("replace 5 2", "#5 Two Tickets to Lisbon has no showings to take over."),
    ("replace 2", "Write it like this: replace 3 6"),
    ("replace 2 5 large", "Write it like this: replace 3 6"),
  )
  expect_refused_in(7, ["book 2", "book 5", "run 2 large"], line, reason)
}

test "a changeover can't cut a minimum run short" {
  lines = ["book 3", "run 3 large", "next", "book 6"]
  expect_refused_in(7, lines, "replace 3 6", "has played 1 of the 2 weeks that you signed for")
}

test "a changeover is refused if the new film is too long for any of the times" {
  booked = ["book 2", "book 3", "book 5"]
  expect_refused_in(
    7,
    booked + ["run 2 large"],
    "replace 2 3",
    "Nothing was changed. On Fri, #3 (8:30pm to 11:30pm) would overlap #3 (6:30pm to 9:30pm)",
  )
  expect_refused_in(
    7,
    booked + ["show 2 large 7", "show 5 large 9:59 thu"],
    "replace 2 3",
    "On Thu, #3 (7:00pm to 10:00pm) would overlap #5 (9:59pm to 11:54pm) on the large screen.",
  )
}
