// Arranging a sneak preview, and what the pages say of it.
import ./replies { flat_reply_in, reply_in }

const preview_week: List<Str> = ["book 1", "run 1 large", "preview 5 small 7pm sun young", "next"]

test "the showtimes give the preview, its crowd and what it sets aside" {
  lines = ["book 1", "run 1 large", "preview 5 large 7 sun young"]
  expect reply_in(7, lines) == """
    SHOWTIMES FOR WEEK 1
      large screen, 120 seats    Fri   Sat   Sun   Mon   Tue   Wed   Thu
         2:00pm-3:20pm  #1         .     x     x     .     .     .     .
         6:30pm-7:50pm  #1         x     x     -     x     x     x     x
         7:00pm-8:35pm  #5         .     .     P     .     .     .     .
         8:15pm-9:35pm  #1         x     x     -     x     x     x     x
      small screen, 40 seats: dark
      P Sneak preview of #5 Two Tickets to Lisbon for the young crowd, on Sun at
        7:00pm on the large screen.
      - Showings set aside this week: #1 on Sun at 6:30pm, #1 on Sun at 8:15pm.
      #1 Little Teapot: 14 showings, and OWES 2 more in the evening
    """
  expect flat_reply_in(7, lines + ["next"])
    .ends_with("and you have 12. The preview sets aside 2 more.")
}

test "a matinee that's set aside costs no wages, and comes back by itself" {
  lines = ["book 1", "run 1 large", "preview 5 large 7 sun young", "preview 5 large 3:40 sun young"]
  expect flat_reply_in(7, lines)
    .starts_with("This replaces the preview of #5 Two Tickets to Lisbon")
  expect not flat_reply_in(7, lines).contains("set aside")

  earlier = lines[..] + ["preview 5 large 3:39 sun young"]
  expect flat_reply_in(7, earlier).contains("set aside this week: #1 on Sun at 2:00pm.")
  expect flat_reply_in(7, earlier + ["next"]).contains("-$320.00 -$1,400.00")
  expect flat_reply_in(7, earlier + ["next", "times"])
    == flat_reply_in(7, lines[..2] + ["next", "times"])
}

test "a preview stays where it is when the regular schedule changes" {
  line = each("show 1 small 7", "run 1 small", "swap", "cancel sun", "cancel 5", "drop 1", "drop 5")
  (start, arrange) = (["book 1", "run 1 large"], "preview 5 small 7 sun young")
  expect flat_reply_in(7, start + [arrange, line, "times"])
    == flat_reply_in(7, start + [line, arrange])
}

test "a film whose only showing is set aside stays booked, and plays after a swap" {
  lines: List<Str> = ["book 1", "run 1 large", "next", "next", "next", "cancel 1"]
    + ["preview 8 large 7 sun young", "show 1 large 7 sun"]
  expect flat_reply_in(7, lines).ends_with("#1 Little Teapot: all set aside, so you can't open")
  expect flat_reply_in(7, lines + ["next"])
    == "You can't open yet. The preview sets aside every showing of #1 Little Teapot."
  expect flat_reply_in(7, lines + ["next", "films"]).contains("#1 Little Teapot")
  (downstairs, upstairs) =
    flat_reply_in(7, lines + ["next", "swap", "next"]).cut_text("small screen")
  expect downstairs.contains("#8 . . P") and upstairs?.contains("7:00pm-8:20pm #1") == true
}

test "a preview that's refused says why, and leaves the one that's arranged" {
  (line, reason) = each(
    ("preview 4 small 7 fri teens", "is rated 18+, so the teens crowd is too young"),
    ("preview 5 small 2 sat families", "is rated 13+, so the families crowd is too young"),
    ("preview 6 small 7 sun young", "#6 isn't on offer"),
    ("preview 5 small 7 weekend young", "one time and one day"),
    ("preview 5 small 7 sun", "and crowd"),
  )
  arrange = "preview 5 small 7 sun young"
  expect flat_reply_in(7, [arrange, line]).contains(reason)
  expect flat_reply_in(7, [arrange, line, "times"]) == flat_reply_in(7, [arrange])
}

test "it's too late to preview a film in the last week of its offer" {
  lines = ["book 1", "run 1 large", "next", "next"]
  expect flat_reply_in(7, lines + ["preview 5 small 7 sun young"]).contains("ends this week")
  expect flat_reply_in(7, lines + ["preview 6 small 7 sun young"]).contains("Sneak preview of #6")
}

test "a preview that's called off costs nothing, and changes nothing" {
  (arrange, notice) =
    ("preview 5 small 7 sun young", "The preview of #5 Two Tickets to Lisbon is called off.")
  expect flat_reply_in(7, ["preview off"]) == "There's no preview to call off."
  expect flat_reply_in(7, [arrange, "preview off"]) == notice
  expect flat_reply_in(7, [arrange, "preview off", "next"]).contains("with $3,600.00 in the bank")

  expect flat_reply_in(7, [arrange, "book 4"]) == flat_reply_in(7, ["book 4"])
  expect flat_reply_in(7, [arrange, "book 5"]).ends_with(notice)
  expect flat_reply_in(7, [arrange, "book 5", arrange]).starts_with("You've already booked #5")
  expect flat_reply_in(7, [arrange, "book 5", "run 5 small", "next"])
    == flat_reply_in(7, ["book 5", "run 5 small", "next"])
}

test "the report gives a preview's guests, cards and fee, apart from the takings" {
  expect reply_in(7, preview_week).cut_text("\n\nIN THE LOBBY").0 == """
    WEEK 1 AT THE BOX OFFICE
      large screen, 120 seats    Fri   Sat   Sun   Mon   Tue   Wed   Thu
         2:00pm-3:20pm  #1         .    38    19     .     .     .     .
         6:30pm-7:50pm  #1      *120   120    80    28    30    23    38
         8:15pm-9:35pm  #1        83    89    40    33    19    27    10
      small screen, 40 seats     Fri   Sat   Sun   Mon   Tue   Wed   Thu
         7:00pm-8:35pm  #5         .     .     P     .     .     .     .
      * people were turned away
      P Sneak preview of #5 Two Tickets to Lisbon
          Previewed for 40 guests from the young crowd.
          Cards: 38 loved, 2 liked, 0 shrugged, 0 disliked.

      film              week  tickets  change  takings  cut   you keep
      #1 Little Teapot     1      797     new   $7,002  85%  $1,050.30

      to distributors  your share   snacks     wages        rent    profit
      $5,951.70         $1,050.30  $837.00  -$340.00  -$1,400.00  -$122.70
      The profit is after a preview fee of $270.00.
    """
  expect not flat_reply_in(7, preview_week + [each("times", "next")])
    .lower_ascii()
    .contains("preview")
}

test "offers and films repeat the cards under their film, and the ledger lists the preview" {
  cards = "Previewed for 40 guests from the young crowd. "
    + "Cards: 38 loved, 2 liked, 0 shrugged, 0 disliked."
  offers = flat_reply_in(7, preview_week + ["offers"])
  expect offers.count("Cards") == 1
  expect offers.contains(
    "Book by week 3. Minimum 3 weeks of 4 evening showings. You keep 40/52/64/65%. {cards} #6"
  )
  expect flat_reply_in(7, preview_week + ["book 5", "films"])
    .contains("you keep 40/52/64/65%. {cards}")
  expect flat_reply_in(7, preview_week + ["ledger"]).ends_with(
    "Preview of #5 Two Tickets to Lisbon in week 1 40 guests from the young crowd, fee $270.00"
  )
}

test "a preview that nobody comes to still costs its fee and wages" {
  lines = ["preview 5 small 11pm mon retirees", "next"]
  report = flat_reply_in(7, lines)
  expect report.contains(
    "0 guests from the retirees crowd. Cards: 0 loved, 0 liked, 0 shrugged, 0 disliked."
  )
  expect report.contains("-$1,570.00") and report.ends_with("with $3,430.00 in the bank")
  expect flat_reply_in(7, lines + ["ledger"])
    .ends_with("0 guests from the retirees crowd, fee $150.00")
  expect flat_reply_in(7, lines + ["preview 5 small 7 sun young"]).contains("already had")
}

test "a previewed film opens on its first week's terms, even if it's dropped and booked again" {
  expect flat_reply_in(7, preview_week + ["preview 5 small 7 sat teens"])
    .ends_with("already had its one preview.")
  opening =
    flat_reply_in(7, preview_week + ["book 5", "drop 5", "book 5", "show 5 small 7", "next"])
  expect opening == flat_reply_in(7, preview_week + ["book 5", "show 5 small 7", "next"])
  expect opening.cut_text("#5 Two Tickets to Lisbon").1?.words().list()
    is some(["1", _, "new", _, "60%", ..])
}
