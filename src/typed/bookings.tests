// Offers, contracts, and booking and dropping films.
import ./replies { film_row_in, flat_reply_in, reply_in }

test "an offer names its distributor, and says how loud the ads are" {
  (film, source) = each(
    ("#1 ", "From Monolith, with ads everywhere."),
    ("#2 ", "From Harbor Pictures, with a fair campaign."),
    ("#5 ", "From Lantern Films, with hardly any ads."),
  )
  expect flat_reply_in(7, ["offers"]).cut_text(film).1?.cut('#').0.contains(source) == true
}

test "the pages give a contract's terms, and where it stands as the film ages" {
  expect reply_in(1, ["offers"]).contains(
    "Book by week 3.\n      Minimum 2 weeks of 4 evening showings. You keep 40/52/64/65%."
  )

  one_week = ["book 4", "show 4 large 7", "next"]
  expect reply_in(1, one_week).ends_with("you'd keep 52%. It has to stay.")
  expect reply_in(1, one_week + ["films"]).contains(
    "Week 2 of at least 2, with 4 evening showings owed.\n      From this week you keep 52/64/65%."
  )

  expect reply_in(1, one_week + ["next"]).ends_with("you'd keep 64%. Hold it over?")
  expect reply_in(1, one_week + ["next", "films"]).contains("Week 3, held over.")
}

test "a booked film moves from the offers to your films" {
  expect reply_in(1, ["offers"]).contains("#4 ")
  expect not reply_in(1, ["book 4", "offers"]).contains("#4 ")
  expect reply_in(1, ["book 4", "films"]).contains("Contracts claim 4 of your 28 evening slots.")
  expect reply_in(1, ["book 4", "drop 4", "films"]).starts_with("You have no films.")
}

test "a refusal says why" {
  expect reply_in(1, ["book 77"]) == "Film #77 isn't on offer this week. Type offers for the list."
  expect reply_in(1, ["book 1", "book 2", "book 4", "book 3"]).ends_with("room for 3.")
}

test "a film can't be booked twice" {
  expect reply_in(7, ["book 2", "book 2"]) == "You already have #2 The Second Colonel."
}

test "a film with no showings goes back when the week is played" {
  lines = ["book 3", "run 3 large", "next", "next", "cancel 3"]
  expect flat_reply_in(7, lines)
    .ends_with("#3 Rogue Protocol: no showings, so it goes back when you open")
  report = flat_reply_in(7, lines + ["next"])
  expect report.starts_with("#3 Rogue Protocol goes back to Harbor Pictures.")
  expect report.contains("IN THE LOBBY Only the hum of the drinks machine.")
  expect report.ends_with("with $2,223.44 in the bank")
}

test "the order of booking may change a week's luck" {
  week = ["run 2 large", "run 5 small", "next"]
  expect film_row_in(7, ["book 2", "book 5"] + week, "#2 The Second Colonel")?.tickets == 422
  expect film_row_in(7, ["book 5", "book 2"] + week, "#2 The Second Colonel")?.tickets == 434
}
