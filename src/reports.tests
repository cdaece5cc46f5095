import random
import ./films { FilmId }
import ./fixtures { easygoing, friday_showing, plain_run, town_of }
import ./previews { Invitation }

// Film 4 in town 1, after three weeks on the large screen.
fn after_three_weeks() -> Cinema {
  var cinema = Cinema.new(1)
  cinema.dedicate(cinema.book(FilmId(4)).film.id, :large)
  for _ in 0..3 { _ = cinema.play_week() }
  cinema
}

test "the ledger adds up each side's share, and lists the tickets in order" {
  cinema = after_three_weeks()
  weeks = cinema.past_weeks
  kept = weeks.sum(week => week.house_share())
  paid = weeks.sum(week => week.statements[0].takings) - kept
  expect ledger(cinema)[1..] == [
    "  #4 The Salt Piano: kept {dollars(kept)}, paid {dollars(paid)}",
    "      tickets: {weeks[0].tickets()}, {weeks[1].tickets()}, {weeks[2].tickets()}",
  ]
}

test "the change is a percentage of the week before's tickets" {
  statement = after_three_weeks().past_weeks[0].statements[0]
  (sold, expected) = each(
    ([10, 200, 300], "+50%"),
    ([10, 200, 50], "-75%"),
    ([10, 200, 200], "0%"),
    ([10, 0, 200], "-"),
  )
  expect change(sold.map(tickets => Statement { ..statement, tickets })) == expected
  expect change([statement]) == "new"
}

test "a star marks a showing that turned people away" {
  town = town_of([easygoing(60), easygoing(60)])
  var screening = Screening.new(friday_showing(1, 19 * 60)), run = plain_run(1), rng = random.new(1)
  screening.admit(edit rng, town, town.parties[0], edit run)
  expect grid_cell(screening) == "2"
  screening.turn_away(town.parties[0])
  expect grid_cell(screening) == "*2"
}

test "the cards count the guests' own verdicts, and later viewers don't change them" {
  var cinema = Cinema.new(7)
  id = FilmId(each(1..=5))
  _ = cinema.arrange_preview(id, Invitation {
    screen: :large,
    day: :sunday,
    start: 19 * 60,
    crowd: :young,
  })

  _ = cinema.play_week()
  cinema.dedicate(cinema.book(id).film.id, :large)
  verdicts = cinema.runs[0].buzz.verdicts.values()
  _ = cinema.play_week()
  expect cinema.played_preview(id) is some(played)
    and cards(played) == [
      "      Previewed for {verdicts.size} guests from the young crowd.",
      "      Cards: {verdicts.count(each => each is :loved)} loved, "
        + "{verdicts.count(each => each is :liked)} liked, "
        + "{verdicts.count(each => each is :shrugged)} shrugged, "
        + "{verdicts.count(each => each is :disliked)} disliked.",
    ]
}

test "the closing words go by the final cash" {
  expect closing_words(-0.01).starts_with("The bank chains the doors")
  for (least, most, words) in [
    (0, 4_999_99, "You made it to the end"),
    (5_000_00, 14_999_99, "The lights stay on"),
    (15_000_00, 24_999_99, "A fine season"),
  ] {
    for cents in [least, most] { expect closing_words(Usd.units(cents)).starts_with(words) }
  }

  expect closing_words(25_000).starts_with("People drive in")
}
