import random
import ./fixtures { easygoing, friday_preview, friday_showing, offer_of, plain_run, town_of }
import ./times { Showtime }
import ./town { PersonId }

fn screening_for(number: Int, start: Showtime, viewers: Size) -> Screening {
  town = town_of(List.filled(viewers, easygoing(60)))
  var screening = Screening.new(friday_showing(number, start))
  var run = plain_run(number)
  var rng = random.new(1)
  screening.admit(edit rng, town, town.parties[0], edit run)
  screening
}

test "each film is settled on its own takings, by its own week" {
  runs = [plain_run(1), Run { ..plain_run(2), weeks_played: 3 }]
  accounts = Accounts.new(runs, [
    screening_for(1, 17 * hour - 1, 3),
    screening_for(2, 19 * hour, 11),
    screening_for(1, 17 * hour, 5),
  ])

  // Film 1 sold 3 at $6 and 5 at $9, with a cut of 70%. Film 2 sold 11 at $9, with a cut of 40%.
  expect accounts.statements.map(each => (each.tickets, each.takings, each.split)) == [
    (8, 63, Split { distributor: 44.10, house: 18.90 }),
    (11, 99, Split { distributor: 39.60, house: 59.40 }),
  ]
  expect accounts.snacks() == 19 and accounts.wages() == 60
  expect accounts.profit() == 37.30 - weekly_rent
}

test "a dark week still costs the rent" { expect Accounts.new([], []).profit() == -weekly_rent }

test "a preview costs its fee and wages, even if nobody comes, and its guests only buy snacks" {
  // A party of 41 doesn't fit.
  (invited, fee, snacks) = each((7, 171, 7), (40, 270, 40), (41, 150, 0))
  town = town_of(List.filled(invited, easygoing(60)))
  var rng = random.new(1), offer = offer_of(plain_run(2).film), been_out = Set<PersonId>()
  played =
    previews.hold(edit rng, town, friday_preview(offer.film, :workers), edit offer, edit been_out)
  screenings: List<Screening> = [screening_for(1, 19 * hour, 10)]
  (plain, week) =
    (Accounts.new([plain_run(1)], screenings), Accounts.new([plain_run(1)], screenings, played))
  expect week.statements == plain.statements and week.tickets() == 10
  expect preview_fee(played).units == 100 * fee
  expect week.wages() == 40 and week.snacks().units == 100 * (10 + snacks)
  expect (week.profit() - plain.profit()).units == 100 * (snacks - fee - 20)
}
