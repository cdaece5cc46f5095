// What a distributor demands for a film, and how the takings are divided.
import ./money { Usd }

pub type Percent = Int where 0 <= it <= 100

// A film's first week on our screens is week 1 of its run.
pub type RunWeek = Int where it >= 1

pub data Contract {
  minimum_weeks: Int where 1 <= it <= 4,
  // The evening showings that are owed in each week of the minimum run.
  evenings: Int where 1 <= it <= 14,
  // The distributor's cut starts at `opening_cut`, and falls by `weekly_drop` until `final_cut`.
  opening_cut: Percent,
  weekly_drop: Percent where it > 0,
  final_cut: Percent,
} where final_cut < opening_cut

// The percentage of the takings that goes to the distributor.
pub fn Contract.cut(self, week: RunWeek) -> Percent {
  claim if week == 1 { result == @opening_cut }
  claim @final_cut <= result <= @opening_cut

  max(@opening_cut - @weekly_drop * (week - 1), @final_cut)
}

// The house keeps more in each week than in the one before, until the final cut is reached.
pub proof fn house_share_grows(contract: Contract, week: RunWeek) {
  require week < Int.max_value()
  claim contract.cut(week + 1) == max(contract.cut(week) - contract.weekly_drop, contract.final_cut)
  claim contract.cut(week + 1) < contract.cut(week) or contract.cut(week + 1) == contract.final_cut
}

pub fn Contract.evenings_owed(self, week: RunWeek) -> Int {
  if week <= @minimum_weeks { @evenings } else { 0 }
}

pub data Split { distributor: Usd, house: Usd }

// Tickets cost whole dollars, so each share is a whole number of cents and nothing is rounded.
pub fn Contract.split(self, week: RunWeek, takings_in_dollars: Size) -> Split {
  claim result.distributor.units == takings_in_dollars * @cut(week)

  // No cent is lost or made up, and neither side pays the other out of its own pocket.
  claim result.distributor.units + result.house.units == takings_in_dollars * 100
  claim result.distributor >= 0 and result.house >= 0

  cut = @cut(week)
  Split {
    distributor: Usd.units(takings_in_dollars * cut),
    house: Usd.units(takings_in_dollars * (100 - cut)),
  }
}
