fn studio_terms() -> Contract {
  Contract { minimum_weeks: 3, evenings: 7, opening_cut: 75, weekly_drop: 15, final_cut: 35 }
}

test "the cut falls each week, and stops at the final one" {
  expect [1, 2, 3, 4, 5, 1000].map(week => studio_terms().cut(RunWeek(week)))
    == [75, 60, 45, 35, 35, 35]
}

test "takings split to the cent" {
  expect studio_terms().split(1, 1001) == Split { distributor: 750.75, house: 250.25 }
  expect studio_terms().split(4, 9) == Split { distributor: 3.15, house: 5.85 }
  expect studio_terms().split(2, 0) == Split { distributor: 0, house: 0 }
}

test "evenings are owed through the last week of the minimum, and no longer" {
  expect studio_terms().evenings_owed(3) == 7 and studio_terms().evenings_owed(4) == 0
}
