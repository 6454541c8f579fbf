test "one tray more than was advised can be inconclusive" {
  tolerance = Tolerance { share: 0.3, miss_risk: 0.1 }
  expect fewest_trays(0.05, tolerance) == Advice { trays: 53, different_from: 24, within_up_to: 23 }
  expect advice_at(54, 0.05, tolerance) is none
}

test "one tray can be enough" {
  expect fewest_trays(0.5, Tolerance { share: 0.99, miss_risk: 0.5 })
    == Advice { trays: 1, different_from: 1, within_up_to: 0 }
}

test "the strictest plan has no advice" {
  expect fewest_trays(0.001, Tolerance { share: 0.01, miss_risk: 0.001 }) is none
}
