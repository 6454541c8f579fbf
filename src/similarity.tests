test "a tie is within tolerance" {
  tolerance = Tolerance { share: 0.25, miss_risk: 0.125 }
  tie = judge(3, 0, tolerance)
  expect tie.ways_as_poor.to_int() == 3_375_000 and tie.all_ways.to_int() == 27_000_000
  expect tie.is_within and tie.p_value() == 0.125 and within_up_to(3, tolerance) == 0

  stricter = Tolerance { ..tolerance, miss_risk: 0.124 }
  expect not judge(3, 0, stricter).is_within and within_up_to(3, stricter) is none
}

// Of a hundred tasters, so many tell the coffees apart, and the rest guess one of three cups.
test "the counts match trying every way for two trays" {
  share: Share = each(0.01, 0.3, 0.99)
  picks = List.filled_by(300, way => if way / 3 < share.units or way % 3 == 0 { 1 } else { 0 })
  scores = picks.flat_map(first => picks.map(second => first + second))
  for correct in 0..=2 {
    expect judge(2, correct, Tolerance { share, miss_risk: 0.1 }).ways_as_poor.to_int()
      == scores.count(score => score <= correct)
  }
}

test "`within_up_to` is the last score that's judged within" (trays: u8, tolerance: Tolerance) {
  highest = within_up_to(trays, tolerance)
  if highest is some(correct) { expect judge(trays, correct, tolerance).is_within }
  expect not judge(trays, highest.map(correct => correct + 1) else 0, tolerance).is_within
}

test "the most trays work at either end of the range" {
  tolerance = Tolerance { share: each(0.01, 0.99), miss_risk: 0.001 }
  expect judge(500, 0, tolerance).is_within and judge(500, 0, tolerance).p_value() < 1e-90
  expect judge(500, 500, tolerance).p_value() == 1.0
}
