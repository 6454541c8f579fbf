// The fewest correct picks that show a difference.
fn needed(trays: Size, significance: Significance) -> Int? {
  for correct in 0..=trays {
    if judge(trays, correct, significance).is_different { return correct }
  }

  none
}

test "it agrees with the standard tables for the triangle test" {
  trays: List<Size> = [6, 12, 18, 24, 30, 36, 48, 60]
  expect trays.filter_map(n => needed(n, 0.05)) == [5, 8, 10, 13, 15, 18, 22, 27]
  expect trays.filter_map(n => needed(n, 0.01)) == [6, 9, 12, 15, 17, 20, 25, 30]
}

test "two trays can't show a difference, and three can" {
  expect needed(2, 0.05) is none
  expect needed(3, 0.05) == 3
}

test "`different_from` is the first score that's judged different" {
  trays: Size = each(1, 2, 3, 6, 53, 500)
  significance: Significance = each(0.001, 0.05, 0.5)
  expect different_from(trays, significance) == needed(trays, significance)
}

test "the counts match trying every way to guess" {
  trays: Size = each(0..=6)
  var scores: List<Int> = [0]
  for _ in 0..trays { scores = scores.flat_map(score => [score + 1, score, score]) }
  for correct in 0..=trays {
    verdict = judge(trays, correct, 0.05)
    expect verdict.ways_as_good.to_int() == scores.count(score => score >= correct)
    expect verdict.all_ways.to_int() == scores.size
  }
}

test "the counts match trying every way at other odds" {
  trays: Size = each(0..=4)
  odds = each(Odds { hit: 3, other: 2 }, Odds { hit: 2, other: 2 }, Odds { hit: 4, other: 1 })
  var scores: List<Int> = [0]
  for _ in 0..trays {
    scores =
      scores.flat_map(score => List.filled(odds.hit, score + 1) + List.filled(odds.other, score))
  }

  for hits in 0..=trays {
    expect count_ways_at_least(trays, hits, odds).to_int() == scores.count(score => score >= hits)
  }
}

test "doing no better than one in three never shows a difference" {
  trays: Size = each(1, 2, 3, 4, 5, 6, 100, 499, 500)
  expect not judge(trays, trays / 3, 0.5).is_different
}

expect judge(6, 5, 0.05).p_value() == 13.0 / 729.0
expect judge(500, 0, 0.05).p_value() == 1.0
expect judge(500, 500, 0.001).p_value() > 0.0
