// Whether each of `kinds` values comes up in `drawn`, within a fifth of its fair share. With a
// thousand draws for each, that's over six standard deviations.
fn is_even(drawn: [Int], kinds: Size) -> Bool {
  var counts = Map<Int, Int>()
  for value in drawn { counts.increment(value) }
  counts.size == kinds
    and counts.all((_, count) => 5 * (count * kinds - drawn.size).abs() < drawn.size)
}

test "every choice of order is as likely as any other" {
  expect is_even(List.filled_by(60_000, _ => at_random().choice), kinds: 60)
}

test "a choice says nothing about the next one" {
  pairs = List.filled_by(36_000, _ => 6 * (at_random().choice % 6) + at_random().choice % 6)
  expect is_even(pairs, kinds: 36)
}

test "a cup may get any code, whatever the choice is" {
  cup = each(0, 1, 2)
  draws = List.filled_by(60_000, _ => at_random())
  expect Set.of(draws.map(luck => Int(luck.codes[cup]))).size == 900
  expect is_even(draws.map(luck => 6 * (luck.codes[cup] / 100) + luck.choice % 6), kinds: 54)
  expect is_even(draws.map(luck => 6 * (luck.codes[cup] % 10) + luck.choice % 6), kinds: 60)
}
