fn planned(trays: TrayCount) -> Comparison {
  Comparison(Plan {
    sample_id: "s",
    delivery_id: "d",
    trays,
    grams_per_cup: 10,
    significance: 0.05,
  })
}

fn luck_of(choice: Int) -> Draw { Draw { choice, codes: [101, 202, 303] } }

test "each run of six trays has all six orders" (choices: [u8; 18]) {
  var made = planned(18)
  for choice in choices { _ = made.claim_to_prepare("pia", luck_of(choice % 60)) }
  for six in made.trays.chunks(6) {
    expect Order.all.all(each => six.any(tray => tray.order == each))
  }

  expect made.claim_to_prepare("pia", luck_of(0)) fails :nothing_to_prepare
}

test "the orders that may come next are equally likely" {
  var made = planned(6)
  for done in 0..6 {
    next = List.filled_by(60, choice => least_used(made.trays, luck_of(choice)))
    expect next.all(a => next.count(b => a == b) == 60 / (6 - done))
    _ = made.claim_to_prepare("pia", luck_of(7))
  }
}

test "a canceled comparison is charged for the cups that were poured" {
  var made = planned(6)
  _ = made.claim_to_prepare("pia", luck_of(0))
  expect made.trays[0].order == :dss
  expect made.booking(:sample) == Booking { set_aside: 90 }
  made.cancel()
  expect made.booking(:sample) == Booking { used: 20 }
  expect made.booking(:delivery) == Booking { used: 10 }
}

test "a later comparison can't drop a tray or change its order" {
  var earlier = planned(6), other = planned(6)
  _ = earlier.claim_to_prepare("pia", luck_of(0))
  _ = other.claim_to_prepare("pia", luck_of(1))
  expect earlier.follows(planned(6))
  expect not planned(6).follows(earlier) and not other.follows(earlier)
}

test "a later comparison can't change a pick" {
  var claimed = planned(6)
  claimed.mark_ready("pia", claimed.claim_to_prepare("pia", luck_of(0)))
  number = claimed.claim_to_taste("tito")
  var first = copy claimed, second = copy claimed
  first.pick("tito", number, 101)
  second.pick("tito", number, 202)
  expect first.follows(claimed)
  expect not second.follows(first) and not claimed.follows(first)
}
