const tray = TrayId { comparison_id: "first", number: 1 }

fn full_at(now: Moment) -> Session {
  var session = Session()
  for _ in 0..6 {
    session.take_tray(tray, now)
    session.put_down(now)
  }

  session
}

test "the rest is over after exactly an hour, and setting the clock back doesn't shorten it" {
  noon = Moment.epoch() + 12h
  var session = full_at(noon)
  expect session.rest_ends(noon) == noon + 1h
  expect session.take_tray(tray, noon + each(-2h, 0s, 1h - 1ms)) fails :needs_rest
  session.take_tray(tray, noon + 1h)
  expect session.trays_at(noon + 24h) == 1
}

test "a later session can't take a tray for free, or count time with one as rest" {
  noon = Moment.epoch() + 12h
  idle = Session { trays: 3, last_active: noon }
  holding = Session { ..idle, trays: 4, holding: tray }
  expect holding.follows(idle, noon)
  expect not Session { ..holding, trays: 3 }.follows(idle, noon)
  expect not Session { ..holding, holding: TrayId { ..tray, number: 2 } }.follows(holding, noon)

  later = noon + 2h
  expect Session { trays: 4, last_active: later }.follows(holding, later)
  expect not Session { trays: 0, last_active: later }.follows(holding, later)
  expect not Session { trays: 4, last_active: noon }.follows(holding, later)
}

// Each pair is how long a taster waits before asking for a tray, and how long they then hold it,
// in minutes.
test "any seven trays in a row have an hour's break among them" (steps: List<(u8, u8)>) {
  var session = Session(), now = Moment.epoch(), held = List<(Moment, Moment)>()
  for (idle, busy) in steps + steps + steps {
    now += 1m * (Int(idle) % 70)
    session.take_tray(tray, now) catch _ { continue }
    held.push((now, now + 1m * Int(busy)))
    now += 1m * Int(busy)
    session.put_down(now)
  }

  for last in 6..held.size {
    expect [0, 1, 2, 3, 4, 5].any(back => held[last - back].0 - held[last - back - 1].1 >= 1h)
  }
}
