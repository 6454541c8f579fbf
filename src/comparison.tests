fn planned(trays: TrayCount) -> Comparison {
  Comparison(Plan {
    sample_id: "s",
    delivery_id: "d",
    trays,
    grams_per_cup: 10,
    significance: 0.05,
  })
}

fn luck_of(choice: Int) -> Draw { Draw { choice, codes: [101, 202, 303] } }

test "each run of six trays has all six orders" (choices: [u8; 18]) {
  var made = planned(18)
  for choice in choices { _ = made.claim_to_prepare("pia", luck_of(choice % 60)) }
  for six in made.trays.chunks(6) {
    expect Order.all.all(each => six.any(tray => tray.order == each))
  }

  expect made.claim_to_prepare("pia", luck_of(0)) fails :nothing_to_prepare
}

test "the orders that may come next are equally likely" {
  var made = planned(6)
  for done in 0..6 {
    next = List.filled_by(60, choice => least_used(made.trays, luck_of(choice)))
    expect next.all(a => next.count(b => a == b) == 60 / (6 - done))
    _ = made.claim_to_prepare("pia", luck_of(7))
  }
}

// This is how far the secrecy goes: a key rules its order out for the rest of its own run of six,
// and says nothing else.
test "a run of six may come in any of the 720 sequences, whatever the last run was" {
  var earlier = planned(12), sequences = Set<List<Order>>()
  stride = each(0, 1, 11)
  for tray in 0..6 { _ = earlier.claim_to_prepare("pia", luck_of(tray * stride)) }
  for sequence in 0..720 {
    var made = copy earlier, rest = sequence
    for orders_left in reverse 1..=6 {
      _ = made.claim_to_prepare("pia", luck_of(rest % orders_left))
      rest /= orders_left
    }

    sequences.add(made.trays[6..].map(tray => tray.order))
  }

  expect sequences.size == 720
}

test "a canceled comparison is charged for the cups that were poured" {
  var made = planned(6)
  _ = made.claim_to_prepare("pia", luck_of(0))
  expect made.trays[0].order == :dss
  expect made.booking(:sample) == Booking { set_aside: 90 }
  made.cancel()
  expect made.booking(:sample) == Booking { used: 20 }
  expect made.booking(:delivery) == Booking { used: 10 }
}

test "a later comparison can't drop a tray or change its order" {
  var earlier = planned(6), other = planned(6)
  _ = earlier.claim_to_prepare("pia", luck_of(0))
  _ = other.claim_to_prepare("pia", luck_of(1))
  expect earlier.follows(planned(6))
  expect not planned(6).follows(earlier) and not other.follows(earlier)
}

test "a later comparison can't relabel a tray, or forget one that was wasted" {
  var made = planned(1)
  made.discard("pia", is_buyer: false, made.claim_to_prepare("pia", luck_of(0)))
  _ = made.claim_to_prepare("pia", luck_of(0))
  expect not Comparison { ..made, replaced: [] }.follows(made)

  tray = Tray { ..made.trays[0], stage: each(Stage.preparing, :ready, :tasting, :tasted) }
  expect tray.follows(tray)
  expect not Tray { ..tray, codes: [202, 101, 303] }.follows(tray)
  expect not Tray { ..tray, preparer: "pedro" }.follows(tray)
  expect not Tray { ..tray, number: 9 }.follows(tray)
}

test "a later comparison can't change a pick" {
  var claimed = planned(6)
  claimed.mark_ready("pia", claimed.claim_to_prepare("pia", luck_of(0)))
  number = claimed.claim_to_taste("tito")
  var first = copy claimed, second = copy claimed
  first.pick("tito", number, 101)
  second.pick("tito", number, 202)
  expect first.follows(claimed)
  expect not second.follows(first) and not claimed.follows(first)
}

test "a later comparison can't forget who held a tray" {
  var held = planned(1)
  held.mark_ready("pia", held.claim_to_prepare("pia", luck_of(0)))
  number = held.claim_to_taste("tito")
  var discarded = copy held
  discarded.discard("ana", is_buyer: true, number)
  var remade = copy discarded
  _ = remade.claim_to_prepare("pia", luck_of(0))
  expect discarded.follows(held) and remade.follows(discarded)

  forgetful = Tray { ..remade.trays[0], earlier_tasters: [] }
  for earlier in [held, discarded, remade] { expect not forgetful.follows(earlier.trays[0]) }
}

// ## Any sequence of steps

type Step = prepare | ready | taste | pick | discard

const people: List<Text> = ["pia", "pedro", "tito", "tere"]

// Tries a step on the first tray that the person could take it with, and says how that ended. A
// taster has a buyer do their discard.
fn Comparison.try_step(edit self, step: Step, person: Str, choice: Int) -> Refusal? {
  stage: Stage = if step is :ready { :preparing } else { :tasting }
  number = @trays.first_where(
    tray => tray.stage == stage and (tray.taster else tray.preparer) == person
  )?.number else 1
  {
    match step {
      :prepare => _ = @claim_to_prepare(person, luck_of(choice))
      :ready => @mark_ready(person, number)
      :taste => _ = @claim_to_taste(person)
      :pick => @pick(person, number, 202)
      :discard => @discard(person, is_buyer: false, number) catch :must_pick {
        @discard("ana", is_buyer: true, number)
      }
    }
  } catch reason {
    return reason
  }

  none
}

// The same steps run twice, with different luck and so with different keys.
test "nothing that a taster can see depends on the keys" (steps: [(Step, u8, u8, u8); 120]) {
  var first = planned(4), second = planned(4)
  for (step, who, luck, other_luck) in steps {
    person = people[who % 4]
    expect first.try_step(step, person, luck % 60) == second.try_step(step, person, other_luck % 60)
    expect first.status() == second.status()
    if first.status() is :finished { return }

    expect Kind.all.all(kind => first.booking(kind) == second.booking(kind))
    expect first.panel() == second.panel()
    for viewer in people.filter(each => not first.preparers.has(each)) {
      expect first.trays_for(viewer) == second.trays_for(viewer)
    }
  }
}

// With six trays, each has an order of its own, so the same order means the same tray or a remake.
test "no taster is given the same key twice" (steps: [(Step, u8, u8); 200]) {
  var made = planned(6), given = List<(Text, Order)>()
  for _ in 0..6 {
    made.mark_ready("pia", made.claim_to_prepare("pia", luck_of(7)))
  }

  for (step, who, luck) in steps {
    person = if step is :prepare | :ready { people[0] } else { people[1 + who % 3] }
    before = made.trays_being_tasted()
    _ = made.try_step(step, person, luck % 60)
    for tray in made.trays.filter(tray => tray.stage == :tasting) {
      if before.any(held => held.1 == tray.number) { continue }
      expect not given.has((person, tray.order))
      given.push((person, tray.order))
    }
  }
}

// This keeps its own tally of claims, and doesn't look at what the trays remember.
test "a taster is refused exactly when they've claimed their share" (steps: [(Step, u8, u8); 200]) {
  most: TrayCount = each(1, 2, 3)
  var made = Comparison(Plan { ..planned(6).plan, trays_per_taster: most }), claims = List<Text>()
  for (step, who, luck) in steps {
    if made.status() is :finished { return }
    person = if step is :prepare | :ready { people[0] } else { people[1 + who % 3] }
    refused = made.try_step(step, person, luck % 60)
    if step is not :taste { continue }
    expect (refused == :had_your_share) == (claims.count(taster => taster == person) == most)
    if refused is none { claims.push(person) }
  }
}

// This keeps its own record of claims and picks. Every pick is the middle cup.
test "the panel has each claim and pick, and a score once it has finished" (
  steps: [(Step, u8, u8); 200],
) {
  var made = planned(each(2, 6)), claims = List<Text>(), picks = List<(Text, Bool)>()
  for (step, who, luck) in steps {
    person = if step is :prepare | :ready { people[0] } else { people[1 + who % 3] }
    held = made.trays.first_where(tray => tray.stage == :tasting and tray.taster == some(person))
    is_right = held?.order is some(:sds | :dsd)
    if made.try_step(step, person, luck % 60) is not none { continue }
    if step is :taste { claims.push(person) }
    if step is :pick { picks.push((person, is_right)) }
    expect made.panel() == Set.of(claims).map(taster => Tally {
      taster,
      trays_given: claims.count(claimer => claimer == taster),
      picks: picks.count(pick => pick.0 == taster),
      correct: if picks.size == made.plan.trays {
        picks.count(pick => pick.0 == taster and pick.1)
      } else {
        none
      },
    })
  }
}

// Remakes didn't always remember who had held the trays that they replace.
test "a taster whom an old remake forgot is still on the panel" {
  saved = Comparison { ..planned(3), tasters: Set.of(["tito"]) }
  expect saved.panel() == [Tally { taster: "tito", trays_given: 0, picks: 0, correct: none }]
}

test "whatever has happened, it can be finished, and is charged for what was poured" (
  steps: [(Step, u8, u8); 40],
) {
  var made = planned(7), poured = Map<Size, Order>()
  var script = steps.map(((step, who, luck)) => (step, people[who % 4], luck % 60))

  // Everyone finishes what they hold, and two newcomers do the rest.
  for person in people {
    for _ in 0..7 { script += [(:ready, person, 0), (:pick, person, 0)] }
  }

  for _ in 0..7 {
    script += [
      (:prepare, "pablo", 0),
      (:ready, "pablo", 0),
      (:taste, "tania", 0),
      (:pick, "tania", 0),
    ]
  }

  for (step, person, luck) in script {
    if made.try_step(step, person, luck) is none and step is :prepare {
      fresh = made.trays.filter(tray => not poured.has(tray.number))
      expect fresh.size == 1  // A tray's number is never used again.
      poured[fresh[0].number] = fresh[0].order
    }
  }

  expect made.verdict()?.difference.trays == 7
  cups = poured.values().map(each => each.name).join("")
  expect made.booking(:sample).used.units == 1000 * cups.count("s")
  expect made.booking(:delivery).used.units == 1000 * cups.count("d")
}
