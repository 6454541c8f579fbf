// What a comparison shows, and to whom: its verdict, its trays and its panel.
part of comparison

// ## The verdict

pub fn Comparison.verdict(self) -> Verdict? {
  spec score = @trays.count(tray => found_odd_cup(tray))
  claim (result is not none) == @is_all_tasted()
  claim if result is some(found) {
    found.difference.trays == @plan.trays
      and found.difference.correct == score
      and found.difference.is_different
        == binomial.beats_guessing(@plan.trays, score, @plan.significance)
  }

  claim if result is some(found) {
    if @plan.tolerance is some(tolerance) {
      found.similarity?.is_within == some(similarity.is_within(@plan.trays, score, tolerance))
    } else {
      found.similarity is none
    }
  }

  claim (result is some(found) and found.finding() is :match) == @is_match()

  if @status() is not :finished { return none }
  correct = @trays.count(tray => tray.has_right_pick())
  Verdict {
    difference: binomial.judge(@plan.trays, correct, @plan.significance),
    similarity: @plan.tolerance.map(tolerance => similarity.judge(@plan.trays, correct, tolerance)),
    tasters: Set.of(@trays.filter_map(tray => tray.taster)).size,
  }
}

spec fn Comparison.is_all_tasted(self) -> Bool {
  not @is_canceled and @trays.size == @plan.trays and every tray in @trays { tray.stage is :tasted }
}

// When a delivery is to be called a match.
pub spec fn Comparison.is_match(self) -> Bool {
  score = @trays.count(tray => found_odd_cup(tray))
  @is_all_tasted()
    and not binomial.beats_guessing(@plan.trays, score, @plan.significance)
    and @plan.tolerance is some(tolerance)
    and similarity.is_within(@plan.trays, score, tolerance)
}

// Whether the two cups that the taster left are alike. This doesn't use `has_right_pick`, so that a
// slip there is caught.
spec fn found_odd_cup(tray: Tray) -> Bool {
  tray.pick is some(cup) and tray.order.kind_in((cup + 1) % 3) == tray.order.kind_in((cup + 2) % 3)
}

// ## The trays

pub data TrayView {
  number: Size,
  stage: Stage,
  codes: Codes,
  preparer: Text,
  taster: Text?,
  key: Order?,
  pick: Cup?,
}

// Until the comparison has finished, a key is only for its preparer and a pick only for its taster,
// so nobody can keep a running score.
pub fn Comparison.trays_for(self, person: Str) -> List<TrayView> {
  claim if @status() is not :finished {
    every view in result {
      (view.key is none
          or (view.preparer == person and @preparers.has(person) and not @tasters.has(person)))
        and (view.pick is none or view.taster == some(person))
    }
  }

  // What a preparer is told to pour is what the pick will be judged against.
  claim result.size == @trays.size
  claim every at, tray in @trays {
    result[at].number == tray.number
      and result[at].codes == tray.codes
      and if tray.preparer == person { result[at].key == tray.order }
  }

  is_finished = @status() is :finished
  @trays.map(tray => TrayView {
    number: tray.number,
    stage: tray.stage,
    codes: tray.codes,
    preparer: tray.preparer,
    taster: tray.taster,
    key: if is_finished or tray.preparer == person { tray.order } else { none },
    pick: if is_finished or tray.taster == some(person) { tray.pick } else { none },
  })
}

// ## The panel

// How one taster has done.
pub data Tally { taster: Text, trays_given: Size, picks: Size, correct: Size? }

// A tally for everyone who has claimed a tray to taste. A score would tell its taster keys, and a
// buyer the verdict, so there's none unless the comparison has finished.
pub fn Comparison.panel(self) -> List<Tally> {
  claim every tally in result { (tally.correct is not none) == @is_all_tasted() }
  claim result.map(tally => tally.taster) == @tasters.keys()
  claim result.all_distinct(tally => tally.taster)
  claim if @verdict() is some(found) {
    result.sum(tally => tally.picks) == @plan.trays
      and result.sum(tally => tally.correct else 0) == found.difference.correct
      and result.count(tally => tally.picks > 0) == found.tasters
  }

  is_finished = @status() is :finished
  tallies = @tasters.keys().map(taster => Tally {
    taster,
    trays_given: given_to(@trays, taster),
    picks: picks_by(@trays, taster),
    correct: if is_finished { correct_by(@trays, taster) } else { none },
  })

  prove if is_finished { tallies.sum(tally => tally.picks) == @plan.trays } by {
    picks_add_up(@tasters.keys(), @trays)
    prove tallies.sum(tally => tally.picks)
      == @tasters.keys().sum(person => picks_by(@trays, person))
  }

  prove if is_finished {
    tallies.sum(tally => tally.correct else 0) == @trays.count(tray => tray.has_right_pick())
  } by {
    picks_add_up(@tasters.keys(), @trays)
    prove tallies.sum(tally => tally.correct else 0)
      == @tasters.keys().sum(person => correct_by(@trays, person))
  }

  prove if is_finished {
    tallies.count(tally => tally.picks > 0) == Set.of(@trays.filter_map(tray => tray.taster)).size
  } by {
    pickers_add_up(@tasters.keys(), @trays)
    prove tallies.count(tally => tally.picks > 0)
      == @tasters.keys().count(person => picks_by(@trays, person) > 0)
  }

  tallies
}

fn picks_by(trays: [Tray], person: Str) -> Size { trays.count(tray => tray.was_picked_by(person)) }

fn correct_by(trays: [Tray], person: Str) -> Size {
  trays.count(tray => tray.was_picked_by(person) and tray.has_right_pick())
}
