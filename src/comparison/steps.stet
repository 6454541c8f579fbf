// The steps that people take in a comparison. Each one's claims say exactly when it's accepted.
part of comparison

pub type Refusal =
  | closed
  | prepared_here
  | tasted_here
  | had_your_share
  | held_before
  | nothing_to_prepare
  | nothing_to_taste
  | no_such_tray
  | not_your_tray
  | must_pick
  | wrong_stage
  | no_such_cup

// ## Preparing

// Gives the preparer a tray to set out, and returns its number.
pub fn Comparison.claim_to_prepare(edit self, preparer: Str, luck: Draw) -> Size {
  claim succeeds
    == (old @status() is :open and old @left_to_prepare() > 0 and not (old @tasters).has(preparer))
  claim if succeeds { @status() is :open }

  // The new tray's cups are charged for, and so are those of a tray that it replaces.
  claim if succeeds {
    any tray in @trays {
      tray.number == result and tray.preparer == preparer and every kind in Kind.all {
        @cups_poured(kind) == old @cups_poured(kind) + tray.order.cups_of(kind)
      }
    }
  }

  if @status() is not :open { fail Refusal.closed }
  if @tasters.has(preparer) { fail Refusal.tasted_here }
  number = @trays.size + @replaced.size + 1

  // Remakes come last, so that one which is short of coffee holds nothing else up.
  if @trays.size < @plan.trays {
    @trays.push(Tray { number, order: least_used(@trays, luck), codes: luck.codes, preparer })
    prove @trays[@trays.size - 1].number == number
  } else {
    at = @trays.find_where(tray => tray.stage == :discarded) else fail Refusal.nothing_to_prepare
    (same_order, earlier_tasters) = (@trays[at].order, @trays[at].all_tasters())
    @replaced.push(same_order)
    @trays[at] = Tray { number, order: same_order, codes: luck.codes, preparer, earlier_tasters }
    prove every kind in Kind.all {
      @trays.count(tray => tray.order.pair_kind == kind)
        == (old @trays).count(tray => tray.order.pair_kind == kind)
    }

    prove @trays[at].number == number
  }

  @preparers.add(preparer)
  number
}

fn least_used(trays: [Tray], luck: Draw) -> Order {
  claim every other in Order.all { uses(trays, result) <= uses(trays, other) }

  rarest = Order.all.filter(a => Order.all.all(b => uses(trays, a) <= uses(trays, b)))
  rarest[luck.choice % rarest.size]
}

pub fn Comparison.mark_ready(edit self, preparer: Str, number: Int) {
  claim succeeds
    == ((old self).open_tray(number) is some(tray)
      and tray.stage is :preparing
      and tray.preparer == preparer)
  claim if succeeds {
    any tray in @trays { tray.number == number and tray.stage is :ready }
  }

  at = @place_to_change(number)
  if @trays[at].preparer != preparer { fail Refusal.not_your_tray }
  if @trays[at].stage is not :preparing { fail Refusal.wrong_stage }
  @trays[at].stage = :ready
}

// ## Tasting

// Gives the taster the first tray that's ready, other than a remake of one that they've held, and
// returns its number.
pub fn Comparison.claim_to_taste(edit self, taster: Str) -> Size {
  claim succeeds
    == (old @status() is :open
      and not (old @preparers).has(taster)
      and not (old self).has_had_share(taster)
      and any tray in old @trays {
        tray.stage is :ready and not tray.earlier_tasters.has(taster)
      })

  claim if succeeds {
    any tray in @trays {
      tray.number == result and tray.stage is :tasting and tray.taster == some(taster)
    }
  }

  claim if succeeds and @plan.trays_per_taster is not none {
    given_to(@trays, taster) == given_to(old @trays, taster) + 1
  }

  if @status() is not :open { fail Refusal.closed }
  if @preparers.has(taster) { fail Refusal.prepared_here }
  if @has_had_share(taster) { fail Refusal.had_your_share }
  if not @trays.any(tray => tray.stage == :ready) { fail Refusal.nothing_to_taste }
  at = @trays.find_where(tray => tray.stage == :ready and not tray.earlier_tasters.has(taster))
    else fail Refusal.held_before
  @tasters.add(taster)
  @trays[at].stage = :tasting
  @trays[at].taster = taster
  @trays[at].number
}

fn Comparison.has_had_share(self, taster: Str) -> Bool {
  @plan.trays_per_taster is some(most) and given_to(@trays, taster) >= most
}

// Records which cup the taster thinks is the odd one.
pub fn Comparison.pick(edit self, taster: Str, number: Int, code: Code) {
  claim succeeds
    == ((old self).open_tray(number) is some(tray)
      and tray.stage is :tasting
      and tray.taster == some(taster)
      and tray.codes.has(code))
  claim if succeeds {
    any tray in @trays {
      tray.number == number
        and tray.stage is :tasted
        and tray.taster == some(taster)
        and tray.pick is some(cup)
        and tray.codes[cup] == code
    }
  }

  at = @place_to_change(number)
  if @trays[at].taster != some(taster) { fail Refusal.not_your_tray }
  if @trays[at].stage is not :tasting { fail Refusal.wrong_stage }
  cup = @trays[at].codes.find(code) else fail Refusal.no_such_cup
  @trays[at].stage = :tasted
  @trays[at].pick = cup
}

// ## Giving up

// Gives up on a tray that was spilled or abandoned, so that it can be made again. Its preparer may
// do that until a taster has it, and so may a buyer. Its taster never may, since that would let
// them skip a guess.
pub fn Comparison.discard(edit self, person: Str, is_buyer: Bool, number: Int) {
  claim succeeds
    == ((old self).open_tray(number) is some(tray)
      and tray.stage is :preparing | :ready | :tasting
      and tray.taster != some(person)
      and (is_buyer or (tray.taster is none and tray.preparer == person)))
  claim if succeeds {
    any tray in @trays { tray.number == number and tray.stage is :discarded }
  }

  at = @place_to_change(number)
  holder = @trays[at].taster else @trays[at].preparer
  if not is_buyer and holder != person { fail Refusal.not_your_tray }
  if @trays[at].stage is :tasted | :discarded { fail Refusal.wrong_stage }
  if @trays[at].taster == some(person) { fail Refusal.must_pick }
  @trays[at].stage = :discarded
}

pub fn Comparison.cancel(edit self) {
  claim succeeds == (old @status() is :open)
  claim if succeeds { @status() is :canceled }

  if @status() is not :open { fail Refusal.closed }
  @is_canceled = true
}

// ## Finding a tray

// The tray that has this number, if the comparison is still open.
spec fn Comparison.open_tray(self, number: Int) -> Tray? {
  if @status() is not :open { return none }
  @trays[try @trays.find_where(tray => tray.number == number)]
}

// Where a tray is in the list. It fails if the comparison can no longer change.
fn Comparison.place_to_change(self, number: Int) -> Size {
  if @status() is not :open { fail Refusal.closed }
  @trays.find_where(tray => tray.number == number) else fail Refusal.no_such_tray
}
