// Which changes to a comparison may be saved. `State.rules` asks these of every change, whatever
// made it. The steps don't use them, so that a slip in a step is caught.
part of comparison

// Whether this keeps all that `earlier` had settled.
pub fn Comparison.follows(self, earlier: Comparison) -> Bool {
  if earlier.status() is not :open { return self == earlier }
  @plan == earlier.plan
    and @trays.size >= earlier.trays.size
    and @replaced.first_items(earlier.replaced.size) == earlier.replaced
    and @preparers.has_all(earlier.preparers)
    and @tasters.has_all(earlier.tasters)
    and every at, tray in earlier.trays { @trays[at].follows(tray) }
}

// Whether this may take the place of `earlier`, as the same tray or as its remake.
fn Tray.follows(self, earlier: Tray) -> Bool {
  is_same_tray = self == Tray { ..earlier, stage: @stage, taster: @taster, pick: @pick }
  @order == earlier.order and match earlier.stage {
    :preparing | :ready => is_same_tray
    :tasting => is_same_tray and @taster == earlier.taster and @stage is not :preparing | :ready
    :tasted => self == earlier
    :discarded => self == earlier or @remembers_tasters_of(earlier)
  }
}

fn Tray.remembers_tasters_of(self, earlier: Tray) -> Bool {
  earlier.earlier_tasters.all(taster => @earlier_tasters.has(taster))
    and (earlier.taster is not some(taster) or @earlier_tasters.has(taster))
}

// Whether each tray that has got a taster since `earlier` is still in their hands.
pub fn Comparison.holds_trays_taken_since(self, earlier: Comparison) -> Bool {
  every at, tray in @trays {
    tray.taster is none
      or (at < earlier.trays.size and earlier.trays[at].taster == tray.taster)
      or (tray.stage is :tasting and not @is_canceled)
  }
}

// Whoever makes a change, with the duties that they have.
pub data Actor { id: Text, is_buyer: Bool, is_preparer: Bool, is_taster: Bool }

// Whether each tray that has changed since `earlier` is one that the actor may bring to its stage.
pub fn Comparison.is_work_of(self, actor: Actor, earlier: Comparison) -> Bool {
  every at, tray in @trays {
    (at < earlier.trays.size and earlier.trays[at] == tray) or tray.is_work_of(actor)
  }
}

fn Tray.is_work_of(self, actor: Actor) -> Bool {
  match @stage {
    :preparing | :ready => actor.is_preparer and @preparer == actor.id
    :tasting | :tasted => actor.is_taster and @taster == some(actor.id)
    :discarded => @may_be_discarded_by(actor)
  }
}

// Its taster never may, even if they're a buyer, since the verdict counts on a guess from whoever
// is unsure. Any other buyer may, and so may its preparer until a taster has it.
fn Tray.may_be_discarded_by(self, actor: Actor) -> Bool {
  match @taster {
    some(taster) => actor.is_buyer and taster != actor.id
    none => actor.is_buyer or @preparer == actor.id
  }
}
