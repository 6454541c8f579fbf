// The coffee that a comparison sets aside and uses.
part of comparison

// How much of one coffee this comparison accounts for. A tray takes two cups of one coffee and one
// of the other, so stock that fell with each tray would give its key away. An open comparison
// therefore holds enough for any keys, and is charged for what it poured once it has closed.
pub fn Comparison.booking(self, kind: Kind) -> Booking {
  // While it's open, this depends on no key.
  claim if @status() is :open {
    result.used == 0
      and result.set_aside
        == @plan.grams_per_cup
          * (order.most_cups_for(@plan.trays) + 2 * max(@plan.spare_trays, @replaced.size))
  } else {
    result.set_aside == 0 and result.used == @plan.grams_per_cup * @cups_poured(kind)
  }

  claim result.set_aside + result.used >= @plan.grams_per_cup * @cups_poured(kind)
  claim result.set_aside.units == @plan.grams_per_cup.units * @cups_set_aside()
  claim result.used.units == @plan.grams_per_cup.units * @cups_used(kind)

  Booking {
    set_aside: @plan.grams_per_cup * @cups_set_aside(),
    used: @plan.grams_per_cup * @cups_used(kind),
  }
}

// The two parts of a booking, in cups. They're named for the coffee's grams that they count toward.
pub fn Comparison.cups_set_aside(self) -> Int {
  if @status() is :open { @cups_for_any_keys() } else { 0 }
}

pub fn Comparison.cups_used(self, kind: Kind) -> Int {
  if @status() is :open { 0 } else { @cups_poured(kind) }
}

// The most that the planned trays and their remakes could take of either coffee.
fn Comparison.cups_for_any_keys(self) -> Int {
  order.most_cups_with_remakes(@plan.trays, max(@plan.spare_trays, @replaced.size))
}

fn Comparison.cups_poured(self, kind: Kind) -> Int {
  claim result
    == @trays.sum(tray => tray.order.cups_of(kind)) + @replaced.sum(wasted => wasted.cups_of(kind))
  claim 0 <= result <= @cups_for_any_keys()

  // A tray has one cup of each coffee, and a second of one of them. The proof of the rule on saved
  // grams can follow these counts, where it can't follow a sum.
  seconds = @trays.count(tray => tray.order.pair_kind == kind)
  wasted_seconds = @replaced.count(wasted => wasted.pair_kind == kind)
  proof cups_by_order(@trays, kind)
  prove @trays.size + seconds <= order.most_cups_for(@trays.size) by { cases kind }
  prove order.most_cups_for(@trays.size) <= order.most_cups_for(@plan.trays)
  @trays.size + seconds + @replaced.size + wasted_seconds
}
