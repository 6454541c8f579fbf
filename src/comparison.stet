// One comparison of a delivery with its sample. Its trays are private to this module, so the rest
// of the program sees a key only through `trays_for`.
part comparison/steps, comparison/results, comparison/booking
part comparison/allowed_changes, comparison/lemmas, comparison/secrecy

import server/store
import ./binomial { Significance }
import ./coffee { Booking, Coffee, Grams, Kind }
import ./draw { Code, Codes, Draw }
import ./order { Cup, Order }
import ./similarity { Tolerance }
import ./verdict { Verdict }

pub type TrayCount = Int where 1 <= it <= 500
pub type SpareCount = Int where 0 <= it <= 500
pub type Dose = Grams where 0 < it <= 1000

// What the buyer settles before any tray is made.
pub data Plan {
  sample_id: Text,
  delivery_id: Text,
  trays: TrayCount,
  grams_per_cup: Dose,
  significance: Significance,
  tolerance: Tolerance? = none,
  trays_per_taster: TrayCount? = none,
  spare_trays: SpareCount = 0,  // the remakes for which coffee is set aside from the start
}

pub fn Plan.coffee_id(self, kind: Kind) -> Str {
  match kind {
    :sample => @sample_id
    :delivery => @delivery_id
  }
}

// With too few trays even a perfect score could be luck, so every delivery would pass.
pub fn Plan.can_find_difference(self) -> Bool {
  binomial.judge(@trays, @trays, @significance).is_different
}

// And even none right could be bad luck, so no delivery would match.
pub fn Plan.can_meet_tolerance(self) -> Bool {
  @tolerance is not some(tolerance) or similarity.judge(@trays, 0, tolerance).is_within
}

// The lowest score that finds a difference. It's given only beside a tolerance's `within_up_to`.
pub fn Plan.different_from(self) -> Size? {
  if @tolerance is none { none } else { binomial.different_from(@trays, @significance) }
}

// The highest score that's within the tolerance, if there is one.
pub fn Plan.within_up_to(self) -> Size? { similarity.within_up_to(@trays, try @tolerance) }

pub type Stage = preparing | ready | tasting | tasted | discarded

data Tray {
  number: Size,
  order: Order,
  codes: Codes,
  preparer: Text,
  stage: Stage = :preparing,
  taster: Text? = none,
  pick: Cup? = none,
  earlier_tasters: List<Text> = [],  // those who held the discarded trays that this one replaces
}

// Everyone who has held this tray to taste it, or one that it replaces.
fn Tray.all_tasters(self) -> List<Text> {
  if @taster is some(taster) { @earlier_tasters + [taster] } else { @earlier_tasters }
}

fn Tray.was_given_to(self, person: Str) -> Bool {
  @taster == some(person) or @earlier_tasters.has(person)
}

fn Tray.was_picked_by(self, person: Str) -> Bool { @stage is :tasted and @taster == some(person) }
fn Tray.has_right_pick(self) -> Bool { @pick == @order.odd_cup }

// A tray is added when a preparer claims it, so a key doesn't exist until it's needed. The
// remake of a discarded tray takes its place and its order, which keeps the balance.
pub type Comparison {
  pub readonly plan: Plan,
  trays: List<Tray> = [],
  replaced: List<Order> = [],    // the orders of discarded trays that have been remade
  preparers: Set<Text> = Set(),  // everyone who has ever claimed a tray to prepare
  tasters: Set<Text> = Set(),    // and to taste
  pub readonly is_canceled: Bool = false,
}
  claim @trays.size <= @plan.trays
  claim every a in Order.all {
    every b in Order.all { uses(@trays, a) <= uses(@trays, b) + 1 }
  }
  // The orders are balanced, so one key is a clue to the others. That's why a person stays on one
  // side for the whole comparison, and not just for one tray.
  claim every person in @preparers { not @tasters.has(person) }
  claim every tray in @trays {
    @preparers.has(tray.preparer) and if tray.taster is some(taster) { @tasters.has(taster) }
  }
  // Nobody tastes a tray that they prepared.
  claim every tray in @trays { tray.taster != some(tray.preparer) }
  // Every pick is somebody's.
  claim every tray in @trays {
    if tray.stage is :tasted { tray.taster is not none }
  }
  // A remake has the key of the tray that it replaces, which that tray's taster may have seen.
  claim every tray in @trays {
    if tray.taster is some(taster) { not tray.earlier_tasters.has(taster) }
  }
  // Nobody is given more than their share.
  // allow(slow-guard): there are at most 500 trays.
  claim if @plan.trays_per_taster is some(most) {
    every person in @tasters { given_to(@trays, person) <= most }
  }
  // That leaves nobody out, and a claim can't write over another taster's name.
  claim if @plan.trays_per_taster is not none {
    every tray in @trays {
      tray.earlier_tasters.all(person => @tasters.has(person))
        and if tray.stage is :preparing | :ready { tray.taster is none }
    }
  }
  claim every method { @follows(old self) }
  claim every method { @plan == old @plan }

pub Comparison is store.Row, Equal

fn uses(trays: [Tray], wanted: Order) -> Size { trays.count(tray => tray.order == wanted) }

// A remake remembers who held the trays before it, and never goes to one of them. So this counts
// each tray that a person has claimed to taste, even if it was discarded.
fn given_to(trays: [Tray], person: Str) -> Size { trays.count(tray => tray.was_given_to(person)) }

pub fn Comparison.new(take plan: Plan) -> Comparison { Comparison { plan } }

pub type Status = open | finished | canceled

pub fn Comparison.status(self) -> Status {
  if @is_canceled { :canceled } else if @count(:tasted) == @plan.trays { :finished } else { :open }
}

// How many trays are at this stage.
pub fn Comparison.count(self, stage: Stage) -> Size { @trays.count(tray => tray.stage == stage) }

pub fn Comparison.left_to_prepare(self) -> Int { @plan.trays - @trays.size + @count(:discarded) }
pub fn Comparison.discards(self) -> Int { @replaced.size + @count(:discarded) }

// The taster and the number of each tray that someone is tasting now.
pub fn Comparison.trays_being_tasted(self) -> List<(Text, Size)> {
  // The sessions and the rules on them both go by this list, so it mustn't miss a tray.
  claim every tray in @trays {
    if @status() is :open and tray.stage is :tasting and tray.taster is some(taster) {
      result.has((taster, tray.number))
    }
  }

  claim every held in result {
    @status() is :open and any tray in @trays {
      tray.stage is :tasting and tray.taster == some(held.0) and tray.number == held.1
    }
  }

  if @status() is not :open { return [] }
  @trays.filter(tray => tray.stage == :tasting).filter_map(tray => (try tray.taster, tray.number))
}
