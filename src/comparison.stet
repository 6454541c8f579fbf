// One comparison of a delivery with its sample. Its trays are private to this module, so the rest
// of the program sees a key only through `trays_for`.
part comparison/steps
part comparison/allowed_changes, comparison/lemmas, comparison/secrecy

import server/store
import ./binomial { Significance }
import ./coffee { Booking, Coffee, Grams, Kind }
import ./draw { Code, Codes, Draw }
import ./order { Cup, Order }
import ./similarity { Tolerance }
import ./verdict { Verdict }

pub type TrayCount = Int where 1 <= it <= 500
pub type SpareCount = Int where 0 <= it <= 500
pub type Dose = Grams where 0 < it <= 1000

// What the buyer settles before any tray is made.
pub data Plan {
  sample_id: Text,
  delivery_id: Text,
  trays: TrayCount,
  grams_per_cup: Dose,
  significance: Significance,
  tolerance: Tolerance? = none,
  trays_per_taster: TrayCount? = none,
  spare_trays: SpareCount = 0,  // the remakes for which coffee is set aside from the start
}

pub fn Plan.coffee_id(self, kind: Kind) -> Str {
  match kind {
    :sample => @sample_id
    :delivery => @delivery_id
  }
}

// With too few trays even a perfect score could be luck, so every delivery would pass.
pub fn Plan.can_find_difference(self) -> Bool {
  binomial.judge(@trays, @trays, @significance).is_different
}

// And even none right could be bad luck, so no delivery would match.
pub fn Plan.can_meet_tolerance(self) -> Bool {
  @tolerance is not some(tolerance) or similarity.judge(@trays, 0, tolerance).is_within
}

pub type Stage = preparing | ready | tasting | tasted | discarded

data Tray {
  number: Size,
  order: Order,
  codes: Codes,
  preparer: Text,
  stage: Stage = :preparing,
  taster: Text? = none,
  pick: Cup? = none,
  earlier_tasters: List<Text> = [],  // those who held the discarded trays that this one replaces
}

// Everyone who has held this tray to taste it, or one that it replaces.
fn Tray.all_tasters(self) -> List<Text> {
  if @taster is some(taster) { @earlier_tasters + [taster] } else { @earlier_tasters }
}

fn Tray.was_given_to(self, person: Str) -> Bool {
  @taster == some(person) or @earlier_tasters.has(person)
}

fn Tray.was_picked_by(self, person: Str) -> Bool { @stage is :tasted and @taster == some(person) }
fn Tray.has_right_pick(self) -> Bool { @pick == @order.odd_cup }

// A tray is added when a preparer claims it, so a key doesn't exist until it's needed. The
// remake of a discarded tray takes its place and its order, which keeps the balance.
pub type Comparison {
  pub readonly plan: Plan,
  trays: List<Tray> = [],
  replaced: List<Order> = [],    // the orders of discarded trays that have been remade
  preparers: Set<Text> = Set(),  // everyone who has ever claimed a tray to prepare
  tasters: Set<Text> = Set(),    // and to taste
  pub readonly is_canceled: Bool = false,
}
  claim @trays.size <= @plan.trays
  claim every a in Order.all {
    every b in Order.all { uses(@trays, a) <= uses(@trays, b) + 1 }
  }
  // The orders are balanced, so one key is a clue to the others. That's why a person stays on one
  // side for the whole comparison, and not just for one tray.
  claim every person in @preparers { not @tasters.has(person) }
  claim every tray in @trays {
    @preparers.has(tray.preparer) and if tray.taster is some(taster) { @tasters.has(taster) }
  }
  // Nobody tastes a tray that they prepared.
  claim every tray in @trays { tray.taster != some(tray.preparer) }
  // Every pick is somebody's.
  claim every tray in @trays {
    if tray.stage is :tasted { tray.taster is not none }
  }
  // A remake has the key of the tray that it replaces, which that tray's taster may have seen.
  claim every tray in @trays {
    if tray.taster is some(taster) { not tray.earlier_tasters.has(taster) }
  }
  // Nobody is given more than their share.
  // allow(slow-guard): there are at most 500 trays.
  claim if @plan.trays_per_taster is some(most) {
    every person in @tasters { given_to(@trays, person) <= most }
  }
  // That leaves nobody out, and a claim can't write over another taster's name.
  claim if @plan.trays_per_taster is not none {
    every tray in @trays {
      tray.earlier_tasters.all(person => @tasters.has(person))
        and if tray.stage is :preparing | :ready { tray.taster is none }
    }
  }
  claim every method { @follows(old self) }
  claim every method { @plan == old @plan }

pub Comparison is store.Row, Equal

fn uses(trays: [Tray], wanted: Order) -> Size { trays.count(tray => tray.order == wanted) }

// A remake remembers who held the trays before it, and never goes to one of them. So this counts
// each tray that a person has claimed to taste, even if it was discarded.
fn given_to(trays: [Tray], person: Str) -> Size { trays.count(tray => tray.was_given_to(person)) }

pub fn Comparison.new(take plan: Plan) -> Comparison { Comparison { plan } }

pub type Status = open | finished | canceled

pub fn Comparison.status(self) -> Status {
  if @is_canceled { :canceled } else if @count(:tasted) == @plan.trays { :finished } else { :open }
}

// How many trays are at this stage.
pub fn Comparison.count(self, stage: Stage) -> Size { @trays.count(tray => tray.stage == stage) }

pub fn Comparison.left_to_prepare(self) -> Int { @plan.trays - @trays.size + @count(:discarded) }
pub fn Comparison.discards(self) -> Int { @replaced.size + @count(:discarded) }

// The taster and the number of each tray that someone is tasting now.
pub fn Comparison.trays_being_tasted(self) -> List<(Text, Size)> {
  // The sessions and the rules on them both go by this list, so it mustn't miss a tray.
  claim every tray in @trays {
    if @status() is :open and tray.stage is :tasting and tray.taster is some(taster) {
      result.has((taster, tray.number))
    }
  }

  claim every held in result {
    @status() is :open and any tray in @trays {
      tray.stage is :tasting and tray.taster == some(held.0) and tray.number == held.1
    }
  }

  if @status() is not :open { return [] }
  @trays.filter(tray => tray.stage == :tasting).filter_map(tray => (try tray.taster, tray.number))
}

// ## The verdict

pub fn Comparison.verdict(self) -> Verdict? {
  spec score = @trays.count(tray => found_odd_cup(tray))
  claim (result is not none) == @is_all_tasted()
  claim if result is some(found) {
    found.difference.trays == @plan.trays
      and found.difference.correct == score
      and found.difference.is_different
        == binomial.beats_guessing(@plan.trays, score, @plan.significance)
  }

  claim if result is some(found) {
    if @plan.tolerance is some(tolerance) {
      found.similarity?.is_within == some(similarity.is_within(@plan.trays, score, tolerance))
    } else {
      found.similarity is none
    }
  }

  claim (result is some(found) and found.finding() is :match) == @is_match()

  if @status() is not :finished { return none }
  correct = @trays.count(tray => tray.has_right_pick())
  Verdict {
    difference: binomial.judge(@plan.trays, correct, @plan.significance),
    similarity: @plan.tolerance.map(tolerance => similarity.judge(@plan.trays, correct, tolerance)),
    tasters: Set.of(@trays.filter_map(tray => tray.taster)).size,
  }
}

spec fn Comparison.is_all_tasted(self) -> Bool {
  not @is_canceled and @trays.size == @plan.trays and every tray in @trays { tray.stage is :tasted }
}

// When a delivery is to be called a match.
pub spec fn Comparison.is_match(self) -> Bool {
  score = @trays.count(tray => found_odd_cup(tray))
  @is_all_tasted()
    and not binomial.beats_guessing(@plan.trays, score, @plan.significance)
    and @plan.tolerance is some(tolerance)
    and similarity.is_within(@plan.trays, score, tolerance)
}

// Whether the two cups that the taster left are alike. This doesn't use `has_right_pick`, so that a
// slip there is caught.
spec fn found_odd_cup(tray: Tray) -> Bool {
  tray.pick is some(cup) and tray.order.kind_in((cup + 1) % 3) == tray.order.kind_in((cup + 2) % 3)
}

// ## What each person may know

pub data TrayView {
  number: Size,
  stage: Stage,
  codes: Codes,
  preparer: Text,
  taster: Text?,
  key: Order?,
  pick: Cup?,
}

// Until the comparison has finished, a key is only for its preparer and a pick only for its taster,
// so nobody can keep a running score.
pub fn Comparison.trays_for(self, person: Str) -> List<TrayView> {
  claim if @status() is not :finished {
    every view in result {
      (view.key is none
          or (view.preparer == person and @preparers.has(person) and not @tasters.has(person)))
        and (view.pick is none or view.taster == some(person))
    }
  }

  // What a preparer is told to pour is what the pick will be judged against.
  claim result.size == @trays.size
  claim every at, tray in @trays {
    result[at].number == tray.number
      and result[at].codes == tray.codes
      and if tray.preparer == person { result[at].key == tray.order }
  }

  is_finished = @status() is :finished
  @trays.map(tray => TrayView {
    number: tray.number,
    stage: tray.stage,
    codes: tray.codes,
    preparer: tray.preparer,
    taster: tray.taster,
    key: if is_finished or tray.preparer == person { tray.order } else { none },
    pick: if is_finished or tray.taster == some(person) { tray.pick } else { none },
  })
}

// How one taster has done.
pub data Tally { taster: Text, trays_given: Size, picks: Size, correct: Size? }

// A tally for everyone who has claimed a tray to taste. A score would tell its taster keys, and a
// buyer the verdict, so there's none unless the comparison has finished.
pub fn Comparison.panel(self) -> List<Tally> {
  claim every tally in result { (tally.correct is not none) == @is_all_tasted() }
  claim result.map(tally => tally.taster) == @tasters.keys()
  claim result.all_distinct(tally => tally.taster)
  claim if @verdict() is some(found) {
    result.sum(tally => tally.picks) == @plan.trays
      and result.sum(tally => tally.correct else 0) == found.difference.correct
      and result.count(tally => tally.picks > 0) == found.tasters
  }

  is_finished = @status() is :finished
  tallies = @tasters.keys().map(taster => Tally {
    taster,
    trays_given: given_to(@trays, taster),
    picks: picks_by(@trays, taster),
    correct: if is_finished { correct_by(@trays, taster) } else { none },
  })

  prove if is_finished { tallies.sum(tally => tally.picks) == @plan.trays } by {
    picks_add_up(@tasters.keys(), @trays)
    prove tallies.sum(tally => tally.picks)
      == @tasters.keys().sum(person => picks_by(@trays, person))
  }

  prove if is_finished {
    tallies.sum(tally => tally.correct else 0) == @trays.count(tray => tray.has_right_pick())
  } by {
    picks_add_up(@tasters.keys(), @trays)
    prove tallies.sum(tally => tally.correct else 0)
      == @tasters.keys().sum(person => correct_by(@trays, person))
  }

  prove if is_finished {
    tallies.count(tally => tally.picks > 0) == Set.of(@trays.filter_map(tray => tray.taster)).size
  } by {
    pickers_add_up(@tasters.keys(), @trays)
    prove tallies.count(tally => tally.picks > 0)
      == @tasters.keys().count(person => picks_by(@trays, person) > 0)
  }

  tallies
}

fn picks_by(trays: [Tray], person: Str) -> Size { trays.count(tray => tray.was_picked_by(person)) }

fn correct_by(trays: [Tray], person: Str) -> Size {
  trays.count(tray => tray.was_picked_by(person) and tray.has_right_pick())
}

// ## Coffee

// How much of one coffee this comparison accounts for. A tray takes two cups of one coffee and one
// of the other, so stock that fell with each tray would give its key away. An open comparison
// therefore holds enough for any keys, and is charged for what it poured once it has closed.
pub fn Comparison.booking(self, kind: Kind) -> Booking {
  // While it's open, this depends on no key.
  claim if @status() is :open {
    result.used == 0
      and result.set_aside
        == @plan.grams_per_cup
          * (order.most_cups_for(@plan.trays) + 2 * max(@plan.spare_trays, @replaced.size))
  } else {
    result.set_aside == 0 and result.used == @plan.grams_per_cup * @cups_poured(kind)
  }

  claim result.set_aside + result.used >= @plan.grams_per_cup * @cups_poured(kind)
  claim result.set_aside.units == @plan.grams_per_cup.units * @cups_set_aside()
  claim result.used.units == @plan.grams_per_cup.units * @cups_used(kind)

  Booking {
    set_aside: @plan.grams_per_cup * @cups_set_aside(),
    used: @plan.grams_per_cup * @cups_used(kind),
  }
}

// The two parts of a booking, in cups. They're named for the coffee's grams that they count toward.
pub fn Comparison.cups_set_aside(self) -> Int {
  if @status() is :open { @cups_for_any_keys() } else { 0 }
}

pub fn Comparison.cups_used(self, kind: Kind) -> Int {
  if @status() is :open { 0 } else { @cups_poured(kind) }
}

// The most that the planned trays and their remakes could take of either coffee.
fn Comparison.cups_for_any_keys(self) -> Int {
  order.most_cups_with_remakes(@plan.trays, max(@plan.spare_trays, @replaced.size))
}

fn Comparison.cups_poured(self, kind: Kind) -> Int {
  claim result
    == @trays.sum(tray => tray.order.cups_of(kind)) + @replaced.sum(wasted => wasted.cups_of(kind))
  claim 0 <= result <= @cups_for_any_keys()

  // A tray has one cup of each coffee, and a second of one of them. The proof of the rule on saved
  // grams can follow these counts, where it can't follow a sum.
  seconds = @trays.count(tray => tray.order.pair_kind == kind)
  wasted_seconds = @replaced.count(wasted => wasted.pair_kind == kind)
  proof cups_by_order(@trays, kind)
  prove @trays.size + seconds <= order.most_cups_for(@trays.size) by { cases kind }
  prove order.most_cups_for(@trays.size) <= order.most_cups_for(@plan.trays)
  @trays.size + seconds + @replaced.size + wasted_seconds
}
