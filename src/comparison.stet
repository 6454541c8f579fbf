// One comparison of a delivery with its sample. Its trays are private to this module, so the rest
// of the program sees a key only through `trays_for`.
import server/store
import ./binomial { Significance }
import ./coffee { Booking, Grams, Kind }
import ./draw { Codes, Draw }
import ./order { Order }

pub type TrayCount = Int where 1 <= it <= 500
pub type Dose = Grams where 0 < it <= 1000

// What the buyer settles before any tray is made.
pub data Plan {
  sample_id: Text,
  delivery_id: Text,
  trays: TrayCount,
  grams_per_cup: Dose,
  significance: Significance,
}

pub fn Plan.coffee_id(self, kind: Kind) -> Str {
  match kind {
    :sample => @sample_id
    :delivery => @delivery_id
  }
}

// With too few trays even a perfect score could be luck, so every delivery would pass.
pub fn Plan.can_find_difference(self) -> Bool {
  binomial.judge(@trays, @trays, @significance).is_different
}

pub type Stage = preparing | ready

data Tray { number: Size, order: Order, codes: Codes, preparer: Text, stage: Stage = :preparing }

// A tray is added when a preparer claims it, so a key doesn't exist until it's needed.
pub type Comparison {
  pub readonly plan: Plan,
  trays: List<Tray> = [],
  pub readonly is_canceled: Bool = false,
}
  claim @trays.size <= @plan.trays
  claim every a in Order.all {
    every b in Order.all { uses(@trays, a) <= uses(@trays, b) + 1 }
  }

pub Comparison is store.Row, Equal

fn uses(trays: [Tray], wanted: Order) -> Size { trays.count(tray => tray.order == wanted) }

pub fn Comparison.new(take plan: Plan) -> Comparison { Comparison { plan } }

pub type Status = open | canceled

pub fn Comparison.status(self) -> Status {
  if @is_canceled { :canceled } else { :open }
}

// How many trays are at this stage.
pub fn Comparison.count(self, stage: Stage) -> Size { @trays.count(tray => tray.stage == stage) }

pub fn Comparison.left_to_prepare(self) -> Int { @plan.trays - @trays.size }

pub type Refusal = closed | nothing_to_prepare | no_such_tray | not_your_tray | wrong_stage

pub fn Comparison.cancel(edit self) {
  if @status() is not :open { fail Refusal.closed }
  @is_canceled = true
}

// Whether this keeps all that `earlier` had settled.
pub fn Comparison.follows(self, earlier: Comparison) -> Bool {
  if earlier.status() is not :open { return self == earlier }
  @plan == earlier.plan
    and @trays.size >= earlier.trays.size
    and every at, tray in earlier.trays { @trays[at].order == tray.order }
}

// ## Preparing

// Gives the preparer a tray to set out, and returns its number.
pub fn Comparison.claim_to_prepare(edit self, preparer: Str, luck: Draw) -> Size {
  claim succeeds == (old @status() is :open and old @left_to_prepare() > 0)

  if @status() is not :open { fail Refusal.closed }
  if @trays.size == @plan.trays { fail Refusal.nothing_to_prepare }
  number = @trays.size + 1
  @trays.push(Tray { number, order: least_used(@trays, luck), codes: luck.codes, preparer })
  number
}

fn least_used(trays: [Tray], luck: Draw) -> Order {
  claim every other in Order.all { uses(trays, result) <= uses(trays, other) }

  rarest = Order.all.filter(a => Order.all.all(b => uses(trays, a) <= uses(trays, b)))
  rarest[luck.choice % rarest.size]
}

pub fn Comparison.mark_ready(edit self, preparer: Str, number: Int) {
  at = @place_to_change(number)
  if @trays[at].preparer != preparer { fail Refusal.not_your_tray }
  if @trays[at].stage is not :preparing { fail Refusal.wrong_stage }
  @trays[at].stage = :ready
}

// Where a tray is in the list. It fails if the comparison can no longer change.
fn Comparison.place_to_change(self, number: Int) -> Size {
  if @status() is not :open { fail Refusal.closed }
  @trays.find_where(tray => tray.number == number) else fail Refusal.no_such_tray
}

// ## What each person may know

pub data TrayView { number: Size, stage: Stage, codes: Codes, preparer: Text, key: Order? }

pub fn Comparison.trays_for(self, person: Str) -> List<TrayView> {
  claim every view in result {
    if view.key is not none { view.preparer == person }
  }

  @trays.map(tray => {
    Tray { number, stage, codes, preparer, .. } = tray
    TrayView {
      number,
      stage,
      codes,
      preparer,
      key: if preparer == person { tray.order } else { none },
    }
  })
}

// ## Coffee

// How much of one coffee this comparison accounts for. A tray takes two cups of one coffee and one
// of the other, so stock that fell with each tray would give its key away. An open comparison
// therefore holds enough for any keys, and is charged for what it poured once it has closed.
pub fn Comparison.booking(self, kind: Kind) -> Booking {
  if @status() is :open {
    Booking { set_aside: @plan.grams_per_cup * @cups_set_aside() }
  } else {
    Booking { used: @plan.grams_per_cup * @cups_poured(kind) }
  }
}

fn Comparison.cups_set_aside(self) -> Int { order.most_cups_for(@plan.trays) }

fn Comparison.cups_poured(self, kind: Kind) -> Int {
  claim 0 <= result <= @cups_set_aside()

  proof cups_by_order(@trays, kind)
  @trays.sum(tray => tray.order.cups_of(kind))
}

proof fn cups_by_order(trays: [Tray], kind: Kind) {
  require trays.size <= 500
  claim trays.size == Order.all.sum(each => uses(trays, each))
  claim trays.sum(tray => tray.order.cups_of(kind))
    == Order.all.sum(each => uses(trays, each) * each.cups_of(kind))

  if trays.size > 0 { cups_by_order(trays[..trays.size - 1], kind) }
}
