// One comparison of a delivery with its sample.
import server/store
import ./binomial { Significance }
import ./coffee { Booking, Grams, Kind }
import ./order

pub type TrayCount = Int where 1 <= it <= 500
pub type Dose = Grams where 0 < it <= 1000

// What the buyer settles before any tray is made.
pub data Plan {
  sample_id: Text,
  delivery_id: Text,
  trays: TrayCount,
  grams_per_cup: Dose,
  significance: Significance,
}

pub fn Plan.coffee_id(self, kind: Kind) -> Str {
  match kind {
    :sample => @sample_id
    :delivery => @delivery_id
  }
}

// With too few trays even a perfect score could be luck, so every delivery would pass.
pub fn Plan.can_find_difference(self) -> Bool {
  binomial.judge(@trays, @trays, @significance).is_different
}

pub type Comparison { pub readonly plan: Plan, pub readonly is_canceled: Bool = false }
pub Comparison is store.Row, Equal

pub fn Comparison.new(take plan: Plan) -> Comparison { Comparison { plan } }

pub type Status = open | canceled

pub fn Comparison.status(self) -> Status {
  if @is_canceled { :canceled } else { :open }
}

pub type Refusal = closed

pub fn Comparison.cancel(edit self) {
  if @status() is not :open { fail Refusal.closed }
  @is_canceled = true
}

// Whether this keeps all that `earlier` had settled.
pub fn Comparison.follows(self, earlier: Comparison) -> Bool {
  if earlier.status() is :open { @plan == earlier.plan } else { self == earlier }
}

// ## Coffee

// How much of one coffee this comparison accounts for.
pub fn Comparison.booking(self, _kind: Kind) -> Booking {
  if @status() is :open {
    Booking { set_aside: @plan.grams_per_cup * order.most_cups_for(@plan.trays) }
  } else {
    Booking {}
  }
}
