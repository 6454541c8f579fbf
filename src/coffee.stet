// A coffee on the shelf, and where its grams have gone.
import unicode
import server/store

pub type Grams = Decimal(2)
pub type CoffeeName = Text where not it.is_blank() and it.size <= 200
pub type Kind = sample | delivery

// A thousand tonnes.
const max_grams: Grams = 1_000_000_000

pub type Stock = Grams where 0 <= it <= max_grams

pub type Coffee {
  pub readonly name: CoffeeName,
  pub readonly kind: Kind,
  pub readonly received: Stock,       // all that came in, less what was written off
  pub readonly set_aside: Stock = 0,  // held for open comparisons
  pub readonly used: Stock = 0,       // poured for comparisons that have closed
}
  claim @set_aside + @used <= @received

pub Coffee is store.Row

pub fn Coffee.new(name: CoffeeName, kind: Kind, grams: Stock) -> Coffee {
  Coffee { name, kind, received: grams }
}

// Two coffees with the same key would pass for each other.
pub fn Coffee.name_key(self) -> (Text, Text) { (@kind.name, unicode.name_key(@name)) }

pub fn Coffee.left(self) -> Grams {
  claim result >= 0
  claim result + @set_aside + @used == @received

  @received - @set_aside - @used
}

pub type StockError = not_enough_coffee | too_much_coffee

// Adds coffee, or writes some off if `change` is negative.
pub fn Coffee.adjust(edit self, change: Grams) {
  claim succeeds == (old @left() + change >= 0 and old @received + change <= max_grams)
  claim if succeeds { @left() == old @left() + change } else { @left() == old @left() }
  claim @set_aside == old @set_aside and @used == old @used

  if change < -@left() { fail StockError.not_enough_coffee }
  if change > max_grams - @received { fail StockError.too_much_coffee }
  @received += change
}

// One comparison's part of a coffee's `set_aside` and `used`.
pub data Booking { set_aside: Grams = 0, used: Grams = 0 }

// Replaces a booking that the coffee already has.
pub fn Coffee.rebook(edit self, was: Booking, now: Booking) {
  claim succeeds == (now.set_aside + now.used - was.set_aside - was.used <= old @left())
  claim if fails { self == old self }
  claim if succeeds {
    @set_aside == old @set_aside - was.set_aside + now.set_aside
      and @used == old @used - was.used + now.used
      and @received == old @received
  }

  set_aside = @set_aside - was.set_aside + now.set_aside
  used = @used - was.used + now.used
  if set_aside + used > @received { fail StockError.not_enough_coffee }
  @set_aside = set_aside
  @used = used
}
