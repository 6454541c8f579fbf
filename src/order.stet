// The six ways to arrange two cups of one coffee and one of the other.
import ./coffee { Kind }

// A cup's place on its tray, from the left.
pub type Cup = Int where 0 <= it <= 2

// An order's name spells its cups, with s for the sample and d for the delivery.
pub table Order | odd_cup: Cup | odd_kind: Kind | pair_kind: Kind {
  dss           | 0            | :delivery      | :sample
  sds           | 1            | :delivery      | :sample
  ssd           | 2            | :delivery      | :sample
  sdd           | 0            | :sample        | :delivery
  dsd           | 1            | :sample        | :delivery
  dds           | 2            | :sample        | :delivery
}

pub fn Order.kind_in(self, cup: Cup) -> Kind {
  if cup == @odd_cup { @odd_kind } else { @pair_kind }
}

// Two cups are alike, and the odd one is different.
claim every order: Order {
  order.kind_in((order.odd_cup + 1) % 3) == order.kind_in((order.odd_cup + 2) % 3)
    and order.kind_in((order.odd_cup + 1) % 3) != order.kind_in(order.odd_cup)
}

pub fn Order.cups_of(self, kind: Kind) -> Size {
  claim result == range_list(0, 3).count(cup => @kind_in(cup) == kind)

  if kind == @odd_kind { 1 } else { 2 }
}

// The most cups of either coffee that this many trays can take, if their orders are balanced. Each
// six trays take nine, and at worst the first three of the rest take two each.
pub fn most_cups_for(trays: Size) -> Int { 9 * (trays / 6) + trays % 6 + min(trays % 6, 3) }

// A remake may have any order, so it may take two cups of either.
pub fn most_cups_with_remakes(trays: Size, remakes: Size) -> Int {
  most_cups_for(trays) + 2 * remakes
}

test "each order is what its name spells" {
  order = each(Order.all)
  cups: List<Cup> = [0, 1, 2]
  expect cups.map(cup => order.kind_in(cup).name.first_bytes(1)).join("") == order.name
}

expect [most_cups_for(3), most_cups_for(4), most_cups_for(6), most_cups_for(7)] == [6, 7, 9, 11]
