// What a client is told when the rules turn a request down.
import error
import ./coffee { StockError }

pub fn of_stock(reason: StockError) -> error.Error {
  match reason {
    :not_enough_coffee => error.conflict("There isn't enough coffee left.", "not_enough_coffee")
    :too_much_coffee => error.conflict("That's over a thousand tonnes.", "too_much_coffee")
  }
}
