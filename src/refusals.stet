// What a client is told when the rules turn a request down.
import error
import ./coffee { Kind, StockError }
import ./comparison
import ./session

pub fn of_stock(reason: StockError) -> error.Error {
  match reason {
    :not_enough_coffee => error.conflict("There isn't enough coffee left.", "not_enough_coffee")
    :too_much_coffee => error.conflict("That's over a thousand tonnes.", "too_much_coffee")
  }
}

pub fn no_such_coffee(kind: Kind) -> error.Error {
  match kind {
    :sample => error.bad_request("No sample has that id.", "no_such_sample")
    :delivery => error.bad_request("No delivery has that id.", "no_such_delivery")
  }
}

pub fn of_comparison(reason: comparison.Refusal) -> error.Error {
  match reason {
    :closed => error.conflict("This comparison is finished or canceled.", "closed")
    :nothing_to_prepare => error.conflict("Every tray has been claimed.", "nothing_to_prepare")
    :nothing_to_taste => error.conflict("No tray is ready.", "nothing_to_taste")
    :prepared_here => error.forbidden("You've prepared for this comparison.", "prepared_here")
    :tasted_here => error.forbidden("You've tasted in this comparison.", "tasted_here")
    :had_your_share => error.forbidden("You've had your share of its trays.", "had_your_share")
    :held_before => error.forbidden("Only remakes of your own trays are ready.", "held_before")
    :no_such_cup => error.bad_request("No cup on this tray has that code.", "no_such_cup")
    :no_such_tray => error.not_found()
    :not_your_tray => error.forbidden("You aren't holding that tray.", "not_your_tray")
    :must_pick => error.forbidden("Pick a cup, even if it's a guess.", "must_pick")
    :wrong_stage => error.conflict("That tray is past this step.", "wrong_stage")
  }
}

pub fn of_session(reason: session.Refusal) -> error.Error {
  match reason {
    :already_tasting => error.conflict("Finish the tray that you have first.", "already_tasting")
    :needs_rest => error.conflict("Your session is full, so rest for an hour.", "needs_rest")
  }
}
