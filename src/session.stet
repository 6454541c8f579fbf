// A taster's current session, which is counted across all comparisons since they've one palate.
import server/store

pub const max_trays = 6
pub const rest = 1h

pub data TrayId { comparison_id: Text, number: Size }

// A taster holds one tray at a time, or they could collect several sessions' trays and taste them
// at one sitting.
pub type Session {
  trays: Size = 0,
  last_active: Moment = Moment.epoch(),  // when they last took a tray or put one down
  pub readonly holding: TrayId? = none,
}
  claim @trays <= max_trays

pub Session is store.Row, Equal

pub fn Session.new() -> Session { Session {} }

// How many trays they've taken since their last rest. Time spent holding one isn't rest.
pub fn Session.trays_at(self, now: Moment) -> Size {
  if @holding is none and now >= @last_active + rest { 0 } else { @trays }
}

// When they may go on, if they have to rest first.
pub fn Session.rest_ends(self, now: Moment) -> Moment? {
  if @holding is none and @trays_at(now) == max_trays { @last_active + rest } else { none }
}

pub type Refusal = already_tasting | needs_rest

pub fn Session.take_tray(edit self, take tray: TrayId, now: Moment) {
  spec has_rested = now >= (old @last_active) + 1h
  claim succeeds == (old @holding is none and (has_rested or old @trays < 6))
  claim if succeeds {
    @trays == (if has_rested { 1 } else { old @trays + 1 })
      and @holding == some(old tray)
      and @last_active == now
  } else {
    self == old self
  }

  if @holding is not none { fail Refusal.already_tasting }
  trays = @trays_at(now)
  if trays == max_trays { fail Refusal.needs_rest }
  self = Session { trays: trays + 1, last_active: now, holding: tray }
}

// The tray still counts even if nothing was picked, since they may have tasted it.
pub fn Session.put_down(edit self, now: Moment) {
  claim @trays == old @trays and @last_active == now and @holding is none

  @last_active = now
  @holding = none
}
