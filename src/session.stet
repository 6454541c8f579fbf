// A taster's current session, which is counted across all comparisons since they've one palate.
import server/store

pub const max_trays = 6
pub const rest = 1h

pub data TrayId { comparison_id: Text, number: Size }

// A taster holds one tray at a time, or they could collect several sessions' trays and taste them
// at one sitting.
pub type Session {
  trays: Size = 0,
  last_active: Moment = Moment.epoch(),  // when they last took a tray or put one down
  pub readonly holding: TrayId? = none,
}
  claim @trays <= max_trays

pub Session is store.Row, Equal

pub fn Session.new() -> Session { Session {} }

// How many trays they've taken since their last rest. Time spent holding one isn't rest.
pub fn Session.trays_at(self, now: Moment) -> Size {
  if @holding is none and now >= @last_active + rest { 0 } else { @trays }
}

// When they may go on, if they have to rest first.
pub fn Session.rest_ends(self, now: Moment) -> Moment? {
  if @holding is none and @trays_at(now) == max_trays { @last_active + rest } else { none }
}

pub type Refusal = already_tasting | needs_rest

pub fn Session.take_tray(edit self, take tray: TrayId, now: Moment) {
  spec has_rested = now >= (old @last_active) + 1h
  claim succeeds == (old @holding is none and (has_rested or old @trays < 6))
  claim if succeeds {
    @trays == (if has_rested { 1 } else { old @trays + 1 })
      and @holding == some(old tray)
      and @last_active == now
  } else {
    self == old self
  }

  if @holding is not none { fail Refusal.already_tasting }
  trays = @trays_at(now)
  if trays == max_trays { fail Refusal.needs_rest }
  self = Session { trays: trays + 1, last_active: now, holding: tray }
}

// The tray still counts even if nothing was picked, since they may have tasted it.
pub fn Session.put_down(edit self, now: Moment) {
  claim @trays == old @trays and @last_active == now and @holding is none

  @last_active = now
  @holding = none
}

// Whether a change at `now` may turn `earlier` into this. The count falls only after an hour's
// rest, a new tray adds to it, and any change starts the rest afresh. This spells out the rule, and
// doesn't use `trays_at`, so that a slip there is caught.
pub fn Session.follows(self, earlier: Session, now: Moment) -> Bool {
  has_rested = earlier.holding is none and now >= earlier.last_active + 1h
  carried = if has_rested { 0 } else { earlier.trays }
  added = if @holds_new_tray(earlier) { 1 } else { 0 }
  @trays >= carried + added and @last_active >= now
}

fn Session.holds_new_tray(self, earlier: Session) -> Bool {
  @holding is not none and @holding != earlier.holding
}

// A session as a change left it, and when that was.
pub data Saved { session: Session, at: Moment }

// Whatever changes `follows` lets through, nobody takes more than six trays without an hour in
// which they hold none.
pub proof fn six_trays_between_rests(history: [Saved], last: Size) {
  require last < history.size and history[0].session.last_active >= history[0].at
  require every i in 0..last {
    history[i + 1].session.follows(history[i].session, history[i + 1].at)
  }

  require every i in 0..last {
    history[i].session.holding is not none or history[i + 1].at < history[i].at + 1h
  }

  claim range_list(0, last).count(i => history[i + 1].session.holds_new_tray(history[i].session))
    <= history[last].session.trays
    <= 6

  if last > 0 { six_trays_between_rests(history, last - 1) }
}
