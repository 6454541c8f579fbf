// The stored data, and the rules that every change to it has to follow.
import server/saved_state { Tx }
import server/store
import ./coffee { Coffee, Kind }
import ./comparison { Actor, Comparison }
import ./session { Session, TrayId }

pub type Duty = buyer | preparer | taster

// Someone to whom the admin has given duties. The row stays if those are all taken away.
pub data Person { name: Text, duties: List<Duty> }

// The key isn't unique, since data from earlier releases may have twins.
pub data CoffeeIndexes { name: store.Index<(Text, Text)> }

pub CoffeeIndexes is store.Indexes<Text, Coffee> {
  fn add_keys(edit self, _id: Text, row: Coffee) { @name.add(row.name_key()) }
}

pub type Coffees = store.Table<Text, Coffee, store.InMemory, CoffeeIndexes>

pub data ComparisonIndexes {
  status: store.Index<Text>,
  delivery: store.Index<Text>,
  delivery_and_status: store.Index<(Text, Text)>,
}

pub ComparisonIndexes is store.Indexes<Text, Comparison> {
  fn add_keys(edit self, _id: Text, row: Comparison) {
    status = row.status()
    @status.add(status.name)
    @delivery.add(row.plan.delivery_id)
    @delivery_and_status.add((row.plan.delivery_id, status.name))
  }
}

pub type State {
  pub people: store.Table<Text, Person> = store.Table(),  // by member id
  pub coffees: Coffees = store.Table(),
  pub comparisons: store.Table<Text, Comparison, store.InMemory, ComparisonIndexes> = store.Table(),
  pub sessions: store.Table<Text, Session> = store.Table(),  // by member id

  // Tells a start whether ADMIN_PASSWORD has changed (see admin.stet).
  pub admin_hash: Text? = none,
}

pub State is store.Tables

pub const database = saved_state.Database<State>.new()

// The roles that server/members keeps. Everyone joins as an ordinary member.
pub const ordinary_role = 0
pub const admin_role = 1

pub fn State.name_of(self, member_id: Str) -> Text {
  @people.get(member_id)?.name else panic("whoever has had a duty keeps their row")
}

pub fn State.duties_of(self, member_id: Str) -> List<Duty> {
  @people.get(member_id)?.duties else []
}

pub fn State.is_buyer(self, member_id: Str) -> Bool { @duties_of(member_id).has(:buyer) }

pub fn State.session_of(self, member_id: Str) -> Session { @sessions.get(member_id) else Session() }

pub State is saved_state.Stored {
  keeps_members = true

  fn rules(before: State, after: State, edit tx: Tx) {
    // A new table won't compile until it's listed here, as a reminder to give it rules.
    State { people: _, coffees: _, comparisons: _, sessions: _, admin_hash: _ } = after

    keep_record(before, after, edit tx)
    keep_stock(before, after, edit tx)
    keep_sessions(before, after, edit tx)
    keep_duties(before, after, edit tx)

    // This line can't move to `keep_sessions`. Only a function that has a `proved require` of its
    // own passes its helpers' on to the routes.
    if not tx.skips_proof {
      proved require if before.sessions_match_trays() { after.sessions_match_trays() }
    }
  }
}

// ## The record

inline fn keep_record(before: State, after: State, edit tx: Tx) {
  record_stands = after.comparisons.all_changes(before.comparisons, (_, was, now) => {
    match (was, now) {
      (some(earlier), some(later)) => later.follows(earlier)
      (some(_), none) => false
      (none, _) => true
    }
  })

  kept_record_stands = tx.keeps_rule("a comparison's record is never rewritten", record_stands)
  proved require kept_record_stands
}

// Whether `rule(earlier, later)` holds of each comparison that has changed. A new one is compared
// with its bare plan, so that any trays which it's saved with count as changes too. A removed one
// is left to `keep_record`, which refuses it.
inline fn all_tray_changes(
  before: State,
  after: State,
  rule: fn(Comparison, Comparison) -> Bool,
) -> Bool {
  after.comparisons.all_changes(before.comparisons, (_, was, now) => {
    now is not some(later) or rule(was else Comparison(later.plan), later)
  })
}

// ## The stock

inline fn keep_stock(before: State, after: State, edit tx: Tx) {
  has_own_name = after.coffees.all_new_values(
    before.coffees,
    stock => stock.name_key(),
    key => after.coffees.count_by(it => it.name, key) <= 1,
  )

  kept_has_own_name =
    tx.keeps_rule("no coffee is given the name of another of its kind", has_own_name)
  proved require kept_has_own_name

  grams_add_up =
    bookings_add_up(before, after, :sample) and bookings_add_up(before, after, :delivery)
  kept_grams_add_up =
    tx.keeps_rule("a coffee's grams are those that its comparisons have booked", grams_add_up)
  proved require kept_grams_add_up
}

inline fn bookings_add_up(before: State, after: State, kind: Kind) -> Bool {
  set_aside_adds_up = after.comparisons.totals_match(
    before.comparisons,
    key: row => row.plan.coffee_id(kind),
    amount: row => units_in(row, row.cups_set_aside()),
    totals: after.coffees,
    totals_before: before.coffees,
    total: stock => if stock.kind == kind { stock.set_aside.units } else { 0 },
  )

  used_adds_up = after.comparisons.totals_match(
    before.comparisons,
    key: row => row.plan.coffee_id(kind),
    amount: row => units_in(row, row.cups_used(kind)),
    totals: after.coffees,
    totals_before: before.coffees,
    total: stock => if stock.kind == kind { stock.used.units } else { 0 },
  )

  set_aside_adds_up and used_adds_up
}

// Hundredths of a gram. The rule's proof needs an answer for any row, so one that would overflow
// counts as more than any coffee has.
fn units_in(row: Comparison, cups: Int) -> Int {
  row.plan.grams_per_cup.units.checked_mul(cups) else Int.max_value()
}

// ## Sessions

inline fn keep_sessions(before: State, after: State, edit tx: Tx) {
  is_counted = after.comparisons.all_changes(before.comparisons, (id, _, now) => {
    (now?.trays_being_tasted() else []).all(((taster, number)) => {
      after.session_of(taster).holding == TrayId { comparison_id: id, number }
    })
  })

  tx.guard_rule("a tray that's being tasted counts toward a session", is_counted)

  // Otherwise the rest could start, or a second tray be taken, while the first is still in hand.
  is_still_counted = after.sessions.all_changes(before.sessions, (taster, was, now) => {
    was?.holding is not some(tray) or now?.holding == tray or not after.is_tasting(taster, tray)
  })

  tx.guard_rule("a session holds its tray until that's put down", is_still_counted)

  // Those two guarded rules are proved from a fact that `State.rules` has every change keep true.
  if not tx.skips_proof {
    proved require if before.sessions_match_trays() { is_counted }
    proved require if before.sessions_match_trays() { is_still_counted }
  }

  // A session only counts a tray that's in hand when a change is saved.
  is_held_first =
    all_tray_changes(before, after, (earlier, later) => later.holds_trays_taken_since(earlier))
  kept_is_held_first =
    tx.keeps_rule("a tray is saved in its taster's hands before it's put down", is_held_first)
  proved require kept_is_held_first

  rest_is_kept = after.sessions.all_changes(before.sessions, (_, was, now) => {
    now is some(later) and later.follows(was else Session(), tx.now)
  })

  kept_rest_is_kept =
    tx.keeps_rule("a session's count never falls, and its rest is never cut short", rest_is_kept)
  proved require kept_rest_is_kept
}

fn State.is_tasting(self, taster: Text, tray: TrayId) -> Bool {
  @comparisons.get(tray.comparison_id) is some(row)
    and row.trays_being_tasted().has((taster, tray.number))
}

// Each tray that's being tasted is the one that its taster's session holds.
pub spec fn State.sessions_match_trays(self) -> Bool {
  every id: Text {
    if @comparisons.row(id) is some(row) {
      every held in row.trays_being_tasted() {
        @sessions.row(held.0)?.holding == some(TrayId { comparison_id: id, number: held.1 })
      }
    }
  }
}

pub proof fn new_sessions_match_trays() { claim State {}.sessions_match_trays() }

// ## Who may act

inline fn keep_duties(before: State, after: State, edit tx: Tx) {
  set_by_admin = after.people.all_changes(before.people, (_, _, _) => tx.role >= admin_role)
  kept_set_by_admin = tx.keeps_rule("only the admin gives out duties", set_by_admin)
  proved require kept_set_by_admin

  actor = before.actor(tx.user_id)
  stocked_by_buyer = after.coffees.all_changes(before.coffees, (_, was, now) => {
    actor.is_buyer or was?.received == now?.received
  })

  kept_stocked_by_buyer =
    tx.keeps_rule("only a buyer adds coffee or writes it off", stocked_by_buyer)
  proved require kept_stocked_by_buyer

  planned_by_buyer = after.comparisons.all_changes(before.comparisons, (_, was, now) => {
    actor.is_buyer or was?.is_canceled == now?.is_canceled
  })

  kept_planned_by_buyer =
    tx.keeps_rule("only a buyer plans or cancels a comparison", planned_by_buyer)
  proved require kept_planned_by_buyer

  // This includes who may discard a tray.
  is_own_work =
    all_tray_changes(before, after, (earlier, later) => later.is_work_of(actor, earlier))
  kept_is_own_work =
    tx.keeps_rule("people work only on their own trays, and only in their duties", is_own_work)
  proved require kept_is_own_work
}

fn State.actor(self, member_id: Str) -> Actor {
  duties = @duties_of(member_id)
  Actor {
    id: member_id,
    is_buyer: duties.has(:buyer),
    is_preparer: duties.has(:preparer),
    is_taster: duties.has(:taster),
  }
}
