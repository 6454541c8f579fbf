// The stored data, and the rules that every change to it has to follow.
import server/saved_state { Tx }
import server/store
import ./coffee { Coffee }

pub type Duty = buyer | preparer | taster

// Someone to whom the admin has given duties. The row stays if those are all taken away.
pub data Person { name: Text, duties: List<Duty> }

pub type State {
  pub people: store.Table<Text, Person> = store.Table(),  // by member id
  pub coffees: store.Table<Text, Coffee> = store.Table(),
}

pub State is store.Tables

pub const database = saved_state.Database<State>.new()
pub const admin_role = 1

pub fn State.duties_of(self, member_id: Str) -> List<Duty> {
  @people.get(member_id)?.duties else []
}

pub State is saved_state.Stored {
  keeps_members = true

  fn rules(before: State, after: State, edit tx: Tx) {
    State { people, coffees } = after  // A new table won't compile until it's listed here.

    set_by_admin = people.all_changes(before.people, (_, _, _) => tx.role >= admin_role)
    tx.guard_rule("only the admin gives out duties", set_by_admin)

    is_buyer = before.duties_of(tx.user_id).has(:buyer)
    stocked_by_buyer = coffees.all_changes(before.coffees, (_, was, now) => {
      is_buyer or was?.received == now?.received
    })

    tx.guard_rule("only a buyer adds coffee or writes it off", stocked_by_buyer)
  }
}
