// The stored data, and the rules that every change to it has to pass.
import server/saved_state { Tx }
import server/store
import ./access
import ./terms { Code, Name, Number }

// A kind of boat.
pub data Boat { name: Name, starting_number: Number }

pub type State {
  pub boats: store.Table<Text, Boat> = store.Table(),  // by code
}

pub State is store.Tables

pub const database = saved_state.Database<State>.new()

pub State is saved_state.Stored {
  keeps_members = true

  fn rules(before: State, after: State, edit tx: Tx) {
    // A new table won't compile until it's listed here.
    State { boats } = after

    by_committee =
      tx.role >= access.committee_role or boats.all_changes(before.boats, (_, _, _) => false)
    tx.guard_rule("only the committee changes the federation's records", by_committee)
  }
}
