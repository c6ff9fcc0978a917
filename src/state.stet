// The stored data, and the rules that every change to it has to pass.
import server/saved_state { Tx }
import server/store
import ./access
import ./history { History }
import ./terms { Name }

// A kind of boat.
pub data Boat { name: Name, history: History }

pub data Club { name: Name }
pub data Appointment { at: Moment }

pub type State {
  pub boats: store.Table<Text, Boat> = store.Table(),                       // by code
  pub clubs: store.Table<Text, Club> = store.Table(),                       // by code
  pub secretaries: store.Table<(Text, Text), Appointment> = store.Table(),  // by member and club
}

pub State is store.Tables

pub const database = saved_state.Database<State>.new()

// Ends a removed member's appointments. The library calls it as that member.
pub fn State.remove_member(edit self, edit tx: Tx, _member_id: Str) {
  _ = @secretaries.remove_range(:under(tx.user_id))
}

pub State is saved_state.Stored {
  keeps_members = true

  fn rules(before: State, after: State, edit tx: Tx) {
    // A new table won't compile until it's listed here.
    State { boats, clubs, secretaries } = after
    is_committee = tx.role >= access.committee_role

    same_records = boats.all_changes(before.boats, (_, _, _) => false)
      and clubs.all_changes(before.clubs, (_, _, _) => false)
    tx.guard_rule(
      "only the committee changes the federation's records",
      is_committee or same_records,
    )

    only_leaves = secretaries.all_changes(before.secretaries, ((member, _), _, new) => {
      new is none and member == tx.user_id
    })

    tx.guard_rule("only the committee chooses secretaries", is_committee or only_leaves)
  }
}
