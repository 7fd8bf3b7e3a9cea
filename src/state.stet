// The stored data, and the rules that every change to it has to pass.
import server/private_rows { Private }
import server/saved_state { Tx }
import server/store
import ./pour { Pour }

// A pour is one row, so its trucks and its zones always change together. The row's key and its
// owner are both the pour's id.
pub type State { pub pours: store.Table<Text, Private<Pour>> = store.Table() }
pub State is store.Tables

pub const database = saved_state.Database<State>.new()

pub State is saved_state.Stored {
  keeps_members = true

  fn rules(before: State, after: State, edit tx: Tx) {
    // A new table won't compile until it's listed here.
    State { pours } = after

    is_kept =
      pours.all_changes(before.pours, (id, _, row) => row is some(kept) and kept.owner == id)
    tx.guard_rule("a pour is never removed or given to another crew", is_kept)
  }
}
