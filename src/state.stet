// The stored data, and the rules that every change to it has to pass.
import server/saved_state { Tx }
import server/store
import ./access { master_role }
import ./shelf { Shelf, ShelfNumber }

pub type State { pub shelves: store.Table<ShelfNumber, Shelf> = store.Table() }
pub State is store.Tables

pub const database = saved_state.Database<State>.new()

pub State is saved_state.Stored {
  keeps_members = true

  fn rules(before: State, after: State, edit tx: Tx) {
    State { shelves } = after  // A new table won't compile until it's listed here.

    is_master = tx.role >= master_role
    same_shelves = shelves.all_changes(before.shelves, (_, was, now) => was == now)
    tx.guard_rule("only the kiln master changes shelves", is_master or same_shelves)
  }
}
