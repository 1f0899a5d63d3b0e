// The stored data, and the rules that every change to it has to pass.
import server/saved_state { Tx }
import server/store
import ./access { master_role, potter_role }
import ./edits { Edit }
import ./piece { Piece }
import ./plan { Plan }
import ./shelf { Shelf, ShelfNumber }

// The tables are private, so that `apply` is the only way to change them.
pub type State {
  shelves: store.Table<ShelfNumber, Shelf> = store.Table(),
  pieces: store.Table<Text, Piece> = store.Table(),
}

pub State is store.Tables

pub const database = saved_state.Database<State>.new()

pub fn State.plan(self) -> Plan {
  Plan { shelves: @shelves.all().to_map(), pieces: @pieces.all().to_map() }
}

pub fn State.piece(self, id: Str) -> Piece? { @pieces.get(id) }

// Makes the edit, and writes just the rows that it changed.
pub fn State.apply(edit self, wanted: Edit, potter: Str) -> Plan {
  before = @plan()
  after = edits.apply(before, wanted, potter)
  for number, shelf in after.shelves {
    if before.shelves.get(number) != shelf { @shelves.put(number, shelf) }
  }

  for id, _ in before.pieces {
    if not after.pieces.has(id) { @pieces.remove(id) }
  }

  for id, piece in after.pieces {
    if before.pieces.get(id) != piece { @pieces.put(id, piece) }
  }

  after
}

pub State is saved_state.Stored {
  keeps_members = true

  fn rules(before: State, after: State, edit tx: Tx) {
    State { shelves, pieces } = after  // A new table won't compile until it's listed here.

    same_shelves = shelves.all_changes(before.shelves, (_, was, now) => was == now)
    same_pieces = pieces.all_changes(before.pieces, (_, was, now) => was == now)
    tx.guard_rule("only the kiln master changes shelves", tx.role >= master_role or same_shelves)
    tx.guard_rule("only potters change pieces", tx.role >= potter_role or same_pieces)

    has_new_version = pieces.all_changes(before.pieces, (_, was, now) => match (was, now) {
      (some(earlier), some(later)) => later == earlier or later.version > earlier.version
      else => true
    })

    tx.guard_rule("a piece that changes gets a new version", has_new_version)
  }
}
