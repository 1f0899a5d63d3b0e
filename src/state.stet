// The stored data, and the rules that every change to it has to pass.
import server/saved_state { Tx }
import server/store
import ./access { master_role, potter_role }
import ./mending { mender_name }
import ./piece { Piece, is_fit_to_print }
import ./plan { Plan }
import ./safe_plan { Draft, SafePlan, is_kept, settle }
import ./same_places { keeps_loaded_placements, keeps_loaded_positions, placements_fix_positions }
import ./shelf { Shelf, ShelfNumber }

// The tables are private, so that `save` is the only way to change them.
pub type State {
  shelves: store.Table<ShelfNumber, Shelf> = store.Table(),
  pieces: store.Table<Text, Piece> = store.Table(),
}

pub State is store.Tables

pub const database = saved_state.Database<State>.new()

pub fn State.plan(self) -> Plan {
  claim @holds(result)

  Plan { shelves: @shelves.all().to_map(), pieces: @pieces.all().to_map() }
}

pub fn State.save(edit self, safe: SafePlan) {
  claim @holds(safe.plan)

  set_rows(edit @shelves, safe.plan.shelves)
  set_rows(edit @pieces, safe.plan.pieces)
}

// Mends the rows if they need it, or fails with a Refusal if it can't.
pub fn State.mend(edit self) {
  claim if succeeds { @is_safe() }
  claim if succeeds {
    every id: Text {
      if (old self).pieces.row(id) is some(was) {
        @pieces.row(id) is some(now) and is_kept(was, now, mender_name)
      }
    }
  }

  if not @is_settled() { @save(mending.mend(@plan())) }
}

// Writes just the rows that differ.
fn set_rows<K: store.SavedKey + Key, V: Copy + Owned + Equal>(
  edit table: store.Table<K, V>,
  rows: Map<K, V>,
) {
  claim every key: K { table.row(key) == rows.get(key) }

  keys = table.all().keys()
  for done, key in keys {
    invariant every other: K {
      if table.row(other) is not none { rows.has(other) or keys[done..].has(other) }
    }

    if not rows.has(key) { table.remove(key) }
  }

  for key, row in rows {
    if table.get(key) != row { table.put(key, row) }
  }
}

// Whether the rows, as they're read back, need no settling.
fn State.is_settled(self) -> Bool {
  claim if result { @is_safe() }

  // The name only goes on pieces that settling unplaces, and this plan is never saved.
  stored = @plan()
  settled = settle(Draft(stored), "") catch _ { return false }
  settled.plan == stored
}

// ## The rules

pub State is saved_state.Stored {
  keeps_members = true

  // `keeps_rule` refuses a change that breaks a rule as the server runs. The `proved require` after
  // it never runs, but fails `stet prove` if any route could make such a change. The pairs are
  // written out, since a proof that failed in a shared helper wouldn't name its rule.
  fn rules(before: State, after: State, edit tx: Tx) {
    State { shelves: _, pieces: _ } = after  // A new table won't compile until it's listed here.

    kept_shelf_role =
      tx.keeps_rule("only the kiln master changes shelves", has_shelf_role(before, after, tx))
    proved require kept_shelf_role

    kept_room =
      tx.keeps_rule("a shelf that's set has some room", new_shelves_have_room(before, after))
    proved require kept_room

    kept_piece_role = tx.keeps_rule("only potters change pieces", has_piece_role(before, after, tx))
    proved require kept_piece_role

    kept_versions =
      tx.keeps_rule("a piece that changes gets a new version", versions_go_up(before, after))
    proved require kept_versions

    kept_labels = tx.keeps_rule("a new label is fit to print", new_labels_are_fit(before, after))
    proved require kept_labels

    kept_mark_role =
      tx.keeps_rule("only the kiln master marks pieces", has_mark_role(before, after, tx))
    proved require kept_mark_role

    // These two can only be proved for a change that starts from a safe plan, and an older version
    // may have saved another kind. So each has a guard for every change, and a proof with that
    // condition.
    loaded_stay = loaded_pieces_stay(before, after)
    tx.guard_rule("a loaded piece stays where it is", loaded_stay)

    is_safe =
      (has_same_shelves(before, after) and has_same_pieces(before, after)) or after.is_settled()
    tx.guard_rule("every placed piece is supported, has room and isn't overloaded", is_safe)

    // Only tests skip a proof (package.stet).
    if not tx.skips_proof {
      proved require if before.is_safe() { after.is_safe() }
      proved require if before.is_safe() { loaded_stay }
      proof comparing_placements_is_enough(before, after)
      proved require moves_no_loaded_piece(before, after)
    }
  }
}

fn has_same_shelves(before: State, after: State) -> Bool {
  after.shelves.all_changes(before.shelves, (_, was, now) => was == now)
}

fn has_same_pieces(before: State, after: State) -> Bool {
  after.pieces.all_changes(before.pieces, (_, was, now) => was == now)
}

fn is_loaded(row: Piece?) -> Bool { row?.status is some(:loaded(_)) }

fn has_shelf_role(before: State, after: State, tx: Tx) -> Bool {
  tx.role >= master_role or has_same_shelves(before, after)
}

fn has_piece_role(before: State, after: State, tx: Tx) -> Bool {
  is_mending = tx.user_id == mender_name and not before.is_settled()
  tx.role >= potter_role or has_same_pieces(before, after) or is_mending
}

fn has_mark_role(before: State, after: State, tx: Tx) -> Bool {
  keeps_marks = after.pieces.all_changes(before.pieces, (_, was, now) => {
    was == now or not (is_loaded(was) or is_loaded(now))
  })

  tx.role >= master_role or keeps_marks
}

// A shelf that an older version saved may stay.
fn new_shelves_have_room(before: State, after: State) -> Bool {
  after.shelves.all_changes(before.shelves, (_, was, now) => {
    shelf = now else return true
    was == now or shelf.gap_mm < shelf.headroom_mm
  })
}

fn versions_go_up(before: State, after: State) -> Bool {
  after.pieces.all_changes(before.pieces, (_, was, now) => match (was, now) {
    (some(earlier), some(later)) => later == earlier or later.version > earlier.version
    else => true
  })
}

// A label that an older version saved may stay.
fn new_labels_are_fit(before: State, after: State) -> Bool {
  after.pieces.all_changes(before.pieces, (_, was, now) => {
    label = now?.details.label else return true
    was?.details.label == label or is_fit_to_print(label)
  })
}

// Whether each piece that was loaded has the same details and placement.
fn loaded_pieces_stay(before: State, after: State) -> Bool {
  after.pieces.all_changes(before.pieces, (_, was, now) => {
    not is_loaded(was) or (now?.details == was?.details and now?.placement() == was?.placement())
  })
}

// ## What the claims above mean

// Whether the tables have just the plan's shelves and pieces.
pub spec fn State.holds(self, plan: Plan) -> Bool {
  (every number: ShelfNumber { @shelves.row(number) == plan.shelves.get(number) })
    and every id: Text { @pieces.row(id) == plan.pieces.get(id) }
}

// Whether the rows are those of a plan of which all of SafePlan's claims are true.
pub spec fn State.is_safe(self) -> Bool {
  any safe: SafePlan { @holds(safe.plan) }
}

pub proof fn new_state_is_safe() {
  claim State {}.is_safe()

  prove State {}.holds(SafePlan.empty().plan)
}

// This is `keeps_loaded_positions`, of any safe plans that the two states hold.
spec fn moves_no_loaded_piece(before: State, after: State) -> Bool {
  opaque

  every was: SafePlan {
    every now: SafePlan {
      if before.holds(was.plan) and after.holds(now.plan) { keeps_loaded_positions(was, now) }
    }
  }
}

// The rule on loaded pieces doesn't look at their positions, and doesn't have to.
proof fn comparing_placements_is_enough(before: State, after: State) {
  spec keeps_placements = every was: SafePlan {
    every now: SafePlan {
      if before.holds(was.plan) and after.holds(now.plan) {
        keeps_loaded_placements(was.plan, now.plan)
      }
    }
  }

  claim if keeps_placements { moves_no_loaded_piece(before, after) }

  prove every was: SafePlan {
    every now: SafePlan {
      if keeps_loaded_placements(was.plan, now.plan) { keeps_loaded_positions(was, now) }
    }
  } by {
    placements_fix_positions(was, now)
  }
}
