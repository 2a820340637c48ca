// The stored data, and how it's looked up. The writes are in this module's parts. One that fails
// may have made some of its edits, which the store then discards.
part stock/timber, stock/commits, stock/amendments, stock/spares, stock/cut_walls
part stock/rules, stock/specs, proofs/stock

import server/saved_state
import server/store
import ./cabins { Cabin, is_on_changed_wall, share_no_leaf }
import ./geometry { encloses, Extent, Rect }
import ./leaves { are_apart, has_room, is_in_promised_cut, Leaf, LeafProblem, Promise, takes_flaw }
import ./names { leaf_name, LeafKey, LeafList, LeafNumber, Name }
import ./rejection { Rejection }
import ./runs { have_different_keys, Piece, Run }
import ./walls { Wall }

const max_logs = 10_000
const max_leaves = 200_000

pub data Timber { species: Name }

// This lets CABINS count each cabin's spoiled cuts without reading its leaves.
pub data LeafIndexes { spoiled_cabin: store.Index<Name> }

pub LeafIndexes is store.Indexes<LeafKey, Leaf> {
  fn add_keys(edit self, _key: LeafKey, leaf: Leaf) {
    if leaf.promise is some(promise) and leaf.is_spoiled() { @spoiled_cabin.add(promise.cabin) }
  }
}

// A table counts its edits only if it has a history.
pub type Stock {
  pub readonly logs: store.Table<Name, Timber> = store.Table(max_rows: max_logs, max_history: 1),
  pub readonly leaves: store.Table<LeafKey, Leaf, store.InMemory, LeafIndexes> =
    store.Table(max_rows: max_leaves, max_history: 1),

  // Every cabin has a leaf of its own, so this can't fill up.
  pub readonly cabins: store.Table<Name, Cabin> = store.Table(max_rows: max_leaves, max_history: 1),
}

pub Stock is store.Tables

pub const database = saved_state.Database<Stock>.new()

pub fn Stock.new() -> Stock { Stock {} }

// Goes up by one for each row that's added, changed or removed.
pub fn Stock.edit_count(self) -> Int {
  @logs.watch_position() + @leaves.watch_position() + @cabins.watch_position()
}

// ## Looking things up

pub fn Stock.check_has_log(self, log: Name) {
  if not @logs.has(log) { fail Rejection(:missing, "log {log}") }
}

fn Stock.leaf(self, key: LeafKey) -> Leaf {
  @leaves.get(key) else fail Rejection(:missing, leaf_name(key))
}

fn Stock.promise(self, key: LeafKey) -> Promise? { @leaves.get(key)?.promise }

fn Stock.is_promised(self, piece: Piece, cabin: Name) -> Bool {
  @promise(piece.key) == Promise { cabin, cut: piece.cut }
}

fn Stock.is_free(self, key: LeafKey) -> Bool { @leaves.has(key) and @promise(key) is none }

fn explain(key: LeafKey, problem: LeafProblem) -> Rejection {
  leaf = leaf_name(key)
  match problem {
    :outside => Rejection(:outside, "the edge of {leaf}")
    :flawed => Rejection(:flawed, leaf)
    :promised(cabin) => Rejection(:promised, "{leaf} to cabin {cabin}")
    :too_many_flaws => Rejection(:full, "{leaf} has {leaves.max_flaws} flaws")
  }
}

pub fn Stock.cabin(self, name: Name) -> Cabin {
  @cabins.get(name) else fail Rejection(:missing, "cabin {name}")
}

// Whether the cut that a committed cabin has on that leaf is spoiled.
pub fn Stock.is_spoiled(self, key: LeafKey) -> Bool {
  claim @leaves.row(key) is some(leaf)
    and result == any flaw in leaf.flaws { is_in_promised_cut(leaf, flaw) }

  @leaves.read(key, leaf => leaf.is_spoiled()) else panic("a cabin's leaves are in the stock")
}

pub fn Stock.count_spoiled(self, cabin: Name) -> Int {
  // It counts just the leaves on which that cabin has a spoiled cut.
  spec counted = @leaves.rows_with(it => it.spoiled_cabin, cabin)
  claim result == min(counted.size(), 1 << 50)
  claim every key: LeafKey {
    counted.has(key)
      == (@leaves.row(key) is some(leaf)
        and leaf.promise?.cabin == cabin
        and any flaw in leaf.flaws { is_in_promised_cut(leaf, flaw) })
  }

  @leaves.count_by(it => it.spoiled_cabin, cabin)
}
