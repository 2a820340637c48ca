// The stored data, and the rules that every change to it has to follow. A method that fails may
// have made some of its edits, which the store then discards.
import server/saved_state
import server/store
import ./geometry { Extent, Rect }
import ./leaves { Leaf, LeafProblem }
import ./names { leaf_name, LeafKey, Name }
import ./rejection { Rejection }
import ./runs { Run }

const max_logs = 10_000
const max_leaves = 200_000

pub data Timber { species: Name }

pub type Stock {
  pub readonly logs: store.Table<Name, Timber> = store.Table(max_rows: max_logs),
  pub readonly leaves: store.Table<LeafKey, Leaf> = store.Table(max_rows: max_leaves),
}

pub Stock is store.Tables

pub const database = saved_state.Database<Stock>.new()

pub Stock is saved_state.Stored {
  fn rules(_before: Stock, _after: Stock, edit _tx: saved_state.Tx) {}
}

// ## Logs

pub fn Stock.add_log(edit self, log: Name, species: Name) {
  if @logs.has(log) { fail Rejection(:exists, "log {log}") }
  if @logs.size() >= max_logs { fail Rejection(:full, "the stock has {max_logs} logs") }
  @logs.insert(log, Timber { species })
}

pub fn Stock.check_has_log(self, log: Name) {
  if not @logs.has(log) { fail Rejection(:missing, "log {log}") }
}

pub fn Stock.remove_log(edit self, log: Name) {
  @check_has_log(log)
  if @leaves.count_under(log) > 0 { fail Rejection(:in_use, "log {log} still has leaves") }
  @logs.remove(log)
}

// ## Leaves

fn Stock.leaf(self, key: LeafKey) -> Leaf {
  @leaves.get(key) else fail Rejection(:missing, leaf_name(key))
}

// A leaf arrives with its flaws, so that nobody can choose it while they're being recorded.
pub fn Stock.add_leaf(edit self, key: LeafKey, length: Extent, width: Extent, flaws: [Rect]) {
  @check_has_log(key.0)
  if @leaves.has(key) { fail Rejection(:exists, leaf_name(key)) }
  if @leaves.size() >= max_leaves { fail Rejection(:full, "the stock has {max_leaves} leaves") }

  var leaf = Leaf(length, width)
  for flaw in flaws {
    leaf.record_flaw(flaw) catch problem { fail explain(key, problem) }
  }

  @leaves.insert(key, leaf)
}

pub fn Stock.record_flaw(edit self, key: LeafKey, flaw: Rect) {
  var leaf = @leaf(key)
  leaf.record_flaw(flaw) catch problem { fail explain(key, problem) }
  @leaves.put(key, leaf)
}

pub fn Stock.remove_leaf(edit self, key: LeafKey) {
  _ = @leaf(key)
  @leaves.remove(key)
}

fn explain(key: LeafKey, problem: LeafProblem) -> Rejection {
  leaf = leaf_name(key)
  match problem {
    :outside => Rejection(:outside, "the edge of {leaf}")
    :flawed => Rejection(:flawed, leaf)
    :too_many_flaws => Rejection(:full, "{leaf} has {leaves.max_flaws} flaws")
  }
}

// ## Cabins

// Fails unless the run could be cut from the stock as it is now.
pub fn Stock.check_run(self, run: Run) {
  for piece in run.pieces() {
    @leaf(piece.key).check_cut(piece.cut) catch LeafProblem(problem) {
      fail explain(piece.key, problem)
    }
  }
}
