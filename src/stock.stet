// The stored data, and the rules that every change to it has to follow. A method that fails may
// have made some of its edits, which the store then discards.
import server/saved_state
import server/store
import ./names { Name }
import ./rejection { Rejection }

const max_logs = 10_000

pub data Timber { species: Name }

pub type Stock { pub readonly logs: store.Table<Name, Timber> = store.Table(max_rows: max_logs) }

pub Stock is store.Tables

pub const database = saved_state.Database<Stock>.new()

pub Stock is saved_state.Stored {
  fn rules(_before: Stock, _after: Stock, edit _tx: saved_state.Tx) {}
}

// ## Logs

pub fn Stock.add_log(edit self, log: Name, species: Name) {
  if @logs.has(log) { fail Rejection(:exists, "log {log}") }
  if @logs.size() >= max_logs { fail Rejection(:full, "the stock has {max_logs} logs") }
  @logs.insert(log, Timber { species })
}
