// Reading the stock. Whoever holds one moment's stock keeps the old version of every row that's
// changed meanwhile, which can come to another copy of it all.
//
// So a snapshot is *in the way* once it's far behind the stock and memory is short. Writes wait
// until none is, and its reader has a little time to get on before it has to give up.
import runtime
import tasks
import ./stock { database, Stock }

// How long a search, or one part of a listing, may take however short memory is.
const grace = 3s

// Nothing announces a change in the use of memory, so it's looked at this often.
const poll_interval = 20ms

// The most that a snapshot is taken to keep for each changed row. The store copies a few KB of rows
// around it, and a cabin's row can be larger than those.
const bytes_per_edit = 16 << 10

// For a read that's over at once. `read` can't wait, so no write comes during it.
pub fn read_stock<T: Owned, E>(read: nonblocking fn(Stock) -> T fails E) -> T {
  read(database.state())
}

// One moment's stock, for a read that takes time.
pub unique type Snapshot { id: Int, pub readonly stock: Frozen<Stock> } cleanup Holders.remove(id)

pub fn Snapshot.new() -> Snapshot {
  stock = database.state()
  Snapshot { id: Holders.add(stock.edit_count()), stock }
}

// Runs `work`, and cancels it if it has had its time and this snapshot is in the way.
pub fn Snapshot.unless_in_the_way<T: Owned, E>(self, work: fn() -> T fails E) -> T {
  edit_count = @stock.edit_count()
  tasks.cancel_when(work, () => {
    _ = tasks.sleep(grace)
    wait_while(() => not is_in_the_way(edit_count))
  })
}

// Call this before each write.
pub fn wait_for_room() {
  wait_while(() => Holders.oldest() is some(edit_count) and is_in_the_way(edit_count))
}

fn wait_while(test: fn() -> Bool) {
  while test() and tasks.sleep(poll_interval) is :woke {}
}

// `edit_count` is the snapshot's. Those that aren't far behind keep a sixteenth of memory
// at most, all together. Stopping at half leaves room for everyone's largest requests, since the
// server starts to refuse writes and end connections at three quarters.
fn is_in_the_way(edit_count: Int) -> Bool {
  (some(used), some(limit)) = (runtime.read(:memory), runtime.read(:memory_limit)) else return false
  used > limit / 2
    and read_stock(stock => stock.edit_count()) - edit_count > limit / 16 / bytes_per_edit
}

// ## The snapshots that are held

shared port Holders = HolderList { add, remove, oldest }

default Holders = HolderList {}

// Each snapshot's count of edits, by its id. There's one for each connection at most.
type HolderList { next_id: Int = 0, edit_counts: Map<Int, Int> = Map() }

fn HolderList.add(edit self, edit_count: Int) -> Int {
  @next_id += 1
  @edit_counts[@next_id] = edit_count
  @next_id
}

fn HolderList.remove(edit self, id: Int) { _ = @edit_counts.swap_remove(id) }

fn HolderList.oldest(self) -> Int? { @edit_counts.values().min() }
