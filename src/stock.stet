// The stored data, and the rules that every change to it has to follow. A method that fails may
// have made some of its edits, which the store then discards.
part stock/rules, stock/specs, stock/timber, stock/commits, stock/cut_walls, proofs/stock

import server/saved_state
import server/store
import ./cabins { Cabin, is_on_changed_wall, share_no_leaf }
import ./geometry { encloses, Extent, Rect }
import ./leaves { are_apart, has_room, is_in_promised_cut, Leaf, LeafProblem, Promise, takes_flaw }
import ./names { leaf_name, LeafKey, LeafList, LeafNumber, Name }
import ./rejection { Rejection }
import ./runs { have_different_keys, Piece, Run }
import ./walls { Wall }

const max_logs = 10_000
const max_leaves = 200_000

pub data Timber { species: Name }

// This lets CABINS count each cabin's spoiled cuts without reading its leaves.
pub data LeafIndexes { spoiled_cabin: store.Index<Name> }

pub LeafIndexes is store.Indexes<LeafKey, Leaf> {
  fn add_keys(edit self, _key: LeafKey, leaf: Leaf) {
    if leaf.promise is some(promise) and leaf.is_spoiled() { @spoiled_cabin.add(promise.cabin) }
  }
}

// A table counts its edits only if it has a history.
pub type Stock {
  pub readonly logs: store.Table<Name, Timber> = store.Table(max_rows: max_logs, max_history: 1),
  pub readonly leaves: store.Table<LeafKey, Leaf, store.InMemory, LeafIndexes> =
    store.Table(max_rows: max_leaves, max_history: 1),

  // Every cabin has a leaf of its own, so this can't fill up.
  pub readonly cabins: store.Table<Name, Cabin> = store.Table(max_rows: max_leaves, max_history: 1),
}

pub Stock is store.Tables

pub const database = saved_state.Database<Stock>.new()

pub fn Stock.new() -> Stock { Stock {} }

// Goes up by one for each row that's added, changed or removed.
pub fn Stock.edit_count(self) -> Int {
  @logs.watch_position() + @leaves.watch_position() + @cabins.watch_position()
}

// ## Looking things up

pub fn Stock.check_has_log(self, log: Name) {
  if not @logs.has(log) { fail Rejection(:missing, "log {log}") }
}

fn Stock.leaf(self, key: LeafKey) -> Leaf {
  @leaves.get(key) else fail Rejection(:missing, leaf_name(key))
}

fn Stock.promise(self, key: LeafKey) -> Promise? { @leaves.get(key)?.promise }

fn Stock.is_promised(self, piece: Piece, cabin: Name) -> Bool {
  @promise(piece.key) == Promise { cabin, cut: piece.cut }
}

fn Stock.is_free(self, key: LeafKey) -> Bool { @leaves.has(key) and @promise(key) is none }

fn explain(key: LeafKey, problem: LeafProblem) -> Rejection {
  leaf = leaf_name(key)
  match problem {
    :outside => Rejection(:outside, "the edge of {leaf}")
    :flawed => Rejection(:flawed, leaf)
    :promised(cabin) => Rejection(:promised, "{leaf} to cabin {cabin}")
    :too_many_flaws => Rejection(:full, "{leaf} has {leaves.max_flaws} flaws")
  }
}

pub fn Stock.cabin(self, name: Name) -> Cabin {
  @cabins.get(name) else fail Rejection(:missing, "cabin {name}")
}

// Whether the cut that a committed cabin has on that leaf is spoiled.
pub fn Stock.is_spoiled(self, key: LeafKey) -> Bool {
  claim @leaves.row(key) is some(leaf)
    and result == any flaw in leaf.flaws { is_in_promised_cut(leaf, flaw) }

  @leaves.read(key, leaf => leaf.is_spoiled()) else panic("a cabin's leaves are in the stock")
}

pub fn Stock.count_spoiled(self, cabin: Name) -> Int {
  // It counts just the leaves on which that cabin has a spoiled cut.
  spec counted = @leaves.rows_with(it => it.spoiled_cabin, cabin)
  claim result == min(counted.size(), 1 << 50)
  claim every key: LeafKey {
    counted.has(key)
      == (@leaves.row(key) is some(leaf)
        and leaf.promise?.cabin == cabin
        and any flaw in leaf.flaws { is_in_promised_cut(leaf, flaw) })
  }

  @leaves.count_by(it => it.spoiled_cabin, cabin)
}

// ## Cabins

// Replaces a cabin's walls with `runs`, provided that it still has those that were `seen`. A wall
// that's unchanged isn't touched, so it may be spoiled or cut.
pub fn Stock.amend(edit self, name: Name, seen: [Run], runs: [Run]) {
  require every at, run in runs { not runs[..at].has(run) }  // A draft's walls differ in name.

  // It never overwrites a change that wasn't seen. The cabin keeps its cut walls and their marks,
  // and no other cabin changes.
  claim if succeeds {
    (old @cabins).row(name) is some(was)
      and was.runs == seen
      and every run in seen { runs.has(run) or not was.is_cut(run) }
      and @cabins.row(name) is some(cabin)
      and cabin.runs == runs
      and cabin.cut_walls == was.cut_walls
      and @cabins.differs_only_at(old @cabins, name)
  }

  // It never adds a spoiled cut.
  claim if succeeds {
    every run in runs { seen.has(run) or (@holds(name, run) and @has_room_for(run)) }
  }

  claim if succeeds { moves_just_changed_walls(old self, self, name, seen, runs) }

  // No other cabin loses a leaf, and none is lost from the stock.
  claim every key: LeafKey {
    if (old self).promise(key) is some(earlier) and earlier.cabin != name {
      @promise(key) == earlier
    }
  }

  claim @has_same_wood(old self)

  // It's accepted if it isn't stale, keeps every cut wall, and gives each changed wall clear leaves
  // of its own that are free or this cabin's.
  claim if (old self).is_valid()
      and (old @cabins).row(name) is some(was)
      and was.runs == seen
      and every run in seen { runs.has(run) or not was.is_cut(run) }
      and share_no_leaf(runs)
      and every run in runs { seen.has(run) or (old self).has_room_for(run) }
      and every key: LeafKey {
        if is_on_changed_wall(runs, seen, key) and (old self).promise(key) is some(earlier) {
          earlier.cabin == name
        }
      } {
    succeeds
  }

  // What that comes to, in the words that `Stock.rules` uses.
  claim if succeeds { is_amendment(old self, self, name) }

  was = @cabins.get(name) else fail stale_cabin(name)
  if was.runs != seen { fail stale_cabin(name) }

  cabin = Cabin { ..was, runs }
  added = cabin.without(seen)
  proof reused_leaves_are_freed(self, name, was, runs)
  @release_leaves(name, was.without(runs))
  @promise_leaves(name, added)
  proof pieces_follow_runs(self, name, added)
  @cabins.put(name, cabin)
  prove if (old self).is_valid() { @is_valid() } by {
    amendment_stays_valid(old self, self, name, was, Cabin { ..was, runs }, added.runs)
  }
}

fn stale_cabin(name: Name) -> Rejection { Rejection(:stale, "cabin {name}") }

// Takes the leaves whose cuts are spoiled out of a wall's run, and moves the later ones up. It's an
// amendment of that wall, so the new run has to keep to its skips and be clear.
pub fn Stock.use_spares(edit self, name: Name, wall: Name) {
  // The wall loses just its spoiled leaves. No other wall or cabin changes, and no mark.
  claim if succeeds {
    (old @cabins).row(name) is some(was)
      and was.find_wall(wall) returns at
      and @cabins.row(name) is some(cabin)
      and cabin.runs.size == was.runs.size
      and every i, run in was.runs { i == at or cabin.runs[i] == run }
      and is_shortened(was.runs[at], cabin.runs[at], (old self).unspoiled_leaves(was.runs[at]))
      and cabin.cut_walls == was.cut_walls
      and @cabins.differs_only_at(old @cabins, name)
  }

  // Those leaves are free, the wall's others are still the cabin's, and no other leaf is touched.
  claim if succeeds
      and (old self).is_valid()
      and (old @cabins).row(name) is some(was)
      and was.find_wall(wall) returns at {
    every key: LeafKey {
      if not was.runs[at].takes(key) {
        @leaves.row(key) == (old @leaves).row(key)
      } else if (old self).has_spoiled_cut(key) {
        @is_free(key)
      } else {
        @promise(key)?.cabin == name and not @has_spoiled_cut(key)
      }
    }
  }

  claim @has_same_wood(old self)

  // A wall with nothing spoiled is left alone. Any other is accepted just when it isn't cut, and
  // its remaining leaves would do.
  claim if (old self).is_valid()
      and (old @cabins).row(name) is some(was)
      and was.find_wall(wall) returns at {
    spec run = was.runs[at]
    spec kept = (old self).unspoiled_leaves(run)
    if kept.size == run.numbers.size {
      succeeds and identical(self, old self)
    } else {
      succeeds == (not was.is_cut(run) and (old self).could_cover(run, kept))
    }
  }

  // What that comes to, in the words that `Stock.rules` uses.
  claim if succeeds { is_amendment(old self, self, name) }

  cabin = @cabin(name)
  at = cabin.find_wall(wall)
  run = cabin.runs[at]
  kept = @leaves_to_keep(run)
  if kept.size == run.numbers.size { return }

  spares = kept.size - run.wall.panels.size
  if spares < 0 { fail Rejection(:sequence, "wall {wall} has too few spares") }
  @check_uncut(name, wall)
  @replace_run(name, cabin, at, Run(Wall { ..run.wall, spares }, run.log, kept, run.position))
}

fn Stock.leaves_to_keep(self, run: Run) -> List<LeafNumber> {
  claim result == @unspoiled_leaves(run)
  claim every number: LeafNumber {
    result.has(number) == (run.numbers.has(number) and not @has_spoiled_cut((run.log, number)))
  }

  claim every i in 1..result.size { result[i - 1] < result[i] }
  claim if result.size == run.numbers.size { result == run.numbers }

  run.numbers.filter(number => not @is_spoiled((run.log, number)))
}

// Amends one of a cabin's walls, to a run that has fewer of the same leaves.
fn Stock.replace_run(edit self, name: Name, was: Cabin, at: Size, run: Run) {
  proved require @cabins.row(name) == was and at < was.runs.size
  proved require run.numbers.size < was.runs[at].numbers.size
  proved require every key: LeafKey { not run.takes(key) or was.runs[at].takes(key) }

  claim if (old self).is_valid() {
    succeeds == (not was.is_cut(was.runs[at]) and (old self).has_room_for(run))
  }

  claim if succeeds {
    @cabins.row(name) is some(cabin)
      and cabin.runs == was.runs.with_item_at(at, run)
      and cabin.cut_walls == was.cut_walls
      and @cabins.differs_only_at(old @cabins, name)
  }

  claim if succeeds and (old self).is_valid() {
    every key: LeafKey {
      if not was.runs[at].takes(key) {
        @leaves.row(key) == (old @leaves).row(key)
      } else if not run.takes(key) {
        @is_free(key)
      } else {
        @promise(key)?.cabin == name and not @has_spoiled_cut(key)
      }
    }
  }

  claim if succeeds { is_amendment(old self, self, name) }

  var runs = copy was.runs
  runs[at] = run
  proof if @is_valid() { just_one_wall_changes(was.runs, at, run, runs) }

  // allow(slow-guard): a cabin has at most 64 walls
  @amend(name, was.runs, runs)
}

// ## Walls that are cut

// Returns the leaves of that cabin's walls that aren't cut. There are none if the cabin is gone.
pub fn Stock.uncut_leaves(self, name: Name) -> Set<LeafKey> {
  claim every key: LeafKey { result.has(key) == @is_on_uncut_wall(name, key) }

  var keys = Set<LeafKey>()
  cabin = @cabins.get(name) else return keys
  for run in cabin.runs {
    if not cabin.is_cut(run) {
      for number in run.numbers { keys.add((run.log, number)) }
    }
  }

  keys
}

// ## What the claims say of the stock

spec fn Stock.has_spoiled_cut(self, key: LeafKey) -> Bool {
  @leaves.row(key) is some(leaf) and any flaw in leaf.flaws { is_in_promised_cut(leaf, flaw) }
}

spec fn Stock.unspoiled_leaves(self, run: Run) -> [LeafNumber] {
  run.numbers.filter(number => not @has_spoiled_cut((run.log, number)))
}

// Whether those leaves are enough for the run's panels, are within its skips, and are clear for the
// cuts of their new places.
spec fn Stock.could_cover(self, run: Run, kept: [LeafNumber]) -> Bool {
  run.wall.panels.size <= kept.size <= run.numbers.size
    and kept[kept.size - 1] - kept[0] < kept.size + run.wall.skips
    and if Wall { ..run.wall, spares: kept.size - run.wall.panels.size }.cuts_at(
      run.position
    ) returns cuts {
      every i, number in kept {
        @leaves.row((run.log, number)) is some(leaf) and has_room(leaf, cuts[i])
      }
    }
}

// Whether the run has just the leaves that were kept, and one spare fewer for each of the others.
// All else is as it was.
spec fn is_shortened(was: Run, run: Run, kept: [LeafNumber]) -> Bool {
  run.numbers == kept
    and run.wall.spares == was.wall.spares - (was.numbers.size - kept.size)
    and Wall { ..run.wall, spares: was.wall.spares } == was.wall
    and run.log == was.log
    and run.position == was.position
}

pub spec fn Stock.is_on_uncut_wall(self, name: Name, key: LeafKey) -> Bool {
  @cabins.row(name) is some(cabin) and any run in cabin.runs {
    run.log == key.0 and run.numbers.has(key.1) and not cabin.cut_walls.has(run.wall.name)
  }
}

// The new walls' leaves are promised to the cabin, and each was free or on a wall that has gone.
// The rest of those walls' leaves are free, and no other leaf is touched.
spec fn moves_just_changed_walls(
  before: Stock,
  after: Stock,
  name: Name,
  seen: [Run],
  runs: [Run],
) -> Bool {
  every key: LeafKey {
    if is_on_changed_wall(runs, seen, key) {
      after.promise(key)?.cabin == name
        and (before.promise(key) is none or is_on_changed_wall(seen, runs, key))
    } else if is_on_changed_wall(seen, runs, key) {
      after.is_free(key)
    } else {
      after.leaves.row(key) == before.leaves.row(key)
    }
  }
}

// What `Stock.rules` needs to know of a change to one cabin's walls.
spec fn is_amendment(before: Stock, after: Stock, name: Name) -> Bool {
  before.cabins.row(name) is some(was)
    and after.cabins.row(name) is some(cabin)
    and (not before.is_valid() or after.is_valid())
    and after.promises_only_clear_cuts(before)
    and moves_just_changed_walls(before, after, name, was.runs, cabin.runs)
    and every run in was.runs { cabin.runs.has(run) or not was.is_cut(run) }
    and every key: LeafKey {
      if before.promise(key) is some(earlier) and earlier.cabin != name {
        after.promise(key) == earlier
      }
    }
    and (if cabin.without(was.runs).pieces() returns added {
      every piece in added {
        after.is_promised(piece, name)
          and after.leaves.row(piece.key) is some(leaf)
          and has_room(leaf, piece.cut)
      }
    })
    and if was.without(cabin.runs).pieces() returns dropped {
      every piece in dropped { after.is_free(piece.key) or cabin.lists(piece.key) }
    }
}
