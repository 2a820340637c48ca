// Why an amendment leaves the cabins and the leaves in agreement. A leaf is on at most one wall, so
// freeing the changed walls' leaves takes none from a wall that's kept, and the new walls can only
// have leaves that are free by then.
part of stock

spec fn has_no_repeats(runs: [Run]) -> Bool {
  every at, run in runs { not runs[..at].has(run) }
}

spec fn has_one_wall_per_leaf(runs: [Run]) -> Bool {
  every a: Run, b: Run, key: LeafKey {
    if runs.has(a) and runs.has(b) and a.takes(key) and b.takes(key) { a == b }
  }
}

proof fn a_leaf_has_one_wall(runs: [Run]) {
  claim share_no_leaf(runs) == (has_no_repeats(runs) and has_one_wall_per_leaf(runs))

  prove if has_no_repeats(runs) and has_one_wall_per_leaf(runs) {
    every j in 0..runs.size {
      every i in 0..j {
        every number in runs[j].numbers {
          runs[j].takes((runs[j].log, number)) and not runs[i].takes((runs[j].log, number))
        }
      }
    }
  }
}

proof fn amendment_stays_valid(
  before: Stock,
  after: Stock,
  name: Name,
  was: Cabin,
  cabin: Cabin,
  added: [Run],
) {
  require before.is_valid() and before.cabins.row(name) == was
  require after.cabins.row(name) == cabin and after.cabins.differs_only_at(before.cabins, name)
  require every run: Run {
    added.has(run) == (cabin.runs.has(run) and not was.runs.has(run))
  }

  require has_no_repeats(cabin.runs) and share_no_leaf(added)
  require every run in added { after.holds(name, run) }
  require moves_just_changed_walls(before, after, name, was.runs, cabin.runs)
  claim after.is_valid()

  a_leaf_has_one_wall(was.runs)
  a_leaf_has_one_wall(added)
  a_leaf_has_one_wall(cabin.runs)
  prove every run: Run, key: LeafKey {
    if was.runs.has(run) and cabin.runs.has(run) and run.takes(key) {
      before.promise(key)?.cabin == name
        and not is_on_changed_wall(was.runs, cabin.runs, key)
        and not is_on_changed_wall(cabin.runs, was.runs, key)
        and after.promise(key) == before.promise(key)
    }
  }

  prove has_one_wall_per_leaf(cabin.runs)
  prove every key: LeafKey { (after.promise(key)?.cabin == name) == cabin.lists(key) }
  prove every run in cabin.runs { after.holds(name, run) }
  prove every key: LeafKey, other: Name {
    if other != name
        and (before.promise(key)?.cabin == other or after.promise(key)?.cabin == other) {
      after.promise(key) == before.promise(key)
    }
  }
}

// A leaf of the cabin's that a changed wall wants was on a changed wall, and so gets freed.
proof fn reused_leaves_are_freed(stock: Stock, name: Name, was: Cabin, runs: [Run]) {
  require stock.cabins.row(name) == was
  claim if stock.is_valid() and share_no_leaf(runs) {
    every key: LeafKey {
      if is_on_changed_wall(runs, was.runs, key) and stock.promise(key)?.cabin == name {
        is_on_changed_wall(was.runs, runs, key)
      }
    }
  }
}

// The claims go by a cabin's runs, and the rules by its pieces.
proof fn pieces_follow_runs(stock: Stock, name: Name, cabin: Cabin) {
  require every run in cabin.runs { stock.holds(name, run) and stock.has_room_for(run) }
  claim if cabin.pieces() returns pieces {
    every piece in pieces {
      stock.is_promised(piece, name)
        and stock.leaves.row(piece.key) is some(leaf)
        and has_room(leaf, piece.cut)
    }
  }
}

// A run that only gives up leaves is like no other wall, so it's the amendment's one change.
proof fn just_one_wall_changes(original: [Run], at: Size, run: Run, runs: [Run]) {
  require share_no_leaf(original) and at < original.size and runs == original.with_item_at(at, run)
  require run.numbers.size < original[at].numbers.size
  require every key: LeafKey { not run.takes(key) or original[at].takes(key) }
  claim share_no_leaf(runs)
  claim runs.has(run) and not original.has(run) and not runs.has(original[at])
  claim every other in runs { other == run or original.has(other) }
  claim every other in original { other == original[at] or runs.has(other) }
  claim every key: LeafKey { is_on_changed_wall(runs, original, key) == run.takes(key) }
  claim every key: LeafKey {
    is_on_changed_wall(original, runs, key) == original[at].takes(key)
  }

  a_leaf_has_one_wall(original)
  a_leaf_has_one_wall(runs)
  prove run.takes((run.log, run.numbers[0]))
}
