// Changing a committed cabin's walls: the work of the COMMIT that ends an AMEND.
part of stock

// Replaces a cabin's walls with `runs`, provided that it still has those that were `seen`. A wall
// that's unchanged isn't touched, so it may be spoiled or cut.
pub fn Stock.amend(edit self, name: Name, seen: [Run], runs: [Run]) {
  require every at, run in runs { not runs[..at].has(run) }  // A draft's walls differ in name.

  // It never overwrites a change that wasn't seen. The cabin keeps its cut walls and their marks,
  // and no other cabin changes.
  claim if succeeds {
    (old @cabins).row(name) is some(was)
      and was.runs == seen
      and every run in seen { runs.has(run) or not was.is_cut(run) }
      and @cabins.row(name) is some(cabin)
      and cabin.runs == runs
      and cabin.cut_walls == was.cut_walls
      and @cabins.differs_only_at(old @cabins, name)
  }

  // It never adds a spoiled cut.
  claim if succeeds {
    every run in runs { seen.has(run) or (@holds(name, run) and @has_room_for(run)) }
  }

  claim if succeeds { moves_just_changed_walls(old self, self, name, seen, runs) }

  // No other cabin loses a leaf, and none is lost from the stock.
  claim every key: LeafKey {
    if (old self).promise(key) is some(earlier) and earlier.cabin != name {
      @promise(key) == earlier
    }
  }

  claim @has_same_wood(old self)

  // It's accepted if it isn't stale, keeps every cut wall, and gives each changed wall clear leaves
  // of its own that are free or this cabin's.
  claim if (old self).is_valid()
      and (old @cabins).row(name) is some(was)
      and was.runs == seen
      and every run in seen { runs.has(run) or not was.is_cut(run) }
      and share_no_leaf(runs)
      and every run in runs { seen.has(run) or (old self).has_room_for(run) }
      and every key: LeafKey {
        if is_on_changed_wall(runs, seen, key) and (old self).promise(key) is some(earlier) {
          earlier.cabin == name
        }
      } {
    succeeds
  }

  // What that comes to, in the words that `Stock.rules` uses.
  claim if succeeds { is_amendment(old self, self, name) }

  was = @cabins.get(name) else fail stale_cabin(name)
  if was.runs != seen { fail stale_cabin(name) }

  cabin = Cabin { ..was, runs }
  added = cabin.without(seen)
  proof reused_leaves_are_freed(self, name, was, runs)
  @release_leaves(name, was.without(runs))
  @promise_leaves(name, added)
  proof pieces_follow_runs(self, name, added)
  @cabins.put(name, cabin)
  prove if (old self).is_valid() { @is_valid() } by {
    amendment_stays_valid(old self, self, name, was, Cabin { ..was, runs }, added.runs)
  }
}

fn stale_cabin(name: Name) -> Rejection { Rejection(:stale, "cabin {name}") }

// Returns the leaves of that cabin's walls that aren't cut. There are none if the cabin is gone.
pub fn Stock.uncut_leaves(self, name: Name) -> Set<LeafKey> {
  claim every key: LeafKey { result.has(key) == @is_on_uncut_wall(name, key) }

  var keys = Set<LeafKey>()
  cabin = @cabins.get(name) else return keys
  for run in cabin.runs {
    if not cabin.is_cut(run) {
      for number in run.numbers { keys.add((run.log, number)) }
    }
  }

  keys
}

// ## What the claims say of an amendment

// What `Stock.rules` needs to know of a change to one cabin's walls.
spec fn is_amendment(before: Stock, after: Stock, name: Name) -> Bool {
  before.cabins.row(name) is some(was)
    and after.cabins.row(name) is some(cabin)
    and (not before.is_valid() or after.is_valid())
    and after.promises_only_clear_cuts(before)
    and moves_just_changed_walls(before, after, name, was.runs, cabin.runs)
    and every run in was.runs { cabin.runs.has(run) or not was.is_cut(run) }
    and every key: LeafKey {
      if before.promise(key) is some(earlier) and earlier.cabin != name {
        after.promise(key) == earlier
      }
    }
    and (if cabin.without(was.runs).pieces() returns added {
      every piece in added {
        after.is_promised(piece, name)
          and after.leaves.row(piece.key) is some(leaf)
          and has_room(leaf, piece.cut)
      }
    })
    and if was.without(cabin.runs).pieces() returns dropped {
      every piece in dropped { after.is_free(piece.key) or cabin.lists(piece.key) }
    }
}

// The new walls' leaves are promised to the cabin, and each was free or on a wall that has gone.
// The rest of those walls' leaves are free, and no other leaf is touched.
spec fn moves_just_changed_walls(
  before: Stock,
  after: Stock,
  name: Name,
  seen: [Run],
  runs: [Run],
) -> Bool {
  every key: LeafKey {
    if is_on_changed_wall(runs, seen, key) {
      after.promise(key)?.cabin == name
        and (before.promise(key) is none or is_on_changed_wall(seen, runs, key))
    } else if is_on_changed_wall(seen, runs, key) {
      after.is_free(key)
    } else {
      after.leaves.row(key) == before.leaves.row(key)
    }
  }
}

pub spec fn Stock.is_on_uncut_wall(self, name: Name, key: LeafKey) -> Bool {
  @cabins.row(name) is some(cabin) and any run in cabin.runs {
    run.log == key.0 and run.numbers.has(key.1) and not cabin.cut_walls.has(run.wall.name)
  }
}
