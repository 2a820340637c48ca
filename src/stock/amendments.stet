// Changing a committed cabin's walls: the work of the COMMIT that ends an AMEND.
part of stock

// Replaces a cabin's walls with `runs`, provided that it still has its `original` ones. A wall
// that's unchanged isn't touched, so it may be spoiled or cut.
pub fn Stock.amend(edit self, name: Name, original: [Run], runs: [Run]) {
  require every at, run in runs { not runs[..at].has(run) }  // A draft's walls differ in name.

  claim if (old self).is_valid() and (old self).can_amend(name, original, runs) { succeeds }

  // It never overwrites a change that wasn't seen. The cabin keeps its marks, and no other cabin
  // changes.
  claim if succeeds {
    (old @cabins).row(name) is some(was)
      and was.runs == original
      and @cabins.row(name) == Cabin { ..was, runs }
      and @cabins.differs_only_at(old @cabins, name)
  }

  claim if succeeds { is_amendment(old self, self, name) }
  claim @keeps_other_cabins_leaves(old self, name) and @has_same_wood(old self)

  was = @cabins.get(name) else fail stale_cabin(name)
  if was.runs != original { fail stale_cabin(name) }

  cabin = Cabin { ..was, runs }
  added = cabin.without(original)
  proof reused_leaves_are_freed(self, name, was, runs)
  @release_leaves(name, was.without(runs))
  @promise_leaves(name, added)
  proof pieces_follow_runs(self, name, added)
  @cabins.put(name, cabin)
  prove if (old self).is_valid() { @is_valid() } by {
    amendment_stays_valid(old self, self, name, was, Cabin { ..was, runs }, added.runs)
  }
}

fn stale_cabin(name: Name) -> Rejection { Rejection(:stale, "cabin {name}") }

// Returns the leaves of that cabin's walls that aren't cut. There are none if the cabin is gone.
pub fn Stock.leaves_of_uncut_walls(self, name: Name) -> Set<LeafKey> {
  claim every key: LeafKey { result.has(key) == @is_on_uncut_wall(name, key) }

  var keys = Set<LeafKey>()
  cabin = @cabins.get(name) else return keys
  for run in cabin.runs {
    if not cabin.is_wall_cut(run) {
      for number in run.numbers { keys.add((run.log, number)) }
    }
  }

  keys
}

// ## What the claims say of an amendment

// Whether the amendment isn't stale, keeps every cut wall, and gives each changed wall clear leaves
// of its own that are free or this cabin's.
spec fn Stock.can_amend(self, name: Name, original: [Run], runs: [Run]) -> Bool {
  @cabins.row(name) is some(was)
    and was.runs == original
    and keeps_cut_walls(was, runs)
    and share_no_leaf(runs)
    and every run in runs { original.has(run) or @has_room_for(run) }
    and every key: LeafKey {
      if is_on_changed_wall(runs, original, key) and @promise(key) is some(earlier) {
        earlier.cabin == name
      }
    }
}

// What's true of any change to one cabin's walls. Its cut walls stay, only its changed walls move,
// and each of those has all of its cuts promised and none spoiled.
spec fn is_amendment(before: Stock, after: Stock, name: Name) -> Bool {
  before.cabins.row(name) is some(was)
    and after.cabins.row(name) is some(cabin)
    and keeps_cut_walls(was, cabin.runs)
    and moves_just_changed_walls(before, after, name, was.runs, cabin.runs)
    and every run in cabin.runs {
      was.runs.has(run) or (after.holds(name, run) and after.has_room_for(run))
    }
    and after.has_amended_pieces(name, was, cabin)
    and after.promises_only_clear_cuts(before)
    and (not before.is_valid() or after.is_valid())
}

spec fn keeps_cut_walls(was: Cabin, runs: [Run]) -> Bool {
  every run in was.runs { runs.has(run) or not was.is_wall_cut(run) }
}

spec fn Stock.keeps_other_cabins_leaves(self, before: Stock, name: Name) -> Bool {
  every key: LeafKey {
    if before.promise(key) is some(earlier) and earlier.cabin != name { @promise(key) == earlier }
  }
}

// The new walls' leaves are promised to the cabin, and each was free or on a wall that has gone.
// The rest of those walls' leaves are free, and no other leaf is touched.
spec fn moves_just_changed_walls(
  before: Stock,
  after: Stock,
  name: Name,
  original: [Run],
  runs: [Run],
) -> Bool {
  every key: LeafKey {
    if is_on_changed_wall(runs, original, key) {
      after.promise(key)?.cabin == name
        and (before.promise(key) is none or is_on_changed_wall(original, runs, key))
    } else if is_on_changed_wall(original, runs, key) {
      after.is_free(key)
    } else {
      after.leaves.row(key) == before.leaves.row(key)
    }
  }
}

pub spec fn Stock.is_on_uncut_wall(self, name: Name, key: LeafKey) -> Bool {
  @cabins.row(name) is some(cabin) and any run in cabin.runs {
    run.log == key.0 and run.numbers.has(key.1) and not cabin.cut_walls.has(run.wall.name)
  }
}

// The rule `cabins_are_whole` goes by a cabin's pieces, and its proof can't get those from the
// runs.
spec fn Stock.has_amended_pieces(self, name: Name, was: Cabin, cabin: Cabin) -> Bool {
  (if cabin.without(was.runs).pieces() returns added {
    every piece in added {
      @is_promised(piece, name)
        and @leaves.row(piece.key) is some(leaf)
        and has_room(leaf, piece.cut)
    }
  })
    and if was.without(cabin.runs).pieces() returns dropped {
      every piece in dropped { @is_free(piece.key) or cabin.lists(piece.key) }
    }
}
