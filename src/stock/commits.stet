// Promising leaves to a new cabin, and giving them back: the work of COMMIT and RELEASE.
part of stock

// ## Committing

pub fn Stock.check_new_cabin(self, name: Name) {
  if @cabins.has(name) { fail Rejection(:exists, "cabin {name}") }
}

// Fails unless the run could be cut from the stock as it is now, if the `reusable` leaves were
// free.
pub fn Stock.check_run(self, run: Run, reusable: Set<LeafKey>) {
  claim succeeds == every i, number in run.numbers {
    @leaves.row((run.log, number)) is some(leaf)
      and (leaf.promise is none or reusable.has((run.log, number)))
      and has_room(leaf, run.wall.cuts_at(run.position)[i])
  }

  for piece in run.pieces() {
    leaf = @leaf(piece.key)
    {
      if not reusable.has(piece.key) { leaf.check_free() }
      leaf.check_clear(piece.cut)
    } catch problem {
      fail explain(piece.key, problem)
    }
  }
}

// Promises all of the cabin's leaves to it. They're checked again here, since the stock may have
// changed after they were chosen.
pub fn Stock.commit(edit self, name: Name, cabin: Cabin) {
  claim succeeds == ((old @cabins).row(name) is none and (old self).can_promise(cabin))

  // It's saved as it was given, and every cut of every wall is promised to it.
  claim if succeeds {
    @cabins.row(name) == cabin
      and @cabins.differs_only_at(old @cabins, name)
      and every run in cabin.runs { @holds(name, run) }
  }

  claim @takes_only_free_leaves(old self, cabin) and @has_same_wood(old self)

  @check_new_cabin(name)
  @promise_leaves(name, cabin)
  @cabins.insert(name, cabin)
}

fn Stock.promise_leaves(edit self, name: Name, cabin: Cabin) {
  claim succeeds == (old self).can_promise(cabin)
  claim if succeeds {
    every run in cabin.runs { @holds(name, run) and @has_room_for(run) }
  }

  claim @takes_only_free_leaves(old self, cabin) and @has_same_wood(old self)
  claim @promises_only_clear_cuts(old self)

  pieces = cabin.pieces()
  for at, piece in pieces {
    invariant have_different_keys(pieces[..at])
    invariant every done in pieces[..at] {
      (old @leaves).row(done.key) is some(was)
        and was.promise is none
        and has_room(was, done.cut)
        and @is_promised(done, name)
    }

    invariant every key: LeafKey {
      any done in pieces[..at] { done.key == key } or @leaves.row(key) == (old @leaves).row(key)
    }

    var leaf = @leaf(piece.key)
    leaf.promise_to(name, piece.cut) catch problem { fail explain(piece.key, problem) }
    @leaves.put(piece.key, leaf)
  }
}

// Whether each of the cabin's cuts has a free, clear leaf of its own.
spec fn Stock.can_promise(self, cabin: Cabin) -> Bool {
  share_no_leaf(cabin.runs)
    and every run in cabin.runs { @has_room_for(run) }
    and every key: LeafKey { not cabin.lists(key) or @promise(key) is none }
}

// Whether the only leaves that have changed are ones that the cabin lists, and that were free. So
// no promise has been taken over.
spec fn Stock.takes_only_free_leaves(self, before: Stock, cabin: Cabin) -> Bool {
  every key: LeafKey {
    (cabin.lists(key) and before.promise(key) is none) or @leaves.row(key) == before.leaves.row(key)
  }
}

// ## Releasing

// Forgets a cabin, and returns its leaves to the stock.
pub fn Stock.release(edit self, name: Name) {
  claim succeeds
    == ((old @cabins).row(name) is some(cabin)
      and every run in cabin.runs { not cabin.is_wall_cut(run) })

  // The cabin is gone, and each of its leaves is free. No other cabin or leaf changes.
  claim if succeeds and (old @cabins).row(name) is some(cabin) {
    @cabins.row(name) is none
      and @cabins.differs_only_at(old @cabins, name)
      and @frees_just_leaves_of(old self, name, cabin)
  }

  claim if fails { identical(self, old self) }
  claim @has_same_wood(old self)

  cabin = @cabin(name)
  @release_leaves(name, cabin)
  @cabins.remove(name)
}

// Frees the leaves of those walls, unless one of them is cut.
fn Stock.release_leaves(edit self, name: Name, cabin: Cabin) {
  claim succeeds == every run in cabin.runs { not cabin.is_wall_cut(run) }
  claim if succeeds { @frees_just_leaves_of(old self, name, cabin) }
  claim if fails { identical(self, old self) }
  claim @has_same_wood(old self)

  check_no_wall_cut(cabin)
  pieces = cabin.pieces()
  for at, piece in pieces {
    invariant every done in pieces[..at] {
      (old self).promise(done.key)?.cabin == name and @is_free(done.key)
    }

    invariant every key: LeafKey {
      any done in pieces[..at] { done.key == key } or @leaves.row(key) == (old @leaves).row(key)
    }

    var leaf = @leaves.get(piece.key) else panic("a cabin's leaves are in the stock")
    leaf.release(name)
    @leaves.put(piece.key, leaf)
  }
}

fn check_no_wall_cut(cabin: Cabin) {
  if cabin.runs.first_where(run => cabin.is_wall_cut(run)) is some(run) {
    fail wall_is_cut(run.wall.name)
  }
}

// Whether each leaf that the cabin lists was promised to it and is now free, and no other leaf has
// changed.
spec fn Stock.frees_just_leaves_of(self, before: Stock, name: Name, cabin: Cabin) -> Bool {
  every key: LeafKey {
    if cabin.lists(key) {
      before.promise(key)?.cabin == name and @is_free(key)
    } else {
      @leaves.row(key) == before.leaves.row(key)
    }
  }
}
