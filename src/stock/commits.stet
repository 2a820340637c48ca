// Promising leaves to a new cabin, and giving them back: the work of COMMIT and RELEASE.
part of stock

// ## Committing

pub fn Stock.check_new_cabin(self, name: Name) {
  if @cabins.has(name) { fail Rejection(:exists, "cabin {name}") }
}

// Fails unless the run could be cut from the stock as it is now, if the `reusable` leaves were
// free.
pub fn Stock.check_run(self, run: Run, reusable: Set<LeafKey>) {
  claim succeeds == every i, number in run.numbers {
    @leaves.row((run.log, number)) is some(leaf)
      and (leaf.promise is none or reusable.has((run.log, number)))
      and has_room(leaf, run.wall.cuts_at(run.position)[i])
  }

  for piece in run.pieces() {
    leaf = @leaf(piece.key)
    {
      if not reusable.has(piece.key) { leaf.check_free() }
      leaf.check_clear(piece.cut)
    } catch problem {
      fail explain(piece.key, problem)
    }
  }
}

// Promises all of the cabin's leaves to it. They're checked again here, since the stock may have
// changed after they were chosen.
pub fn Stock.commit(edit self, name: Name, cabin: Cabin) {
  // A cabin is accepted if its name is new, and each of its cuts has a free, clear leaf of its own.
  claim succeeds
    == ((old @cabins).row(name) is none and share_no_leaf(cabin.runs) and every run in cabin.runs {
      every i, number in run.numbers {
        (old self).can_cut((run.log, number), run.wall.cuts_at(run.position)[i])
      }
    })

  // It's saved as it was given, and every cut of every wall is promised to it.
  claim if succeeds {
    @cabins.row(name) == cabin and @cabins.differs_only_at(old @cabins, name)
  }

  claim if succeeds {
    every run in cabin.runs {
      every i, number in run.numbers {
        @promise((run.log, number))
          == Promise { cabin: name, cut: run.wall.cuts_at(run.position)[i] }
      }
    }
  }

  // The same, in the words that `Stock.rules` uses.
  claim if succeeds {
    every piece in cabin.pieces() {
      @promise(piece.key) == Promise { cabin: name, cut: piece.cut }
    }
  }

  // It takes no other leaf.
  claim every key: LeafKey { cabin.lists(key) or @promise(key) == (old self).promise(key) }

  // No promise is taken over.
  claim every key: LeafKey {
    if (old self).promise(key) is some(earlier) { @promise(key) == earlier }
  }

  claim @has_same_wood(old self)

  @check_new_cabin(name)
  @promise_leaves(name, cabin)
  @cabins.insert(name, cabin)
}

fn Stock.promise_leaves(edit self, name: Name, cabin: Cabin) {
  claim succeeds
    == (share_no_leaf(cabin.runs) and every run in cabin.runs {
      every i, number in run.numbers {
        (old self).can_cut((run.log, number), run.wall.cuts_at(run.position)[i])
      }
    })

  claim if succeeds {
    every run in cabin.runs {
      every i, number in run.numbers {
        @promise((run.log, number))
          == Promise { cabin: name, cut: run.wall.cuts_at(run.position)[i] }
      }
    }
  }

  claim if succeeds {
    every run in cabin.runs { @holds(name, run) and @has_room_for(run) }
  }

  claim if share_no_leaf(cabin.runs)
      and every run in cabin.runs { (old self).has_room_for(run) }
      and every key: LeafKey { not cabin.lists(key) or (old self).promise(key) is none } {
    succeeds
  }

  claim if succeeds {
    every key: LeafKey {
      if cabin.lists(key) {
        (old self).promise(key) is none and @promise(key)?.cabin == name
      }
    }
  }

  claim every key: LeafKey {
    (cabin.lists(key) and (old self).promise(key) is none)
      or @leaves.row(key) == (old @leaves).row(key)
  }

  claim @promises_only_clear_cuts(old self)
  claim @has_same_wood(old self)

  pieces = cabin.pieces()
  for at, piece in pieces {
    invariant have_different_keys(pieces[..at])
    invariant every done in pieces[..at] {
      (old self).can_cut(done.key, done.cut)
        and @promise(done.key) == Promise { cabin: name, cut: done.cut }
    }

    invariant every key: LeafKey {
      any done in pieces[..at] { done.key == key } or @leaves.row(key) == (old @leaves).row(key)
    }

    var leaf = @leaf(piece.key)
    leaf.promise_to(name, piece.cut) catch problem { fail explain(piece.key, problem) }
    @leaves.put(piece.key, leaf)
  }
}

spec fn Stock.can_cut(self, key: LeafKey, cut: Rect) -> Bool {
  @leaves.row(key) is some(leaf) and leaf.promise is none and has_room(leaf, cut)
}

// ## Releasing

// Forgets a cabin, and returns its leaves to the stock.
pub fn Stock.release(edit self, name: Name) {
  // The cabin is gone, and each of its leaves is free.
  claim succeeds
    == ((old @cabins).row(name) is some(cabin)
      and every run in cabin.runs { not cabin.is_cut(run) })
  claim if succeeds {
    @cabins.row(name) is none and @cabins.differs_only_at(old @cabins, name)
  }

  claim if succeeds and (old @cabins).row(name) is some(cabin) {
    every key: LeafKey {
      @promise(key) == if cabin.lists(key) { none } else { (old self).promise(key) }
    }
  }

  claim if succeeds and (old @cabins).row(name) is some(cabin) {
    every key: LeafKey {
      if cabin.lists(key) { @leaves.row(key) is not none }
    }
  }

  // The same, in the words that `Stock.rules` uses.
  claim if succeeds and (old @cabins).row(name) is some(cabin) {
    every piece in cabin.pieces() { @is_free(piece.key) }
  }

  // No other cabin loses a leaf.
  claim every key: LeafKey {
    is_kept_or_released((old self).promise(key), @promise(key), name)
  }

  claim @has_same_wood(old self)

  cabin = @cabin(name)
  @release_leaves(name, cabin)
  @cabins.remove(name)
}

// Frees the leaves of those walls, unless one of them is cut.
fn Stock.release_leaves(edit self, name: Name, cabin: Cabin) {
  claim succeeds == every run in cabin.runs { not cabin.is_cut(run) }
  claim every key: LeafKey {
    if succeeds and cabin.lists(key) {
      (old self).promise(key)?.cabin == name and @is_free(key)
    } else {
      @leaves.row(key) == (old @leaves).row(key)
    }
  }

  claim @has_same_wood(old self)

  check_nothing_cut(cabin)
  pieces = cabin.pieces()
  for at, piece in pieces {
    invariant every done in pieces[..at] {
      (old self).promise(done.key)?.cabin == name and @is_free(done.key)
    }

    invariant every key: LeafKey {
      any done in pieces[..at] { done.key == key } or @leaves.row(key) == (old @leaves).row(key)
    }

    var leaf = @leaves.get(piece.key) else panic("a cabin's leaves are in the stock")
    leaf.release(name)
    @leaves.put(piece.key, leaf)
  }
}

fn check_nothing_cut(cabin: Cabin) {
  if cabin.runs.first_where(run => cabin.is_cut(run)) is some(run) {
    fail wall_is_cut(run.wall.name)
  }
}

spec fn is_kept_or_released(before: Promise?, after: Promise?, cabin: Name) -> Bool {
  after == before or (after is none and before?.cabin == cabin)
}
