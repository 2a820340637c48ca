// Mending a spoiled wall from its spares: the work of SPARE.
part of stock

// Takes the leaves whose cuts are spoiled out of a wall's run, and moves the later ones up. It's an
// amendment of that wall, so the new run has to keep to its skips and be clear.
pub fn Stock.use_spares(edit self, name: Name, wall: Name) {
  // A wall with nothing spoiled is left alone. Any other is accepted just when it isn't cut, and
  // its remaining leaves would do.
  claim if (old self).is_valid()
      and (old @cabins).row(name) is some(was)
      and was.find_wall(wall) returns at {
    spec run = was.runs[at]
    spec kept = (old self).unspoiled_leaves(run)
    if kept.size == run.numbers.size {
      succeeds and identical(self, old self)
    } else {
      succeeds == (not was.is_wall_cut(run) and (old self).could_cover(run, kept))
    }
  }

  // The wall loses just its spoiled leaves. No other wall or cabin changes, and no mark.
  claim if succeeds {
    (old @cabins).row(name) is some(was)
      and was.find_wall(wall) returns at
      and @cabins.row(name) is some(cabin)
      and cabin.runs.size == was.runs.size
      and every i, run in was.runs { i == at or cabin.runs[i] == run }
      and is_shortened(was.runs[at], cabin.runs[at], (old self).unspoiled_leaves(was.runs[at]))
      and cabin.cut_walls == was.cut_walls
      and @cabins.differs_only_at(old @cabins, name)
      and if (old self).is_valid() {
        @frees_just_dropped_leaves(old self, name, was.runs[at], cabin.runs[at])
      }
  }

  claim if succeeds { is_amendment(old self, self, name) }
  claim @keeps_other_cabins_leaves(old self, name) and @has_same_wood(old self)

  cabin = @cabin(name)
  at = cabin.find_wall(wall)
  run = cabin.runs[at]
  kept = @leaves_to_keep(run)
  if kept.size == run.numbers.size { return }

  spares = kept.size - run.wall.panels.size
  if spares < 0 { fail Rejection(:sequence, "wall {wall} has too few spares") }
  @check_wall_not_cut(name, wall)
  mended = Run(Wall { ..run.wall, spares }, LeafList { log: run.log, numbers: kept }, run.position)
  @replace_run(name, cabin, at, mended)
}

fn Stock.leaves_to_keep(self, run: Run) -> List<LeafNumber> {
  claim result == @unspoiled_leaves(run)
  claim every number: LeafNumber {
    result.has(number) == (run.numbers.has(number) and not @has_spoiled_cut((run.log, number)))
  }

  claim every i in 1..result.size { result[i - 1] < result[i] }
  claim if result.size == run.numbers.size { result == run.numbers }

  run.numbers.filter(number => not @is_spoiled((run.log, number)))
}

// Amends one of a cabin's walls, to a run that has fewer of the same leaves.
fn Stock.replace_run(edit self, name: Name, was: Cabin, at: Size, run: Run) {
  proved require @cabins.row(name) == was and at < was.runs.size
  proved require run.numbers.size < was.runs[at].numbers.size
  proved require every key: LeafKey { not run.takes(key) or was.runs[at].takes(key) }

  claim if (old self).is_valid() {
    succeeds == (not was.is_wall_cut(was.runs[at]) and (old self).has_room_for(run))
  }

  claim if succeeds {
    @cabins.row(name) is some(cabin)
      and cabin.runs == was.runs.with_item_at(at, run)
      and cabin.cut_walls == was.cut_walls
      and @cabins.differs_only_at(old @cabins, name)
      and if (old self).is_valid() {
        @frees_just_dropped_leaves(old self, name, was.runs[at], run)
      }
  }

  claim if succeeds { is_amendment(old self, self, name) }

  var runs = copy was.runs
  runs[at] = run
  proof if @is_valid() { just_one_wall_changes(was.runs, at, run, runs) }

  // allow(slow-guard): a cabin has at most 64 walls
  @amend(name, was.runs, runs)
}

// ## What the claims say of spares

spec fn Stock.has_spoiled_cut(self, key: LeafKey) -> Bool {
  @leaves.row(key) is some(leaf) and any flaw in leaf.flaws { is_in_promised_cut(leaf, flaw) }
}

spec fn Stock.unspoiled_leaves(self, run: Run) -> [LeafNumber] {
  run.numbers.filter(number => not @has_spoiled_cut((run.log, number)))
}

// Whether those leaves are enough for the run's panels, are within its skips, and are clear for the
// cuts of their new places.
spec fn Stock.could_cover(self, run: Run, kept: [LeafNumber]) -> Bool {
  run.wall.panels.size <= kept.size <= run.numbers.size
    and kept[kept.size - 1] - kept[0] < kept.size + run.wall.skips
    and if Wall { ..run.wall, spares: kept.size - run.wall.panels.size }.cuts_at(
      run.position
    ) returns cuts {
      every i, number in kept {
        @leaves.row((run.log, number)) is some(leaf) and has_room(leaf, cuts[i])
      }
    }
}

// Whether the run has just the leaves that were kept, and one spare fewer for each of the others.
// All else is as it was.
spec fn is_shortened(was: Run, run: Run, kept: [LeafNumber]) -> Bool {
  run.numbers == kept
    and run.wall.spares == was.wall.spares - (was.numbers.size - kept.size)
    and Wall { ..run.wall, spares: was.wall.spares } == was.wall
    and run.log == was.log
    and run.position == was.position
}

// Whether the leaves that the run has lost are free, its others are still the cabin's and aren't
// spoiled, and no other leaf is touched.
spec fn Stock.frees_just_dropped_leaves(
  self,
  before: Stock,
  name: Name,
  was: Run,
  run: Run,
) -> Bool {
  every key: LeafKey {
    if not was.takes(key) {
      @leaves.row(key) == before.leaves.row(key)
    } else if not run.takes(key) {
      @is_free(key)
    } else {
      @promise(key)?.cabin == name and not @has_spoiled_cut(key)
    }
  }
}
