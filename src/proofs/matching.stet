// Why the search misses no better run. Take any run that would do, and call its position the
// target. At a position that's short of the target on both axes, the pass over the leaves follows
// that run cut by cut, with a way that's no dearer. If it can't, a flaw is in the way. The run is
// clear of that flaw, so the jump past it stops at or before the target, on one axis or the other.
part of matching

// ## Jumps

spec fn is_within(position: Point, target: Point) -> Bool {
  position.along <= target.along and position.across <= target.across
}

spec fn Jump.goes_forward(self) -> Bool { (@along else 1) > 0 and (@across else 1) > 0 }

// Whether a trial could have turned `before` into this jump. It only ever shortens a step.
spec fn Jump.follows(self, before: Jump, trial: Trial) -> Bool {
  (trial.minds_flaws or self == before)
    and (if before.goes_forward() { @goes_forward() })
    and (if before.along is some(was) { @along is some(step) and step <= was })
    and (if before.across is some(was) { @across is some(step) and step <= was })
}

spec fn Jump.stops_by(self, position: Point, target: Point) -> Bool {
  (@along is some(step) and position.along + step <= target.along)
    or (@across is some(step) and position.across + step <= target.across)
}

// Whether the sweep has yet to pass the target, in this row or a later one.
spec fn is_ahead(target: Point, position: Point, jump: Jump) -> Bool {
  is_within(position, target)
    or (jump.along is some(step) and position.along + step <= target.along)
}

// ## Selections

spec fn taken_from(window: [Candidate], taken: u64) -> [Candidate] {
  if window.size == 0 { return [] }
  at = window.size - 1
  taken_from(window[..at], taken) + if has_bit(taken, at) { [window[at]] } else { [] }
}

spec fn has_bit(taken: u64, at: Int) -> Bool { 0 <= at < 64 and (taken >> at) & 1 == 1 }

// How much of the window it has got through.
spec fn Selection.reach(self) -> Int { 64 - @taken.leading_zeros() }

proof fn takes_nothing(window: [Candidate]) { claim taken_from(window, 0).size == 0 }

proof fn sets_one_bit(taken: u64, at: Int, other: Int) {
  require 64 - taken.leading_zeros() <= at < 64 and 0 <= other < 64
  claim has_bit(taken | (u64(1) << at), other) == (other == at or has_bit(taken, other))
  claim if other >= at { not has_bit(taken, other) }
}

proof fn takes_one_more(window: [Candidate], taken: u64, at: Int) {
  require 64 - taken.leading_zeros() <= at < 64 and window.size <= 64
  claim taken_from(window, taken | (u64(1) << at))
    == taken_from(window, taken) + if at < window.size { [window[at]] } else { [] }

  if window.size > 0 {
    takes_one_more(window[..window.size - 1], taken, at)
    sets_one_bit(taken, at, window.size - 1)
  }
}

proof fn counts_one_more(taken: u64, at: Int) {
  require 64 - taken.leading_zeros() <= at < 64
  claim (taken | (u64(1) << at)).leading_zeros() == 63 - at
  claim (taken | (u64(1) << at)).count_ones() == taken.count_ones() + 1
}

spec fn costs_at_most(ours: [Candidate], theirs: [Candidate]) -> Bool {
  area_of(ours) < area_of(theirs)
    or (area_of(ours) == area_of(theirs) and skipped_by(ours) <= skipped_by(theirs))
}

// ## Each way is real

// Whether the selection places the first `count` cuts.
spec fn is_way(
  window: [Candidate],
  cuts: [Rect],
  trial: Trial,
  way: Selection,
  count: Int,
) -> Bool {
  leaves = taken_from(window, way.taken)
  leaves.size == count <= cuts.size
    and way.taken.count_ones() == count
    and way.area == area_of(leaves)
    and is_drawn_from(window, leaves)
    and count <= way.reach() <= window.size
    and (count == 0 or leaves[count - 1] == window[way.reach() - 1])
    and (not trial.minds_flaws
      or every i in 0..count { fits_at(leaves[i].leaf, cuts[i], trial.position) })
}

spec fn are_ways(window: [Candidate], cuts: [Rect], trial: Trial, ways: Ways, count: Int) -> Bool {
  every passed in 0..max_skips + 1 {
    if ways[passed] is some(way) {
      is_way(window, cuts, trial, way, count)
        and way.reach() == count + passed
        and passed <= if count == 0 { 0 } else { window.size - cuts.size }
    }
  }
}

spec fn adds_leaf(way: Selection, earlier: Selection, at: Int, leaf: Leaf) -> Bool {
  0 <= at < 64
    and way.taken == earlier.taken | (u64(1) << at)
    and way.area == earlier.area + leaf.length * leaf.width
}

spec fn is_extension(
  next: Selection?,
  before: Ways,
  passed: Int,
  at: Int,
  leaf: Leaf,
  cut: Rect,
  trial: Trial,
) -> Bool {
  way = next else return true
  (not trial.minds_flaws or fits_at(leaf, cut, trial.position)) and any p in 0..max_skips + 1 {
    p <= passed and before[p] is some(earlier) and adds_leaf(way, earlier, at + passed, leaf)
  }
}

proof fn way_stays_real(
  window: [Candidate],
  cuts: [Rect],
  trial: Trial,
  earlier: Selection,
  way: Selection,
  at: Int,
  place: Int,
) {
  require is_searchable(window, cuts)
    and 0 <= at < cuts.size
    and is_way(window, cuts, trial, earlier, at)
  require earlier.reach() <= place < window.size and (at > 0 or place == 0)
  require adds_leaf(way, earlier, place, window[place].leaf)
  require not trial.minds_flaws or fits_at(window[place].leaf, cuts[at], trial.position)
  claim is_way(window, cuts, trial, way, at + 1) and way.reach() == place + 1

  takes_one_more(window, earlier.taken, place)
  counts_one_more(earlier.taken, place)
}

proof fn ways_stay_real(
  window: [Candidate],
  cuts: [Rect],
  trial: Trial,
  before: Ways,
  ways: Ways,
  at: Int,
) {
  spec most_passed = if at == 0 { 0 } else { window.size - cuts.size }

  require is_searchable(window, cuts)
    and 0 <= at < cuts.size
    and are_ways(window, cuts, trial, before, at)
  require every p in most_passed + 1..max_skips + 1 { ways[p] == before[p] }
  require every p in 0..most_passed + 1 {
    is_extension(ways[p], before, p, at, window[at + p].leaf, cuts[at], trial)
  }

  claim are_ways(window, cuts, trial, ways, at + 1)

  prove every passed in 0..most_passed + 1, p in 0..passed + 1 {
    if ways[passed] is some(way)
        and before[p] is some(earlier)
        and adds_leaf(way, earlier, at + passed, window[at + passed].leaf) {
      is_way(window, cuts, trial, way, at + 1) and way.reach() == at + passed + 1
    }
  } by {
    if ways[passed] is some(way) and before[p] is some(earlier) {
      way_stays_real(window, cuts, trial, earlier, way, at, at + passed)
    }
  }
}

// ## The ways keep up with any run

spec fn is_best_extension(
  next: Selection?,
  before: Ways,
  passed: Int,
  leaf: Leaf,
  cut: Rect,
  trial: Trial,
  jump: Jump,
) -> Bool {
  every target: Point {
    if is_within(trial.position, target)
        and fits_at(leaf, cut, target)
        and not jump.stops_by(trial.position, target) {
      every p in 0..max_skips + 1 {
        if p <= passed and before[p] is some(earlier) {
          next is some(way) and way.area <= earlier.area + leaf.length * leaf.width
        }
      }
    }
  }
}

// How many of the window a run passes over among its first `count` leaves.
spec fn passed_by(window: [Candidate], leaves: [Candidate], count: Int) -> Int {
  if 1 <= count <= leaves.size { (window.find(leaves[count - 1]) else 0) - (count - 1) } else { 0 }
}

spec fn keeps_up(window: [Candidate], ways: Ways, leaves: [Candidate], count: Int) -> Bool {
  passed = passed_by(window, leaves, count)
  0 <= count <= leaves.size
    and 0 <= passed <= max_skips
    and ways[passed] is some(way)
    and way.area <= area_of(leaves[..count])
}

proof fn places_are_in_order(
  window: [Candidate],
  cuts: [Rect],
  leaves: [Candidate],
  target: Point,
  at: Int,
) {
  require is_searchable(window, cuts)
    and is_run(window, cuts, leaves, target)
    and 0 <= at < cuts.size
  claim 0
    <= passed_by(window, leaves, at)
    <= passed_by(window, leaves, at + 1)
    <= window.size - cuts.size
  claim passed_by(window, leaves, 1) == 0
  claim window[at + passed_by(window, leaves, at + 1)] == leaves[at]

  prove every i in 0..leaves.size {
    passed_by(window, leaves, i) <= passed_by(window, leaves, i + 1)
  }

  prove every j in 0..leaves.size + 1 {
    every i in 0..j { passed_by(window, leaves, i) <= passed_by(window, leaves, j) }
  }

  prove passed_by(window, leaves, leaves.size) <= window.size - cuts.size
}
