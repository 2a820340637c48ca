// Finds the best run that starts at one leaf: which leaves to take, and where to cut them.
//
// At a fixed position, one pass over the leaves finds the best ones to take. Only a few positions
// are tried. Moving on from one can't help until a cut gets past a flaw that blocked it, so the
// sweep jumps straight to there, first across the grain and then along it.
import ./geometry { Point, Rect }
import ./leaves { Leaf }
import ./names { LeafNumber }
import ./walls { max_panels, max_skips, max_spares }

pub data Candidate { number: LeafNumber, leaf: Leaf }

// What matches are ranked by. `area` is the total of the whole leaves, in square millimeters.
pub data Cost { area: Int, skipped: Int }

pub Cost is Ordered

pub data Match { numbers: List<LeafNumber>, position: Point, cost: Cost }

// Some of a window's leaves, with a bit for each.
data Selection { taken: u64 = 0, area: Int = 0 }

claim max_panels + max_spares + max_skips <= 64

// How far the position has to move on each axis before any blocked cut gets past its flaw.
data Jump { along: Int? = none, across: Int? = none }

// Returns the match that costs least, at the position nearest the butt and then the edge, if it
// costs less than `to_beat`. `cuts` are the wall's cuts at the origin. `window` is the free leaves
// that the run may reach, in sequence, and the run has to take the first.
pub fn best_match(window: [Candidate], cuts: [Rect], to_beat: Cost? = none) -> Match? {
  require 1 <= cuts.size <= window.size <= cuts.size + max_skips

  // No position can do better than these leaves would without their flaws.
  flawless = try best_selection(window, cuts, (leaf, cut) => leaf.outline().contains(cut))
  least = flawless.cost(window)

  var best: Match? = none, limit = to_beat, position = Point { along: 0, across: 0 }, jump = Jump {}
  while is_under(least, limit) {
    found =
      best_selection(window, cuts, (leaf, cut) => can_cut(leaf, cut.moved_by(position), edit jump))
    if found is some(selection) and is_under(selection.cost(window), limit) {
      limit = selection.cost(window)
      best = Match { numbers: selection.numbers(window), position, cost: selection.cost(window) }
    }

    position = jump.next_position(position) else break
  }

  best
}

fn is_under(cost: Cost, limit: Cost?) -> Bool { limit is not some(most) or cost < most }

// Returns the best leaves to take, given which cuts each leaf is good for.
fn best_selection(
  window: [Candidate],
  cuts: [Rect],
  is_usable: fn(Leaf, Rect) -> Bool,
) -> Selection? {
  // ways[n] is the best way to place the cuts so far that passes over exactly n of the window.
  var ways: [Selection?; max_skips + 1] = [none; max_skips + 1]
  ways[0] = Selection {}

  for at, cut in cuts {
    most_passed = if at == 0 { 0 } else { window.size - cuts.size }
    var so_far: Selection? = none
    for passed in 0..=most_passed {
      so_far = better(so_far, ways[passed])
      earlier = so_far else continue
      leaf = window[at + passed].leaf
      ways[passed] = if is_usable(leaf, cut) { earlier.with_leaf(at + passed, leaf) } else { none }
    }

    if so_far is none { return none }
  }

  var best: Selection? = none
  for way in ways { best = better(best, way) }

  best
}

// ## Jumps

// Returns whether the cut is clear. If a flaw is in its way, `jump` won't go further than past
// that.
fn can_cut(leaf: Leaf, cut: Rect, edit jump: Jump) -> Bool {
  // Moving on can't bring a cut back over the leaf's edge, so that needs no jump.
  if not leaf.outline().contains(cut) { return false }
  flaw = leaf.flaws.first_where(flaw => flaw.overlaps(cut)) else return true
  jump.along = shorter(jump.along, flaw.along_end() - cut.along)
  jump.across = shorter(jump.across, flaw.across_end() - cut.across)
  false
}

fn shorter(step: Int?, other: Int) -> Int { min(step else other, other) }

// Returns none when nothing is left to get past. The step along the grain is the shortest from all
// of the positions across it, so it's kept until they've been tried.
fn Jump.next_position(edit self, position: Point) -> Point? {
  if @across.take() is some(step) { return Point { ..position, across: position.across + step } }
  Point { along: position.along + (try @along.take()), across: 0 }
}

// ## Selections

fn Selection.with_leaf(self, at: Int, leaf: Leaf) -> Selection {
  Selection { taken: @taken | (u64(1) << at), area: @area + leaf.area() }
}

// Of two selections with the same area, the one that ends sooner skips fewer leaves.
fn Selection.is_better_than(self, other: Selection) -> Bool {
  @area < other.area
    or (@area == other.area and @taken.leading_zeros() > other.taken.leading_zeros())
}

fn better(first: Selection?, second: Selection?) -> Selection? {
  challenger = second else return first
  if first is some(holder) and not challenger.is_better_than(holder) { holder } else { challenger }
}

fn Selection.cost(self, window: [Candidate]) -> Cost {
  last = window[63 - @taken.leading_zeros()]
  Cost { area: @area, skipped: last.number - window[0].number + 1 - @taken.count_ones() }
}

fn Selection.numbers(self, window: [Candidate]) -> List<LeafNumber> {
  var numbers = List<LeafNumber>()
  for at, candidate in window {
    if (@taken >> at) & 1 == 1 { numbers.push(candidate.number) }
  }

  numbers
}
