// Finds the best run that starts at one leaf: which leaves to take, and where to cut them.
//
// At a fixed position, one pass over the leaves finds the best ones to take. Only a few positions
// are tried. Moving on from one can't help until a cut gets past a flaw that blocked it, so the
// sweep jumps straight to there, first across the grain and then along it.
import ./geometry { Point, Rect }
import ./leaves { Leaf }
import ./names { LeafNumber }
import ./walls { max_panels, max_skips, max_spares }

pub data Candidate { number: LeafNumber, leaf: Leaf }

// `area` is the total of the whole leaves, in square millimeters.
pub data Match { numbers: List<LeafNumber>, position: Point, area: Int }

// Some of a window's leaves, with a bit for each.
data Selection { taken: u64 = 0, area: Int = 0 }

claim max_panels + max_spares + max_skips <= 64

// How far the position has to move on each axis before any blocked cut gets past its flaw.
data Jump { along: Int? = none, across: Int? = none }

// Returns the match with the least area, then the fewest skips, and then the position that's
// nearest the butt and the edge. `cuts` are the wall's cuts at the origin. `window` is the free
// leaves that the run may reach, in sequence, and the run has to take the first.
pub fn best_match(window: [Candidate], cuts: [Rect]) -> Match? {
  require 1 <= cuts.size <= window.size <= cuts.size + max_skips

  var best: (Selection, Point)? = none, position = Point { along: 0, across: 0 }, jump = Jump {}
  loop {
    if best_at(window, cuts, position, edit jump) is some(found) {
      if best is not some((earlier, _)) or found.is_better_than(earlier) {
        best = (found, position)
      }
    }

    if jump.across.take() is some(step) {
      position.across += step
    } else if jump.along.take() is some(step) {
      position = Point { along: position.along + step, across: 0 }
    } else {
      break
    }
  }

  (selection, best_position) = try best
  Match { numbers: selection.numbers(window), position: best_position, area: selection.area }
}

// Returns the best leaves to take at one position, and shortens `jump` for the flaws that it meets.
fn best_at(window: [Candidate], cuts: [Rect], position: Point, edit jump: Jump) -> Selection? {
  // ways[n] is the best way to place the cuts so far that passes over exactly n of the window.
  var ways: [Selection?; max_skips + 1] = [none; max_skips + 1]
  ways[0] = Selection {}

  for at, cut_at_origin in cuts {
    cut = cut_at_origin.moved_by(position)
    most_passed = if at == 0 { 0 } else { window.size - cuts.size }
    var so_far: Selection? = none
    for passed in 0..=most_passed {
      so_far = better(so_far, ways[passed])
      earlier = so_far else continue
      leaf = window[at + passed].leaf
      ways[passed] = if can_cut(leaf, cut, edit jump) {
        earlier.with_leaf(at + passed, leaf)
      } else {
        none
      }
    }

    if so_far is none { return none }
  }

  var best: Selection? = none
  for way in ways { best = better(best, way) }

  best
}

fn can_cut(leaf: Leaf, cut: Rect, edit jump: Jump) -> Bool {
  // Moving on can't bring a cut back over the leaf's edge, so that needs no jump.
  if not leaf.outline().contains(cut) { return false }
  flaw = leaf.flaws.first_where(flaw => flaw.overlaps(cut)) else return true
  jump.along = shorter(jump.along, flaw.along_end() - cut.along)
  jump.across = shorter(jump.across, flaw.across_end() - cut.across)
  false
}

fn shorter(step: Int?, other: Int) -> Int { min(step else other, other) }

// ## Selections

fn Selection.with_leaf(self, at: Int, leaf: Leaf) -> Selection {
  Selection { taken: @taken | (u64(1) << at), area: @area + leaf.area() }
}

// Of two selections with the same area, the one that ends sooner skips fewer leaves.
fn Selection.is_better_than(self, other: Selection) -> Bool {
  @area < other.area
    or (@area == other.area and @taken.leading_zeros() > other.taken.leading_zeros())
}

fn better(first: Selection?, second: Selection?) -> Selection? {
  challenger = second else return first
  if first is some(holder) and not challenger.is_better_than(holder) { holder } else { challenger }
}

fn Selection.numbers(self, window: [Candidate]) -> List<LeafNumber> {
  var numbers = List<LeafNumber>()
  for at, candidate in window {
    if (@taken >> at) & 1 == 1 { numbers.push(candidate.number) }
  }

  numbers
}
