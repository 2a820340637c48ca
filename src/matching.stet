// Finds the best run that starts at one leaf: which leaves to take, and where to cut them.
//
// At a fixed position, one pass over the leaves finds the best ones to take. Only a few positions
// are tried. Moving on from one can't help until a cut gets past a flaw that blocked it, so the
// sweep jumps straight to there, first across the grain and then along it. The positions that are
// equally far along are a *row*.
//
// The largest cut is tried before the others, wherever it stands in the run, since it's blocked
// most and jumps furthest.
part proofs/matching

import ./geometry { Point, Rect }
import ./leaves { Leaf }
import ./names { LeafNumber }
import ./walls { max_panels, max_skips, max_spares }

pub data Candidate { number: LeafNumber, leaf: Leaf }

// What matches are ranked by. `area` is the total of the whole leaves, in square millimeters.
pub data Cost { area: Int, skipped: Int }

pub Cost is Ordered

pub data Match { numbers: List<LeafNumber>, position: Point, cost: Cost }

// Some of a window's leaves, with a bit for each.
data Selection { taken: u64 = 0, area: Int = 0 }

claim max_panels + max_spares + max_skips <= 64

// The sweep starts at the origin and never goes behind it, so no cut passes a leaf's near edges.
type Position = Point where it.along >= 0 and it.across >= 0

// Where the cuts are tried, and whether flaws count.
data Trial { position: Position, minds_flaws: Bool }

// ways[n] is the best way to place the cuts so far that passes over exactly n of the window.
type Ways = [Selection?; max_skips + 1]

// How far the position has to move on each axis before any blocked cut gets past its flaw.
data Jump { along: Int? = none, across: Int? = none }

type Fit = clear | blocked

// Returns the match that costs least, at the position nearest the butt and then the edge, if it
// costs less than `to_beat`. `cuts` are the wall's cuts at the origin. `window` is the free leaves
// that the run may reach, in sequence, and the run has to take the first.
pub fn best_match(window: [Candidate], cuts: [Rect], to_beat: Cost? = none) -> Match? {
  require 1 <= cuts.size <= window.size <= cuts.size + max_skips
  proved require is_searchable(window, cuts)

  // What it finds is a real run, at its real cost.
  claim if result is some(found) {
    is_real(window, cuts, found) and is_under(found.cost, to_beat)
  }

  // It misses no better one.
  claim every leaves: List<Candidate>, position: Point {
    if is_run(window, cuts, leaves, position) { is_settled(result, to_beat, leaves, position) }
  }

  // No position can do better than these leaves would without their flaws.
  var position: Position = Point { along: 0, across: 0 }, jump = Jump {}
  flawless = try best_selection(window, cuts, Trial { position, minds_flaws: false }, edit jump)
  least = flawless.cost(window)

  largest_at = cuts.find_max_by(cut => cut.length * cut.width) else panic("a wall has a cut")
  var best: Match? = none, limit = to_beat
  while is_under(least, limit) {
    invariant jump.goes_forward()
    invariant limit == (best?.cost else to_beat)
    invariant if best is some(found) {
      is_real(window, cuts, found)
        and is_under(found.cost, to_beat)
        and is_no_later(found.position, position)
    }

    invariant every leaves: List<Candidate>, target: Point {
      if is_run(window, cuts, leaves, target) {
        is_settled(best, to_beat, leaves, target) or is_ahead(target, position, jump)
      }
    }

    if try_cut_alone(window, cuts, largest_at, position, edit jump) is :clear
        and best_selection(window, cuts, Trial { position, minds_flaws: true }, edit jump)
          is some(selection)
        and is_under(selection.cost(window), limit) {
      limit = selection.cost(window)
      best = Match { numbers: selection.numbers(window), position, cost: selection.cost(window) }
    }

    position = jump.next_position(position) else break
  }

  best
}

fn is_under(cost: Cost, limit: Cost?) -> Bool { limit is not some(most) or cost < most }

// Returns the best leaves to take at one position. Each flaw that it meets may shorten `jump`.
fn best_selection(window: [Candidate], cuts: [Rect], trial: Trial, edit jump: Jump) -> Selection? {
  proved require is_searchable(window, cuts)
  claim jump.follows(old jump, trial)
  claim if result is some(best) { is_way(window, cuts, trial, best, cuts.size) }

  // A run that lies further on is either matched here, or won't be jumped over.
  claim every leaves: List<Candidate>, target: Point {
    if is_run(window, cuts, leaves, target) and is_within(trial.position, target) {
      jump.stops_by(trial.position, target)
        or (result is some(best) and costs_at_most(taken_from(window, best.taken), leaves))
    }
  }

  var ways: Ways = [none; max_skips + 1]
  ways[0] = Selection {}
  proof takes_nothing(window)
  for at, cut in cuts {
    invariant jump.follows(old jump, trial)
    invariant are_ways(window, cuts, trial, ways, at)
    invariant every leaves: List<Candidate>, target: Point {
      if is_run(window, cuts, leaves, target) and is_within(trial.position, target) {
        jump.stops_by(trial.position, target) or keeps_up(window, ways, leaves, at)
      }
    }

    spec before = ways
    place_cut(edit ways, window, at, most_passed_before(window, cuts, at), cut, trial, edit jump)
    proof ways_stay_real(window, cuts, trial, before, ways, at)
    prove every leaves: List<Candidate>, target: Point {
      if is_run(window, cuts, leaves, target) and is_within(trial.position, target) {
        jump.stops_by(trial.position, target) or keeps_up(window, ways, leaves, at + 1)
      }
    } by {
      places_are_in_order(window, cuts, leaves, target, at)
    }

    if ways.all(way => way is none) { return none }
  }

  var best: Selection? = none
  for passed, way in ways {
    invariant best is none or any p in 0..passed { ways[p] == best }
    invariant every p in 0..passed {
      if ways[p] is some(other) { best is some(it) and not other.is_better_than(it) }
    }

    best = better(best, way)
  }

  prove every leaves: List<Candidate>, target: Point {
    if is_run(window, cuts, leaves, target) and keeps_up(window, ways, leaves, cuts.size) {
      best is some(it) and costs_at_most(taken_from(window, it.taken), leaves)
    }
  } by {
    places_are_in_order(window, cuts, leaves, target, cuts.size - 1)
  }

  best
}

// How many of the window a run may pass over before the cut that's `at` in it.
fn most_passed_before(window: [Candidate], cuts: [Rect], at: Size) -> Int {
  if at == 0 { 0 } else { window.size - cuts.size }
}

// Extends the ways by the cut that's `at` in the run.
fn place_cut(
  edit ways: Ways,
  window: [Candidate],
  at: Size,
  most_passed: Size,
  cut: Rect,
  trial: Trial,
  edit jump: Jump,
) {
  proved require most_passed <= max_skips and at + most_passed < window.size <= 64
  proved require is_on_or_past_origin(cut)
  claim jump.follows(old jump, trial)
  claim every p in most_passed + 1..max_skips + 1 { ways[p] == (old ways)[p] }
  claim every p in 0..most_passed + 1 {
    is_extension(ways[p], old ways, p, at, window[at + p].leaf, cut, trial)
  }

  claim every p in 0..most_passed + 1 {
    is_best_extension(ways[p], old ways, p, window[at + p].leaf, cut, trial, jump)
  }

  var so_far: Selection? = none
  for passed in 0..most_passed + 1 {
    invariant so_far is none or any p in 0..passed { (old ways)[p] == so_far }
    invariant every p in 0..passed {
      if (old ways)[p] is some(other) { so_far is some(it) and it.area <= other.area }
    }

    so_far = better(so_far, ways[passed])
    earlier = so_far else continue
    leaf = window[at + passed].leaf
    ways[passed] = if try_cut(leaf, cut, trial, edit jump) is :clear {
      earlier.with_leaf(at + passed, leaf)
    } else {
      none
    }
  }
}

// ## Jumps

// Tries just the cut that's `at` in the run, on each leaf that could take it. If it's blocked on
// them all, this shortens `jump` so that it doesn't pass the next place where one of them is clear.
fn try_cut_alone(
  window: [Candidate],
  cuts: [Rect],
  at: Size,
  position: Position,
  edit jump: Jump,
) -> Fit {
  proved require is_searchable(window, cuts) and at < cuts.size
  claim jump.follows(old jump, Trial { position, minds_flaws: true })
  claim every leaves: List<Candidate>, target: Point {
    if is_run(window, cuts, leaves, target) and is_within(position, target) {
      result is :clear or jump.stops_by(position, target)
    }
  } by {
    places_are_in_order(window, cuts, leaves, target, at)
  }

  takers = window[at..at + most_passed_before(window, cuts, at) + 1]
  cut = cuts[at].moved_by(position)
  if takers.any(taker => taker.leaf.is_clear(cut)) { return :clear }
  for taker in takers { stop_at_room(taker.leaf, cuts[at], position, edit jump) }

  :blocked
}

// Sweeps one leaf for a cut that's blocked on it, so that `jump` won't go further than where that's
// next clear. A leaf with no more room for the cut needs no jump.
fn stop_at_room(leaf: Leaf, cut: Rect, position: Position, edit jump: Jump) {
  proved require is_on_or_past_origin(cut) and not fits_at(leaf, cut, position)
  claim jump.follows(old jump, Trial { position, minds_flaws: true })
  claim every target: Point {
    if is_within(position, target) and fits_at(leaf, cut, target) {
      jump.stops_by(position, target)
    }
  }

  var room = position, onward = Jump {}
  while try_cut(leaf, cut, Trial { position: room, minds_flaws: true }, edit onward) is :blocked {
    invariant is_no_later(position, room) and onward.goes_forward()
    invariant every target: Point {
      if is_within(position, target) and fits_at(leaf, cut, target) {
        is_ahead(target, room, onward)
      }
    }

    room = onward.next_position(room) else return
  }

  if room.along > position.along {
    // The rest of this row is blocked, and so is every row before the room's.
    jump.along = shorter(jump.along, room.along - position.along)
  } else {
    jump.across = shorter(jump.across, room.across - position.across)

    // The room is in this row, so the later rows haven't been swept. The part of this one that was
    // blocked may be clear in them, from where the cut first gets past one of those flaws.
    if onward.along is some(step) { jump.along = shorter(jump.along, step) }
  }
}

// Tries the cut on one leaf. If a flaw blocks it, this shortens `jump` to at most the steps that
// get past that flaw.
fn try_cut(leaf: Leaf, at_origin: Rect, trial: Trial, edit jump: Jump) -> Fit {
  proved require is_on_or_past_origin(at_origin)
  claim jump.follows(old jump, trial)
  claim if result is :clear and trial.minds_flaws { fits_at(leaf, at_origin, trial.position) }
  claim every target: Point {
    if is_within(trial.position, target) and fits_at(leaf, at_origin, target) {
      result is :clear or jump.stops_by(trial.position, target)
    }
  }

  // Moving on can't bring a cut back over the leaf's edge, so that needs no jump.
  cut = at_origin.moved_by(trial.position)
  if not leaf.outline().contains(cut) { return :blocked }
  if not trial.minds_flaws { return :clear }
  flaw = leaf.flaws.first_where(flaw => flaw.overlaps(cut)) else return :clear
  jump.along = shorter(jump.along, flaw.along_end() - cut.along)
  jump.across = shorter(jump.across, flaw.across_end() - cut.across)
  :blocked
}

fn shorter(step: Int?, other: Int) -> Int { min(step else other, other) }

// Returns none when nothing is left to get past. The step along the grain is the shortest from all
// of the positions across it, so it's kept until they've been tried.
fn Jump.next_position(edit self, position: Position) -> Position? {
  proved require @goes_forward()

  if @across.take() is some(step) { return Point { ..position, across: position.across + step } }
  Point { along: position.along + (try @along.take()), across: 0 }
}

// ## Selections

fn Selection.with_leaf(self, at: Int, leaf: Leaf) -> Selection {
  Selection { taken: @taken | (u64(1) << at), area: @area + leaf.area() }
}

// Of two selections with the same area, the one that ends sooner skips fewer leaves.
fn Selection.is_better_than(self, other: Selection) -> Bool {
  @area < other.area
    or (@area == other.area and @taken.leading_zeros() > other.taken.leading_zeros())
}

fn better(first: Selection?, second: Selection?) -> Selection? {
  challenger = second else return first
  if first is some(holder) and not challenger.is_better_than(holder) { holder } else { challenger }
}

fn Selection.cost(self, window: [Candidate]) -> Cost {
  last = window[63 - @taken.leading_zeros()]
  Cost { area: @area, skipped: last.number - window[0].number + 1 - @taken.count_ones() }
}

fn Selection.numbers(self, window: [Candidate]) -> List<LeafNumber> {
  claim result == taken_from(window, @taken).map(candidate => candidate.number)

  var numbers = List<LeafNumber>()
  for at, candidate in window {
    if (@taken >> at) & 1 == 1 { numbers.push(candidate.number) }
  }

  numbers
}

// ## What a joiner expects of a match

pub spec fn is_searchable(window: [Candidate], cuts: [Rect]) -> Bool {
  1 <= cuts.size <= max_panels + max_spares
    and cuts.size <= window.size <= cuts.size + max_skips
    and is_in_sequence(window)
    and every cut in cuts { is_on_or_past_origin(cut) }
}

spec fn is_on_or_past_origin(cut: Rect) -> Bool { cut.along >= 0 and cut.across >= 0 }

pub spec fn is_in_sequence(leaves: [Candidate]) -> Bool {
  every j in 0..leaves.size {
    every i in 0..j { leaves[i].number < leaves[j].number }
  }
}

// Whether the cut, once it's moved from the origin to that position, lies within the leaf and to
// one side of each flaw.
pub spec fn fits_at(leaf: Leaf, cut: Rect, position: Point) -> Bool {
  along = position.along + cut.along
  across = position.across + cut.across
  0 <= along <= leaf.length - cut.length
    and 0 <= across <= leaf.width - cut.width
    and every flaw in leaf.flaws {
      along + cut.length <= flaw.along
        or flaw.along + flaw.length <= along
        or across + cut.width <= flaw.across
        or flaw.across + flaw.width <= across
    }
}

// Whether these leaves would do for the cuts, at that position.
pub spec fn is_run(
  window: [Candidate],
  cuts: [Rect],
  leaves: [Candidate],
  position: Point,
) -> Bool {
  leaves.size == cuts.size
    and is_drawn_from(window, leaves)
    and position.along >= 0
    and position.across >= 0
    and every i in 0..leaves.size { fits_at(leaves[i].leaf, cuts[i], position) }
}

pub spec fn is_drawn_from(window: [Candidate], leaves: [Candidate]) -> Bool {
  is_in_sequence(leaves)
    and every leaf in leaves { window.has(leaf) }
    and (leaves.size == 0 or leaves.first() == window.first())
}

pub spec fn area_of(leaves: [Candidate]) -> Int { leaves.sum(it => it.leaf.length * it.leaf.width) }

pub spec fn skipped_by(leaves: [Candidate]) -> Int {
  if leaves.size == 0 {
    0
  } else {
    leaves[leaves.size - 1].number - leaves[0].number + 1 - leaves.size
  }
}

pub spec fn is_real(window: [Candidate], cuts: [Rect], found: Match) -> Bool {
  any leaves: List<Candidate> {
    is_run(window, cuts, leaves, found.position) and describes(found, leaves)
  }
}

pub spec fn describes(found: Match, leaves: [Candidate]) -> Bool {
  found.numbers == leaves.map(it => it.number)
    and found.cost.area == area_of(leaves)
    and found.cost.skipped == skipped_by(leaves)
}

pub spec fn is_at_most(cost: Cost, leaves: [Candidate]) -> Bool {
  cost.area < area_of(leaves)
    or (cost.area == area_of(leaves) and cost.skipped <= skipped_by(leaves))
}

// Whether a run can be left out: the best one costs less, or as much and is cut no later. If
// there's none, the run mustn't beat the limit.
pub spec fn is_settled(best: Match?, to_beat: Cost?, leaves: [Candidate], position: Point) -> Bool {
  found = best else return to_beat is some(limit) and is_at_most(limit, leaves)
  is_tie = found.cost.area == area_of(leaves) and found.cost.skipped == skipped_by(leaves)
  is_at_most(found.cost, leaves) and (not is_tie or is_no_later(found.position, position))
}

pub spec fn is_no_later(a: Point, b: Point) -> Bool {
  a.along < b.along or (a.along == b.along and a.across <= b.across)
}
