fn rect(length: Int, width: Int, along: Int, across: Int) -> Rect {
  Rect { along, across, length, width }
}

fn leaf_with(number: LeafNumber, flaws: [Rect], length: geometry.Extent = 100) -> Candidate {
  var leaf = Leaf(length, 50)
  for flaw in flaws { leaf.record_flaw(flaw) }

  Candidate { number, leaf }
}

const two_cuts: List<Rect> = List.filled(2, rect(60, 30, 0, 0))

test "the position has to clear the flaws of all the leaves at once" {
  window = [leaf_with(1, [rect(10, 50, 15, 0)]), leaf_with(2, [rect(100, 7, 0, 0)])]
  expect best_match(window, two_cuts) == Match {
    numbers: [1, 2],
    position: Point { along: 25, across: 7 },
    cost: Cost { area: 10_000, skipped: 0 },
  }
}

test "leaves that are each usable may have no position in common" {
  window = [leaf_with(1, [rect(1, 1, 20, 25)]), leaf_with(2, [rect(1, 1, 80, 25)])]
  expect best_match(window, two_cuts) is none

  // A millimeter further apart, the cuts just fit between the flaws.
  apart = [window[0], leaf_with(2, [rect(1, 1, 81, 25)])]
  expect best_match(apart, two_cuts)?.position == Point { along: 21, across: 0 }
}

test "a leaf is skipped if that saves wood, even at another position, but not for nothing" {
  smaller = leaf_with(3, [rect(5, 50, 0, 0)], length: 90)
  expect best_match([leaf_with(1, []), leaf_with(2, []), smaller], two_cuts) == Match {
    numbers: [1, 3],
    position: Point { along: 5, across: 0 },
    cost: Cost { area: 9_500, skipped: 1 },
  }

  flawed = leaf_with(2, [rect(5, 50, 0, 0)])
  expect best_match([leaf_with(1, []), flawed, leaf_with(3, [])], two_cuts) == Match {
    numbers: [1, 2],
    position: Point { along: 5, across: 0 },
    cost: Cost { area: 10_000, skipped: 0 },
  }
}

test "the longest run can skip as many leaves as any wall may" {
  window =
    List.filled_by(48, i => leaf_with(i + 1, if i % 6 == 4 { [rect(1, 1, 50, 25)] } else { [] }))
  found = best_match(window, List.filled(40, rect(60, 30, 0, 0)))
  expect found?.numbers == window.filter(it => it.leaf.flaws.is_empty()).map(it => it.number)
}

test "a match that only equals the cost to beat isn't returned" {
  window = [leaf_with(1, []), leaf_with(3, [])]
  expect best_match(window, two_cuts, Cost { area: 10_000, skipped: 1 }) is none
  expect best_match(window, two_cuts, Cost { area: 10_000, skipped: 2 }) is not none
  expect best_match(window, two_cuts, Cost { area: 10_001, skipped: 0 }) is not none
}
