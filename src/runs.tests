import ./walls { Panel }

// Two panels and a spare, which may skip two leaves in all.
fn run_of(numbers: List<LeafNumber>) -> Run {
  panels = List.filled(2, Panel { length: 900, width: 200 })
  wall = Wall { name: "port", pattern: :slip, trim: 0, skips: 2, spares: 1, panels }
  Run(wall, LeafList { log: "t1", numbers }, Point { along: 0, across: 0 })
}

test "the limit on skipped leaves is for the whole run, spares included" {
  for numbers in [[4, 5, 6], [4, 7, 8], [4, 6, 8], [4, 5, 8]] {
    _ = run_of(numbers.map(n => LeafNumber(n)))
  }

  expect run_of([4, 6, 9]) fails Rejection { reason: :sequence, .. }
  expect run_of([4, 5, 9]) fails Rejection { reason: :sequence, .. }
}

test "a run has a leaf for each panel and spare, in order" {
  expect run_of([]) fails Rejection { reason: :sequence, .. }
  expect run_of([4, 5]) fails Rejection { reason: :sequence, .. }
  expect run_of([4, 5, 6, 7]) fails Rejection { reason: :sequence, .. }
  expect run_of([4, 4, 5]) fails Rejection { reason: :sequence, .. }
  expect run_of([6, 5, 4]) fails Rejection { reason: :sequence, .. }
}
