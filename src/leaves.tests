fn spot(along: Int, across: Int) -> Rect { Rect { along, across, length: 1, width: 1 } }

test "a flaw may reach the leaf's edge, but not pass it" {
  var leaf = Leaf(100, 20)
  leaf.record_flaw(spot(99, 19))
  expect leaf.record_flaw(spot(100, 19)) fails :outside
  expect leaf.record_flaw(spot(99, 20)) fails :outside
  expect leaf.flaws == [spot(99, 19)]
}

test "a leaf holds 64 flaws, and a repeated one counts once" {
  var leaf = Leaf(100, 20)
  for along in 0..64 { leaf.record_flaw(spot(along, 0)) }

  leaf.record_flaw(spot(0, 0))
  expect leaf.record_flaw(spot(64, 0)) fails :too_many_flaws
  expect leaf.flaws.size == 64
}
