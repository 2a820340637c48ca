fn spot(along: Int, across: Int) -> Rect { Rect { along, across, length: 1, width: 1 } }
fn square(along: Int, across: Int) -> Rect { Rect { along, across, length: 10, width: 10 } }

test "a flaw may reach the leaf's edge, but not pass it" {
  var leaf = Leaf(100, 20)
  leaf.record_flaw(spot(99, 19))
  expect leaf.record_flaw(spot(100, 19)) fails :outside
  expect leaf.record_flaw(spot(99, 20)) fails :outside
  expect leaf.flaws == [spot(99, 19)]
}

test "a leaf holds 64 flaws, and a repeated one counts once" {
  var leaf = Leaf(100, 20)
  for along in 0..64 { leaf.record_flaw(spot(along, 0)) }

  leaf.record_flaw(spot(0, 0))
  expect leaf.record_flaw(spot(64, 0)) fails :too_many_flaws
  expect leaf.flaws.size == 64
}

test "a cut may share an edge with a flaw or the leaf, but not cross it by a millimeter" {
  var leaf = Leaf(30, 30)
  leaf.record_flaw(Rect { along: 10, across: 10, length: 10, width: 10 })
  for (along, across) in [(0, 10), (20, 10), (10, 0), (10, 20), (0, 0), (20, 20)] {
    leaf.check_available(square(along, across))
  }

  for (along, across) in [(1, 10), (19, 10), (10, 1), (10, 19), (1, 1), (10, 10)] {
    expect leaf.check_available(square(along, across)) fails :flawed
  }

  for (along, across) in [(-1, 0), (0, -1), (21, 0), (0, 21)] {
    expect leaf.check_available(square(along, across)) fails :outside
  }

  expect leaf.check_available(leaf.outline()) fails :flawed
}
