// The middle panel is wider than the first, and the last stands on a berth.
fn uneven_wall(pattern: Pattern) -> Wall {
  panels: List<Panel> = [
    Panel { length: 1900, width: 200, rise: 50 },
    Panel { length: 1950, width: 260 },
    Panel { length: 1200, width: 100, rise: 650 },
  ]
  Wall { name: "port", pattern, trim: 10, skips: 0, spares: 1, panels }
}

test "a slip match starts every panel at the same place across the leaf" {
  expect uneven_wall(:slip).cuts_at(Point { along: 100, across: 5 }) == [
    Rect { along: 150, across: 5, length: 1920, width: 220 },
    Rect { along: 100, across: 5, length: 1970, width: 280 },
    Rect { along: 750, across: 5, length: 1220, width: 120 },
    Rect { along: 100, across: 5, length: 1970, width: 280 },
  ]
}

test "a book match shares the far edge at one joint, and the near edge at the next" {
  expect uneven_wall(:book).cuts_at(Point { along: 100, across: 5 }) == [
    Rect { along: 150, across: 65, length: 1920, width: 220 },
    Rect { along: 100, across: 5, length: 1970, width: 280 },
    Rect { along: 750, across: 5, length: 1220, width: 120 },
    Rect { along: 100, across: 5, length: 1970, width: 280 },
  ]
}

test "the cuts reach the position on both axes, and move with it" (
  wall: Wall,
  along: Distance,
  across: Distance,
) {
  position = Point { along, across }
  cuts = wall.cuts_at(position)
  expect cuts.map(cut => cut.along).min() == along
  expect cuts.map(cut => cut.across).min() == across
  expect cuts == wall.cuts_at(Point { along: 0, across: 0 }).map(cut => cut.moved_by(position))
}
