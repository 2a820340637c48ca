// Places on a leaf, in whole millimeters. `along` follows the grain from the log's butt end, and
// `across` is measured from its reference edge, with the leaf lying as it was sliced. So one place
// has nearly the same figure on neighboring leaves.

pub const max_millimeters = 20_000

pub type Distance = Int where 0 <= it <= max_millimeters
pub type Extent = Int where 1 <= it <= max_millimeters

pub data Point { along: Int, across: Int }

// `along` and `across` give the corner that's nearest the origin.
pub data Rect { along: Int, across: Int, length: Int, width: Int } where length > 0 and width > 0

pub fn Rect.along_end(self) -> Int { @along + @length }
pub fn Rect.across_end(self) -> Int { @across + @width }

pub fn Rect.moved_by(self, step: Point) -> Rect {
  Rect { ..self, along: @along + step.along, across: @across + step.across }
}

// Two rectangles that only share an edge don't overlap.
pub fn Rect.overlaps(self, other: Rect) -> Bool {
  @along < other.along_end()
    and other.along < @along_end()
    and @across < other.across_end()
    and other.across < @across_end()
}

pub fn Rect.contains(self, other: Rect) -> Bool {
  @along <= other.along
    and other.along_end() <= @along_end()
    and @across <= other.across
    and other.across_end() <= @across_end()
}

// Returns the smallest rectangle that contains them all.
pub fn bounds(rects: [Rect]) -> Rect {
  require not rects.is_empty()
  claim every rect in rects { encloses(result, rect) }
  claim is_tight(result, rects)

  var all = rects[0]
  for rect in rects {
    along = min(all.along, rect.along)
    across = min(all.across, rect.across)
    length = max(all.along_end(), rect.along_end()) - along
    width = max(all.across_end(), rect.across_end()) - across
    all = Rect { along, across, length, width }
  }

  all
}

// Whether the square millimeter at that place is part of the rectangle.
pub spec fn covers(rect: Rect, along: Int, across: Int) -> Bool {
  rect.along <= along < rect.along + rect.length
    and rect.across <= across < rect.across + rect.width
}

pub spec fn encloses(outer: Rect, inner: Rect) -> Bool {
  outer.along <= inner.along
    and inner.along + inner.length <= outer.along + outer.length
    and outer.across <= inner.across
    and inner.across + inner.width <= outer.across + outer.width
}

// Whether each side of `outer` is also a side of one of the rectangles.
pub spec fn is_tight(outer: Rect, rects: [Rect]) -> Bool {
  any rect in rects { rect.along == outer.along }
    and any rect in rects { rect.across == outer.across }
    and any rect in rects { rect.along + rect.length == outer.along + outer.length }
    and any rect in rects { rect.across + rect.width == outer.across + outer.width }
}
