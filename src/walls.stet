// A wall is a row of neighboring panels whose grain has to match. This works out where each panel
// is cut from its leaf.
import ./geometry { Distance, encloses, Extent, is_tight, Point, Rect }
import ./names { Name }

pub const max_panels = 32
pub const max_skips = 8
pub const max_spares = 8

// A slip match lays every leaf the same way up, so the grain repeats. A book match turns every
// second leaf over, so the grain mirrors at each joint.
pub type Pattern = slip | book

// A panel's finished size. Its length follows the grain, and `rise` is how far along the grain it
// starts, from a line that all of the wall's panels share, such as the cabin's sole.
pub data Panel { length: Extent, width: Extent, rise: Distance = 0 }

pub data Wall {
  name: Name,
  pattern: Pattern,
  trim: Distance,  // the allowance on each of a panel's four sides
  skips: Int,      // how many leaves the whole run may pass over
  spares: Int,
  panels: List<Panel>,  // from left to right
} where 1 <= panels.size <= max_panels and 0 <= skips <= max_skips and 0 <= spares <= max_spares

pub fn Wall.leaf_count(self) -> Int { @panels.size + @spares }

pub fn Wall.is_turned_over(self, panel: Size) -> Bool {
  claim result == shows_back(@pattern, panel)

  @pattern is :book and panel % 2 == 1
}

// Returns what's cut from each leaf of a run: first the panels, and then the spares. `position` is
// the corner of the smallest rectangle that holds them all.
pub fn Wall.cuts_at(self, position: Point) -> List<Rect> {
  claim result.size == @panels.size + @spares
  claim every i in 0..@panels.size { has_allowance(self, i, result[i]) }
  claim every i in 1..@panels.size { is_matched_joint(self, i, result[i - 1], result[i]) }
  claim every i in 1..@panels.size { has_matched_figure(self, i, result[i - 1], result[i]) }

  // A spare can replace any panel.
  claim every spare in @panels.size..result.size {
    every i in 0..@panels.size { encloses(result[spare], result[i]) }
  }

  // The cuts start at the position, and a spare's is no larger than it has to be.
  claim every cut in result {
    position.along <= cut.along and position.across <= cut.across
  }

  claim any cut in result { cut.along == position.along }
  claim any cut in result { cut.across == position.across }
  claim every spare in @panels.size..result.size { is_tight(result[spare], result[..@panels.size]) }

  panel_cuts = @panel_cuts()
  spare_cut = geometry.bounds(panel_cuts)
  step = Point {
    along: position.along - spare_cut.along,
    across: position.across - spare_cut.across,
  }

  (panel_cuts + List.filled(@spares, spare_cut)).map(cut => cut.moved_by(step))
}

// Places the panels' cuts relative to each other.
fn Wall.panel_cuts(self) -> List<Rect> {
  claim result.size == @panels.size
  claim every i in 0..@panels.size { has_allowance(self, i, result[i]) }
  claim every i in 1..@panels.size { is_matched_joint(self, i, result[i - 1], result[i]) }

  var cuts = List<Rect>()
  for at, panel in @panels {
    length = panel.length + 2 * @trim
    width = panel.width + 2 * @trim
    across = match cuts.last() {
      none => 0
      some(left) if @is_turned_over(at) => left.across_end() - width
      some(left) => left.across
    }

    cuts.push(Rect { along: panel.rise, across, length, width })
  }

  cuts
}

// ## What a joiner expects of the cuts

spec fn has_allowance(wall: Wall, panel: Int, cut: Rect) -> Bool {
  cut.length == wall.panels[panel].length + 2 * wall.trim
    and cut.width == wall.panels[panel].width + 2 * wall.trim
}

// Whether a panel is hung with its leaf turned over. The first never is. After that, a slip match
// lays each leaf like the one before it, and a book match lays it the other way up.
spec fn shows_back(pattern: Pattern, panel: Int) -> Bool {
  if panel <= 0 { return false }
  match pattern {
    :slip => shows_back(pattern, panel - 1)
    :book => not shows_back(pattern, panel - 1)
  }
}

// Whether the grain lines up between a panel and the one on its left.
spec fn is_matched_joint(wall: Wall, panel: Int, left: Rect, right: Rect) -> Bool {
  // Any one height on the wall shows the same distance from the log's butt on both sides.
  is_level = left.along - wall.panels[panel - 1].rise == right.along - wall.panels[panel].rise

  is_level and match wall.pattern {
    :slip => left_edge(wall, panel - 1, left) == left_edge(wall, panel, right)
    :book => right_edge(wall, panel - 1, left) == left_edge(wall, panel, right)
  }
}

// How far across the log the wood at a panel's left edge lay, once it's been trimmed and hung.
spec fn left_edge(wall: Wall, panel: Int, cut: Rect) -> Int {
  if shows_back(wall.pattern, panel) {
    cut.across + cut.width - wall.trim
  } else {
    cut.across + wall.trim
  }
}

spec fn right_edge(wall: Wall, panel: Int, cut: Rect) -> Int {
  if shows_back(wall.pattern, panel) {
    cut.across + wall.trim
  } else {
    cut.across + cut.width - wall.trim
  }
}

// How far across the log the wood lay that's `x` millimeters right of a panel's left edge.
spec fn grain_at(wall: Wall, panel: Int, cut: Rect, x: Int) -> Int {
  left_edge(wall, panel, cut) + if shows_back(wall.pattern, panel) { -x } else { x }
}

// Whether the figure repeats or mirrors away from the joint too. Edges that merely meet would also
// allow a book match with no leaf turned over, whose figure runs on and doesn't mirror.
spec fn has_matched_figure(wall: Wall, panel: Int, left: Rect, right: Rect) -> Bool {
  every x: Distance {
    grain_at(wall, panel, right, x) == match wall.pattern {
      :slip => grain_at(wall, panel - 1, left, x)
      :book => grain_at(wall, panel - 1, left, wall.panels[panel - 1].width - x)
    }
  }
}
