// One leaf of veneer. Other modules can't write its fields.
import server/store
import ./geometry { covers, Extent, Rect }

pub const max_flaws = 64

pub type Leaf {
  pub readonly length: Extent,
  pub readonly width: Extent,
  pub readonly flaws: List<Rect> = [],
}

pub Leaf is store.Row

// Why a leaf can't be cut somewhere, or have a flaw recorded.
pub type LeafProblem = outside | flawed | too_many_flaws

pub fn Leaf.new(length: Extent, width: Extent) -> Leaf { Leaf { length, width } }

pub fn Leaf.outline(self) -> Rect { Rect { along: 0, across: 0, length: @length, width: @width } }

// Recording the same flaw again changes nothing, so a client can safely retry.
pub fn Leaf.record_flaw(edit self, flaw: Rect) {
  // The flaw is recorded, and none is forgotten.
  claim if succeeds { @flaws.has(flaw) }
  claim every earlier in old @flaws { @flaws.has(earlier) }

  if @flaws.has(flaw) { return }
  if not @outline().contains(flaw) { fail LeafProblem.outside }
  if @flaws.size >= max_flaws { fail LeafProblem.too_many_flaws }
  @flaws.push(flaw)
}

// Whether the cut fits within the leaf and avoids all of its flaws.
pub fn Leaf.is_clear(self, cut: Rect) -> Bool {
  // Every square millimeter that's cut is sound wood.
  claim if result {
    every along: Int, across: Int {
      if covers(cut, along, across) { is_sound(self, along, across) }
    }
  }

  @outline().contains(cut) and not @flaws.any(flaw => flaw.overlaps(cut))
}

spec fn is_sound(leaf: Leaf, along: Int, across: Int) -> Bool {
  0 <= along < leaf.length
    and 0 <= across < leaf.width
    and every flaw in leaf.flaws { not covers(flaw, along, across) }
}

pub fn Leaf.check_cut(self, cut: Rect) {
  claim succeeds == @is_clear(cut)

  if not @outline().contains(cut) { fail LeafProblem.outside }
  if not @is_clear(cut) { fail LeafProblem.flawed }
}
