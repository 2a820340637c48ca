// One leaf of veneer. Other modules can't write its fields.
import server/store
import ./geometry { Extent, Rect }

pub const max_flaws = 64

pub type Leaf {
  pub readonly length: Extent,
  pub readonly width: Extent,
  pub readonly flaws: List<Rect> = [],
}

pub Leaf is store.Row

// Why a leaf can't have a flaw recorded.
pub type LeafProblem = outside | too_many_flaws

pub fn Leaf.new(length: Extent, width: Extent) -> Leaf { Leaf { length, width } }

pub fn Leaf.outline(self) -> Rect { Rect { along: 0, across: 0, length: @length, width: @width } }

// Recording the same flaw again changes nothing, so a client can safely retry.
pub fn Leaf.record_flaw(edit self, flaw: Rect) {
  // The flaw is recorded, and none is forgotten.
  claim if succeeds { @flaws.has(flaw) }
  claim every earlier in old @flaws { @flaws.has(earlier) }

  if @flaws.has(flaw) { return }
  if not @outline().contains(flaw) { fail LeafProblem.outside }
  if @flaws.size >= max_flaws { fail LeafProblem.too_many_flaws }
  @flaws.push(flaw)
}
