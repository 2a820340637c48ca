// One leaf of veneer. Other modules can't write its fields.
import server/store
import ./geometry { covers, Extent, Rect }
import ./names { Name }

pub const max_flaws = 64

pub data Promise { cabin: Name, cut: Rect }

pub type Leaf {
  pub readonly length: Extent,
  pub readonly width: Extent,
  pub readonly flaws: List<Rect> = [],
  pub readonly promise: Promise? = none,
}
  // A promised cut lies within the leaf.
  claim if @promise is some(promise) { lies_within(promise.cut, @length, @width) }

// Whether that cut could be made on the leaf, if it's free.
pub spec fn has_room(leaf: Leaf, cut: Rect) -> Bool {
  lies_within(cut, leaf.length, leaf.width) and every flaw in leaf.flaws { are_apart(cut, flaw) }
}

spec fn lies_within(cut: Rect, length: Int, width: Int) -> Bool {
  0 <= cut.along <= length - cut.length and 0 <= cut.across <= width - cut.width
}

pub spec fn are_apart(a: Rect, b: Rect) -> Bool {
  a.along + a.length <= b.along
    or b.along + b.length <= a.along
    or a.across + a.width <= b.across
    or b.across + b.width <= a.across
}

pub Leaf is store.Row, Equal

// Why a leaf can't be cut somewhere, or have a flaw recorded.
pub type LeafProblem = outside | flawed | promised(cabin: Name) | too_many_flaws

pub fn Leaf.new(length: Extent, width: Extent) -> Leaf { Leaf { length, width } }

pub fn Leaf.area(self) -> Int { @length * @width }

pub fn Leaf.outline(self) -> Rect { Rect { along: 0, across: 0, length: @length, width: @width } }

// Recording the same flaw again changes nothing, so a client can safely retry.
pub fn Leaf.record_flaw(edit self, flaw: Rect) {
  // The flaw is recorded, and none is forgotten.
  claim if succeeds { @flaws.has(flaw) }
  claim every earlier in old @flaws { @flaws.has(earlier) }

  // It's refused only for good reason, and nothing else changes.
  claim succeeds == takes_flaw(old self, flaw)
  claim @flaws == old @flaws or (succeeds and @flaws == old @flaws + [flaw])
  claim @length == old @length and @width == old @width and @promise == old @promise

  if @flaws.has(flaw) { return }
  if not @outline().contains(flaw) { fail LeafProblem.outside }
  if @flaws.size >= max_flaws { fail LeafProblem.too_many_flaws }
  @flaws.push(flaw)
}

pub spec fn takes_flaw(leaf: Leaf, flaw: Rect) -> Bool {
  leaf.flaws.has(flaw) or (lies_within(flaw, leaf.length, leaf.width) and leaf.flaws.size < 64)
}

// Returns the cabin that this leaf is promised to, if the flaw overlaps its cut.
pub fn Leaf.cabin_spoiled_by(self, flaw: Rect) -> Name? {
  claim result == if is_in_promised_cut(self, flaw) { @promise?.cabin } else { none }

  promise = try @promise
  if flaw.overlaps(promise.cut) { promise.cabin } else { none }
}

pub spec fn is_in_promised_cut(leaf: Leaf, flaw: Rect) -> Bool {
  leaf.promise is some(promise) and not are_apart(promise.cut, flaw)
}

// Whether the leaf is promised, and a recorded flaw overlaps its cut.
pub fn Leaf.is_spoiled(self) -> Bool {
  claim result == any flaw in @flaws { is_in_promised_cut(self, flaw) }

  // A joiner who makes a cut that isn't spoiled gets only sound wood.
  claim if @promise is some(promise) and not result {
    every along: Int, across: Int {
      if covers(promise.cut, along, across) { is_sound(self, along, across) }
    }
  }

  @promise is some(promise) and @flaws.any(flaw => flaw.overlaps(promise.cut))
}

// Whether the cut fits within the leaf and avoids all of its flaws.
pub fn Leaf.is_clear(self, cut: Rect) -> Bool {
  claim result == has_room(self, cut)

  // Every square millimeter that's cut is sound wood.
  claim if result {
    every along: Int, across: Int {
      if covers(cut, along, across) { is_sound(self, along, across) }
    }
  }

  @outline().contains(cut) and not @flaws.any(flaw => flaw.overlaps(cut))
}

spec fn is_sound(leaf: Leaf, along: Int, across: Int) -> Bool {
  0 <= along < leaf.length
    and 0 <= across < leaf.width
    and every flaw in leaf.flaws { not covers(flaw, along, across) }
}

pub fn Leaf.check_free(self) {
  if @promise is some(promise) { fail LeafProblem.promised(promise.cabin) }
}

// Fails unless the leaf is free, and clear for that cut.
pub fn Leaf.check_available(self, cut: Rect) {
  claim succeeds == (@promise is none and has_room(self, cut))

  @check_free()
  @check_clear(cut)
}

pub fn Leaf.check_clear(self, cut: Rect) {
  claim succeeds == has_room(self, cut)

  if not @outline().contains(cut) { fail LeafProblem.outside }
  if not @is_clear(cut) { fail LeafProblem.flawed }
}

pub fn Leaf.promise_to(edit self, cabin: Name, cut: Rect) {
  claim succeeds == (old @promise is none and has_room(old self, cut))
  claim if succeeds { self == Leaf { ..old self, promise: Promise { cabin, cut } } }

  @check_available(cut)
  @promise = Promise { cabin, cut }
}

pub fn Leaf.release(edit self, cabin: Name) {
  require @promise?.cabin == cabin
  claim self == Leaf { ..old self, promise: none }

  @promise = none
}
