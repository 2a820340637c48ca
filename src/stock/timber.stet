// Recording and removing logs, leaves and flaws: the work of LOG, LEAF, FLAW and REMOVE.
part of stock

// ## Logs

pub fn Stock.add_log(edit self, log: Name, species: Name) {
  if @logs.has(log) { fail Rejection(:exists, "log {log}") }
  if @logs.size() >= max_logs { fail Rejection(:full, "the stock has {max_logs} logs") }
  @logs.insert(log, Timber { species })
}

pub fn Stock.remove_log(edit self, log: Name) {
  @check_has_log(log)
  if @leaves.count_under(log) > 0 { fail Rejection(:in_use, "log {log} still has leaves") }
  @logs.remove(log)
}

// ## Leaves

// A leaf arrives with its flaws, so that nobody can choose it while they're being recorded.
pub fn Stock.add_leaf(edit self, key: LeafKey, length: Extent, width: Extent, flaws: [Rect]) {
  // It's saved as it was described, with every one of its flaws and no others.
  claim if succeeds {
    @leaves.row(key) is some(leaf)
      and leaf.length == length
      and leaf.width == width
      and leaf.promise is none
      and every flaw in flaws { leaf.flaws.has(flaw) }
      and every flaw in leaf.flaws { flaws.has(flaw) }
  }

  claim if succeeds { @leaves.differs_only_at(old @leaves, key) }

  // A new leaf of a known log is accepted, within the limits.
  claim if (old @logs).row(key.0) is not none
      and (old @leaves).row(key) is none
      and (old @leaves).size() < 200_000
      and flaws.size <= 64
      and every flaw in flaws { encloses(Rect { along: 0, across: 0, length, width }, flaw) } {
    succeeds
  }

  @check_has_log(key.0)
  if @leaves.has(key) { fail Rejection(:exists, leaf_name(key)) }
  if @leaves.size() >= max_leaves { fail Rejection(:full, "the stock has {max_leaves} leaves") }

  var leaf = Leaf(length, width)
  for flaw in flaws {
    leaf.record_flaw(flaw) catch problem { fail explain(key, problem) }
  }

  @leaves.insert(key, leaf)
}

// Returns the cabin whose cut the flaw overlaps, even if the flaw was already recorded.
pub fn Stock.record_flaw(edit self, key: LeafKey, flaw: Rect) -> Name? {
  claim succeeds == ((old @leaves).row(key) is some(leaf) and takes_flaw(leaf, flaw))
  claim if succeeds { @leaves.row(key) is some(leaf) and leaf.flaws.has(flaw) }
  claim if succeeds { @leaves.differs_only_at(old @leaves, key) }
  claim if succeeds and (old @leaves).row(key) is some(leaf) {
    result == if is_in_promised_cut(leaf, flaw) { leaf.promise?.cabin } else { none }
  }

  // It never frees a leaf, moves a cut or costs anyone a cabin.
  claim every other: LeafKey { @promise(other) == (old self).promise(other) }
  claim identical(@cabins, old @cabins)

  var leaf = @leaf(key)
  leaf.record_flaw(flaw) catch problem { fail explain(key, problem) }
  spoiled = leaf.cabin_spoiled_by(flaw)
  @leaves.put(key, leaf)
  spoiled
}

pub fn Stock.remove_leaf(edit self, key: LeafKey) {
  claim succeeds == ((old @leaves).row(key) is some(leaf) and leaf.promise is none)
  claim if succeeds {
    @leaves.row(key) is none and @leaves.differs_only_at(old @leaves, key)
  }

  @leaf(key).check_free() catch LeafProblem(problem) { fail explain(key, problem) }
  @leaves.remove(key)
}
