// The terms that the claims in several parts of the stock share. None of this is run.
part of stock

// The cabins and the leaves agree: a leaf is promised to a cabin just when that cabin lists it,
// with the cut that it lists, and no cabin lists one twice.
spec fn Stock.is_valid(self) -> Bool {
  every name: Name {
    match @cabins.row(name) {
      none => every key: LeafKey { @promise(key)?.cabin != name }
      some(cabin) => share_no_leaf(cabin.runs)
        and every key: LeafKey { (@promise(key)?.cabin == name) == cabin.lists(key) }
        and every run in cabin.runs { @holds(name, run) }
    }
  }
}

// Whether each of the run's cuts is promised to that cabin.
spec fn Stock.holds(self, name: Name, run: Run) -> Bool {
  run.wall.cuts_at(run.position) returns _ and every i, number in run.numbers {
    @promise((run.log, number)) == Promise { cabin: name, cut: run.wall.cuts_at(run.position)[i] }
  }
}

// Whether each of the run's cuts is clear on a leaf of the stock, whoever has it.
spec fn Stock.has_room_for(self, run: Run) -> Bool {
  if run.wall.cuts_at(run.position) returns cuts {
    every i, number in run.numbers {
      @leaves.row((run.log, number)) is some(leaf) and has_room(leaf, cuts[i])
    }
  }
}

// Whether the two have the same leaves, with the same sizes and flaws.
spec fn Stock.has_same_wood(self, other: Stock) -> Bool {
  every key: LeafKey {
    match (@leaves.row(key), other.leaves.row(key)) {
      (some(a), some(b)) => a.length == b.length and a.width == b.width and a.flaws == b.flaws
      (a, b) => a is none and b is none
    }
  }
}

spec fn Stock.promises_only_clear_cuts(self, before: Stock) -> Bool {
  every key: LeafKey {
    if @leaves.row(key) is some(leaf) and leaf.promise is some(promise) {
      before.promise(key) == promise or has_room(leaf, promise.cut)
    }
  }
}

// ## What comes of a valid stock

pub proof fn a_new_stock_is_valid() { claim Stock {}.is_valid() }

pub proof fn no_leaf_is_in_two_cabins(stock: Stock, first: Name, second: Name, key: LeafKey) {
  require stock.is_valid()

  claim if stock.cabins.row(first) is some(one) and stock.cabins.row(second) is some(other) {
    first == second or not (one.lists(key) and other.lists(key))
  }
}

// CABIN takes each cut from the cabin's runs, and its mark from the leaf.
pub proof fn a_listed_cut_is_clear_or_marked(stock: Stock, name: Name, cabin: Cabin, piece: Piece) {
  require stock.is_valid() and stock.cabins.row(name) == cabin

  claim if cabin.pieces().has(piece) {
    stock.leaves.row(piece.key) is some(leaf)
      and encloses(Rect { along: 0, across: 0, length: leaf.length, width: leaf.width }, piece.cut)
      and stock.is_spoiled(piece.key) == any flaw in leaf.flaws { not are_apart(piece.cut, flaw) }
  }
}
