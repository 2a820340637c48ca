// These tests break each rule in `Stock.rules` on purpose, which the commands never do.
import ../geometry { Point }
import ../names { LeafNumber }
import ../walls { Panel, Wall }

const panel_cut: Rect = Rect { along: 0, across: 0, length: 10, width: 10 }

const knot: Rect = Rect { along: 10, across: 0, length: 1, width: 1 }

fn cabin_on(number: LeafNumber, name: Name = "port") -> Cabin {
  panels: List<Panel> = [Panel { length: 10, width: 10 }]
  wall = Wall { name, pattern: :slip, trim: 0, skips: 0, spares: 0, panels }
  run = Run(wall, LeafList { log: "t1", numbers: [number] }, Point { along: 0, across: 0 })
  Cabin { runs: [run] }
}

fn leaf_with(flaws: [Rect], cabin: Name?, length: Extent = 12, width: Extent = 10) -> Leaf {
  var leaf = Leaf(length, width)
  for flaw in flaws { leaf.record_flaw(flaw) }

  if cabin is some(name) { leaf.promise_to(name, panel_cut) }
  leaf
}

// Returns whether the rules allow this edit, starting with leaf 1 promised to aft and leaf 2 free.
// Each has a knot beyond the panel's cut.
fn is_allowed(
  make_edit: fn(edit Stock) fails Rejection | LeafProblem,
  is_wall_cut: Bool = false,
) -> Bool {
  var before = Stock {}
  before.add_log("t1", "teak")
  before.add_leaf(("t1", 1), 12, 10, [knot])
  before.add_leaf(("t1", 2), 12, 10, [knot])
  before.commit("aft", cabin_on(1))
  if is_wall_cut { before.mark_wall_cut("aft", "port") }

  var after = copy before
  make_edit(edit after)
  keeps_rules(before, after)
}

fn keeps_rules(before: Stock, after: Stock) -> Bool {
  var tx = saved_state.fake_tx("", Moment.epoch())
  saved_state.run_rules(before, after, edit tx)
  tx.broken_rule is none
}

test "a leaf can gain a flaw, but can't lose one or change its size, promised or not" {
  number = LeafNumber(each(1, 2))
  cabin: Name? = if number == 1 { "aft" } else { none }
  key: LeafKey = ("t1", number)
  split = Rect { ..knot, across: 5 }
  expect is_allowed(stock => stock.leaves.put(key, leaf_with([knot, split], cabin)))
  expect not is_allowed(stock => stock.leaves.put(key, leaf_with([], cabin)))
  expect not is_allowed(stock => stock.leaves.put(key, leaf_with([split], cabin)))
  expect not is_allowed(stock => stock.leaves.put(key, leaf_with([knot], cabin, length: 11)))
  expect not is_allowed(stock => stock.leaves.put(key, leaf_with([knot], cabin, width: 11)))
}

test "a leaf needs a recorded log, which stays as it is while it has leaves" {
  expect not is_allowed(stock => stock.leaves.put(("t2", 1), leaf_with([], none)))
  expect not is_allowed(stock => stock.logs.remove("t1"))
  expect not is_allowed(stock => stock.logs.put("t1", Timber { species: "oak" }))
  expect is_allowed(stock => {
    stock.add_log("t2", "oak")
    stock.add_leaf(("t2", 1), 12, 10, [])
  })
}

test "a promise ends only with its wall or its cabin" {
  expect is_allowed(stock => stock.release("aft"))
  expect is_allowed(stock => stock.retire("aft"), is_wall_cut: true)
  expect not is_allowed(stock => stock.leaves.remove(("t1", 1)))
  expect not is_allowed(stock => stock.leaves.put(("t1", 1), leaf_with([knot], none)))
  expect not is_allowed(stock => {
    stock.leaves.put(("t1", 1), leaf_with([knot], "fore"))
    stock.cabins.insert("fore", cabin_on(1))
  })
}

test "a leaf can't be promised to a cabin that doesn't exist, or doesn't list it" {
  expect not is_allowed(stock => stock.leaves.put(("t1", 2), leaf_with([knot], "fore")))
  expect not is_allowed(stock => stock.leaves.put(("t1", 2), leaf_with([knot], "aft")))

  // Nor can a new leaf arrive promised, even beside a commit that's otherwise right.
  stray: LeafKey = each(("t1", 3), ("t2", 2))
  expect not is_allowed(stock => {
    stock.add_log("t2", "oak")
    stock.commit("fore", cabin_on(2))
    stock.leaves.put(stray, leaf_with([], "fore"))
  })
}

test "a cut can be spoiled after it's promised, but can't start out so" {
  split = Rect { ..knot, along: 9 }
  expect is_allowed(stock => { _ = stock.record_flaw(("t1", 1), split) })
  expect not is_allowed(stock => {
    stock.commit("fore", cabin_on(2))
    _ = stock.record_flaw(("t1", 2), split)
  })
}

test "a cabin can't be added, changed or removed without its leaves" {
  expect is_allowed(stock => stock.commit("fore", cabin_on(2)))
  expect not is_allowed(stock => stock.cabins.insert("fore", cabin_on(each(1, 2))))
  expect not is_allowed(stock => stock.cabins.put("aft", cabin_on(2)))
  expect not is_allowed(stock => stock.cabins.remove("aft"))
}

test "a cabin's leaves are all freed or all removed, and never some of each" {
  removed = each(List<LeafNumber>(), [1], [2], [1, 2])
  var before = Stock {}
  before.add_log("t1", "teak")
  for number in 1..=2 { before.add_leaf(("t1", number), 12, 10, []) }

  before.commit("aft", Cabin { runs: cabin_on(1).runs + cabin_on(2, "bow").runs })
  var after = copy before
  after.release("aft")
  for number in removed {
    before.mark_wall_cut("aft", if number == 1 { "port" } else { "bow" })
    after.remove_leaf(("t1", number))
  }

  expect keeps_rules(before, after) == (removed.size != 1)
}

test "a leaf can't be removed with its cabin unless its wall was already cut" {
  is_wall_cut = each(false, true)
  expect is_wall_cut == is_allowed(stock => {
    stock.mark_wall_cut("aft", "port")
    stock.retire("aft")
  }, is_wall_cut)
}

fn move_aft_to_leaf_2(edit stock: Stock) { stock.amend("aft", cabin_on(1).runs, cabin_on(2).runs) }

test "an amendment returns the leaves that it drops to the stock" {
  expect is_allowed(move_aft_to_leaf_2)
  fate = each("promised", "removed", "taken")
  expect not is_allowed(stock => {
    move_aft_to_leaf_2(edit stock)
    match fate {
      "promised" => stock.leaves.put(("t1", 1), leaf_with([knot], "aft"))
      "removed" => stock.remove_leaf(("t1", 1))
      else => stock.commit("fore", cabin_on(1))
    }
  })
}

test "an amendment can't free the leaf of a wall that it keeps" {
  expect not is_allowed(stock => {
    stock.amend("aft", cabin_on(1).runs, cabin_on(1).runs + cabin_on(2).runs)
    stock.leaves.put(("t1", 1), leaf_with([knot], none))
  })
}

test "another wall can't inherit a spoiled cut" {
  is_spoiled = each(false, true)
  expect is_spoiled != is_allowed(stock => {
    if is_spoiled { _ = stock.record_flaw(("t1", 1), Rect { ..knot, along: 9 }) }
    stock.cabins.put("aft", cabin_on(1, "bow"))
  })
}

test "a cut wall can't lose its mark or be freed, but can be retired" {
  is_wall_cut = each(false, true)
  expect is_allowed(stock => stock.retire("aft"), is_wall_cut: true)
  expect is_allowed(stock => stock.cabins.put("aft", cabin_on(1)), is_wall_cut) != is_wall_cut
  expect is_allowed(release_in_spite_of_marks, is_wall_cut) != is_wall_cut
}

fn release_in_spite_of_marks(edit stock: Stock) {
  stock.cabins.put("aft", cabin_on(1))
  stock.release("aft")
}

test "a commit itself refuses a cabin that uses one leaf twice" {
  twice = Cabin { runs: cabin_on(2).runs + cabin_on(2).runs }
  expect is_allowed(stock => stock.commit("fore", twice)) fails Rejection { reason: :promised, .. }
}
