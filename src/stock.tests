// These tests break each rule in `Stock.rules` on purpose, which the commands never do.
import ./geometry { Point }
import ./names { LeafNumber }
import ./walls { Panel, Wall }

const whole_leaf: Rect = Rect { along: 0, across: 0, length: 10, width: 10 }

fn cabin_on(number: LeafNumber) -> Cabin {
  panels: List<Panel> = [Panel { length: 10, width: 10 }]
  wall = Wall { name: "port", pattern: :slip, trim: 0, skips: 0, spares: 0, panels }
  Cabin { runs: [Run(wall, "t1", [number], Point { along: 0, across: 0 })] }
}

// Returns whether the rules allow this edit, starting with leaf 1 promised to aft and leaf 2 free.
fn is_allowed(make_edit: fn(edit Stock) fails Rejection | LeafProblem) -> Bool {
  var before = Stock {}
  before.add_log("t1", "teak")
  before.add_leaf(("t1", 1), 10, 10, [])
  before.add_leaf(("t1", 2), 10, 10, [])
  before.commit("aft", cabin_on(1))

  var after = copy before, tx = saved_state.fake_tx("", Moment.epoch())
  make_edit(edit after)
  saved_state.run_rules(before, after, edit tx)
  tx.broken_rule is none
}

test "a promise ends only with its cabin" {
  expect is_allowed(stock => stock.release("aft"))
  expect not is_allowed(stock => stock.leaves.remove(("t1", 1)))
  expect not is_allowed(stock => stock.leaves.put(("t1", 1), Leaf(10, 10)))
  expect not is_allowed(stock => {
    var leaf = Leaf(10, 10)
    leaf.promise_to("fore", whole_leaf)
    stock.leaves.put(("t1", 1), leaf)
    stock.cabins.insert("fore", cabin_on(1))
  })
}

test "a cabin can't be added, changed or removed without its leaves" {
  expect is_allowed(stock => stock.commit("fore", cabin_on(2)))
  expect not is_allowed(stock => stock.cabins.insert("fore", cabin_on(each(1, 2))))
  expect not is_allowed(stock => stock.cabins.put("aft", cabin_on(2)))
  expect not is_allowed(stock => stock.cabins.remove("aft"))
}

test "a commit itself refuses a cabin that uses one leaf twice" {
  twice = Cabin { runs: cabin_on(2).runs + cabin_on(2).runs }
  expect is_allowed(stock => stock.commit("fore", twice)) fails Rejection { reason: :promised, .. }
}

test "the stock holds 10,000 logs" {
  var stock = Stock()
  for i in 0..10_000 { stock.add_log("log{i}", "teak") }

  expect stock.add_log("more", "teak") fails Rejection { reason: :full, .. }
}
