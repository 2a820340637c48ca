// The stocks and cabins that scenes start from.
import ./helpers { send, send_all, with_server }

// ## Log t1, with nothing committed

// Six leaves of teak. The second has a knot near its butt end.
pub fn stock_teak() {
  send_all("yard", ["LOG t1 teak"])
  for number in 1..=6 { send_all("yard", ["LEAF t1 {number} 1000x300"]) }

  send_all("yard", ["FLAW t1 2 20x20@30,100"])
}

// Plans a cabin with two walls of one panel each, on those leaves. The second wall has a spare.
pub fn plan(cabin: Str, first: Int, second: Int) {
  send_all(cabin, [
    "BEGIN {cabin}",
    "WALL port slip 5 0 0 900x200",
    "WALL bow slip 5 0 1 900x200",
    "CHOOSE port t1 {first} 50,0",
    "CHOOSE bow t1 {second},{second + 1} 50,0",
  ])
}

// ## Log t, with cabin aft committed

// The clear leaves of log t, and the requests that give cabin aft its walls.
pub data Setup { leaf_count: Int = 8, leaf_size: Text = "1000x220", requests: List<Text> }

pub fn with_aft(setup: Setup, scenario: fn()) {
  with_server(() => {
    send_all("ann", ["LOG t teak"])
    for number in 1..=setup.leaf_count { send_all("ann", ["LEAF t {number} {setup.leaf_size}"]) }

    send_all("ann", ["BEGIN aft"])
    for request in setup.requests { send_all("ann", [request]) }

    send_all("ann", ["COMMIT"])
    scenario()
  })
}

pub const port_wall = "WALL port book 5 1 1 900x200 900x200"
pub const door_wall = "WALL door slip 5 0 0 800x200 800x200"

pub const just_port: Setup = Setup { requests: [port_wall, "CHOOSE port t 1,2,3 0,0"] }

pub const port_and_door: Setup = Setup {
  requests: [port_wall, "CHOOSE port t 1,2,3 0,0", door_wall, "CHOOSE door t 4,5 0,0"],
}

// Its panels are on the first two leaves. It skips the third, and has a spare next.
pub const tall_port: Setup = Setup {
  leaf_count: 6,
  leaf_size: "2400x300",
  requests: ["WALL port book 10 1 1 1900x250 1300x220+600", "CHOOSE port t 1,2,4 0,0"],
}

// It has three panels and two spares.
pub const long_port: Setup = Setup {
  requests: ["WALL port book 5 2 2 900x200 900x200 600x180+100", "CHOOSE port t 1,2,3,4,5 20,0"],
}

pub const long_port_and_door: Setup = Setup {
  requests: long_port.requests + [door_wall, "CHOOSE door t 6,7 0,0"],
}

// Records a flaw on each of those leaves of log t, which has to spoil one of aft's cuts.
pub fn spoil(numbers: [Int]) {
  for number in numbers {
    expect send("yard", "FLAW t {number} 20x20@500,100") == spoiled_aft
  }
}

// Sends a request that has to get that reply, and leave log t and cabin aft as they were.
pub fn expect_no_change(request: Str, reply: Str) {
  listings = ["LEAVES t", "CABINS", "CABIN aft"]
  before = listings.map(listing => send("reader", listing))
  expect send("ann", request) == reply
  expect listings.map(listing => send("reader", listing)) == before
}

// ## Replies about aft

pub const spoiled_aft = "OK 1\nspoiled aft"
pub const stale_aft = "ERR stale cabin aft"
pub const port_is_cut = "ERR in_use wall port is cut"

pub const port_and_door_listing = """
  OK 7
  wall port book 5 1 1 900x200 900x200
  panel t 1 910x210@0,0
  panel t 2 910x210@0,0 turned
  spare t 3 910x210@0,0
  wall door slip 5 0 0 800x200 800x200
  panel t 4 810x210@0,0
  panel t 5 810x210@0,0
  """

// `just_port`, once its wall has moved to the next three leaves.
pub const moved_port_listing = """
  OK 4
  wall port book 5 1 1 900x200 900x200
  panel t 4 910x210@0,0
  panel t 5 910x210@0,0 turned
  spare t 6 910x210@0,0
  """

pub const long_port_lines = """
  wall port book 5 2 2 900x200 900x200 600x180+100
  panel t 1 910x210@20,0
  panel t 2 910x210@20,0 turned
  panel t 3 610x190@120,0
  spare t 4 910x210@20,0
  spare t 5 910x210@20,0
  """

// `long_port`, once SPARE has taken out leaf 2.
pub const lines_without_leaf_2 = """
  wall port book 5 2 1 900x200 900x200 600x180+100
  panel t 1 910x210@20,0
  panel t 3 910x210@20,0 turned
  panel t 4 610x190@120,0
  spare t 5 910x210@20,0
  """
