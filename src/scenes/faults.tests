// Crashes, power failures and disk faults during a write.
import server/scenarios { close, power_loss, set_disk_fault, start, wait, write_bytes }
import ./helpers { promises, send, send_all, with_server }
import ./setups { plan, spoiled_aft, stock_teak }

with scenarios

// Six leaves of teak, three of them promised to aft, and an empty log.
fn stock_with_cabin() {
  stock_teak()
  plan("aft", 1, 3)
  send_all("aft", ["COMMIT", "LOG a1 ash"])
}

// ## A full or slow disk

test "a write that can't be saved isn't visible to later reads" {
  with_server(() => {
    set_disk_fault(:full)
    expect send("ann", "LOG t1 teak") == "ERR down nothing was saved"
    expect send("bo", "LOGS") == "OK 0"

    set_disk_fault(:ok)
    expect send("ann", "LOG t1 teak") == "OK"
  })
}

test "a leaf whose client leaves during a slow sync is unseen until it's saved, and then whole" {
  with_server(() => {
    send_all("yard", ["LOG t1 teak"])
    set_disk_fault(:slow(2s))
    expect write_bytes("yard", "LEAF t1 7 900x250 5x5@0,0\n", 100ms).bytes().is_empty()
    close("yard")
    expect send("reader", "LEAVES t1") == "OK 0"
    wait(5s)
    expect send("reader", "LEAVES t1") == "OK 1\n7 900x250 5x5@0,0"
  })
}

test "a repeat of a write that's still being saved gets no answer that a power failure could undo" {
  with_server(() => {
    stock_with_cabin()
    (request, reply) = each(
      ("FLAW t1 2 5x5@0,0", "OK"),
      ("FLAW t1 3 5x5@500,100", spoiled_aft),
      ("LEAF t1 7 900x250", "ERR exists leaf t1 7"),
      ("CUT aft bow", "OK"),
      ("RELEASE aft", "ERR missing cabin aft"),
      ("RETIRE aft", "ERR missing cabin aft"),
    )
    if request == "RETIRE aft" { send_all("yard", ["CUT aft port", "CUT aft bow"]) }
    set_disk_fault(:slow(2s))
    expect write_bytes("yard", "{request}\n", 100ms).bytes().is_empty()
    close("yard")
    expect write_bytes("again", "{request}\n", 500ms).bytes().is_empty()
    expect write_bytes("again", "", 10s).bytes() == "{reply}\n"
  })
}

// ## Whole or not at all

// This runs many times, each with a different fault inside `simulate`: a crash, a power loss, a
// full disk or a failed sync, at each write and sync in turn.
test "whatever fails, a cabin is committed whole or not at all, and a confirmed one is kept" {
  with_server(() => {
    stock_teak()
    plan("aft", 1, 3)
    cutting_list = send("aft", "DRAFT")
    reply = simulate(() => send("aft", "COMMIT"))

    power_loss()
    start([])
    if promises() == "aft - aft aft - -" {
      expect send("reader", "CABIN aft") == cutting_list
      expect not reply.starts_with("ERR down")
    } else {
      expect promises() == "- - - - - -"
      expect send("reader", "CABINS") == "OK 0"
      expect reply != "OK"
    }
  })
}

// All that the stock shows of itself. The connection isn't kept, since a restart would break it.
fn stock_listing() -> Text {
  replies = ["LOGS", "LEAVES t1", "CABINS", "CABIN aft"].map(request => send("reader", request))
  close("reader")
  replies.join("\n")
}

fn expect_replies(connection: Str, exchanges: [(Str, Str)]) {
  for (request, reply) in exchanges {
    expect (request, send(connection, request)) == (request, reply)
  }
}

// Tries each fault during a write. Afterward the stock has to be just as it was, or else differ by
// exactly these edits to its listing. `lead_up` is the requests that come first, each with its
// reply. They're sent again before a retry, so each has to be safe to repeat.
fn expect_all_or_nothing(
  request: Str,
  edits: [(Str, Str)],
  confirmation: Str = "OK",
  lead_up: [(Str, Str)] = [],
) {
  with_server(() => {
    stock_with_cabin()
    expect_replies("yard", lead_up)
    before = stock_listing()
    var after = copy before
    for (from, to) in edits {
      expect after.contains(from)
      after = after.replace(from, to)
    }

    reply = simulate(() => send("yard", request))

    // An unanswered write may still be on its way to the disk, and land partway through a listing.
    if reply == "" { wait(5s) }
    listed = stock_listing()
    if reply == confirmation { expect listed == after }
    if reply.starts_with("ERR down") { expect listed == before }
    expect listed == before or listed == after
    expect reply == confirmation
      or reply is "" | "ERR down nothing was saved" | "ERR unsure it may have been saved"

    // Later writes mustn't build on bytes that a failed sync left behind.
    send_all("later", ["LOG z1 elm", "REMOVE z1"])
    power_loss()
    start([])
    expect stock_listing() == listed

    // A write that was lost can be sent again.
    if listed == before {
      expect_replies("again", lead_up)
      expect send("again", request) == confirmation
    }

    expect stock_listing() == after
  })
}

const cabin_listings = """
  OK 1
  aft
  OK 5
  wall port slip 5 0 0 900x200
  panel t1 1 910x210@50,0
  wall bow slip 5 0 1 900x200
  panel t1 3 910x210@50,0
  spare t1 4 910x210@50,0
  """

test "whatever fails, a cabin is released whole or not at all, and a confirmed release is kept" {
  expect_all_or_nothing("RELEASE aft", [
    (" promised aft", ""),
    (cabin_listings, "OK 0\nERR missing cabin aft"),
  ])
}

test "whatever fails, a cabin is retired whole or not at all, and a confirmed retirement is kept" {
  expect_all_or_nothing(
    "RETIRE aft",
    [
      ("t1 teak 6\nOK 6", "t1 teak 3\nOK 3"),
      ("\n1 1000x300 promised aft", ""),
      ("\n3 1000x300 promised aft\n4 1000x300 promised aft", ""),
      ("cut wall", "wall"),
      (cabin_listings, "OK 0\nERR missing cabin aft"),
    ],
    lead_up: [("CUT aft port", "OK"), ("CUT aft bow", "OK")],
  )
}

test "whatever fails, an amendment lands whole or not at all, and a confirmed one is kept" {
  expect_all_or_nothing(
    "COMMIT",
    [
      ("1 1000x300 promised aft", "1 1000x300"),
      ("5 1000x300", "5 1000x300 promised aft"),
      ("spare t1 4", "spare t1 5"),
      ("panel t1 3", "panel t1 4"),
      ("panel t1 1 910x210@50,0", "panel t1 3 910x210@0,0"),
    ],
    lead_up: [
      ("AMEND aft", "OK"),
      ("CHOOSE bow t1 4,5 50,0", "OK"),
      ("CHOOSE port t1 3 0,0", "OK"),
    ],
  )
}

test "whatever fails, SPARE lands whole or not at all, and a confirmed one is kept" {
  expect_all_or_nothing(
    "SPARE aft bow",
    [
      ("5x5@500,100 promised aft", "5x5@500,100"),
      ("aft spoiled 1\nOK 5", "aft\nOK 4"),
      ("wall bow slip 5 0 1", "wall bow slip 5 0 0"),
      ("spoiled panel t1 3 910x210@50,0\nspare t1 4", "panel t1 4"),
    ],
    confirmation: "OK 2\nwall bow slip 5 0 0 900x200\npanel t1 4 910x210@50,0",
    lead_up: [("FLAW t1 3 5x5@500,100", spoiled_aft)],
  )
}

test "whatever fails, a wall whose cutting was confirmed stays cut" {
  expect_all_or_nothing(each("CUT aft bow", "CUT aft bow t1 3,4"), [("wall bow", "cut wall bow")])
}

test "whatever fails, a leaf arrives with all of its flaws or not at all" {
  expect_all_or_nothing("LEAF t1 7 900x250 5x5@0,0 9x9@100,100", [
    ("t1 teak 6\nOK 6", "t1 teak 7\nOK 7"),
    ("6 1000x300", "6 1000x300\n7 900x250 5x5@0,0 9x9@100,100"),
  ])
}

test "whatever fails, a confirmed flaw is kept, beside a free leaf's earlier one" {
  expect_all_or_nothing("FLAW t1 2 5x5@0,0", [("20x20@30,100", "20x20@30,100 5x5@0,0")])
}

test "whatever fails, a confirmed flaw on a promised leaf is kept, and so is the promise" {
  expect_all_or_nothing("FLAW t1 3 5x5@0,0", [("3 1000x300", "3 1000x300 5x5@0,0")])
}

test "whatever fails, a confirmed flaw in a promised cut is kept, and so is the cabin" {
  expect_all_or_nothing(
    "FLAW t1 3 5x5@500,100",
    [
      ("3 1000x300", "3 1000x300 5x5@500,100"),
      ("\naft\n", "\naft spoiled 1\n"),
      ("panel t1 3", "spoiled panel t1 3"),
    ],
    confirmation: spoiled_aft,
  )
}

test "whatever fails, a leaf whose removal was confirmed doesn't come back" {
  expect_all_or_nothing("REMOVE t1 6", [
    ("t1 teak 6\nOK 6", "t1 teak 5\nOK 5"),
    ("\n6 1000x300", ""),
  ])
}

test "whatever fails, a confirmed log is kept" {
  expect_all_or_nothing("LOG b1 birch", [("OK 2\na1 ash 0", "OK 3\na1 ash 0\nb1 birch 0")])
}
