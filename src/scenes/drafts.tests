// Planning a cabin: its walls, the choices for them, and savepoints.
import server/scenarios { wait, write_bytes }
import ./helpers { promises, send, send_all, with_server }
import ./setups { plan, stock_teak }

with scenarios

// ## A draft and its walls

test "a draft belongs to its connection, and lasts until ABORT" {
  with_server(() => {
    expect send("ann", "WALL port slip 5 0 0 900x200") == "ERR session BEGIN a cabin first"
    send_all("ann", ["BEGIN aft", "WALL port book 5 1 2 900x200 700x150+200"])
    expect send("ann", "BEGIN fore") == "ERR session cabin aft is still open"
    expect send("bo", "DRAFT") == "ERR session BEGIN a cabin first"
    expect send("ann", "DRAFT") == "OK 1\nwall port book 5 1 2 900x200 700x150+200"

    send_all("ann", ["ABORT"])
    expect send("ann", "ABORT") == "ERR session BEGIN a cabin first"
    send_all("ann", ["BEGIN aft"])
    expect send("ann", "DRAFT") == "OK 0"
  })
}

test "a mistyped command doesn't lose an open draft" {
  with_server(() => {
    send_all("ann", ["BEGIN aft", "WALL a slip 0 0 0 1x1"])
    expect send("ann", each("DARFT", "")) == "ERR unknown command"
    expect send("ann", "DRAFT") == "OK 1\nwall a slip 0 0 0 1x1"
  })
}

test "a draft outlasts a long silence, but not a line that's left unfinished" {
  with_server(() => {
    send_all("ann", ["BEGIN aft"])
    wait(59m)
    expect send("ann", "DRAFT") == "OK 0"
    expect not write_bytes("ann", "DRA", 29s).is_closed()
    expect write_bytes("ann", "", 2s).is_closed()
  })
}

test "a wall can be described again, or dropped" {
  with_server(() => {
    send_all("ann", ["BEGIN aft", "WALL a slip 0 0 0 1x1", "WALL b slip 0 0 0 2x2"])
    send_all("ann", ["WALL c slip 0 0 0 3x3", "WALL a book 0 0 0 4x4", "DROP b"])
    expect send("ann", "DROP b") == "ERR missing wall b"
    expect send("ann", "DRAFT") == "OK 2\nwall a book 0 0 0 4x4\nwall c slip 0 0 0 3x3"
  })
}

test "a cabin has at most 64 walls" {
  with_server(() => {
    send_all("ann", ["BEGIN aft"])
    send_all("ann", List.filled_by(64, i => "WALL w{i} slip 0 0 0 1x1").map(line => line[..]))
    expect send("ann", "WALL more slip 0 0 0 1x1") == "ERR full the cabin has 64 walls"
    expect send("ann", "WALL w63 slip 0 0 0 2x2") == "OK"
  })
}

// ## Choices

test "a choice shows each cut, with its allowance" {
  with_server(() => {
    stock_teak()
    send_all("ann", ["BEGIN aft", "WALL port book 5 1 1 900x200 700x150+200 900x200"])
    send_all("ann", ["CHOOSE port t1 1,2,4,5 0,10"])
    expect send("ann", "DRAFT") == """
      OK 5
      wall port book 5 1 1 900x200 700x150+200 900x200
      panel t1 1 910x210@0,10
      panel t1 2 710x160@200,60 turned
      panel t1 4 910x210@0,60
      spare t1 5 910x260@0,10
      """
  })
}

test "a choice that's rejected leaves the earlier one in place" {
  with_server(() => {
    stock_teak()
    send_all("ann", ["BEGIN aft", "WALL port slip 5 1 0 900x200 900x200"])
    send_all("ann", ["CHOOSE port t1 1,2 50,0"])
    before = send("ann", "DRAFT")
    expect send("ann", "CHOOSE port t1 1,2 49,0") == "ERR flawed leaf t1 2"
    expect send("ann", "CHOOSE port t1 3,4 91,0") == "ERR outside the edge of leaf t1 3"
    expect send("ann", "CHOOSE port t1 3,6 0,0") == "ERR sequence wall port may skip only 1"
    expect send("ann", "CHOOSE port t1 4,3 0,0") == "ERR sequence the leaves are out of order"
    expect send("ann", "CHOOSE port t1 3 0,0") == "ERR sequence wall port takes 2 leaves"
    expect send("ann", "CHOOSE port t1 6,7 0,0") == "ERR missing leaf t1 7"
    expect send("ann", "CHOOSE bow t1 3,4 0,0") == "ERR missing wall bow"
    expect send("ann", "DRAFT") == before
  })
}

test "two walls can't choose one leaf, but a wall can choose its own again" {
  with_server(() => {
    stock_teak()
    send_all("ann", ["BEGIN aft", "WALL port slip 0 0 1 900x200", "WALL bow slip 0 0 0 900x200"])
    send_all("ann", ["CHOOSE port t1 3,4 0,0"])
    expect send("ann", "CHOOSE bow t1 4 0,0") == "ERR chosen leaf t1 4 is on wall port"
    send_all("ann", ["CHOOSE port t1 4,5 0,0", "CHOOSE bow t1 3 0,0"])

    // Describing a wall again forgets its choice.
    send_all("ann", ["WALL port slip 0 0 1 950x200", "CHOOSE bow t1 4 0,0"])
  })
}

// ## Savepoints

test "a rollback restores the walls and choices, and forgets later savepoints" {
  with_server(() => {
    stock_teak()
    plan("aft", 1, 3)
    at_first = send("aft", "DRAFT")
    send_all("aft", ["SAVEPOINT first", "CHOOSE port t1 6 0,0", "SAVEPOINT second"])
    at_second = send("aft", "DRAFT")

    send_all("aft", ["DROP bow", "WALL door slip 0 0 0 1x1", "ROLLBACK second"])
    expect send("aft", "DRAFT") == at_second
    send_all("aft", ["ROLLBACK first"])
    expect send("aft", "ROLLBACK second") == "ERR missing savepoint second"
    expect send("aft", "DRAFT") == at_first

    // Leaf 6 is free for another wall now, and the savepoint can be used again.
    send_all("aft", ["CHOOSE bow t1 5,6 0,0", "ROLLBACK first", "COMMIT"])
    expect promises() == "aft - aft aft - -"
    send_all("aft", ["BEGIN fore"])
    expect send("aft", "ROLLBACK first") == "ERR missing savepoint first"
  })
}

test "a draft has at most 32 savepoints, and using a name again moves it" {
  with_server(() => {
    send_all("aft", ["BEGIN aft"])
    for i in 0..32 { send_all("aft", ["SAVEPOINT s{i}"]) }

    expect send("aft", "SAVEPOINT more") == "ERR full the draft has 32 savepoints"
    send_all("aft", ["WALL door slip 0 0 0 1x1", "SAVEPOINT s0", "DROP door", "ROLLBACK s0"])
    expect send("aft", "DRAFT") == "OK 1\nwall door slip 0 0 0 1x1"
    send_all("aft", ["ROLLBACK s31"])
    expect send("aft", "DRAFT") == "OK 0"
  })
}

test "a savepoint doesn't hold its leaves" {
  with_server(() => {
    stock_teak()
    plan("aft", 1, 3)
    send_all("aft", ["SAVEPOINT first", "CHOOSE port t1 2 50,0"])
    plan("fore", 1, 5)
    send_all("fore", ["COMMIT"])
    send_all("aft", ["ROLLBACK first"])
    expect send("aft", "COMMIT") == "ERR promised leaf t1 1 to cabin fore"
  })
}
