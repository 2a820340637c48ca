// These tests run the real main on a simulated network, disk and clock.
import server/scenarios { power_loss, start, wait, write_bytes }
import ./scenes/helpers { promises, send, send_all, with_server }
import ./scenes/setups { just_port, plan, stock_teak, with_aft }

with scenarios

// ## Connections

test "a line that isn't a command closes the connection, and the lines after it aren't run" {
  with_server(() => {
    reply = write_bytes("stranger", "HELLO\nLOG t1 teak\n", 1s)
    expect reply.bytes() == "ERR unknown command\n"
    expect reply.is_closed()
    expect send("ann", "LOGS") == "OK 0"
  })
}

test "a mistake in a command leaves the connection open, until QUIT" {
  with_server(() => {
    expect send("ann", "LOG t1") == "ERR bad usage: LOG log species"
    expect send("ann", "LOG t/1 teak") == "ERR bad a name is 1 to 64 letters, digits, -, _ or ."
    reply = write_bytes("ann", "LOG t1\nLOGS\r\nQUIT\nLOGS\n", 1s)
    expect reply.bytes() == "ERR bad usage: LOG log species\nOK 0\nOK\n"
    expect reply.is_closed()
  })
}

test "a line that's too long closes the connection" {
  with_server(() => {
    reply = write_bytes("ann", "LOG t1 {"a".repeat(5_000)}\n", 1s)
    expect reply.bytes() == "ERR bad a line is at most 4096 bytes\n"
    expect reply.is_closed()
  })
}

// ## The stock

test "logs are shared, and survive a power failure" {
  with_server(() => {
    send_all("ann", ["LOG t1 teak", "LOG a1 ash"])
    expect send("bo", "LOG t1 oak") == "ERR exists log t1"

    power_loss()
    start([])
    expect send("cy", "LOGS") == "OK 2\na1 ash 0\nt1 teak 0"
  })
}

test "leaves are listed in sequence, with their flaws" {
  with_server(() => {
    send_all("ann", [
      "LOG t1 teak",
      "LOG t10 teak",
      "LEAF t1 10 2400x300",
      "LEAF t1 9 2400x310 20x15@700,0 5x5@0,0",
      "LEAF t10 1 100x100",
      "FLAW t1 10 30x10@2370,290",
    ])
    expect send("bo", "LOGS") == "OK 2\nt1 teak 2\nt10 teak 1"
    expect send("bo", "LEAVES t1")
      == "OK 2\n9 2400x310 20x15@700,0 5x5@0,0\n10 2400x300 30x10@2370,290"
  })
}

test "a leaf or a flaw that's rejected changes nothing" {
  with_server(() => {
    send_all("ann", ["LOG t1 teak", "LEAF t1 1 100x50"])
    expect send("ann", "LEAF t2 1 100x50") == "ERR missing log t2"
    expect send("ann", "LEAF t1 1 200x50") == "ERR exists leaf t1 1"
    expect send("ann", "LEAF t1 2 100x50 1x1@0,0 2x1@99,0") == "ERR outside the edge of leaf t1 2"
    expect send("ann", "FLAW t1 1 1x2@0,49") == "ERR outside the edge of leaf t1 1"
    expect send("ann", "FLAW t1 2 1x1@0,0") == "ERR missing leaf t1 2"
    expect send("ann", "LEAVES t2") == "ERR missing log t2"
    expect send("ann", "LEAVES t1") == "OK 1\n1 100x50"
  })
}

test "a log can be removed once its leaves have been" {
  with_server(() => {
    send_all("ann", ["LOG t1 teak", "LEAF t1 1 100x50"])
    expect send("ann", "REMOVE t1") == "ERR in_use log t1 still has leaves"
    expect send("ann", "REMOVE t1 2") == "ERR missing leaf t1 2"
    send_all("ann", ["REMOVE t1 1", "REMOVE t1"])
    expect send("ann", "REMOVE t1") == "ERR missing log t1"
    expect send("ann", "LOGS") == "OK 0"
  })
}

test "a long listing shows one moment's stock, however slowly it's read" {
  with_server(() => {
    flaws = List.filled_by(64, i => "1000x1000@{10_000 + i},10000").join(" ")
    lines = List.filled_by(150, i => "{i + 1} 20000x20000 {flaws}")
    send_all("yard", ["LOG t1 teak"])
    for line in lines { send_all("yard", ["LEAF t1 {line}"]) }

    early = write_bytes("ann", "LEAVES t1\nLOGS\n", 0s).bytes()
    wait(1s)
    send_all("yard", ["REMOVE t1 150", "REMOVE t1 149", "LEAF t1 200 1x1"])
    rest = write_bytes("ann", "", 10s).bytes()
    expect early.size < rest.size
    expect (early + rest).utf8_lossy() == "OK 150\n{lines.join("\n")}\nOK 1\nt1 teak 149\n"
  })
}

// ## Drafts

test "a draft belongs to its connection, and lasts until ABORT" {
  with_server(() => {
    expect send("ann", "WALL port slip 5 0 0 900x200") == "ERR session BEGIN a cabin first"
    send_all("ann", ["BEGIN aft", "WALL port book 5 1 2 900x200 700x150+200"])
    expect send("ann", "BEGIN fore") == "ERR session cabin aft is still open"
    expect send("bo", "DRAFT") == "ERR session BEGIN a cabin first"
    expect send("ann", "DRAFT") == "OK 1\nwall port book 5 1 2 900x200 700x150+200"

    send_all("ann", ["ABORT"])
    expect send("ann", "ABORT") == "ERR session BEGIN a cabin first"
    send_all("ann", ["BEGIN aft"])
    expect send("ann", "DRAFT") == "OK 0"
  })
}

test "a mistyped command doesn't lose an open draft" {
  with_server(() => {
    send_all("ann", ["BEGIN aft", "WALL a slip 0 0 0 1x1"])
    expect send("ann", each("DARFT", "")) == "ERR unknown command"
    expect send("ann", "DRAFT") == "OK 1\nwall a slip 0 0 0 1x1"
  })
}

test "a draft outlasts a long silence, but not a line that's left unfinished" {
  with_server(() => {
    send_all("ann", ["BEGIN aft"])
    wait(59m)
    expect send("ann", "DRAFT") == "OK 0"
    expect not write_bytes("ann", "DRA", 29s).is_closed()
    expect write_bytes("ann", "", 2s).is_closed()
  })
}

test "a wall can be described again, or dropped" {
  with_server(() => {
    send_all("ann", ["BEGIN aft", "WALL a slip 0 0 0 1x1", "WALL b slip 0 0 0 2x2"])
    send_all("ann", ["WALL c slip 0 0 0 3x3", "WALL a book 0 0 0 4x4", "DROP b"])
    expect send("ann", "DROP b") == "ERR missing wall b"
    expect send("ann", "DRAFT") == "OK 2\nwall a book 0 0 0 4x4\nwall c slip 0 0 0 3x3"
  })
}

test "a cabin has at most 64 walls" {
  with_server(() => {
    send_all("ann", ["BEGIN aft"])
    send_all("ann", List.filled_by(64, i => "WALL w{i} slip 0 0 0 1x1").map(line => line[..]))
    expect send("ann", "WALL more slip 0 0 0 1x1") == "ERR full the cabin has 64 walls"
    expect send("ann", "WALL w63 slip 0 0 0 2x2") == "OK"
  })
}

// ## Choices

test "a choice shows each cut, with its allowance" {
  with_server(() => {
    stock_teak()
    send_all("ann", ["BEGIN aft", "WALL port book 5 1 1 900x200 700x150+200 900x200"])
    send_all("ann", ["CHOOSE port t1 1,2,4,5 0,10"])
    expect send("ann", "DRAFT") == """
      OK 5
      wall port book 5 1 1 900x200 700x150+200 900x200
      panel t1 1 910x210@0,10
      panel t1 2 710x160@200,60 turned
      panel t1 4 910x210@0,60
      spare t1 5 910x260@0,10
      """
  })
}

test "a choice that's rejected leaves the earlier one in place" {
  with_server(() => {
    stock_teak()
    send_all("ann", ["BEGIN aft", "WALL port slip 5 1 0 900x200 900x200"])
    send_all("ann", ["CHOOSE port t1 1,2 50,0"])
    before = send("ann", "DRAFT")
    expect send("ann", "CHOOSE port t1 1,2 49,0") == "ERR flawed leaf t1 2"
    expect send("ann", "CHOOSE port t1 3,4 91,0") == "ERR outside the edge of leaf t1 3"
    expect send("ann", "CHOOSE port t1 3,6 0,0") == "ERR sequence wall port may skip only 1"
    expect send("ann", "CHOOSE port t1 4,3 0,0") == "ERR sequence the leaves are out of order"
    expect send("ann", "CHOOSE port t1 3 0,0") == "ERR sequence wall port takes 2 leaves"
    expect send("ann", "CHOOSE port t1 6,7 0,0") == "ERR missing leaf t1 7"
    expect send("ann", "CHOOSE bow t1 3,4 0,0") == "ERR missing wall bow"
    expect send("ann", "DRAFT") == before
  })
}

test "two walls can't choose one leaf, but a wall can choose its own again" {
  with_server(() => {
    stock_teak()
    send_all("ann", ["BEGIN aft", "WALL port slip 0 0 1 900x200", "WALL bow slip 0 0 0 900x200"])
    send_all("ann", ["CHOOSE port t1 3,4 0,0"])
    expect send("ann", "CHOOSE bow t1 4 0,0") == "ERR chosen leaf t1 4 is on wall port"
    send_all("ann", ["CHOOSE port t1 4,5 0,0", "CHOOSE bow t1 3 0,0"])

    // Describing a wall again forgets its choice.
    send_all("ann", ["WALL port slip 0 0 1 950x200", "CHOOSE bow t1 4 0,0"])
  })
}

// ## Searches

test "runs are ranked by waste, and one can be chosen by its first three words" {
  with_server(() => {
    stock_teak()
    send_all("yard", ["LOG o1 oak", "LEAF o1 7 950x220", "LEAF o1 9 950x220"])
    send_all("ann", ["BEGIN aft", "WALL port book 5 1 0 900x200 900x200"])
    expect send("ann", "FETCH port 3") == """
      OK 3
      o1 7,9 0,0 waste 58000 skipped 1
      t1 1,2 50,0 waste 240000 skipped 0
      t1 2,3 50,0 waste 240000 skipped 0
      """
    expect send("ann", "FETCH port 1 SPECIES teak") == "OK 1\nt1 1,2 50,0 waste 240000 skipped 0"
    expect send("ann", "FETCH port 9 LOG o1") == "OK 1\no1 7,9 0,0 waste 58000 skipped 1"
    expect send("ann", "FETCH port 9 SPECIES elm") == "OK 0"
    expect send("ann", "FETCH port 9 LOG e1") == "ERR missing log e1"
    expect send("ann", "FETCH bow 9") == "ERR missing wall bow"

    for line in send("ann", "FETCH port 9").lines()[1..] {
      send_all("ann", ["CHOOSE port {line.words().list()[..3].join(" ")}"])
    }
  })
}

test "runs that tie are ranked by their logs' names, byte by byte" {
  with_aft(just_port, () => {
    for log in ["a9", "a10", "Z"] { send_all("ann", ["LOG {log} teak", "LEAF {log} 1 500x100"]) }

    send_all("ann", ["BEGIN fwd", "WALL p slip 0 0 0 400x100"])
    expect send("ann", "FETCH p 4") == """
      OK 4
      Z 1 0,0 waste 10000 skipped 0
      a10 1 0,0 waste 10000 skipped 0
      a9 1 0,0 waste 10000 skipped 0
      t 4 0,0 waste 180000 skipped 0
      """
  })
}

test "a search leaves out promised leaves and other walls' leaves, but not its wall's own" {
  with_server(() => {
    stock_teak()
    plan("aft", 1, 3)
    send_all("aft", ["COMMIT"])
    plan("fore", 2, 5)
    expect send("fore", "FETCH port 9") == "OK 1\nt1 2 50,0 waste 120000 skipped 0"
    expect send("fore", "FETCH bow 9") == "OK 1\nt1 5,6 0,0 waste 420000 skipped 0"
  })
}

test "the largest measurements fit exactly, or find nothing" {
  with_server(() => {
    send_all("yard", ["LOG t1 teak", "LEAF t1 9999 20000x20000"])
    send_all("ann", ["BEGIN aft", "WALL port book 20000 8 8{" 20000x20000+20000 1x1".repeat(16)}"])
    expect send("ann", "FETCH port 1000") == "OK 0"
    send_all("ann", ["WALL port book 0 8 0 20000x20000+20000"])
    expect send("ann", "FETCH port 1000") == "OK 1\nt1 9999 0,0 waste 0 skipped 0"
    expect send("ann", "CHOOSE port t1 9999 20000,20000") == "ERR outside the edge of leaf t1 9999"
    send_all("ann", ["CHOOSE port t1 9999 0,0", "COMMIT"])
  })
}

// ## Savepoints

test "a rollback restores the walls and choices, and forgets later savepoints" {
  with_server(() => {
    stock_teak()
    plan("aft", 1, 3)
    at_first = send("aft", "DRAFT")
    send_all("aft", ["SAVEPOINT first", "CHOOSE port t1 6 0,0", "SAVEPOINT second"])
    at_second = send("aft", "DRAFT")

    send_all("aft", ["DROP bow", "WALL door slip 0 0 0 1x1", "ROLLBACK second"])
    expect send("aft", "DRAFT") == at_second
    send_all("aft", ["ROLLBACK first"])
    expect send("aft", "ROLLBACK second") == "ERR missing savepoint second"
    expect send("aft", "DRAFT") == at_first

    // Leaf 6 is free for another wall now, and the savepoint can be used again.
    send_all("aft", ["CHOOSE bow t1 5,6 0,0", "ROLLBACK first", "COMMIT"])
    expect promises() == "aft - aft aft - -"
    send_all("aft", ["BEGIN fore"])
    expect send("aft", "ROLLBACK first") == "ERR missing savepoint first"
  })
}

test "a draft has at most 32 savepoints, and using a name again moves it" {
  with_server(() => {
    send_all("aft", ["BEGIN aft"])
    for i in 0..32 { send_all("aft", ["SAVEPOINT s{i}"]) }

    expect send("aft", "SAVEPOINT more") == "ERR full the draft has 32 savepoints"
    send_all("aft", ["WALL door slip 0 0 0 1x1", "SAVEPOINT s0", "DROP door", "ROLLBACK s0"])
    expect send("aft", "DRAFT") == "OK 1\nwall door slip 0 0 0 1x1"
    send_all("aft", ["ROLLBACK s31"])
    expect send("aft", "DRAFT") == "OK 0"
  })
}

test "a savepoint doesn't hold its leaves" {
  with_server(() => {
    stock_teak()
    plan("aft", 1, 3)
    send_all("aft", ["SAVEPOINT first", "CHOOSE port t1 2 50,0"])
    plan("fore", 1, 5)
    send_all("fore", ["COMMIT"])
    send_all("aft", ["ROLLBACK first"])
    expect send("aft", "COMMIT") == "ERR promised leaf t1 1 to cabin fore"
  })
}
