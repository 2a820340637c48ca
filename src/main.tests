// These tests run the real main on a simulated network, disk and clock.
import tasks
import server/scenarios { close, power_loss, start, wait, write_bytes }
import ./scenes/helpers { before_and_after_restart, promises, send, send_all, with_server }
import ./scenes/setups {
  door_wall, just_port, moved_port_listing, plan, port_and_door, port_and_door_listing, port_is_cut,
  port_wall, spoiled_aft, stale_aft, stock_teak, with_aft,
}

with scenarios

// ## Connections

test "a line that isn't a command closes the connection, and the lines after it aren't run" {
  with_server(() => {
    reply = write_bytes("stranger", "HELLO\nLOG t1 teak\n", 1s)
    expect reply.bytes() == "ERR unknown command\n"
    expect reply.is_closed()
    expect send("ann", "LOGS") == "OK 0"
  })
}

test "a mistake in a command leaves the connection open, until QUIT" {
  with_server(() => {
    expect send("ann", "LOG t1") == "ERR bad usage: LOG log species"
    expect send("ann", "LOG t/1 teak") == "ERR bad a name is 1 to 64 letters, digits, -, _ or ."
    reply = write_bytes("ann", "LOG t1\nLOGS\r\nQUIT\nLOGS\n", 1s)
    expect reply.bytes() == "ERR bad usage: LOG log species\nOK 0\nOK\n"
    expect reply.is_closed()
  })
}

test "a line that's too long closes the connection" {
  with_server(() => {
    reply = write_bytes("ann", "LOG t1 {"a".repeat(5_000)}\n", 1s)
    expect reply.bytes() == "ERR bad a line is at most 4096 bytes\n"
    expect reply.is_closed()
  })
}

// ## The stock

test "logs are shared, and survive a power failure" {
  with_server(() => {
    send_all("ann", ["LOG t1 teak", "LOG a1 ash"])
    expect send("bo", "LOG t1 oak") == "ERR exists log t1"

    power_loss()
    start([])
    expect send("cy", "LOGS") == "OK 2\na1 ash 0\nt1 teak 0"
  })
}

test "leaves are listed in sequence, with their flaws" {
  with_server(() => {
    send_all("ann", [
      "LOG t1 teak",
      "LOG t10 teak",
      "LEAF t1 10 2400x300",
      "LEAF t1 9 2400x310 20x15@700,0 5x5@0,0",
      "LEAF t10 1 100x100",
      "FLAW t1 10 30x10@2370,290",
    ])
    expect send("bo", "LOGS") == "OK 2\nt1 teak 2\nt10 teak 1"
    expect send("bo", "LEAVES t1")
      == "OK 2\n9 2400x310 20x15@700,0 5x5@0,0\n10 2400x300 30x10@2370,290"
  })
}

test "a leaf or a flaw that's rejected changes nothing" {
  with_server(() => {
    send_all("ann", ["LOG t1 teak", "LEAF t1 1 100x50"])
    expect send("ann", "LEAF t2 1 100x50") == "ERR missing log t2"
    expect send("ann", "LEAF t1 1 200x50") == "ERR exists leaf t1 1"
    expect send("ann", "LEAF t1 2 100x50 1x1@0,0 2x1@99,0") == "ERR outside the edge of leaf t1 2"
    expect send("ann", "FLAW t1 1 1x2@0,49") == "ERR outside the edge of leaf t1 1"
    expect send("ann", "FLAW t1 2 1x1@0,0") == "ERR missing leaf t1 2"
    expect send("ann", "LEAVES t2") == "ERR missing log t2"
    expect send("ann", "LEAVES t1") == "OK 1\n1 100x50"
  })
}

test "a log can be removed once its leaves have been" {
  with_server(() => {
    send_all("ann", ["LOG t1 teak", "LEAF t1 1 100x50"])
    expect send("ann", "REMOVE t1") == "ERR in_use log t1 still has leaves"
    expect send("ann", "REMOVE t1 2") == "ERR missing leaf t1 2"
    send_all("ann", ["REMOVE t1 1", "REMOVE t1"])
    expect send("ann", "REMOVE t1") == "ERR missing log t1"
    expect send("ann", "LOGS") == "OK 0"
  })
}

test "a long listing shows one moment's stock, however slowly it's read" {
  with_server(() => {
    flaws = List.filled_by(64, i => "1000x1000@{10_000 + i},10000").join(" ")
    lines = List.filled_by(150, i => "{i + 1} 20000x20000 {flaws}")
    send_all("yard", ["LOG t1 teak"])
    for line in lines { send_all("yard", ["LEAF t1 {line}"]) }

    early = write_bytes("ann", "LEAVES t1\nLOGS\n", 0s).bytes()
    wait(1s)
    send_all("yard", ["REMOVE t1 150", "REMOVE t1 149", "LEAF t1 200 1x1"])
    rest = write_bytes("ann", "", 10s).bytes()
    expect early.size < rest.size
    expect (early + rest).utf8_lossy() == "OK 150\n{lines.join("\n")}\nOK 1\nt1 teak 149\n"
  })
}

// ## Drafts

test "a draft belongs to its connection, and lasts until ABORT" {
  with_server(() => {
    expect send("ann", "WALL port slip 5 0 0 900x200") == "ERR session BEGIN a cabin first"
    send_all("ann", ["BEGIN aft", "WALL port book 5 1 2 900x200 700x150+200"])
    expect send("ann", "BEGIN fore") == "ERR session cabin aft is still open"
    expect send("bo", "DRAFT") == "ERR session BEGIN a cabin first"
    expect send("ann", "DRAFT") == "OK 1\nwall port book 5 1 2 900x200 700x150+200"

    send_all("ann", ["ABORT"])
    expect send("ann", "ABORT") == "ERR session BEGIN a cabin first"
    send_all("ann", ["BEGIN aft"])
    expect send("ann", "DRAFT") == "OK 0"
  })
}

test "a mistyped command doesn't lose an open draft" {
  with_server(() => {
    send_all("ann", ["BEGIN aft", "WALL a slip 0 0 0 1x1"])
    expect send("ann", each("DARFT", "")) == "ERR unknown command"
    expect send("ann", "DRAFT") == "OK 1\nwall a slip 0 0 0 1x1"
  })
}

test "a draft outlasts a long silence, but not a line that's left unfinished" {
  with_server(() => {
    send_all("ann", ["BEGIN aft"])
    wait(59m)
    expect send("ann", "DRAFT") == "OK 0"
    expect not write_bytes("ann", "DRA", 29s).is_closed()
    expect write_bytes("ann", "", 2s).is_closed()
  })
}

test "a wall can be described again, or dropped" {
  with_server(() => {
    send_all("ann", ["BEGIN aft", "WALL a slip 0 0 0 1x1", "WALL b slip 0 0 0 2x2"])
    send_all("ann", ["WALL c slip 0 0 0 3x3", "WALL a book 0 0 0 4x4", "DROP b"])
    expect send("ann", "DROP b") == "ERR missing wall b"
    expect send("ann", "DRAFT") == "OK 2\nwall a book 0 0 0 4x4\nwall c slip 0 0 0 3x3"
  })
}

test "a cabin has at most 64 walls" {
  with_server(() => {
    send_all("ann", ["BEGIN aft"])
    send_all("ann", List.filled_by(64, i => "WALL w{i} slip 0 0 0 1x1").map(line => line[..]))
    expect send("ann", "WALL more slip 0 0 0 1x1") == "ERR full the cabin has 64 walls"
    expect send("ann", "WALL w63 slip 0 0 0 2x2") == "OK"
  })
}

// ## Choices

test "a choice shows each cut, with its allowance" {
  with_server(() => {
    stock_teak()
    send_all("ann", ["BEGIN aft", "WALL port book 5 1 1 900x200 700x150+200 900x200"])
    send_all("ann", ["CHOOSE port t1 1,2,4,5 0,10"])
    expect send("ann", "DRAFT") == """
      OK 5
      wall port book 5 1 1 900x200 700x150+200 900x200
      panel t1 1 910x210@0,10
      panel t1 2 710x160@200,60 turned
      panel t1 4 910x210@0,60
      spare t1 5 910x260@0,10
      """
  })
}

test "a choice that's rejected leaves the earlier one in place" {
  with_server(() => {
    stock_teak()
    send_all("ann", ["BEGIN aft", "WALL port slip 5 1 0 900x200 900x200"])
    send_all("ann", ["CHOOSE port t1 1,2 50,0"])
    before = send("ann", "DRAFT")
    expect send("ann", "CHOOSE port t1 1,2 49,0") == "ERR flawed leaf t1 2"
    expect send("ann", "CHOOSE port t1 3,4 91,0") == "ERR outside the edge of leaf t1 3"
    expect send("ann", "CHOOSE port t1 3,6 0,0") == "ERR sequence wall port may skip only 1"
    expect send("ann", "CHOOSE port t1 4,3 0,0") == "ERR sequence the leaves are out of order"
    expect send("ann", "CHOOSE port t1 3 0,0") == "ERR sequence wall port takes 2 leaves"
    expect send("ann", "CHOOSE port t1 6,7 0,0") == "ERR missing leaf t1 7"
    expect send("ann", "CHOOSE bow t1 3,4 0,0") == "ERR missing wall bow"
    expect send("ann", "DRAFT") == before
  })
}

test "two walls can't choose one leaf, but a wall can choose its own again" {
  with_server(() => {
    stock_teak()
    send_all("ann", ["BEGIN aft", "WALL port slip 0 0 1 900x200", "WALL bow slip 0 0 0 900x200"])
    send_all("ann", ["CHOOSE port t1 3,4 0,0"])
    expect send("ann", "CHOOSE bow t1 4 0,0") == "ERR chosen leaf t1 4 is on wall port"
    send_all("ann", ["CHOOSE port t1 4,5 0,0", "CHOOSE bow t1 3 0,0"])

    // Describing a wall again forgets its choice.
    send_all("ann", ["WALL port slip 0 0 1 950x200", "CHOOSE bow t1 4 0,0"])
  })
}

// ## Searches

test "runs are ranked by waste, and one can be chosen by its first three words" {
  with_server(() => {
    stock_teak()
    send_all("yard", ["LOG o1 oak", "LEAF o1 7 950x220", "LEAF o1 9 950x220"])
    send_all("ann", ["BEGIN aft", "WALL port book 5 1 0 900x200 900x200"])
    expect send("ann", "FETCH port 3") == """
      OK 3
      o1 7,9 0,0 waste 58000 skipped 1
      t1 1,2 50,0 waste 240000 skipped 0
      t1 2,3 50,0 waste 240000 skipped 0
      """
    expect send("ann", "FETCH port 1 SPECIES teak") == "OK 1\nt1 1,2 50,0 waste 240000 skipped 0"
    expect send("ann", "FETCH port 9 LOG o1") == "OK 1\no1 7,9 0,0 waste 58000 skipped 1"
    expect send("ann", "FETCH port 9 SPECIES elm") == "OK 0"
    expect send("ann", "FETCH port 9 LOG e1") == "ERR missing log e1"
    expect send("ann", "FETCH bow 9") == "ERR missing wall bow"

    for line in send("ann", "FETCH port 9").lines()[1..] {
      send_all("ann", ["CHOOSE port {line.words().list()[..3].join(" ")}"])
    }
  })
}

test "runs that tie are ranked by their logs' names, byte by byte" {
  with_aft(just_port, () => {
    for log in ["a9", "a10", "Z"] { send_all("ann", ["LOG {log} teak", "LEAF {log} 1 500x100"]) }

    send_all("ann", ["BEGIN fwd", "WALL p slip 0 0 0 400x100"])
    expect send("ann", "FETCH p 4") == """
      OK 4
      Z 1 0,0 waste 10000 skipped 0
      a10 1 0,0 waste 10000 skipped 0
      a9 1 0,0 waste 10000 skipped 0
      t 4 0,0 waste 180000 skipped 0
      """
  })
}

test "a search leaves out promised leaves and other walls' leaves, but not its wall's own" {
  with_server(() => {
    stock_teak()
    plan("aft", 1, 3)
    send_all("aft", ["COMMIT"])
    plan("fore", 2, 5)
    expect send("fore", "FETCH port 9") == "OK 1\nt1 2 50,0 waste 120000 skipped 0"
    expect send("fore", "FETCH bow 9") == "OK 1\nt1 5,6 0,0 waste 420000 skipped 0"
  })
}

test "the largest measurements fit exactly, or find nothing" {
  with_server(() => {
    send_all("yard", ["LOG t1 teak", "LEAF t1 9999 20000x20000"])
    send_all("ann", ["BEGIN aft", "WALL port book 20000 8 8{" 20000x20000+20000 1x1".repeat(16)}"])
    expect send("ann", "FETCH port 1000") == "OK 0"
    send_all("ann", ["WALL port book 0 8 0 20000x20000+20000"])
    expect send("ann", "FETCH port 1000") == "OK 1\nt1 9999 0,0 waste 0 skipped 0"
    expect send("ann", "CHOOSE port t1 9999 20000,20000") == "ERR outside the edge of leaf t1 9999"
    send_all("ann", ["CHOOSE port t1 9999 0,0", "COMMIT"])
  })
}

// ## Savepoints

test "a rollback restores the walls and choices, and forgets later savepoints" {
  with_server(() => {
    stock_teak()
    plan("aft", 1, 3)
    at_first = send("aft", "DRAFT")
    send_all("aft", ["SAVEPOINT first", "CHOOSE port t1 6 0,0", "SAVEPOINT second"])
    at_second = send("aft", "DRAFT")

    send_all("aft", ["DROP bow", "WALL door slip 0 0 0 1x1", "ROLLBACK second"])
    expect send("aft", "DRAFT") == at_second
    send_all("aft", ["ROLLBACK first"])
    expect send("aft", "ROLLBACK second") == "ERR missing savepoint second"
    expect send("aft", "DRAFT") == at_first

    // Leaf 6 is free for another wall now, and the savepoint can be used again.
    send_all("aft", ["CHOOSE bow t1 5,6 0,0", "ROLLBACK first", "COMMIT"])
    expect promises() == "aft - aft aft - -"
    send_all("aft", ["BEGIN fore"])
    expect send("aft", "ROLLBACK first") == "ERR missing savepoint first"
  })
}

test "a draft has at most 32 savepoints, and using a name again moves it" {
  with_server(() => {
    send_all("aft", ["BEGIN aft"])
    for i in 0..32 { send_all("aft", ["SAVEPOINT s{i}"]) }

    expect send("aft", "SAVEPOINT more") == "ERR full the draft has 32 savepoints"
    send_all("aft", ["WALL door slip 0 0 0 1x1", "SAVEPOINT s0", "DROP door", "ROLLBACK s0"])
    expect send("aft", "DRAFT") == "OK 1\nwall door slip 0 0 0 1x1"
    send_all("aft", ["ROLLBACK s31"])
    expect send("aft", "DRAFT") == "OK 0"
  })
}

test "a savepoint doesn't hold its leaves" {
  with_server(() => {
    stock_teak()
    plan("aft", 1, 3)
    send_all("aft", ["SAVEPOINT first", "CHOOSE port t1 2 50,0"])
    plan("fore", 1, 5)
    send_all("fore", ["COMMIT"])
    send_all("aft", ["ROLLBACK first"])
    expect send("aft", "COMMIT") == "ERR promised leaf t1 1 to cabin fore"
  })
}

// ## Commits

test "a commit promises the leaves and spares, until the cabin is released" {
  with_server(() => {
    stock_teak()
    plan("aft", 1, 3)
    cutting_list = send("aft", "DRAFT")
    expect promises() == "- - - - - -"

    send_all("aft", ["COMMIT"])
    expect promises() == "aft - aft aft - -"
    expect send("bo", "CABINS") == "OK 1\naft"
    expect send("bo", "CABIN aft") == cutting_list
    expect send("aft", "BEGIN aft") == "ERR exists cabin aft"

    send_all("bo", ["RELEASE aft"])
    expect promises() == "- - - - - -"
    expect send("bo", "CABIN aft") == "ERR missing cabin aft"
    expect send("bo", "RELEASE aft") == "ERR missing cabin aft"
  })
}

test "a cabin can't be committed until every wall has its leaves" {
  with_server(() => {
    stock_teak()
    expect send("aft", "COMMIT") == "ERR session BEGIN a cabin first"
    send_all("fore", ["BEGIN fore"])
    expect send("fore", "COMMIT") == "ERR incomplete the cabin has no walls"
    plan("aft", 1, 3)
    send_all("aft", ["WALL door slip 0 0 0 1x1"])
    expect send("aft", "COMMIT") == "ERR incomplete wall door has no leaves"
  })
}

test "a commit that has lost a leaf takes none, and its draft can be mended" {
  with_server(() => {
    stock_teak()
    plan("aft", 1, 3)
    plan("fore", 2, 4)
    send_all("aft", ["COMMIT"])
    expect send("fore", "COMMIT") == "ERR promised leaf t1 4 to cabin aft"
    expect promises() == "aft - aft aft - -"

    expect send("fore", "CHOOSE port t1 1 0,0") == "ERR promised leaf t1 1 to cabin aft"
    send_all("fore", ["CHOOSE bow t1 5,6 0,0", "COMMIT"])
    expect promises() == "aft fore aft aft fore fore"
  })
}

test "a commit sees what happened to its leaves after they were chosen" {
  with_server(() => {
    stock_teak()
    plan("aft", 1, 3)
    send_all("yard", ["FLAW t1 4 1x1@959,209"])  // in the corner of the spare's allowance
    expect send("aft", "COMMIT") == "ERR flawed leaf t1 4"
    send_all("yard", ["REMOVE t1 4"])
    expect send("aft", "COMMIT") == "ERR missing leaf t1 4"
    send_all("yard", ["LEAF t1 4 959x300"])
    expect send("aft", "COMMIT") == "ERR outside the edge of leaf t1 4"
    expect promises() == "- - - - - -"
  })
}

test "a promised leaf can't be removed, but takes a flaw in its cut or outside it" {
  with_server(() => {
    stock_teak()
    plan("aft", 1, 3)
    send_all("aft", ["COMMIT"])
    expect send("yard", "REMOVE t1 4") == "ERR promised leaf t1 4 to cabin aft"
    expect send("yard", "FLAW t1 4 1x1@959,209") == "OK 1\nspoiled aft"
    send_all("yard", ["FLAW t1 4 1x1@960,209", "RELEASE aft", "FLAW t1 4 1x1@959,209"])
  })
}

test "of two drafts with one name, only the first is committed" {
  with_server(() => {
    stock_teak()
    send_all("bo", ["BEGIN aft", "WALL door slip 0 0 0 1x1", "CHOOSE door t1 6 0,0"])
    plan("aft", 1, 3)
    send_all("aft", ["COMMIT"])
    expect send("bo", "COMMIT") == "ERR exists cabin aft"
  })
}

test "when two cabins commit one leaf at once, just one gets it" {
  with_server(() => {
    stock_teak()
    plan("aft", 1, 3)
    plan("fore", 2, 4)
    replies = simulate(only: [], () => tasks.map(["aft", "fore"], cabin => send(cabin, "COMMIT")))
    if replies[0] == "OK" {
      expect replies[1] == "ERR promised leaf t1 4 to cabin aft"
      expect promises() == "aft - aft aft - -"
    } else {
      expect replies == ["ERR promised leaf t1 4 to cabin fore", "OK"]
      expect promises() == "- fore - fore fore -"
    }
  })
}

test "when a flaw is recorded in a cut as it's committed, it spoils the cabin or stops the commit" {
  with_server(() => {
    stock_teak()
    plan("aft", 1, 3)
    replies = simulate(
      only: [],
      () => tasks.all(() => send("aft", "COMMIT"), () => send("yard", "FLAW t1 3 5x5@500,100")),
    )
    outcome = (replies.0, replies.1, send("reader", "CABINS"))
    expect outcome == ("OK", "OK 1\nspoiled aft", "OK 1\naft spoiled 1")
      or outcome == ("ERR flawed leaf t1 3", "OK", "OK 0")
  })
}

// ## Amendments

test "an amendment starts with its cabin's walls, and may end without changing them" {
  with_aft(port_and_door, () => {
    expect send("ann", "AMEND fwd") == "ERR missing cabin fwd"
    expect send("ann", each("AMEND", "AMEND aft port")) == "ERR bad usage: AMEND cabin"
    expect send("ann", "BEGIN aft") == "ERR exists cabin aft"
    send_all("ann", ["AMEND aft"])
    expect send("ann", "AMEND fwd") == "ERR session cabin aft is still open"
    expect send("ann", "DRAFT") == port_and_door_listing

    send_all("ann", ["DROP port", "DROP door"])
    expect send("ann", "COMMIT") == "ERR incomplete the cabin has no walls"
    expect send("ann", "CABIN aft") == port_and_door_listing
    send_all("ann", ["ABORT"])
    expect send("ann", "CABIN aft") == port_and_door_listing

    send_all("ann", ["AMEND aft", "COMMIT"])
    expect send("ann", "CABIN aft") == port_and_door_listing
    send_all("ann", ["AMEND aft", "DROP port"])
    close("ann")
    expect send("bo", "CABIN aft") == port_and_door_listing
    expect promises("t") == "aft aft aft aft aft - - -"
  })
}

test "an amendment is stale once its cabin has changed or gone" {
  with_aft(port_and_door, () => {
    send_all("ann", ["AMEND aft"])
    send_all("bo", ["AMEND aft"])
    send_all("ann", ["CHOOSE door t 7,8 0,0"])
    send_all("bo", ["DROP door", "COMMIT"])
    expect send("ann", "COMMIT") == stale_aft
    expect send("ann", "DRAFT") == port_and_door_listing.replace("t 4", "t 7").replace("t 5", "t 8")
    expect promises("t") == "aft aft aft - - - - -"

    send_all("ann", ["ABORT", "AMEND aft"])
    send_all("bo", if each(false, true) { ["RELEASE aft"] } else { ["CUT aft port", "RETIRE aft"] })
    expect send("ann", "COMMIT") == stale_aft
    expect send("ann", "CABINS") == "OK 0"
  })
}

test "an amendment isn't made stale by a flaw, a cut mark or a change that was undone" {
  with_aft(port_and_door, () => {
    send_all("ann", ["AMEND aft", "CHOOSE door t 7,8 0,0"])
    send_all("bo", ["AMEND aft", "DROP door", "COMMIT"])
    expect send("ann", "COMMIT") == stale_aft
    send_all("bo", ["AMEND aft", door_wall, "CHOOSE door t 4,5 0,0", "COMMIT", "CUT aft port"])
    expect send("bo", "FLAW t 2 20x20@500,100") == spoiled_aft
    send_all("ann", ["COMMIT"])
    expect promises("t") == "aft aft aft - - - aft aft"
  })
}

test "an amendment is no longer stale once its cabin has been committed again just as it was" {
  with_aft(just_port, () => {
    send_all("ann", ["AMEND aft", "CHOOSE port t 4,5,6 0,0"])
    send_all("bo", ["RELEASE aft"])
    expect send("ann", "COMMIT") == stale_aft
    send_all("bo", ["BEGIN aft", port_wall, "CHOOSE port t 1,2,3 0,0", "COMMIT"])
    expect send("ann", "COMMIT") == "OK"
    expect send("ann", "CABIN aft") == moved_port_listing
  })
}

test "an earlier error doesn't block COMMIT" {
  with_aft(just_port, () => {
    send_all("ann", ["AMEND aft"])
    expect send("ann", "WALL port book 5 1 1 900x200 800X200") == "ERR bad a size is LENGTHxWIDTH"
    send_all("ann", ["CHOOSE port t 1,2,3 50,10", "COMMIT"])
    expect send("ann", "CABIN aft") == """
      OK 4
      wall port book 5 1 1 900x200 900x200
      panel t 1 910x210@50,10
      panel t 2 910x210@50,10 turned
      spare t 3 910x210@50,10
      """
  })
}

test "COMMIT reports an incomplete draft, then a stale one, then a cut wall, and then a leaf" {
  with_aft(port_and_door, () => {
    send_all("ann", ["AMEND aft", "DROP port", "CHOOSE door t 7,8 0,0"])
    send_all("bo", ["REMOVE t 8"])
    expect send("ann", "COMMIT") == "ERR missing leaf t 8"
    send_all("bo", ["CUT aft door"])
    expect send("ann", "COMMIT") == "ERR in_use wall door is cut"
    send_all("bo", ["CUT aft port"])
    expect send("ann", "COMMIT") == port_is_cut
    send_all("bo", ["AMEND aft", "WALL bow slip 0 0 0 1x1", "CHOOSE bow t 6 0,0", "COMMIT"])
    expect send("ann", "COMMIT") == stale_aft
    send_all("ann", ["WALL hatch slip 0 0 0 1x1"])
    expect send("ann", "COMMIT") == "ERR incomplete wall hatch has no leaves"
    expect promises("t") == "aft aft aft aft aft aft -"
  })
}

test "one wall can be mended from its own leaves, which nobody else can take meanwhile" {
  with_aft(port_and_door, () => {
    expect send("ann", "FLAW t 4 20x20@500,100") == spoiled_aft
    send_all("ann", ["AMEND aft"])
    expect send("ann", "DRAFT") == port_and_door_listing
    expect send("ann", "FETCH door 9") == """
      OK 3
      t 5,6 0,0 waste 120000 skipped 0
      t 6,7 0,0 waste 120000 skipped 0
      t 7,8 0,0 waste 120000 skipped 0
      """
    send_all("ann", ["CHOOSE door t 5,6 0,0"])
    send_all("bo", ["BEGIN fwd", "WALL p slip 5 0 0 400x200"])
    expect send("bo", "CHOOSE p t 4 0,0") == "ERR promised leaf t 4 to cabin aft"
    send_all("ann", ["COMMIT"])
    expect send("bo", "CHOOSE p t 4 0,0") == "OK"

    before_and_after_restart(reader => {
      expect send(reader, "CABINS") == "OK 1\naft"
      expect send(reader, "LEAVES t") == """
        OK 8
        1 1000x220 promised aft
        2 1000x220 promised aft
        3 1000x220 promised aft
        4 1000x220 20x20@500,100
        5 1000x220 promised aft
        6 1000x220 promised aft
        7 1000x220
        8 1000x220
        """
    })
  })
}

test "an amendment can move leaves from one wall to another" {
  with_aft(port_and_door, () => {
    send_all("ann", ["AMEND aft"])
    expect send("ann", "CHOOSE door t 1,2 0,0") == "ERR chosen leaf t 1 is on wall port"
    send_all("ann", ["DROP port"])
    expect send("ann", "FETCH door 1") == "OK 1\nt 1,2 0,0 waste 120000 skipped 0"
    send_all("ann", ["CHOOSE door t 1,2 50,10", port_wall])
    expect send("ann", "FETCH port 1") == "OK 1\nt 3,4,5 0,0 waste 300000 skipped 0"
    send_all("ann", ["CHOOSE port t 3,4,5 0,0", "COMMIT"])
    expect send("ann", "CABIN aft") == """
      OK 7
      wall door slip 5 0 0 800x200 800x200
      panel t 1 810x210@50,10
      panel t 2 810x210@50,10
      wall port book 5 1 1 900x200 900x200
      panel t 3 910x210@0,0
      panel t 4 910x210@0,0 turned
      spare t 5 910x210@0,0
      """
  })
}

test "a spoiled wall may wait unchanged, but one that's changed has to be clear" {
  with_aft(port_and_door, () => {
    expect send("ann", "FLAW t 2 20x20@500,100") == spoiled_aft
    send_all("ann", ["AMEND aft", "SAVEPOINT s", port_wall])
    expect send("ann", "CHOOSE port t 1,2,3 0,0") == "ERR flawed leaf t 2"
    send_all("ann", ["ROLLBACK s", "CHOOSE door t 4,5 50,0"])
    expect send("ann", "FLAW t 5 10x10@60,50") == spoiled_aft
    expect send("ann", "COMMIT") == "ERR flawed leaf t 5"
    send_all("ann", ["CHOOSE door t 4,5 70,0", "COMMIT"])
    expect send("ann", "CABINS") == "OK 1\naft spoiled 1"
    expect send("ann", "CABIN aft")
      == port_and_door_listing
        .replace("panel t 2", "spoiled panel t 2")
        .replace("810x210@0", "810x210@70")
  })
}

test "a wall that's chosen just as it was is unchanged, but the same cuts alone don't make it so" {
  (wall, skips, reply) =
    each(("door", 0, "OK"), ("hatch", 0, "ERR flawed leaf t 4"), ("door", 1, "ERR flawed leaf t 4"))
  with_aft(port_and_door, () => {
    send_all("ann", ["AMEND aft", "DROP door", "WALL {wall} slip 5 {skips} 0 800x200 800x200"])
    send_all("ann", ["CHOOSE {wall} t 4,5 0,0"])
    expect send("bo", "FLAW t 4 20x20@500,100") == spoiled_aft
    expect send("ann", "COMMIT") == reply
  })
}

test "putting the walls in another order leaves them unchanged, but makes other amendments stale" {
  with_aft(port_and_door, () => {
    send_all("ann", ["AMEND aft", "DROP port", port_wall, "CHOOSE port t 1,2,3 0,0"])
    send_all("bo", ["AMEND aft", "CUT aft port"])
    send_all("ann", ["COMMIT"])
    expect send("ann", "CABIN aft").lines()[4] == "cut wall port book 5 1 1 900x200 900x200"
    expect send("bo", "COMMIT") == stale_aft
  })
}

test "a new draft doesn't become an amendment when a cabin takes its name" {
  with_aft(port_and_door, () => {
    for joiner in ["ann", "bo"] { send_all(joiner, ["BEGIN fwd", door_wall]) }

    send_all("bo", ["CHOOSE door t 7,8 0,0", "COMMIT"])
    expect send("ann", "FETCH door 9") == "OK 0"
    expect send("ann", "CHOOSE door t 7,8 0,0") == "ERR promised leaf t 7 to cabin fwd"
    send_all("ann", ["CUT fwd door", "DROP door"])
  })
}

test "a wall that's cut during an amendment keeps its leaves" {
  with_aft(port_and_door, () => {
    send_all("ann", ["AMEND aft", "SAVEPOINT s", "DROP port"])
    send_all("bo", ["CUT aft port"])
    expect send("ann", "FETCH door 1") == "OK 1\nt 4,5 0,0 waste 120000 skipped 0"
    expect send("ann", "CHOOSE door t 1,2 0,0") == "ERR promised leaf t 1 to cabin aft"
    for request in ["COMMIT", port_wall, "DROP port", "CHOOSE port t 1 0,0"] {
      expect send("ann", request) == port_is_cut
    }

    send_all("ann", ["ROLLBACK s", "CHOOSE door t 7,8 0,0", "COMMIT"])
    expect send("ann", "CABIN aft")
      == port_and_door_listing
        .replace("wall port", "cut wall port")
        .replace("t 4", "t 7")
        .replace("t 5", "t 8")
  })
}

test "a botched wall is made again under a new name, and keeps its own spare" {
  with_aft(just_port, () => {
    send_all("ann", ["CUT aft port", "AMEND aft", "WALL again book 5 0 0 900x200 900x200"])
    expect send("ann", "FETCH again 1") == "OK 1\nt 4,5 0,0 waste 80000 skipped 0"
    expect send("ann", "CHOOSE again t 3,4 0,0") == "ERR chosen leaf t 3 is on wall port"
    send_all("ann", ["CHOOSE again t 4,5 0,0", "COMMIT"])
    expect send("ann", "RETIRE aft") == "ERR incomplete wall again is not cut"
    send_all("ann", ["CUT aft again", "RETIRE aft"])
    expect send("ann", "LEAVES t") == "OK 3\n6 1000x220\n7 1000x220\n8 1000x220"
  })
}

test "of two amendments that are committed at once, just one lands" {
  with_aft(port_and_door, () => {
    send_all("ann", ["AMEND aft", "DROP port"])
    send_all("bo", ["AMEND aft", "CHOOSE door t 7,8 0,0"])
    replies = simulate(only: [], () => tasks.map(["ann", "bo"], joiner => send(joiner, "COMMIT")))
    outcome = (replies[0], replies[1], promises("t"))
    expect outcome == ("OK", stale_aft, "- - - aft aft - - -")
      or outcome == (stale_aft, "OK", "aft aft aft - - - aft aft")
  })
}

test "when a wall is cut as an amendment drops it, just one of them succeeds" {
  with_aft(port_and_door, () => {
    send_all("ann", ["AMEND aft", "DROP port"])
    replies = simulate(
      only: [],
      () => tasks.all(() => send("ann", "COMMIT"), () => send("bo", "CUT aft port")),
    )
    outcome = (replies.0, replies.1, promises("t"))
    expect outcome == ("OK", "ERR missing wall port", "- - - aft aft - - -")
      or outcome == (port_is_cut, "OK", "aft aft aft aft aft - - -")
  })
}

test "nobody can take a leaf while an amendment moves it" {
  with_server(() => {
    stock_teak()
    plan("fore", 2, 4)
    plan("aft", 1, 3)
    send_all("aft", ["COMMIT", "AMEND aft", "DROP bow", "CHOOSE port t1 4 0,0"])
    (amended, committed, seen) = simulate(
      only: [],
      () => tasks.all(() => send("aft", "COMMIT"), () => send("fore", "COMMIT"), () => promises()),
    )
    expect (amended, committed) == ("OK", "ERR promised leaf t1 4 to cabin aft")
    expect seen is "aft - aft aft - -" | "- - - aft - -"
  })
}
