// AMEND opens a draft of a committed cabin, and COMMIT replaces its walls with the draft's.
import tasks
import server/scenarios { close }
import ./helpers { before_and_after_restart, promises, send, send_all, with_server }
import ./setups {
  door_wall, just_port, moved_port_listing, plan, port_and_door, port_and_door_listing, port_is_cut,
  port_wall, spoiled_aft, stale_aft, stock_teak, with_aft,
}

with scenarios

test "an amendment starts with its cabin's walls, and may end without changing them" {
  with_aft(port_and_door, () => {
    expect send("ann", "AMEND fwd") == "ERR missing cabin fwd"
    expect send("ann", each("AMEND", "AMEND aft port")) == "ERR bad usage: AMEND cabin"
    expect send("ann", "BEGIN aft") == "ERR exists cabin aft"
    send_all("ann", ["AMEND aft"])
    expect send("ann", "AMEND fwd") == "ERR session cabin aft is still open"
    expect send("ann", "DRAFT") == port_and_door_listing

    send_all("ann", ["DROP port", "DROP door"])
    expect send("ann", "COMMIT") == "ERR incomplete the cabin has no walls"
    expect send("ann", "CABIN aft") == port_and_door_listing
    send_all("ann", ["ABORT"])
    expect send("ann", "CABIN aft") == port_and_door_listing

    send_all("ann", ["AMEND aft", "COMMIT"])
    expect send("ann", "CABIN aft") == port_and_door_listing
    send_all("ann", ["AMEND aft", "DROP port"])
    close("ann")
    expect send("bo", "CABIN aft") == port_and_door_listing
    expect promises("t") == "aft aft aft aft aft - - -"
  })
}

test "an amendment is stale once its cabin has changed or gone" {
  with_aft(port_and_door, () => {
    send_all("ann", ["AMEND aft"])
    send_all("bo", ["AMEND aft"])
    send_all("ann", ["CHOOSE door t 7,8 0,0"])
    send_all("bo", ["DROP door", "COMMIT"])
    expect send("ann", "COMMIT") == stale_aft
    expect send("ann", "DRAFT") == port_and_door_listing.replace("t 4", "t 7").replace("t 5", "t 8")
    expect promises("t") == "aft aft aft - - - - -"

    send_all("ann", ["ABORT", "AMEND aft"])
    send_all("bo", if each(false, true) { ["RELEASE aft"] } else { ["CUT aft port", "RETIRE aft"] })
    expect send("ann", "COMMIT") == stale_aft
    expect send("ann", "CABINS") == "OK 0"
  })
}

test "an amendment isn't made stale by a flaw, a cut mark or a change that was undone" {
  with_aft(port_and_door, () => {
    send_all("ann", ["AMEND aft", "CHOOSE door t 7,8 0,0"])
    send_all("bo", ["AMEND aft", "DROP door", "COMMIT"])
    expect send("ann", "COMMIT") == stale_aft
    send_all("bo", ["AMEND aft", door_wall, "CHOOSE door t 4,5 0,0", "COMMIT", "CUT aft port"])
    expect send("bo", "FLAW t 2 20x20@500,100") == spoiled_aft
    send_all("ann", ["COMMIT"])
    expect promises("t") == "aft aft aft - - - aft aft"
  })
}

test "an amendment is no longer stale once its cabin has been committed again just as it was" {
  with_aft(just_port, () => {
    send_all("ann", ["AMEND aft", "CHOOSE port t 4,5,6 0,0"])
    send_all("bo", ["RELEASE aft"])
    expect send("ann", "COMMIT") == stale_aft
    send_all("bo", ["BEGIN aft", port_wall, "CHOOSE port t 1,2,3 0,0", "COMMIT"])
    expect send("ann", "COMMIT") == "OK"
    expect send("ann", "CABIN aft") == moved_port_listing
  })
}

test "an earlier error doesn't block COMMIT" {
  with_aft(just_port, () => {
    send_all("ann", ["AMEND aft"])
    expect send("ann", "WALL port book 5 1 1 900x200 800X200") == "ERR bad a size is LENGTHxWIDTH"
    send_all("ann", ["CHOOSE port t 1,2,3 50,10", "COMMIT"])
    expect send("ann", "CABIN aft") == """
      OK 4
      wall port book 5 1 1 900x200 900x200
      panel t 1 910x210@50,10
      panel t 2 910x210@50,10 turned
      spare t 3 910x210@50,10
      """
  })
}

test "COMMIT reports an incomplete draft, then a stale one, then a cut wall, and then a leaf" {
  with_aft(port_and_door, () => {
    send_all("ann", ["AMEND aft", "DROP port", "CHOOSE door t 7,8 0,0"])
    send_all("bo", ["REMOVE t 8"])
    expect send("ann", "COMMIT") == "ERR missing leaf t 8"
    send_all("bo", ["CUT aft door"])
    expect send("ann", "COMMIT") == "ERR in_use wall door is cut"
    send_all("bo", ["CUT aft port"])
    expect send("ann", "COMMIT") == port_is_cut
    send_all("bo", ["AMEND aft", "WALL bow slip 0 0 0 1x1", "CHOOSE bow t 6 0,0", "COMMIT"])
    expect send("ann", "COMMIT") == stale_aft
    send_all("ann", ["WALL hatch slip 0 0 0 1x1"])
    expect send("ann", "COMMIT") == "ERR incomplete wall hatch has no leaves"
    expect promises("t") == "aft aft aft aft aft aft -"
  })
}

test "one wall can be mended from its own leaves, which nobody else can take meanwhile" {
  with_aft(port_and_door, () => {
    expect send("ann", "FLAW t 4 20x20@500,100") == spoiled_aft
    send_all("ann", ["AMEND aft"])
    expect send("ann", "DRAFT") == port_and_door_listing
    expect send("ann", "FETCH door 9") == """
      OK 3
      t 5,6 0,0 waste 120000 skipped 0
      t 6,7 0,0 waste 120000 skipped 0
      t 7,8 0,0 waste 120000 skipped 0
      """
    send_all("ann", ["CHOOSE door t 5,6 0,0"])
    send_all("bo", ["BEGIN fwd", "WALL p slip 5 0 0 400x200"])
    expect send("bo", "CHOOSE p t 4 0,0") == "ERR promised leaf t 4 to cabin aft"
    send_all("ann", ["COMMIT"])
    expect send("bo", "CHOOSE p t 4 0,0") == "OK"

    before_and_after_restart(reader => {
      expect send(reader, "CABINS") == "OK 1\naft"
      expect send(reader, "LEAVES t") == """
        OK 8
        1 1000x220 promised aft
        2 1000x220 promised aft
        3 1000x220 promised aft
        4 1000x220 20x20@500,100
        5 1000x220 promised aft
        6 1000x220 promised aft
        7 1000x220
        8 1000x220
        """
    })
  })
}

test "an amendment can move leaves from one wall to another" {
  with_aft(port_and_door, () => {
    send_all("ann", ["AMEND aft"])
    expect send("ann", "CHOOSE door t 1,2 0,0") == "ERR chosen leaf t 1 is on wall port"
    send_all("ann", ["DROP port"])
    expect send("ann", "FETCH door 1") == "OK 1\nt 1,2 0,0 waste 120000 skipped 0"
    send_all("ann", ["CHOOSE door t 1,2 50,10", port_wall])
    expect send("ann", "FETCH port 1") == "OK 1\nt 3,4,5 0,0 waste 300000 skipped 0"
    send_all("ann", ["CHOOSE port t 3,4,5 0,0", "COMMIT"])
    expect send("ann", "CABIN aft") == """
      OK 7
      wall door slip 5 0 0 800x200 800x200
      panel t 1 810x210@50,10
      panel t 2 810x210@50,10
      wall port book 5 1 1 900x200 900x200
      panel t 3 910x210@0,0
      panel t 4 910x210@0,0 turned
      spare t 5 910x210@0,0
      """
  })
}

test "a spoiled wall may wait unchanged, but one that's changed has to be clear" {
  with_aft(port_and_door, () => {
    expect send("ann", "FLAW t 2 20x20@500,100") == spoiled_aft
    send_all("ann", ["AMEND aft", "SAVEPOINT s", port_wall])
    expect send("ann", "CHOOSE port t 1,2,3 0,0") == "ERR flawed leaf t 2"
    send_all("ann", ["ROLLBACK s", "CHOOSE door t 4,5 50,0"])
    expect send("ann", "FLAW t 5 10x10@60,50") == spoiled_aft
    expect send("ann", "COMMIT") == "ERR flawed leaf t 5"
    send_all("ann", ["CHOOSE door t 4,5 70,0", "COMMIT"])
    expect send("ann", "CABINS") == "OK 1\naft spoiled 1"
    expect send("ann", "CABIN aft")
      == port_and_door_listing
        .replace("panel t 2", "spoiled panel t 2")
        .replace("810x210@0", "810x210@70")
  })
}

test "a wall that's chosen just as it was is unchanged, but the same cuts alone don't make it so" {
  (wall, skips, reply) =
    each(("door", 0, "OK"), ("hatch", 0, "ERR flawed leaf t 4"), ("door", 1, "ERR flawed leaf t 4"))
  with_aft(port_and_door, () => {
    send_all("ann", ["AMEND aft", "DROP door", "WALL {wall} slip 5 {skips} 0 800x200 800x200"])
    send_all("ann", ["CHOOSE {wall} t 4,5 0,0"])
    expect send("bo", "FLAW t 4 20x20@500,100") == spoiled_aft
    expect send("ann", "COMMIT") == reply
  })
}

test "putting the walls in another order leaves them unchanged, but makes other amendments stale" {
  with_aft(port_and_door, () => {
    send_all("ann", ["AMEND aft", "DROP port", port_wall, "CHOOSE port t 1,2,3 0,0"])
    send_all("bo", ["AMEND aft", "CUT aft port"])
    send_all("ann", ["COMMIT"])
    expect send("ann", "CABIN aft").lines()[4] == "cut wall port book 5 1 1 900x200 900x200"
    expect send("bo", "COMMIT") == stale_aft
  })
}

test "a new draft doesn't become an amendment when a cabin takes its name" {
  with_aft(port_and_door, () => {
    for joiner in ["ann", "bo"] { send_all(joiner, ["BEGIN fwd", door_wall]) }

    send_all("bo", ["CHOOSE door t 7,8 0,0", "COMMIT"])
    expect send("ann", "FETCH door 9") == "OK 0"
    expect send("ann", "CHOOSE door t 7,8 0,0") == "ERR promised leaf t 7 to cabin fwd"
    send_all("ann", ["CUT fwd door", "DROP door"])
  })
}

test "a wall that's cut during an amendment keeps its leaves" {
  with_aft(port_and_door, () => {
    send_all("ann", ["AMEND aft", "SAVEPOINT s", "DROP port"])
    send_all("bo", ["CUT aft port"])
    expect send("ann", "FETCH door 1") == "OK 1\nt 4,5 0,0 waste 120000 skipped 0"
    expect send("ann", "CHOOSE door t 1,2 0,0") == "ERR promised leaf t 1 to cabin aft"
    for request in ["COMMIT", port_wall, "DROP port", "CHOOSE port t 1 0,0"] {
      expect send("ann", request) == port_is_cut
    }

    send_all("ann", ["ROLLBACK s", "CHOOSE door t 7,8 0,0", "COMMIT"])
    expect send("ann", "CABIN aft")
      == port_and_door_listing
        .replace("wall port", "cut wall port")
        .replace("t 4", "t 7")
        .replace("t 5", "t 8")
  })
}

test "a botched wall is made again under a new name, and keeps its own spare" {
  with_aft(just_port, () => {
    send_all("ann", ["CUT aft port", "AMEND aft", "WALL again book 5 0 0 900x200 900x200"])
    expect send("ann", "FETCH again 1") == "OK 1\nt 4,5 0,0 waste 80000 skipped 0"
    expect send("ann", "CHOOSE again t 3,4 0,0") == "ERR chosen leaf t 3 is on wall port"
    send_all("ann", ["CHOOSE again t 4,5 0,0", "COMMIT"])
    expect send("ann", "RETIRE aft") == "ERR incomplete wall again is not cut"
    send_all("ann", ["CUT aft again", "RETIRE aft"])
    expect send("ann", "LEAVES t") == "OK 3\n6 1000x220\n7 1000x220\n8 1000x220"
  })
}

test "of two amendments that are committed at once, just one lands" {
  with_aft(port_and_door, () => {
    send_all("ann", ["AMEND aft", "DROP port"])
    send_all("bo", ["AMEND aft", "CHOOSE door t 7,8 0,0"])
    replies = simulate(only: [], () => tasks.map(["ann", "bo"], joiner => send(joiner, "COMMIT")))
    outcome = (replies[0], replies[1], promises("t"))
    expect outcome == ("OK", stale_aft, "- - - aft aft - - -")
      or outcome == (stale_aft, "OK", "aft aft aft - - - aft aft")
  })
}

test "when a wall is cut as an amendment drops it, just one of them succeeds" {
  with_aft(port_and_door, () => {
    send_all("ann", ["AMEND aft", "DROP port"])
    replies = simulate(
      only: [],
      () => tasks.all(() => send("ann", "COMMIT"), () => send("bo", "CUT aft port")),
    )
    outcome = (replies.0, replies.1, promises("t"))
    expect outcome == ("OK", "ERR missing wall port", "- - - aft aft - - -")
      or outcome == (port_is_cut, "OK", "aft aft aft aft aft - - -")
  })
}

test "nobody can take a leaf while an amendment moves it" {
  with_server(() => {
    stock_teak()
    plan("fore", 2, 4)
    plan("aft", 1, 3)
    send_all("aft", ["COMMIT", "AMEND aft", "DROP bow", "CHOOSE port t1 4 0,0"])
    (amended, committed, listed) = simulate(
      only: [],
      () => tasks.all(() => send("aft", "COMMIT"), () => send("fore", "COMMIT"), () => promises()),
    )
    expect (amended, committed) == ("OK", "ERR promised leaf t1 4 to cabin aft")
    expect listed is "aft - aft aft - -" | "- - - aft - -"
  })
}
