// CUT marks a wall as cut, and RETIRE ends a cabin whose walls all are.
import tasks
import server/scenarios
import ./helpers { before_and_after_restart, promises, send, send_all, with_server }
import ./setups {
  door_wall, expect_no_change, just_port, lines_without_leaf_2, long_port, long_port_lines,
  moved_port_listing, plan, port_and_door, port_and_door_listing, port_is_cut, port_wall, spoil,
  spoiled_aft, stale_aft, stock_teak, tall_port, with_aft,
}

with scenarios

// ## Marking a wall

test "a cut wall is marked, and its cabin can be retired but not released" {
  with_aft(port_and_door, () => {
    leaves = send("ann", "LEAVES t")
    send_all("ann", ["CUT aft port", "CUT aft port"])
    before_and_after_restart(reader => {
      expect send(reader, "CABIN aft")
        == port_and_door_listing.replace("wall port", "cut wall port")
      expect send(reader, "RELEASE aft") == port_is_cut
      expect send(reader, "LEAVES t") == leaves
      expect send(reader, "CABINS") == "OK 1\naft"
    })

    send_all("bo", ["AMEND aft"])
    expect send("bo", "DRAFT") == port_and_door_listing
    for request in ["DROP port", "WALL port slip 5 0 0 400x200", "CHOOSE port t 6,7,8 0,0"] {
      expect send("bo", request) == port_is_cut
    }

    send_all("bo", ["DROP door", "COMMIT", "RETIRE aft"])
    expect send("bo", "LEAVES t")
      == "OK 5\n4 1000x220\n5 1000x220\n6 1000x220\n7 1000x220\n8 1000x220"

    // The mark ends with its cabin.
    send_all("bo", ["BEGIN aft", port_wall, "CHOOSE port t 6,7,8 0,0", "COMMIT"])
    expect send("bo", "RELEASE aft") == "OK"
  })
}

test "only a committed wall can be cut" {
  with_aft(port_and_door, () => {
    send_all("ann", ["BEGIN fwd", port_wall, "CHOOSE port t 6,7,8 0,0"])
    expect send("ann", "CUT fwd port") == "ERR missing cabin fwd"
    expect send("ann", "CUT aft bow") == "ERR missing wall bow"
    expect send("ann", each("CUT aft", "CUT aft port door"))
      == "ERR bad usage: CUT cabin wall [log numbers]"
    expect send("ann", "CABIN aft") == port_and_door_listing
    send_all("ann", ["CUT aft port", "COMMIT", "RELEASE fwd"])
  })
}

test "a spoiled wall can be cut, and a cut wall can be spoiled" {
  with_aft(port_and_door, () => {
    expect send("ann", "FLAW t 4 20x20@500,100") == spoiled_aft
    send_all("ann", ["CUT aft door"])
    expect send("ann", "FLAW t 5 20x20@500,100") == spoiled_aft
    expect send("ann", "CABINS") == "OK 1\naft spoiled 2"
    expect send("ann", "CABIN aft").lines()[5..].join("\n") == """
      cut wall door slip 5 0 0 800x200 800x200
      spoiled panel t 4 810x210@0,0
      spoiled panel t 5 810x210@0,0
      """
  })
}

test "RELEASE names the cabin's first cut wall, whichever was cut first" {
  with_aft(port_and_door, () => {
    send_all("ann", ["CUT aft door"])
    expect send("ann", "RELEASE aft") == "ERR in_use wall door is cut"
    send_all("ann", ["CUT aft port"])
    expect send("ann", "RELEASE aft") == port_is_cut
  })
}

// ## Naming its leaves

const stale_port = "ERR stale wall port"

test "a CUT that names its leaves is refused once the wall has moved, even if it's already cut" {
  with_aft(long_port, () => {
    send_all("bo", ["AMEND aft", "CHOOSE port t 4,5,6,7,8 0,0", "COMMIT"])
    expect_no_change("CUT aft port t 1,2,3,4,5", stale_port)
    send_all("ann", ["AMEND aft", "CHOOSE port t 1,2,3,4,5 20,0", "COMMIT"])
    send_all("ann", ["CUT aft port t 1,2,3,4,5", "CUT aft port t 1,2,3,4,5"])
    before_and_after_restart(joiner => {
      expect send(joiner, "CABIN aft") == "OK 6\ncut {long_port_lines}"
      expect send(joiner, "CUT aft port t 4,5,6,7,8") == stale_port
    })
  })
}

test "CUT has to name the wall's log and all of its leaves, in order" {
  with_aft(long_port, () => {
    for leaves in ["t 1,2,3", "t 2,1,3,4,5", "u 1,2,3,4,5", "t 1,2,3,4,5,5"] {
      expect_no_change("CUT aft port {leaves}", stale_port)
    }

    expect_no_change("CUT fwd port t 1", "ERR missing cabin fwd")
    expect_no_change("CUT aft bow t 1", "ERR missing wall bow")
    expect_no_change(
      "CUT fwd port t 1,x",
      "ERR bad a leaf's number is a whole number from 1 to 9999",
    )
    expect_no_change("CUT fwd port t/ 1", "ERR bad a name is 1 to 64 letters, digits, -, _ or .")
    for request in ["CUT aft port t", "CUT aft port t 1,2,3,4,5 20,0"] {
      expect_no_change(request, "ERR bad usage: CUT cabin wall [log numbers]")
    }

    spoil([2])
    expect send("ann", "SPARE aft port") == "OK 5\n{lines_without_leaf_2}"
    expect_no_change("CUT aft port t 1,2,3,4,5", stale_port)
    expect send("ann", "CUT aft port t 1,3,4,5") == "OK"
  })
}

test "CUT goes by the committed wall, and not by what my draft has chosen for it" {
  with_aft(just_port, () => {
    send_all("ann", ["AMEND aft", "CHOOSE port t 4,5,6 0,0"])
    expect send("ann", "CUT aft port t 4,5,6") == stale_port
    expect send("ann", "CUT aft port t 1,2,3") == "OK"
    expect send("ann", "COMMIT") == port_is_cut
    expect send("ann", "DRAFT") == moved_port_listing
  })
}

test "CUT compares nothing about the wall but its leaves" {
  with_aft(long_port, () => {
    send_all("bo", ["AMEND aft", "WALL port slip 0 0 4 50x50", "CHOOSE port t 1,2,3,4,5 9,9"])
    send_all("bo", ["COMMIT"])
    expect send("ann", "CUT aft port t 1,2,3,4,5") == "OK"
    expect send("ann", "CABIN aft").lines()[1] == "cut wall port slip 0 0 4 50x50"
  })
}

test "when a wall is moved as its leaves are named in a CUT, just one of them succeeds" {
  with_aft(long_port, () => {
    send_all("bo", ["AMEND aft", "CHOOSE port t 4,5,6,7,8 0,0"])
    replies = simulate(
      only: [],
      () => tasks.all(() => send("ann", "CUT aft port t 1,2,3,4,5"), () => send("bo", "COMMIT")),
    )
    outcome = (replies.0, replies.1, promises("t"))
    expect outcome == ("OK", port_is_cut, "aft aft aft aft aft - - -")
      or outcome == (stale_port, "OK", "- - - aft aft aft aft aft")
  })
}

// ## Retiring

test "a retired cabin takes its panels, spares and spoiled leaves, and frees its name" {
  with_aft(tall_port, () => {
    expect send("ann", "FLAW t 2 20x20@700,100") == spoiled_aft
    send_all("ann", ["CUT aft port", "RETIRE aft"])
    before_and_after_restart(reader => {
      expect send(reader, "LOGS") == "OK 1\nt teak 3"
      expect send(reader, "LEAVES t") == "OK 3\n3 2400x300\n5 2400x300\n6 2400x300"
      expect send(reader, "CABINS") == "OK 0"
    })

    expect send("bo", "RETIRE aft") == "ERR missing cabin aft"
    expect send("bo", "RELEASE aft") == "ERR missing cabin aft"
    expect send("bo", "RETIRE") == "ERR bad usage: RETIRE cabin"
    expect send("bo", "RETIRE aft fwd") == "ERR bad usage: RETIRE cabin"
    send_all("bo", ["BEGIN aft", "WALL p slip 10 1 0 1900x250 1900x250"])
    expect send("bo", "FETCH p 5") == """
      OK 2
      t 5,6 0,0 waste 490000 skipped 0
      t 3,5 0,0 waste 490000 skipped 1
      """
  })
}

test "retiring a cabin leaves alone another that lies among its leaves, and their log" {
  with_aft(tall_port, () => {
    send_all("ann", ["BEGIN fwd", "WALL p slip 10 1 1 1900x250 1900x250", "CHOOSE p t 3,5,6 0,0"])
    expect send("ann", "RETIRE fwd") == "ERR missing cabin fwd"
    send_all("ann", ["COMMIT"])
    cutting_list = send("ann", "CABIN fwd")

    send_all("ann", ["CUT aft port", "RETIRE aft"])
    expect send("ann", "CABIN fwd") == cutting_list
    expect send("ann", "LEAVES t") == """
      OK 3
      3 2400x300 promised fwd
      5 2400x300 promised fwd
      6 2400x300 promised fwd
      """

    send_all("ann", ["CUT fwd p", "RETIRE fwd"])
    expect send("ann", "LOGS") == "OK 1\nt teak 0"
    expect send("ann", "LEAF t 4 2400x300") == "OK"
  })
}

test "a draft is left alone when the cabin that took its leaf is spoiled, and then retired" {
  with_server(() => {
    stock_teak()
    plan("fore", 2, 4)
    draft = send("fore", "DRAFT")
    plan("aft", 1, 3)
    send_all("aft", ["COMMIT"])
    expect send("yard", "FLAW t1 4 5x5@500,100") == spoiled_aft
    expect send("fore", "DRAFT") == draft

    send_all("fore", ["CUT aft port", "CUT aft bow", "RETIRE aft"])
    expect send("fore", "DRAFT") == draft
    expect send("fore", "COMMIT") == "ERR missing leaf t1 4"

    // A leaf that's recorded again doesn't have the old one's flaw.
    send_all("fore", ["LEAF t1 4 1000x300", "COMMIT"])
    expect send("fore", "CABIN fore") == draft
  })
}

test "nobody can take a leaf while its cabin is being retired" {
  with_server(() => {
    stock_teak()
    plan("fore", 2, 4)
    plan("aft", 1, 3)
    send_all("aft", ["COMMIT", "CUT aft port", "CUT aft bow"])
    (retired, committed, listed) = simulate(
      only: [],
      () => tasks.all(
        () => send("aft", "RETIRE aft"),
        () => send("fore", "COMMIT"),
        () => promises(),
      ),
    )
    expect retired == "OK"
    expect committed is "ERR promised leaf t1 4 to cabin aft" | "ERR missing leaf t1 4"
    expect listed is "aft - aft aft - -" | "- - -"
    expect promises() == "- - -"
  })
}

test "RETIRE names the cabin's first wall that isn't cut, and removes nothing until all are" {
  with_aft(long_port, () => {
    send_all("ann", ["AMEND aft", door_wall, "CHOOSE door t 6,7 0,0", "COMMIT"])
    expect_no_change("RETIRE aft", "ERR incomplete wall port is not cut")
    send_all("ann", ["CUT aft port"])
    expect_no_change("RETIRE aft", "ERR incomplete wall door is not cut")
    expect promises("t") == "aft aft aft aft aft aft aft -"

    send_all("ann", ["CUT aft door", "RETIRE aft"])
    expect send("ann", "LEAVES t") == "OK 1\n8 1000x220"
    expect send("ann", "RETIRE aft") == "ERR missing cabin aft"
  })
}

test "when a wall is added as its cabin is retired, it's refused or it keeps its leaves" {
  with_aft(long_port, () => {
    send_all("bo", ["CUT aft port", "AMEND aft", door_wall, "CHOOSE door t 6,7 0,0"])
    replies = simulate(
      only: [],
      () => tasks.all(() => send("ann", "RETIRE aft"), () => send("bo", "COMMIT")),
    )
    outcome = (replies.0, replies.1, promises("t"))
    expect outcome == ("OK", stale_aft, "- - -")
      or outcome == ("ERR incomplete wall door is not cut", "OK", "aft aft aft aft aft aft aft -")
  })
}

test "a repeated RETIRE leaves a newer cabin of that name alone, until its walls are cut" {
  with_aft(long_port, () => {
    send_all("ann", ["CUT aft port", "RETIRE aft"])
    send_all("bo", ["BEGIN aft", "WALL w slip 5 0 0 900x200", "CHOOSE w t 6 0,0", "COMMIT"])
    expect send("ann", "RETIRE aft") == "ERR incomplete wall w is not cut"
    expect send("ann", "LEAVES t") == "OK 3\n6 1000x220 promised aft\n7 1000x220\n8 1000x220"

    send_all("bo", ["CUT aft w"])
    expect send("ann", "RETIRE aft") == "OK"
  })
}
