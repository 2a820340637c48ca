// SPARE mends a spoiled wall from its spares.
import tasks
import server/scenarios { set_disk_fault, write_bytes }
import ./helpers { before_and_after_restart, promises, send, send_all }
import ./setups {
  expect_no_change, just_port, lines_without_leaf_2, long_port_and_door, long_port_lines,
  port_is_cut, spoil, stale_aft, with_aft,
}

with scenarios

const door_lines = """
  wall door slip 5 0 0 800x200 800x200
  panel t 6 810x210@0,0
  panel t 7 810x210@0,0
  """

const too_few_spares = "ERR sequence wall port has too few spares"

test "SPARE frees a spoiled panel's leaf, and moves the later leaves up" {
  with_aft(long_port_and_door, () => {
    spoil([2])
    expect send("ann", "SPARE aft port") == "OK 5\n{lines_without_leaf_2}"
    before_and_after_restart(reader => {
      expect send(reader, "CABIN aft") == "OK 8\n{lines_without_leaf_2}\n{door_lines}"
      expect send(reader, "CABINS") == "OK 1\naft"
      expect send(reader, "LEAVES t") == """
        OK 8
        1 1000x220 promised aft
        2 1000x220 20x20@500,100
        3 1000x220 promised aft
        4 1000x220 promised aft
        5 1000x220 promised aft
        6 1000x220 promised aft
        7 1000x220 promised aft
        8 1000x220
        """
    })
  })
}

test "SPARE takes out two leaves at once, and they outlast their cabin" {
  with_aft(long_port_and_door, () => {
    spoil([1, 5])
    expect send("ann", "SPARE aft port") == """
      OK 4
      wall port book 5 2 0 900x200 900x200 600x180+100
      panel t 2 910x210@20,0
      panel t 3 910x210@20,0 turned
      panel t 4 610x190@120,0
      """
    send_all("ann", ["CUT aft port", "CUT aft door", "RETIRE aft"])
    expect send("ann", "LEAVES t")
      == "OK 3\n1 1000x220 20x20@500,100\n5 1000x220 20x20@500,100\n8 1000x220"
  })
}

test "SPARE takes out a spoiled spare, but not a leaf whose flaw only shares an edge with its cut" {
  with_aft(long_port_and_door, () => {
    spoil([4])
    send_all("ann", ["FLAW t 1 20x20@0,0"])
    for _ in 0..2 {
      expect send("ann", "SPARE aft port") == """
        OK 5
        wall port book 5 2 1 900x200 900x200 600x180+100
        panel t 1 910x210@20,0
        panel t 2 910x210@20,0 turned
        panel t 3 610x190@120,0
        spare t 5 910x210@20,0
        """
    }
  })
}

test "SPARE takes out a spare that's spoiled where no panel would touch it" {
  with_aft(just_port, () => {
    send_all("ann", ["BEGIN fwd", "WALL p slip 0 0 1 900x100 400x200", "CHOOSE p t 4,5,6 0,0"])
    send_all("ann", ["COMMIT", "FLAW t 4 10x10@800,150", "FLAW t 5 10x10@800,150"])
    expect send("ann", "FLAW t 6 10x10@800,150") == "OK 1\nspoiled fwd"
    expect send("ann", "SPARE fwd p") == """
      OK 3
      wall p slip 0 0 0 900x100 400x200
      panel t 4 900x100@0,0
      panel t 5 400x200@0,0
      """
  })
}

test "SPARE can be used until the spares run out" {
  with_aft(long_port_and_door, () => {
    spoil([2])
    expect send("ann", "SPARE aft port") == "OK 5\n{lines_without_leaf_2}"
    spoil([3])
    expect send("ann", "SPARE aft port") == """
      OK 4
      wall port book 5 2 0 900x200 900x200 600x180+100
      panel t 1 910x210@20,0
      panel t 4 910x210@20,0 turned
      panel t 5 610x190@120,0
      """
    send_all("ann", ["FLAW t 5 10x10@30,50"])  // in the cut that it had as a spare
    spoil([5])
    expect_no_change("SPARE aft port", too_few_spares)
    expect send("ann", "CABINS") == "OK 1\naft spoiled 1"
  })
}

test "SPARE leaves alone another spoiled wall and an open draft, which may take the freed leaf" {
  with_aft(long_port_and_door, () => {
    spoil([2, 6])
    send_all("ann", ["BEGIN fwd", "WALL p slip 5 0 0 400x200"])
    expect send("ann", "CHOOSE p t 2 0,0") == "ERR promised leaf t 2 to cabin aft"
    expect send("ann", "SPARE aft port") == "OK 5\n{lines_without_leaf_2}"
    send_all("ann", ["CHOOSE p t 2 0,0", "COMMIT"])
    expect send("ann", "CABINS") == "OK 2\naft spoiled 1\nfwd"
    expect send("ann", "CABIN aft").lines().has("spoiled panel t 6 810x210@0,0")
  })
}

test "a SPARE that's refused, or finds nothing spoiled, changes nothing" {
  with_aft(long_port_and_door, () => {
    expect_no_change("SPARE fwd port", "ERR missing cabin fwd")
    expect_no_change("SPARE aft bow", "ERR missing wall bow")
    for request in ["SPARE", "SPARE aft", "SPARE aft port door"] {
      expect_no_change(request, "ERR bad usage: SPARE cabin wall")
    }

    expect_no_change("SPARE aft door", "OK 3\n{door_lines}")
    spoil([1, 2, 3])
    expect_no_change("SPARE aft port", too_few_spares)
    expect send("ann", "CABINS") == "OK 1\naft spoiled 3"
    expect promises("t") == "aft aft aft aft aft aft aft -"
  })
}

test "SPARE lists a cut wall that has nothing spoiled, but never changes one" {
  with_aft(long_port_and_door, () => {
    send_all("ann", ["CUT aft port"])
    expect_no_change("SPARE aft port", "OK 6\ncut {long_port_lines}")
    spoil([each(2, 5)])
    expect_no_change("SPARE aft port", port_is_cut)
    spoil([1, 3])
    expect_no_change("SPARE aft port", too_few_spares)
  })
}

test "SPARE keeps a run within its skips, which a leaf from either end doesn't use" {
  with_aft(long_port_and_door, () => {
    send_all("ann", ["AMEND aft", "WALL port slip 5 0 3 900x200", "CHOOSE port t 1,2,3,4 0,0"])
    send_all("ann", ["COMMIT"])
    spoil([2])
    expect_no_change("SPARE aft port", "ERR sequence wall port may skip only 0")
    spoil([1, 4])
    if each(false, true) {
      send_all("ann", ["CUT aft port"])
      expect_no_change("SPARE aft port", port_is_cut)
    } else {
      expect send("ann", "SPARE aft port")
        == "OK 2\nwall port slip 5 0 0 900x200\npanel t 3 910x210@0,0"
    }
  })
}

test "SPARE reports too many skips before a flawed leaf" {
  with_aft(just_port, () => {
    send_all("ann", ["BEGIN fwd", "WALL p slip 0 0 1 900x200 900x200 400x200"])
    send_all("ann", ["CHOOSE p t 4,5,6,7 0,0", "COMMIT", "FLAW t 6 10x10@800,50"])
    expect send("ann", "FLAW t 5 10x10@800,50") == "OK 1\nspoiled fwd"
    expect send("ann", "SPARE fwd p") == "ERR sequence wall p may skip only 0"
    expect send("ann", "CABINS") == "OK 2\naft\nfwd spoiled 1"
  })
}

test "SPARE doesn't move a leaf to a cut that overlaps its flaw" {
  with_aft(long_port_and_door, () => {
    send_all("ann", ["FLAW t 3 10x10@30,50"])  // beside the short panel, but within a tall one
    spoil([2])
    expect_no_change("SPARE aft port", "ERR flawed leaf t 3")
  })
}

test "SPARE doesn't move a leaf to a cut that passes its edge" {
  with_aft(long_port_and_door, () => {
    send_all("ann", ["RELEASE aft", "REMOVE t 2", "LEAF t 2 909x220", "BEGIN aft"])
    send_all("ann", ["WALL port slip 5 0 1 900x200 600x200", "CHOOSE port t 1,2,3 0,0", "COMMIT"])
    spoil([1])
    expect_no_change("SPARE aft port", "ERR outside the edge of leaf t 2")
  })
}

test "a SPARE that changes a wall makes an amendment stale, but keeps its choices and savepoints" {
  joiner = each("ann", "bo")
  with_aft(long_port_and_door, () => {
    send_all("ann", ["AMEND aft", "SAVEPOINT s"])
    at_savepoint = send("ann", "DRAFT")
    send_all("ann", ["CHOOSE door t 7,8 0,0"])
    draft = send("ann", "DRAFT")
    spoil([2])
    expect send(joiner, "SPARE aft port") == "OK 5\n{lines_without_leaf_2}"
    expect send("ann", "DRAFT") == draft
    expect_no_change("COMMIT", stale_aft)
    send_all("ann", ["ROLLBACK s"])
    expect send("ann", "DRAFT") == at_savepoint

    send_all("ann", ["ABORT", "AMEND aft", "CHOOSE door t 7,8 0,0"])
    expect send(joiner, "SPARE aft port") == "OK 5\n{lines_without_leaf_2}"
    expect send("ann", "COMMIT") == "OK"
  })
}

test "nobody can take a leaf while SPARE moves it up" {
  with_aft(long_port_and_door, () => {
    send_all("bo", ["BEGIN fwd", "WALL p slip 5 0 0 400x200"])
    spoil([2])
    (spared, chosen, listed) = simulate(
      only: [],
      () => tasks.all(
        () => send("ann", "SPARE aft port"),
        () => send("bo", "CHOOSE p t 3 0,0"),
        () => promises("t"),
      ),
    )
    expect spared == "OK 5\n{lines_without_leaf_2}"
    expect chosen == "ERR promised leaf t 3 to cabin aft"
    expect listed is "aft aft aft aft aft aft aft -" | "aft - aft aft aft aft aft -"
  })
}

test "SPARE lists the wall as it left it, whatever another joiner does at once" {
  is_retired = each(false, true)
  with_aft(long_port_and_door, () => {
    spoil([2])
    send_all("bo", ["CUT aft door"])
    (spared, _) = simulate(
      only: [],
      () => tasks.all(
        () => send("ann", "SPARE aft port"),
        () => {
          send_all("bo", if is_retired { ["CUT aft port", "RETIRE aft"] } else { ["CUT aft port"] })
        },
      ),
    )
    if send("reader", "LEAVES t").lines().has("2 1000x220 20x20@500,100") {
      expect spared == "OK 5\n{lines_without_leaf_2}"
    } else {
      expect spared == port_is_cut or (is_retired and spared == "ERR missing cabin aft")
    }
  })
}

test "a SPARE that finds nothing spoiled doesn't list a run that's still being saved" {
  with_aft(long_port_and_door, () => {
    spoil([2])
    set_disk_fault(:slow(2s))
    expect write_bytes("ann", "SPARE aft port\n", 100ms).bytes().is_empty()
    expect write_bytes("bo", "SPARE aft port\n", 500ms).bytes().is_empty()
    expect write_bytes("bo", "", 10s).bytes() == "OK 5\n{lines_without_leaf_2}\n"
  })
}
