// Recording, listing and removing logs, leaves and flaws.
import server/scenarios { power_loss, start, wait, write_bytes }
import ./helpers { send, send_all, with_server }

with scenarios

test "logs are shared, and survive a power failure" {
  with_server(() => {
    send_all("ann", ["LOG t1 teak", "LOG a1 ash"])
    expect send("bo", "LOG t1 oak") == "ERR exists log t1"

    power_loss()
    start([])
    expect send("cy", "LOGS") == "OK 2\na1 ash 0\nt1 teak 0"
  })
}

test "leaves are listed in sequence, with their flaws" {
  with_server(() => {
    send_all("ann", [
      "LOG t1 teak",
      "LOG t10 teak",
      "LEAF t1 10 2400x300",
      "LEAF t1 9 2400x310 20x15@700,0 5x5@0,0",
      "LEAF t10 1 100x100",
      "FLAW t1 10 30x10@2370,290",
    ])
    expect send("bo", "LOGS") == "OK 2\nt1 teak 2\nt10 teak 1"
    expect send("bo", "LEAVES t1")
      == "OK 2\n9 2400x310 20x15@700,0 5x5@0,0\n10 2400x300 30x10@2370,290"
  })
}

test "a leaf or a flaw that's rejected changes nothing" {
  with_server(() => {
    send_all("ann", ["LOG t1 teak", "LEAF t1 1 100x50"])
    expect send("ann", "LEAF t2 1 100x50") == "ERR missing log t2"
    expect send("ann", "LEAF t1 1 200x50") == "ERR exists leaf t1 1"
    expect send("ann", "LEAF t1 2 100x50 1x1@0,0 2x1@99,0") == "ERR outside the edge of leaf t1 2"
    expect send("ann", "FLAW t1 1 1x2@0,49") == "ERR outside the edge of leaf t1 1"
    expect send("ann", "FLAW t1 2 1x1@0,0") == "ERR missing leaf t1 2"
    expect send("ann", "LEAVES t2") == "ERR missing log t2"
    expect send("ann", "LEAVES t1") == "OK 1\n1 100x50"
  })
}

test "a log can be removed once its leaves have been" {
  with_server(() => {
    send_all("ann", ["LOG t1 teak", "LEAF t1 1 100x50"])
    expect send("ann", "REMOVE t1") == "ERR in_use log t1 still has leaves"
    expect send("ann", "REMOVE t1 2") == "ERR missing leaf t1 2"
    send_all("ann", ["REMOVE t1 1", "REMOVE t1"])
    expect send("ann", "REMOVE t1") == "ERR missing log t1"
    expect send("ann", "LOGS") == "OK 0"
  })
}

test "a long listing shows one moment's stock, however slowly it's read" {
  with_server(() => {
    flaws = List.filled_by(64, i => "1000x1000@{10_000 + i},10000").join(" ")
    lines = List.filled_by(150, i => "{i + 1} 20000x20000 {flaws}")
    send_all("yard", ["LOG t1 teak"])
    for line in lines { send_all("yard", ["LEAF t1 {line}"]) }

    early = write_bytes("ann", "LEAVES t1\nLOGS\n", 0s).bytes()
    wait(1s)
    send_all("yard", ["REMOVE t1 150", "REMOVE t1 149", "LEAF t1 200 1x1"])
    rest = write_bytes("ann", "", 10s).bytes()
    expect early.size < rest.size
    expect (early + rest).utf8_lossy() == "OK 150\n{lines.join("\n")}\nOK 1\nt1 teak 149\n"
  })
}
