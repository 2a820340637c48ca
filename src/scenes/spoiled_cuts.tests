// A flaw that's recorded in a promised cut spoils it.
import server/scenarios
import ./helpers { before_and_after_restart, send, send_all }
import ./setups { spoiled_aft, tall_port, with_aft }

with scenarios

test "a flaw in a promised cut spoils it, and the cabin keeps the leaf" {
  with_aft(tall_port, () => {
    for _ in 0..2 { expect send("ann", "FLAW t 2 20x20@700,100") == spoiled_aft }

    expect send("ann", "LEAVES t").lines()[2] == "2 2400x300 20x20@700,100 promised aft"
    expect send("ann", "REMOVE t 2") == "ERR promised leaf t 2 to cabin aft"

    // The reply is about this flaw, and not the earlier ones.
    expect send("bo", "FLAW t 2 20x20@100,100") == "OK"

    before_and_after_restart(reader => {
      expect send(reader, "CABINS") == "OK 1\naft spoiled 1"
      expect send(reader, "CABIN aft") == """
        OK 4
        wall port book 10 1 1 1900x250 1300x220+600
        panel t 1 1920x270@0,0
        spoiled panel t 2 1320x240@600,30 turned
        spare t 4 1920x270@0,0
        """
    })
  })
}

test "a flaw that shares an edge with a cut spoils nothing, but one in its allowance does" {
  with_aft(tall_port, () => {
    send_all("ann", ["FLAW t 2 20x20@580,100", "FLAW t 2 20x30@700,0"])
    send_all("ann", ["FLAW t 2 20x20@1920,100", "FLAW t 2 20x30@700,270"])
    expect send("ann", "FLAW t 2 20x201@700,100") == "ERR outside the edge of leaf t 2"
    expect send("ann", "CABINS") == "OK 1\naft"
    expect send("ann", "FLAW t 2 1x1@600,30") == spoiled_aft
  })
}

test "CABINS counts spoiled cuts, spares included, and not flaws" {
  with_aft(tall_port, () => {
    for request in ["FLAW t 4 5x5@10,10", "FLAW t 4 5x5@50,10", "FLAW t 1 5x5@10,10"] {
      expect send("ann", request) == spoiled_aft
    }

    expect send("ann", "CABINS") == "OK 1\naft spoiled 2"
    expect send("ann", "CABIN aft").ends_with("\nspoiled spare t 4 1920x270@0,0")
  })
}

test "a leaf's 65th flaw is refused, even in a promised cut" {
  with_aft(tall_port, () => {
    for along in 0..64 { send_all("ann", ["FLAW t 2 1x1@{along},0"]) }

    expect send("ann", "FLAW t 2 20x20@700,100") == "ERR full leaf t 2 has 64 flaws"
    expect send("ann", "CABINS") == "OK 1\naft"
  })
}

test "a release frees a spoiled leaf, with its flaws" {
  with_aft(tall_port, () => {
    send_all("ann", ["FLAW t 2 20x20@100,100"])
    expect send("ann", "FLAW t 1 20x20@300,100") == spoiled_aft
    send_all("ann", ["RELEASE aft", "BEGIN fwd", "WALL p slip 10 0 0 1900x250 1900x250"])
    expect send("ann", "CHOOSE p t 1,2 0,0") == "ERR flawed leaf t 1"
    expect send("ann", "FETCH p 1") == "OK 1\nt 1,2 320,0 waste 490000 skipped 0"
    expect send("ann", "FLAW t 1 20x20@300,100") == "OK"

    // A new cut that avoids the flaw isn't spoiled, even under the old cabin's name.
    send_all("bo", ["BEGIN aft", "WALL p slip 10 0 0 1900x250", "CHOOSE p t 1 320,0", "COMMIT"])
    expect send("bo", "CABINS") == "OK 1\naft"
    expect send("bo", "CABIN aft").ends_with("\npanel t 1 1920x270@320,0")
  })
}

test "a draft can't start out spoiled" {
  with_aft(tall_port, () => {
    send_all("ann", ["BEGIN fwd", "WALL p slip 10 0 0 1900x250 1900x250", "CHOOSE p t 5,6 0,0"])
    draft = send("ann", "DRAFT")
    send_all("bo", ["FLAW t 6 20x20@700,100"])
    expect send("ann", "COMMIT") == "ERR flawed leaf t 6"
    expect send("ann", "DRAFT") == draft
  })
}
