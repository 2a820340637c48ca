// COMMIT promises a new cabin its leaves, and RELEASE gives them back.
import tasks
import server/scenarios
import ./helpers { promises, send, send_all, with_server }
import ./setups { plan, stock_teak }

with scenarios

test "a commit promises the leaves and spares, until the cabin is released" {
  with_server(() => {
    stock_teak()
    plan("aft", 1, 3)
    cutting_list = send("aft", "DRAFT")
    expect promises() == "- - - - - -"

    send_all("aft", ["COMMIT"])
    expect promises() == "aft - aft aft - -"
    expect send("bo", "CABINS") == "OK 1\naft"
    expect send("bo", "CABIN aft") == cutting_list
    expect send("aft", "BEGIN aft") == "ERR exists cabin aft"

    send_all("bo", ["RELEASE aft"])
    expect promises() == "- - - - - -"
    expect send("bo", "CABIN aft") == "ERR missing cabin aft"
    expect send("bo", "RELEASE aft") == "ERR missing cabin aft"
  })
}

test "a cabin can't be committed until every wall has its leaves" {
  with_server(() => {
    stock_teak()
    expect send("aft", "COMMIT") == "ERR session BEGIN a cabin first"
    send_all("fore", ["BEGIN fore"])
    expect send("fore", "COMMIT") == "ERR incomplete the cabin has no walls"
    plan("aft", 1, 3)
    send_all("aft", ["WALL door slip 0 0 0 1x1"])
    expect send("aft", "COMMIT") == "ERR incomplete wall door has no leaves"
  })
}

test "a commit that has lost a leaf takes none, and its draft can be mended" {
  with_server(() => {
    stock_teak()
    plan("aft", 1, 3)
    plan("fore", 2, 4)
    send_all("aft", ["COMMIT"])
    expect send("fore", "COMMIT") == "ERR promised leaf t1 4 to cabin aft"
    expect promises() == "aft - aft aft - -"

    expect send("fore", "CHOOSE port t1 1 0,0") == "ERR promised leaf t1 1 to cabin aft"
    send_all("fore", ["CHOOSE bow t1 5,6 0,0", "COMMIT"])
    expect promises() == "aft fore aft aft fore fore"
  })
}

test "a commit sees what happened to its leaves after they were chosen" {
  with_server(() => {
    stock_teak()
    plan("aft", 1, 3)
    send_all("yard", ["FLAW t1 4 1x1@959,209"])  // in the corner of the spare's allowance
    expect send("aft", "COMMIT") == "ERR flawed leaf t1 4"
    send_all("yard", ["REMOVE t1 4"])
    expect send("aft", "COMMIT") == "ERR missing leaf t1 4"
    send_all("yard", ["LEAF t1 4 959x300"])
    expect send("aft", "COMMIT") == "ERR outside the edge of leaf t1 4"
    expect promises() == "- - - - - -"
  })
}

test "a promised leaf can't be removed, but takes a flaw in its cut or outside it" {
  with_server(() => {
    stock_teak()
    plan("aft", 1, 3)
    send_all("aft", ["COMMIT"])
    expect send("yard", "REMOVE t1 4") == "ERR promised leaf t1 4 to cabin aft"
    expect send("yard", "FLAW t1 4 1x1@959,209") == "OK 1\nspoiled aft"
    send_all("yard", ["FLAW t1 4 1x1@960,209", "RELEASE aft", "FLAW t1 4 1x1@959,209"])
  })
}

test "of two drafts with one name, only the first is committed" {
  with_server(() => {
    stock_teak()
    send_all("bo", ["BEGIN aft", "WALL door slip 0 0 0 1x1", "CHOOSE door t1 6 0,0"])
    plan("aft", 1, 3)
    send_all("aft", ["COMMIT"])
    expect send("bo", "COMMIT") == "ERR exists cabin aft"
  })
}

test "when two cabins commit one leaf at once, just one gets it" {
  with_server(() => {
    stock_teak()
    plan("aft", 1, 3)
    plan("fore", 2, 4)
    replies = simulate(only: [], () => tasks.map(["aft", "fore"], cabin => send(cabin, "COMMIT")))
    if replies[0] == "OK" {
      expect replies[1] == "ERR promised leaf t1 4 to cabin aft"
      expect promises() == "aft - aft aft - -"
    } else {
      expect replies == ["ERR promised leaf t1 4 to cabin fore", "OK"]
      expect promises() == "- fore - fore fore -"
    }
  })
}

test "when a flaw is recorded in a cut as it's committed, it spoils the cabin or stops the commit" {
  with_server(() => {
    stock_teak()
    plan("aft", 1, 3)
    replies = simulate(
      only: [],
      () => tasks.all(() => send("aft", "COMMIT"), () => send("yard", "FLAW t1 3 5x5@500,100")),
    )
    outcome = (replies.0, replies.1, send("reader", "CABINS"))
    expect outcome == ("OK", "OK 1\nspoiled aft", "OK 1\naft spoiled 1")
      or outcome == ("ERR flawed leaf t1 3", "OK", "OK 0")
  })
}
