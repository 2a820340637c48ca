// FETCH lists a wall's best runs. search.tests compares the search itself with its models.
import server/scenarios
import ./helpers { send, send_all, with_server }
import ./setups { just_port, plan, stock_teak, with_aft }

with scenarios

test "runs are ranked by waste, and one can be chosen by its first three words" {
  with_server(() => {
    stock_teak()
    send_all("yard", ["LOG o1 oak", "LEAF o1 7 950x220", "LEAF o1 9 950x220"])
    send_all("ann", ["BEGIN aft", "WALL port book 5 1 0 900x200 900x200"])
    expect send("ann", "FETCH port 3") == """
      OK 3
      o1 7,9 0,0 waste 58000 skipped 1
      t1 1,2 50,0 waste 240000 skipped 0
      t1 2,3 50,0 waste 240000 skipped 0
      """
    expect send("ann", "FETCH port 1 SPECIES teak") == "OK 1\nt1 1,2 50,0 waste 240000 skipped 0"
    expect send("ann", "FETCH port 9 LOG o1") == "OK 1\no1 7,9 0,0 waste 58000 skipped 1"
    expect send("ann", "FETCH port 9 SPECIES elm") == "OK 0"
    expect send("ann", "FETCH port 9 LOG e1") == "ERR missing log e1"
    expect send("ann", "FETCH bow 9") == "ERR missing wall bow"

    for line in send("ann", "FETCH port 9").lines()[1..] {
      send_all("ann", ["CHOOSE port {line.words().list()[..3].join(" ")}"])
    }
  })
}

test "runs that tie are ranked by their logs' names, byte by byte" {
  with_aft(just_port, () => {
    for log in ["a9", "a10", "Z"] { send_all("ann", ["LOG {log} teak", "LEAF {log} 1 500x100"]) }

    send_all("ann", ["BEGIN fwd", "WALL p slip 0 0 0 400x100"])
    expect send("ann", "FETCH p 4") == """
      OK 4
      Z 1 0,0 waste 10000 skipped 0
      a10 1 0,0 waste 10000 skipped 0
      a9 1 0,0 waste 10000 skipped 0
      t 4 0,0 waste 180000 skipped 0
      """
  })
}

test "a search leaves out promised leaves and other walls' leaves, but not its wall's own" {
  with_server(() => {
    stock_teak()
    plan("aft", 1, 3)
    send_all("aft", ["COMMIT"])
    plan("fore", 2, 5)
    expect send("fore", "FETCH port 9") == "OK 1\nt1 2 50,0 waste 120000 skipped 0"
    expect send("fore", "FETCH bow 9") == "OK 1\nt1 5,6 0,0 waste 420000 skipped 0"
  })
}

test "the largest measurements fit exactly, or find nothing" {
  with_server(() => {
    send_all("yard", ["LOG t1 teak", "LEAF t1 9999 20000x20000"])
    send_all("ann", ["BEGIN aft", "WALL port book 20000 8 8{" 20000x20000+20000 1x1".repeat(16)}"])
    expect send("ann", "FETCH port 1000") == "OK 0"
    send_all("ann", ["WALL port book 0 8 0 20000x20000+20000"])
    expect send("ann", "FETCH port 1000") == "OK 1\nt1 9999 0,0 waste 0 skipped 0"
    expect send("ann", "CHOOSE port t1 9999 20000,20000") == "ERR outside the edge of leaf t1 9999"
    send_all("ann", ["CHOOSE port t1 9999 0,0", "COMMIT"])
  })
}
