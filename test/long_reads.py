#!/usr/bin/env python3
"""Checks that long searches and listings during many writes cost nobody else a draft or a write.

DRAWS is how many more mixes of reads and writes to try, and slow/mixed-reads.sh sets it.
"""
import os
import random
import select
import time
from concurrent.futures import ThreadPoolExecutor

import largest_cabin
from harness import WRITERS, Client, at_once, joiner_with_wall, record, running_server, timed
from stocks import LEAVES_IN_LONGEST_LOG, SLOW_WALL, peppered_leaf, scattered_flaws

DRAWS = int(os.environ.get("DRAWS", "0"))

# The stock takes a fifth of this, and the server admits eight connections.
MEMORY = "128M"
LOGS, LEAVES = "pqrstu", LEAVES_IN_LONGEST_LOG
ORDINARY_WALL = "book 10 2 1 300x80 300x80"


def random_leaf(rng, log, number):
    return peppered_leaf(rng, log, number, scattered_flaws(rng, 60))


def record_stock():
    def leaves(log, first):
        rng = random.Random(f"{log}{first}")
        return (random_leaf(rng, log, number) for number in range(first, LEAVES + 1, 16))

    record([[f"LOG {log} teak" for log in LOGS]])
    record(leaves(log, first) for log in LOGS for first in range(1, 17))


def scattered_leaves(first):
    """Every twelfth leaf. Changing these makes the store copy nearly all of the stock."""
    return [(log, number) for log in LOGS for number in range(first, LEAVES + 1, 12)]


def check_draft(client, wall):
    assert client.listing("DRAFT") == [f"wall w {wall}"]


def search_as_bystander(client):
    assert len(client.listing("FETCH w 1000 LOG p")) == 1_000
    check_draft(client, ORDINARY_WALL)


def record_flaws_during(request, flaw):
    """Returns the three joiners who sent that request, and whose replies are still unread."""
    bystanders = [joiner_with_wall(ORDINARY_WALL) for _ in range(3)]
    readers, writer = [], Client()
    for first in [1, 2, 3]:
        readers.append(joiner_with_wall(SLOW_WALL))
        readers[-1].write(request)
        for log, number in scattered_leaves(first):
            writer.ok(f"FLAW {log} {number} {flaw}")
    at_once(search_as_bystander, bystanders)
    return readers


def has_reply(client):
    return bool(select.select([client.socket], [], [], 0)[0])


def check_long_search(searcher):
    """It gets its whole ranking or none, and keeps its draft."""
    if (reply := searcher.receive()) == "OK 5":
        assert all(" waste " in searcher.receive() for _ in range(5))
    else:
        assert reply == "ERR slow try one LOG or SPECIES, or try later", reply
    check_draft(searcher, SLOW_WALL)


# Each of these starts a long read. It returns what to call after the writes, to check how it ended.


def search_at_length(_pool):
    searcher = joiner_with_wall(SLOW_WALL)
    searcher.write("FETCH w 5")

    def check():
        if has_reply(searcher):
            check_long_search(searcher)

    return check


def leave_unread(listing):
    def start(_pool):
        reader = Client()
        reader.write("\n".join([listing] * 20))  # so that the replies fill the sockets' buffers
        time.sleep(0.2)
        return reader.close

    return start


def read_slowly(pool):
    """A listing that's being read arrives whole, however many writes come meanwhile."""
    reader = joiner_with_wall(ORDINARY_WALL)
    expected = reader.listing("LEAVES q")
    assert reader.send("LEAVES q") == f"OK {len(expected)}"

    def read():
        for at, line in enumerate(expected):
            assert reader.receive() == line
            if at % 100 == 0:
                time.sleep(0.05)
        check_draft(reader, ORDINARY_WALL)

    return pool.submit(read).result


# Each of these changes all of the leaves that it's given.


def add_flaws(writer, leaves):
    for log, number in leaves:
        writer.ok(f"FLAW {log} {number} 1x1@2,0")


def record_again(writer, leaves):
    rng = random.Random(0)
    for log, number in leaves:
        writer.ok(f"REMOVE {log} {number}")
        writer.ok(random_leaf(rng, log, number))


def commit_and_release(writer, leaves):
    """This takes few writes, each of many leaves."""
    for at in range(0, len(leaves), largest_cabin.WALLS):
        requests = ["BEGIN passing"]
        for wall, (log, number) in enumerate(leaves[at : at + largest_cabin.WALLS]):
            requests += [f"WALL {wall} slip 0 0 0 5x5", f"CHOOSE {wall} {log} {number} 0,405"]
        writer.all_ok([*requests, "COMMIT", "RELEASE passing"])


READS = [search_at_length, read_slowly, *map(leave_unread, ["LEAVES p", "LOGS", "CABINS"])]
WRITES = [add_flaws, record_again, commit_and_release]


def record_other_listings():
    """Makes LOGS and CABINS long too."""
    logs = [f"LOG {log:_<64} ash" for log in range(5_000)]
    record(logs[part::WRITERS] for part in range(WRITERS))
    record([["LOG v teak"]])

    def cabins(first):
        for number in range(first, 5_000, WRITERS):
            yield from [f"LEAF v {number} 5x5", f"BEGIN {number:_<64}", "WALL w slip 0 0 0 5x5"]
            yield from [f"CHOOSE w v {number} 0,0", "COMMIT"]

    record(cabins(first) for first in range(1, WRITERS + 1))


def write_during_reads(reads, writes, rng):
    """Every write is saved, and a bystander's searches all finish, whoever else gives way."""
    bystander, writer = joiner_with_wall(ORDINARY_WALL), Client()
    writer.socket.settimeout(45)
    with ThreadPoolExecutor(len(reads) + 1) as pool:
        checks = []
        for start in reads:
            checks.append(start(pool))
            writing = pool.submit(rng.choice(writes), writer, scattered_leaves(rng.randint(1, 12)))
            while not writing.done():
                search_as_bystander(bystander)
            writing.result()
        for check in checks:
            check()


def pause_during_writes(leaves):
    """These writes are too few, or memory too ample, for a search or a listing to give way."""
    searcher, reader = joiner_with_wall(SLOW_WALL), Client()
    searcher.write("FETCH w 1000")
    assert reader.send("LEAVES p") == f"OK {LEAVES}"
    commit_and_release(Client(), leaves)
    time.sleep(4)
    assert all(reader.receive().startswith(f"{number} ") for number in range(1, LEAVES + 1))
    assert not has_reply(searcher)
    searcher.close()


with running_server(), timed("record the stock"):
    record_stock()

with running_server("--search-time", "12s", STET_MEMORY=MEMORY), timed("long searches"):
    for searcher in record_flaws_during("FETCH w 5", "1x1@0,0"):
        check_long_search(searcher)

with running_server(STET_MEMORY=MEMORY), timed("unread listings"):
    for reader in record_flaws_during("LEAVES p", "1x1@1,0"):
        reader.close()

with running_server("--search-time", "5m", STET_MEMORY="1G"), timed("ample memory"):
    pause_during_writes(scattered_leaves(1))

# The stock alone takes over half of this.
with running_server("--search-time", "5m", STET_MEMORY="48M"), timed("few writes"):
    pause_during_writes(scattered_leaves(1)[: largest_cabin.WALLS])

with running_server("--search-time", "5m", STET_MEMORY="48M"), timed("scarce memory"):
    write_during_reads([search_at_length], [commit_and_release], random.Random(0))

with running_server():
    record_other_listings()

for seed in range(1 + DRAWS):
    rng = random.Random(seed)
    writes = WRITES if seed > 0 else [commit_and_release]
    with running_server("--search-time", "5m", STET_MEMORY=MEMORY), timed("mixed reads and writes"):
        write_during_reads(rng.sample(READS, len(READS)), writes, rng)
