#!/usr/bin/env python3
"""Checks that long searches and listings during many writes cost nobody else a draft or a write."""
import random
import select
import time
from concurrent.futures import ThreadPoolExecutor

from harness import Client, record, running_server, timed

# The stock takes a fifth of this, and the server admits eight connections.
MEMORY = "128M"
LOGS, LEAVES = "pqrstu", 9_999

# On this stock, a search for this wall would take hours.
ENDLESS_WALL = "slip 5 8 8" + " 100x30" * 32
ORDINARY_WALL = "book 10 2 1 300x80 300x80"


def leaf_request(rng, log, number):
    flaws = [f"12x8@{rng.randint(0, 2988)},{rng.randint(0, 392)}" for _ in range(60)]
    return f"LEAF {log} {number} 3000x{rng.randint(410, 450)} {' '.join(flaws)}"


def record_stock():
    def leaves(log, first):
        rng = random.Random(f"{log}{first}")
        return (leaf_request(rng, log, number) for number in range(first, LEAVES + 1, 16))

    record([[f"LOG {log} teak" for log in LOGS]])
    record(leaves(log, first) for log in LOGS for first in range(1, 17))


def scattered_leaves(first):
    """Every twelfth leaf. Changing these makes the store copy nearly all of the stock."""
    return [(log, number) for log in LOGS for number in range(first, LEAVES + 1, 12)]


def joiner_with_wall(wall):
    client = Client()
    client.ok("BEGIN mine")
    client.ok(f"WALL w {wall}")
    return client


def check_draft(client, wall):
    assert client.ok("DRAFT") == [f"wall w {wall}"]


def search_as_bystander(client):
    assert len(client.ok("FETCH w 1000 LOG p")) == 1_000
    check_draft(client, ORDINARY_WALL)


def record_flaws_during(request, flaw):
    """Returns the three joiners who sent that request, and whose replies are still unread."""
    bystanders = [joiner_with_wall(ORDINARY_WALL) for _ in range(3)]
    readers, writer = [], Client()
    for first in [1, 2, 3]:
        readers.append(joiner_with_wall(ENDLESS_WALL))
        readers[-1].write(request)
        for log, number in scattered_leaves(first):
            writer.ok(f"FLAW {log} {number} {flaw}")
    with ThreadPoolExecutor(3) as pool:
        list(pool.map(search_as_bystander, bystanders))
    return readers


def check_search_gave_up(searcher):
    assert (reply := searcher.receive()).startswith("ERR slow"), reply
    check_draft(searcher, ENDLESS_WALL)


# Each of these starts a long read. It returns what to call after the writes, to check how it ended.


def search_endlessly(_pool):
    searcher = joiner_with_wall(ENDLESS_WALL)
    searcher.write("FETCH w 5")

    def check():
        if select.select([searcher.socket], [], [], 0)[0]:
            check_search_gave_up(searcher)

    return check


def leave_unread(listing):
    def start(_pool):
        reader = Client()
        reader.write("\n".join([listing] * 20))  # so that the replies fill the sockets' buffers
        time.sleep(0.2)
        return reader.close

    return start


def read_slowly(pool):
    """A listing that's being read arrives whole, however many writes come meanwhile."""
    reader = joiner_with_wall(ORDINARY_WALL)
    expected = reader.ok("LEAVES q")
    assert reader.send("LEAVES q") == f"OK {len(expected)}"

    def read():
        for at, line in enumerate(expected):
            assert reader.receive() == line
            if at % 100 == 0:
                time.sleep(0.05)
        check_draft(reader, ORDINARY_WALL)

    return pool.submit(read).result


# Each of these changes all of the leaves that it's given.


def add_flaws(writer, leaves):
    for log, number in leaves:
        writer.ok(f"FLAW {log} {number} 1x1@2,0")


def record_again(writer, leaves):
    rng = random.Random(0)
    for log, number in leaves:
        writer.ok(f"REMOVE {log} {number}")
        writer.ok(leaf_request(rng, log, number))


def commit_and_release(writer, leaves):
    """This takes few writes, each of many leaves."""
    for at in range(0, len(leaves), 64):
        writer.ok("BEGIN passing")
        for wall, (log, number) in enumerate(leaves[at : at + 64]):
            writer.ok(f"WALL {wall} slip 0 0 0 5x5")
            writer.ok(f"CHOOSE {wall} {log} {number} 0,405")
        writer.ok("COMMIT")
        writer.ok("RELEASE passing")


READS = [search_endlessly, read_slowly, *map(leave_unread, ["LEAVES p", "LOGS", "CABINS"])]
WRITES = [add_flaws, record_again, commit_and_release]


def record_other_listings():
    """Makes LOGS and CABINS long too."""
    record([f"LOG {log:_<64} ash" for log in range(part, 5_000, 32)] for part in range(32))
    record([["LOG v teak"]])

    def cabins(first):
        for number in range(first, 5_000, 32):
            yield from [f"LEAF v {number} 5x5", f"BEGIN {number:_<64}", "WALL w slip 0 0 0 5x5"]
            yield from [f"CHOOSE w v {number} 0,0", "COMMIT"]

    record(cabins(first) for first in range(1, 33))


def write_during_reads(reads, rng):
    """Every write is saved, and a bystander's searches all finish, whoever else gives way."""
    bystander, writer = joiner_with_wall(ORDINARY_WALL), Client()
    writer.socket.settimeout(45)
    with ThreadPoolExecutor(len(reads) + 1) as pool:
        checks = []
        for start in reads:
            checks.append(start(pool))
            writes = pool.submit(rng.choice(WRITES), writer, scattered_leaves(rng.randint(1, 12)))
            while not writes.done():
                search_as_bystander(bystander)
            writes.result()
        for check in checks:
            check()


with running_server(), timed("record the stock"):
    record_stock()

with running_server("--search-time", "12s", STET_MEMORY=MEMORY), timed("long searches"):
    for searcher in record_flaws_during("FETCH w 5", "1x1@0,0"):
        check_search_gave_up(searcher)

with running_server(STET_MEMORY=MEMORY), timed("unread listings"):
    for reader in record_flaws_during("LEAVES p", "1x1@1,0"):
        reader.close()

with running_server():
    record_other_listings()

for seed in range(2):
    rng = random.Random(seed)
    with running_server("--search-time", "5m", STET_MEMORY=MEMORY), timed("mixed reads and writes"):
        write_during_reads(rng.sample(READS, len(READS)), rng)
