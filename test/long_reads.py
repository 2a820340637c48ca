#!/usr/bin/env python3
"""Checks that long searches and listings during many writes cost nobody else a draft or a write."""
import random
from concurrent.futures import ThreadPoolExecutor

from harness import Client, record, running_server, timed

# The stock takes a fifth of this, and the server admits eight connections.
MEMORY = "128M"
LOGS, LEAVES = "pqrstu", 9_999

# On this stock, a search for this wall would take hours.
ENDLESS_WALL = "slip 5 8 8" + " 100x30" * 32
ORDINARY_WALL = "book 10 2 1 300x80 300x80"


def leaf_request(rng, log, number):
    flaws = [f"12x8@{rng.randint(0, 2988)},{rng.randint(0, 392)}" for _ in range(60)]
    return f"LEAF {log} {number} 3000x{rng.randint(410, 450)} {' '.join(flaws)}"


def record_stock():
    def leaves(log, first):
        rng = random.Random(f"{log}{first}")
        return (leaf_request(rng, log, number) for number in range(first, LEAVES + 1, 16))

    record([[f"LOG {log} teak" for log in LOGS]])
    record(leaves(log, first) for log in LOGS for first in range(1, 17))


def scattered_leaves(first):
    """Every twelfth leaf. Changing these makes the store copy nearly all of the stock."""
    return [(log, number) for log in LOGS for number in range(first, LEAVES + 1, 12)]


def joiner_with_wall(wall):
    client = Client()
    client.ok("BEGIN mine")
    client.ok(f"WALL w {wall}")
    return client


def check_draft(client, wall):
    assert client.ok("DRAFT") == [f"wall w {wall}"]


def search_as_bystander(client):
    assert len(client.ok("FETCH w 1000 LOG p")) == 1_000
    check_draft(client, ORDINARY_WALL)


def record_flaws_during(request, flaw):
    """Returns the three joiners who sent that request, and whose replies are still unread."""
    bystanders = [joiner_with_wall(ORDINARY_WALL) for _ in range(3)]
    readers, writer = [], Client()
    for first in [1, 2, 3]:
        readers.append(joiner_with_wall(ENDLESS_WALL))
        readers[-1].write(request)
        for log, number in scattered_leaves(first):
            writer.ok(f"FLAW {log} {number} {flaw}")
    with ThreadPoolExecutor(3) as pool:
        list(pool.map(search_as_bystander, bystanders))
    return readers


def check_search_gave_up(searcher):
    assert (reply := searcher.receive()).startswith("ERR slow"), reply
    check_draft(searcher, ENDLESS_WALL)


with running_server(), timed("record the stock"):
    record_stock()

with running_server("--search-time", "12s", STET_MEMORY=MEMORY), timed("long searches"):
    for searcher in record_flaws_during("FETCH w 5", "1x1@0,0"):
        check_search_gave_up(searcher)

with running_server(STET_MEMORY=MEMORY), timed("unread listings"):
    for reader in record_flaws_during("LEAVES p", "1x1@1,0"):
        reader.close()
