#!/usr/bin/env python3
"""Runs the built server at its limits: a large stock, the largest cabin, and many joiners at once.

LOGS is how many ordinary logs to record, and slow/full-stock.sh sets it high enough to fill the
stock. Tests of behavior go in src/scenes/.
"""
import os
import random
from concurrent.futures import ThreadPoolExecutor

import largest_cabin
from harness import WRITERS, Client, at_once, joiner_with_wall, record, running_server, timed
from stocks import LEAVES_IN_LONGEST_LOG, MAX_FLAWS, leaf_request, scattered_flaws

LOGS = int(os.environ.get("LOGS", "100"))
LEAVES_PER_LOG = 200


def ordinary_log(index):
    """Draws a log whose leaves grow toward its middle, with flaws at random.

    The first log is peppered with them, which makes it the hardest kind to search.
    """
    rng = random.Random(index)
    yield f"LOG log{index} species{index % 10}"
    length, widest = rng.randint(2400, 3600), rng.randint(300, 600)
    for number in range(1, LEAVES_PER_LOG + 1):
        width = widest - abs(number - LEAVES_PER_LOG // 2)
        flaws = scattered_flaws(rng, rng.randint(0, MAX_FLAWS if index == 0 else 4), length, width)
        yield leaf_request(f"log{index}", number, flaws, length, width)


def flaws_near_butt(places_across):
    return [f"3x3@{at * 9},{across}" for at, across in enumerate(places_across)]


def long_log_leaves(part):
    """Draws one writer's share of the long log, whose leaves each have the most flaws."""
    rng = random.Random(part)
    for number in range(1 + part, LEAVES_IN_LONGEST_LOG + 1, WRITERS):
        flaws = flaws_near_butt(rng.randint(0, 397) for _ in range(MAX_FLAWS))
        yield leaf_request("long", number, flaws)


def fill_stock(client):
    client.ok("LOG long teak")
    total = LOGS * LEAVES_PER_LOG + LEAVES_IN_LONGEST_LOG
    with timed(f"record {total} leaves"):
        record(map(ordinary_log, range(LOGS)))
        record(map(long_log_leaves, range(WRITERS)))
    if total == 199_999:
        client.ok("LEAF log0 9999 1x1")
        assert client.send("LEAF log1 9999 1x1") == "ERR full the stock has 200000 leaves"
    assert len(client.listing("LEAVES long")) == LEAVES_IN_LONGEST_LOG


def search_whole_stock(client):
    client.ok("BEGIN trial")
    for what, wall in [
        ("6 tall panels", "book 10 2 1" + " 1900x200" * 6),
        ("32 tall panels", "book 10 8 8" + " 1900x200" * 32),
        ("32 small panels", "slip 5 8 8" + " 300x80" * 32),
    ]:
        client.ok(f"WALL w {wall}")
        with timed(f"search for {what}"):
            offers = client.listing("FETCH w 1000")
        wastes = [int(offer.split()[4]) for offer in offers]
        assert len(wastes) == 1000 and wastes == sorted(wastes)
        for offer in offers:
            client.ok(f"CHOOSE w {' '.join(offer.split()[:3])}")
    client.ok("ABORT")


def commit_largest_cabin(client):
    client.ok("BEGIN largest")
    largest_cabin.plan(client, lambda index: f"w{index}", 10, "1900x200", "long", "600,0")
    with timed("commit the largest cabin"):
        client.ok("COMMIT")


def promised_leaves(client):
    return [int(line.split()[0]) for line in client.listing("LEAVES long") if "promised" in line]


def amend_largest_cabin(client):
    """Moves every wall to other leaves, and then back."""
    cutting_list = client.listing("CABIN largest")
    for first in [largest_cabin.LEAVES + 1, 1]:
        client.ok("AMEND largest")
        for wall in reversed(range(largest_cabin.WALLS)):
            client.ok(f"CHOOSE w{wall} long {largest_cabin.wall_numbers(wall, first)} 600,0")
        with timed("amend the largest cabin"):
            client.ok("COMMIT")
        assert promised_leaves(client) == list(largest_cabin.leaves(first))
    assert client.listing("CABIN largest") == cutting_list


def retire_largest_cabin(client):
    for wall in range(largest_cabin.WALLS):
        assert client.send("RETIRE largest") == f"ERR incomplete wall w{wall} is not cut"
        client.ok(f"CUT largest w{wall} long {largest_cabin.wall_numbers(wall)}")
    with timed("retire the largest cabin"):
        client.ok("RETIRE largest")
    assert len(client.listing("LEAVES long")) == LEAVES_IN_LONGEST_LOG - largest_cabin.LEAVES

    # Even if the stock was full, it now has room for as many leaves as were retired. Each has
    # room for just one more flaw.
    flaws = flaws_near_butt([0] * (MAX_FLAWS - 1))
    record([[leaf_request("long", number, flaws) for number in largest_cabin.leaves()]])


def use_spares_of_largest_cabin(client):
    """Every wall loses 8 of its first 16 leaves at once, and all of its others move up."""
    commit_largest_cabin(client)
    walls = range(largest_cabin.WALLS)
    spoiled = [number for wall in walls for number in largest_cabin.wall_leaves(wall)[:16:2]]
    for number in spoiled:
        assert client.listing(f"FLAW long {number} 5x5@1000,100") == ["spoiled largest"]
    with timed("use the spares of every wall"):
        listed = [line for wall in walls for line in client.listing(f"SPARE largest w{wall}")]
    assert len(listed) == largest_cabin.LINES - len(spoiled)
    assert listed == client.listing("CABIN largest")
    assert set(promised_leaves(client)) == set(largest_cabin.leaves()) - set(spoiled)


def compete_for_leaves(joiner):
    """Goes for the best run of one species until it gets one, and returns its leaves."""
    client = Client()
    client.ok(f"BEGIN cabin{joiner}")
    client.ok("WALL w book 10 1 1 900x150 900x150")
    for _ in range(100):
        reply = client.choose_best("w", "SPECIES species3")
        if reply == "OK":
            reply = client.send("COMMIT")
        if reply == "OK":
            return [tuple(line.split()[1:3]) for line in client.listing(f"CABIN cabin{joiner}")[1:]]
        assert reply.startswith("ERR promised"), reply
    raise AssertionError("a joiner never got any leaves")


def search_too_long():
    searcher, bystander = joiner_with_wall("slip 5 8 8" + " 300x80" * 32), Client()
    with ThreadPoolExecutor(1) as pool:
        # The first of these is answered without waiting for the second.
        searcher.ok("SAVEPOINT before\nFETCH w 1000 LOG log0")
        search, served = pool.submit(searcher.receive), 0
        while not search.done():
            bystander.listing("CABINS")
            served += 1
    assert search.result().startswith("ERR slow"), search.result()
    assert served >= 3, "the search held up another client"
    assert len(searcher.listing("DRAFT")) == 1


with running_server("--search-time", "5m"):
    joiner = Client()
    fill_stock(joiner)
    search_whole_stock(joiner)
    commit_largest_cabin(joiner)
    with timed("16 joiners compete"):
        promised = [leaf for leaves in at_once(compete_for_leaves, range(16)) for leaf in leaves]
    assert len(promised) == len(set(promised)) == 16 * 3

with running_server("--search-time", "200ms"):
    joiner = Client()
    assert len(joiner.listing("CABINS")) == 17
    assert len(joiner.listing("CABIN largest")) == largest_cabin.LINES
    joiner.ok("RELEASE largest")
    commit_largest_cabin(joiner)
    amend_largest_cabin(joiner)
    retire_largest_cabin(joiner)
    use_spares_of_largest_cabin(joiner)
    search_too_long()
