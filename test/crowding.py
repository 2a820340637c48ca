#!/usr/bin/env python3
"""Checks that joiners can't crowd each other out of the built server."""
import random
from concurrent.futures import ThreadPoolExecutor

from harness import Client, running_server, timed

# On the peppered log, a search for this wall would take many minutes.
ENDLESS_WALL = "slip 5 8 8" + " 100x30" * 32


def at_once(work, items):
    with ThreadPoolExecutor(len(items)) as pool:
        return list(pool.map(work, items))


def record_peppered_log():
    """Records the longest log, with the most flaws on each leaf."""

    def record(part):
        rng, client = random.Random(part), Client()
        for number in range(1 + part, 10_000, 32):
            flaws = [f"12x8@{rng.randint(0, 2980)},{rng.randint(0, 390)}" for _ in range(64)]
            client.ok(f"LEAF peppered {number} 3000x{rng.randint(410, 450)} {' '.join(flaws)}")

    Client().ok("LOG peppered oak")
    at_once(record, range(32))


def joiner_with_wall(wall):
    client = Client()
    client.ok("BEGIN trial")
    client.ok(f"WALL w {wall}")
    return client


def search_longest_log_at_once():
    joiners = [joiner_with_wall(ENDLESS_WALL) for _ in range(4)]
    for reply in at_once(lambda joiner: joiner.send("FETCH w 5"), joiners):
        assert reply.startswith("ERR slow"), reply
    for joiner in joiners:
        assert len(joiner.ok("DRAFT")) == 1


with running_server(), timed("record the stock"):
    record_peppered_log()

with running_server("--search-time", "1s", STET_MEMORY="64M"):
    search_longest_log_at_once()
