#!/usr/bin/env python3
"""Checks that joiners can't crowd each other out of the built server."""
import random
import socket
import struct
import time

import largest_cabin
from harness import WRITERS, Client, at_once, joiner_with_wall, record, running_server, timed
from stocks import (
    LEAVES_IN_LONGEST_LOG,
    MAX_FLAWS,
    SLOW_WALL,
    leaf_request,
    peppered_leaf,
    scattered_flaws,
)

MEMORY, CONNECTIONS = "192M", 12


def longest_name(start):
    return str(start).ljust(64, "_")


CLEAR_LOG = longest_name("clear")


def record_peppered_log():
    """Records the longest log, with the most flaws on each leaf."""

    def leaves(part):
        rng = random.Random(part)
        for number in range(1 + part, LEAVES_IN_LONGEST_LOG + 1, WRITERS):
            flaws = scattered_flaws(rng, MAX_FLAWS, length=2992, width=398)
            yield peppered_leaf(rng, "peppered", number, flaws)

    record([["LOG peppered oak"]])
    record(map(leaves, range(WRITERS)))


def record_other_logs():
    """Fills the stock with logs, one of which has enough clear leaves for the largest cabin."""

    def leaves_and_logs(part):
        for number in range(1 + part, largest_cabin.LEAVES + 1_000, WRITERS):
            yield leaf_request(CLEAR_LOG, number)
        for log in range(2 + part, 10_000, WRITERS):
            yield f"LOG {longest_name(log)} {longest_name('ash')}"

    record([[f"LOG {CLEAR_LOG} teak"]])
    record(map(leaves_and_logs, range(WRITERS)))


def search_longest_log_at_once():
    joiners = [joiner_with_wall(SLOW_WALL) for _ in range(4)]
    for reply in at_once(lambda joiner: joiner.send("FETCH w 5 LOG peppered"), joiners):
        assert reply.startswith("ERR slow"), reply
    for joiner in joiners:
        assert len(joiner.listing("DRAFT")) == 1


def amend_among_most_flaws():
    """This is the largest change: it frees 2,560 peppered leaves, and promises as many others."""
    client = Client()
    for opening, first in [("BEGIN", 1), ("AMEND", largest_cabin.LEAVES + 1)]:
        client.ok(f"{opening} {longest_name('aft')}")
        largest_cabin.plan(client, longest_name, 0, "2900x10", "peppered", "0,400", first)
        client.ok("COMMIT")
    client.ok(f"RELEASE {longest_name('aft')}")


def plan_largest_cabin(client, opening, position="0,0"):
    client.ok(opening)
    largest_cabin.plan(client, longest_name, 10, "2900x350", CLEAR_LOG, position)


def fill_every_connection():
    """However many joiners are let in, each can make the largest requests and keep its draft."""
    joiners = []
    while (reply := (newcomer := Client(machine=len(joiners) + 1)).send("CABINS")) == "OK 0":
        joiners.append(newcomer)
    assert reply.startswith("ERR full") and len(joiners) == CONNECTIONS, (reply, len(joiners))
    for cabin, joiner in enumerate(joiners):
        plan_largest_cabin(joiner, f"BEGIN {longest_name(cabin)}")
    make_largest_requests(joiners)

    # They all want the same leaves.
    commit_just_one(joiners, "ERR promised")
    amend_largest_cabin(joiners)
    spoil_and_retire_largest_cabin(joiners)


def make_largest_requests(joiners):
    for request, lines in [
        (f"FETCH {longest_name(largest_cabin.WALLS - 1)} 1000", 1_000),
        ("LOGS", 10_000),
        ("LEAVES peppered", LEAVES_IN_LONGEST_LOG),
        ("DRAFT", largest_cabin.LINES),
    ]:
        counts = at_once(lambda joiner: len(joiner.listing(request)), joiners)
        assert set(counts) == {lines}, (request, counts)


def commit_just_one(joiners, refusal):
    *refusals, last = sorted(at_once(lambda joiner: joiner.send("COMMIT"), joiners))
    assert last == "OK" and all(it.startswith(refusal) for it in refusals), (refusals, last)

    # The others still have their drafts.
    assert [joiner.send("ABORT") for joiner in joiners].count("OK") == len(refusals)


def amend_largest_cabin(joiners):
    """They all move every cut, and then every wall is cut."""
    [cabin] = joiners[0].listing("CABINS")
    for joiner in joiners:
        plan_largest_cabin(joiner, f"AMEND {cabin}", "1,1")
    make_largest_requests(joiners)
    commit_just_one(joiners, "ERR stale")
    for wall in range(largest_cabin.WALLS):
        joiners[0].ok(f"CUT {cabin} {longest_name(wall)}")


def spoil_and_retire_largest_cabin(joiners):
    [cabin] = joiners[0].listing("CABINS")
    clear = joiners[0].listing(f"CABIN {cabin}")

    def spoil(part):
        for number in largest_cabin.leaves()[part :: len(joiners)]:
            flaw = f"FLAW {CLEAR_LOG} {number} 5x5@100,100"
            assert joiners[part].listing(flaw) == [f"spoiled {cabin}"]

    at_once(spoil, range(len(joiners)))
    assert joiners[0].listing("CABINS") == [f"{cabin} spoiled {largest_cabin.LEAVES}"]
    spoiled = [line if line.startswith("cut wall") else f"spoiled {line}" for line in clear]
    assert all(at_once(lambda joiner: joiner.listing(f"CABIN {cabin}") == spoiled, joiners))

    *refusals, last = sorted(at_once(lambda joiner: joiner.send(f"RETIRE {cabin}"), joiners))
    assert last == "OK" and set(refusals) == {f"ERR missing cabin {cabin}"}, (refusals, last)
    assert len(joiners[0].listing(f"LEAVES {CLEAR_LOG}")) == 999


def search_after_others_leave():
    for _ in range(24):
        quitter = joiner_with_wall(SLOW_WALL)
        quitter.write("FETCH w 5 LOG peppered")
        time.sleep(0.02)
        quitter.close()

    joiner = joiner_with_wall("book 10 2 1" + " 300x80" * 6)
    joiner.socket.settimeout(30)
    assert len(joiner.listing("FETCH w 5 LOG peppered")) == 5


def admitted_joiner():
    deadline = time.monotonic() + 30
    while (client := Client()).send("BEGIN trial") != "OK":
        assert time.monotonic() < deadline, "those who left still hold their connections"
        client.close()
        time.sleep(0.1)
    return client


def reset(client):
    client.socket.setsockopt(socket.SOL_SOCKET, socket.SO_LINGER, struct.pack("ii", 1, 0))
    client.close()


def leave_during_requests():
    """However joiners leave, the server stops working for all but two of them."""
    joiners = [admitted_joiner() for _ in range(CONNECTIONS - 2)]
    search = "FETCH w 5 LOG peppered"
    for requests in [[search], [search] * 100, ["LEAVES peppered"] * 100]:
        for leave in [Client.close, reset]:
            for joiner in joiners:
                joiner.ok(f"WALL w {SLOW_WALL}")
                joiner.write("\n".join(requests))
            time.sleep(0.1)
            for joiner in joiners:
                leave(joiner)
            joiners = [admitted_joiner() for _ in joiners]


def search_after_last_request():
    """A script may close its sending side, as netcat does, and still wait for its replies."""
    script = joiner_with_wall(SLOW_WALL)
    start = time.monotonic()
    script.write(f"FETCH w 5 LOG peppered\nFETCH w 5 LOG {CLEAR_LOG}")
    script.socket.shutdown(socket.SHUT_WR)
    assert script.receive().startswith("ERR slow")
    assert time.monotonic() - start >= 3, "the search didn't get all of its time"
    assert script.receive() == "OK 5"


with running_server(), timed("record the stock"):
    record_peppered_log()
    record_other_logs()

with running_server("--search-time", "1s", STET_MEMORY="64M"):
    search_longest_log_at_once()
    amend_among_most_flaws()

with running_server(STET_MEMORY=MEMORY), timed("fill every connection"):
    fill_every_connection()

with running_server("--search-time", "5m", STET_CORES="2"), timed("search after others leave"):
    search_after_others_leave()

with running_server("--search-time", "5m", STET_MEMORY=MEMORY), timed("leave during requests"):
    leave_during_requests()

with running_server("--search-time", "3s"):
    search_after_last_request()
