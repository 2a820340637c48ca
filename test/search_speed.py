#!/usr/bin/env python3
"""Checks that a search for six panels takes under 5 s, wherever its large panel stands."""
import random

from harness import Client, record, running_server, timed
from stocks import MAX_FLAWS, leaf_request, scattered_flaws

DRAWER, DOOR = "300x80", "1900x300"


def teak_log(index, flaws_per_leaf):
    rng = random.Random(index)
    yield f"LOG g{index} teak"
    for number in range(1, 201):
        yield leaf_request(f"g{index}", number, scattered_flaws(rng, flaws_per_leaf))


def joiner_with_stock(logs, flaws_per_leaf):
    with timed(f"record {logs} logs, with {flaws_per_leaf} flaws on each leaf"):
        record(teak_log(index, flaws_per_leaf) for index in range(logs))
    client = Client()
    client.ok("BEGIN a")
    return client


def best_runs(client, match, panels):
    """A search that takes too long gets ERR slow, and so fails here."""
    wall = f"{match} {' '.join(panels)}"
    client.ok(f"WALL w {wall}")
    with timed(wall):
        return client.listing("FETCH w 5")


def search_for_door_among_drawers(client):
    door_last = [DRAWER] * 5 + [DOOR]
    assert best_runs(client, "slip 5 8 0", door_last) == [
        "g656 109,110,111,112,113,114 863,26 waste 6510000 skipped 0",
        "g538 122,123,125,126,127,128 646,69 waste 6510000 skipped 1",
        "g656 108,109,110,112,113,114 639,35 waste 6510000 skipped 1",
        "g254 168,169,170,173,174,175 692,0 waste 6510000 skipped 2",
        "g656 107,108,109,110,112,114 639,30 waste 6510000 skipped 2",
    ]
    door_third = [DRAWER] * 2 + [DOOR] + [DRAWER] * 3
    assert best_runs(client, "slip 5 8 0", door_third) == [
        "g656 112,113,114,115,116,117 639,35 waste 6510000 skipped 0",
        "g538 125,126,128,129,130,131 563,60 waste 6510000 skipped 1",
        "g538 126,127,128,130,131,132 646,69 waste 6510000 skipped 1",
        "g656 111,113,114,115,116,117 639,45 waste 6510000 skipped 1",
        "g254 173,174,175,178,179,180 688,0 waste 6510000 skipped 2",
    ]
    for panels in [door_last, door_third]:
        assert best_runs(client, "book 10 4 1", panels) == []


def search_for_random_walls(client, rng):
    """One or two large panels of any shape are tried at each place among small ones."""
    for _ in range(8):
        pattern, trim = rng.choice(["slip", "book"]), rng.randint(0, 10)
        match = f"{pattern} {trim} {rng.randint(2, 8)} {rng.choice([0, 0, 1, 2])}"
        panels = [small_panel(rng) for _ in range(5)]
        if rng.random() < 0.25:
            panels[rng.randrange(5)] = large_panel(rng)
        large = large_panel(rng)
        for place in range(6):
            best_runs(client, match, panels[:place] + [large] + panels[place:])


def small_panel(rng):
    return f"{rng.randint(100, 400)}x{rng.randint(30, 100)}+{rng.choice([0, 50])}"


def large_panel(rng):
    width = rng.randint(100, 370)
    return f"{rng.randint(250_000 // width, 2_900)}x{width}"


with running_server("--search-time", "5s"):
    joiner = joiner_with_stock(1_000, flaws_per_leaf=20)
    search_for_door_among_drawers(joiner)
    search_for_random_walls(joiner, random.Random(1))

with running_server("--search-time", "5s", "--data", "peppered"):
    search_for_random_walls(joiner_with_stock(250, MAX_FLAWS), random.Random(2))
