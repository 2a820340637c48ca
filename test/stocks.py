"""The leaves, walls and cabins that the scripts share."""

LEAVES_IN_LONGEST_LOG = 9_999
MAX_FLAWS = 64

# On a long log of peppered leaves, a search for this wall takes a minute or more.
SLOW_WALL = "slip 5 8 8" + " 100x30" * 32


def scattered_flaws(rng, count, length=3000, width=400):
    """Draws small flaws anywhere within that much of a leaf."""
    return [f"12x8@{rng.randint(0, length - 12)},{rng.randint(0, width - 8)}" for _ in range(count)]


def leaf_request(log, number, flaws=(), length=3000, width=400):
    return " ".join([f"LEAF {log} {number} {length}x{width}", *flaws])


def peppered_leaf(rng, log, number, flaws):
    """It's a little wider than 400 mm, so with scattered flaws it has a clear strip at its edge."""
    return leaf_request(log, number, flaws, width=rng.randint(410, 450))
