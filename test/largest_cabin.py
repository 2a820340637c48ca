"""The largest cabin that the limits allow, whose walls take a log's leaves one after another."""

WALLS, PANELS, SPARES, SKIPS, SAVEPOINTS = 64, 32, 8, 8, 32
LEAVES_PER_WALL = PANELS + SPARES
LEAVES = WALLS * LEAVES_PER_WALL

# In CABIN or DRAFT, each wall has a line, and so does each of its leaves.
LINES = WALLS + LEAVES


def leaves(first=1):
    """Returns the numbers of all of its leaves, if it starts at that one."""
    return range(first, first + LEAVES)


def wall_leaves(wall, first=1):
    return leaves(first)[wall * LEAVES_PER_WALL : (wall + 1) * LEAVES_PER_WALL]


def wall_numbers(wall, first=1):
    """Returns a wall's leaves as CHOOSE and CUT take them."""
    return ",".join(map(str, wall_leaves(wall, first)))


def plan(client, name, trim, panel, log, position, first=1):
    """Fills an open draft. `name` gives each wall's or savepoint's name, from its index."""
    for wall in range(WALLS):
        client.ok(f"WALL {name(wall)} book {trim} {SKIPS} {SPARES}" + f" {panel}" * PANELS)
        client.ok(f"CHOOSE {name(wall)} {log} {wall_numbers(wall, first)} {position}")
    for savepoint in range(SAVEPOINTS):
        client.ok(f"SAVEPOINT {name(savepoint)}")
