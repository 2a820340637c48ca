# Notes

## Rules that must always hold
1. Every cut that a cabin lists, with its trimming allowance, lies within its leaf, and is marked spoiled just when a recorded flaw overlaps it. So any cut without that mark is clear. No cabin starts out spoiled, and no amendment or SPARE adds a spoiled cut.
2. The grain lines up across every joint: it repeats in a slip match, and mirrors in a book match.
3. Matched panels and their spares come from one log, in order, skipping no more leaves than I allowed.
4. No leaf is promised to two cabins, or twice to one. A promised leaf belongs to a committed cabin that lists it, and releasing that cabin frees it.
5. A commit, an amendment, a SPARE or a RETIRE lands whole or not at all, even through a crash, and once I'm told that it has, a crash doesn't lose it. A leaf that's kept or retired is never free on the way. No other cabin or leaf changes, and SPARE changes no other wall.
6. Once I'm told that a leaf or a flaw is recorded, the leaf keeps that size and that flaw until it's removed, even through a crash. Recording a flaw never frees a leaf, moves a cut or costs me my cabin.
7. Once a wall is cut, it keeps its leaves and cuts, spares included, until its cabin is retired. RETIRE never removes a leaf of a wall that isn't cut.
8. An amendment never overwrites a change that I haven't seen, and a CUT that names its leaves never marks a wall that has other leaves.
9. If a run of leaves would do, the search finds it or a better one, and the least waste comes first.
10. Rolling back gives me just the choices that I had at the savepoint, and trying choices takes nothing from anyone.
11. Other joiners' searches, listings and writes don't cost me my draft.

## Other rules
These are the ones that neither SPEC.md nor README.md gives.

### Leaves and flaws
- A name is 1 to 64 letters, digits, `-`, `_` or `.`. Names and commands are case-sensitive.
- A flaw has to lie within its leaf, and recording the same one again changes nothing.
- A leaf's 65th flaw is refused even in a promised cut, so it doesn't mark that cut as spoiled.
- REMOVE and RETIRE forget a leaf's flaws, so one that's recorded again under its number starts afresh. That's how a typing mistake gets corrected. A promised leaf can't be removed, so a spoiled cut stays spoiled while its wall is unchanged.

### Runs
- A leaf is promised whole. Its offcuts aren't offered to anyone, even another wall of its cabin.
- Different walls of a cabin may come from different logs.
- A cut may share an edge with a flaw or with its leaf.
- Skips count over the spares too. A number in a run's span that's promised, on another wall, removed, retired or never recorded counts as a skipped leaf.
- A flaw anywhere in a spare's rectangle rules it out, or spoils a promised one, even where no panel would touch it.
- Runs with equal waste are ranked by fewer skips, then by log name, byte by byte, and then by first leaf. A run's position is the one nearest the butt, and then nearest the reference edge.

### Drafts and amendments
- A rollback keeps its savepoint and forgets later ones. Using a savepoint's name again moves it.
- DRAFT marks nothing as spoiled or cut, even in an amendment.
- A draft remembers its leaves by log name and number. If those are removed and recorded again, even as another species, COMMIT takes the new ones, provided that the cuts are clear.
- BEGIN refuses a committed cabin's name. A draft from BEGIN never becomes an amendment, even if a cabin of its name is committed meanwhile.
- Staleness goes by what the cabin holds at COMMIT. A SPARE that changes a wall makes an amendment stale, even on the same connection. A cabin that was changed and changed back, or released and committed again just as it was, doesn't.
- Only COMMIT says that an amendment is stale. Until then, its commands go by the leaves and cut marks of whichever cabin has that name at the moment.
- WALL, DROP and CHOOSE say that a wall is cut before anything else about it, even if the draft no longer has it. So if a wall is cut after I've changed it, only ROLLBACK or a new AMEND brings it back.
- A botched wall that's cut keeps its unused spares, and counts toward its cabin's 64 walls.

### Connections
- A line that isn't a command closes the connection, unless a draft is open. It's always closed by a line that's too long or takes over 30 s to arrive, by a reply that's stalled unread for a minute, or by an hour's silence.
- The server sees a listing being read only in steps of up to about 360 KB, so one that's read at under about 120 KB a second may count as unread.
- A client that closes its sending side still gets its replies. But only two such clients' searches carry on at a time, and any other gets `ERR slow` after a second. A search that a shutdown interrupts gets `ERR slow` too.
