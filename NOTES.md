# Notes

## Open questions about the spec
None.

## Rules that must always hold
1. Every cut that a cabin lists, with its trimming allowance, lies within its leaf, and is marked spoiled just when a recorded flaw overlaps it. So any cut without that mark is clear. No cabin starts out spoiled, and no amendment or SPARE adds a spoiled cut.
2. The grain lines up across every joint: it repeats in a slip match, and mirrors in a book match.
3. Matched panels and their spares come from one log, in order, skipping no more leaves than I allowed.
4. No leaf is promised to two cabins, or twice to one.
5. My cabin is committed whole or not at all, and once I'm told that it is, a crash doesn't lose it.
6. Rolling back gives me just the choices that I had at the savepoint, and trying choices takes nothing from anyone.
7. If a run of leaves would do, the search finds it or a better one, and the least waste comes first.
8. Once I'm told that a leaf or a flaw is recorded, the leaf keeps that size and that flaw until it's removed, even through a crash.
9. A promised leaf belongs to a committed cabin that lists it, and releasing that cabin frees it.
10. Other joiners' searches, listings and writes don't cost me my draft.
11. Recording a flaw never frees a leaf, moves a cut or costs me my cabin.
12. A cabin is retired whole or not at all, even through a crash. None of its leaves is ever free on the way, and no other leaf or cabin changes.
13. My amendment lands whole or not at all, even through a crash. A leaf that I keep is never free on the way, and no other cabin changes.
14. An amendment never overwrites a change that I haven't seen.
15. Once a wall is cut, it keeps its leaves and cuts, spares included, until its cabin is retired.
16. SPARE lands whole or not at all, even through a crash. A leaf that stays on the wall is never free on the way.
17. SPARE changes no other wall or cabin.
18. RETIRE never removes a leaf of a wall that isn't cut.
19. A CUT that names its leaves never marks a wall that has other leaves.

## Other rules
- A leaf is promised whole. Its offcuts aren't offered to anyone, even another wall of its cabin.
- Skips count over the whole run, spares included. A number in a run's span that's promised, on another wall, taken out by SPARE, removed, retired or never recorded counts as a skipped leaf.
- A spare is clear over the one rectangle that holds all of its wall's cuts. So a flaw anywhere in that rectangle rules a spare out, or spoils a promised one, even where no panel would touch it.
- A book match never begins with a turned leaf.
- Different walls of a cabin may come from different logs.
- A cut may share an edge with a flaw or with its leaf. A flaw has to lie within its leaf, and recording the same one again changes nothing.
- A leaf's 65th flaw is refused even in a promised cut, so it doesn't mark that cut as spoiled.
- A spoiled cut stays spoiled for as long as its cabin has that wall unchanged, since a promised leaf can't be removed.
- DRAFT marks nothing as spoiled or cut, even in an amendment. COMMIT finds a flaw that came after the choice.
- REMOVE and RETIRE forget a leaf's flaws, so one that's recorded again under its number starts afresh. Removing a leaf and recording it again is how a typing mistake gets corrected.
- Runs with equal waste are ranked by fewer skips, then by log name, and then by first leaf. A run's position is the one nearest the butt, and then nearest the reference edge.
- A rollback keeps its savepoint and forgets later ones. Using a savepoint's name again moves it.
- BEGIN refuses a committed cabin's name. A draft from BEGIN never becomes an amendment, even if a cabin of its name is committed meanwhile.
- Staleness goes by what the cabin holds at COMMIT. One that was changed and changed back, or released and committed again just as it was, doesn't make an amendment stale.
- Only COMMIT says that an amendment is stale. Until then, its commands go by the leaves and cut marks of whichever cabin has that name at the moment.
- WALL, DROP and CHOOSE say that a wall is cut before anything else about it, even if the draft no longer has it. So if a wall is cut after I've changed it, only ROLLBACK or a new AMEND brings it back.
- CUT marks the wall as it's committed at that moment, whatever a draft has chosen for it.
- A botched wall that's cut keeps its unused spares, and counts toward its cabin's 64 walls.
- SPARE takes out all of a wall's spoiled leaves or none, and never a leaf whose present cut is clear.
- SPARE refuses to change a cut wall (rule 15), with `ERR in_use wall NAME is cut`.
- SPARE refuses to leave a run with more skips than its wall allows (rule 3), with `ERR sequence wall NAME may skip only N`. So a wall that allows no skips can only lose leaves from the ends of its run.
- SPARE refuses to give a leaf a cut that passes its edge or overlaps a flaw (rule 1), with `ERR outside the edge of leaf LOG N` or `ERR flawed leaf LOG N`.
- SPARE reports too few spares first, then a cut wall, then too many skips, and then the first leaf that can't take its new cut. A cut wall with nothing spoiled is just listed.
- A SPARE that changes a wall makes its cabin's open amendments stale, even one on the same connection.
- An earlier error doesn't block COMMIT.
- There's no sign-in. Anyone who can connect may do anything, such as release or retire any cabin, take every connection, or hold up the other searches from their address.
- A name is 1 to 64 letters, digits, `-`, `_` or `.`. Names and commands are case-sensitive.
- A line that isn't a command closes the connection, unless a draft is open. It's always closed by a line that's too long or takes over 30 s to arrive, by a reply that's stalled unread for a minute (or 3 s, for a listing that's in the way), or by an hour's silence.
- The server sees a listing being read only in steps of up to about 360 KB, so one that's read at under about 120 KB a second may count as unread.
- A draft remembers its leaves by log name and number. If those are removed and recorded again, even as another species, COMMIT takes the new ones, provided that the cuts are clear.
- A client that closes its sending side still gets its replies. But only two such clients' searches carry on at a time, and any other gets `ERR slow` after a second. A search that a shutdown interrupts gets `ERR slow` too.
