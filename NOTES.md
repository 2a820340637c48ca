# Notes

## Open questions about the spec
- **Is the limit on skipped leaves for each joint, or for the whole run?** It's taken to be for the whole run, spares included, since that also meets the other reading.
- **What if a flaw turns up inside a cut that's already promised?** Recording it would leave a cut on a recorded flaw, so it's refused, and the reply names the cabin. The joiner releases that cabin, records the flaw and plans again. Meanwhile another cabin can take its leaves, even the flawed one. The alternative is to record the flaw and mark the cabin as needing repair.
- **What does a spare have to be good for?** It follows the panels' leaves in the same log, and has to be clear over the one rectangle that holds all of their cuts. So with panels of 2000x200 and 1000x300, a flaw at 1500,250 rules a spare out, though neither panel would touch it. The alternative is to check each panel's cut, which would find more runs.
- **May a book match begin with a turned leaf?** It never does. That matters when widths differ: panels 300 and 200 wide get no run from leaves 300 and 200 wide, though they'd fit with the first one turned.
- **What happens once a cabin is built?** Nothing says that a leaf has been cut, so RELEASE offers its leaves again, and a cabin that's kept counts toward the stock's limit for good. The alternative is a command that retires a cabin with its leaves.
- **Who may release a cabin?** The spec has no users, so there's no sign-in, and anyone who can connect may do anything. That includes taking every connection, or holding up the other searches from their address with many slow ones.

## Rules that must always hold
1. Every cut, with its trimming allowance, lies within its leaf and touches no recorded flaw.
2. The grain lines up across every joint: it repeats in a slip match, and mirrors in a book match.
3. Matched panels and their spares come from one log, in order, skipping no more leaves than I allowed.
4. No leaf is promised to two cabins, or twice to one.
5. My cabin is committed whole or not at all, and once I'm told that it is, a crash doesn't lose it.
6. Rolling back gives me just the choices that I had at the savepoint, and trying choices takes nothing from anyone.
7. If a run of leaves would do, the search finds it or a better one, and the least waste comes first.
8. Once I'm told that a leaf or a flaw is recorded, the leaf keeps that size and that flaw until it's removed, even through a crash.
9. A promised leaf belongs to a committed cabin that lists it, and releasing that cabin frees it.
10. Other joiners' searches and listings don't cost me my draft.

## Other rules
- A leaf is promised whole. Its offcuts aren't offered to anyone, even another wall of its cabin.
- A number in a run's span that's promised, on another wall or never recorded counts as a skipped leaf.
- Different walls of a cabin may come from different logs.
- A cut may share an edge with a flaw or with its leaf. A flaw has to lie within its leaf, and recording the same one again changes nothing.
- Removing a leaf forgets its flaws, so one that's recorded again under its number starts afresh.
- Runs with equal waste are ranked by fewer skips, then by log name, and then by first leaf. A run's position is the one nearest the butt, and then nearest the reference edge.
- A rollback keeps its savepoint and forgets later ones. Using a savepoint's name again moves it.
- A committed cabin can't be edited, and BEGIN refuses its name. To change it, release it and plan it again.
- A name is 1 to 64 letters, digits, `-`, `_` or `.`. Names and commands are case-sensitive.
- A line that isn't a command closes the connection, unless a draft is open. It's always closed by a line that's too long or takes over 30 s to arrive, by a reply that's stalled unread for a minute, or by an hour's silence.
- A draft remembers its leaves by log name and number. If those are removed and recorded again, even as another species, COMMIT takes the new ones, provided that the cuts are clear.
- A client that closes its sending side still gets its replies. But only two such clients' searches carry on at a time, and any other gets `ERR slow` after a second. A search that a shutdown interrupts gets `ERR slow` too.
