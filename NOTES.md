# Notes

## Open questions about the spec
- **Is the limit on skipped leaves for each joint, or for the whole run?** It's taken to be for the whole run, spares included, since that also meets the other reading.
- **What if a flaw turns up inside a cut that's already promised?** Recording it would leave a cut on a recorded flaw, so it's refused, and the reply names the cabin. The joiner releases that cabin, records the flaw and plans again.
- **What does a spare have to be good for?** It follows the panels' leaves in the same log, and has to be able to replace any one of them at the same cutting position.
- **Who may release a cabin?** The spec has no users, so there's no sign-in, and anyone who can connect may do anything.

## Rules that must always hold
1. Every cut, with its trimming allowance, lies within its leaf and touches no recorded flaw.
2. The grain lines up across every joint: it repeats in a slip match, and mirrors in a book match.
3. Matched panels and their spares come from one log, in order, skipping no more leaves than I allowed.
4. No leaf is promised to two cabins, or twice to one.
5. My cabin is committed whole or not at all, and once I'm told that it is, a crash doesn't lose it.
6. Rolling back gives me just the choices that I had at the savepoint, and trying choices takes nothing from anyone.
7. If a run of leaves would do, the search finds it or a better one, and the least waste comes first.
