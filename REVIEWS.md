# Reviews
Each review describes the commit that it names. Since these two, both bugs have been fixed, RETIRE needs every wall to be cut, CUT can name its leaves, and the owner has kept SPARE's refusals and the other gaps as they are.

## 2027-01-08, at 5613caf

### Bug: searches during many writes cost other joiners their drafts
It takes a server with little memory to spare, and thousands of writes within one search's minute. Nothing that was saved is lost.

**Input.**
1. Record six logs, `p` to `u`. Give each the leaves 1 to 9,999, of 3000 mm by 410 to 450 mm, with 60 flaws of `12x8` at random places.
2. Restart with `STET_MEMORY=128M`. The server says that it uses 26 MB, which is under README.md's quarter. It admits eight connections, and this uses seven.
3. Three bystanders each send `BEGIN mine` and `WALL w book 10 2 1 300x80 300x80`.
4. For J = 1, 2 and 3 in turn:
   - A new joiner sends `BEGIN a`, `WALL w slip 5 8 8` with 32 panels of `100x30`, and `FETCH w 5`, which keeps running.
   - One writer then sends `FLAW LOG N 1x1@0,0` for each log, with N = J, J+12, J+24 and so on. That's 5,004 flaws a round, and the three rounds take about 14 s.
5. The bystanders all send `FETCH w 1000 LOG p` at once.

**The right answer.** Each bystander gets `OK 1000`, or at worst an `ERR`, and keeps its draft. NOTES.md's rule 10 says "Other joiners' searches and listings don't cost me my draft", and everything here is within README.md's limits. The flaws should be recorded too.

**What it did.** Two of the three bystanders had their connections reset with no reply, and so lost their drafts, in both of two runs. The log says `task stopped: Memory`. Before that, about 450 of the last round's flaws got `ERR down nothing was saved`. Writes worked again once the searchers left.

Without the searches, or without the flaws, every request succeeds. With an unread `LEAVES p` in place of each search, over 300 flaws were refused, but no draft was lost.

### For the owner to decide
README.md or NOTES.md allows all but the last of these. I saw each, and each could hurt a joiner.
- **A wall's spare may be unusable by SPARE,** even on the run that FETCH ranks first. This is NOTES.md's open question.
  - With `WALL port book 5 0 1 900x200 900x200 900x200` on leaves 1 to 4, spoil leaf 2. SPARE gets `ERR sequence wall port may skip only 0`.
  - With `WALL port slip 0 2 1 900x200 400x200` on leaves 1 to 3, where leaf 2 has `20x20@800,100`, spoil leaf 1. SPARE gets `ERR flawed leaf t 2`, though the spare is clear for the spoiled panel.
- **A script can commit one cabin's walls under another's name.** After `aft`'s COMMIT is refused, `BEGIN fwd` gets `ERR session`. But the WALL, CHOOSE and COMMIT that were meant for `fwd` all get `OK`, and are saved as `aft`.
- **A leaf's 65th flaw doesn't spoil its cut.** FLAW gets `ERR full`, CABIN still lists the cut as clear, and SPARE leaves the leaf on the wall.
- **A draft can end up with another species.** Choose a teak leaf, and then remove it and its log, and record both again as oak. COMMIT takes the oak without a warning.
- **Anyone who can connect can retire any cabin.** That removes its leaves and their flaws for good, even if no wall is cut.
- **A third script that closes its sending side gets `ERR slow` after a second,** for a search that the other two finish in under five.
- **A data file that's cut short after a kill opens without its last confirmed writes.** Only a line in the server's log says so, since it looks like a torn write. After a clean stop, the same damage is refused.

### What else I tried, and found nothing wrong in
- 174 random sessions of three joiners, with kills and restarts, against a new model with a brute-force search. They had about 45,000 searches, 14,000 commits, and 600 SPAREs that moved leaves.
- 40 kills and shutdowns while eight joiners committed, used spares, amended, cut and retired. Sixteen commits of one leaf at once.
- Odd bytes and numbers, CRLF, lines at the size limit, a last line that's cut short, an HTTP request, and 10,000 requests sent without waiting.
- A full stock, with the largest wall (12 s) and 200 searches at once. 200,000 cabins in 10,000 logs. Searches that run out of time beside other work.
- Each data file cut short, emptied, altered or missing. A second server through a link, a folder replaced while in use, a file that can't grow, and data from the build at 6886ca6.

## 2027-01-08, second review, at 5aed5e5
This looks where the review above didn't. The code hasn't changed since, so that one's bug is still open too.

### Bug: a search for six panels takes minutes if the large one comes last
It takes a large stock, in which few leaves are clear for the large panel. No answer was wrong, and no draft was lost.

**Input.**
1. Record 1,000 logs of teak, `g0` to `g999`. Give each the leaves 1 to 200, of `3000x400`, with 20 flaws of `12x8` at random places. (For log I, I used Python's `random.Random(I)`, and drew `randint(0, 2988)` and then `randint(0, 392)` for each flaw.)
2. With the default options, and nobody else connected, plan five drawer fronts and then a door:

       BEGIN a
       WALL w slip 5 8 0 300x80 300x80 300x80 300x80 300x80 1900x300
       FETCH w 5

**The right answer.** `OK 5`, within seconds, beginning with `g656 109,110,111,112,113,114 863,26 waste 6510000 skipped 0`. README.md says "On a full stock, a search for six panels takes about 0.2 s". It warns of "many small panels", but this wall has only five. The same six panels with the door first get `OK 5` in 0.13 s.

**What it did.** After 60 s, `ERR slow try one LOG or SPECIES, or try later`. Trying again, or with `SPECIES teak`, gets the same. One log takes 0.3 s, but there are 1,000 to try. With `--search-time 9m`, the answer above came after 262 s.

Other walls and stocks do it too. The last four rows were timed with other searches running, and a limit of 130 s.

| Flaws on each leaf | Pattern, trim, skips, spares | Door first | Door last |
|-|-|-|-|
| 20 | `slip 5 2 0` | not timed | 29 s |
| 20 | `slip 5 4 0` | 0.1 s | 66 s |
| 12 | `book 10 4 1` | 0.1 s, `OK 0` | 8 s, `OK 0` |
| 30 | `slip 5 4 0` | 0.1 s, `OK 0` | 96 s, `OK 0` |
| 30 or 60 | `slip 5 8 0` | 0.1 s, `OK 0` | `ERR slow` |

With at most 4 flaws on each leaf, as in nearly all of test/load.py's logs, every search for six panels that I tried took 0.2 s or less.

### For the owner to decide
README.md or NOTES.md allows each of these, and the review above doesn't list them. I saw each, and each could hurt a joiner. They start from `WALL port book 5 2 2 900x200 900x200 600x180+100`, committed in cabin `aft` on leaves 1 to 5 of log `t`.
- **CUT can mark other leaves than those that were cut, for good.** A joiner reads `CABIN aft` and starts cutting. Another amends the wall to leaves 4 to 8. The first one's `CUT aft port` gets `OK`, and locks those. Leaves 1 to 3 are in pieces, but count as whole and free, and another cabin committed leaf 1.
- **A cut wall's spares can't be used for a repair,** which is what SPEC.md keeps them for. After `CUT aft port`, spoil leaf 2. SPARE gets `ERR in_use` (NOTES.md's open question), and an amendment's new wall gets `ERR chosen` for spare leaf 4. RETIRE then removes both unused spares from the stock.
- **A mistyped FLAW on a promised leaf can't be taken back.** The cut is spoiled, and REMOVE gets `ERR promised`. The leaf has to leave its wall first, which a cut wall never allows.
- **A script's amendment can keep a wall's old sizes.** After `AMEND aft`, a WALL with `700X180+100` for its last panel gets `ERR bad`. The CHOOSE and COMMIT after it get `OK`, and the cutting list still has the 600 mm panel.
- **A repeated RETIRE can remove a newer cabin's leaves.** If someone commits a new `aft` between the first and the repeat, the repeat gets `OK`, and the new cabin and its leaves are gone.

### What else I tried, and found nothing wrong in
- Data from four earlier builds (6886ca6, 5886674, 17d2b26 and 0722234), after a stop and after a kill, with 96 kills around the first start on it. The first three builds then refuse the data, and leave it whole.
- Ten kills and stops in the middle of the store's rewrite of a full stock, during writes. 1.2 million requests under `STET_MEMORY=128M`, with no growth in memory.
- Failed writes and syncs, and a sync of 35 s, injected into the built server during commits. Every `OK` was kept, no `ERR down` was saved, and writes worked again afterward.
- A data folder that holds other people's files, and stores inside another store's folder.
- Names that begin with each other, or that are the protocol's own words, such as `OK`, `LOG` and `spoiled`.
- Searches whose time runs out just as they finish, which gave the whole ranking or `ERR slow`. Short searches and writes beside up to 40 long searches, from one address and from many.
- On the real clock: half a line waiting behind a 60 s search, 100,000 requests behind a search, a slow reader, and two minutes' silence.
- Every connection making the largest requests, with 32 to 128 MB. The server admits one more than README.md says, if it's from a new address, and all of them kept their drafts.
