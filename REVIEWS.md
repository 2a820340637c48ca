# Reviews

## 2027-01-08, at 5613caf

### Bug: searches during many writes cost other joiners their drafts
It takes a server with little memory to spare, and thousands of writes within one search's minute. Nothing that was saved is lost.

**Input.**
1. Record six logs, `p` to `u`. Give each the leaves 1 to 9,999, of 3000 mm by 410 to 450 mm, with 60 flaws of `12x8` at random places.
2. Restart with `STET_MEMORY=128M`. The server says that it uses 26 MB, which is under README.md's quarter. It admits eight connections, and this uses seven.
3. Three bystanders each send `BEGIN mine` and `WALL w book 10 2 1 300x80 300x80`.
4. For J = 1, 2 and 3 in turn:
   - A new joiner sends `BEGIN a`, `WALL w slip 5 8 8` with 32 panels of `100x30`, and `FETCH w 5`, which keeps running.
   - One writer then sends `FLAW LOG N 1x1@0,0` for each log, with N = J, J+12, J+24 and so on. That's 5,004 flaws a round, and the three rounds take about 14 s.
5. The bystanders all send `FETCH w 1000 LOG p` at once.

**The right answer.** Each bystander gets `OK 1000`, or at worst an `ERR`, and keeps its draft. NOTES.md's rule 10 says "Other joiners' searches and listings don't cost me my draft", and everything here is within README.md's limits. The flaws should be recorded too.

**What it did.** Two of the three bystanders had their connections reset with no reply, and so lost their drafts, in both of two runs. The log says `task stopped: Memory`. Before that, about 450 of the last round's flaws got `ERR down nothing was saved`. Writes worked again once the searchers left.

Without the searches, or without the flaws, every request succeeds. With an unread `LEAVES p` in place of each search, over 300 flaws were refused, but no draft was lost.

### For the owner to decide
README.md or NOTES.md allows all but the last of these. I saw each, and each could hurt a joiner.
- **A wall's spare may be unusable by SPARE,** even on the run that FETCH ranks first. This is NOTES.md's open question.
  - With `WALL port book 5 0 1 900x200 900x200 900x200` on leaves 1 to 4, spoil leaf 2. SPARE gets `ERR sequence wall port may skip only 0`.
  - With `WALL port slip 0 2 1 900x200 400x200` on leaves 1 to 3, where leaf 2 has `20x20@800,100`, spoil leaf 1. SPARE gets `ERR flawed leaf t 2`, though the spare is clear for the spoiled panel.
- **A script can commit one cabin's walls under another's name.** After `aft`'s COMMIT is refused, `BEGIN fwd` gets `ERR session`. But the WALL, CHOOSE and COMMIT that were meant for `fwd` all get `OK`, and are saved as `aft`.
- **A leaf's 65th flaw doesn't spoil its cut.** FLAW gets `ERR full`, CABIN still lists the cut as clear, and SPARE leaves the leaf on the wall.
- **A draft can end up with another species.** Choose a teak leaf, and then remove it and its log, and record both again as oak. COMMIT takes the oak without a warning.
- **Anyone who can connect can retire any cabin.** That removes its leaves and their flaws for good, even if no wall is cut.
- **A third script that closes its sending side gets `ERR slow` after a second,** for a search that the other two finish in under five.
- **A data file that's cut short after a kill opens without its last confirmed writes.** Only a line in the server's log says so, since it looks like a torn write. After a clean stop, the same damage is refused.

### What else I tried, and found nothing wrong in
- 174 random sessions of three joiners, with kills and restarts, against a new model with a brute-force search. They had about 45,000 searches, 14,000 commits, and 600 SPAREs that moved leaves.
- 40 kills and shutdowns while eight joiners committed, used spares, amended, cut and retired. Sixteen commits of one leaf at once.
- Odd bytes and numbers, CRLF, lines at the size limit, a last line that's cut short, an HTTP request, and 10,000 requests sent without waiting.
- A full stock, with the largest wall (12 s) and 200 searches at once. 200,000 cabins in 10,000 logs. Searches that run out of time beside other work.
- Each data file cut short, emptied, altered or missing. A second server through a link, a folder replaced while in use, a file that can't grow, and data from the build at 6886ca6.
