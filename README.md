# Veneer
Veneer is a timber stock server for yacht joiners.

Joiners cover a row of cabin panels with thin leaves that were sliced in order from one log, so that the grain repeats or mirrors from panel to panel. This server keeps the yard's leaves, with their sizes and flaws. You describe a cabin's panels, and it finds the runs of leaves that avoid every flaw, keep the grain aligned and waste the least. When you commit the cabin, it promises those leaves to you and gives you a cutting list.

## Running it
Build the server and start it. It keeps the stock in the folder that `--data` names, and Ctrl-C stops it.

    stet build
    tmp/main --listen 127.0.0.1:7400 --data data

It speaks lines of text over TCP, so you can connect from another terminal with netcat, and type one command on each line:

    nc 127.0.0.1 7400

If you don't have netcat, bash can do the same:

    bash -c 'exec 3<>/dev/tcp/127.0.0.1/7400; cat <&3 & cat >&3'

There's no sign-in, so listen only where you trust everyone who can connect. Any of them may release or retire any cabin, take every connection, or hold up the other searches from their address.

## A session
This takes one cabin from an empty stock to the end of the job. Type what follows each `>`, and the other lines are the server's replies. Sizes are in millimeters.

First record a log and its leaves. Leaf 2 has a flaw near its butt end, and leaf 3 has one in the middle.

    > LOG t7 teak
    OK
    > LEAF t7 1 2400x320
    OK
    > LEAF t7 2 2400x310 30x20@150,90
    OK
    > LEAF t7 3 2400x310 40x40@1200,140
    OK
    > LEAF t7 4 2400x300
    OK
    > LEAF t7 5 2400x300
    OK

Then begin a cabin, and describe a wall of two book-matched panels, with 10 mm to trim, one leaf that may be skipped, and one spare. The second panel starts 600 mm up, above a berth. FETCH lists the best runs for the wall, each with its log, its leaves and where to cut them.

    > BEGIN aft-cabin
    OK
    > WALL port book 10 1 1 1900x250 1300x220+600
    OK
    > FETCH port 5
    OK 2
    t7 2,4,5 180,0 waste 1423000 skipped 1
    t7 1,2,4 0,0 waste 1471000 skipped 1

Try the second run under a savepoint, go back, and choose the first. COMMIT then promises its leaves to the cabin.

    > SAVEPOINT empty
    OK
    > CHOOSE port t7 1,2,4 0,0
    OK
    > ROLLBACK empty
    OK
    > CHOOSE port t7 2,4,5 180,0
    OK
    > COMMIT
    OK

When you're ready to cut, mark the wall as cut so that nobody can change it, and then read its cutting list.

    > CUT aft-cabin port t7 2,4,5
    OK
    > CABIN aft-cabin
    OK 4
    cut wall port book 10 1 1 1900x250 1300x220+600
    panel t7 2 1920x270@180,0
    panel t7 4 1320x240@780,30 turned
    spare t7 5 1920x270@180,0

Once the job is done, retire the cabin. Its leaves go from the stock, and the other two remain.

    > RETIRE aft-cabin
    OK
    > LEAVES t7
    OK 2
    1 2400x320
    3 2400x310 40x40@1200,140
    > QUIT
    OK

## Measuring
Everything is in whole millimeters, with the leaf lying as it was sliced. A **position** is `ALONG,ACROSS`, from the log's butt end and from one reference edge. A **size** is `LENGTHxWIDTH`, where the length follows the grain. A **flaw** or a **cut** is `size@position`. A **panel** is its finished `size`, or `size+RISE` if it starts that far above the line that its wall shares.

A **wall** is a row of matched panels, from left to right, and a **run** is the leaves that cover it.
- In a `slip` match, every panel's left edge comes from the same place across the log. In a `book` match, every second leaf is turned over, and the two sides of each joint come from the same place. In both, the grain runs level from panel to panel.
- `trim` is added to all four sides of each panel.
- `skips` is how many leaves the whole run may pass over. Those stay in stock.
- The `spares` follow the panels' leaves. Each is clear over the smallest rectangle that holds all the panels' cuts, so it can replace any of them. That rectangle's corner is the run's position.
- **Waste** is the area of the run's whole leaves, spares included, less that of the finished panels, in mm².

## Commands
The reply is `OK`, or `OK n` and then n lines, or `ERR reason detail`. src/rejection.stet lists the reasons, and a request that's rejected changes nothing.

| The stock | |
|-|-|
| `LOG log species` | Records a log. |
| `LEAF log number size [flaw ...]` | Records a leaf, numbered in the order of slicing. |
| `FLAW log number flaw` | Records another flaw. If it overlaps a promised cut, the reply lists `spoiled cabin`. |
| `REMOVE log [number]` | Removes a leaf that isn't promised, or a log that has no leaves. |
| `LOGS` | Lists each log's name, species and count of leaves. |
| `LEAVES log` | Lists each leaf's number, size and flaws, and then `promised cabin` if it is. |
| `CABINS`, `CABIN cabin` | List the committed cabins, or one's walls and cuts. A cabin with N spoiled cuts is listed as `name spoiled N`, and each such cut's line begins with `spoiled`. |
| `SPARE cabin wall` | Takes the spoiled leaves out of a committed wall's run, and lists that wall as CABIN now shows it. |
| `CUT cabin wall [log numbers]` | Records that a committed wall's veneer has been cut, even if it's spoiled. This can't be undone, and repeating it changes nothing. In CABIN, that wall's line then begins with `cut`. |
| `RELEASE cabin` | Forgets a cabin that has no cut wall, and returns its leaves to the stock. |
| `RETIRE cabin` | Forgets a cabin whose walls are all cut, and removes all of its leaves from the stock, including spares and spoiled ones. Leaves that its runs skipped stay, and so do the logs. |

| A session | |
|-|-|
| `BEGIN cabin` | Opens a draft, which belongs to this connection and ends with it. |
| `AMEND cabin` | Opens a draft with a committed cabin's walls and choices. |
| `WALL wall pattern trim skips spares panel ...` | Describes a wall. Doing so again forgets its choice. |
| `DROP wall` | Removes a wall. |
| `FETCH wall count [LOG log \| SPECIES species]` | Lists the best runs, least waste first, and at most one for each first leaf. |
| `CHOOSE wall log numbers position` | Chooses a run, by the first three words of its line, or one of your own. |
| `SAVEPOINT name`, `ROLLBACK name` | Remember the walls and choices, and go back to them. |
| `DRAFT` | Lists the walls and cuts so far. |
| `COMMIT` | Promises all of the leaves to the cabin, or none, and closes the draft. |
| `ABORT`, `QUIT` | Close the draft, or the connection. |

A draft holds no leaves. If another cabin takes one first, or it gains a flaw, COMMIT names the leaf and keeps the draft open, so that you can choose again. A rejected command doesn't stop the ones after it, so read the earlier replies before you send COMMIT, or a mistyped wall is left out of the cabin.

A promised cut is **spoiled** if a recorded flaw overlaps it, allowance included, and is then no longer a cut to make. Sharing an edge spoils nothing. The cabin stays committed and keeps all of its leaves, and the cut's line still says what to take from a spare. RELEASE frees a spoiled leaf with all of its flaws.

SPARE **uses a wall's spares**. Each leaf whose cut is spoiled, a panel's or a spare's, returns to the stock with its flaws, and the wall has one spare fewer. The later leaves move up, and each takes the cut of its new place. A wall with nothing spoiled is only listed. SPARE works with or without an open draft, and leaves its walls, choices and savepoints alone. It's refused if:
- the wall has more spoiled cuts than spares (`ERR sequence`).
- the wall is cut (`ERR in_use`).
- the run would skip more than its wall allows (`ERR sequence`). A leaf that's taken from between two others counts as skipped, so leave a skip unused for each spare.
- a leaf's new cut would pass its edge or overlap a flaw (`ERR outside`, `ERR flawed`).

An **amendment** is a draft that AMEND opened. The cabin stays as it is until COMMIT, which replaces its walls with the draft's, and returns the leaves that it no longer lists to the stock.
- In this draft alone, the leaves of the cabin's uncut walls count as free. CHOOSE still refuses a flawed run, even the wall's old one.
- A wall is **unchanged** if its name, description, log, leaves and position are as in the committed cabin. It's kept even if it's spoiled. Every cut of any other wall has to be clear.
- WALL, DROP and CHOOSE refuse a cut wall, and so does COMMIT unless it's unchanged, even if it was cut after AMEND. It keeps its mark. To make a botched wall again, add one under a new name.
- Several joiners may amend a cabin at once. If it's gone, or its walls, their order or their runs aren't what AMEND saw, COMMIT gets `ERR stale`.
- COMMIT reports `incomplete` first, then `stale`, then the cabin's first cut wall that would change, and then a leaf.

**Name the leaves in CUT, and send it before you cut the first one.** Write them as for CHOOSE, spares included, as in `CUT aft-cabin port t7 2,4,5`. Unless the committed wall has just that log and those leaves, in that order, it gets `ERR stale wall NAME`, even if the wall is already cut. Nothing else about the wall is compared, so take the cuts from CABIN once you have the `OK`, when they can no longer change. A malformed word, a missing cabin and a missing wall are reported first. Without the leaves, CUT marks whichever ones the wall has by then.

RETIRE can't be undone. Until every wall is cut it gets `ERR incomplete wall NAME is not cut`, naming the cabin's first such wall. Drop a wall that won't be built with AMEND. RETIRE goes by name, so a repeat still retires a newer cabin of that name if its walls are all cut.

A write gets `OK` once it's on disk. `ERR down` means that it couldn't be saved. After `ERR unsure` or no reply it may have been, or may be in a moment, so look before you send it again. Data from an earlier build opens as it is. If that build had no CUT, no wall is cut, so its cabins need CUT before RETIRE. An earlier build may refuse this one's data, so back up first if you may go back.

**Limits.** The stock holds 10,000 logs and 200,000 leaves. A leaf's number is 1 to 9,999, it has up to 64 flaws, and a measurement is at most 20,000 mm. A cabin has up to 64 walls and 32 savepoints, and a wall has up to 32 panels, 8 skips and 8 spares. FETCH lists up to 1,000 runs, and a request is at most 4,096 bytes. The server admits one connection for each 16 MB of its memory (`STET_MEMORY`, or the machine's), and the stock should take under a quarter of that memory.

**Searches and listings during writes.** A search, LOGS, LEAVES and CABINS each show the stock as it was when they began, which takes more memory with every write that comes meanwhile. One is *in the way* while over half of the server's memory is in use, if it's behind by more than 4 changed leaves, logs or cabins for each MB of that memory. Then:
- A search that has run for 3 s gets `ERR slow`, and keeps its draft. A quicker one finishes.
- A listing that has gone unread for 3 s loses its own connection, and any draft on it. One that's being read finishes.
- Writes wait until nothing is in the way, and are then saved. That takes up to about 3 s, or as long as a slow reader takes over its listing.

Nothing gives way otherwise, and nobody else's draft is touched.

**Slow searches.** On a full stock, a search for the best few runs of six panels usually takes under a second, wherever a large panel stands among them. A search is slow when every cut is clear in many places on most leaves, but seldom at one position on a whole run. That comes of many flaws with small or middling panels, and is worse with more panels, more skips or a larger count. These times are for a slip match with 8 skips, on a full stock of `3000x400` leaves:

| Panels | Flaws on each leaf | For 5 runs | For 1,000 runs |
|-|-|-|-|
| Five of `300x80` and a `1900x300`, in any order | 20 or 60 | 0.2 s | 0.2 s |
| Five of `300x80` and then a `600x150` | 60 | 0.6 s | over 30 s |
| Six of `700x170` | 20 | 1 s | 11 s |
| Six of `500x120` | 60 | 12 s | 12 s |
| Twelve of `300x80` | 60 | over 30 s | over 30 s |
| 32 of `300x80`, with 8 spares | 20 | over 30 s | over 30 s |

Even among few flaws, 1,000 runs for the largest wall take 3 to 20 s. A search that passes `--search-time` (60s) gets `ERR slow`, and never a partial ranking.

## What's proved, and what's tested
**Proved about cuts:**
- Every cut that a cabin lists lies within its leaf, and counts as spoiled just when a recorded flaw overlaps it. Any other cut is clear of every recorded flaw.
- Each panel's cut is its size plus the allowance. A spare's is the smallest rectangle that holds them all.
- A slip match turns no leaf over, and a book match turns the second, the fourth and so on. The grain is level at every joint, and the figure repeats or mirrors as the pattern says.
- A run has a different leaf of one log for each panel and spare, in order, and skips no more than its wall allows.

**Proved about the stock,** for every change, including any that's added later:
- While a leaf is in the stock, it keeps its size and every recorded flaw.
- A leaf arrives in a recorded log, which can't be removed or change its species while it has leaves.
- A leaf is promised to a cabin just when that cabin lists it, and for the cut that it lists. So none is in two cabins, or twice in one.
- A cabin is committed only with all of its cuts promised to it, and none of them spoiled. It ends only with all of its leaves freed, or all of them removed.
- Until then, a promise changes only along with its wall. A new or changed wall has all of its cuts promised and none spoiled, and a leaf that the cabin no longer lists is freed in the same change.
- A cut wall keeps its mark, description, leaves and cuts, spares included, until its cabin ends with those leaves removed.
- A promised leaf is removed only if its wall was already cut.

**Proved about the work that each command does,** though not about reading its line or wording its reply:
- LEAF and FLAW save every flaw that they accept, and touch no other leaf. They accept a valid one, within the limits, even in a promised cut.
- FLAW changes no promise and no cabin, and names a cabin just when the flaw overlaps its cut. CABINS counts just the spoiled cuts of each cabin.
- A new cabin is committed just when it has walls, each has a run, its name is new, and each cut has a free, clear leaf of its own. That promises every cut of every wall, and takes no other leaf.
- RELEASE succeeds just when the cabin is committed and has no cut wall, and frees just its leaves, with their flaws.
- An amendment starts with the walls that AMEND saw, and no savepoints. It remembers those walls, whatever is done to the draft.
- The only promised leaves that count as free are those of a cabin's uncut walls, in an amendment of that cabin.
- An amendment that has walls, each with a run, is committed just when the cabin's walls are as AMEND saw them, every cut wall is unchanged, and each cut of a changed wall has a clear leaf of its own that's free or the cabin's. The cabin then has the draft's walls and its old marks. Only the changed walls' leaves are touched, and no other cabin.
- SPARE takes just the spoiled leaves out of the wall's run, frees them with their flaws, and leaves one spare fewer for each. The others stay promised, in order, and none is then spoiled. The rest of the wall's description, its position and its place stay as they were, and so does every other wall, cabin and leaf.
- SPARE changes nothing if the wall has nothing spoiled. Otherwise it's accepted just when the wall isn't cut, and its other leaves are enough, within its skips, and clear for their new cuts.
- CUT succeeds just when the cabin has that wall, on just the log and leaves that it names, if it names any. It marks that one alone, and changes no run or leaf.
- RETIRE succeeds just when the cabin is committed and all of its walls are cut. It removes that cabin and all of its leaves, and changes no other leaf, cabin or log.
- A write is one change to the store, and succeeds only once the store says that it's saved. Describing walls, searching, choosing and using savepoints save nothing.
- A rollback restores the walls and choices of its savepoint, and nothing that's done to the walls disturbs a savepoint.
- Every run that a search offers is **usable**: when the search began, its leaves were in a log that you asked for, free, on none of the draft's other walls, and clear for their cuts. Each has its real waste. The least waste comes first, then the fewest skips, and no two start at the same leaf.
- A search that finishes misses no usable run whose cuts are laid out as under Measuring. It offers one as good from the same first leaf, or else as many runs as you asked for, all at least as good. Of equal runs from one leaf, it offers the position nearest the butt, and then the edge.

**Where the proofs stop:**
- They take the store's word for how its tables work, for what's on disk, and that a refused change leaves nothing behind. The rules about the stock are also checked at each change, but nothing rechecks rows that are already saved.
- They assume that memory and time don't run out, and a write that they call accepted may still fail to be saved. That a search ends, that one which is cut short offers nothing, and that no command panics, is only tested.
- That a line is read correctly and starts the right work, and that the reply says what was done, is only tested. So is putting the words `turned`, `spoiled` and `cut` on the right lines of a cutting list.

**Only tested:**
- Whole sessions. Three joiners' random commands, among dropped connections and power failures, are compared with a model of the server. When they act at once, some order of their commands has to explain the replies.
- What LOG, WALL and DROP do, including that a cabin's walls differ in name, and which runs CHOOSE accepts. COMMIT checks the leaves again, and that check is proved.
- That WALL, DROP and CHOOSE refuse a cut wall, that SPARE leaves an open draft alone, and which of several faults a refusal names.
- Crashes, power failures and disk faults during the COMMIT of a cabin or an amendment, SPARE, CUT, RELEASE, RETIRE, LEAF, FLAW, LOG and a leaf's REMOVE, in simulations.
- That runs which tie are ranked by log and first leaf. The search is compared with slow models, on walls of up to the most panels, spares and skips.
- That a search for the best five runs of six panels, of which one or two are large, takes under 5 s wherever those stand, in test/search_speed.py.
- The largest cabin and a large stock, in test/load.py. slow/full-stock.sh runs that with a full one.
- That a server full of joiners has the memory for their largest requests, and stops working for those who leave, in test/crowding.py.
- That long searches and listings during many writes cost nobody else a draft or a write, and give way only as described, in test/long_reads.py and slow/mixed-reads.sh.

## The code
In src/, **geometry**, **leaves**, **walls** and **runs** have the rules for cuts. **matching** finds the best run from one leaf, and **search** ranks those. **stock** is the saved data, **snapshots** is how it's read, and **drafts** is a session's. **talk** serves a connection, with **protocol** and **replies**.

src/proofs/ has the reasons why the search misses nothing, and why an amendment keeps the cabins and leaves in agreement. The tests' models are **search_model** and **server_model**, and **random_joiner** draws their sessions.
