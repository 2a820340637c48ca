# Veneer
Veneer is a timber stock server for yacht joiners.

Joiners cover a row of cabin panels with thin leaves that were sliced in order from one log, so that the grain repeats or mirrors from panel to panel. This server keeps the yard's leaves, with their sizes and flaws. You describe a cabin's panels, and it finds the runs of leaves that avoid every flaw, keep the grain aligned and waste the least. When you commit the cabin, it promises those leaves to you and gives you a cutting list.

## Running it
Build the server and start it. It keeps the stock in the folder that `--data` names, and Ctrl-C stops it.

    stet build
    tmp/main --listen 127.0.0.1:7400 --data data

It speaks lines of text over TCP, so you can connect from another terminal with netcat, and type one command on each line:

    nc 127.0.0.1 7400

If you don't have netcat, bash can do the same:

    bash -c 'exec 3<>/dev/tcp/127.0.0.1/7400; cat <&3 & cat >&3'

There's no sign-in, so listen only where you trust everyone who can connect. Any of them may release or retire any cabin, take every connection, or hold up the other searches from their address.

## A session
This takes one cabin from an empty stock to the end of the job. Type what follows each `>`, and the other lines are the server's replies. Sizes are in millimeters.

First record a log and its leaves. Leaf 2 has a flaw near its butt end, and leaf 3 has one in the middle.

    > LOG t7 teak
    OK
    > LEAF t7 1 2400x320
    OK
    > LEAF t7 2 2400x310 30x20@150,90
    OK
    > LEAF t7 3 2400x310 40x40@1200,140
    OK
    > LEAF t7 4 2400x300
    OK
    > LEAF t7 5 2400x300
    OK

Then begin a cabin, and describe a wall of two book-matched panels, with 10 mm to trim, one leaf that may be skipped, and one spare. The second panel starts 600 mm up, above a berth. FETCH lists the best runs for the wall, each with its log, its leaves and where to cut them.

    > BEGIN aft-cabin
    OK
    > WALL port book 10 1 1 1900x250 1300x220+600
    OK
    > FETCH port 5
    OK 2
    t7 2,4,5 180,0 waste 1423000 skipped 1
    t7 1,2,4 0,0 waste 1471000 skipped 1

Try the second run under a savepoint, go back, and choose the first. COMMIT then promises its leaves to the cabin.

    > SAVEPOINT empty
    OK
    > CHOOSE port t7 1,2,4 0,0
    OK
    > ROLLBACK empty
    OK
    > CHOOSE port t7 2,4,5 180,0
    OK
    > COMMIT
    OK

When you're ready to cut, mark the wall as cut so that nobody can change it, and then read its cutting list.

    > CUT aft-cabin port t7 2,4,5
    OK
    > CABIN aft-cabin
    OK 4
    cut wall port book 10 1 1 1900x250 1300x220+600
    panel t7 2 1920x270@180,0
    panel t7 4 1320x240@780,30 turned
    spare t7 5 1920x270@180,0

Once the job is done, retire the cabin. Its leaves go from the stock, and the other two remain.

    > RETIRE aft-cabin
    OK
    > LEAVES t7
    OK 2
    1 2400x320
    3 2400x310 40x40@1200,140
    > QUIT
    OK

## Measuring
Everything is in whole millimeters, with the leaf lying as it was sliced. A **position** is `ALONG,ACROSS`, from the log's butt end and from one reference edge. A **size** is `LENGTHxWIDTH`, where the length follows the grain. A **flaw** or a **cut** is `size@position`. A **panel** is its finished `size`, or `size+RISE` if it starts that far above the line that its wall shares.

A **wall** is a row of matched panels, from left to right, and a **run** is the leaves that cover it.
- In a `slip` match, every panel's left edge comes from the same place across the log. In a `book` match, the second leaf is turned over, then the fourth and so on, and the two sides of each joint come from the same place. In both, the grain runs level from panel to panel.
- `trim` is added to all four sides of each panel.
- `skips` is how many leaves the whole run may pass over. Those stay in stock.
- The `spares` follow the panels' leaves. Each is clear over the smallest rectangle that holds all the panels' cuts, so it can replace any of them. That rectangle's corner is the run's position.
- **Waste** is the area of the run's whole leaves, spares included, less that of the finished panels, in mm².

## Commands
The reply is `OK`, or `OK n` and then n lines, or `ERR reason detail`. src/rejection.stet lists the reasons, and a request that's rejected changes nothing.

| The stock | |
|-|-|
| `LOG log species` | Records a log. |
| `LEAF log number size [flaw ...]` | Records a leaf, numbered in the order of slicing. |
| `FLAW log number flaw` | Records another flaw. If it overlaps a promised cut, the reply lists `spoiled cabin`. |
| `REMOVE log [number]` | Removes a leaf that isn't promised, or a log that has no leaves. |
| `LOGS` | Lists each log's name, species and count of leaves. |
| `LEAVES log` | Lists each leaf's number, size and flaws, and then `promised cabin` if it is. |
| `CABINS`, `CABIN cabin` | List the committed cabins, or one's walls and cuts. A cabin with N spoiled cuts is listed as `name spoiled N`, and each such cut's line begins with `spoiled`. |
| `SPARE cabin wall` | Takes the spoiled leaves out of a committed wall's run, and lists that wall as CABIN now shows it. |
| `CUT cabin wall [log numbers]` | Records that a committed wall's veneer has been cut, even if it's spoiled. This can't be undone, and repeating it changes nothing. In CABIN, that wall's line then begins with `cut`. |
| `RELEASE cabin` | Forgets a cabin that has no cut wall, and returns its leaves to the stock. |
| `RETIRE cabin` | Forgets a cabin whose walls are all cut, and removes all of its leaves from the stock, including spares and spoiled ones. Leaves that its runs skipped stay, and so do the logs. |

| A session | |
|-|-|
| `BEGIN cabin` | Opens a draft, which belongs to this connection and ends with it. |
| `AMEND cabin` | Opens a draft with a committed cabin's walls and choices. |
| `WALL wall pattern trim skips spares panel ...` | Describes a wall. Doing so again forgets its choice. |
| `DROP wall` | Removes a wall. |
| `FETCH wall count [LOG log \| SPECIES species]` | Lists the best runs, least waste first, and at most one for each first leaf. |
| `CHOOSE wall log numbers position` | Chooses a run, by the first three words of its line, or one of your own. |
| `SAVEPOINT name`, `ROLLBACK name` | Remember the walls and choices, and go back to them. |
| `DRAFT` | Lists the walls and cuts so far. |
| `COMMIT` | Promises all of the leaves to the cabin, or none, and closes the draft. |
| `ABORT`, `QUIT` | Close the draft, or the connection. |

### Drafts
A draft holds no leaves. If another cabin takes one first, or it gains a flaw, COMMIT names the leaf and keeps the draft open, so that you can choose again. A rejected command doesn't stop the ones after it, so read the earlier replies before you send COMMIT, or a mistyped wall is left out of the cabin.

### Spoiled cuts and spares
A promised cut is **spoiled** if a recorded flaw overlaps it, allowance included, and is then no longer a cut to make. Sharing an edge spoils nothing. The cabin stays committed and keeps all of its leaves, and the cut's line still says what to take from a spare. RELEASE frees a spoiled leaf with all of its flaws.

SPARE uses a wall's spares. Each leaf whose cut is spoiled, a panel's or a spare's, returns to the stock with its flaws, and the wall has one spare fewer. The later leaves move up, and each takes the cut of its new place. A wall with nothing spoiled is only listed, even if it's cut. SPARE works with or without an open draft, and leaves its walls, choices and savepoints alone. It has four refusals, and reports the first that applies:
1. The wall has more spoiled cuts than spares: `ERR sequence wall NAME has too few spares`.
2. The wall is cut: `ERR in_use wall NAME is cut`.
3. The run would skip more than its wall allows: `ERR sequence wall NAME may skip only N`. A leaf that's taken from between two others counts as skipped, so leave a skip unused for each spare. A wall that allows no skips can only lose leaves from the ends of its run.
4. A leaf's new cut would pass its edge or overlap a flaw: `ERR outside the edge of leaf LOG N` or `ERR flawed leaf LOG N`, for the first such leaf.

### Amendments
An **amendment** is a draft that AMEND opened. The cabin stays as it is until COMMIT, which replaces its walls with the draft's, and returns the leaves that it no longer lists to the stock.
- In this draft alone, the leaves of the cabin's uncut walls count as free. CHOOSE still refuses a flawed run, even the wall's old one.
- A wall is **unchanged** if its name, description, log, leaves and position are as in the committed cabin. It's kept even if it's spoiled. Every cut of any other wall has to be clear.
- WALL, DROP and CHOOSE refuse a cut wall, and so does COMMIT unless it's unchanged, even if it was cut after AMEND. It keeps its mark. To make a botched wall again, add one under a new name.
- Several joiners may amend a cabin at once. If it's gone, or its walls, their order or their runs aren't what AMEND saw, COMMIT gets `ERR stale`.
- COMMIT reports `incomplete` first, then `stale`, then the cabin's first cut wall that would change, and then a leaf.

### Cutting and retiring
**Name the leaves in CUT, and send it before you cut the first one.** Write them as for CHOOSE, spares included, as in `CUT aft-cabin port t7 2,4,5`. Unless the committed wall has just that log and those leaves, in that order, it gets `ERR stale wall NAME`, even if the wall is already cut. Nothing else about the wall is compared, so take the cuts from CABIN once you have the `OK`, when they can no longer change. A malformed word, a missing cabin and a missing wall are reported first. Without the leaves, CUT marks whichever ones the committed wall has by then. It never goes by what a draft has chosen.

RETIRE can't be undone. Until every wall is cut it gets `ERR incomplete wall NAME is not cut`, naming the cabin's first such wall. Drop a wall that won't be built with AMEND. RETIRE goes by name, so a repeat still retires a newer cabin of that name if its walls are all cut.

## Saved data
A write gets `OK` once it's on disk. `ERR down` means that it couldn't be saved. After `ERR unsure` or no reply it may have been, or may be in a moment, so look before you send it again.

Data from an earlier build opens as it is. If that build had no CUT, no wall is cut, so its cabins need CUT before RETIRE. An earlier build may refuse this one's data, so back up first if you may go back.

If the server is killed and something then cuts its data file short, it starts without its last writes, and only says so in its log. After a clean stop, it refuses such a file.

## Limits
The stock holds 10,000 logs and 200,000 leaves. A leaf's number is 1 to 9,999, it has up to 64 flaws, and a measurement is at most 20,000 mm. A cabin has up to 64 walls and 32 savepoints, and a wall has up to 32 panels, 8 skips and 8 spares. FETCH lists up to 1,000 runs, and a request is at most 4,096 bytes. The server admits one connection for each 16 MB of its memory (`STET_MEMORY`, or the machine's), and the stock should take under a quarter of that memory.

### Searches and listings during writes
A search, LOGS, LEAVES and CABINS each show the stock as it was when they began, which takes more memory with every write that comes meanwhile. One is *in the way* while over half of the server's memory is in use, if it's behind by more than 4 changed leaves, logs or cabins for each MB of that memory. Then:
- A search that has run for 3 s gets `ERR slow`, and keeps its draft. A quicker one finishes. The 3 s goes by the clock, so on a crowded server a search that's usually quick can pass it.
- A listing that has gone unread for 3 s loses its own connection, and any draft on it. One that's being read finishes.
- Writes wait until nothing is in the way, and are then saved. That takes up to about 3 s, unless a listing is being read slowly. Then they wait for it to end, which can be minutes. A wait of two minutes has been measured, in 128 MB.

Nothing gives way otherwise, and nobody else's draft is touched.

### Slow searches
On a full stock, a search for the best few runs of six panels usually takes under a second, wherever a large panel stands among them. A search is slow when every cut is clear in many places on most leaves, but seldom at one position on a whole run. That comes of many flaws with small or middling panels, and is worse with more panels, more skips or a larger count. These times are for a slip match with 8 skips, on a full stock of `3000x400` leaves:

| Panels | Flaws on each leaf | For 5 runs | For 1,000 runs |
|-|-|-|-|
| Five of `300x80` and a `1900x300`, in any order | 20 or 60 | 0.2 s | 0.2 s |
| Five of `300x80` and then a `600x150` | 60 | 0.6 s | over 30 s |
| Six of `700x170` | 20 | 1 s | 11 s |
| Six of `500x120` | 60 | 12 s | 12 s |
| Twelve of `300x80` | 60 | over 30 s | over 30 s |
| 32 of `300x80`, with 8 spares | 20 | over 30 s | over 30 s |

Even among few flaws, 1,000 runs for the largest wall take 3 to 20 s. A search that passes `--search-time` (60s) gets `ERR slow`, and never a partial ranking.

## What's proved, and what's tested
The rules that keep you from wasting wood are proved: the compiler has checked that they hold for every input. Reading your commands, wording the replies, surviving a crash and answering in time are only tested, on examples and on random sessions.

### Proved
- **Your cuts fit.** Every cut that a cabin lists lies within its leaf, and is clear of every recorded flaw unless it counts as spoiled. No cut starts out spoiled. A panel's cut is its size plus the allowance, and a spare's is the smallest rectangle that holds them all.
- **The grain matches.** It's level at every joint, and repeats or mirrors as the pattern says. A run takes its leaves from one log, in order, and skips no more than you allowed.
- **No leaf is promised twice.** A leaf is promised to a cabin just when that cabin lists it. A cabin is committed, amended, released or retired whole.
- **A leaf's record is kept.** While a leaf is in the stock, it keeps its size, its flaws and its log.
- **A cut wall stays as it is** until its cabin is retired, and a promised leaf is removed only if its wall was already cut.
- **A search that finishes misses nothing better.** Each run that it offers was clear, and free for your draft, when it began. Each has its real waste, and the least comes first. If a run would do, with its cuts laid out as under Measuring, the search offers one as good from the same first leaf, or else a full list of runs that are as good.
- **Trying choices is safe.** It saves nothing, and a rollback restores the walls and choices of its savepoint.

The rules about cabins and leaves are proved of every change to the stock, including any that's added later. More is proved of each command's own work:
- A write is one change to the store, and succeeds only once the store says that it's saved.
- LEAF and FLAW accept any valid flaw within the limits, and save it. FLAW changes no promise and no cabin. It names a cabin just when the flaw overlaps its cut, and CABINS counts just the spoiled cuts.
- COMMIT of a new cabin, RELEASE, CUT and RETIRE succeed just when this page says that they do, and touch no other cabin or leaf. A CUT that names its leaves marks the wall only if it has just those.
- A complete amendment is committed just when it isn't stale, keeps every cut wall, and has clear leaves for each changed wall that are free or on the cabin's own uncut walls. Only the changed walls' leaves are touched.
- SPARE frees just the spoiled leaves and keeps the others in order, and for a wall that exists it's refused just for the reasons that this page lists. It changes no other wall or cabin.

`stet prove --list-claims` prints the exact claims.

### Where the proofs stop
They take the store's word for how its tables work, for what's on disk, and that a refused change leaves nothing behind. The rules about the stock are also checked at each change, but nothing rechecks rows that are already saved. The proofs assume that memory and time don't run out, so a write that they call accepted may still fail to be saved.

### Only tested
- It's only tested that a line is read correctly and starts the right work, and that the reply says what was done. That includes the words `turned`, `spoiled` and `cut` on a cutting list, and which of several faults a refusal names.
- What LOG, WALL and DROP do is only tested, including that a cabin's walls differ in name. So is which runs CHOOSE accepts, that WALL, DROP and CHOOSE refuse a cut wall, and that SPARE leaves an open draft alone. COMMIT checks the leaves and cut walls again, and that check is proved.
- Three joiners' random commands, among dropped connections and power failures, are compared with a model of the server. When they act at once, some order of their commands has to explain the replies.
- Crashes, power failures and disk faults are simulated during every kind of write, except a log's REMOVE.
- The search is compared with slow models, which also check that ties are ranked by log and first leaf. That a search ends, that one which is cut short offers nothing, and that no command panics, is only tested.
- Scripts run the built server for its speed and memory:

| Script | What it checks |
|-|-|
| test/search_speed.py | A search for the best five runs of six panels, of which one or two are large, takes under 5 s wherever those stand. |
| test/load.py | The largest cabin works on a large stock. slow/full-stock.sh repeats that on a full one. |
| test/crowding.py | A server full of joiners has the memory for their largest requests, and stops working for those who leave. |
| test/long_reads.py | Long searches and listings during many writes cost nobody else a draft or a write, and give way only as described. slow/mixed-reads.sh tries more mixes. |

## The code
| In src/ | What it holds |
|-|-|
| geometry, leaves, walls, runs, cabins | These are the plain values, with the rules for cuts and sequences. |
| names, rejection | These say what things are called, and why a request may be refused. |
| matching, search | The first finds the best run from one leaf, and the second ranks those. |
| stock | This is the saved data, and how it's looked up. |
| stock/ | These are its parts. The writes are in **timber**, **commits**, **amendments**, **spares** and **cut_walls**. **rules** has what every change has to keep, and **specs** has the terms that their claims share. |
| snapshots | This is how the stock is read, and when a long read gives way. |
| drafts | This is the cabin that one connection is planning. |
| main, talk, protocol, replies | These start the server, serve a connection, parse its requests and word the replies. |
| proofs/ | These are the reasons why the search misses nothing, and why an amendment keeps the cabins and leaves in agreement. |
| scenes/ | These tests run the whole server in a simulation, with a file for each subject. They share **helpers** and **setups**. |
| search_model, server_model, random_joiner | These are the tests' models, which call none of the code that they check, and what draws their sessions. |

A module's own tests are beside it. The scripts in test/ talk to the server through harness.py, and draw on stocks.py and largest_cabin.py.

Run `stet test --fix` as you work. A change has to pass these, and the scripts need `--thorough`, since a development build is too slow for their time limits:

    stet prove --thorough
    stet test --thorough --scripts
