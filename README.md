# onair

A read-only file system for a one-way radio channel. `onair` turns a folder into a repeating cycle
of blocks, in which urgent files and directories come around more often. Each directory entry says
how long until its file is on the air, so a battery receiver can sleep until then. It also simulates
those receivers, with noise and with new editions that arrive mid-read.

Build it with `stet build -o onair`.

## Try it
A file named `URGENCY` at the top of the folder gives the levels, which are `critical`, `urgent`,
`normal` and `background`. A line names a file, a folder or `.`, and the closest one to a file wins.
A path that doesn't exist is refused, but a folder may be empty. So name the warnings' folder, and
not each file, and you can lift any of them by deleting it and building again.

    $ cat demo/morning/URGENCY
    # Anything that isn't listed is normal.
    critical    warnings
    urgent      shelters
    background  tides

`report` gives each file's worst wait and most listening time, over every starting slot, on a clear
channel with one edition. A slot is the time that one block takes.

    $ ./onair report demo/morning
    Each slot carries 256 bytes, at 9600 bit/s.
    Slots in a cycle: 120 (0:00:26)
    Slots from one root page to the next: 8 (0:00:02)

    urgency     blocks  per cycle     worst wait     listening  file
    critical         2         15   12 (0:00:03)   5 (0:00:02)  warnings/typhoon.txt
    urgent           2          5   29 (0:00:07)   5 (0:00:02)  shelters/albay.txt
    normal           2          5   46 (0:00:10)   5 (0:00:02)  guides/water.txt
    background      14          1  143 (0:00:31)  17 (0:00:04)  tides/legazpi.txt

`schedule` lists what each slot carries.

    $ ./onair schedule demo/morning | head -5
    0 root page
    1 page 3, for /warnings/
    2 page 1, for /shelters/
    3 part 0 of /warnings/typhoon.txt
    4 part 1 of /warnings/typhoon.txt

`build` writes the blocks, and `fetch` runs one receiver on those bytes alone. Here the noon edition
takes over when the receiver has half of the morning's warning.

    $ ./onair build demo/morning -o morning.air
    4 files in a cycle of 120 slots
    $ ./onair build demo/noon -o noon.air
    4 files in a cycle of 120 slots
    $ ./onair fetch morning.air warnings/typhoon.txt --start 4 --then 12 noon.air --trace
    slot 4: learned when the root page comes; sleeping for 3 slots
    slot 8: read a page that leads to another
    slot 9: found the file, and need 2 of 2 parts; sleeping for 1 slot
    slot 11: got part 0
    slot 12: learned when the root page comes; sleeping for 3 slots
    slot 16: read a page that leads to another
    slot 17: found a new edition of 2 parts, and dropped 1 of the old; sleeping for 1 slot
    slot 19: got part 0
    slot 20: got part 1
    waited 17 slots, and listened for 9
    DRILL ONLY. Typhoon bulletin 8, 11:00 AM.
    The typhoon has strengthened, and is 180 km east of Virac.
    Signal No. 4: Catanduanes and Albay. Signal No. 3: Sorsogon.
    A storm surge of over 3 m is expected along Albay Gulf.
    Lumikas na ngayon. Evacuate now.

`simulate` runs a crowd, each of which tunes in at a random slot and asks for a random file.

    $ ./onair simulate demo/morning --then 60 demo/noon --loss 10
    urgency     delivered  withdrawn  gave up  restarted      mean wait   longest seen  mean listening
    critical          235          0        0          6   13 (0:00:03)   32 (0:00:07)     6 (0:00:02)
    urgent            249          0        0          0   29 (0:00:07)   76 (0:00:17)     6 (0:00:02)
    normal            250          0        0          0   42 (0:00:09)  121 (0:00:26)     6 (0:00:02)
    background        266          0        0          0  215 (0:00:46)  566 (0:02:01)    19 (0:00:05)

`restarted` counts those that dropped part of an old edition, and `withdrawn` those whose file was
gone from a new one. Each command has `--help`. The exit code is 1 if `fetch` gets no file, and 2 if
an argument, a folder or a cycle is wrong.

## When editions keep coming
A new edition can move a file's slots, so that a receiver wakes to the wrong block. It's a *miss*
when it wakes for a certain page or part, and hears an undamaged block that takes it no further.
Tuning in isn't one, and nor is a lost block or finding its place after one. Gaining a part sets the
count back to zero.

From its third miss, a receiver stays awake until it has its answer or its patience ends. It learns
the file's edition from any page that lists the path, and keeps any part of that edition that it
lacks, in whichever slot they come. In `--trace`, the third miss's line ends with "; staying awake".

**That costs battery,** since every one of those slots counts as listening, and `report`'s figures
don't cover it. In a day's trial on 1,772 files, with a bulletin added every 15 minutes, 20 towns
had a median wait of an hour and a half. The most that one listened was 58 minutes, where it would
need 3 seconds with one edition. Tuning in later that day, another listened for four hours.

**A file that itself changes faster than it can be sent may still not arrive,** because each of its
editions makes the receiver drop the parts of the last. And staying awake can't bring a part that
isn't sent, as when each new edition moves it past the slots that are on the air.

## Keeping watch
`watch` runs a receiver that sits on a shelf, and speaks up when a file is `new`, `changed` or
`withdrawn`. Its path is a folder, one file or `.`, and needn't be on the air yet. `--show` adds
each file's contents, and `--start`, `--then`, `--loss`, `--seed` and `--trace` are as for `fetch`.
Both commands ignore each name in their path that's `.` or empty, and refuse one that's `..`.

    $ ./onair watch morning.air . --every 280 --for 900 --then 400 noon.air
    slot 4: new warnings/typhoon.txt
    slot 21: new shelters/albay.txt
    slot 22: new guides/water.txt
    slot 111: new tides/legazpi.txt
    slot 564: changed warnings/typhoon.txt
    watched 900 slots, and listened for 42

Every `--every` slots it starts a *check*, which reads the pages that lead to the path and all those
below it. It collects each listed edition that it doesn't hold, and otherwise sleeps. No check or
file waits for another. On a clear channel, it holds a file within `--every` slots plus that file's
worst wait, counted from its start or the last change of edition, whichever is later.

This is a day's watch of the demo's `warnings`, whose worst wait is 12 slots. A check costs about 3.
The last column is for a folder of 1,770 towns' advisories, where a check is much dearer, though
checks that overlap share their slots. Both are for a clear channel with one edition.

| `--every`        | Delay, at most   | Listening in a day | For 1,770 towns  |
|------------------|------------------|--------------------|------------------|
| 47 (10 seconds)  | 59 (13 s)        | 24,776 (88 min)    | 63,939 (227 min) |
| 281 (a minute)   | 293 (63 s)       | 4,147 (15 min)     | 52,340 (186 min) |
| 1406 (5 minutes) | 1,418 (5 min)    | 796 (3 min)        | 50,194 (178 min) |
| 16875 (an hour)  | 16,887 (60 min)  | 71 (15 s)          | 16,598 (59 min)  |

A miss starts an extra check, and one change of edition counts as one miss at most. From its third,
a watcher stays awake until it's *up to date*: it has read all of a check's pages, and holds every
watched file that they list. That clears the count, as gaining a part does. `--trace` marks the two
moments with "; staying awake" and "; up to date".

**Watching a large folder through a typhoon can cost most of a day's listening,** because a check
can't end while editions keep moving its pages. With a check each minute and a bulletin added every
15, a watcher of those towns listened for 17 hours of the 24. One that watched just the bulletins
listened for 1. Each of those days takes under a second to simulate.

### Passing over large files
A receiver with a text display has no use for a map. With `--max-size BYTES`, a watcher passes over
each file whose contents have more bytes than that, whatever its level, and even if the path names
it. Its checks read the same pages, but it doesn't wake for that file's parts, keep them, or need
them to be up to date. Here is the watch above, without the 3,167-byte tide table.

    $ ./onair watch morning.air . --every 280 --for 900 --then 400 noon.air --max-size 1000
    slot 4: new warnings/typhoon.txt
    slot 21: new shelters/albay.txt
    slot 22: new guides/water.txt
    slot 564: changed warnings/typhoon.txt
    watched 900 slots, and listened for 28

A file that shrinks to fit is collected like any other. **A held file that grows too large is
`oversize`,** so a display should stop showing it. Here noon's warning is a byte too long.

    $ ./onair watch morning.air warnings --every 100 --for 900 --then 400 noon.air --max-size 250
    slot 4: new warnings/typhoon.txt
    slot 401: oversize warnings/typhoon.txt
    watched 900 slots, and listened for 24

The watcher then forgets the file. There's no other line while it stays too large or if it leaves,
and any edition that fits is `new`. Nobody gets to read it, so leave room for the longest warning.

On a clear channel with one edition, the files that fit arrive in the same slots as without a limit,
and the watcher never listens for longer. **While editions keep coming, a limit can cost battery,**
since there are fewer parts to clear the count of misses. With a bulletin every 15 minutes for 8
hours, a day's watch of a whole volume of 1,770 towns listened for 3.5 hours. A limit that left out
just the maps saved 4 minutes, but one that left out every file made it 7.5 hours.

## How it works
A cycle is a run of equal frames. Each frame starts with the root of the index, and gives each
urgency level a few slots, so a receiver can work out when any block of its file comes. It collects
them in any order, and after a loss it wakes only for those it lacks. A large directory is a tree of
one-block pages, and a receiver hears just one at each depth. Every block of a file carries that
file's edition, which is a 64-bit digest of its path and contents. Every page says which folder it's
for, so a receiver can go on down its path when a new edition takes over.

**Less urgent files can't hold up a warning.** A level's *allowance* is ten slots for each block of
its own and the more urgent files, and ten for each page that leads to any of those, the root
included. Each file and its pages come around within that, and only then are the waits weighed. A
directory is usually sent as often as the level above its files. If that would break an allowance,
it's sent with its own files, whose readers may then wait for them to come around twice. Beside
42,000 urgent files, a warning of three blocks has an allowance of 40 slots, and a worst wait of 43.

The layout is drawn at the top of src/schedule.stet, and the formats at the top of src/block.stet,
src/page.stet and src/cycle.stet.

A volume of 42,000 files and 60 MB builds or reports in about half a second. The files and the whole
cycle are held in memory.

## What's proved
Unless it says that nothing crashes, a proof is about the runs that finish. That building a volume
and reporting on it do finish is tested. A "receiver" here is the one that `fetch` and `simulate`
run. A "watcher" is the one that `watch` runs, and the proofs about receivers don't cover it.

**Every file is in every cycle.**
- The volume has each file that the walk of the folder lists, except the top `URGENCY`, with the
  bytes that were read from its path. That the walk lists every file is only tested, on generated
  trees and on a real disk.
- Every part of every file is sent in any stretch of slots as long as a cycle, and its block decodes
  to that part's bytes. What `build` saves is that cycle, at the block size that was asked for.
- That each file's path leads to it, through pages of the right folders, is checked on every build,
  which would stop if one didn't. How the index is split into pages is only tested.

**A more urgent file never repeats less often.** Each part is sent exactly once in each of its
periods, and a more urgent file's period is never longer. Each file has the level that was worked
out for its path. Working that out from `URGENCY` is only tested, against a plain version.

**Each file comes around within its level's allowance,** and so does each page that's marked as at
least that urgent. That a page is marked with the level of the most urgent file that it leads to is
only tested. So is the choice among the periods that keep the allowances, which is good but not
always the best.

**A directory entry tells the truth.** This is about the recorded bytes, in any slot of any cycle.
Looking up a name on a page gives just the slots in which its file's parts, or its next page, are
sent, and a wait that ends at the very next airing of the first part or the page. Every block says
truly when the root page comes next.

**A receiver never joins editions.** Whatever bytes it hears, each part of a file that it delivers
came in a block that it heard, and all of those blocks had one edition. That edition is the digest
of the path that was asked for and the contents that are delivered, which the receiver checks on
every delivery. That check also keeps out damage that gets past a block's checksum. Both rely on
different contents having different 64-bit digests, and anyone who can transmit can forge a file.

**The reported worst wait covers every starting slot.**
- `report`'s table has a row for each file of the volume, with its worst wait in slots, at the block
  size that was asked for.
- On a clear channel with one edition, the real receiver gets exactly that file within that many
  slots, wherever it starts, unless `--patience` has it give up sooner.
- The number is no larger than it has to be, for a model receiver that hears the path's pages in
  turn and then each part as it comes. That the real one sometimes waits just that long is tested.
- How the simulated channel counts a wait, the other columns, the clock times, and laying out and
  printing the table are only tested. The tests run a receiver from every slot of small volumes, and
  search for the worst start of some 400 files in a volume whose waits pass 500,000 slots.

**A receiver that's staying awake passes up no part.** Whatever bytes it hears, it listens in every
slot until its answer. It keeps each part that comes of the edition that it's collecting, and holds
them until it has them all and joins them, or reports dropping them for another edition. Counting
the misses, and learning the edition from every page that lists the file, are only tested, slot by
slot against a model. So is that it never stays awake with one edition and noise.

**No bytes can crash a receiver.** It always finishes with the block that it hears, and never asks
to wake in a slot that has passed. Nor can any bytes crash the code that reads a cycle's header.

**A watcher announces only true files.** Whatever bytes it hears, a `new` or `changed` file has the
edition of the block that it has just heard. As for `fetch`, the digest is checked on every
delivery. That the file is one of those being watched is only tested.

**A watcher repeats no file.** This is proved only of its record of what it holds. That record calls
a file `new` only if it has no edition of it, and `changed` only if it has a different one, and
never lets one go without calling it `withdrawn` or `oversize`. That the watcher keeps one record
for the whole watch, and prints each of those once, is only tested.

**A watcher keeps to `--max-size`.** Whatever bytes it hears, no `new` or `changed` line is for a
larger file, and it keeps no part of an edition that was listed as larger. That the files that fit
still arrive is only tested. So is that, on a clear channel with one edition, a limit moves none of
them and adds no listening.

**A watcher lets go of a file that has grown too large.** This too is proved only of its record.
That calls a file `oversize` only if it was held and the page lists it as too large, and never keeps
one that's listed so on a page that the watcher is sure of. That the line is true of the edition on
the air, that it comes in time, and that such a file is never `withdrawn`, are only tested.

**A watcher never asks to sleep through the start of a check,** or at all between saying that it's
staying awake and that it's up to date. That it's then woken on time and makes the check is only
tested. So are the limit on its delay, counting its misses, being up to date, and that bad pages
can't crash it.

**That "no such file" and `withdrawn` are true is only tested, and there's one known limit.** Both
should be said only of a file that isn't on the air. A linked page is known by its number, its
folder's 32-bit mark, and a 32-bit digest of the volume's paths. So a page with another folder's
mark is never taken for it. But about one change of paths in four billion has the same digest:
- If the folder has more than one page, another of them can then be taken for the linked one, and
  either can be said of a file that's still there.
- So can a page of another folder that has the same mark too, and `oversize` could then be wrong.
- A watcher that's staying awake may do so until its next check has ended.

These are only tested too:
- reading the command line, working out a digest, and what `fetch` does around its receiver
- the `schedule` and `simulate` commands, and listening times
- that a receiver does get its file after noise or a new edition

The limits of 4 GiB for a file and 2^32 slots for a cycle are checked on every build, and no test is
large enough to reach the second.

The proof of the worst wait ends in src/proofs/report.stet, which is a good place to start reading.
