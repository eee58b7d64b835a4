# onair

A read-only file system for a one-way radio channel. `onair` turns a folder into a repeating cycle
of blocks, in which urgent files and directories come around more often. Each directory entry says
how long until its file is on the air, so a battery receiver can sleep until then. It also simulates
those receivers, with noise and with new editions that arrive mid-read.

Build it with `stet build -o onair`.

## Try it
A file named `URGENCY` at the top of the folder gives the levels, which are `critical`, `urgent`,
`normal` and `background`. A line names a file, a folder or `.`, and the closest one to a file wins.

    $ cat demo/morning/URGENCY
    # Anything that isn't listed is normal.
    critical    warnings
    urgent      shelters
    background  tides

`report` gives each file's worst wait and most listening time, over every starting slot, on a clear
channel with one edition. A slot is the time that one block takes.

    $ ./onair report demo/morning
    Each slot carries 256 bytes, at 9600 bit/s.
    Slots in a cycle: 120 (0:00:26)
    Slots from one root page to the next: 8 (0:00:02)

    urgency     blocks  per cycle     worst wait     listening  file
    critical         2         15   12 (0:00:03)   5 (0:00:02)  warnings/typhoon.txt
    urgent           2          5   29 (0:00:07)   5 (0:00:02)  shelters/albay.txt
    normal           2          5   46 (0:00:10)   5 (0:00:02)  guides/water.txt
    background      14          1  143 (0:00:31)  17 (0:00:04)  tides/legazpi.txt

`schedule` lists what each slot carries.

    $ ./onair schedule demo/morning | head -5
    0 root page
    1 page 3, for /warnings/
    2 page 1, for /shelters/
    3 part 0 of /warnings/typhoon.txt
    4 part 1 of /warnings/typhoon.txt

`build` writes the blocks, and `fetch` runs one receiver on those bytes alone. Here the noon edition
takes over when the receiver has half of the morning's warning.

    $ ./onair build demo/morning -o morning.air
    4 files in a cycle of 120 slots
    $ ./onair build demo/noon -o noon.air
    4 files in a cycle of 120 slots
    $ ./onair fetch morning.air warnings/typhoon.txt --start 4 --then 12 noon.air --trace
    slot 4: learned when the root page comes; sleeping for 3 slots
    slot 8: read a page that leads to another
    slot 9: found the file, and need 2 of 2 parts; sleeping for 1 slot
    slot 11: got part 0
    slot 12: learned when the root page comes; sleeping for 3 slots
    slot 16: read a page that leads to another
    slot 17: found a new edition of 2 parts, and dropped 1 of the old; sleeping for 1 slot
    slot 19: got part 0
    slot 20: got part 1
    waited 17 slots, and listened for 9
    DRILL ONLY. Typhoon bulletin 8, 11:00 AM.
    The typhoon has strengthened, and is 180 km east of Virac.
    Signal No. 4: Catanduanes and Albay. Signal No. 3: Sorsogon.
    A storm surge of over 3 m is expected along Albay Gulf.
    Lumikas na ngayon. Evacuate now.

`simulate` runs a crowd, each of which tunes in at a random slot and asks for a random file.

    $ ./onair simulate demo/morning --then 60 demo/noon --loss 10
    urgency     delivered  withdrawn  gave up  restarted      mean wait   longest seen  mean listening
    critical          231          0        0          9   13 (0:00:03)   48 (0:00:11)     6 (0:00:02)
    urgent            249          0        0          0   29 (0:00:07)   75 (0:00:16)     6 (0:00:02)
    normal            267          0        0          0   45 (0:00:10)  145 (0:00:31)     6 (0:00:02)
    background        253          0        0          0  216 (0:00:47)  726 (0:02:35)    20 (0:00:05)

`restarted` counts those that dropped part of an old edition, and `withdrawn` those whose file was
gone from a new one. Each command has `--help`. The exit code is 1 if `fetch` gets no file, and 2 if
an argument, a folder or a cycle is wrong.

## How it works
A cycle is a run of equal frames. Each frame starts with the root of the index, and gives each
urgency level a few slots, so a receiver can work out when any block of its file comes. It collects
them in any order, and after a loss it wakes only for those it lacks. A large directory is a tree of
one-block pages, and a receiver hears just one at each depth. Every block of a file carries that
file's edition, which is a 64-bit digest of its path and contents.

The layout is drawn at the top of src/schedule.stet, and the formats at the top of src/block.stet,
src/page.stet and src/cycle.stet.

A volume of 42,000 files and 60 MB builds or reports in about half a second. The files and the whole
cycle are held in memory.

## What's proved
- The schedule has every part of every file that it's given, in any stretch of slots as long as a
  cycle. Reading the folder, and putting each part's bytes in its block, are only tested.
- In that schedule, a more urgent file never repeats less often than a less urgent one.
- The code that collects a file refuses any block of another edition. If the blocks marked with its
  own edition are true, what it joins is exactly that file. Telling editions apart relies on their
  digests being different.
- For a receiver that hears a route of pages in turn and then each block as it comes, no starting
  slot waits longer than the worst wait that's worked out, and some slot waits just that long. That
  the report uses the right route, and that the real receiver behaves so, is tested by running one
  from every slot of generated volumes.
- The times that are worked out from a file's entry are the schedule's own. Writing an entry as
  bytes and reading it back is only tested.
- No bytes can crash the code that decodes a block, a page or a cycle's header.

A receiver also checks each file against its digest before it delivers it. Listening times, finding
a path, recovering from noise and from new editions, and the choice of periods are only tested. The
periods are a good choice, and not always the best.
