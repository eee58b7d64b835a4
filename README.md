# onair

`onair` sends a folder of advisories to battery receivers over a one-way radio channel. It turns the
folder into a repeating *cycle* of blocks, in which urgent files come around more often. Each
directory entry says when its file is next on the air, so a receiver can sleep until then. It also
simulates those receivers, through noise and new editions. Time is counted in *slots* of one block.

Build it with `stet build -o onair`. Each command has `--help`. The exit code is 1 if `fetch` gets
no file, and 2 if an argument, a folder or a cycle is wrong.

## Giving levels
A file named `URGENCY` at the top of the folder makes files `critical`, `urgent`, `normal` or
`background`. Each line names a file, a folder or `.`, and the closest one to a file wins.

    $ cat demo/morning/URGENCY
    # Anything that isn't listed is normal.
    critical    warnings
    urgent      shelters
    background  tides

## Building and reporting
`build` writes the cycle for a transmitter to repeat.

    $ ./onair build demo/morning -o morning.air
    4 files in a cycle of 120 slots
    $ ./onair build demo/noon -o noon.air
    4 files in a cycle of 120 slots

`report` gives each file's worst wait and most listening, on a clear channel with one edition.

    $ ./onair report demo/morning
    Each slot carries 256 bytes, at 9600 bit/s.
    Slots in a cycle: 120 (0:00:26)
    Slots from one root page to the next: 8 (0:00:02)

    urgency     blocks  per cycle     worst wait     listening  file
    critical         2         15   12 (0:00:03)   5 (0:00:02)  warnings/typhoon.txt
    urgent           2          5   29 (0:00:07)   5 (0:00:02)  shelters/albay.txt
    normal           2          5   46 (0:00:10)   5 (0:00:02)  guides/water.txt
    background      14          1  143 (0:00:31)  17 (0:00:04)  tides/legazpi.txt

A *page* is one block of a directory, and every path starts at the root page. `schedule` lists what
each slot carries, and `simulate` sums up a crowd of receivers that ask for random files.

## Fetching and watching
`fetch` runs one *receiver*, and prints the file that it gets. Here the noon edition takes over
mid-read. `--loss` adds noise, and `--trace` describes each slot that's heard.

    $ ./onair fetch morning.air warnings/typhoon.txt --start 4 --then 12 noon.air
    waited 17 slots, and listened for 9
    DRILL ONLY. Typhoon bulletin 8, 11:00 AM.
    The typhoon has strengthened, and is 180 km east of Virac.
    Signal No. 4: Catanduanes and Albay. Signal No. 3: Sorsogon.
    A storm surge of over 3 m is expected along Albay Gulf.
    Lumikas na ngayon. Evacuate now.

`watch` runs a *watcher*, which checks a folder, a file or `.` every so many slots, and says what's
`new`, `changed` or `withdrawn`. `--show` adds the contents.

    $ ./onair watch morning.air warnings --every 280 --for 900 --then 400 noon.air
    slot 4: new warnings/typhoon.txt
    slot 564: changed warnings/typhoon.txt
    watched 900 slots, and listened for 12

With `--max-size BYTES`, it passes over larger files. One that it holds and that grows too large is
announced as `oversize` and forgotten, so a display should stop showing it.

## An operator's limits
### Preparing the folder
- A half-saved file is broadcast as it is, so rename finished files into place.
- Hidden files are sent, only the top `URGENCY` gives levels, and a volume with no files withdraws
  everything.
- `URGENCY` can't name a missing path, but may name an empty folder. So name the warnings' folder,
  and you can lift any warning by deleting it and building again.
- Names match byte for byte, so the two ways to write ñ differ.
- A file must be under 4 GiB, and a cycle under 2^32 slots. The files and the cycle are held in
  memory. A volume of 42,000 files and 60 MB builds in about half a second.
- A directory that would hold up more urgent files is sent only as often as its own, whose readers
  may then wait for them to come around twice.

### While editions keep coming
- A file that changes faster than it can be sent may never arrive. Nor may one that each edition
  moves past the slots that are on the air.
- Making a file critical doesn't wake a sleeping `fetch`.
- A receiver or watcher that wakes to the wrong block three times stays awake, which `report`
  doesn't count.

These trials had 1,772 files, and a new bulletin every 15 minutes:
- One receiver listened for four hours, where it would need 3 seconds with one edition.
- A watcher of the large folder listened for 17 hours of a day, and one of the bulletins for 1.
- A watcher of the whole volume may not get large background files until editions stop. One of five
  200 KB maps arrived in a day.
- `--max-size` can add listening. With 8 hours of bulletins, leaving out every file took a day's
  listening from 3.5 hours to 7.5.

### Watching
- Checks cost battery. With one a minute, a day's watch of the demo's warnings listens for 15
  minutes, and of 1,770 files for three hours.
- A watcher that hears nothing listens all day, and announces nothing.
- `--max-size` applies to critical files too, so leave room for the longest warning.

### Simulating
- `simulate` has no row for a level that nobody asked for, and is slow with `--loss 100` on a large
  volume.

### Trusting an answer
- Anyone who can transmit can forge a file. Editions are told apart by a 64-bit digest.
- A page is known by its number, a 32-bit *mark* of its folder and a 32-bit digest of the volume's
  paths. About one change of paths in four billion keeps that digest. Another page of the same
  folder, or of one with the same mark, can then give a wrong "no such file" or `withdrawn`, and the
  latter a wrong `oversize`. A watcher may also stay awake until its next check ends.

## What's proved, and what's only tested
Unless it says that nothing crashes, a proof covers the runs that finish. The proofs about receivers
don't cover watchers. src/proofs/report.stet is a good place to start reading.

### The cycle
- **Every file is in every cycle.** Each file that the walk of the folder lists, except the top
  `URGENCY`, is sent whole in the cycle that `build` saves. That its path leads to it is checked on
  every build. The walk, and splitting directories into pages, are only tested.
- **A more urgent file never repeats less often.** Working out levels from `URGENCY` is only tested.
- **Less urgent files can't hold up a warning.** A level's *allowance* is ten slots for the root,
  and for each page and file's block that's at least as urgent. Its files and those pages come
  around within that. That a page has the level of its most urgent file is only tested. So is the
  choice among such schedules, which is good but not always the best.
- **A directory entry tells the truth** about when its file or page is sent, and so does every block
  about the next root page.

### Receivers
- **A receiver never joins editions,** whatever it hears. A file's digest is checked on every
  delivery, which keeps out damage too.
- **The reported worst wait covers every starting slot.** With one edition on a clear channel, a
  receiver gets its file within that many slots, unless `--patience` ends first. The figure is exact
  for a model receiver. That the real one can wait that long, and how the simulated channel counts a
  wait, are only tested.
- **A receiver that's staying awake passes up no part** of the edition that it's collecting. When it
  starts to stay awake, and learning the edition, are only tested.
- **No bytes can crash or hang a receiver,** or crash the code that reads a cycle's header.

### Watchers
- **A watcher announces only true files.** Each has the edition of the block just heard, by a digest
  that's checked on every delivery. That it's a watched file is only tested.
- **It never collects or announces contents over `--max-size`.** That the files that fit still
  arrive is only tested.
- **Its record of what it holds repeats no file, and drops none in silence.** The record calls a
  file `oversize` only if it's listed as too large, and never keeps one that's listed so on a page
  that the watcher is sure of. Keeping one record, and printing what it says, are only tested.
- **It never asks to sleep through the start of a check,** or while it's staying awake. That it then
  makes the check, its delay, when it stays awake and that bad pages can't crash it are only tested.

Everything else is only tested. That includes the truth of "no such file", `withdrawn` and
`oversize`, that files arrive after noise or a new edition, and that building and reporting finish.
It also includes the command line, digests, `schedule`, `simulate`, listening and clock times, and
printing. The limits on size are checked on every build, but no test reaches 2^32 slots.
