# Reviews

## 2027-01-08, at 70fab65
One bug was found. It breaks two of the rules, but is very unlikely to happen by chance.

### What was tried
- 225,000 generated runs each of `fetch` and `watch` through the built program, with up to 100
  changes of edition, noise, size limits and checks every 1 to 5,000 slots. A separate script
  checked each answer and line against the folders, and the waits against `report` (rules 3, 4, 6
  and 9 to 13, and 8 for watchers). Another 200,000 had two folders with the same mark. None failed.
- Names that aren't UTF-8 beside their private-use twins, odd paths, odd `URGENCY` files, one volume
  inside another, 1,500 nested folders, and the largest `--start`, `--for` and `--every`.
- A cycle cut short, doubled or piped in, an `--out` that a link puts in the folder, and a full disk.
- A week's watch of 42,000 files and a 20 MB map, with noise, a new edition and checks as often as
  every slot. Each took under 2 seconds.

### Bug: a warning that's on the air gets "no such file", and is announced as withdrawn

    mkdir -p a/bulletins a/warnings b/weather b/warnings
    echo Evacuate | tee a/warnings/typhoon.txt > b/warnings/typhoon.txt
    touch a/bulletins/6903.txt b/weather/25894.txt
    ./onair build a -o a.air
    ./onair build b -o b.air
    ./onair fetch a.air warnings/typhoon.txt --then 1 b.air
    ./onair watch a.air warnings --every 600 --for 1500 --then 601 b.air

**The right answer:** the warning is the same in both editions, and the channel is clear. By rules 3
and 9 of NOTES.md, `fetch` should print `Evacuate`, and `watch` just one `new` line. Both do if
25894.txt is named 25895.txt.

**What it did:** `fetch` said "no such file on the air", and exited with 1. `watch` printed:

    slot 4: new warnings/typhoon.txt
    slot 601: withdrawn warnings/typhoon.txt
    slot 608: new warnings/typhoon.txt

The two numbers came from a search for lists of paths with the same 32-bit digest. By chance, about
one change of paths in four billion has that. It isn't the gap that NOTES.md names, where two
folders share a mark.

### For the owner to decide
Each of these was seen. They're documented or could be deliberate, but could hurt a user.

1. **A watcher of `./warnings` never says anything.** With the README's cycles,
   `watch morning.air ./warnings --every 100 --for 500` announces no file, and exits with 0. `fetch`
   says "no such file" for `./warnings/typhoon.txt`. Yet `watch` takes `.` and `./`, and `URGENCY`
   takes `./warnings`. No volume can have such a path, so should it be understood, or refused?
2. **A warning that grows past `--max-size` gets no line,** as NOTES.md's open question says.
   `watch morning.air warnings --every 100 --for 900 --then 400 noon.air --max-size 250` gets the
   morning's 249 bytes, "Prepare to evacuate". It says nothing of noon's 251, "Evacuate now".
3. **Making a file critical doesn't wake a `fetch` that's asleep.** Among 42,000 files, one was made
   critical at slot 1000, which cut its reported worst wait to 32 seconds. A receiver that had tuned
   in at slot 1 waited five hours.
4. **Anyone who can transmit can replace or withdraw a warning.** Five slots of another cycle, at
   the time of a check, changed the demo's warning to "All clear" and withdrew its other files.
5. **Editions can keep an unchanged file off the air.** Two volumes had `m` with `a`, and `m` with
   `z`, of 2,350 bytes each. They took turns at slots 12 and 25 of each 25-slot cycle. A reader of
   `m` gave up after 2,500 slots, and had listened for 2,467.
6. **Levels can be lost without a word.** A region's folder that's copied into a larger volume has
   its `URGENCY` broadcast as a file, and its warning becomes normal. Everything is normal too if
   `URGENCY` starts with a comment and its lines end in CR alone.
7. **With `--show`, contents can pass for announcements.** A file with the line
   `slot 9: withdrawn warnings/typhoon.txt` can't be told from the real line by what reads the output.
8. **A folder with the same mark can make a watcher say "up to date" too soon,** as NOTES.md says.
   Take `t25182/f` of 300 bytes, `t81869/f` of 301 and a critical `news` of 40, in blocks of 64. A
   second edition has `news` of 140 and an empty `extra`. They take turns every 11 slots, 12 times.
   A watcher of `t25182` with `--every 5000 --max-size 300` drops its file and says "up to date" at
   slot 124, and gets the file only at 5059.

## 2027-01-08, at ea7f799
A second review of the same code, which looked where the first didn't. It found one small bug, of
speed. The first three points for the owner are likelier to hurt a user than that is.

### What was tried
- 8,700 generated volumes, with blocks of 64 to 4,096 bytes, the longest names, and sizes around a
  block's edge. A separate script decoded each cycle, and worked out the counts and slots in every
  row of `report`, and the parts' lines in `schedule`. All agreed.
- `simulate` on each of those. No wait passed `report`'s on a clear channel, and with noise and up
  to 20 changes of edition, every receiver was counted once.
- 105,000 traces of `fetch`, of which 13,500 stayed awake and were held to rule 7. None failed.
- Files saved, overwritten and renamed into place during a build, builds killed partway, two builds
  to one `--out`, and an `--out` that's a hard link or an appended standard output.
- A file of 4 GiB less a byte, which was built and fetched whole in blocks of 65,535, in 18 seconds.
- `simulate` on 42,000 files with noise or new editions, and a month's watch of them.

### Bug: `simulate --loss 100` runs for over 15 minutes on the national volume
With the folder that test/large.sh makes:

    ./onair simulate tree --loss 100

**The right answer:** a table in which all 1,000 receivers gave up, in seconds. `--help` allows 100,
it's where a sweep of losses would end, and no block can get through. `--loss 99` takes 0.6 seconds.

**What it did:** it had printed nothing when it was stopped after 15 minutes. With `--receivers 20`
it gave the right table in 44 seconds, so the whole run would take about 36 minutes.

### For the owner to decide
Each of these was seen. They're documented or could be deliberate, but could hurt a user.

1. **Making many files urgent holds up the critical warning.** Add `urgent barangays` to the
   `URGENCY` of test/large.sh. The warning, which is still the only critical file, goes from a worst
   wait of 9 seconds to 1 hour 42 minutes, and a `fetch` from slot 0 waited 28,450 slots. In the
   demo with the towns of test/typhoon.sh, `urgent towns` takes it from 9 seconds to 5 minutes.
   `report` shows this, but `build` says nothing. NOTES.md allows it by the words "and the
   directories sent with them", and README.md doesn't warn of it.
2. **Lifting the last warning leaves it in the cycle.** Build a copy of demo/noon, delete
   warnings/typhoon.txt, and build to the same `--out`. That exits with 2 and "URGENCY:2: that path
   has no file to broadcast", though the folder is still there. The cycle goes on saying "Evacuate
   now" until someone removes that line, and then the next warning is only normal.
3. **A half-saved file is broadcast as a whole edition,** and `build` exits with 0. With noon's
   warning two lines into being written, a watcher got `changed` and those two lines, without
   "Evacuate now". A `cp` over a 20 MB file, begun within 10 ms of a build, sent it empty in 21 of
   100 tries. One long write in place sent a mix of both editions in 5 of 230. A file that was
   written again and again during its read was refused, and renaming a finished file into place was
   always safe. Should README.md tell operators to do that?
4. **A watcher that hears nothing never sleeps, and says nothing.** With the README's cycles,
   `watch morning.air warnings --every 281 --for 405000 --loss 100` listened for all 24 hours, where
   a clear day takes 15 minutes. So a transmitter that's down drains every battery.
5. **`simulate` often leaves out the critical level.** Each file is as likely to be asked for, and a
   level that nobody asked for has no row. The demo with those towns had no critical row for 12 of
   20 seeds, and the national volume had only a normal row.
6. **The two ways to write ñ don't match.** A file named `Parañaque` with a combining tilde, as a
   Mac may save it, looks right in `report`. With the name as it's usually typed, `fetch` says "no
   such file", and `watch` says nothing.
7. **A stray or missing file changes the broadcast without a word.** An editor's
   `warnings/.typhoon.txt.swp` is sent as critical. Rules saved as `URGENCY.txt` are sent as a file,
   and everything is normal. An empty folder, as when a disk isn't mounted, builds with exit code 0,
   and its cycle withdraws every file.
