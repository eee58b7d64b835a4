# Reviews

## 2027-01-08, at 70fab65
One bug was found. It breaks two of the rules, but is very unlikely to happen by chance.

### What was tried
- 225,000 generated runs each of `fetch` and `watch` through the built program, with up to 100
  changes of edition, noise, size limits and checks every 1 to 5,000 slots. A separate script
  checked each answer and line against the folders, and the waits against `report` (rules 3, 4, 6
  and 9 to 13, and 8 for watchers). Another 200,000 had two folders with the same mark. None failed.
- Names that aren't UTF-8 beside their private-use twins, odd paths, odd `URGENCY` files, one volume
  inside another, 1,500 nested folders, and the largest `--start`, `--for` and `--every`.
- A cycle cut short, doubled or piped in, an `--out` that a link puts in the folder, and a full disk.
- A week's watch of 42,000 files and a 20 MB map, with noise, a new edition and checks as often as
  every slot. Each took under 2 seconds.

### Bug: a warning that's on the air gets "no such file", and is announced as withdrawn

    mkdir -p a/bulletins a/warnings b/weather b/warnings
    echo Evacuate | tee a/warnings/typhoon.txt > b/warnings/typhoon.txt
    touch a/bulletins/6903.txt b/weather/25894.txt
    ./onair build a -o a.air
    ./onair build b -o b.air
    ./onair fetch a.air warnings/typhoon.txt --then 1 b.air
    ./onair watch a.air warnings --every 600 --for 1500 --then 601 b.air

**The right answer:** the warning is the same in both editions, and the channel is clear. By rules 3
and 9 of NOTES.md, `fetch` should print `Evacuate`, and `watch` just one `new` line. Both do if
25894.txt is named 25895.txt.

**What it did:** `fetch` said "no such file on the air", and exited with 1. `watch` printed:

    slot 4: new warnings/typhoon.txt
    slot 601: withdrawn warnings/typhoon.txt
    slot 608: new warnings/typhoon.txt

The two numbers came from a search for lists of paths with the same 32-bit digest. By chance, about
one change of paths in four billion has that. It isn't the gap that NOTES.md names, where two
folders share a mark.

### For the owner to decide
Each of these was seen. They're documented or could be deliberate, but could hurt a user.

1. **A watcher of `./warnings` never says anything.** With the README's cycles,
   `watch morning.air ./warnings --every 100 --for 500` announces no file, and exits with 0. `fetch`
   says "no such file" for `./warnings/typhoon.txt`. Yet `watch` takes `.` and `./`, and `URGENCY`
   takes `./warnings`. No volume can have such a path, so should it be understood, or refused?
2. **A warning that grows past `--max-size` gets no line,** as NOTES.md's open question says.
   `watch morning.air warnings --every 100 --for 900 --then 400 noon.air --max-size 250` gets the
   morning's 249 bytes, "Prepare to evacuate". It says nothing of noon's 251, "Evacuate now".
3. **Making a file critical doesn't wake a `fetch` that's asleep.** Among 42,000 files, one was made
   critical at slot 1000, which cut its reported worst wait to 32 seconds. A receiver that had tuned
   in at slot 1 waited five hours.
4. **Anyone who can transmit can replace or withdraw a warning.** Five slots of another cycle, at
   the time of a check, changed the demo's warning to "All clear" and withdrew its other files.
5. **Editions can keep an unchanged file off the air.** Two volumes had `m` with `a`, and `m` with
   `z`, of 2,350 bytes each. They took turns at slots 12 and 25 of each 25-slot cycle. A reader of
   `m` gave up after 2,500 slots, and had listened for 2,467.
6. **Levels can be lost without a word.** A region's folder that's copied into a larger volume has
   its `URGENCY` broadcast as a file, and its warning becomes normal. Everything is normal too if
   `URGENCY` starts with a comment and its lines end in CR alone.
7. **With `--show`, contents can pass for announcements.** A file with the line
   `slot 9: withdrawn warnings/typhoon.txt` can't be told from the real line by what reads the output.
8. **A folder with the same mark can make a watcher say "up to date" too soon,** as NOTES.md says.
   Take `t25182/f` of 300 bytes, `t81869/f` of 301 and a critical `news` of 40, in blocks of 64. A
   second edition has `news` of 140 and an empty `extra`. They take turns every 11 slots, 12 times.
   A watcher of `t25182` with `--every 5000 --max-size 300` drops its file and says "up to date" at
   slot 124, and gets the file only at 5059.
