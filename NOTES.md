# Notes

## Rules that must always hold
### The cycle
1. Every file appears, whole, in every cycle that a new edition doesn't cut short.
2. A more urgent file never repeats less often than a less urgent one.
3. However many less urgent files there are, each file, and each page that leads to it, comes around
   within its level's allowance, which README.md defines.
4. A directory entry tells the truth: a receiver that sleeps as long as it says wakes to that file.
5. A misspelled path in `URGENCY` is refused.

### Receivers
6. Awake or asleep, with noise or without, a receiver never crashes, joins blocks from different
   editions, delivers a damaged file or another folder's, or wrongly says "no such file".
7. On a clear channel, nobody waits longer than the reported worst wait, whatever slot they start
   in.
8. A receiver that's staying awake wastes no chance. It has its file as soon as it has heard a page
   that lists it, and then every part that it lacks of that edition.
9. With one edition on the air there are no misses, at any loss, so no receiver stays awake.

### Watchers
10. Each of a watcher's lines is true of the edition on the air in its slot, with noise or without.
    So a file that's still there is never `withdrawn`, even if it has grown too large.
11. A watcher never repeats an unchanged file, and with one edition it never collects a file twice.
12. On a clear channel, a watcher holds each watched file that fits within `--every` slots plus that
    file's worst wait, counted from the later of its start and the last change of edition.
13. No `new` or `changed` line is ever for an edition of more than `--max-size` bytes.
14. On a clear channel with one edition, each file that fits arrives in the same slot as it does
    without `--max-size`, and the watcher never listens for longer.

## Other rules
### The folder
- Without an `URGENCY`, everything is normal. A line that repeats a path, or names that file itself,
  is refused.
- A folder with no file below it isn't broadcast. A volume with no files is just a root page.
- A link, a pipe or a device in the folder is refused, as is an `--out` inside it.
- A name can have 103 bytes in the default block, and 255 in a block of 559 or more. A byte that
  isn't UTF-8 is sent as a private-use character, and counts as four.

### The schedule
- Each level's pages are first planned with the files of the level above, and that plan stands if it
  keeps every allowance. Until it does, pages that are sent with late files move to their own level,
  starting with the level that has the most.
- Within the allowances, a wait at one level counts four times as much as at the next. Two levels
  may repeat equally often, and the more urgent file may then wait longer.

### Editions
- A file that's unchanged in a new volume keeps its edition, and a receiver keeps its parts. It
  collects them in any order, and after a loss it wakes only for those that it lacks.
- A new edition joins its cycle where the channel's slot count falls, and not at its top. All the
  editions on a channel have one block size.
- New editions that leave a file and its pages in their slots cost its reader nothing, however often
  they come. But while paths keep being added, removed or renamed, a reader of a missing file may
  give up before it can be sure that there's no such file.
- Where two folders share a mark and a file's name, a receiver that's staying awake can lose time
  and parts, until the root's links have led it to the right page. If the other folder's file is
  over `--max-size`, a watcher can also take itself to be up to date, and leave its own file until
  the next check.
- A cycle from before pages had marks still plays. It's known by a root without the top's mark, and
  the pages that it links to must then have all 64 bits of the root's edition.

### A receiver's misses
- It's a *miss* to wake for a certain page or part, and hear an undamaged block that leads no
  further. Tuning in isn't one, and nor is a lost block or finding its place after one. Gaining a
  part clears the count.
- From the slot after its third miss, a receiver stays awake until it has its answer or its patience
  ends. The block of that miss is treated as a sleeping receiver would treat it.
- Hearing the root page in place of another block is a miss, unless it leads to a deeper folder than
  the receiver had reached, or to the file when the receiver was still waiting for a page.
- Another page of the right folder that leads onward isn't a miss. A receiver can't tell how far
  down it has landed, so it follows the link, and counts a miss if that comes to nothing.

### A watcher's checks and misses
- A check reads the pages that lead to the path, which needn't be on the air yet, and all those
  below it. No check or file waits for another.
- From its third miss, a watcher stays awake until it's *up to date*: it has read all of a check's
  pages, and holds every watched file that they list and that fits. That clears the count too.
- A check can bring it up to date only if it began after the last miss that was counted, and is sure
  of every page in the watched folders. So while paths come and go faster than those pages can be
  read, the watcher stays awake.
- It's a miss to hear another page of the right folder, with only files on it, unless the page lists
  an edition that the watcher lacks and that fits. Nor is it one if, of the names that the wanted
  page was for, it has some, of any size, and leaves out none that's held or begun.
- A watcher counts a miss, and starts an extra check, only if it learned that block's time since the
  last miss that it counted. So one change of edition is one miss at most. A link from a page that
  came in another's place is as old as the plan for that other page.
- After a miss it keeps its other plans. A file whose part was missed waits to be listed again. If
  the block that it heard is the root page, the extra check starts right there. That's no miss if
  the root has become the top folder's only page, and came in place of another of those.
- While it stays awake there are no misses, and each root page serves as a check. It can use any
  page of a folder whose name it has learned.

### A watcher's files
- A watcher drops an unfinished edition, with no line, if a page lists the one that it holds, or one
  that's too large.
- `--max-size` applies even to a file that's watched by name. After `oversize`, there's no line
  while the file stays too large or if it leaves, and any edition that fits is `new`.
- `withdrawn` and `oversize` come only from the root or the very page that a link named. A page
  that's known only by its mark could be another folder's, so the line then waits for a later check.

### Arguments and output
- `fetch` and `watch` ignore each name in their PATH that's `.` or empty, and refuse `..`. With no
  name left, it's the whole volume. Fetching a folder gets "no such file", with the PATH as typed.
- `--start` and `--for` can be up to 10^15, and `--max-size` up to 2^63 - 1.
- A wait runs from the start of the slot that a receiver tunes in at to the end of its last one.
  Times and means are rounded up, and waking the radio is taken to cost nothing.
- `fetch` prints only the file on standard output, and `build -o /dev/stdout` only the cycle. Their
  summaries always go to standard error.
- `--show` prints a file's bytes as they are. Only paths have their control characters replaced.
- `--trace` marks a third miss with "; staying awake", and a watcher's return to sleep with
  "; up to date".
- In `simulate`, receivers tune in from slot 0 until a cycle after the last change. One that falls
  on a volume with no files isn't counted, and the times cover only those that got their file.
  `restarted` counts those that dropped part of an old edition, and `withdrawn` those whose file was
  gone from a new one.
