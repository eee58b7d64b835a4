# Notes

## Rules that must always hold
1. Every file appears, whole, in every cycle.
2. A more urgent file never repeats less often than a less urgent one.
3. Awake or asleep, a receiver never joins blocks from different editions of a file, delivers
   another folder's file of the same name, or wrongly says "no such file".
4. On a clear channel, nobody waits longer than the reported worst wait, whatever slot they start
   in.
5. A directory entry tells the truth: a receiver that sleeps as long as it says wakes to that file.
6. Noise can delay a file, but a receiver never delivers a damaged one, and never crashes.
7. A receiver that's staying awake wastes no chance. It has its file as soon as it has heard a page
   that lists it, and then every part that it lacks of that edition.
8. With one edition on the air there are no misses, at any loss, so no receiver stays awake.
9. Each of a watcher's lines is true of the edition on the air in its slot, with noise or without.
   It never repeats an unchanged file, or wrongly says that one is withdrawn.
10. On a clear channel, a watcher holds each watched file that fits within `--every` slots plus that
    file's worst wait, counted from the later of its start and the last change of edition.
11. With one edition on the air, a watcher never collects a file twice.
12. No `new` or `changed` line is ever for an edition of more than `--max-size` bytes.
13. On a clear channel with one edition, each file that fits arrives in the same slot as it does
    without `--max-size`, and the watcher never listens for longer.
14. However many less urgent files there are, each critical file, and each page that leads to it,
    comes around within the critical allowance, which README.md defines.
15. A misspelled path in `URGENCY` is refused.
16. Each `oversize` line is true of the edition on the air in its slot, and growing too large never
    makes a file `withdrawn`.

## Other rules
- Every file in the folder is broadcast, hidden ones too, except the `URGENCY` at its top. Without
  that file, everything is normal.
- A folder with no file below it isn't broadcast. A volume with no files is just a root page.
- A link, a pipe or a device in the folder is refused, as is an `--out` inside it.
- An `URGENCY` line that repeats a path, or names the `URGENCY` file itself, is refused.
- Names are matched exactly. One can have 103 bytes in the default block, and 255 in a block of 559
  or more. A file must be under 4 GiB, and a cycle under 2^32 slots.
- A byte of a name that isn't UTF-8 is sent as a private-use character, and counts as four.
- Each level's pages are first planned with the files of the level above, and that plan stands if it
  keeps every allowance. Until it does, pages that are sent with late files move to their own level,
  starting with the level that has the most.
- A wait runs from the start of the slot that a receiver tunes in at to the end of its last one.
  Times and means are rounded up, and waking the radio is taken to cost nothing.
- A wait at one level counts four times as much as at the next. Urgency orders only how often files
  repeat, so two levels may repeat equally often, and the more urgent file may then wait longer.
- Blocks have checksums against noise, and no signatures.
- A new edition may cut a cycle short, so "every cycle" means every whole cycle of one edition.
- A file that's unchanged in a new volume keeps its edition, and a receiver keeps its parts.
- A new edition joins its cycle where the channel's slot count falls, and not at its top. All the
  editions on a channel have one block size.
- New editions that leave a file and its pages in their slots cost its reader nothing, however often
  they come. But while paths keep being added, removed or renamed, a reader of a missing file may
  give up before it can be sure that there's no such file.
- Hearing the root page in place of another block is a miss, unless it leads to a deeper folder than
  the receiver had reached, or to the file when the receiver was still waiting for a page.
- Another page of the right folder that leads onward isn't a miss. A receiver can't tell how far
  down it has landed, so it follows the link, and counts a miss if that comes to nothing.
- The block of the third miss is treated as a sleeping receiver would treat it. Using whatever comes
  starts in the next slot.
- A page names its folder by 32 bits. Where two folders share those and a file's name, a receiver
  that's staying awake can lose time and parts, until the root's links have led it to the right
  page. If the other folder's file is over `--max-size`, a watcher can also take itself to be up to
  date, and leave its own file until the next check.
- A cycle from before pages had marks still plays. It's known by a root without the top's mark, and
  the pages that it links to must then have all 64 bits of the root's edition.
- `fetch` prints only the file on standard output, and `build -o /dev/stdout` only the cycle. Their
  summaries always go to standard error.
- Asking for a folder gets "no such file". That message has the PATH as it was typed.
- In `simulate`, receivers tune in from slot 0 until a cycle after the last change. One that falls
  on a volume with no files isn't counted, and the times cover only those that got their file.
- A watcher's PATH of `/`, or an empty one, is the whole volume. `--for` can be up to 10^15, as
  `--start` can, and `--max-size` up to 2^63 - 1.
- A check can bring a watcher up to date only if it began after the last miss that was counted, and
  is sure of every page in the watched folders. So while paths come and go faster than those pages
  can be read, the watcher stays awake.
- It's a miss for a watcher to hear another page of the right folder, with only files on it, unless
  the page lists an edition that it lacks and that fits. Nor is it one if, of the names that the
  wanted page was for, it has some, of any size, and leaves out none that's held or begun.
- A watcher counts a miss, and starts an extra check, only if it learned that block's time since the
  last miss that it counted. An older plan may have been spoiled by the same change. A link from a
  page that came in another's place is as old as the plan for that other page.
- After a miss a watcher keeps its other plans. A file whose part was missed waits to be listed
  again. If the block that it heard is the root page, the extra check starts right there. That's
  no miss if the root has become the top folder's only page, and came in place of another of those.
- While a watcher stays awake there are no misses, and each root page serves as a check. It can use
  any page of a folder whose name it has learned.
- A watcher drops an unfinished edition, with no line, if a page lists the one that it holds, or one
  that's too large.
- Like `withdrawn`, `oversize` comes only from the root or the very page that a link named. A page
  that's known only by its mark could be another folder's, so the line then waits for a later check.
- `--show` prints a file's bytes as they are. Only paths have their control characters replaced.
