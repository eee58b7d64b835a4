# Notes

## Open questions
- **Should a receiver stay awake when new editions keep moving its file?** Here it sleeps. Adding a
  file, or a block to a bulletin, can move the other files' slots, and their readers then start again
  from the root. If that happens about once a cycle or more, a slow file may not arrive until it
  stops. Listening without a break after a few misses would get it, at a cost in battery.
- **May a new edition cut a cycle short?** Here it may, since a warning shouldn't queue behind a
  map. So "every cycle" means every whole cycle of one edition.
- **Is an unchanged file in a new volume a new edition of that file?** Here it isn't. A file's
  edition comes from its path and contents, so a receiver keeps the blocks it has. Otherwise
  frequent bulletins would stop a long file from ever arriving.
- **How much more often should an urgent file repeat?** The spec gives only an order. Here a wait at
  one level counts four times as much as at the next, and two levels may repeat equally often.
  Then the more urgent file can have the longer worst wait, depending on where its pages fall.
- **Must a receiver detect a forged broadcast?** Here it needn't. Blocks have checksums against
  noise, and no signatures.

## Rules that must always hold
1. Every file appears, whole, in every cycle.
2. A more urgent file never repeats less often than a less urgent one.
3. A receiver never joins blocks from different editions of a file.
4. On a clear channel, nobody waits longer than the reported worst wait, whatever slot they start in.
5. A directory entry tells the truth: a receiver that sleeps as long as it says wakes to that file.
6. Noise can delay a file, but a receiver never delivers a damaged one, and never crashes.

## Other rules
- Every file in the folder is broadcast, hidden ones too, except the `URGENCY` at its top. Without
  that file, everything is normal.
- A folder with no file below it isn't broadcast. A volume with no files is just a root page.
- A link, a pipe or a device in the folder is refused, as is an `--out` inside it.
- An `URGENCY` line that matches no file, or repeats a path, is refused.
- Names are matched exactly. One can have 103 bytes in the default block, and 255 in a block of 559
  or more. A file must be under 4 GiB, and a cycle under 2^32 slots.
- A byte of a name that isn't UTF-8 is sent as a private-use character, and counts as four.
- The planner first tries to bring each level around within ten times what it, the more urgent
  levels and the directories sent with them would take alone. Only then does it weigh the waits.
- A wait runs from the start of the slot that a receiver tunes in at to the end of its last one.
  Times and means are rounded up, and waking the radio is taken to cost nothing.
- A new edition joins its cycle where the channel's slot count falls, and not at its top. All the
  editions on a channel have one block size.
- New editions that leave a file and its pages in their slots cost its reader nothing, however often
  they come. But while paths keep being added, removed or renamed, a reader of a missing file may
  give up before it can be sure that there's no such file.
- `fetch` prints only the file on standard output, and `build -o /dev/stdout` only the cycle. Their
  summaries always go to standard error.
- Asking for a folder gets "no such file".
- In `simulate`, receivers tune in from slot 0 until a cycle after the last change. One that falls
  on a volume with no files isn't counted, and the times cover only those that got their file.
