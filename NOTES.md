# Notes

## Open questions
- **May a new edition cut a cycle short?** Here it may, since a warning shouldn't queue behind a
  map. So "every cycle" means every whole cycle of one edition.
- **Is an unchanged file in a new volume a new edition of that file?** Here it isn't. A file's
  edition comes from its path and contents, so a receiver keeps the blocks it has. Otherwise
  frequent bulletins would stop a long file from ever arriving.
- **How much more often should an urgent file repeat?** The spec gives only an order. Here a wait at
  one level counts four times as much as at the next, and two levels may repeat equally often.
- **Must a receiver detect a forged broadcast?** Here it needn't. Blocks have checksums against
  noise, and no signatures.

## Rules that must always hold
1. Every file appears, whole, in every cycle.
2. A more urgent file never repeats less often than a less urgent one.
3. A receiver never joins blocks from different editions of a file.
4. On a clear channel, nobody waits longer than the reported worst wait, whatever slot they start in.
5. A directory entry tells the truth: a receiver that sleeps as long as it says wakes to that file.
6. Noise can delay a file, but a receiver never delivers a damaged one, and never crashes.
