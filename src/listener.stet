// What the two kinds of listener have in common: a receiver, which wants one file, and a watcher.

// This is over a million years at a thousand slots a second. It leaves room to add a wait.
pub const last_slot = 1 << 55
pub type Slot = Int where 0 <= it <= last_slot

// It's a miss to wake for a certain block, and hear an undamaged one that's no help. A listener
// stays awake from this many on.
pub const max_misses = 3

// What a listener made of one block.
pub type Event =
  | noise  // the block was lost or damaged
  | stray  // it wasn't wanted, but said when the root page comes
  | unwanted  // it was of no use to a listener that's staying awake
  | descended  // a page led to another page
  | found(blocks: Size, kept: Size)  // a page listed the file
  | replaced(blocks: Size, dropped: Size)  // a page listed another edition than the one being read
  | part(Size)  // a part of the file was kept
  | spoiled  // the whole file didn't match its edition, and was dropped
  | absent  // the index has no such file
