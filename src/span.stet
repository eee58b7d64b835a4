// A stretch of paths, in the order of the index. What a watcher watches is one, and so is what a
// page or any of its entries stands for.
import ./spelling { Folder, PlainPath }

// A path with a zero for each slash, so that all that's below "a" sorts before "a.txt".
pub type PathKey = List<u8>

// The keys from `low` up to `high`, which is left out.
pub data Span { low: PathKey, high: PathKey }

// No text has this byte, so it sorts after any name.
const past_names: u8 = 0xff

pub fn key_of(path: Str) -> PathKey {
  path.bytes.map(byte => if byte == '/' { 0 } else { byte })
}

pub fn of_file(path: Str) -> Span {
  low = key_of(path)
  Span { high: low + [0], low }
}

pub fn of_folder(folder: Folder) -> Span {
  low = key_of(folder)
  Span { high: low + [past_names], low }
}

// Returns the span of a path that may be a file or a folder.
pub fn of_tree(path: PlainPath) -> Span {
  Span { low: key_of(path), high: of_folder(spelling.as_folder(path)).high }
}

pub fn Span.has(self, path: Str) -> Bool { @low <= key_of(path) < @high }

pub fn Span.overlaps(self, other: Span) -> Bool { @low < other.high and other.low < @high }

// Returns the paths that are in both, or none if there aren't any.
pub fn Span.clipped(take self, other: Span) -> Span? {
  if @low < other.low { @low = other.low }
  if other.high < @high { @high = other.high }
  if @low < @high { self } else { none }
}

spec fn are_in_order(spans: [Span]) -> Bool {
  every later in 0..spans.size {
    every earlier in 0..later { spans[earlier].low <= spans[later].low }
  }
}

spec fn Span.is_gap_in(self, whole: Span, covered: [Span]) -> Bool {
  whole.low <= @low and @high <= whole.high and every each in covered { not @overlaps(each) }
}

// Returns the stretches that none of `covered` has. Those must be in order.
pub fn Span.gaps(self, covered: [Span]) -> List<Span> {
  // A file that's listed is never in a gap, where it would be taken as withdrawn.
  claim if are_in_order(covered) {
    every gap in result { gap.is_gap_in(self, covered) }
  }

  var found = List<Span>(), from = copy @low
  for at, each in covered {
    invariant @low <= from
      and every done in covered[..at] { done.high <= from or not @overlaps(done) }

    if not @overlaps(each) { continue }
    if from < each.low { found.push(Span { low: from, high: each.low }) }
    if from < each.high { from = each.high }
  }

  if from < @high { found.push(Span { low: from, high: @high }) }
  found
}
