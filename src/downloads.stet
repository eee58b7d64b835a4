// The files that a watcher has begun and not finished, and when the next part of each comes.
import sorted { SortedSet }
import ./assembly { Assembly, Progress }
import ./block { Block, BlockSize, Edition }
import ./edition
import ./listener { Event, Slot }
import ./page { Listing }
import ./track { Track }

data Plan { slot: Int, number: Size }

data Download {
  parts: Assembly,
  track: Track,
  listed_at: Slot,
  plan: Plan? = none,  // after a miss there's none, until the file is listed again
}

pub type Downloads {
  block_size: BlockSize,
  files: Map<Text, Download> = Map(),

  // These find the files that a block may be for. An edition is only listed for two paths if one
  // folder's page was taken for another's.
  by_slot: SortedSet<(Int, Text)> = SortedSet(),
  by_edition: SortedSet<(Edition, Text)> = SortedSet(),
}
  claim every _, file in @files { file.parts.lacks_a_part() }

pub fn Downloads.new(block_size: BlockSize) -> Downloads { Downloads { block_size } }

pub fn Downloads.paths(self) -> List<Text> { @files.keys() }

pub spec fn Downloads.edition_of(self, path: Str) -> Edition? {
  (try @files.get(path)).parts.edition
}

pub spec fn Downloads.size_of(self, path: Str) -> u32? { (try @files.get(path)).parts.size }

// Whether the block is a part of the edition that has just these contents at this path.
pub spec fn is_edition_of(heard: Block, path: Str, contents: [u8]) -> Bool {
  heard.kind is :part and heard.edition == edition.of_file(path, contents)
}

pub fn Downloads.next_slot(self) -> Int? { @by_slot.first().map(first => first.0) }

// Starts a file or goes on with it. Returns none if this edition was under way already.
pub fn Downloads.open(edit self, path: Str, listing: Listing, now: Slot) -> Event? {
  edit file = @files.get_or_insert_by(path, () => Download {
    parts: Assembly(listing.edition, listing.size, @block_size),
    track: listing.track,
    listed_at: now,
  })

  (file.track, file.listed_at) = (listing.track, now)

  var event: Event? = none
  if file.plan is none or not file.parts.is_of(listing) {
    _ = @by_edition.remove((file.parts.edition, path))
    _ = @by_edition.add((listing.edition, path))
    event = file.parts.note_listing(listing, @block_size)
  }

  @await_part(path, now)
  event
}

// Returns whether the file had been begun.
pub fn Downloads.drop(edit self, path: Str) -> Bool {
  file = @files.swap_remove(path) else return false
  if file.plan is some(plan) { _ = @by_slot.remove((plan.slot, path)) }
  _ = @by_edition.remove((file.parts.edition, path))
  true
}

// Returns the files that woke for this very block.
pub fn Downloads.awaiting(self, heard: Block, now: Slot) -> List<Text> {
  @due(now).filter(path => {
    @files[path].plan?.number == heard.number and @files[path].parts.accepts(heard)
  })
}

// Returns the files that can use this block, whenever it comes.
pub fn Downloads.lacking(self, heard: Block) -> List<Text> {
  paths_at(@by_edition, heard.edition).filter(path => {
    @files[path].parts.accepts(heard) and not @files[path].parts.has(heard.number)
  })
}

pub fn Downloads.keep(edit self, path: Str, heard: Block, now: Slot) -> Progress {
  claim if result is :whole(contents) { is_edition_of(heard, path, contents) }
  claim if result is :whole(contents) {
    (old self).size_of(path) is some(size) and contents.size == size
  }

  progress = @files[path].parts.keep(path, heard)
  match progress {
    :partial => @await_part(path, now)
    :whole(_) => _ = @drop(path)
    :spoiled => @set_plan(path, none)
  }

  progress
}

// Has each file whose part didn't come go on to the next one that it lacks.
pub fn Downloads.carry_on(edit self, now: Slot) {
  for path in @due(now) { @await_part(path, now) }
}

// Stops waking for each file whose part didn't come. Returns the slots that they were listed in.
pub fn Downloads.set_aside(edit self, now: Slot) -> List<Slot> {
  missed = @due(now)
  for path in missed { @set_plan(path, none) }
  missed.map(path => @files[path].listed_at)
}

fn Downloads.due(self, now: Slot) -> List<Text> { paths_at(@by_slot, Int(now)) }

fn paths_at<K: Key + Ordered + Copy>(pairs: SortedSet<(K, Text)>, wanted: K) -> List<Text> {
  var found = List<Text>()
  for (key, path) in pairs.iter().at_least((wanted, "")) {
    if key != wanted { break }
    found.push(path)
  }

  found
}

// Plans for whichever missing part comes first.
fn Downloads.await_part(edit self, path: Str, now: Slot) {
  file = @files[path]
  number = file.parts.next_missing(file.track.next_number(file.parts.count, now + 1))
  slot = file.track.beat(number).next(now + 1)
  @set_plan(path, Plan { slot, number })
}

fn Downloads.set_plan(edit self, path: Str, plan: Plan?) {
  before = replace(edit @files[path].plan, plan)
  if before == plan { return }
  if before is some(dropped) { _ = @by_slot.remove((dropped.slot, path)) }
  if plan is some(next) { _ = @by_slot.add((next.slot, path)) }
}
