// What a watcher holds. This decides what's new, changed, withdrawn or oversize.
import sorted { SortedMap }
import ./block { Block, BlockSize, Edition }
import ./downloads { Downloads }
import ./edition { IndexEdition }
import ./lead { Reading }
import ./listener { Event, Slot }
import ./page { Listing }
import ./span { PathKey, Span }

pub type Happening =
  | progress(Event)
  | dropped  // an unfinished edition has left the air
  | new(List<u8>)
  | changed(List<u8>)
  | withdrawn
  | oversize  // a held file has been replaced by one that's too large

pub data Update { path: Text, what: Happening }

// The most bytes that a file may have, if a watcher is to collect it.
pub type MaxSize = Int where it >= 0

pub type Shelf {
  pub readonly max_size: MaxSize?,
  pub readonly held: Map<Text, Edition> = Map(),
  unfinished: Downloads,
  known: SortedMap<PathKey, Text> = SortedMap(),  // the paths of both

  // The page that's sure to list each unfinished file, in each index where that's known.
  homes: Map<Text, Map<IndexEdition, u32>> = Map(),
}
  // It never collects an edition that it holds.
  claim every path, marked in @held { @unfinished.edition_of(path) != marked }

  // Nor does it have any part of one that's too large.
  claim every path: Text {
    if @max_size is some(limit) and @unfinished.size_of(path) is some(size) { size <= limit }
  }

pub fn Shelf.new(block_size: BlockSize, max_size: MaxSize? = none) -> Shelf {
  Shelf { max_size, unfinished: Downloads(block_size) }
}

// Returns the held or unfinished files that a page leaves out, in order of path.
pub fn Shelf.left_out(self, reading: Reading) -> List<Text> {
  reading.gaps.flat_map(gap => @known_in(gap)).sorted()
}

fn Shelf.known_in(self, paths: Span) -> List<Text> {
  @known.iter().at_least(paths.low).less_than(paths.high).map((_, path) => copy path)
}

pub fn Shelf.wants(self, path: Str, listing: Listing) -> Bool {
  @lacks(path, listing) and not @is_too_large(listing)
}

fn Shelf.lacks(self, path: Str, listing: Listing) -> Bool { @held.get(path) != listing.edition }

fn Shelf.is_too_large(self, listing: Listing) -> Bool {
  @max_size is some(limit) and listing.size > limit
}

// Whether the updates announce just the files that were held before and aren't now, as withdrawn or
// oversize.
spec fn are_losses(
  updates: [Update],
  before: Map<Text, Edition>,
  after: Map<Text, Edition>,
) -> Bool {
  are_true = every update in updates {
    update.what is not :new(_) | :changed(_)
      and if update.what is :withdrawn | :oversize {
        before.has(update.path) and not after.has(update.path)
      }
  }

  are_true and every path: Text {
    after.get(path) == before.get(path) or any update in updates {
      update.path == path and update.what is :withdrawn | :oversize
    }
  }
}

pub fn Shelf.note_page(edit self, reading: Reading, now: Slot) -> List<Update> {
  // A page brings no file. Only a sure one can take one away, and never in silence.
  claim are_losses(result, old @held, @held)
  claim reading.is_sure or identical(@held, old @held)

  // No file is still held once a sure page has listed it as too large.
  claim every (path, listing) in reading.files {
    if reading.is_sure and @max_size is some(limit) and listing.size > limit { not @held.has(path) }
  }

  // No other is called oversize.
  claim every update in result {
    if update.what is :oversize {
      @max_size is some(limit)
        and any (path, listing) in reading.files { path == update.path and listing.size > limit }
    }
  }

  // A page that isn't sure may be for another folder, which happens to have the same mark.
  if not reading.is_sure { return @note_listings(reading, now) }

  outgrown = reading.files.filter(((path, listing)) => @is_too_large(listing) and @held.has(path))
  var gone = @forget_all(outgrown.map(((path, _)) => path), :oversize)
  gone.append(@forget_all(@left_out(reading), :withdrawn))
  gone.sort_by(update => update.path[..])
  gone + @note_listings(reading, now)
}

// Gives this reason for each file that was held. Any other is just dropped.
fn Shelf.forget_all(edit self, paths: [Text], reason: Happening) -> List<Update> {
  require reason is :withdrawn | :oversize
  claim are_losses(result, old @held, @held) and every path in paths { not @held.has(path) }
  claim every update in result {
    paths.has(update.path) and (update.what == reason or update.what is :dropped)
  }

  var updates = List<Update>()
  for path in paths {
    updates.push(Update { what: if @forget(path) { reason } else { :dropped }, path })
  }

  updates
}

fn Shelf.note_listings(edit self, reading: Reading, now: Slot) -> List<Update> {
  claim identical(@held, old @held)
  claim every update in result { update.what is :progress(_) | :dropped }

  var updates = List<Update>()
  for (path, listing) in reading.files {
    if @note_listing(path, listing, reading, now) is some(what) {
      updates.push(Update { path, what })
    }
  }

  updates
}

// Returns whether the file was held.
fn Shelf.forget(edit self, path: Str) -> Bool {
  _ = @known.remove(span.key_of(path))
  _ = @drop(path)
  @held.swap_remove(path) is not none
}

// Returns whether the file was unfinished.
fn Shelf.drop(edit self, path: Str) -> Bool {
  @homes.swap_remove(path)
  @unfinished.drop(path)
}

fn Shelf.note_listing(
  edit self,
  path: Str,
  listing: Listing,
  reading: Reading,
  now: Slot,
) -> Happening? {
  if not @lacks(path, listing) {
    return if @drop(path) { :dropped } else { none }
  }

  // Any other page that seems to list the file is for a folder that happens to have the same mark.
  id = reading.page
  if not reading.is_sure and @homes.get(path)?.get(id.index) is some(home) and home != id.number {
    return none
  }

  if @is_too_large(listing) { return @pass_over(path) }

  if reading.is_sure { @homes.get_or_insert(path, Map())[id.index] = id.number }
  _ = @known.put(span.key_of(path), path)
  :progress(try @unfinished.open(path, listing, now))
}

// An unfinished edition has left the air. One that's held stays until a sure page says the same.
fn Shelf.pass_over(edit self, path: Str) -> Happening? {
  if not @drop(path) { return none }
  if not @held.has(path) { _ = @known.remove(span.key_of(path)) }
  :dropped
}

pub fn Shelf.keep_part(edit self, path: Str, heard: Block, now: Slot) -> Happening {
  claim match result {
    :new(contents) => downloads.is_edition_of(heard, path, contents) and not (old @held).has(path)
    :changed(contents) => downloads.is_edition_of(heard, path, contents)
      and (old @held).get(path) is some(before)
      and before != heard.edition
    :progress(_) => identical(@held, old @held)
    :dropped | :withdrawn | :oversize => false
  }

  claim if result is :new(contents) | :changed(contents) and @max_size is some(limit) {
    contents.size <= limit
  }

  claim if result is not :progress(_) { @held.get(path) == heard.edition }
  claim every other: Text {
    if other != path { @held.get(other) == (old @held).get(other) }
  }

  match take @unfinished.keep(path, heard, now) {
    :partial => :progress(:part(heard.number))
    :spoiled => :progress(:spoiled)
    :whole(contents) => {
      @homes.swap_remove(path)
      if @held.put(path, heard.edition) is none { :new(contents) } else { :changed(contents) }
    }
  }
}

// ## The unfinished files
// Only the shelf touches its downloads. See downloads.stet for what each of these does.

pub fn Shelf.unfinished_paths(self) -> List<Text> { @unfinished.paths() }

pub fn Shelf.next_slot(self) -> Int? { @unfinished.next_slot() }

pub fn Shelf.awaiting(self, heard: Block, now: Slot) -> List<Text> {
  @unfinished.awaiting(heard, now)
}

pub fn Shelf.lacking(self, heard: Block) -> List<Text> { @unfinished.lacking(heard) }

pub fn Shelf.carry_on(edit self, now: Slot) { @unfinished.carry_on(now) }

pub fn Shelf.set_aside(edit self, now: Slot) -> List<Slot> { @unfinished.set_aside(now) }
