// What a watcher holds. This decides what's new, changed or withdrawn.
import sorted { SortedMap }
import ./block { Block, BlockSize, Edition }
import ./downloads { Downloads }
import ./lead { Reading }
import ./page { Listing }
import ./receiver { Event, Slot }
import ./span { PathKey, Span }

pub type Happening =
  | progress(Event)
  | dropped  // an unfinished edition has left the air
  | new(List<u8>)
  | changed(List<u8>)
  | withdrawn

pub data Update { path: Text, what: Happening }

pub type Shelf {
  pub readonly held: Map<Text, Edition> = Map(),
  pub readonly unfinished: Downloads,
  known: SortedMap<PathKey, Text> = SortedMap(),  // the paths of both
}

pub fn Shelf.new(block_size: BlockSize) -> Shelf { Shelf { unfinished: Downloads(block_size) } }

// Returns the held or unfinished files that a page leaves out, in order of path.
pub fn Shelf.left_out(self, reading: Reading) -> List<Text> {
  reading.gaps.flat_map(gap => @known_in(gap)).sorted()
}

fn Shelf.known_in(self, paths: Span) -> List<Text> {
  @known.iter().at_least(paths.low).less_than(paths.high).map((_, path) => copy path)
}

pub fn Shelf.lacks(self, path: Str, listing: Listing) -> Bool { @held.get(path) != listing.edition }

pub fn Shelf.note_page(edit self, reading: Reading, now: Slot) -> List<Update> {
  var updates = List<Update>()
  if reading.is_sure {
    for path in @left_out(reading) { updates.push(Update { what: @forget(path), path }) }
  }

  for (path, listing) in reading.files {
    if @note_listing(path, listing, now) is some(what) { updates.push(Update { path, what }) }
  }

  updates
}

fn Shelf.forget(edit self, path: Str) -> Happening {
  _ = @known.remove(span.key_of(path))
  _ = @unfinished.drop(path)
  if @held.swap_remove(path) is none { :dropped } else { :withdrawn }
}

fn Shelf.note_listing(edit self, path: Str, listing: Listing, now: Slot) -> Happening? {
  if not @lacks(path, listing) {
    return if @unfinished.drop(path) { :dropped } else { none }
  }

  _ = @known.put(span.key_of(path), path)
  :progress(try @unfinished.open(path, listing, now))
}

pub fn Shelf.keep_part(edit self, path: Str, heard: Block, now: Slot) -> Happening {
  match take @unfinished.keep(path, heard, now) {
    :partial => :progress(:part(heard.number))
    :spoiled => :progress(:spoiled)
    :whole(contents) => if @held.put(path, heard.edition) is none {
      :new(contents)
    } else {
      :changed(contents)
    }
  }
}

pub fn Shelf.carry_on(edit self, now: Slot) { @unfinished.carry_on(now) }

pub fn Shelf.set_aside(edit self, now: Slot) -> List<Slot> { @unfinished.set_aside(now) }
