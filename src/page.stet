// A page of the index, which is the payload of one block. It lists entries in order of name:
//
//   1 byte    size of the name. A 0 here ends the page
//   ...       name
//   1 byte    kind: 0 for a file, 1 for a folder, 2 for a range
//   4 bytes   how many slots after this one the target's first block comes around
//   4 bytes   how many slots pass between its airings
//
// A folder or a range then has its page's number, in 4 bytes. A file has its edition in 8, and then
// its size in bytes and its track's frame size, width and column, in 4 each.
//
// A folder that doesn't fit on one page is a tree of them. A range entry leads to the page with the
// names from its own up to the next entry's, so a receiver hears only one page at each depth.
import cursor
import ./beat { Beat, Positive }
import ./block { BlockSize, Edition }
import ./track { Track }

// These sizes leave out the name.
pub const link_entry_size = 14
pub const file_entry_size = 34

pub data Link { number: u32, beat: Beat }
pub data Listing { edition: Edition, size: u32, track: Track }
pub type Target = file(Listing) | folder(Link) | range(Link)
pub data Entry { name: Text, target: Target }
pub type Malformed {}

// A page must hold one file, and two ranges, or a folder's tree of pages would never narrow to one.
pub fn max_name_size(block_size: BlockSize) -> Size {
  room = block.payload_size(block_size)
  min(255, min(room - file_entry_size, room / 2 - link_entry_size))
}

// Returns the page to send in slot `now`, without its padding.
pub fn encode(entries: [Entry], now: Int) -> List<u8> {
  claim result == page_bytes(entries, now) and every entry in entries { entry.fits() }

  var page = List<u8>()
  for entry in entries { put_entry(edit page, entry.name, entry.target, now) }
  page
}

fn put_entry(edit page: List<u8>, name: [u8], target: Target, now: Int) {
  require 1 <= name.size <= 255
  claim page == old page + entry_bytes(name, target, now)
  claim target.fits()

  page.push(u8(name.size))
  page.extend(name)
  match target {
    :file(listing) => {
      page.push(0)
      put_beat(edit page, listing.track.head, now)
      page.put_be64(listing.edition)
      page.put_be32(listing.size)
      page.put_be32(u32(listing.track.frame_slots))
      page.put_be32(u32(listing.track.width))
      page.put_be32(u32(listing.track.column))
    }
    :folder(link) | :range(link) => {
      page.push(if target is :folder(_) { 1 } else { 2 })
      put_beat(edit page, link.beat, now)
      page.put_be32(link.number)
    }
  }
}

fn put_beat(edit page: List<u8>, timing: Beat, now: Int) {
  claim page == old page + beat_bytes(timing, now) and timing.period < 1 << 32

  page.put_be32(u32(timing.next(now + 1) - now))
  page.put_be32(u32(timing.period))
}

// Returns where a page that was heard in slot `now` sends a reader who wants `name`.
pub fn look_up(page: [u8], name: [u8], now: Size) -> Target? fails Malformed {
  claim never panics
  claim terminates
  claim if succeeds and result is some(target) { target.is_soon_after(now) }

  // It reads back what was written.
  claim every entries: List<Entry> {
    if lists(page, entries, now) { succeeds and is_answer(result, entries, name, now) }
  }

  var input = cursor.new(page), found: Target? = none
  spec var done = 0
  while input.rest.first() is some(name_size) and name_size > 0 {
    invariant done >= 0 and if found is some(target) { target.is_soon_after(now) }
    invariant every entries: List<Entry> {
      if lists(page, entries, now) {
        done <= entries.size
          and lists(input.rest, entries[done..], now)
          and is_answer(found, entries[..done], name, now)
      }
    }

    (listed, target) = read_entry(edit input, now) catch _ { fail Malformed {} }
    is_match = if target is :range(_) { listed <= name } else { listed == name }
    if is_match { found = target }
    spec done += 1
  }

  found
}

// Returns every entry of a page that was heard in slot `now`.
pub fn decode(page: [u8], now: Size) -> List<Entry> fails Malformed {
  // It reads back what was written, and leaves nothing out.
  claim every entries: List<Entry> {
    if lists(page, entries, now) and succeeds { are_read_as(entries, result, now) }
  }

  var input = cursor.new(page), found = List<Entry>()
  while input.rest.first() is some(name_size) and name_size > 0 {
    invariant every entries: List<Entry> {
      if lists(page, entries, now) {
        found.size <= entries.size
          and lists(input.rest, entries[found.size..], now)
          and are_read_as(entries[..found.size], found, now)
      }
    }

    (listed, target) = read_entry(edit input, now) catch _ { fail Malformed {} }
    name = listed.utf8() else fail Malformed {}
    found.push(Entry { name, target })
  }

  found
}

fn read_entry(edit input: cursor.Cursor, now: Size) -> ([u8], Target) {
  claim every entry: Entry {
    written = entry_bytes(entry.name, entry.target, now)
    if entry.fits() and (old input.rest).starts_with(written) {
      succeeds
        and result.0 == entry.name.bytes
        and is_read_as(entry.target, result.1, now)
        and old input.rest == written + input.rest
    }
  }

  name = input.bytes(input.u8())
  (name, read_target(edit input, now))
}

fn read_target(edit input: cursor.Cursor, now: Size) -> Target {
  claim every target: Target {
    written = target_bytes(target, now)
    if target.fits() and (old input.rest).starts_with(written) {
      succeeds and is_read_as(target, result, now) and old input.rest == written + input.rest
    }
  }

  kind = input.u8()
  timing = read_beat(edit input, now)
  match kind {
    0 => :file(read_listing(edit input, timing))
    1 => :folder(Link { number: input.be32(), beat: timing })
    2 => :range(Link { number: input.be32(), beat: timing })
    else => fail Malformed {}
  }
}

fn read_beat(edit input: cursor.Cursor, now: Size) -> Beat {
  claim every timing: Beat {
    if timing.period < 1 << 32 and (old input.rest).starts_with(beat_bytes(timing, now)) {
      succeeds
        and result.first == now + wait_until(timing, now)
        and result.period == timing.period
        and old input.rest == beat_bytes(timing, now) + input.rest
    }
  }

  Beat { first: now + read_positive(edit input), period: read_positive(edit input) }
}

fn read_listing(edit input: cursor.Cursor, head: Beat) -> Listing {
  claim every listing: Listing {
    if listing.track.frame_slots < 1 << 32
        and (old input.rest).starts_with(listing_bytes(listing)) {
      succeeds
        and result == Listing { ..listing, track: Track { ..listing.track, head } }
        and old input.rest == listing_bytes(listing) + input.rest
    }
  }

  edition = input.be64()
  size = input.be32()
  frame_slots = input.be32()
  width = input.be32()
  column = input.be32()
  if not (column < width <= frame_slots) { fail Malformed {} }
  Listing { edition, size, track: Track { head, frame_slots, width, column } }
}

fn read_positive(edit input: cursor.Cursor) -> Positive {
  Positive.of(input.be32()) else fail Malformed {}
}

// ## The format, for the claims

pub spec fn Target.beat(self) -> Beat {
  match self {
    :file(listing) => listing.track.head
    :folder(link) | :range(link) => link.beat
  }
}

// How many slots after `now` the block next comes.
pub spec fn wait_until(timing: Beat, now: Int) -> Int {
  claim 1 <= result <= timing.period

  1 + (timing.first - now - 1).floor_mod(timing.period)
}

// Whether `heard` is `sent`, but with its beat counted from the first airing after slot `now`.
pub spec fn is_read_as(sent: Target, heard: Target, now: Int) -> Bool {
  heard.beat().first == now + wait_until(sent.beat(), now)
    and heard.beat().period == sent.beat().period
    and match sent {
      :file(listing) => heard is :file(read)
        and read.edition == listing.edition
        and read.size == listing.size
        and read.track.frame_slots == listing.track.frame_slots
        and read.track.width == listing.track.width
        and read.track.column == listing.track.column
      :folder(link) => heard is :folder(read) and read.number == link.number
      :range(link) => heard is :range(read) and read.number == link.number
    }
}

spec fn are_read_as(sent: [Entry], heard: [Entry], now: Int) -> Bool {
  heard.size == sent.size and every at, entry in sent {
    heard[at].name == entry.name and is_read_as(entry.target, heard[at].target, now)
  }
}

pub spec fn Entry.covers(self, name: [u8]) -> Bool {
  if @target is :range(_) { @name.bytes <= name } else { @name.bytes == name }
}

// Whether each number fits in its field.
pub spec fn Target.fits(self) -> Bool {
  @beat().period < 1 << 32 and if self is :file(listing) { listing.track.frame_slots < 1 << 32 }
}

// Whatever the bytes were, a target that's read from them is in the future, and not too far.
pub spec fn Target.is_soon_after(self, now: Int) -> Bool {
  @fits() and now < @beat().first < now + (1 << 32)
}

pub spec fn Entry.fits(self) -> Bool { 1 <= @name.size <= 255 and @target.fits() }

spec fn beat_bytes(timing: Beat, now: Int) -> List<u8> {
  big_endian_bytes(wait_until(timing, now), 4) + big_endian_bytes(timing.period, 4)
}

spec fn listing_bytes(listing: Listing) -> List<u8> {
  big_endian_bytes(Int(listing.edition), 8)
    + big_endian_bytes(Int(listing.size), 4)
    + big_endian_bytes(listing.track.frame_slots, 4)
    + big_endian_bytes(listing.track.width, 4)
    + big_endian_bytes(listing.track.column, 4)
}

spec fn target_bytes(target: Target, now: Int) -> List<u8> {
  match target {
    :file(listing) => [u8(0)] + beat_bytes(listing.track.head, now) + listing_bytes(listing)
    :folder(link) => [u8(1)] + beat_bytes(link.beat, now) + big_endian_bytes(Int(link.number), 4)
    :range(link) => [u8(2)] + beat_bytes(link.beat, now) + big_endian_bytes(Int(link.number), 4)
  }
}

pub spec fn entry_bytes(name: [u8], target: Target, now: Int) -> List<u8> {
  big_endian_bytes(name.size, 1) + name + target_bytes(target, now)
}

pub spec fn page_bytes(entries: [Entry], now: Int) -> List<u8> {
  entries.flat_map(entry => entry_bytes(entry.name, entry.target, now))
}

// Whether `page` is these entries, written for slot `now`.
pub spec fn lists(page: [u8], entries: [Entry], now: Int) -> Bool {
  block.is_padding_of(page, page_bytes(entries, now)) and every entry in entries { entry.fits() }
}

// Whether `found` is the last of the entries that covers the name, or none if none does.
pub spec fn is_answer(found: Target?, entries: [Entry], name: [u8], now: Int) -> Bool {
  entry = entries.last_where(each => each.covers(name)) else return found is none
  found is some(heard) and is_read_as(entry.target, heard, now)
}

// A beat that's read back falls on the same slots.
pub proof fn reading_keeps_the_beat(sent: Target, heard: Target, now: Int, slot: Int) {
  require is_read_as(sent, heard, now)
  claim heard.beat().falls_on(slot) == sent.beat().falls_on(slot)

  timing = sent.beat()
  laps = (timing.first - now - 1).floor_div(timing.period)
  beat.laps_are_alike(slot - timing.first, laps, timing.period)
}

// A page is the same in two slots that are a whole number of each entry's periods apart.
pub proof fn pages_repeat(entries: [Entry], slot: Int, cycle: Int, laps: Int) {
  require cycle >= 1, every entry in entries { cycle % entry.target.beat().period == 0 }
  claim page_bytes(entries, slot + laps * cycle) == page_bytes(entries, slot)

  if entries.last() is some(last) {
    timing = last.target.beat()
    beat.laps_are_alike(timing.first - slot - 1, -laps * (cycle / timing.period), timing.period)
    prove wait_until(timing, slot + laps * cycle) == wait_until(timing, slot)
    pages_repeat(entries[..entries.size - 1], slot, cycle, laps)
  }
}
