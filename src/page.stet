// A page of the index, which is the payload of one block. It lists entries in order of name:
//
//   1 byte    size of the name. A 0 here ends the page
//   ...       name
//   1 byte    kind: 0 for a file, 1 for a folder, 2 for a range
//   4 bytes   how many slots after this one the target's first block comes around
//   4 bytes   how many slots pass between its airings
//
// A folder or a range then has its page's number, in 4 bytes. A file has its edition in 8, and then
// its size in bytes and its track's frame size, width and column, in 4 each.
//
// A folder that doesn't fit on one page is a tree of them. A range entry leads to the page with the
// names from its own up to the next entry's, so a receiver hears only one page at each depth.
import cursor
import ./beat { Beat, Positive }
import ./block { BlockSize, Edition }
import ./track { Track }

// These sizes leave out the name.
pub const link_entry_size = 14
pub const file_entry_size = 34

pub data Link { number: u32, beat: Beat }
pub data Listing { edition: Edition, size: u32, track: Track }
pub type Target = file(Listing) | folder(Link) | range(Link)
pub type Malformed {}

// A page must hold one file, and two ranges, or a folder's tree of pages would never narrow to one.
pub fn max_name_size(block_size: BlockSize) -> Size {
  room = block.payload_size(block_size)
  min(255, min(room - file_entry_size, room / 2 - link_entry_size))
}

// Adds an entry to a page that will be sent in slot `now`.
pub fn put_entry(edit page: List<u8>, name: [u8], target: Target, now: Int) {
  require 1 <= name.size <= 255

  page.push(u8(name.size))
  page.extend(name)
  match target {
    :file(listing) => {
      page.push(0)
      put_beat(edit page, listing.track.head, now)
      page.put_be64(listing.edition)
      page.put_be32(listing.size)
      page.put_be32(u32(listing.track.frame_slots))
      page.put_be32(u32(listing.track.width))
      page.put_be32(u32(listing.track.column))
    }
    :folder(link) | :range(link) => {
      page.push(if target is :folder(_) { 1 } else { 2 })
      put_beat(edit page, link.beat, now)
      page.put_be32(link.number)
    }
  }
}

fn put_beat(edit page: List<u8>, timing: Beat, now: Int) {
  page.put_be32(u32(timing.next(now + 1) - now))
  page.put_be32(u32(timing.period))
}

// Returns where a page that was heard in slot `now` sends a reader who wants `name`.
pub fn look_up(page: [u8], name: [u8], now: Size) -> Target? fails Malformed {
  claim never panics

  var input = cursor.new(page), found: Target? = none
  while input.rest.first() is some(name_size) and name_size > 0 {
    (listed, target) = read_entry(edit input, now) catch _ { fail Malformed {} }
    is_match = if target is :range(_) { listed <= name } else { listed == name }
    if is_match { found = target }
  }

  found
}

fn read_entry(edit input: cursor.Cursor, now: Size) -> ([u8], Target) {
  name = input.bytes(input.u8())
  kind = input.u8()
  timing = Beat { first: now + read_positive(edit input), period: read_positive(edit input) }
  target: Target = match kind {
    0 => :file(read_listing(edit input, timing))
    1 => :folder(Link { number: input.be32(), beat: timing })
    2 => :range(Link { number: input.be32(), beat: timing })
    else => fail Malformed {}
  }

  (name, target)
}

fn read_listing(edit input: cursor.Cursor, head: Beat) -> Listing {
  edition = input.be64()
  size = input.be32()
  frame_slots = input.be32()
  width = input.be32()
  column = input.be32()
  if not (column < width <= frame_slots) { fail Malformed {} }
  Listing { edition, size, track: Track { head, frame_slots, width, column } }
}

fn read_positive(edit input: cursor.Cursor) -> Positive {
  Positive.of(input.be32()) else fail Malformed {}
}
