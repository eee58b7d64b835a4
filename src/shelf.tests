import ./beat { Beat }
import ./edition
import ./page_id { PageId }
import ./track { Track }

// Each of these files is one byte long, unless it's given a size.
fn Shelf.see_listed(edit self, path: Str, byte: u8, size: u32 = 1) -> List<Happening> {
  track = Track { head: Beat { first: 1, period: 2 }, frame_slots: 2, width: 1, column: 0 }
  listing = Listing { edition: edition.of_file(path, List.filled(size, byte)), size, track }
  reading = Reading { ..empty_page(true), files: [(path, listing)], gaps: [] }
  @note_page(reading, 0).map(update => update.what)
}

fn Shelf.collect(edit self, path: Str, byte: u8) -> Happening {
  expect @see_listed(path, byte) == [:progress(:found(1, 0))]
  marked = edition.of_file(path, [byte])
  heard = Block { kind: :part, edition: marked, number: 0, to_root: 1, payload: [byte; 43] }
  @keep_part(path, heard, 1)
}

fn empty_page(is_sure: Bool) -> Reading {
  id = PageId(0, 0)
  Reading { page: id, is_sure, files: [], links: [], gaps: [span.of_tree("")] }
}

test "a file is new, then changed, then withdrawn, and new again if it returns" {
  var files = Shelf(64)
  expect files.collect("a", 1) == :new([1])
  expect files.see_listed("a", 1).is_empty()
  expect files.collect("a", 2) == :changed([2])
  expect files.note_page(empty_page(false), 0).is_empty()
  expect files.note_page(empty_page(true), 0) == [Update { path: "a", what: :withdrawn }]
  expect files.note_page(empty_page(true), 0).is_empty()
  expect files.collect("a", 2) == :new([2])
}

test "a change that's undone before it arrives is dropped" {
  var files = Shelf(64)
  _ = files.collect("a", 1)
  _ = files.see_listed("a", 2)
  expect files.see_listed("a", 1) == [:dropped] and files.next_slot() is none
}

test "files are withdrawn in order of path, and only if they were held" {
  var files = Shelf(64)
  for path in ["a/b", "a.txt"] { _ = files.collect(path, 1) }
  for path in ["a/b", "c"] { _ = files.see_listed(path, 2) }
  expect files.note_page(empty_page(true), 0) == [
    Update { path: "a.txt", what: :withdrawn },
    Update { path: "a/b", what: :withdrawn },
    Update { path: "c", what: :dropped },
  ]
  expect files.next_slot() is none
}

test "a held file that grows too large is oversize once, and is then forgotten" {
  var files = Shelf(64, max_size: 1)
  expect files.see_listed("a", 1, size: 2).is_empty()
  expect files.collect("a", 1) == :new([1])
  for byte in [u8(1), 2] {
    expect files.see_listed("a", 1, size: 2) == [:oversize]
    expect files.see_listed("a", 1, size: 3).is_empty() and files.collect("a", byte) == :new([byte])
  }

  _ = files.see_listed("a", 3)
  expect files.see_listed("a", 1, size: 2) == [:oversize] and files.next_slot() is none
  expect files.note_page(empty_page(true), 0).is_empty()
}

test "an unfinished file that grows too large is forgotten" {
  var files = Shelf(64, max_size: 1)
  _ = files.see_listed("a", 1)
  expect files.see_listed("a", 1, size: 2) == [:dropped] and files.next_slot() is none
  expect files.left_out(empty_page(true)).is_empty()
}
