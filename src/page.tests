fn link_to(number: u32) -> Link { Link { number, beat: Beat { first: 103, period: 20 } } }

fn sample_listing() -> Listing {
  head = Beat { first: 107, period: 40 }
  Listing { edition: 7, size: 500, track: Track { head, frame_slots: 10, width: 3, column: 1 } }
}

fn sample() -> List<u8> {
  var page = List<u8>()
  put_entry(edit page, "a.txt", :file(sample_listing()), 100)
  put_entry(edit page, "maps", :folder(link_to(5)), 100)
  page
}

test "an entry says how long until its target comes around" {
  var page = List<u8>()
  put_entry(edit page, "ab", :folder(link_to(5)), 110)
  expect page == [2, 'a', 'b', 1, 0, 0, 0, 13, 0, 0, 0, 20, 0, 0, 0, 5]
}

test "entries read back, with or without padding" {
  page = sample() + List.filled(each(0, 9), u8(0))
  expect look_up(page, "a.txt", 100) == :file(sample_listing())
  expect look_up(page, "maps", 100) == :folder(link_to(5))
  expect look_up(page, each("", "a", "mapsx"), 100) is none
  expect sample().size == file_entry_size + 5 + link_entry_size + 4
}

test "a range covers the names up to the next one" {
  var page = List<u8>()
  put_entry(edit page, "b", :range(link_to(1)), 100)
  put_entry(edit page, "m", :range(link_to(2)), 100)
  expect look_up(page, "a", 100) is none
  expect look_up(page, each("b", "lz"), 100) == :range(link_to(1))
  expect look_up(page, each("m", "z"), 100) == :range(link_to(2))
}

test "an unknown kind, a wait, period or width of 0, and a cut entry are malformed" {
  (at, byte) = each((6, 3), (10, 0), (14, 0), (34, 0))
  var page = sample()
  page[at] = u8(byte)
  expect look_up(page, "a.txt", 100) fails Malformed {}
  expect look_up(sample()[..20], "a.txt", 100) fails Malformed {}
}

test "a whole page decodes, unless it's cut or a name isn't text" {
  expect decode(sample() + List.filled(each(0, 9), u8(0)), 100) == [
    Entry { name: "a.txt", target: :file(sample_listing()) },
    Entry { name: "maps", target: :folder(link_to(5)) },
  ]

  var page = sample()
  page[1] = 0xff
  expect decode(page, 100) fails Malformed {}
  expect decode(sample()[..20], 100) fails Malformed {}
}

expect [64, 256, 559].map(size => max_name_size(size)) == [7, 103, 255]
