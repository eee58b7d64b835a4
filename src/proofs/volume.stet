// The steps from a page's bytes to what a receiver learns from them.
part of volume

proof fn page_is_true(
  built: Volume,
  number: Size,
  entries: [page.Entry],
  payload: List<u8>,
  now: Size,
) {
  require number < built.pages.size, built.are_true(entries, built.pages[number].entries)
  require page.lists(payload, entries, now)
  claim built.is_true_page(payload, number, now)

  prove every at, entry in built.pages[number].entries {
    every heard: Target {
      if page.is_read_as(entries[at].target, heard, now) { built.is_true(heard, entry.child) }
    }
  } by {
    reading_keeps_the_truth(built, entries[at].target, heard, entry.child, now)
  }
}

proof fn reading_keeps_the_truth(
  built: Volume,
  sent: Target,
  heard: Target,
  child: Child,
  now: Size,
) {
  require built.is_true(sent, child), page.is_read_as(sent, heard, now)
  claim built.is_true(heard, child)

  if sent is :file(listing) and heard is :file(read) and child is :file(number) {
    prove every part in 0..built.files[number].blocks {
      every slot: Size {
        read.track.falls_on(part, slot) == listing.track.falls_on(part, slot)
      }
    } by {
      page.reading_keeps_the_beat(sent, heard, now, slot - listing.track.offset(part))
    }
  }
}

// ## The steps from each level's load to its allowance

spec fn are_loads_of(
  loads: [Load; 4],
  sources: [Source],
  pages: [Page],
  block_size: BlockSize,
) -> Bool {
  every level, load in loads {
    load.pages == pages_at(level, pages) and load.parts == parts_at(level, sources, block_size)
  }
}

spec fn pages_at(level: Int, pages: [Page]) -> Int {
  pages.count(each => Int(each.urgency) == level)
}

spec fn parts_at(level: Int, sources: [Source], block_size: BlockSize) -> Int {
  room = block.payload_size(block_size)
  sources.sum(source => if Int(source.urgency) == level {
    max(1, source.contents.size.ceil_div(room))
  } else {
    0
  })
}

proof fn pages_add_up(pages: [Page], planned: Layout, lane: Int) {
  claim pages.count(each => planned.page_lane(each.urgency) == lane)
    == (if planned.is_ahead.get(lane) == true { pages_at(lane, pages) } else { 0 })
      + if planned.is_ahead.get(lane - 1) == false { pages_at(lane - 1, pages) } else { 0 }
}

proof fn loads_add_up(
  files: [File],
  pages: [Page],
  loads: [Load; 4],
  block_size: BlockSize,
  level: Urgency,
) {
  require pages.size > 0, every file in files { has_enough_blocks(file, block_size) }
  require are_loads_of(loads, files.map(file => file.source), below_root(pages), block_size)
  claim allowance(files, pages, level)
    == 10 * (1 + loads[..Int(level) + 1].sum(load => load.pages + load.parts))
  claim if files.any(file => file.source.urgency == level) { loads[Int(level)].parts > 0 }

  prove every at in 0..4 {
    blocks_through(at, files) == blocks_through(at - 1, files) + loads[at].parts
  } by {
    blocks_grow(at, files, block_size)
  }

  prove every at in 0..4 {
    pages_through(at, below_root(pages))
      == pages_through(at - 1, below_root(pages)) + loads[at].pages
  } by {
    pages_grow(at, below_root(pages))
  }

  prove blocks_through(-1, files) == 0 and pages_through(-1, below_root(pages)) == 0
}

proof fn blocks_grow(level: Int, files: [File], block_size: BlockSize) {
  require every file in files { has_enough_blocks(file, block_size) }
  claim blocks_through(level, files)
    == blocks_through(level - 1, files)
      + parts_at(level, files.map(file => file.source), block_size)

  if files.size > 0 { blocks_grow(level, files[..files.size - 1], block_size) }
}

proof fn pages_grow(level: Int, pages: [Page]) {
  claim pages_through(level, pages) == pages_through(level - 1, pages) + pages_at(level, pages)
}
