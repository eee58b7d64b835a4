// What a level's allowance is, and why it's the one that layout.stet works out from the loads.
part of seating

// Ten slots for each block and each page of this level or a more urgent one, and for the root.
pub spec fn allowance(files: [File], pages: [Page], level: Urgency) -> Int {
  10 * (1 + parts_through(Int(level), files) + pages_through(Int(level), below_root(pages)))
}

spec fn parts_through(level: Int, files: [File]) -> Int {
  files.sum(file => if Int(file.source.urgency) <= level { file.blocks } else { 0 })
}

spec fn pages_through(level: Int, pages: [Page]) -> Int {
  pages.count(each => Int(each.urgency) <= level)
}

spec fn are_loads_of(
  loads: Loads,
  sources: [Source],
  pages: [Page],
  block_size: BlockSize,
) -> Bool {
  every level: Urgency {
    loads[Int(level)].pages == pages_of_level(level, pages)
      and loads[Int(level)].parts == parts_of_lane(file_lane(level), sources, block_size)
  }
}

spec fn pages_of_level(level: Urgency, pages: [Page]) -> Int {
  pages.count(each => each.urgency == level)
}

spec fn parts_of_lane(lane: Int, sources: [Source], block_size: BlockSize) -> Int {
  room = block.payload_size(block_size)
  sources.sum(source => if file_lane(source.urgency) == lane {
    max(1, source.contents.size.ceil_div(room))
  } else {
    0
  })
}

pub proof fn pages_add_up(pages: [Page], is_ahead: IsAhead, lane: Int) {
  claim pages.count(each => page_lane(each.urgency, is_ahead) == lane)
    == Urgency.all.sum(level => if page_lane(level, is_ahead) == lane {
      pages_of_level(level, pages)
    } else {
      0
    })
}

pub proof fn loads_add_up(
  files: [File],
  pages: [Page],
  loads: Loads,
  block_size: BlockSize,
  level: Urgency,
) {
  require pages.size > 0, every file in files { has_enough_blocks(file, block_size) }
  require are_loads_of(loads, files.map(file => file.source), below_root(pages), block_size)
  claim allowance(files, pages, level) == 10 * (1 + layout.load_through(level, loads))
  claim if files.any(file => file.source.urgency == level) { loads[Int(level)].parts > 0 }

  prove every each: Urgency {
    parts_through(Int(each), files) == parts_through(Int(each) - 1, files) + loads[Int(each)].parts
  } by {
    parts_grow(each, files, block_size)
  }

  prove every each: Urgency {
    pages_through(Int(each), below_root(pages))
      == pages_through(Int(each) - 1, below_root(pages)) + loads[Int(each)].pages
  } by {
    pages_grow(each, below_root(pages))
  }

  prove parts_through(-1, files) == 0 and pages_through(-1, below_root(pages)) == 0
}

proof fn parts_grow(level: Urgency, files: [File], block_size: BlockSize) {
  require every file in files { has_enough_blocks(file, block_size) }
  claim parts_through(Int(level), files)
    == parts_through(Int(level) - 1, files)
      + parts_of_lane(file_lane(level), files.map(file => file.source), block_size)

  if files.size > 0 { parts_grow(level, files[..files.size - 1], block_size) }
}

proof fn pages_grow(level: Urgency, pages: [Page]) {
  claim pages_through(Int(level), pages)
    == pages_through(Int(level) - 1, pages) + pages_of_level(level, pages)
}
