// What a level's allowance is, and why it's the one that layout.stet works out from the loads.
part of seating

// Ten slots for each block and each page of this level or a more urgent one, and for the root.
pub spec fn allowance(files: [File], pages: [Page], level: Urgency) -> Int {
  10 * (1 + parts_through(Int(level), files) + pages_through(Int(level), below_root(pages)))
}

spec fn parts_through(level: Int, files: [File]) -> Int {
  files.sum(file => if Int(file.source.urgency) <= level { file.blocks } else { 0 })
}

spec fn pages_through(level: Int, pages: [Page]) -> Int {
  pages.count(each => Int(each.urgency) <= level)
}

spec fn are_loads_of(
  loads: [Load; 4],
  sources: [Source],
  pages: [Page],
  block_size: BlockSize,
) -> Bool {
  every level, load in loads {
    load.pages == pages_at(level, pages) and load.parts == parts_at(level, sources, block_size)
  }
}

spec fn pages_at(level: Int, pages: [Page]) -> Int {
  pages.count(each => Int(each.urgency) == level)
}

spec fn parts_at(level: Int, sources: [Source], block_size: BlockSize) -> Int {
  room = block.payload_size(block_size)
  sources.sum(source => if Int(source.urgency) == level {
    max(1, source.contents.size.ceil_div(room))
  } else {
    0
  })
}

pub proof fn pages_add_up(pages: [Page], planned: Layout, lane: Int) {
  claim pages.count(each => planned.page_lane(each.urgency) == lane)
    == (if planned.is_ahead.get(lane) == true { pages_at(lane, pages) } else { 0 })
      + if planned.is_ahead.get(lane - 1) == false { pages_at(lane - 1, pages) } else { 0 }
}

pub proof fn loads_add_up(
  files: [File],
  pages: [Page],
  loads: [Load; 4],
  block_size: BlockSize,
  level: Urgency,
) {
  require pages.size > 0, every file in files { has_enough_blocks(file, block_size) }
  require are_loads_of(loads, files.map(file => file.source), below_root(pages), block_size)
  claim allowance(files, pages, level)
    == 10 * (1 + loads[..Int(level) + 1].sum(load => load.pages + load.parts))
  claim if files.any(file => file.source.urgency == level) { loads[Int(level)].parts > 0 }

  prove every at in 0..4 {
    parts_through(at, files) == parts_through(at - 1, files) + loads[at].parts
  } by {
    parts_grow(at, files, block_size)
  }

  prove every at in 0..4 {
    pages_through(at, below_root(pages))
      == pages_through(at - 1, below_root(pages)) + loads[at].pages
  } by {
    pages_grow(at, below_root(pages))
  }

  prove parts_through(-1, files) == 0 and pages_through(-1, below_root(pages)) == 0
}

proof fn parts_grow(level: Int, files: [File], block_size: BlockSize) {
  require every file in files { has_enough_blocks(file, block_size) }
  claim parts_through(level, files)
    == parts_through(level - 1, files) + parts_at(level, files.map(file => file.source), block_size)

  if files.size > 0 { parts_grow(level, files[..files.size - 1], block_size) }
}

proof fn pages_grow(level: Int, pages: [Page]) {
  claim pages_through(level, pages) == pages_through(level - 1, pages) + pages_at(level, pages)
}
