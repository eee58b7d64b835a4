// One edition of the file system, with a seat in the schedule for each of its blocks.
//
// Lane 0 is sent whole in every frame, and starts with the root page. Each urgency level has one of
// the lanes after it. A page goes in the lane of the most urgent file that it leads to, or the one
// ahead, as layout.stet chooses. So a directory comes around at least as often as its files.
part encoding, proofs/allowance, proofs/truth, proofs/volume

import ./beat { Beat }
import ./block { Block, BlockSize, Edition }
import ./edition { IndexEdition }
import ./index { Child, Page, Source, below_root, root_of }
import ./layout { Layout, Load }
import ./page { Link, Listing, Target }
import ./schedule { Schedule, Seat }
import ./track { Track }
import ./urgency { Urgency }

pub data File { source: Source, edition: Edition, head: Seat, blocks: Size }

// What a seat carries: a page of the index, or a numbered part of a file.
pub type Cargo = page(Size) | part(file: Size, number: Size)

// When a file's reader needs the radio: for each page on its route in turn, and for each part.
pub data Itinerary { route: List<Beat>, parts: List<Beat> }

// Sizes and waits are sent in 32 bits.
pub type TooLarge = file(Text) | cycle

pub type Volume {
  pub readonly block_size: BlockSize,
  pub readonly index_edition: IndexEdition,
  pub readonly files: List<File>,  // in order of path
  pub readonly pages: List<Page>,
  pub readonly schedule: Schedule,
  page_seats: List<Seat>,
  lanes: List<List<Cargo>>,
}
  claim @schedule.lanes.size == @lanes.size
  claim every number, lane in @lanes { @schedule.lanes[number].blocks == lane.size }
  claim every number, file in @files { is_seated(file, number, @lanes) }
  claim every file in @files { has_enough_blocks(file, @block_size) }
  claim every file in @files {
    file.edition == edition.of_file(file.source.path, file.source.contents)
  }
  claim @pages.size > 0
    and are_pages_seated(@page_seats, @lanes)
    and @page_seats.size == @pages.size
  claim @page_seats[root_of(@pages)] == Seat { lane: 0, position: 0 }
  claim has_no_strays(@lanes, @page_seats, @files)
  claim @schedule.exact_cycle() < 1 << 32
  // Each file's path leads to it.
  claim every number, file in @files {
    index.file_from(@pages, root_of(@pages), file.source.path, 0) == number
  }
  // Each file comes around within its level's allowance, and so does each page that's as urgent.
  claim every file in @files {
    limit = allowance(@files, @pages, file.source.urgency)
    @schedule.exact_period(file.head.lane) <= limit and every number, each in @pages {
      if Int(each.urgency) <= Int(file.source.urgency) {
        @schedule.exact_period(@page_seats[number].lane) <= limit
      }
    }
  }

spec fn has_enough_blocks(file: File, block_size: BlockSize) -> Bool {
  room = block.payload_size(block_size)
  file.blocks == max(1, file.source.contents.size.ceil_div(room))
    and file.blocks * room >= file.source.contents.size
}

// Whether the file's parts follow one another in its level's lane.
spec fn is_seated(file: File, number: Int, lanes: [List<Cargo>]) -> Bool {
  if file.head.lane != lane_of(file.source.urgency) or file.head.lane >= lanes.size { return false }
  lane = lanes[file.head.lane]
  file.head.position + file.blocks <= lane.size and every part in 0..file.blocks {
    lane[file.head.position + part] is :part(owner, seated) and owner == number and seated == part
  }
}

spec fn are_pages_seated(seats: [Seat], lanes: [List<Cargo>]) -> Bool {
  every number, seat in seats { carries_page(lanes, seat, number) }
}

spec fn carries_page(lanes: [List<Cargo>], seat: Seat, number: Int) -> Bool {
  seat.lane < lanes.size
    and lanes[seat.lane].get(seat.position) is some(:page(seated))
    and seated == number
}

// Whether the lanes carry nothing but these pages and files, and each block only in its own seat.
spec fn has_no_strays(lanes: [List<Cargo>], page_seats: [Seat], files: [File]) -> Bool {
  every lane in 0..lanes.size {
    every position, cargo in lanes[lane] {
      match cargo {
        :page(number) =>
          page_seats.get(number) is some(seat) and seat.lane == lane and seat.position == position
        :part(owner, part) => files.get(owner) is some(file)
          and part < file.blocks
          and file.head.lane == lane
          and file.head.position + part == position
      }
    }
  }
}

pub fn lane_of(level: Urgency) -> Size { 1 + Int(level) }

// The paths have to be those of one tree, so none may repeat, or be a folder of another.
pub fn Volume.new(take sources: List<Source>, block_size: BlockSize) -> Volume {
  claim if succeeds { result.block_size == block_size }

  // No file is left out.
  claim if succeeds {
    is_permutation(result.files.map(file => file.source), old sources)
  }

  sources.sort_by(source => source.path[..])
  pages = index.build(sources, block_size)
  loads = loads_of(sources, pages, block_size)
  planned = layout.plan(loads)
  var lanes = List.filled(1 + Urgency.all.size, List<Cargo>())
  page_seats = seat_pages(pages, planned, edit lanes)
  files = seat_files(sources, block_size, edit lanes, proof_only(page_seats))

  // A file that the index didn't lead to would be on the air, and yet out of everyone's reach.
  for number, file in files {
    if index.find(pages, file.source.path)?.file != number { panic("the index has lost a file") }
  }

  if u32.of(planned.schedule.cycle_slots()) is none { fail TooLarge.cycle }

  prove every lane in 0..5 {
    below_root(pages).count(each => planned.page_lane(each.urgency) == lane)
      == layout.pages_in(lane, loads, planned.is_ahead)
  } by {
    pages_add_up(below_root(pages), planned, lane)
  }

  prove every level: Urgency {
    allowance(files, pages, level)
      == 10 * (1 + loads[..Int(level) + 1].sum(load => load.pages + load.parts))
  } by {
    loads_add_up(files, pages, loads, block_size, level)
  }

  Volume {
    block_size,
    index_edition: edition.of_index(files.map(file => file.source.path[..])),
    files,
    pages,
    schedule: planned.schedule,
    page_seats,
    lanes,
  }
}

fn loads_of(sources: [Source], pages: [Page], block_size: BlockSize) -> [Load; 4] {
  require pages.size > 0
  claim if succeeds { are_loads_of(result, sources, below_root(pages), block_size) }

  var loads = [Load {}; 4]
  for at, each in pages[..root_of(pages)] {
    invariant are_loads_of(loads, [], pages[..at], block_size)

    loads[Int(each.urgency)].pages += 1
  }

  for at, source in sources {
    invariant are_loads_of(loads, sources[..at], below_root(pages), block_size)

    loads[Int(source.urgency)].parts += blocks_of(source, block_size)
  }

  loads
}

fn blocks_of(source: Source, block_size: BlockSize) -> Size {
  size = u32.of(source.contents.size) else fail TooLarge.file(source.path)
  block.part_count(size, block_size)
}

// Seats each page before those that it leads to, so that a receiver can often descend in one pass.
fn seat_pages(pages: [Page], planned: Layout, edit lanes: [List<Cargo>]) -> List<Seat> {
  require lanes.all(lane => lane.is_empty())
  claim result.size == pages.size and are_pages_seated(result, lanes)
  claim has_no_strays(lanes, result, [])
  claim if result.last() is some(root) { root == Seat { lane: 0, position: 0 } }
  claim every number, lane in lanes {
    if pages.size > 0 {
      lane.size
        == Int(number == 0)
          + below_root(pages).count(each => planned.page_lane(each.urgency) == number)
    }
  }

  claim every number, seat in result { seat.lane <= lane_of(pages[number].urgency) }

  var seats = List.filled(pages.size, Seat { lane: 0, position: 0 })
  for number, each in reverse pages {
    invariant every lane in lanes {
      every cargo in lane { cargo is :page(done) and done >= number }
    }

    invariant every at, lane in lanes {
      lane.size
        == if number == pages.size {
          0
        } else {
          Int(at == 0)
            + pages[number..root_of(pages)].count(done => planned.page_lane(done.urgency) == at)
        }
    }

    lane = if number == root_of(pages) { 0 } else { planned.page_lane(each.urgency) }
    seats[number] = Seat { lane, position: lanes[lane].size }
    lanes[lane].push(:page(number))
  }

  seats
}

fn seat_files(
  take sources: List<Source>,
  block_size: BlockSize,
  edit lanes: [List<Cargo>],
  page_seats: ProofOnly<List<Seat>>,
) -> List<File> {
  proved require are_pages_seated(page_seats, lanes) and has_no_strays(lanes, page_seats, [])
  claim if succeeds {
    are_pages_seated(page_seats, lanes) and has_no_strays(lanes, page_seats, result)
  }

  claim if succeeds { result.map(file => file.source) == old sources }
  claim if succeeds {
    every file in result { has_enough_blocks(file, block_size) }
  }

  claim if succeeds {
    every file in result {
      file.edition == edition.of_file(file.source.path, file.source.contents)
    }
  }

  claim if succeeds {
    every number, file in result { is_seated(file, number, lanes) }
  }

  claim if succeeds {
    every number, lane in lanes {
      lane.size == (old lanes)[number].size + parts_at(number - 1, old sources, block_size)
    }
  }

  var files = List<File>()
  for at, source in take sources {
    invariant every number, lane in lanes {
      lane.size == (old lanes)[number].size + parts_at(number - 1, (old sources)[..at], block_size)
    }

    blocks = blocks_of(source, block_size)
    lane = lane_of(source.urgency)
    head = Seat { lane, position: lanes[lane].size }
    lanes[lane].append(List.filled_by(blocks, number => Cargo.part(files.size, number)))
    files.push(File {
      edition: edition.of_file(source.path, source.contents),
      source,
      head,
      blocks,
    })
  }

  files
}

pub fn File.seat(self, number: Size) -> Seat { Seat { ..@head, position: @head.position + number } }

// Returns the number of the root page.
pub fn Volume.root(self) -> Size { root_of(@pages) }

// Returns none for an idle slot.
pub fn Volume.cargo_at(self, slot: Size) -> Cargo? {
  claim never panics

  seat = try @schedule.seat_at(slot)
  @lanes[seat.lane][seat.position]
}

pub fn Volume.itinerary(self, file: Size) -> Itinerary {
  claim @is_itinerary(result, file)

  route = index.find(@pages, @files[file].source.path) else panic("the index leads to each file")
  Itinerary {
    route: route.pages.map(number => @link(number).beat),
    parts: List.filled_by(@files[file].blocks, number => @part_beat(file, number)),
  }
}

fn Volume.link(self, page_number: Size) -> Link {
  claim result.number == page_number and @keeps(result.beat, :page(page_number))

  Link { number: u32(page_number), beat: @beat_of(@page_seats[page_number]) }
}

pub fn Volume.part_beat(self, file: Size, number: Size) -> Beat {
  require number < @files[file].blocks
  claim @keeps(result, :part(file, number))

  @beat_of(@files[file].seat(number))
}

fn Volume.beat_of(self, seat: Seat) -> Beat {
  proved require @schedule.has(seat)
  claim @keeps(result, @lanes[seat.lane][seat.position])

  timing = @schedule.beat(seat)
  prove every slot: Size { timing.falls_on(slot) == (@schedule.seat_at(slot) == seat) } by {
    schedule.beats_are_exact(@schedule, seat, timing, slot)
  }

  timing
}
