// One edition of the file system, with a seat in the schedule for each of its blocks.
part encoding, proofs/truth, proofs/volume

import ./beat { Beat }
import ./block { Block, BlockSize, Edition }
import ./edition { IndexEdition }
import ./index { Child, Page, Source, below_root, root_of }
import ./layout
import ./page { Link, Listing, Target }
import ./schedule { Schedule, Seat }
import ./seating { Cargo, File, TooLarge }
import ./track { Track }
import ./urgency { Urgency }

// When a file's reader needs the radio: for each page on its route in turn, and for each part.
pub data Itinerary { route: List<Beat>, parts: List<Beat> }

pub type Volume {
  pub readonly block_size: BlockSize,
  pub readonly index_edition: IndexEdition,
  pub readonly files: List<File>,  // in order of path
  pub readonly pages: List<Page>,
  pub readonly schedule: Schedule,
  page_seats: List<Seat>,
  lanes: List<List<Cargo>>,
}
  claim @schedule.lanes.size == @lanes.size
  claim every number, lane in @lanes { @schedule.lanes[number].blocks == lane.size }
  claim every number, file in @files { seating.is_seated(file, number, @lanes) }
  claim every file in @files { seating.has_enough_blocks(file, @block_size) }
  claim every file in @files {
    file.edition == edition.of_file(file.source.path, file.source.contents)
  }
  claim @pages.size > 0
    and seating.are_pages_seated(@page_seats, @lanes)
    and @page_seats.size == @pages.size
  claim @page_seats[root_of(@pages)] == seating.root_seat
  claim seating.has_no_strays(@lanes, @page_seats, @files)
  claim @schedule.exact_cycle() < 1 << 32
  // Each file's path leads to it.
  claim every number, file in @files {
    index.file_from(@pages, root_of(@pages), file.source.path, 0) == number
  }
  // Each file comes around within its level's allowance, and so does each page that's as urgent.
  claim every file in @files {
    limit = seating.allowance(@files, @pages, file.source.urgency)
    @schedule.exact_period(file.head.lane) <= limit and every number, each in @pages {
      if Int(each.urgency) <= Int(file.source.urgency) {
        @schedule.exact_period(@page_seats[number].lane) <= limit
      }
    }
  }

// The paths have to be those of one tree, so none may repeat, or be a folder of another.
pub fn Volume.new(take sources: List<Source>, block_size: BlockSize) -> Volume {
  claim if succeeds { result.block_size == block_size }

  // No file is left out.
  claim if succeeds {
    is_permutation(result.files.map(file => file.source), old sources)
  }

  sources.sort_by(source => source.path[..])
  pages = index.build(sources, block_size)
  loads = seating.loads_of(sources, pages, block_size)
  planned = layout.plan(loads)
  var lanes = List.filled(layout.lane_count, List<Cargo>())
  page_seats = seating.seat_pages(pages, planned.is_ahead, edit lanes)
  files = seating.seat_files(sources, block_size, edit lanes, proof_only(page_seats))

  // A file that the index didn't lead to would be on the air, and yet out of everyone's reach.
  for number, file in files {
    if index.find(pages, file.source.path)?.file != number { panic("the index has lost a file") }
  }

  if u32.of(planned.schedule.cycle_slots()) is none { fail TooLarge.cycle }

  prove every lane in 0..layout.lane_count {
    below_root(pages).count(each => layout.page_lane(each.urgency, planned.is_ahead) == lane)
      == layout.pages_in(lane, loads, planned.is_ahead)
  } by {
    seating.pages_add_up(below_root(pages), planned.is_ahead, lane)
  }

  // So each lane has been given just the blocks that the layout planned for.
  prove every lane in 0..layout.lane_count {
    lanes[lane].size
      == Int(lane == schedule.lead_lane)
        + layout.pages_in(lane, loads, planned.is_ahead)
        + layout.parts_in(lane, loads)
  } by {
    cases lane
  }

  prove every level: Urgency {
    seating.allowance(files, pages, level) == 10 * (1 + layout.load_through(level, loads))
  } by {
    seating.loads_add_up(files, pages, loads, block_size, level)
  }

  Volume {
    block_size,
    index_edition: edition.of_index(files.map(file => file.source.path[..])),
    files,
    pages,
    schedule: planned.schedule,
    page_seats,
    lanes,
  }
}

// Returns the number of the root page.
pub fn Volume.root(self) -> Size { root_of(@pages) }

// Returns none for an idle slot.
pub fn Volume.cargo_at(self, slot: Size) -> Cargo? {
  claim never panics

  seat = try @schedule.seat_at(slot)
  @lanes[seat.lane][seat.position]
}

pub fn Volume.itinerary(self, file: Size) -> Itinerary {
  claim @is_itinerary(result, file)

  route = index.find(@pages, @files[file].source.path) else panic("the index leads to each file")
  Itinerary {
    route: route.pages.map(number => @link(number).beat),
    parts: List.filled_by(@files[file].blocks, number => @part_beat(file, number)),
  }
}

fn Volume.link(self, page_number: Size) -> Link {
  claim result.number == page_number and @keeps(result.beat, :page(page_number))

  Link { number: u32(page_number), beat: @beat_of(@page_seats[page_number]) }
}

pub fn Volume.part_beat(self, file: Size, number: Size) -> Beat {
  require number < @files[file].blocks
  claim @keeps(result, :part(file, number))

  @beat_of(@files[file].seat(number))
}

fn Volume.beat_of(self, seat: Seat) -> Beat {
  proved require @schedule.has(seat)
  claim @keeps(result, @lanes[seat.lane][seat.position])

  timing = @schedule.beat(seat)
  prove every slot: Size { timing.falls_on(slot) == (@schedule.seat_at(slot) == seat) } by {
    schedule.beats_are_exact(@schedule, seat, timing, slot)
  }

  timing
}
