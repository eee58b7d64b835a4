// Gives each page and each part of a file a seat in a lane.
//
// A page has the level of the most urgent file that it leads to, and layout.stet puts it in that
// file's lane or the one ahead. So a directory comes around at least as often as its files.
part proofs/allowance

import ./block { BlockSize, Edition }
import ./edition
import ./index { Page, Source, below_root, root_of }
import ./layout { IsAhead, Load, Loads, file_lane, page_lane }
import ./schedule { Seat, lead_lane }
import ./urgency { Urgency, level_count }

pub data File { source: Source, edition: Edition, head: Seat, blocks: Size }

// What a seat carries: a page of the index, or a numbered part of a file.
pub type Cargo = page(Size) | part(file: Size, number: Size)

// Sizes and waits are sent in 32 bits.
pub type TooLarge = file(Text) | cycle

pub const root_seat = Seat { lane: lead_lane, position: 0 }

pub fn loads_of(sources: [Source], pages: [Page], block_size: BlockSize) -> Loads {
  require pages.size > 0
  claim if succeeds { are_loads_of(result, sources, below_root(pages), block_size) }

  var loads = [Load {}; level_count]
  for at, each in pages[..root_of(pages)] {
    invariant are_loads_of(loads, [], pages[..at], block_size)

    loads[Int(each.urgency)].pages += 1
  }

  for at, source in sources {
    invariant are_loads_of(loads, sources[..at], below_root(pages), block_size)

    loads[Int(source.urgency)].parts += blocks_of(source, block_size)
  }

  loads
}

fn blocks_of(source: Source, block_size: BlockSize) -> Size {
  size = u32.of(source.contents.size) else fail TooLarge.file(source.path)
  block.part_count(size, block_size)
}

// Seats each page before those that it leads to, so that a receiver can often descend in one pass.
pub fn seat_pages(pages: [Page], is_ahead: IsAhead, edit lanes: [List<Cargo>]) -> List<Seat> {
  require lanes.all(lane => lane.is_empty())
  claim result.size == pages.size and are_pages_seated(result, lanes)
  claim has_no_strays(lanes, result, [])
  claim if result.last() is some(root) { root == root_seat }
  claim every number, lane in lanes {
    if pages.size > 0 {
      lane.size
        == Int(number == lead_lane)
          + below_root(pages).count(each => page_lane(each.urgency, is_ahead) == number)
    }
  }

  claim every number, seat in result { seat.lane <= file_lane(pages[number].urgency) }

  var seats = List.filled(pages.size, root_seat)
  for number, each in reverse pages {
    invariant every lane in lanes {
      every cargo in lane { cargo is :page(done) and done >= number }
    }

    invariant every at, lane in lanes {
      lane.size
        == if number == pages.size {
          0
        } else {
          Int(at == lead_lane)
            + pages[number..root_of(pages)].count(done => page_lane(done.urgency, is_ahead) == at)
        }
    }

    lane = if number == root_of(pages) { lead_lane } else { page_lane(each.urgency, is_ahead) }
    seats[number] = Seat { lane, position: lanes[lane].size }
    lanes[lane].push(:page(number))
  }

  seats
}

pub fn seat_files(
  take sources: List<Source>,
  block_size: BlockSize,
  edit lanes: [List<Cargo>],
  page_seats: ProofOnly<List<Seat>>,
) -> List<File> {
  proved require are_pages_seated(page_seats, lanes) and has_no_strays(lanes, page_seats, [])
  claim if succeeds {
    are_pages_seated(page_seats, lanes) and has_no_strays(lanes, page_seats, result)
  }

  claim if succeeds { result.map(file => file.source) == old sources }
  claim if succeeds {
    every file in result { has_enough_blocks(file, block_size) }
  }

  claim if succeeds {
    every file in result {
      file.edition == edition.of_file(file.source.path, file.source.contents)
    }
  }

  claim if succeeds {
    every number, file in result { is_seated(file, number, lanes) }
  }

  claim if succeeds {
    every number, lane in lanes {
      lane.size == (old lanes)[number].size + parts_of_lane(number, old sources, block_size)
    }
  }

  var files = List<File>()
  for at, source in take sources {
    invariant every number, lane in lanes {
      lane.size == (old lanes)[number].size + parts_of_lane(number, (old sources)[..at], block_size)
    }

    blocks = blocks_of(source, block_size)
    lane = file_lane(source.urgency)
    head = Seat { lane, position: lanes[lane].size }
    lanes[lane].append(List.filled_by(blocks, number => Cargo.part(files.size, number)))
    files.push(File {
      edition: edition.of_file(source.path, source.contents),
      source,
      head,
      blocks,
    })
  }

  files
}

pub fn File.seat(self, number: Size) -> Seat { Seat { ..@head, position: @head.position + number } }

// ## A good seating, for the claims

pub spec fn has_enough_blocks(file: File, block_size: BlockSize) -> Bool {
  room = block.payload_size(block_size)
  file.blocks == max(1, file.source.contents.size.ceil_div(room))
    and file.blocks * room >= file.source.contents.size
}

// Whether the file's parts follow one another in its level's lane.
pub spec fn is_seated(file: File, number: Int, lanes: [List<Cargo>]) -> Bool {
  if file.head.lane != file_lane(file.source.urgency) or file.head.lane >= lanes.size {
    return false
  }

  lane = lanes[file.head.lane]
  file.head.position + file.blocks <= lane.size and every part in 0..file.blocks {
    lane[file.head.position + part] is :part(owner, seated) and owner == number and seated == part
  }
}

pub spec fn are_pages_seated(seats: [Seat], lanes: [List<Cargo>]) -> Bool {
  every number, seat in seats { carries_page(lanes, seat, number) }
}

spec fn carries_page(lanes: [List<Cargo>], seat: Seat, number: Int) -> Bool {
  seat.lane < lanes.size
    and lanes[seat.lane].get(seat.position) is some(:page(seated))
    and seated == number
}

// Whether the lanes carry nothing but these pages and files, and each block only in its own seat.
pub spec fn has_no_strays(lanes: [List<Cargo>], page_seats: [Seat], files: [File]) -> Bool {
  every lane in 0..lanes.size {
    every position, cargo in lanes[lane] {
      match cargo {
        :page(number) =>
          page_seats.get(number) is some(seat) and seat.lane == lane and seat.position == position
        :part(owner, part) => files.get(owner) is some(file)
          and part < file.blocks
          and file.head.lane == lane
          and file.head.position + part == position
      }
    }
  }
}
