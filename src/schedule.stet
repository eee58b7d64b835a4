// Which block goes in which slot.
//
// A cycle is a run of equal frames, and each lane owns the same few slots of every frame. A lane
// sends its blocks in order, and starts again after a whole number of frames. Here lane A takes one
// frame, B takes two and C takes four:
//
//   A0 B0 B1 C0 C1 | A0 B2 B3 C2 C3 | A0 B0 B1 C4 C5 | A0 B2 B3 C6 --
//
// So every block has an exact period, and a receiver can work out when any of them comes next.
import ./beat { Beat, Positive }
import ./track { Track }

pub data Lane {
  blocks: Size,
  frames: Positive,  // how many frames it takes to come around
  offset: Size,      // its first slot in each frame
  width: Size,       // how many slots of each frame it has
}

// This lane is sent whole at the head of every frame.
pub const lead_lane = 0

// A block, named by its lane and its position among that lane's blocks.
pub data Seat { lane: Size, position: Size }

pub type Schedule { pub readonly lanes: List<Lane>, pub readonly frame_slots: Positive }
  claim @lanes.size > 0 and @lanes[0].frames == 1 and @lanes[0].offset == 0
  claim every lane in @lanes {
    lane.blocks <= lane.width * lane.frames and lane.offset + lane.width <= @frame_slots
  }
  claim every later in 0..@lanes.size {
    every earlier in 0..later {
      @lanes[earlier].offset + @lanes[earlier].width <= @lanes[later].offset
    }
  }
  // A lane comes around a whole number of times while any later one does so once.
  claim every later in 0..@lanes.size {
    every earlier in 0..=later { @lanes[later].frames % @lanes[earlier].frames == 0 }
  }

// Starts a schedule with just its lead lane.
pub fn Schedule.new(blocks: Positive) -> Schedule {
  Schedule { lanes: [Lane { blocks, frames: 1, offset: 0, width: blocks }], frame_slots: blocks }
}

// Adds a lane that takes `slowdown` times as long to come around as the last one.
pub fn Schedule.add_lane(edit self, blocks: Size, slowdown: Positive) {
  frames = @cycle_frames() * slowdown
  width = blocks.ceil_div(frames)
  @lanes.push(Lane { blocks, frames, offset: @frame_slots, width })
  @frame_slots += width
}

pub fn Schedule.cycle_frames(self) -> Positive { @lanes[@lanes.size - 1].frames }

pub fn Schedule.cycle_slots(self) -> Positive { @period(@lanes.size - 1) }

// Returns how many slots pass between two airings of any one block in the lane.
pub fn Schedule.period(self, lane: Size) -> Positive { @lanes[lane].frames * @frame_slots }

pub spec fn Schedule.has(self, seat: Seat) -> Bool {
  seat.lane < @lanes.size and seat.position < @lanes[seat.lane].blocks
}

// Returns the block to send in a slot, or none if the slot is idle.
pub fn Schedule.seat_at(self, slot: Size) -> Seat? {
  column = slot % @frame_slots
  number = try @lanes.find_where(lane => lane.offset <= column < lane.offset + lane.width)
  lane = @lanes[number]
  position = slot / @frame_slots % lane.frames * lane.width + column - lane.offset
  if position < lane.blocks { Seat { lane: number, position } } else { none }
}

pub fn Schedule.beat(self, seat: Seat) -> Beat {
  lane = @lanes[seat.lane]
  first = seat.position / lane.width * @frame_slots + lane.offset + seat.position % lane.width
  Beat { first, period: @period(seat.lane) }
}

// Returns the track of a file whose first block has this seat.
pub fn Schedule.track(self, seat: Seat) -> Track {
  width = @lanes[seat.lane].width
  Track { head: @beat(seat), frame_slots: @frame_slots, width, column: seat.position % width }
}

// A receiver that works from a track is awake in just the slots that have the block.
pub proof fn tracks_are_exact(schedule: Schedule, head: Seat, seat: Seat, file: Track, slot: Size) {
  require schedule.has(seat), head.lane == seat.lane, head.position <= seat.position
  require file == schedule.track(head)
  claim file.falls_on(seat.position - head.position, slot) == (schedule.seat_at(slot) == seat)

  width = schedule.lanes[seat.lane].width
  along = head.position % width + seat.position - head.position
  division_is_unique(seat.position, width, head.position / width + along / width, along % width)
  beats_are_exact(schedule, seat, schedule.beat(seat), slot)
}

// A block is really sent in each slot that its beat names.
pub proof fn beats_are_kept(schedule: Schedule, seat: Seat, slot: Size) {
  require schedule.has(seat), schedule.beat(seat).falls_on(slot)
  claim schedule.seat_at(slot) == seat

  // Split the slot into whole laps of the lane, frames of this lap and a column of this frame.
  lane = schedule.lanes[seat.lane]
  beat = schedule.beat(seat)
  laps = (slot - beat.first).floor_div(beat.period)
  frame = seat.position / lane.width
  column = lane.offset + seat.position % lane.width
  division_is_unique(slot, schedule.frame_slots, laps * lane.frames + frame, column)
  division_is_unique(laps * lane.frames + frame, lane.frames, laps, frame)
}

// It's sent in no other slot, so its period is just how often it repeats.
pub proof fn beats_are_exact(schedule: Schedule, seat: Seat, timing: Beat, slot: Size) {
  require schedule.has(seat), timing == schedule.beat(seat)
  claim timing.falls_on(slot) == (schedule.seat_at(slot) == seat)

  if timing.falls_on(slot) { beats_are_kept(schedule, seat, slot) }
  if schedule.seat_at(slot) == seat {
    lane = schedule.lanes[seat.lane]
    frames = slot / schedule.frame_slots
    column = slot % schedule.frame_slots - lane.offset
    division_is_unique(seat.position, lane.width, frames % lane.frames, column)
  }
}

proof fn division_is_unique(number: Int, divisor: Int, quotient: Int, remainder: Int) {
  require number >= 0, 0 <= remainder < divisor, number == quotient * divisor + remainder
  claim quotient >= 0 and number / divisor == quotient and number % divisor == remainder
}

// Every block is sent within any stretch that's as long as a cycle, wherever that starts.
pub proof fn every_block_is_in_every_cycle(
  schedule: Schedule,
  seat: Seat,
  start: Size,
  slot: Size,
) {
  require schedule.has(seat), slot == schedule.beat(seat).next(start)
  claim start <= slot < start + schedule.cycle_slots() and schedule.seat_at(slot) == seat

  beats_are_kept(schedule, seat, slot)
}

pub proof fn earlier_lanes_repeat_as_often(schedule: Schedule, earlier: Size, later: Size) {
  require earlier <= later < schedule.lanes.size
  claim schedule.period(earlier) <= schedule.period(later)
  claim schedule.period(later) % schedule.period(earlier) == 0
}

// This is `period`, with no limit on its size.
pub spec fn Schedule.exact_period(self, lane: Int) -> Int { @lanes[lane].frames * @frame_slots }

// This is `cycle_slots`, with no limit on its size.
pub spec fn Schedule.exact_cycle(self) -> Int { @lanes[@lanes.size - 1].frames * @frame_slots }

// Whether two slots are at the same place in their cycles.
pub spec fn Schedule.is_same_phase(self, slot: Int, other: Int) -> Bool {
  (other - slot).floor_mod(@exact_cycle()) == 0
}

pub proof fn cycles_are_alike(schedule: Schedule, slot: Size, other: Size) {
  require schedule.is_same_phase(slot, other)
  claim schedule.seat_at(slot) == schedule.seat_at(other)
  claim slot % schedule.frame_slots == other % schedule.frame_slots

  frames = schedule.lanes[schedule.lanes.size - 1].frames
  laps = (other - slot).floor_div(frames * schedule.frame_slots)
  frame = slot / schedule.frame_slots
  division_is_unique(
    other,
    schedule.frame_slots,
    frame + laps * frames,
    slot % schedule.frame_slots,
  )
  prove every lane in schedule.lanes {
    (frame + laps * frames) % lane.frames == frame % lane.frames
  }
}
