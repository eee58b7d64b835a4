// When each block of one file is on the air. It's all that a receiver learns of the schedule.
import ./beat { Beat, Positive, steps }

// A file's blocks follow one another along a lane, which has `width` slots of each frame.
pub data Track {
  head: Beat,  // the file's first block
  frame_slots: Positive,
  width: Positive,
  column: Size,  // which of the lane's slots in a frame has the first block
} where column < width <= frame_slots

// Whether the track has the file's block of this number in the slot.
pub spec fn Track.falls_on(self, number: Int, slot: Int) -> Bool {
  @head.falls_on(slot - @offset(number))
}

// How many slots that block comes after the first.
pub spec fn Track.offset(self, number: Int) -> Int {
  (@column + number) / @width * @frame_slots + (@column + number) % @width - @column
}

// Returns when the file's block of this number is sent.
pub fn Track.beat(self, number: Size) -> Beat {
  claim every slot: Int { result.falls_on(slot) == @falls_on(number, slot) }

  along = @column + number
  offset = along / @width * @frame_slots + along % @width - @column
  Beat { first: @head.first + offset, period: @head.period }
}

// Returns which of the file's `count` blocks comes first, from `slot` on.
pub fn Track.next_number(self, count: Positive, slot: Int) -> Size {
  // The others follow it in order, going around.
  claim if @has_room_for(count) {
    every one in 0..count {
      every other in 0..count {
        if steps(result, one, count) <= steps(result, other, count) {
          @delay(one, slot) <= @delay(other, slot)
        }
      }
    }
  }

  phase = (slot - @head.first + @column).floor_mod(@head.period)
  number = phase / @frame_slots * @width + min(phase % @frame_slots, @width) - @column
  prove every part in 0..count {
    if @has_room_for(count) {
      place = @column + @offset(part)
      0 <= place < @head.period
        and @delay(part, slot) == place - phase + if part < number { @head.period } else { 0 }
    }
  } by {
    delay_wraps(self, count, part, slot, phase)
  }

  prove every one in 0..count {
    every other in one..count { @offset(one) <= @offset(other) }
  } by {
    offsets_rise(self, one, other)
  }

  if 0 <= number < count { number } else { 0 }
}

// Whether the lane comes around in whole frames, and this many blocks fit in before it does.
pub spec fn Track.has_room_for(self, count: Int) -> Bool {
  @head.period % @frame_slots == 0 and @column + count <= @head.period / @frame_slots * @width
}

// How many slots pass from `slot` until the block of this number.
pub spec fn Track.delay(self, number: Int, slot: Int) -> Int {
  (@head.first + @offset(number) - slot).floor_mod(@head.period)
}

proof fn offsets_rise(track: Track, one: Int, other: Int) {
  require 0 <= one <= other
  claim track.offset(one) <= track.offset(other)
}

// The blocks that this lap has passed come a period later.
proof fn delay_wraps(track: Track, count: Int, part: Int, slot: Int, phase: Int) {
  require track.has_room_for(count), 0 <= part < count
  require phase == (slot - track.head.first + track.column).floor_mod(track.head.period)
  claim 0 <= track.column + track.offset(part) < track.head.period
  claim track.delay(part, slot)
    == track.column
      + track.offset(part)
      - phase
      + if track.column + part
          < phase / track.frame_slots * track.width + min(phase % track.frame_slots, track.width) {
            track.head.period
          } else {
            0
          }

  place = track.column + track.offset(part)
  period = track.head.period
  passed = phase / track.frame_slots * track.width + min(phase % track.frame_slots, track.width)

  // A part's place is behind the phase just if the lane has already sent that many blocks.
  prove (place < phase) == (track.column + part < passed)

  beat.laps_are_alike(
    place - phase,
    -(slot - track.head.first + track.column).floor_div(period),
    period,
  )
}
