// When each block of one file is on the air. It's all that a receiver learns of the schedule.
import ./beat { Beat, Positive }

// A file's blocks follow one another along a lane, which has `width` slots of each frame.
pub data Track {
  head: Beat,  // the file's first block
  frame_slots: Positive,
  width: Positive,
  column: Size,  // which of the lane's slots in a frame has the first block
} where column < width <= frame_slots

// Whether the track has the file's block of this number in the slot.
pub spec fn Track.falls_on(self, number: Int, slot: Int) -> Bool {
  @head.falls_on(slot - @offset(number))
}

// How many slots that block comes after the first.
pub spec fn Track.offset(self, number: Int) -> Int {
  (@column + number) / @width * @frame_slots + (@column + number) % @width - @column
}

// Returns when the file's block of this number is sent.
pub fn Track.beat(self, number: Size) -> Beat {
  claim every slot: Int { result.falls_on(slot) == @falls_on(number, slot) }

  along = @column + number
  offset = along / @width * @frame_slots + along % @width - @column
  Beat { first: @head.first + offset, period: @head.period }
}

// Returns which of the file's `count` blocks comes first, from `slot` on.
pub fn Track.next_number(self, count: Positive, slot: Int) -> Size {
  phase = (slot - @head.first + @column).floor_mod(@head.period)
  number = phase / @frame_slots * @width + min(phase % @frame_slots, @width) - @column
  if 0 <= number < count { number } else { 0 }
}
