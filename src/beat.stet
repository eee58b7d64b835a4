// When one block is on the air. Time is counted in slots, and a slot carries one block.

pub type Positive = Int where it >= 1

// A block that's sent in slot `first`, and every `period` slots before and after that.
pub data Beat { first: Int, period: Positive }

pub spec fn Beat.falls_on(self, slot: Int) -> Bool { (slot - @first).floor_mod(@period) == 0 }

// Returns the first slot that has the block, from `slot` on.
pub fn Beat.next(self, slot: Int) -> Int {
  claim slot <= result < slot + @period and @falls_on(result)

  slot + (@first - slot).floor_mod(@period)
}

// How far one of `count` numbers is after another, going around.
pub spec fn steps(from: Int, to: Int, count: Int) -> Int {
  if from <= to { to - from } else { to - from + count }
}

// Whole periods make no difference to where a slot falls.
pub proof fn laps_are_alike(slot: Int, laps: Int, period: Int) {
  require period >= 1
  claim (slot + laps * period).floor_mod(period) == slot.floor_mod(period)
}

test "the next airing may be now, and may come before `first`" {
  beat = Beat { first: 13, period: 5 }
  expect [0, 3, 4, 13, 14].map(slot => beat.next(slot)) == [3, 3, 8, 13, 18]
}
