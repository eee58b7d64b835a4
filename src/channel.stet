// A simulated one-way channel, on which a new edition of the volume can take over at any slot.
//
// The station's slot count runs on through a change, and each cycle is laid over it from slot 0. If
// a new edition started from its top, frequent ones would keep the cycle's end off the air.
import random { Rng }
import ./beat { Positive }
import ./block { BlockSize }
import ./cycle { Cycle }
import ./goal { Goal }
import ./hearing { Turn }
import ./receiver { Receiver, Step }
import ./shelf { MaxSize }
import ./spelling { PlainPath }
import ./volume { Volume }
import ./watcher { Watcher }

pub const default_patience = 100

data Airing { from: Size, cycle: Cycle }

pub type Channel { pub readonly block_size: BlockSize, airings: List<Airing> }

pub table BadSwitch | message: Str {
  out_of_order      | "each edition must start after the one before it"
  other_block_size  | "every edition must have the same block size"
}

pub type Percent = Int where 0 <= it <= 100
pub type Patience = Int where 1 <= it <= 1_000_000

pub data Conditions {
  loss: Percent = 0,                      // the chance that noise damages any one block
  patience: Patience = default_patience,  // how many cycles a receiver tries for
}

pub type Outcome = delivered(List<u8>) | no_such_file | gave_up

pub data Reception {
  outcome: Outcome,
  wait: Size,       // slots from tuning in to the end of the last one that was needed
  listening: Size,  // how many of those the radio was on for
}

// Whether this one edition is all that's ever on the air.
pub spec fn Channel.plays(self, built: Volume) -> Bool {
  @block_size == built.block_size
    and @airings.size == 1
    and @airings[0].from == 0
    and @airings[0].cycle.plays(built)
}

pub fn Channel.new(take first: Cycle) -> Channel {
  Channel { block_size: first.block_size, airings: [Airing { from: 0, cycle: first }] }
}

// Puts another edition on the air, from `slot` on.
pub fn Channel.switch_at(edit self, slot: Size, take next: Cycle) fails BadSwitch {
  if slot <= @last_switch() { fail :out_of_order }
  if next.block_size != @block_size { fail :other_block_size }
  @airings.push(Airing { from: slot, cycle: next })
}

pub fn Channel.last_switch(self) -> Size { @airings[@airings.size - 1].from }

pub fn Channel.longest_cycle(self) -> Size {
  @airings.map(airing => airing.cycle.slots).max() else panic("a channel has an edition")
}

// Returns which edition is on the air, counting from 0.
pub fn Channel.edition_at(self, slot: Size) -> Size {
  @airings.partition_point(airing => airing.from <= slot) - 1
}

fn Channel.block_at(self, slot: Size) -> [u8] { @airings[@edition_at(slot)].cycle.block_at(slot) }

// Runs a receiver that tunes in at slot `start`, and tells `on_slot` of each one that it's awake
// in.
pub fn Channel.fetch(
  self,
  path: PlainPath,
  start: Size,
  conditions: Conditions,
  edit noise: Rng,
  on_slot: fn(Size, Step),
) -> Reception {
  // On a clear channel, it gets the file as soon as any receiver that follows the path could.
  claim every aim: Goal {
    if @allows(aim, path, start, conditions) {
      result.outcome == :delivered(aim.file().source.contents)
        and start + result.wait <= aim.deadline
    }
  }

  max_wait = conditions.patience * @longest_cycle()
  var radio = Receiver(path, @block_size), now = start, listening = 0
  while now < start + max_wait {
    invariant every aim: Goal {
      if @allows(aim, path, start, conditions) { radio.is_on_course(aim, now) }
    }

    prove every aim: Goal {
      if radio.is_on_course(aim, now) { now < aim.deadline }
    } by {
      receiver.courses_end_in_time(radio, aim, now)
    }

    sent = @block_at(now)
    is_lost = noise.below(100) < conditions.loss
    step = if is_lost { radio.hear(now, damaged(sent, edit noise)) } else { radio.hear(now, sent) }
    listening += 1
    on_slot(now, step)
    wait = now + 1 - start
    match take step.next {
      :wake_at(slot) => now = slot
      :deliver(contents) => return Reception { outcome: :delivered(contents), wait, listening }
      :no_such_file => return Reception { outcome: :no_such_file, wait, listening }
    }
  }

  prove every aim: Goal {
    if radio.is_on_course(aim, now) { now < aim.deadline }
  } by {
    receiver.courses_end_in_time(radio, aim, now)
  }

  Reception { outcome: :gave_up, wait: max_wait, listening }
}

// Whether the channel is clear, and a receiver that asks for this path has the time and the
// patience to meet the goal.
pub spec fn Channel.allows(
  self,
  aim: Goal,
  path: Str,
  start: Size,
  conditions: Conditions,
) -> Bool {
  @plays(aim.built)
    and conditions.loss == 0
    and path == aim.file().source.path
    and aim.can_be_met(start)
    and aim.deadline <= start + conditions.patience * aim.built.schedule.exact_cycle()
}

// What to watch, from when, and for how long. A check starts every `interval` slots.
pub data Duty {
  path: PlainPath,
  start: Size = 0,
  interval: Positive,
  slots: Size,
  max_size: MaxSize? = none,
}

// Runs a watcher, and tells `on_slot` of each slot that it's awake in. Returns how many there were.
pub fn Channel.watch<E>(
  self,
  duty: Duty,
  loss: Percent,
  edit noise: Rng,
  on_slot: fn(Size, Turn) fails E,
) -> Size {
  end = duty.start + duty.slots
  var radio = Watcher(duty.path, duty.start, duty.interval, @block_size, duty.max_size)
  var now = duty.start, listening = 0
  while now < end {
    sent = @block_at(now)
    is_lost = noise.below(100) < loss
    turn = if is_lost { radio.hear(now, damaged(sent, edit noise)) } else { radio.hear(now, sent) }
    listening += 1
    on_slot(now, turn)
    if turn.sleep >= end - now { break }
    now += 1 + turn.sleep
  }

  listening
}

// Changes one byte. The receiver isn't told, and has to notice for itself.
fn damaged(sent: [u8], edit noise: Rng) -> List<u8> {
  var bytes = copy sent
  bytes[noise.below(sent.size)] ^= u8(1 + noise.below(255))
  bytes
}
