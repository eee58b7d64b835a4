// A simulated one-way channel.
import ./cycle { Cycle }
import ./receiver { Receiver, Step }

pub type Channel { on_air: Cycle }

pub type Outcome = delivered(List<u8>) | no_such_file

pub data Reception {
  outcome: Outcome,
  wait: Size,       // slots from tuning in to the end of the last one that was needed
  listening: Size,  // how many of those the radio was on for
}

pub fn Channel.new(take first: Cycle) -> Channel { Channel { on_air: first } }

// Runs a receiver that tunes in at slot `start`, and tells `watch` of each slot that it's awake in.
pub fn Channel.fetch(self, path: Str, start: Size, watch: fn(Size, Step)) -> Reception {
  var radio = Receiver(path, @on_air.block_size), now = start, listening = 0
  loop {
    step = radio.hear(now, @on_air.block_at(now))
    listening += 1
    watch(now, step)
    wait = now + 1 - start
    match take step.next {
      :wake_at(slot) => now = slot
      :deliver(contents) => return Reception { outcome: :delivered(contents), wait, listening }
      :no_such_file => return Reception { outcome: :no_such_file, wait, listening }
    }
  }
}
