import ./channel { Channel }
import ./cycle
import ./samples { Sketch, fetch, source, volume_of }
import ./urgency { Urgency }

// This is the plain version: it runs a real receiver from every slot.
fn expect_true_costs(built: Volume) {
  air = Channel(cycle.record(built))
  reported = costs(built)
  expect reported.map(cost => cost.file).sorted() == List.filled_by(built.files.size, n => n)
  for cost in reported {
    var worst_wait = 0, listening = 0
    for start in 0..built.schedule.cycle_slots() {
      reception = fetch(air, built.files[cost.file].source.path, start)
      worst_wait = max(worst_wait, reception.wait)
      listening = max(listening, reception.listening)
    }

    expect cost.worst_wait == worst_wait and cost.listening == listening
  }
}

test "the report gives exactly the worst that any receiver meets" (sketches: List<Sketch>) {
  expect_true_costs(volume_of(sketches, 64))
  expect_true_costs(volume_of(sketches, 128))
}

test "so it does where lanes are wide, and each has its own period" {
  built = Volume(List.filled_by(24, n => source("{n % 3}/{n}", Urgency.all[n % 4], 30 * n)), 100)
  expect built.schedule.lanes.any(lane => lane.width > 1)
  expect built.schedule.period(1) < built.schedule.period(4)
  expect_true_costs(built)
}

// Its claim says nothing of a run that panics.
test "the proved run comes to an end" (sketches: List<Sketch>, start: u32) {
  built = volume_of(sketches)
  for row in 0..built.files.size { expect is_wait_kept(built, row, start, 100, 0) }
}

test "times are rounded up" {
  pace = Pace { block_size: 256, bit_rate: 9600 }
  expect pace.time(1) == "0:00:01" and pace.time(75) == "0:00:16" and pace.time(17175) == "1:01:04"
}

test "a wait of days is printed in full" {
  expect Pace { block_size: 256, bit_rate: 9600 }.slots_and_time(500_000) == "500000 (29:37:47)"
}

test "a time reads back as the first whole second by which its slots are sent" (
  slots: u32,
  block_size: BlockSize,
  bit_rate: Positive,
) {
  fields = Pace { block_size, bit_rate }.time(slots).split(':').filter_map(field => field.to_int())
  [hours, minutes, seconds] = fields else panic("a time has three numbers")
  expect minutes < 60 and seconds < 60

  total = i128(3600 * hours + 60 * minutes + seconds)
  expect (total - 1) * bit_rate < 8 * block_size * slots <= total * bit_rate
}
