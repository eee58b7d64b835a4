// Holds the waits that `report` prints for a national volume to real receivers, which run on the
// bytes that `build` wrote. Those waits pass 500,000 slots.
import exec
import io
import random
import /src/channel { Channel, Conditions, Reception }
import /src/cycle

const barangays = 42_000

fn write_tree() {
  for region in 0..7 { io.make_folders("tree/{region}", durable: false) }
  for number in 0..barangays {
    io.save("tree/{number % 7}/barangay-{number}", "{number} ".repeat(number % 150), durable: false)
  }

  io.save("tree/map", "0123456789\n".repeat(2_500_000), durable: false)
  io.save("tree/warning", "Signal No. 4\n".repeat(40), durable: false)

  // The levels are mixed, so that routes cross between lanes.
  io.save("tree/URGENCY", "critical warning\nurgent 4/barangay-20003\nbackground map\nbackground 6")
}

fn fetch(air: Channel, path: Str, start: Size) -> Reception {
  var noise = random.new(0)
  reception = air.fetch(path, start, Conditions {}, edit noise, (_, _) => {})
  if reception.outcome is not :delivered(_) { panic("a file wasn't delivered") }
  reception
}

// Returns the longest wait from any slot in `first..=last`. A receiver never finishes before one
// that tuned in earlier, so where both ends finish together, the first has waited longest.
fn worst_wait(air: Channel, path: Str, first: Size, last: Size) -> Size {
  (early, late) = (fetch(air, path, first).wait, fetch(air, path, last).wait)
  if first + early == last + late { return early }

  middle = (first + last) / 2
  max(worst_wait(air, path, first, middle), worst_wait(air, path, middle + 1, last))
}

fn main() -> u8 {
  program = Env.get("PROGRAM") else panic("PROGRAM is set for a script")
  write_tree()
  _ = exec.output("{program} build tree -o tree.air")
  air = Channel(cycle.parse(io.read("tree.air")) else panic("build wrote no cycle"))

  rows = exec.output("{program} report tree").lines()[5..].map(line => line.words().list())
  var longest = 0
  for at, row in rows {
    [level, _, repeats, wait, _, listening, _, path] = row else panic("a row has eight words")
    if at % 100 != 0 and level != "urgent" and path != "map" { continue }

    period = air.longest_cycle() / (repeats.to_int() else panic("that's a count"))

    // The map is slow to fetch. Its parts fill the middle of the cycle, where every frame is alike.
    (first, last) = if path == "map" { (period / 2, period / 2 + 100) } else { (0, period) }
    measured = worst_wait(air, path, first, last)
    heard = fetch(air, path, 1).listening
    if "{measured}" != wait or "{heard}" != listening {
      return io.report(1, "{path}: reported {wait} and {listening}, but met {measured} and {heard}")
    }

    longest = max(longest, measured)
  }

  if rows.size != barangays + 2 or longest < 500_000 {
    return io.report(1, "there were {rows.size} rows, and the longest wait was {longest}")
  }

  0
}
