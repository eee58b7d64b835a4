// Describes a volume: what each file costs a receiver on a clear channel, and what each slot has.
part proofs/report

import printf
import random
import unicode
import ./beat { Positive }
import ./block { BlockSize }
import ./channel { Channel, Conditions, Patience }
import ./cycle
import ./goal { Goal }
import ./volume { Itinerary, Volume }
import ./waits

// All of these are in slots.
pub data Cost { file: Size, period: Size, worst_wait: Size, listening: Size }

// Whether this is the worst wait, over every starting slot, of a reader who hears the pages that
// the file's path leads through, and then each of its parts as it comes.
pub spec fn is_worst_wait(built: Volume, file: Size, wait: Int) -> Bool {
  any trip: Itinerary {
    built.is_itinerary(trip, file) and waits.is_worst(wait, trip.route, trip.parts)
  }
}

// Returns each file's cost, most urgent first.
pub fn costs(built: Volume) -> List<Cost> {
  claim result.size == built.files.size
  claim every file in 0..built.files.size {
    any cost in result { cost.file == file }
  }

  claim every cost in result { is_worst_wait(built, cost.file, cost.worst_wait) }

  var found = List.filled_by(built.files.size, number => cost_of(built, number))
  found.sort_by(cost => Int(built.files[cost.file].source.urgency))
  found
}

fn cost_of(built: Volume, number: Size) -> Cost {
  claim result.file == number and is_worst_wait(built, number, result.worst_wait)

  trip = built.itinerary(number)
  Cost {
    file: number,
    period: trip.parts[0].period,
    worst_wait: waits.worst_wait(trip.route, trip.parts),
    // The extra one is whatever is on at the start.
    listening: 1 + trip.route.size + trip.parts.size,
  }
}

// How long slots last.
pub data Pace { block_size: BlockSize, bit_rate: Positive }

// Rounds up to a whole second, so that a worst wait is never understated.
fn Pace.seconds(self, slots: Size) -> Int {
  claim (result - 1) * @bit_rate < slots * @block_size * 8 <= result * @bit_rate

  (slots * @block_size * 8).ceil_div(@bit_rate)
}

pub fn Pace.time(self, slots: Size) -> Text {
  seconds = @seconds(slots)
  "{seconds / 3600}:{(seconds / 60 % 60).zero_pad(2)}:{(seconds % 60).zero_pad(2)}"
}

pub fn Pace.slots_and_time(self, slots: Size) -> Text {
  claim shows(result, slots)

  "{slots} ({@time(slots)})"
}

spec fn shows(cell: Str, slots: Int) -> Bool {
  cell.bytes.starts_with(signed_decimal(slots) + " (".bytes)
}

// Whether a row of the table has this file's path, and its worst wait.
spec fn is_row_of(row: [Text], built: Volume, file: Size) -> Bool {
  row.size == 6
    and built.files.get(file) is some(found)
    and row[5] == printf.replace_control_chars(found.source.path)
    and any wait: Size { is_worst_wait(built, file, wait) and shows(row[3], wait) }
}

fn row_of(built: Volume, cost: Cost, pace: Pace) -> List<Text> {
  claim if is_worst_wait(built, cost.file, cost.worst_wait) { is_row_of(result, built, cost.file) }

  file = built.files[cost.file]
  [
    file.source.urgency.name,
    "{file.blocks}",
    "{built.schedule.cycle_slots() / cost.period}",
    pace.slots_and_time(cost.worst_wait),
    pace.slots_and_time(cost.listening),
    printf.replace_control_chars(file.source.path),
  ]
}

pub fn table_of_waits(built: Volume, bit_rate: Positive) -> Text {
  // Below its headings, the table has a row for each file, with that file's worst wait.
  claim before unicode.format_table(rows) {
    rows.size == 1 + built.files.size and every file in 0..built.files.size {
      any row in rows { is_row_of(row, built, file) }
    }
  }

  pace = Pace { block_size: built.block_size, bit_rate }
  var rows: List<List<Text>> = [
    ["urgency", "blocks", "per cycle", "worst wait", "listening", "file"],
  ]
  rows.append(costs(built).map(cost => row_of(built, cost, pace)))

  """
    Each slot carries {built.block_size} bytes, at {bit_rate} bit/s.
    Slots in a cycle: {pace.slots_and_time(built.schedule.cycle_slots())}
    Slots from one root page to the next: {pace.slots_and_time(built.schedule.frame_slots)}

    {unicode.format_table(rows, [:left, :right, :right, :right, :right, :left])}
    """
}

pub fn slot_line(built: Volume, slot: Size) -> Text {
  what = match built.cargo_at(slot) {
    none => "idle"
    some(:page(number)) if number == built.root() => "root page"
    some(:page(number)) => "page {number}, for /{built.pages[number].folder}"
    some(:part(file, number)) => "part {number} of /{built.files[file].source.path}"
  }

  "{slot} {printf.replace_control_chars(what)}\n"
}
