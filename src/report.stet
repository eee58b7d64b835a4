// Describes a volume: what each file costs a receiver on a clear channel, and what each slot has.
import printf
import unicode
import ./beat { Beat, Positive }
import ./block { BlockSize }
import ./volume { Volume }
import ./waits

// All of these are in slots.
pub data Cost { file: Size, period: Size, worst_wait: Size, listening: Size }

// Returns each file's cost, most urgent first.
pub fn costs(built: Volume) -> List<Cost> {
  var found = List<Cost>(), route = List<Beat>()
  add_costs(built, built.pages.size - 1, edit route, edit found)
  found.sort_by(cost => (Int(built.files[cost.file].source.urgency), cost.file))
  found
}

// Adds the files below a page, which a receiver reaches by `route`.
fn add_costs(built: Volume, page: Size, edit route: List<Beat>, edit found: List<Cost>) {
  route.push(built.link(page).beat)
  for entry in built.pages[page].entries {
    match entry.child {
      :folder(below) | :range(below) => add_costs(built, below, edit route, edit found)
      :file(number) => found.push(cost_of(built, number, route))
    }
  }

  _ = route.pop()
}

fn cost_of(built: Volume, number: Size, route: [Beat]) -> Cost {
  file = built.files[number]
  blocks = List.filled_by(file.blocks, part => built.part_beat(number, part))
  Cost {
    file: number,
    period: built.schedule.period(file.head.lane),
    worst_wait: waits.worst_wait(route, blocks),
    listening: 1 + route.size + blocks.size,  // The extra one is whatever is on at the start.
  }
}

// How long slots last.
pub data Pace { block_size: BlockSize, bit_rate: Positive }

// Rounds up to a whole second, so that a worst wait is never understated.
pub fn Pace.time(self, slots: Size) -> Text {
  seconds = (slots * @block_size * 8).ceil_div(@bit_rate)
  "{seconds / 3600}:{(seconds / 60 % 60).zero_pad(2)}:{(seconds % 60).zero_pad(2)}"
}

pub fn Pace.slots_and_time(self, slots: Size) -> Text { "{slots} ({@time(slots)})" }

pub fn table_of_waits(built: Volume, bit_rate: Positive) -> Text {
  pace = Pace { block_size: built.block_size, bit_rate }
  var rows: List<List<Text>> = [
    ["urgency", "blocks", "per cycle", "worst wait", "listening", "file"],
  ]
  for cost in costs(built) {
    file = built.files[cost.file]
    rows.push([
      file.source.urgency.name,
      "{file.blocks}",
      "{built.schedule.cycle_slots() / cost.period}",
      pace.slots_and_time(cost.worst_wait),
      pace.slots_and_time(cost.listening),
      printf.replace_control_chars(file.source.path),
    ])
  }

  """
    Each slot carries {built.block_size} bytes, at {bit_rate} bit/s.
    Slots in a cycle: {pace.slots_and_time(built.schedule.cycle_slots())}
    Slots from one root page to the next: {pace.slots_and_time(built.schedule.frame_slots)}

    {unicode.format_table(rows, [:left, :right, :right, :right, :right, :left])}
    """
}

pub fn slot_line(built: Volume, slot: Size) -> Text {
  what = match built.cargo_at(slot) {
    none => "idle"
    some(:page(number)) if number == built.pages.size - 1 => "root page"
    some(:page(number)) => "page {number}, for /{built.pages[number].folder}"
    some(:part(file, number)) => "part {number} of /{built.files[file].source.path}"
  }

  "{slot} {printf.replace_control_chars(what)}\n"
}
