import ./channel { Channel }
import ./cycle
import ./samples { Sketch, source, volume_of }

// Returns the slots of one cycle that have this part of the file, going by their bytes alone.
fn slots_with(built: Volume, file: File, number: Size) -> List<Int> {
  List.filled_by(built.schedule.cycle_slots(), slot => slot).filter(slot => {
    bytes = built.block_at(slot)
    heard = samples.decoded(bytes)
    heard.kind is :part and heard.edition == file.edition and heard.number == number
  })
}

test "a cycle's bytes hold every file, whole" (sketches: List<Sketch>) {
  built = volume_of(sketches)
  for file in built.files {
    var joined = List<u8>()
    for number in 0..file.blocks {
      joined.extend(samples.payload_at(built, slots_with(built, file, number)[0]))
    }

    expect joined.starts_with(file.source.contents)
  }
}

test "every cycle is the same" (sketches: List<Sketch>, laps: u8) {
  built = volume_of(sketches)
  slots = built.schedule.cycle_slots()
  for slot in 0..slots {
    expect built.block_at(slot + laps * slots) == built.block_at(slot)
  }
}

test "a more urgent file is sent at least as many times" (sketches: List<Sketch>) {
  built = volume_of(sketches)
  by_urgency = built.files.sorted_by(file => file.source.urgency.weight)
  expect by_urgency.map(file => slots_with(built, file, 0).size).is_sorted()
}

test "a file's edition changes with its contents, and the index's only with the paths" {
  first = Volume([source("a", :normal, 9), source("b", :normal, 9)], 64)
  edited = Volume([source("a", :normal, 9), source("b", :normal, 9, salt: 1)], 64)
  raised = Volume([source("b", :urgent, 9), source("a", :normal, 9)], 64)
  expect edited.files[0].edition == first.files[0].edition
  expect edited.files[1].edition != first.files[1].edition
  expect raised.files[1].edition == first.files[1].edition
  expect edited.index_edition == first.index_edition and raised.index_edition == first.index_edition
  expect Volume([source("ab", :normal, 9)], 64).index_edition != first.index_edition
}

// The bytes of these names lie on both sides of a slash, so paths and names sort differently.
table Name | text: Str {
  short    | "a"
  spaced   | "a b"
  dotted   | "a.b"
  digit    | "a0"
  accented | "añ"
  longest  | "zzzzzzz"
}

type Names = List<Name> where 1 <= it.size <= 3

test "the index leads to each file of any tree" (drawn: List<(Names, Urgency)>, extra: u8) {
  var sources = List<Source>()
  for (names, level) in drawn {
    path = names.map(name => name.text).join("/")
    if not samples.clashes(path, sources.map(each => each.path)) {
      sources.push(source(path, level, 1))
    }
  }

  built = Volume(sources, 64 + Int(extra))
  air = Channel(cycle.record(built))
  for file in sources {
    expect samples.fetch(air, file.path, 0).outcome == :delivered(file.contents)
  }
}

test "names of the longest size arrive, and a longer one is refused" {
  (block_size, longest) = each((64, 7), (256, 103), (558, 254), (559, 255), (65535, 255))
  names = ["a", "b", "c", "d", "e"].map(letter => letter.repeat(longest))
  air = Channel(cycle.record(Volume(names.map(name => source(name, :normal, 1)), block_size)))
  for name in names {
    expect samples.fetch(air, name, 0).outcome == :delivered([0])
  }

  expect Volume([source("a".repeat(longest + 1), :normal, 1)], block_size) fails index.NameTooLong {
    ..,
  }
}

// Works out each allowance from the files' routes, and not from the pages' levels or lanes.
fn expect_allowances_kept(built: Volume) {
  var blocks = 0, pages = Set<Size>()
  for level in Urgency.all {
    var periods = List<Int>()
    for number, file in built.files {
      if file.source.urgency != level { continue }
      route = index.find(built.pages, file.source.path) else panic("the index leads to each file")
      trip = built.itinerary(number)
      blocks += trip.parts.size
      pages.extend(route.pages)
      periods.extend((trip.route + trip.parts).map(timing => timing.period))
    }

    expect periods.all(period => period <= 10 * (blocks + pages.size))
  }
}

// From 1 to 256 files of one level, each of which has from 1 to 256 bytes. They're in their own
// folder, or else mixed with others at the top.
data Batch { level: Urgency, count_bits: Bits, size_bits: Bits, has_folder: Bool }
type Bits = Int where 0 <= it <= 8
type Batches = List<Batch> where it.size <= 5

test "each file and its pages come around within its level's allowance" (batches: Batches) {
  var sources = List<Source>()
  for at, batch in batches {
    for number in 0..1 << batch.count_bits {
      path = if batch.has_folder { "{at}/{number}" } else { "{number}-{at}" }
      sources.push(source(path, batch.level, 1 << batch.size_bits))
    }
  }

  expect_allowances_kept(Volume(sources, 64))
  expect_allowances_kept(Volume(sources, 256))
}
