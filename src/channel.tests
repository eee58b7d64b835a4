import random
import ./samples { Sketch, fetch, other_twin, source, truth, twin, volume_of }
import ./seasons { Season }
import ./urgency { Urgency }
import ./volume { Volume }

test "every file arrives, from every starting slot" (sketches: List<Sketch>) {
  built = volume_of(sketches)
  air = Channel(cycle.record(built))
  for file in built.files {
    for start in 0..built.schedule.cycle_slots() {
      expect fetch(air, file.source.path, start).outcome == :delivered(file.source.contents)
    }
  }
}

test "a path that isn't a file's is reported" {
  air = Channel(cycle.record(Volume([source("a/b", :normal, 1), source("c", :normal, 1)], 64)))
  expect fetch(air, each("", "A", "a", "a/c", "b", "c/b"), 0).outcome == :no_such_file
  expect fetch(air, spelling.plain_path("/a/b"), 0).outcome == :delivered([0])
}

test "finding one name among a thousand takes a few pages" {
  sources = List.filled_by(1000, number => source("town-{number}", :normal, 10))
  air = Channel(cycle.record(Volume(sources, 256)))
  for file in sources {
    reception = fetch(air, file.path, 1)
    expect reception.outcome == :delivered(file.contents) and reception.listening == 6
  }
}

// Both editions have the same layout, so only the edition in a block's header tells them apart.
test "a file that changes mid-read arrives as the new edition, wherever the change falls" {
  before = Volume([source("a/b", :urgent, 150), source("c", :normal, 300)], 64)
  after = Volume([source("a/b", :urgent, 150, salt: 1), source("c", :normal, 300, salt: 1)], 64)
  slots = before.schedule.cycle_slots()
  path = each("a/b", "c")
  for change in 1..3 * slots {
    air = Season([before, after], change, 1).air
    for start in 0..slots {
      reception = fetch(air, path, start)
      is_early = start + reception.wait <= change
      expect reception.outcome == truth(if is_early { before } else { after }, path)
    }
  }
}

test "through any run of editions, an answer is that of one which was on the air" (
  first: List<Sketch>,
  changes: [(u8, List<Sketch>); 3],
  is_noisy: Bool,
) {
  var volumes: List<Volume> = [volume_of(first)]
  var air = Channel(cycle.record(volumes[0]))
  for (gap, sketches) in changes {
    volumes.push(volume_of(sketches))
    air.switch_at(air.last_switch() + 1 + gap % 50, cycle.record(volumes[volumes.size - 1]))
  }

  for place in samples.Place.all {
    for start in 0..=air.last_switch() {
      reception = fetch(air, place.path, start, Conditions { loss: if is_noisy { 30 } else { 0 } })
      last_heard = volumes[air.edition_at(start + reception.wait - 1)]
      expect reception.outcome == truth(last_heard, place.path)
    }
  }
}

test "a long file still arrives, each part just once, while bulletins keep moving it" {
  map = source("map", :background, 2000)
  var editions: List<Volume> = [Volume([map], 64)]
  for number in 1..100 {
    bulletin = source("news", :critical, 40 * (number % 3), salt: u8(number))
    editions.push(Volume([map, bulletin], 64))
  }

  air = Season(editions, 20, 99).air
  var parts_heard = 0, noise = random.new(0)
  reception = air.fetch("map", 0, Conditions {}, edit noise, (_, step) => {
    parts_heard += Int(step.event is :part(_))
  })

  expect reception.outcome == :delivered(map.contents)
  expect 60 < reception.wait < air.last_switch() and parts_heard == 47
}

test "a file in a large folder arrives while bulletins come more often than its pages" {
  towns = List.filled_by(60, number => source("towns/{number}", :normal, 100))
  editions = List.filled_by(100, number => {
    Volume(towns + [source("news", :critical, 40, salt: u8(number))], 64)
  })

  air = Season(editions, 60, 99).air
  reception = fetch(air, "towns/30", 0)
  expect reception.outcome == :delivered(towns[30].contents)
  expect reception.wait < 2 * air.longest_cycle() < air.last_switch()
}

// Where bulletins go. Each one has its own digit in place of the #, so no other file is moved.
table Posting    | path: Str {
  edited         | "a/news"
  renamed        | "n#"
  renamed_first  | "#"
  renamed_inside | "a/b#"
  in_new_folder  | "n#/b"
}

fn with_bulletins(sketches: [Sketch], posting: Posting, level: Urgency) -> List<Volume> {
  kept = volume_of(sketches).files.map(file => file.source)
  List.filled_by(10, digit => {
    Volume(kept + [source(posting.path.replace("#", "{digit}"), level, 50, salt: u8(digit))], 64)
  })
}

test "editions that leave a file and its pages in their slots cost its reader nothing" (
  sketches: List<Sketch>,
  posting: Posting,
  level: Urgency,
  gap: u8,
  is_noisy: Bool,
) {
  editions = with_bulletins(sketches, posting, level)
  (steady, changing) = (Season(editions[..1], 1, 0).air, Season(editions, 1 + gap % 20, 9).air)
  conditions = Conditions { loss: if is_noisy { 30 } else { 0 } }
  for place in samples.Place.all {
    for start in 0..changing.last_switch() {
      expected = fetch(steady, place.path, start, conditions)
      reception = fetch(changing, place.path, start, conditions)

      // While names come and go, it may take longer to be sure that one isn't there.
      if expected.outcome is :no_such_file and posting is not :edited {
        expect reception.outcome is :no_such_file
      } else {
        expect reception == expected
      }
    }
  }
}

// The two editions have one layout, but each name has moved into the slots of the next.
test "a receiver isn't misled by another page in the slot that it wakes for" {
  pattern = each("#", "d/#", "#/f", "d/#/f", "#/d/f")
  editions = List.filled_by(2, first => {
    paths = List.filled_by(8, number => pattern.replace("#", "{first + number}"))
    Volume(paths.map(path => source(path, :normal, 1)), 64)
  })

  (before, after) = each((editions[0], editions[1]), (editions[1], editions[0]))
  for change in 1..2 * before.schedule.cycle_slots() {
    air = Season([before, after], change, 1).air
    for digit in 1..8 {
      expect fetch(air, pattern.replace("#", "{digit}"), 0).outcome == :delivered([0])
    }
  }
}

test "a folder with the same mark can't lead a receiver to a page that leaves its file out" {
  wanted = source("{twin}/w/f", :normal, 1)
  (before, after) =
    (Volume([wanted], 256), Volume([wanted, source("{other_twin}/w/g", :normal, 1)], 256))
  for change in 1..8 {
    expect fetch(Season([before, after], change, 1).air, wanted.path, 0).outcome == :delivered([0])
  }
}

test "editions must come in order, and agree on the block size" {
  expect Season([volume_of([]), volume_of([])], 0, 1) fails :out_of_order
  expect Season([volume_of([]), volume_of([], 65)], 1, 1) fails :other_block_size
}

test "in noise, a receiver never wakes again for a page or a part that it has" (
  seed: u32,
  start: u8,
) {
  file = source("a/b", :normal, 2000)
  air = Channel(cycle.record(Volume([file, source("c", :urgent, 100)], 64)))
  var lost = 0, strays = 0, noise = random.new(seed)
  reception = air.fetch("a/b", start, Conditions { loss: 50 }, edit noise, (_, step) => {
    lost += Int(step.event is :noise)
    strays += Int(step.event is :stray)
  })

  // The route has 3 pages, and the file has 47 parts. A receiver that has lost a root page may
  // need a stray block to learn when the next one comes.
  expect reception.outcome == :delivered(file.contents)
  expect lost > 0 and reception.listening == 3 + 47 + lost + strays
}

test "a receiver that hears only noise gives up" {
  air = Channel(cycle.record(Volume([source("a", :normal, 1)], 64)))
  expect fetch(air, "a", 5, Conditions { loss: 100, patience: 3 })
    == Reception { outcome: :gave_up, wait: 6, listening: 6 }
}
