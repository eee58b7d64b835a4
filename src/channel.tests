import ./samples { Sketch, source, volume_of }
import ./volume { Volume }

fn fetch_clear(air: Channel, path: Str, start: Size) -> Reception {
  air.fetch(path, start, (_, _) => {})
}

test "every file arrives, from every starting slot" (sketches: List<Sketch>) {
  built = volume_of(sketches)
  air = Channel(cycle.record(built))
  for file in built.files {
    for start in 0..built.schedule.cycle_slots() {
      expect fetch_clear(air, file.source.path, start).outcome == :delivered(file.source.contents)
    }
  }
}

test "a path that isn't a file's is reported" {
  air = Channel(cycle.record(Volume([source("a/b", :normal, 1), source("c", :normal, 1)], 64)))
  expect fetch_clear(air, each("", "A", "a", "a/", "a/c", "b", "c/b"), 0).outcome == :no_such_file
  expect fetch_clear(air, "/a/b", 0).outcome == :delivered([0])
}

test "finding one name among a thousand takes a few pages" {
  sources = List.filled_by(1000, number => source("town-{number}", :normal, 10))
  air = Channel(cycle.record(Volume(sources, 256)))
  for file in sources {
    reception = fetch_clear(air, file.path, 1)
    expect reception.outcome == :delivered(file.contents) and reception.listening == 6
  }
}
