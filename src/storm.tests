// Holds receivers to what a radio that's left on would get, while editions keep moving their files.
import ./cycle { Cycle }
import ./edition
import ./receiver { Receiver }
import ./samples { Place, Sketch, volume_of }
import ./volume { Volume }

type Gap = Int where 1 <= it <= 60

// Editions that take turns for ever, `gap` slots each.
type Storm { volumes: List<Volume>, cycles: List<Cycle>, gap: Gap }

fn Storm.new(take volumes: List<Volume>, gap: Gap) -> Storm {
  Storm { cycles: volumes.map(built => cycle.record(built)), volumes, gap }
}

fn Storm.turn(self, slot: Size) -> Size { slot / @gap % @volumes.size }

fn Storm.longest_cycle(self) -> Size {
  @cycles.map(each => each.slots).max() else panic("a storm has an edition")
}

// A model receiver that's always on. It goes by what the station says that each slot carries.
type LeftOn { path: Text, listed: List<u8>? = none, held: Set<Size> = Set() }

// Returns the file once it's whole.
fn LeftOn.hear(edit self, on_air: Volume, slot: Size) -> List<u8>? {
  match try on_air.cargo_at(slot) {
    :page(number) => for entry in on_air.pages[number].entries {
      if entry.child is :file(owner) and on_air.files[owner].source.path == @path {
        contents = on_air.files[owner].source.contents
        if @listed != contents { (@listed, @held) = (contents, Set()) }
      }
    }
    :part(owner, number) => {
      file = on_air.files[owner]
      if file.source.path == @path and @listed == file.source.contents {
        @held.add(number)
        if @held.size == file.blocks { return file.source.contents }
      }
    }
  }

  none
}

// Expects a receiver that tunes in at `start` to get the file, and no later than a radio that's
// left on from long afterward. Some storms never send a part at all, so that radio may get nothing.
fn expect_arrival(storm: Storm, path: Str, start: Size) {
  late = start + 50 * storm.longest_cycle()
  var radio = Receiver(path, 64), wakes_at = start, model = LeftOn { path }
  for slot in start..2 * late {
    turn = storm.turn(slot)
    if slot == wakes_at {
      match radio.hear(slot, storm.cycles[turn].block_at(slot)).next {
        :wake_at(later) => wakes_at = later
        :deliver(contents) => {
          expect samples.truth(storm.volumes[turn], path) == :delivered(contents)
          return
        }
        :no_such_file => panic("every edition has the file")
      }
    }

    if slot >= late { expect model.hear(storm.volumes[turn], slot) is none }
  }
}

test "a file that stays the same arrives, however the editions around it keep changing" (
  wanted: Sketch,
  others: [List<Sketch>; 3],
  gap: Gap,
) {
  storm = Storm(others.map(sketches => volume_of(sketches + [wanted])), gap)
  for start in 0..storm.longest_cycle() by 5 { expect_arrival(storm, wanted.place.path, start) }
}

// Towns' advisories, and this many bulletins.
fn typhoon(towns: Size, bulletins: Size) -> Volume {
  advisories = List.filled_by(towns, at => samples.source("towns/{at}", :normal, 90, salt: u8(at)))
  warnings = List.filled_by(bulletins, at => samples.source("news/{at}", :critical, 50))
  Volume(advisories + warnings, 64)
}

test "every town's advisory arrives, at whatever pace bulletins come and go" {
  towns = each(2, 3, 5, 9)
  (few, many) = each((0, 1), (1, 2), (2, 3), (1, 4))
  for gap in 1..=60 {
    storm = Storm([typhoon(towns, few), typhoon(towns, many)], gap)
    for town in 0..towns { expect_arrival(storm, "towns/{town}", 0) }
  }
}

// Every page of the one folder passes for a page of the other.
test "a folder with the same mark and the same file name doesn't keep the file from arriving" {
  expect edition.is_for_folder(edition.of_page(0, "t25182"), "t81869")
  twins = [samples.source("t25182/f", :normal, 300), samples.source("t81869/f", :normal, 300, 1)]
  editions = List.filled_by(2, extra => {
    Volume(twins + [samples.source("news", :critical, 40 + 100 * extra)], 64)
  })

  for gap in 1..=60 {
    storm = Storm(editions, gap)
    for twin in twins { expect_arrival(storm, twin.path, 0) }
  }
}
