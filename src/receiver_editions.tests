// Holds receivers to what a radio that's left on would get, while editions keep moving their files.
import random
import ./channel { Channel, Conditions, Percent }
import ./cycle { Cycle }
import ./listener { Event }
import ./receiver { Receiver }
import ./samples { Place, Sketch, other_twin, twin, volume_of }
import ./seasons { Season }
import ./volume { Volume }

type Gap = Int where 1 <= it <= 60

// Editions that take turns for ever, `gap` slots each.
type Storm { volumes: List<Volume>, cycles: List<Cycle>, gap: Gap }

fn Storm.new(take volumes: List<Volume>, gap: Gap) -> Storm {
  Storm { cycles: volumes.map(built => cycle.record(built)), volumes, gap }
}

fn Storm.turn(self, slot: Size) -> Size { slot / @gap % @volumes.size }

fn Storm.longest_cycle(self) -> Size {
  @cycles.map(each => each.slots).max() else panic("a storm has an edition")
}

// A model receiver that's always on. It goes by what the station says that each slot carries.
type LeftOn { path: Text, listed: List<u8>? = none, held: Set<Size> = Set() }

// Returns the file once it's whole.
fn LeftOn.hear(edit self, on_air: Volume, slot: Size) -> List<u8>? {
  match try on_air.cargo_at(slot) {
    :page(number) => for entry in on_air.pages[number].entries {
      if entry.child is :file(owner) and on_air.files[owner].source.path == @path {
        contents = on_air.files[owner].source.contents
        if @listed != contents { (@listed, @held) = (contents, Set()) }
      }
    }
    :part(owner, number) => {
      file = on_air.files[owner]
      if file.source.path == @path and @listed == file.source.contents {
        @held.add(number)
        if @held.size == file.blocks { return file.source.contents }
      }
    }
  }

  none
}

// Expects a receiver that tunes in at `start` to get the file, and no later than a radio that's
// left on from long afterward. Some storms never send a part at all, so that radio may get nothing.
fn expect_arrival(storm: Storm, path: Str, start: Size) {
  late = start + 50 * storm.longest_cycle()
  var radio = Receiver(path, 64), wakes_at = start, model = LeftOn { path }
  for slot in start..2 * late {
    turn = storm.turn(slot)
    if slot == wakes_at {
      match radio.hear(slot, storm.cycles[turn].block_at(slot)).next {
        :wake_at(later) => wakes_at = later
        :deliver(contents) => {
          expect samples.truth(storm.volumes[turn], path) == :delivered(contents)
          return
        }
        :no_such_file => panic("every edition has the file")
      }
    }

    if slot >= late { expect model.hear(storm.volumes[turn], slot) is none }
  }
}

test "a file that stays the same arrives, however the editions around it keep changing" (
  wanted: Sketch,
  others: [List<Sketch>; 3],
  gap: Gap,
) {
  storm = Storm(others.map(sketches => volume_of(sketches + [wanted])), gap)
  for start in 0..storm.longest_cycle() by 5 { expect_arrival(storm, wanted.place.path, start) }
}

// Towns' advisories, and this many bulletins.
fn typhoon(towns: Size, bulletins: Size) -> Volume {
  advisories = List.filled_by(towns, at => samples.source("towns/{at}", :normal, 90, salt: u8(at)))
  warnings = List.filled_by(bulletins, at => samples.source("news/{at}", :critical, 50))
  Volume(advisories + warnings, 64)
}

test "every town's advisory arrives, at whatever pace bulletins come and go" {
  towns = each(2, 3, 5, 9)
  (few, many) = each((0, 1), (1, 2), (2, 3), (1, 4))
  for gap in 1..=60 {
    storm = Storm([typhoon(towns, few), typhoon(towns, many)], gap)
    for town in 0..towns { expect_arrival(storm, "towns/{town}", 0) }
  }
}

test "a folder with the same mark and the same file name doesn't keep the file from arriving" {
  editions = samples.twin_editions(300, other_salt: 1)
  for gap in 1..=60 {
    storm = Storm(editions, gap)
    for folder in [twin, other_twin] { expect_arrival(storm, "{folder}/f", 0) }
  }
}

// ## The rule for staying awake, slot by slot

// What a sleeping receiver wakes for. A page's depth is its folder's.
type Want = anything | root | page(depth: Size) | part

// Returns what a receiver wakes for once it has read this page, or none if that's no help to it.
fn want_after(on_air: Volume, number: Size, path: Str) -> Want? {
  listed = on_air.pages[number]
  name = (try path.strip_prefix(listed.folder)).cut('/').0
  depth = listed.folder.count("/")
  entry = try listed.entries.last_where(each => {
    if each.child is :range(_) { each.name <= name } else { each.name == name }
  })

  match entry.child {
    :range(_) => :page(depth)
    :folder(_) => :page(depth + 1)
    :file(_) => :part
  }
}

// A model of a sleeping receiver's count of misses, and of what it holds.
type Sleeper { want: Want = :anything, misses: Size = 0, radio: LeftOn }

fn Sleeper.wake(edit self, on_air: Volume, slot: Size, event: Event) {
  if event is :noise {
    if @want is :root { @want = :anything }
    return
  }

  if event is :stray {
    @misses += Int(@want is not :anything)
    @want = :root
    return
  }

  _ = @radio.hear(on_air, slot)
  match on_air.cargo_at(slot) else panic("an idle block is a stray") {
    :part(_, _) => @misses = 0
    :page(number) => {
      next = want_after(on_air, number, @radio.path) else panic("the page led somewhere")
      is_further = match @want {
        :anything | :root => true
        :page(before) =>
          number != on_air.root() or next is :part or next is :page(after) and after > before
        :part => false
      }

      @misses += Int(not is_further)
      @want = next
    }
  }
}

// Checks a whole run against the models, and returns whether the receiver stayed awake.
fn check_run(season: Season, path: Str, start: Size, loss: Percent) -> Bool {
  var model = Sleeper { radio: LeftOn { path } }, noise = random.new(start), listening = 0
  reception = season.air.fetch(path, start, Conditions { loss }, edit noise, (slot, step) => {
    on_air = season.on_air(slot)
    listening += 1
    if step.next is :no_such_file {
      expect samples.truth(on_air, path) is :no_such_file
    } else if model.misses < 3 {
      model.wake(on_air, slot, step.event)
      expect step.is_last_miss == (model.misses == 3)
      if step.is_last_miss { expect step.next == :wake_at(slot + 1) }
    } else {
      (listed, held) = (copy model.radio.listed, model.radio.held.size)
      whole = if step.event is :noise { none } else { model.radio.hear(on_air, slot) }
      expect step.next
        == if whole is some(contents) { :deliver(contents) } else { :wake_at(slot + 1) }
      expect (step.event is :replaced(_, _)) == (held > 0 and model.radio.listed != listed)
      expect (step.event is :part(_)) == (model.radio.held.size > held)
      expect not step.is_last_miss
    }
  })

  last_heard = season.on_air(start + reception.wait - 1)
  expect reception.outcome == samples.truth(last_heard, path) and reception.listening == listening
  model.misses == 3
}

test "a receiver stays awake from just its third miss, and then wastes no chance" (
  common: List<Sketch>,
  others: [List<Sketch>; 3],
  gap: Gap,
  is_noisy: Bool,
) {
  season = Season(others.map(sketches => volume_of(common + sketches)), gap, 20)
  for place in Place.all {
    for start in 0..3 * gap by 3 {
      _ = check_run(season, place.path, start, if is_noisy { 30 } else { 0 })
    }
  }
}

// Town 4 comes and goes, and town 7 is never there. The bulletins have the towns' names.
test "the same holds in a folder of many pages, where most receivers do stay awake" {
  loss = each(0, 30)
  var runs = 0, awake = 0
  for gap in 5..=40 {
    season = Season([typhoon(5, 1), typhoon(4, 3), typhoon(5, 2)], gap, 30)
    for town in [0, 2, 4, 7] {
      for start in 0..20 {
        runs += 1
        awake += Int(check_run(season, "towns/{town}", start, loss))
      }
    }
  }

  expect 2 * awake > runs
}

test "with one edition on the air, a receiver never stays awake, at any loss" (
  sketches: List<Sketch>,
  loss: Percent,
) {
  air = Channel(cycle.record(volume_of(sketches)))
  var noise = random.new(loss)
  for place in Place.all {
    for start in 0..air.longest_cycle() by 5 {
      _ = air.fetch(place.path, start, Conditions { loss }, edit noise, (_, step) => {
        expect not step.is_last_miss
      })
    }
  }
}
