import random
import ./beat { Beat }
import ./block { Block }
import ./channel { Channel, Duty, Percent }
import ./cycle
import ./page { Entry, Link, Listing }
import ./samples { Sketch, SmallSize, source, volume_of }
import ./track { Track }
import ./volume { Volume }

type Interval = Int where 1 <= it <= 150

const watched_paths: List<Text> = ["", "a", "a/b", "a/d", "a.txt", "m", "m/b/c", "q"]

// A model of a watcher with one edition on the air. It goes by what the station says that each slot
// carries, and so needs no times.
type Steady {
  watched: Text,
  max_size: MaxSize?,
  is_tuning_in: Bool = false,
  pages: Set<Size> = Set(),
  listed: Set<Size> = Set(),
  parts: Set<(Size, Size)> = Set(),
}

fn Steady.wants(self, on_air: Volume, slot: Size) -> Bool {
  @is_tuning_in or match on_air.cargo_at(slot) {
    some(:page(number)) => @pages.has(number)
    some(:part(file, number)) => @parts.has((file, number))
    none => false
  }
}

// Returns the file that this slot completes.
fn Steady.hear(edit self, on_air: Volume, slot: Size, is_lost: Bool) -> Update? {
  root = on_air.root()
  if is_lost {
    if on_air.cargo_at(slot) == :page(root) and @pages.swap_remove(root) { @is_tuning_in = true }
    return none
  }

  if replace(edit @is_tuning_in, false) { @pages.add(root) }
  match try on_air.cargo_at(slot) {
    :page(number) => if @pages.swap_remove(number) { @read(on_air, number) }
    :part(file, number) => {
      if @parts.swap_remove((file, number)) and @parts.all(part => part.0 != file) {
        source = on_air.files[file].source
        return Update { path: source.path, what: :new(source.contents) }
      }
    }
  }

  none
}

fn Steady.read(edit self, on_air: Volume, number: Size) {
  listed = on_air.pages[number]
  var children = listed.entries.map(entry => entry.child)
  if @watched != "" and @watched.strip_prefix(listed.folder) is some(rest) {
    (name, below) = rest.cut('/')
    entry = listed.entries.last_where(each => {
      if each.child is :range(_) { each.name <= name } else { each.name == name }
    }) else return

    if entry.child is :file(_) and below is not none { return }
    children = [entry.child]
  }

  for child in children {
    match child {
      :range(next) | :folder(next) => _ = @pages.add(next)
      :file(file) => if samples.fits(on_air.files[file].source.contents, @max_size)
          and @listed.add(file) {
        for part in 0..on_air.files[file].blocks { @parts.add((file, part)) }
      }
    }
  }
}

fn check_steady(built: Volume, start: u8, interval: Interval, loss: Percent, max_size: MaxSize?) {
  air = Channel(cycle.record(built))
  for path in watched_paths {
    var turns = Map<Size, Turn>()
    var noise = random.new(start)
    var model = Steady { watched: path, max_size }
    duty = Duty { path, start, interval, slots: 500, max_size }
    listening = air.watch(duty, loss, edit noise, (slot, turn) => { turns[slot] = turn })
    expect listening == turns.size and turns.all((slot, _) => slot < duty.start + 500)
    for slot in duty.start..duty.start + 500 {
      if (slot - start) % interval == 0 { model.is_tuning_in = true }
      expect turns.has(slot) == model.wants(built, slot)
      turn = turns.get(slot) else continue
      lines = turn.updates.filter(update => update.what is not :progress(_))
      expect lines.size <= 1 and lines.first() == model.hear(built, slot, turn.is_lost)
    }
  }
}

test "with one edition, a watcher listens in just the slots that it needs, at any loss" (
  sketches: List<Sketch>,
  start: u8,
  interval: Interval,
  loss: Percent,
  max_size: SmallSize,
) {
  built = volume_of(sketches)
  check_steady(built, start, interval, loss, none)
  check_steady(built, start, interval, loss, max_size)
}

// Returns each slot that a watcher listens in on a clear channel, with the files that arrive in it.
fn arrivals(air: Channel, duty: Duty) -> Map<Size, List<Update>> {
  var found = Map<Size, List<Update>>(), noise = random.new(0)
  _ = air.watch(duty, 0, edit noise, (slot, turn) => {
    found[slot] = turn.updates.filter(update => update.what is not :progress(_))
  })

  found
}

test "with one edition and no loss, a size limit delays no file that fits, and adds no listening" (
  sketches: List<Sketch>,
  start: u8,
  interval: Interval,
) {
  built = volume_of(sketches)
  air = Channel(cycle.record(built))
  sizes = built.files.map(file => file.source.contents.size)
  for path in ["", "a", "a/b"] {
    duty = Duty { path, start, interval, slots: 500 }
    unlimited = arrivals(air, duty)
    for limit in sizes + sizes.filter(size => size > 0).map(size => size - 1) {
      limited = arrivals(air, Duty { ..duty, max_size: limit })
      expect limited.all((slot, _) => unlimited.has(slot))
      for slot, lines in unlimited {
        expect (limited.get(slot) else [])
          == lines.filter(line => line.what is :new(contents) and contents.size <= limit)
      }
    }
  }
}

// Plays a volume to a watcher from slot `from`, with any changes to its blocks, and returns what
// became of its files.
fn play(
  edit radio: Watcher,
  built: Volume,
  from: Size,
  alter: fn(Size, Block) -> List<u8>,
) -> List<Update> {
  var lines = List<Update>(), now = from
  while now < from + 100 {
    sent = built.block_at(now)
    turn = radio.hear(now, alter(now, samples.decoded(sent)))
    lines.append(turn.updates.filter(update => update.what is not :progress(_)))
    expect turn.sleep >= 0
    now += 1 + turn.sleep
  }

  lines
}

test "a watcher reads a file again if damage got past a checksum, and doesn't wait for a check" {
  built = Volume([source("a", :normal, 3)], 64)
  var radio = Watcher("", 0, 1000, 64)
  expect play(edit radio, built, 0, (slot, heard) => {
    Block { ..heard, payload: if slot == 1 { "wrong".bytes } else { heard.payload } }.encode(64)
  }) == [Update { path: "a", what: :new([0, 1, 2]) }]
}

test "a bad page with a good checksum can't crash a watcher, or make it announce a wrong file" {
  file = source("a/b", :normal, 100)
  (bad_slot, at, byte) = (each(0, 1), each(0..35), each(0, 1, 2, 47, 255))
  var radio = Watcher("", 0, 40, 64)
  lines = play(edit radio, Volume([file], 64), 0, (slot, heard) => {
    var payload = copy heard.payload
    if slot == bad_slot { payload[at] = u8(byte) }
    Block { ..heard, payload }.encode(64)
  })

  expect lines.filter(line => line.what is not :dropped)
    == [Update { path: "a/b", what: :new(file.contents) }]
}

// Returns a watcher that has woken three times for a root page that didn't come.
fn wide_awake(block_size: BlockSize, max_size: MaxSize? = none) -> Watcher {
  idle = Block { kind: :idle, edition: 0, number: 0, to_root: 1, payload: [] }.encode(block_size)
  var radio = Watcher("", 0, 1000, block_size, max_size)
  for slot in 0..4 { expect radio.hear(slot, idle).is_last_miss == (slot == 3) }
  radio
}

// Cycles from before pages had a folder's mark are like this.
test "awake or asleep, a watcher can follow pages that don't name their folder" {
  var radio = each(wide_awake(64), Watcher("", 4, 1000, 64))
  expect play(edit radio, Volume([source("a/b", :normal, 3)], 64), 4, (_, heard) => {
    Block { ..heard, edition: if heard.kind is :part { heard.edition } else { 7 } }.encode(64)
  }) == [Update { path: "a/b", what: :new([0, 1, 2]) }]
}

test "a file that's listed after a check has ended doesn't keep the watcher awake" {
  (warning, map) = (source("a", :critical, 1), source("map", :background, 5000))
  var radio = wide_awake(256)
  expect not radio.hear(4, Volume([warning], 256).block_at(4)).has_caught_up

  later = Volume([warning, map], 256)
  expect not radio.hear(5, later.block_at(0)).has_caught_up
  expect radio.hear(6, later.block_at(1)).has_caught_up
  expect radio.shelf.unfinished_paths() == ["map"]
}

// ## Blocks that are written by hand
// Each file is one zero byte unless it's given a size, and each block comes every 1,000 slots.

fn link_at(number: u32, slot: Int) -> Link {
  Link { number, beat: Beat { first: slot, period: 1000 } }
}

fn folder_at(name: Str, number: u32, slot: Int) -> Entry {
  Entry { name, target: :folder(link_at(number, slot)) }
}

fn file_at(name: Str, slot: Int, size: u32 = 1) -> Entry {
  track = Track { head: Beat { first: slot, period: 1000 }, frame_slots: 10, width: 1, column: 0 }
  marked = edition.of_file("w/{name}", List.filled(size, u8(0)))
  Entry { name, target: :file(Listing { edition: marked, size, track }) }
}

// The top folder's page is the root. `id` has the index's edition and the page's number.
fn Watcher.hear_page(
  edit self,
  now: Slot,
  folder: Folder,
  id: (u32, u32),
  entries: [Entry],
) -> Turn {
  kind: block.Kind = if folder.is_empty() { :root } else { :page }
  (marked, payload) = (edition.of_page(id.0, folder), page.encode(entries, now))
  @hear(now, Block { kind, edition: marked, number: id.1, to_root: 5, payload }.encode(256))
}

fn Watcher.hear_file(edit self, now: Slot, name: Str) -> Turn {
  marked = edition.of_file("w/{name}", [0])
  @hear(now, Block { kind: :part, edition: marked, number: 0, to_root: 5, payload: [] }.encode(256))
}

// Returns a watcher that holds w/1 and w/2, and whose second check wakes for their page in slot 11.
fn holding_two(max_size: MaxSize? = none) -> Watcher {
  var radio = Watcher("w", 0, 10, 256, max_size)
  _ = radio.hear_page(0, "", (1, 9), [folder_at("w", 0, 1)])
  _ = radio.hear_page(1, "w/", (1, 0), [file_at("1", 2), file_at("2", 3)])
  _ = radio.hear_file(2, "1")
  _ = radio.hear_file(3, "2")
  _ = radio.hear_page(10, "", (1, 9), [folder_at("w", 0, 11)])
  radio
}

test "another page of the right folder withdraws nothing, and is a miss only if it's no help" {
  cases: List<(List<Entry>, Bool)> = [
    ([file_at("1", 50), file_at("2", 51)], false),
    ([file_at("3", 50)], false),
    ([Entry { name: "5", target: :range(link_at(4, 50)) }], false),
    ([file_at("1", 50)], true),
  ]

  for (entries, is_miss) in cases {
    var radio = holding_two()
    turn = radio.hear_page(11, "w/", (2, 0), entries)
    expect turn.has_timed_root == is_miss and radio.standing.misses == Int(is_miss)
    expect radio.shelf.held.size == 2
  }
}

test "a file that's too large is no help on another page, but may show that it's the wanted one" {
  cases: List<(List<Entry>, List<Text>, Bool)> = [
    ([file_at("3", 50)], ["w/3"], false),
    ([file_at("3", 50, size: 2)], [], true),
    ([file_at("1", 50, size: 2), file_at("2", 51, size: 2)], [], false),
  ]

  for (entries, begun, is_miss) in cases {
    var radio = holding_two(max_size: 1)
    expect radio.hear_page(11, "w/", (2, 0), entries).updates.map(update => update.path) == begun
    expect radio.standing.misses == Int(is_miss) and radio.shelf.held.size == 2
  }
}

test "a page's oversize and withdrawn files are in one order of path" {
  (name, reasons) = each(
    ("1", [shelf.Happening.oversize, :withdrawn]),
    ("2", [shelf.Happening.withdrawn, :oversize]),
  )
  var radio = holding_two(max_size: 1)
  expect radio.hear_page(11, "w/", (1, 0), [file_at(name, 50, size: 2)]).updates
    == [Update { path: "w/1", what: reasons[0] }, Update { path: "w/2", what: reasons[1] }]
}

test "a watcher that's staying awake neither keeps nor waits for a file that's too large" {
  var radio = wide_awake(256, max_size: 1)
  _ = radio.hear_page(4, "", (1, 9), [folder_at("w", 0, 5)])
  _ = radio.hear_page(5, "w/", (1, 0), [
    file_at("1", 50),
    file_at("2", 51),
    file_at("3", 52, size: 2),
  ])

  // The first file grows, and then a part of its old edition comes.
  _ = radio.hear_page(6, "w/", (each(1, 2), 0), [file_at("1", 50, size: 2), file_at("2", 51)])
  expect radio.hear_file(7, "1") == Turn {}
  expect radio.hear_file(8, "2").has_caught_up
}

test "a check that's sure of a page can withdraw a file, though another came to it unsure" {
  var radio = holding_two()
  ranges = [Entry { name: "1", target: :range(link_at(4, 25)) }]
  _ = radio.hear_page(11, "w/", (2, 5), ranges)
  _ = radio.hear_page(20, "", (2, 9), [folder_at("w", 5, 21)])
  _ = radio.hear_page(21, "w/", (2, 5), ranges)
  expect radio.hear_page(25, "w/", (2, 4), [file_at("1", 50)]).updates
    == [Update { path: "w/2", what: :withdrawn }]
}

test "a check that missed a page, or isn't sure of one, doesn't bring a watcher up to date" {
  (has_missed, is_sure) = (each(false, true), each(false, true))
  var radio = Watcher { ..wide_awake(256), interval: 4 }
  folders = [folder_at("v", 1, 5), folder_at("w", 0, 6)]
  _ = radio.hear_page(4, "", (1, 9), folders.last_items(1 + Int(has_missed)))
  _ = radio.hear_file(5, "other")
  _ = radio.hear_page(6, "w/", (if is_sure { 1 } else { 2 }, 0), [file_at("1", 7)])
  expect radio.hear_file(7, "1").has_caught_up == (is_sure and not has_missed)
}

test "a root page that's the third miss still counts as read, and no plan is lost while awake" {
  var radio = Watcher("w", 0, 5000, 256)
  for slot in 0..4 {
    turn = radio.hear_page(slot, "", (1, 9), [folder_at("w", 0, slot + 1)])
    expect turn.is_last_miss == (slot == 3)
  }

  _ = radio.hear_page(4, "w/", (1, 0), [file_at("1", 50)])
  _ = radio.hear_page(5, "w/", (2, 0), [file_at("2", 6)])
  turn = radio.hear_file(6, "1")
  expect turn.has_caught_up and turn.sleep == 999
}
