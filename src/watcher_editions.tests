// Holds watchers to the rules while editions keep coming. All of this goes by what the station says
// that each slot carries.
import random { Rng }
import ./block { BlockSize }
import ./channel { Conditions, Duty, Percent }
import ./cycle { Cycle }
import ./edition
import ./hearing { Turn }
import ./index { Source }
import ./report
import ./samples { fits, is_watched, other_twin, source, truth, twin }
import ./seasons { Season, taking_turns }
import ./shelf { MaxSize }
import ./urgency { Urgency }
import ./volume { Volume }

type Gap = Int where 1 <= it <= 90
type Interval = Int where 1 <= it <= 400
type Changes = Int where 0 <= it <= 20

// Some of these are a file in one edition and a folder in another.
const paths: List<Text> = [
  "a", "a.txt", "a/1", "a/2", "a/3", "a/4", "a/5", "a/d", "a/d/1", "a/d/2", "ab", "m/1", "m/d/1",
  "z",
]

const watched_paths: List<Text> = ["", "a", "a/3", "a/d", "m/d/1", "z"]

fn Season.turns(self, duty: Duty, loss: Percent = 0) -> List<(Size, Turn)> {
  var found = List<(Size, Turn)>(), noise = random.new(duty.start)
  _ = @air.watch(duty, loss, edit noise, (slot, turn) => found.push((slot, turn)))
  found
}

// Adds, changes or removes a few files.
fn revise(edit sources: List<Source>, count: Size, edit dice: Rng) {
  for _ in 0..count {
    path = paths[dice.below(paths.size)]
    sources.retain(kept => not samples.clashes(kept.path, [path]))
    if dice.below(4) > 0 {
      sources.push(source(path, Urgency.all[dice.below(4)], 90 * dice.below(4), u8(dice.below(2))))
    }
  }
}

fn random_season(seed: u32, gap: Size, changes: Size) -> Season {
  var dice = random.new(seed), sources = List<Source>()
  block_size: BlockSize = 64 + 40 * dice.below(3)
  revise(edit sources, dice.below(20), edit dice)
  volumes = List.filled_by(3, _ => {
    revise(edit sources, 1 + dice.below(3), edit dice)
    Volume(sources, block_size)
  })

  Season(volumes, gap, changes)
}

// Expects each line before slot `end` to be true and to be news. Returns the files that are held.
fn Season.held_before(self, end: Size, turns: [(Size, Turn)], watched: Str) -> Map<Text, List<u8>> {
  var held = Map<Text, List<u8>>()
  for (slot, turn) in turns {
    if slot >= end { break }
    lines =
      turn.updates.filter(update => update.what is :new(_) | :changed(_) | :withdrawn | :oversize)
    expect lines.map(line => line.path).is_sorted()
    for line in lines {
      expect is_watched(line.path, watched) and held.has(line.path) == (line.what is not :new(_))
      if line.what is :new(contents) | :changed(contents) {
        expect truth(@on_air(slot), line.path) == :delivered(contents)
        expect held.put(line.path, contents) != contents
      } else {
        expect (truth(@on_air(slot), line.path) is :no_such_file) == (line.what is :withdrawn)
        held.swap_remove(line.path)
      }
    }
  }

  held
}

// Expects no part of a file that's too large to be kept, and no other file to be called oversize.
fn Season.check_sizes(self, turns: [(Size, Turn)], max_size: MaxSize?) {
  for (slot, turn) in turns {
    for update in turn.updates {
      if update.what is not :oversize { continue }
      expect truth(@on_air(slot), update.path) is :delivered(latest) and not fits(latest, max_size)
    }

    some(:part(file, _)) = @on_air(slot).cargo_at(slot) else continue
    expect turn.updates.is_empty() or fits(@on_air(slot).files[file].source.contents, max_size)
  }
}

// Expects true lines, and on a clear channel each file in time, and then a watcher that sleeps.
fn Season.check_watch(
  self,
  watched: Str,
  start: Size,
  interval: Interval,
  loss: Percent,
  max_size: MaxSize? = none,
) {
  settled = max(start, @air.last_switch())
  slots = settled - start + interval + 10 * @air.longest_cycle()
  turns = @turns(Duty { path: watched, start, interval, slots, max_size }, loss)
  held = @held_before(start + slots, turns, watched)
  @check_sizes(turns, max_size)

  // One change of edition is one miss at most.
  wakings = turns.count(((_, turn)) => turn.is_last_miss)
  expect 3 * wakings <= @air.edition_at(settled) - @air.edition_at(start)
  if loss > 0 { return }

  last = @on_air(settled)
  for cost in report.costs(last) {
    file = last.files[cost.file].source
    if not is_watched(file.path, watched) { continue }
    deadline = settled + interval + cost.worst_wait
    expect @held_before(deadline, turns, watched).get(file.path)
      == if fits(file.contents, max_size) { file.contents } else { none }
  }

  expect held.all((path, contents) => truth(last, path) == :delivered(contents))
  expect turns.count(((_, turn)) => turn.has_caught_up) == wakings
}

test "through any run of editions, each line is true, and each file is held in time" (
  seed: u32,
  gap: Gap,
  changes: Changes,
  start: u8,
  interval: Interval,
) {
  season = random_season(seed, gap, changes)
  for path in watched_paths {
    for loss in [0, 30] { season.check_watch(path, start, interval, loss) }
  }
}

test "as files grow and shrink past a size limit, each line is true, and those that fit are in time" (
  seed: u32,
  gap: Gap,
  changes: Changes,
  start: u8,
  interval: Interval,
) {
  season = random_season(seed, gap, changes)
  max_size = [0, 90, 179, 180][seed % 4]
  for path in watched_paths {
    for loss in [0, 30] { season.check_watch(path, start, interval, loss, max_size) }
  }
}

test "a change isn't counted again when a page that it put in another's place leads nowhere" {
  for path in watched_paths { random_season(5, 51, 2).check_watch(path, 22, 1, 0) }
}

test "until it has its answer, a watcher of one file listens and misses just as fetch does" (
  seed: u32,
  gap: Gap,
  is_noisy: Bool,
) {
  season = random_season(seed, gap, 20)
  loss = if is_noisy { 30 } else { 0 }
  for path in ["a.txt", "a/1", "a/4", "a/d/2", "m/d/1", "z"] {
    for start in 0..40 by 7 {
      var steps = List<(Size, Bool)>(), noise = random.new(start)
      reception = season.air.fetch(path, start, Conditions { loss }, edit noise, (slot, step) => {
        steps.push((slot, step.is_last_miss))
      })

      duty = Duty { path, start, interval: reception.wait, slots: reception.wait }
      turns = season.turns(duty, loss)
      expect turns.map(((slot, turn)) => (slot, turn.is_last_miss)) == steps
      expect season.held_before(start + reception.wait, turns, path).has(path)
        == (reception.outcome is :delivered(_))
    }
  }
}

// A model of what a watcher has learned since it began to stay awake.
type Overheard {
  folders: Set<Text>,
  listed: Map<Text, (List<u8>, Set<Size>)> = Map(),  // each file's contents, and its parts since
}

// Returns the path that this slot has completed, if any.
fn Overheard.hear(edit self, on_air: Volume, slot: Size) -> Text? {
  match try on_air.cargo_at(slot) {
    :page(number) => if @folders.has(on_air.pages[number].folder) {
      for entry in on_air.pages[number].entries {
        if entry.child is :folder(inner) { @folders.add(on_air.pages[inner].folder) }
        :file(owner) = entry.child else continue
        file = on_air.files[owner].source
        if @listed.get(file.path).map(known => known.0 == file.contents) != true {
          @listed[file.path] = (file.contents, Set())
        }
      }
    }
    :part(owner, number) => {
      file = on_air.files[owner]
      edit known = try @listed.get(file.source.path)
      if known.0 != file.source.contents { return none }
      known.1.add(number)
      if known.1.size == file.blocks { return file.source.path }
    }
  }

  none
}

test "a watcher that's staying awake never sleeps, and wastes no chance" (
  seed: u32,
  gap: Gap,
  interval: Interval,
  is_noisy: Bool,
) {
  season = random_season(seed, gap, 20)
  for (path, folder) in [("", ""), ("a", "a/")] {
    turns = season.turns(Duty { path, interval, slots: 25 * gap }, if is_noisy { 30 } else { 0 })
    var model: Overheard? = none
    for (slot, turn) in turns {
      if not turn.is_lost
          and edit model is some(awake)
          and awake.hear(season.on_air(slot), slot) is some(whole) {
        contents = season.held_before(slot + 1, turns, path)[whole]
        expect truth(season.on_air(slot), whole) == :delivered(contents)
      }

      // A file that's rightly forgotten has to be heard afresh.
      for update in turn.updates {
        is_gone = truth(season.on_air(slot), update.path) is :no_such_file
        if is_gone and edit model is some(awake) { awake.listed.swap_remove(update.path) }
      }

      if turn.is_last_miss { model = Overheard { folders: Set.of([copy folder]) } }
      if turn.has_caught_up { model = none }
      expect model is none or turn.sleep == 0
    }
  }
}

// Five towns' advisories, which a bulletin of another size moves.
fn towns(bulletin_size: Size, others: [Source] = []) -> Volume {
  advisories = List.filled_by(5, at => source("towns/{at}", :normal, 90))
  Volume(advisories + [source("news", :critical, bulletin_size)] + others, 64)
}

test "being up to date clears the count, so only editions in quick succession keep a watcher awake" {
  for (gap, stays_awake) in [(701, false), (23, true)] {
    season = Season([towns(40), towns(140)], gap, 12)
    turns = season.turns(Duty { path: "towns", interval: 10, slots: 13 * gap })
    expect turns.any(((_, turn)) => turn.is_last_miss) == stays_awake
  }
}

test "one check and its misses bring every file, and the watcher sleeps only once it has them" {
  var wakings = 0
  for gap in 5..=60 {
    season = Season([towns(40), towns(140)], gap, 30)
    turns = season.turns(Duty { path: "towns", interval: 5000, slots: 5000 })
    for at, (slot, turn) in turns {
      if not turn.has_caught_up { continue }
      wakings += 1
      expect at == turns.size - 1 and season.held_before(slot + 1, turns, "towns").size == 5
    }
  }

  expect wakings > 40
}

test "editions that leave the watched files and their pages in their slots cost nothing" {
  editions = List.filled_by(3, at => towns(40, [source("n{at}", :critical, 1)]))
  duty = Duty { path: "towns", interval: 70, slots: 900 }
  loss = each(0, 30)
  expect Season(editions, each(1, 7, 30), 30).turns(duty, loss)
    == Season(editions, 1, 0).turns(duty, loss)
}

test "a folder with the same mark and the same file name doesn't hold up a watcher" {
  editions = samples.twin_editions(300, other_salt: 1)
  (path, interval) = (each("", twin, "{other_twin}/f"), each(9, 400))
  for gap in 1..=60 by 2 { Season(editions, gap, 12).check_watch(path, 0, interval, 0) }
}

test "a large file in a folder with the same mark doesn't keep out its namesake that fits" {
  editions = samples.twin_editions(301)
  (path, interval) = (each("", twin), each(9, 400))
  for gap in 1..=60 by 2 {
    Season(editions, gap, 12).check_watch(path, 0, interval, 0, 300)
  }
}

test "nor does it make a namesake that's held seem oversize, by taking its page's slot" {
  wanted = source("{twin}/f", :normal, 1)
  editions = [Volume([wanted], 256), Volume([wanted, source("{other_twin}/f", :normal, 2)], 256)]
  for gap in 1..=30 { Season(editions, gap, 1).check_watch(twin, 0, 15, 0, 1) }
}

// Records a cycle as if its index's digest were 0. If it's from before pages had a folder's mark,
// they all have `old_edition`.
fn with_zero_digest(built: Volume, old_edition: u32?) -> Cycle {
  recorded = cycle.record(built)
  var bytes = copy recorded.bytes[..cycle.header_size]
  for slot in 0..recorded.slots {
    var sent = samples.decoded(recorded.block_at(slot))
    if sent.kind is :root | :page {
      sent.edition = old_edition else edition.mark_of(sent.edition)
    }

    bytes.extend(sent.encode(built.block_size))
  }

  cycle.parse(bytes) else panic("it has the same header and size")
}

// At this block size, each folder has just one page.
test "editions whose indexes share a digest don't mislead a watcher or a receiver, awake or asleep" (
  seed: u32,
  gap: Gap,
  interval: Interval,
  has_old_cycle: Bool,
) {
  volumes = random_season(seed, 1, 0).volumes
    .map(built => Volume(built.files.map(file => file.source), 320))
  cycles = List.filled_by(
    3,
    at => with_zero_digest(volumes[at], if has_old_cycle and at == 0 { 7 } else { none }),
  )
  for pace in [gap, 1 + gap % 4] {
    season = Season { volumes, air: taking_turns(cycles, pace, 20) }
    for loss in [0, 30] {
      for path in watched_paths { season.check_watch(path, 0, interval, loss) }
      for path in paths {
        for start in 0..3 * pace by 1 + pace / 8 {
          reception = samples.fetch(season.air, path, start, Conditions { loss })
          expect reception.outcome == truth(season.on_air(start + reception.wait - 1), path)
        }
      }
    }
  }
}
