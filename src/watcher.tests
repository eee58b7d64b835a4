import random
import ./channel { Channel, Duty, Percent }
import ./cycle
import ./samples { Sketch, volume_of }
import ./volume { Volume }

type Interval = Int where 1 <= it <= 150

const watched_paths: List<Text> = [".", "a", "a/b", "a/d", "a.txt", "m", "m/b/c", "q"]

fn is_watched(path: Str, watched: Str) -> Bool {
  watched == "." or "{path}/".starts_with("{watched}/")
}

// A model of a watcher with one edition on the air. It goes by what the station says that each slot
// carries, and so needs no times.
type Steady {
  watched: Text,
  is_tuning_in: Bool = false,
  pages: Set<Size> = Set(),
  listed: Set<Size> = Set(),
  parts: Set<(Size, Size)> = Set(),
}

fn Steady.wants(self, on_air: Volume, slot: Size) -> Bool {
  @is_tuning_in or match on_air.cargo_at(slot) {
    some(:page(number)) => @pages.has(number)
    some(:part(file, number)) => @parts.has((file, number))
    none => false
  }
}

// Returns the file that this slot completes.
fn Steady.hear(edit self, on_air: Volume, slot: Size, is_lost: Bool) -> Update? {
  root = on_air.pages.size - 1
  if is_lost {
    if on_air.cargo_at(slot) == :page(root) and @pages.swap_remove(root) { @is_tuning_in = true }
    return none
  }

  if replace(edit @is_tuning_in, false) { @pages.add(root) }
  match try on_air.cargo_at(slot) {
    :page(number) => if @pages.swap_remove(number) { @read(on_air, number) }
    :part(file, number) => {
      if @parts.swap_remove((file, number)) and @parts.all(part => part.0 != file) {
        source = on_air.files[file].source
        return Update { path: source.path, what: :new(source.contents) }
      }
    }
  }

  none
}

fn Steady.read(edit self, on_air: Volume, number: Size) {
  listed = on_air.pages[number]
  var children = listed.entries.map(entry => entry.child)
  if @watched != "." and @watched.strip_prefix(listed.folder) is some(rest) {
    (name, below) = rest.cut('/')
    entry = listed.entries.last_where(each => {
      if each.child is :range(_) { each.name <= name } else { each.name == name }
    }) else return

    if entry.child is :file(_) and below is not none { return }
    children = [entry.child]
  }

  for child in children {
    match child {
      :range(next) | :folder(next) => _ = @pages.add(next)
      :file(file) => if @listed.add(file) {
        for part in 0..on_air.files[file].blocks { @parts.add((file, part)) }
      }
    }
  }
}

test "with one edition, a watcher listens in just the slots that it needs, at any loss" (
  sketches: List<Sketch>,
  start: u8,
  interval: Interval,
  loss: Percent,
) {
  built = volume_of(sketches)
  air = Channel(cycle.record(built))
  for path in watched_paths {
    var turns = Map<Size, Turn>(), noise = random.new(start), model = Steady { watched: path }
    duty = Duty { path, start, interval, slots: 500 }
    listening = air.watch(duty, loss, edit noise, (slot, turn) => { turns[slot] = turn })
    expect listening == turns.size and turns.all((slot, _) => slot < duty.start + 500)
    for slot in duty.start..duty.start + 500 {
      if (slot - start) % interval == 0 { model.is_tuning_in = true }
      expect turns.has(slot) == model.wants(built, slot)
      turn = turns.get(slot) else continue
      lines = turn.updates.filter(update => update.what is not :progress(_))
      expect lines.size <= 1 and lines.first() == model.hear(built, slot, turn.is_lost)
    }
  }
}
