// A receiver that keeps watch on a folder. Like one that wants a single file, it knows only the
// block size and the bytes that it hears, and after each block it says how long to sleep.
import ./beat { Positive }
import ./block { Block, BlockSize }
import ./checks { Checks }
import ./lead { Lead, Reading }
import ./page { Entry }
import ./receiver { Slot }
import ./shelf { Shelf, Update }
import ./span { Span }

// What a watcher made of one slot.
pub data Turn {
  is_lost: Bool = false,
  has_read_page: Bool = false,
  has_timed_root: Bool = false,  // it learned when the root page comes
  updates: List<Update> = [],
  sleep: Int = 0,  // how many slots pass before it listens again
}

pub type Watcher {
  watched: Span,
  start: Slot,
  interval: Positive,  // from one check to the next
  checks: Checks = Checks(),
  shelf: Shelf,
  last_miss: Slot = 0,
}

pub fn Watcher.new(path: Str, start: Slot, interval: Positive, block_size: BlockSize) -> Watcher {
  trimmed = path.trim_chars("/")
  tree = if trimmed == "." { "" } else { trimmed }
  Watcher { watched: span.of_tree(tree), start, interval, shelf: Shelf(block_size) }
}

// It has to be given the slot that it starts in, and then each one that it asks for.
pub fn Watcher.hear(edit self, now: Slot, bytes: [u8]) -> Turn {
  since_check = (now - @start).floor_mod(@interval)
  if since_check == 0 { @checks.tune_in() }

  var turn = Turn {}
  if block.decode(bytes) is some(heard) and entries_of(heard, now) is some(entries) {
    @use_block(now, heard, entries, edit turn)
  } else {
    turn.is_lost = true
    @checks.carry_on(now)
    @shelf.carry_on(now)
  }

  turn.sleep = @interval - since_check - 1
  if checks.earlier(@checks.next_slot(now), @shelf.unfinished.next_slot()) is some(slot) {
    turn.sleep = min(turn.sleep, slot - now - 1)
  }

  turn
}

// Returns none for a malformed page, which is as good as lost.
fn entries_of(heard: Block, now: Slot) -> List<Entry>? {
  if heard.kind is :part | :idle { return List<Entry>() }
  page.decode(heard.payload, now) catch _ { return none }
}

fn Watcher.use_block(edit self, now: Slot, heard: Block, entries: [Entry], edit turn: Turn) {
  for path in @shelf.unfinished.awaiting(heard, now) {
    what = @shelf.keep_part(path, heard, now)
    if what is :progress(:spoiled) { @checks.tune_in() }
    turn.updates.push(Update { path, what })
  }

  // For each plan that has just failed, this has the slot that it was made in.
  var failed = @shelf.set_aside(now)
  failed.append(@visit_pages(now, heard, entries, edit turn))
  if @checks.take_root(now) is some(learned_at) {
    if heard.kind is :root { @checks.tune_in() } else { failed.push(learned_at) }
  }

  // A plan from before the last miss may have been spoiled by the same change of edition, and the
  // check that followed that miss makes up for it.
  if failed.any(learned_at => learned_at >= @last_miss) { @count_miss(now) }
  if @checks.is_tuning_in { @tune_in(now, heard, entries, edit turn) }
}

fn Watcher.count_miss(edit self, now: Slot) {
  @last_miss = now
  @checks.tune_in()
}

fn Watcher.tune_in(edit self, now: Slot, heard: Block, entries: [Entry], edit turn: Turn) {
  if heard.kind is not :root {
    @checks.await_root(heard, now)
    turn.has_timed_root = true
    return
  }

  root = lead.to_root(heard, @watched).read(heard, entries, @watched) else panic("it's the root")
  @note_page(now, root, edit turn)
  @checks.begin(root, now)
}

// Reads the block for each check that woke for a page. Returns when the others made their plans.
fn Watcher.visit_pages(
  edit self,
  now: Slot,
  heard: Block,
  entries: [Entry],
  edit turn: Turn,
) -> List<Slot> {
  var failed = List<Slot>()
  for visit in @checks.take_visits(now) {
    if heard.kind is :page and visit.lead.read(heard, entries, @watched) is some(reading) {
      @note_page(now, reading, edit turn)
      @checks.follow(reading, now)
      if not @is_headway(visit.lead, reading) { failed.push(visit.learned_at) }
    } else if is_shortcut(visit.lead, heard, entries) {
      @checks.tune_in()
    } else {
      failed.push(visit.learned_at)
    }
  }

  failed
}

// Whether a page of the right folder leads onward, or could well be the one that was wanted.
fn Watcher.is_headway(self, wanted: Lead, reading: Reading) -> Bool {
  if reading.is_sure or not reading.links.is_empty() { return true }
  if reading.files.any(((path, listing)) => @shelf.lacks(path, listing)) { return true }
  reading.files.any(((path, _)) => wanted.paths.has(path)) and @shelf.left_out(reading).is_empty()
}

// Whether the top folder has shrunk to just the root page, which came in place of another of its
// own.
fn is_shortcut(wanted: Lead, heard: Block, entries: [Entry]) -> Bool {
  heard.kind is :root
    and wanted.folder.is_empty()
    and entries.all(entry => entry.target is not :range(_))
}

fn Watcher.note_page(edit self, now: Slot, reading: Reading, edit turn: Turn) {
  turn.has_read_page = true
  turn.updates.append(@shelf.note_page(reading, now))
}
