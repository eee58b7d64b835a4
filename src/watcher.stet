// A receiver that keeps watch on a folder. Like one that wants a single file, it knows only the
// block size and the bytes that it hears, and after each block it says how long to sleep.
import ./beat { Positive }
import ./block { Block, BlockSize, Edition }
import ./checks { Checks }
import ./edition
import ./lead { Lead, Reading }
import ./listener { Slot }
import ./page { Entry }
import ./page_id { id_of }
import ./shelf { MaxSize, Shelf, Update }
import ./span { Span }
import ./spelling { Folder, PlainPath }
import ./standing { Standing }
import ./survey { Survey }

// What a watcher made of one slot.
pub data Turn {
  is_lost: Bool = false,
  has_read_page: Bool = false,
  has_timed_root: Bool = false,  // it learned when the root page comes
  updates: List<Update> = [],
  sleep: Int = 0,               // how many slots pass before it listens again
  is_last_miss: Bool = false,   // it stays awake from here on
  has_caught_up: Bool = false,  // it was staying awake, and is now up to date
}

// Whether any file that it announces is of this edition, and within this limit.
spec fn Turn.brings_only(self, marked: Edition, max_size: MaxSize?) -> Bool {
  every update in @updates {
    if update.what is :new(contents) | :changed(contents) {
      marked == edition.of_file(update.path, contents)
        and if max_size is some(limit) { contents.size <= limit }
    }
  }
}

pub type Watcher {
  watched: Span,
  start: Slot,
  interval: Positive,  // from one check to the next
  checks: Checks = Checks(),
  shelf: Shelf,
  folders: Map<u32, Set<Folder>> = Map(),  // those that it has heard of, by their marks
  standing: Standing = Standing(),
  survey: Survey? = none,  // there's one just while it's staying awake
}

pub fn Watcher.new(
  path: PlainPath,
  start: Slot,
  interval: Positive,
  block_size: BlockSize,
  max_size: MaxSize? = none,
) -> Watcher {
  var radio = Watcher {
    watched: span.of_tree(path),
    start,
    interval,
    shelf: Shelf(block_size, max_size),
  }

  radio.note_folder(spelling.parent_of(path))
  radio.note_folder(spelling.as_folder(path))
  radio
}

fn Watcher.is_awake(self) -> Bool { @survey is not none }

// It has to be given the slot that it starts in, and then each one that it asks for.
pub fn Watcher.hear(edit self, now: Slot, bytes: [u8]) -> Turn {
  // Whatever is on the air, a file that it announces has the edition of the block in this slot.
  claim every update in result.updates {
    if update.what is :new(contents) | :changed(contents) {
      block.decode(bytes) is some(heard) and heard.edition == edition.of_file(update.path, contents)
    }
  }

  // It never announces one that's over its limit.
  claim @shelf.max_size == old @shelf.max_size
  claim every update in result.updates {
    if update.what is :new(contents) | :changed(contents) and @shelf.max_size is some(limit) {
      contents.size <= limit
    }
  }

  // It never sleeps through the start of a check, or at all from its last miss until it's up to
  // date.
  claim @start == old @start and @interval == old @interval
  claim (now - @start).floor_mod(@interval) + result.sleep < @interval
  claim if ((old self).is_awake() and not result.has_caught_up) or result.is_last_miss {
    @is_awake() and result.sleep == 0
  }

  since_check = (now - @start).floor_mod(@interval)
  if since_check == 0 { @checks.tune_in() }

  var turn = Turn {}
  if block.decode(bytes) is some(heard) and entries_of(heard, now) is some(entries) {
    if @is_awake() {
      @overhear(now, heard, entries, edit turn)
    } else {
      @follow_plans(now, heard, entries, edit turn)
    }

    if @checks.is_tuning_in { @tune_in(now, heard, entries, edit turn) }
    @catch_up(edit turn)
    if @standing.misses == listener.max_misses { @stay_awake(heard, entries, edit turn) }
  } else {
    turn.is_lost = true
    @checks.carry_on(now)
    @shelf.carry_on(now)
  }

  if @is_awake() { return turn }
  turn.sleep = @interval - since_check - 1
  if checks.earlier(@checks.next_slot(now), @shelf.next_slot()) is some(slot) {
    turn.sleep = min(turn.sleep, slot - now - 1)
  }

  turn
}

// Returns none for a malformed page, which is as good as lost.
fn entries_of(heard: Block, now: Slot) -> List<Entry>? {
  if heard.kind is :part | :idle { return List<Entry>() }
  page.decode(heard.payload, now) catch _ { return none }
}

// Uses the block for whatever woke for it, as a watcher does while it sleeps between blocks.
fn Watcher.follow_plans(edit self, now: Slot, heard: Block, entries: [Entry], edit turn: Turn) {
  claim if (old turn).brings_only(heard.edition, @shelf.max_size) {
    turn.brings_only(heard.edition, @shelf.max_size)
  }

  gainers = @shelf.awaiting(heard, now)
  for path in gainers { @keep_part(now, path, heard, edit turn) }

  var failed = @shelf.set_aside(now)
  failed.append(@visit_pages(now, heard, entries, edit turn))
  if failed.any(planned_at => @standing.is_new_miss(planned_at)) { @count_miss(now) }
  if not gainers.is_empty() { @standing.clear_misses() }
}

// Uses any block that helps, as a watcher does while it's staying awake. It still keeps its plans,
// for when it sleeps again.
fn Watcher.overhear(edit self, now: Slot, heard: Block, entries: [Entry], edit turn: Turn) {
  claim if (old turn).brings_only(heard.edition, @shelf.max_size) {
    turn.brings_only(heard.edition, @shelf.max_size)
  }

  claim @is_awake() == (old self).is_awake()

  for path in @shelf.lacking(heard) { @keep_part(now, path, heard, edit turn) }
  @shelf.carry_on(now)
  _ = @visit_pages(now, heard, entries, edit turn)
  if heard.kind is :part | :idle { return }

  if @survey_page(heard, entries) is some(reading) {
    @note_page(now, reading, edit turn)
    return
  }

  folders = @folders.get(id_of(heard).mark)?.keys() else return
  for folder in folders {
    reading =
      lead.by_mark(heard, folder).read(heard, entries, @watched) else panic("it has the mark")
    @note_page(now, reading, edit turn)
  }
}

// Returns none if nothing has led the survey to this page.
fn Watcher.survey_page(edit self, heard: Block, entries: [Entry]) -> Reading? {
  edit pages = @survey else panic("it's staying awake")
  reading = try pages.read(heard, entries, @watched)
  if pages.has_read_all_of(reading.page.index) { @standing.note_pages_read() }
  reading
}

fn Watcher.count_miss(edit self, now: Slot) {
  @standing.count_miss(now)
  @checks.discount_all()
  @checks.tune_in()
}

// The survey takes over the checks that are under way.
fn Watcher.stay_awake(edit self, heard: Block, entries: [Entry], edit turn: Turn) {
  @survey = Survey(@checks.leads())
  @checks = Checks()
  @standing.clear_misses()
  if heard.kind is :root { _ = @survey_page(heard, entries) }
  turn.is_last_miss = true
}

// Lets the watcher sleep, if it's now up to date.
fn Watcher.catch_up(edit self, edit turn: Turn) {
  if not @standing.catch_up(turn.updates, @shelf) { return }
  turn.has_caught_up = @is_awake()
  @survey = none
  @checks.discount_all()
}

fn Watcher.keep_part(edit self, now: Slot, path: Str, heard: Block, edit turn: Turn) {
  claim if (old turn).brings_only(heard.edition, @shelf.max_size) {
    turn.brings_only(heard.edition, @shelf.max_size)
  }

  what = @shelf.keep_part(path, heard, now)
  if what is :progress(:spoiled) { @checks.tune_in() }
  turn.updates.push(Update { path, what })
}

fn Watcher.tune_in(edit self, now: Slot, heard: Block, entries: [Entry], edit turn: Turn) {
  claim if (old turn).brings_only(heard.edition, @shelf.max_size) {
    turn.brings_only(heard.edition, @shelf.max_size)
  }

  if heard.kind is not :root {
    @checks.await_root(heard, now)
    turn.has_timed_root = true
    return
  }

  root = lead.to_root(heard, @watched).read(heard, entries, @watched) else panic("it's the root")
  @note_page(now, root, edit turn)
  is_behind = @standing.misses > 0 or @is_awake()
  if @checks.begin(root, counts: is_behind, now: now) { @standing.note_pages_read() }
}

// Reads the block for each check that woke for a page. Returns when the others made their plans.
fn Watcher.visit_pages(
  edit self,
  now: Slot,
  heard: Block,
  entries: [Entry],
  edit turn: Turn,
) -> List<Slot> {
  claim if (old turn).brings_only(heard.edition, @shelf.max_size) {
    turn.brings_only(heard.edition, @shelf.max_size)
  }

  var failed = List<Slot>()
  for visit in @checks.take_visits(now) {
    if heard.kind is :page and visit.lead.read(heard, entries, @watched) is some(reading) {
      @note_page(now, reading, edit turn)
      is_headway = @is_headway(visit.lead, reading)

      // On the way to the path just one name matters, but below it such a page may skip some.
      if not reading.is_sure and (@watched.has(visit.lead.folder) or not is_headway) {
        @checks.discount(visit.checks)
      }

      if @checks.follow(reading, visit.checks, visit.learned_at, now) {
        @standing.note_pages_read()
      }

      if not is_headway { failed.push(visit.learned_at) }
    } else {
      @checks.discount(visit.checks)
      if is_shortcut(visit.lead, heard, entries) {
        @checks.tune_in()
      } else {
        failed.push(visit.learned_at)
      }
    }
  }

  if @checks.take_root(now) is some(learned_at) {
    if heard.kind is :root { @checks.tune_in() } else { failed.push(learned_at) }
  }

  failed
}

// Whether a page of the right folder leads onward, or could well be the one that was wanted.
fn Watcher.is_headway(self, wanted: Lead, reading: Reading) -> Bool {
  if reading.is_sure or not reading.links.is_empty() { return true }
  if reading.files.any(((path, listing)) => @shelf.wants(path, listing)) { return true }
  reading.files.any(((path, _)) => wanted.paths.has(path)) and @shelf.left_out(reading).is_empty()
}

// Whether the top folder has shrunk to just the root page, which came in place of another of its
// own.
fn is_shortcut(wanted: Lead, heard: Block, entries: [Entry]) -> Bool {
  heard.kind is :root
    and wanted.folder.is_empty()
    and entries.all(entry => entry.target is not :range(_))
}

fn Watcher.note_page(edit self, now: Slot, reading: Reading, edit turn: Turn) {
  claim every marked: Edition {
    if (old turn).brings_only(marked, @shelf.max_size) { turn.brings_only(marked, @shelf.max_size) }
  }

  turn.has_read_page = true
  turn.updates.append(@shelf.note_page(reading, now))
  for (next, _) in reading.links { @note_folder(next.folder) }
}

fn Watcher.note_folder(edit self, folder: Folder) {
  @folders.get_or_insert(edition.folder_mark(folder), Set()).add(folder)
}
