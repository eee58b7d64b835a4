// A receiver that keeps watch on a folder. Like one that wants a single file, it knows only the
// block size and the bytes that it hears, and after each block it says how long to sleep.
import ./beat { Positive }
import ./block { BlockSize }
import ./checks { Checks, Verdict, Visit }
import ./edition
import ./hearing { Hearing, Turn, hearing_of }
import ./lead { Lead, Reading }
import ./listener { Slot }
import ./page_id { id_of }
import ./shelf { MaxSize, Shelf, Update }
import ./span { Span }
import ./spelling { Folder, PlainPath }
import ./standing { Standing }
import ./survey { Survey }

pub type Watcher {
  watched: Span,
  start: Slot,
  interval: Positive,  // from one check to the next
  checks: Checks = Checks(),
  shelf: Shelf,
  folders: Map<u32, Set<Folder>> = Map(),  // those that it has heard of, by their marks
  standing: Standing = Standing(),
  survey: Survey? = none,  // there's one just while it's staying awake
}

pub fn Watcher.new(
  path: PlainPath,
  start: Slot,
  interval: Positive,
  block_size: BlockSize,
  max_size: MaxSize? = none,
) -> Watcher {
  var radio = Watcher {
    watched: span.of_tree(path),
    start,
    interval,
    shelf: Shelf(block_size, max_size),
  }

  radio.note_folder(spelling.parent_of(path))
  radio.note_folder(spelling.as_folder(path))
  radio
}

fn Watcher.is_awake(self) -> Bool { @survey is not none }

// It has to be given the slot that it starts in, and then each one that it asks for.
pub fn Watcher.hear(edit self, now: Slot, bytes: [u8]) -> Turn {
  // Whatever is on the air, a file that it announces has the edition of the block in this slot.
  claim every update in result.updates {
    if update.what is :new(contents) | :changed(contents) {
      block.decode(bytes) is some(heard) and heard.edition == edition.of_file(update.path, contents)
    }
  }

  // It never announces one that's over its limit.
  claim @shelf.max_size == old @shelf.max_size
  claim every update in result.updates {
    if update.what is :new(contents) | :changed(contents) and @shelf.max_size is some(limit) {
      contents.size <= limit
    }
  }

  // It never sleeps through the start of a check, or at all from its last miss until it's up to
  // date.
  claim @start == old @start and @interval == old @interval
  claim (now - @start).floor_mod(@interval) + result.sleep < @interval
  claim if ((old self).is_awake() and not result.has_caught_up) or result.is_last_miss {
    @is_awake() and result.sleep == 0
  }

  since_check = (now - @start).floor_mod(@interval)
  if since_check == 0 { @checks.tune_in() }

  var turn = match take hearing_of(now, bytes) {
    some(hearing) => @use_block(hearing)
    none => @carry_on(now)
  }

  if @is_awake() { return turn }
  turn.sleep = @interval - since_check - 1
  if checks.earlier(@checks.next_slot(now), @shelf.next_slot()) is some(slot) {
    turn.sleep = min(turn.sleep, slot - now - 1)
  }

  turn
}

fn Watcher.carry_on(edit self, now: Slot) -> Turn {
  @checks.carry_on(now)
  @shelf.carry_on(now)
  Turn { is_lost: true }
}

fn Watcher.use_block(edit self, take hearing: Hearing) -> Turn {
  if @is_awake() { @overhear(edit hearing) } else { @follow_plans(edit hearing) }
  if @checks.is_tuning_in { @tune_in(edit hearing) }
  @catch_up(edit hearing)
  if @standing.misses == listener.max_misses { @stay_awake(edit hearing) }
  hearing.turn
}

// Uses the block for whatever woke for it, as a watcher does while it sleeps between blocks.
fn Watcher.follow_plans(edit self, edit hearing: Hearing) {
  claim if (old hearing).is_sound(@shelf.max_size) { hearing.is_sound(@shelf.max_size) }

  gainers = @shelf.awaiting(hearing.block, hearing.now)
  for path in gainers { @keep_part(path, edit hearing) }

  var missed = @shelf.set_aside(hearing.now)
  missed.append(@visit_pages(edit hearing))
  if missed.any(planned_at => @standing.is_new_miss(planned_at)) { @count_miss(hearing.now) }
  if not gainers.is_empty() { @standing.clear_misses() }
}

fn Watcher.count_miss(edit self, now: Slot) {
  @standing.count_miss(now)
  @checks.discount_all()
  @checks.tune_in()
}

// Lets the watcher sleep, if it's now up to date.
fn Watcher.catch_up(edit self, edit hearing: Hearing) {
  if not @standing.catch_up(hearing.turn.updates, @shelf) { return }
  hearing.turn.has_caught_up = @is_awake()
  @survey = none
  @checks.discount_all()
}

// ## Staying awake

// The survey takes over the checks that are under way.
fn Watcher.stay_awake(edit self, edit hearing: Hearing) {
  @survey = Survey(@checks.leads())
  @checks = Checks()
  @standing.clear_misses()
  if hearing.block.kind is :root { _ = @survey_page(hearing) }
  hearing.turn.is_last_miss = true
}

// Uses any block that helps, as a watcher does while it's staying awake. It still keeps its plans,
// for when it sleeps again.
fn Watcher.overhear(edit self, edit hearing: Hearing) {
  claim if (old hearing).is_sound(@shelf.max_size) { hearing.is_sound(@shelf.max_size) }
  claim @is_awake() == (old self).is_awake()

  for path in @shelf.lacking(hearing.block) { @keep_part(path, edit hearing) }
  @shelf.carry_on(hearing.now)
  _ = @visit_pages(edit hearing)
  if hearing.block.kind is :part | :idle { return }

  if @survey_page(hearing) is some(reading) {
    @note_page(reading, edit hearing)
    return
  }

  folders = @folders.get(id_of(hearing.block).mark)?.keys() else return
  for folder in folders {
    reading =
      hearing.read_for(lead.by_mark(hearing.block, folder), @watched) else panic("it has the mark")
    @note_page(reading, edit hearing)
  }
}

// Returns none if nothing has led the survey to this page.
fn Watcher.survey_page(edit self, hearing: Hearing) -> Reading? {
  edit pages = @survey else panic("it's staying awake")
  reading = try pages.read(hearing.block, hearing.entries, @watched)
  if pages.has_read_all_of(reading.page.index) { @standing.note_pages_read() }
  reading
}

// ## Checks

// Starts a check if this is the root page, and otherwise plans for the next one.
fn Watcher.tune_in(edit self, edit hearing: Hearing) {
  claim if (old hearing).is_sound(@shelf.max_size) { hearing.is_sound(@shelf.max_size) }

  if hearing.block.kind is not :root {
    @checks.await_root(hearing.block, hearing.now)
    hearing.turn.has_timed_root = true
    return
  }

  root =
    hearing.read_for(lead.to_root(hearing.block, @watched), @watched) else panic("it's the root")
  @note_page(root, edit hearing)
  is_behind = @standing.misses > 0 or @is_awake()
  has_ended = @checks.begin(root, counts: is_behind, now: hearing.now)
  if has_ended { @standing.note_pages_read() }
}

// Gives the block to each check that woke for a page. Returns when those that missed were planned.
fn Watcher.visit_pages(edit self, edit hearing: Hearing) -> List<Slot> {
  claim if (old hearing).is_sound(@shelf.max_size) { hearing.is_sound(@shelf.max_size) }

  var missed = List<Slot>()
  for visit in @checks.take_visits(hearing.now) {
    if @visit_page(visit, edit hearing) is :miss { missed.push(visit.learned_at) }
  }

  if @checks.meet_root(hearing.block, hearing.now) is some(learned_at) { missed.push(learned_at) }
  missed
}

fn Watcher.visit_page(edit self, visit: Visit, edit hearing: Hearing) -> Verdict {
  claim if (old hearing).is_sound(@shelf.max_size) { hearing.is_sound(@shelf.max_size) }

  found = if hearing.block.kind is :page { hearing.read_for(visit.lead, @watched) } else { none }
  reading = found else {
    verdict: Verdict = if is_shortcut(visit.lead, hearing) { :shortcut } else { :miss }
    @checks.note_verdict(visit, verdict)
    return verdict
  }

  @note_page(reading, edit hearing)
  verdict = @judge(visit.lead, reading)
  @checks.note_verdict(visit, verdict)
  has_ended = @checks.follow(reading, visit.checks, visit.learned_at, hearing.now)
  if has_ended { @standing.note_pages_read() }
  verdict
}

// Judges a page of the right folder, which the shelf has already seen.
fn Watcher.judge(self, wanted: Lead, reading: Reading) -> Verdict {
  if reading.is_sure { return :enough }
  if not @is_headway(wanted, reading) { return :miss }

  // On the way to the path just one name matters, but below it such a page may skip some.
  if @watched.has(wanted.folder) { :partial } else { :enough }
}

// Whether a page that isn't sure leads onward, or could well be the one that was wanted.
fn Watcher.is_headway(self, wanted: Lead, reading: Reading) -> Bool {
  if not reading.links.is_empty() { return true }
  if reading.files.any(((path, listing)) => @shelf.wants(path, listing)) { return true }
  reading.files.any(((path, _)) => wanted.paths.has(path)) and @shelf.left_out(reading).is_empty()
}

// Whether the top folder has shrunk to just the root page, which came in place of another of its
// own.
fn is_shortcut(wanted: Lead, hearing: Hearing) -> Bool {
  hearing.block.kind is :root
    and wanted.folder.is_empty()
    and hearing.entries.all(entry => entry.target is not :range(_))
}

// ## Keeping what's heard

fn Watcher.keep_part(edit self, path: Str, edit hearing: Hearing) {
  claim if (old hearing).is_sound(@shelf.max_size) { hearing.is_sound(@shelf.max_size) }

  what = @shelf.keep_part(path, hearing.block, hearing.now)
  if what is :progress(:spoiled) { @checks.tune_in() }
  hearing.turn.updates.push(Update { path, what })
}

fn Watcher.note_page(edit self, reading: Reading, edit hearing: Hearing) {
  claim if (old hearing).is_sound(@shelf.max_size) { hearing.is_sound(@shelf.max_size) }

  hearing.turn.has_read_page = true
  hearing.turn.updates.append(@shelf.note_page(reading, hearing.now))
  for (next, _) in reading.links { @note_folder(next.folder) }
}

fn Watcher.note_folder(edit self, folder: Folder) {
  @folders.get_or_insert(edition.folder_mark(folder), Set()).add(folder)
}
