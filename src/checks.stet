// The pages that a watcher's checks are waiting for. Checks that wait for the same airing of a page
// go on together, so the work doesn't grow with how many overlap.
import sorted { SortedMap }
import ./beat { Beat }
import ./block { Block }
import ./lead { Lead, Reading }
import ./listener { Slot }
import ./page_id { PageId }

// A check goes by the slot of its root page.
pub data Visit { lead: Lead, beat: Beat, learned_at: Slot, checks: Set<Slot> }

// What a block was worth to a visit.
pub type Verdict =
  | enough    // it's the page that was wanted, or does as well
  | partial   // it helps, but may leave out watched files
  | shortcut  // it's the root, and now has all of the top folder
  | miss

pub type Checks {
  pub readonly is_tuning_in: Bool = false,
  roots: SortedMap<Int, Slot> = SortedMap(),  // when a root page comes, and when that was learned
  visits: SortedMap<(Int, PageId), Visit> = SortedMap(),

  // The checks that count toward being up to date, and how many pages each is waiting for.
  unread: Map<Slot, Size> = Map(),
}

pub fn Checks.new() -> Checks { Checks {} }

pub fn Checks.tune_in(edit self) { @is_tuning_in = true }

pub fn Checks.await_root(edit self, heard: Block, now: Slot) {
  @is_tuning_in = false
  _ = @roots.put(now + heard.to_root, now)
}

// Starts a check, and returns what `follow` does.
pub fn Checks.begin(edit self, root: Reading, counts: Bool, now: Slot) -> Bool {
  @is_tuning_in = false
  if counts { @unread[now] = 0 }
  @follow(root, Set.of([now]), planned_at: now, now: now)
}

// Plans for a page's links. Returns whether a check that counts has now read all of its pages.
pub fn Checks.follow(
  edit self,
  reading: Reading,
  readers: Set<Slot>,
  planned_at: Slot,
  now: Slot,
) -> Bool {
  for (next, timing) in reading.links {
    // If a check has gone astray, the change that did that may yet make it miss.
    learned_at = if next.trust is :traced { now } else { planned_at }
    @plan(Visit { lead: next, beat: timing, learned_at, checks: copy readers }, now)
  }

  has_ended = readers.any(check => @unread.get(check) == 0)
  if has_ended { @discount_all() }
  has_ended
}

// Checks that didn't get enough may go on, but no longer count toward being up to date.
pub fn Checks.note_verdict(edit self, visit: Visit, verdict: Verdict) {
  if verdict is :enough { return }
  for check in visit.checks { @unread.swap_remove(check) }
  if verdict is :shortcut { @tune_in() }
}

pub fn Checks.discount_all(edit self) { @unread.clear() }

pub fn Checks.leads(self) -> List<Lead> { @visits.iter().map((_, visit) => visit.lead) }

// If the root page is due, stops waiting for it. If it didn't come, returns when its time was
// learned.
pub fn Checks.meet_root(edit self, heard: Block, now: Slot) -> Slot? {
  learned_at = try @roots.remove(now)
  if heard.kind is not :root { return learned_at }
  @tune_in()
  none
}

// Stops waiting for the other pages that are due, and returns them.
pub fn Checks.take_visits(edit self, now: Slot) -> List<Visit> {
  var due = List<Visit>()
  while @visits.first() is some(first) and first.key.0 == now {
    visit = (@visits.pop_first() else panic("there's a first")).value
    for check in visit.checks {
      if edit @unread.get(check) is some(count) { count -= 1 }
    }

    due.push(visit)
  }

  due
}

// A lost block says nothing about the schedule, so each check keeps to the times that it has.
pub fn Checks.carry_on(edit self, now: Slot) {
  if @roots.remove(now) is not none { @tune_in() }
  for visit in @take_visits(now) { @plan(visit, now) }
}

pub fn Checks.next_slot(self, now: Slot) -> Int? {
  if @is_tuning_in { return now + 1 }
  earlier(@roots.first()?.key, @visits.first().map(first => first.key.0))
}

pub fn earlier(one: Int?, other: Int?) -> Int? {
  if one is some(first) and other is some(second) { min(first, second) } else { one else other }
}

fn Checks.plan(edit self, visit: Visit, now: Slot) {
  fresh = Visit { lead: visit.lead, beat: visit.beat, learned_at: visit.learned_at, checks: Set() }
  edit planned = @visits.get_or_insert((visit.beat.next(now + 1), visit.lead.page), fresh)
  if visit.learned_at > planned.learned_at {
    (planned.beat, planned.learned_at) = (visit.beat, visit.learned_at)
  }

  if Int(visit.lead.trust) < Int(planned.lead.trust) { planned.lead = visit.lead }
  for check in visit.checks {
    if @unread.has(check) and planned.checks.add(check) { @unread[check] += 1 }
  }
}
