// The pages that a watcher's checks are waiting for. Checks that wait for the same airing of a page
// go on together, so the work doesn't grow with how many overlap.
import sorted { SortedMap }
import ./beat { Beat }
import ./block { Block }
import ./lead { Lead, PageId, Reading }
import ./receiver { Slot }

pub data Visit { lead: Lead, beat: Beat, learned_at: Slot }

pub type Checks {
  pub readonly is_tuning_in: Bool = false,
  roots: SortedMap<Int, Slot> = SortedMap(),  // when a root page comes, and when that was learned
  visits: SortedMap<(Int, PageId), Visit> = SortedMap(),
}

pub fn Checks.new() -> Checks { Checks {} }

pub fn Checks.tune_in(edit self) { @is_tuning_in = true }

pub fn Checks.await_root(edit self, heard: Block, now: Slot) {
  @is_tuning_in = false
  _ = @roots.put(now + heard.to_root, now)
}

pub fn Checks.begin(edit self, root: Reading, now: Slot) {
  @is_tuning_in = false
  @follow(root, now)
}

pub fn Checks.follow(edit self, reading: Reading, now: Slot) {
  for (next, timing) in reading.links {
    @plan(Visit { lead: next, beat: timing, learned_at: now }, now)
  }
}

// If the root page is due, stops waiting for it, and returns when its time was learned.
pub fn Checks.take_root(edit self, now: Slot) -> Slot? { @roots.remove(now) }

// Stops waiting for the other pages that are due, and returns them.
pub fn Checks.take_visits(edit self, now: Slot) -> List<Visit> {
  var due = List<Visit>()
  while @visits.first() is some(first) and first.key.0 == now {
    due.push((@visits.pop_first() else panic("there's a first")).value)
  }

  due
}

// A lost block says nothing about the schedule, so each check keeps to the times that it has.
pub fn Checks.carry_on(edit self, now: Slot) {
  if @take_root(now) is not none { @tune_in() }
  for visit in @take_visits(now) { @plan(visit, now) }
}

pub fn Checks.next_slot(self, now: Slot) -> Int? {
  if @is_tuning_in { return now + 1 }
  earlier(@roots.first()?.key, @visits.first().map(first => first.key.0))
}

pub fn earlier(one: Int?, other: Int?) -> Int? {
  if one is some(first) and other is some(second) { min(first, second) } else { one else other }
}

fn Checks.plan(edit self, take visit: Visit, now: Slot) {
  key = (visit.beat.next(now + 1), visit.lead.page)
  edit planned = @visits.get(key) else {
    _ = @visits.put(key, visit)
    return
  }

  if visit.learned_at > planned.learned_at {
    (planned.beat, planned.learned_at) = (visit.beat, visit.learned_at)
  }

  if Int(visit.lead.trust) < Int(planned.lead.trust) { planned.lead = visit.lead }
}
