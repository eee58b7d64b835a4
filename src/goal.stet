// What it takes to hear a file in time on a clear channel, going only by what each slot carries.
// This module is for claims. A receiver meets any goal that can be met, and the report's can be.
import ./beat { Beat }
import ./index
import ./seating { File }
import ./volume { Itinerary, Volume }
import ./waits

// To have one of a volume's files before the slot `deadline`.
pub data Goal { built: Volume, number: Size, deadline: Size } where number < built.files.size

pub spec fn Goal.file(self) -> File { @built.files[@number] }

// Whether there's time, from `now` on, to hear these pages in turn and then every part.
pub spec fn Goal.has_time(self, pages: [Size], now: Int) -> Bool {
  next = pages.first() else return every part in 0..@file().blocks { @has_time_for(part, now) }
  any slot: Size {
    now <= slot and @built.cargo_at(slot) == :page(next) and @has_time(pages[1..], slot + 1)
  }
}

pub spec fn Goal.has_time_for(self, part: Size, now: Int) -> Bool {
  any slot: Size {
    now <= slot < @deadline and @built.cargo_at(slot) == :part(@number, part)
  }
}

// The pages that the file's path leads through, from page `first` on.
pub spec fn Goal.route_from(self, first: Size, depth: Int) -> List<Size> {
  index.route_from(@built.pages, first, @file().source.path, depth)
}

pub spec fn Goal.can_be_met(self, start: Int) -> Bool {
  @has_time(@route_from(@built.root(), 0), start)
}

// It does no harm to be early, and there's no time left at the deadline.
pub proof fn time_runs_out(goal: Goal, pages: [Size], now: Int, earlier: Int) {
  require goal.has_time(pages, now), earlier <= now
  claim goal.has_time(pages, earlier) and now < goal.deadline

  if pages.first() is some(next) {
    prove every slot: Size {
      if goal.has_time(pages[1..], slot + 1) { slot + 1 < goal.deadline }
    } by {
      time_runs_out(goal, pages[1..], slot + 1, slot + 1)
    }
  }
}

// The worst wait leaves time for the file, from any start.
pub proof fn worst_wait_is_enough(goal: Goal, trip: Itinerary, wait: Size, start: Size) {
  require goal.built.is_itinerary(trip, goal.number), waits.is_worst(wait, trip.route, trip.parts)
  require goal.deadline == start + wait
  claim goal.can_be_met(start)

  beats_leave_time(goal, goal.route_from(goal.built.root(), 0), trip.route, trip.parts, start)
}

proof fn beats_leave_time(goal: Goal, pages: [Size], route: [Beat], parts: [Beat], now: Int) {
  require now >= 0, goal.built.keeps_route(route, pages), parts.size == goal.file().blocks
  require every part, timing in parts {
    goal.built.keeps(timing, :part(goal.number, part))
      and waits.airing(timing, waits.ready_at(route, now)) < goal.deadline
  }

  claim goal.has_time(pages, now)

  if route.first() is some(next) {
    slot = waits.airing(next, now)
    waits.first_page_comes_first(route, now)
    prove waits.airing(parts[0], waits.ready_at(route, now)) < goal.deadline
    beats_leave_time(goal, pages[1..], route[1..], parts, slot + 1)
  } else {
    prove every part in 0..parts.size { goal.has_time_for(part, now) }
  }
}
