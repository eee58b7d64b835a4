// The worst wait for a file on a clear channel, without trying each starting slot.
//
// A receiver hears the pages on its route in turn, and then each of the file's blocks as it comes.
// The unluckiest one reads the last page just too late for some block, and waits a whole period for
// it. So it's enough to work back from each block, to the last start that catches it.
import ./beat { Beat }

// The slot after a receiver that tunes in at `start` has heard every page on the route.
pub spec fn ready_at(route: [Beat], start: Int) -> Int {
  claim result >= start

  last = route.last() else return start
  airing(last, ready_at(route[..route.size - 1], start)) + 1
}

pub spec fn airing(timing: Beat, from: Int) -> Int {
  claim from <= result < from + timing.period and timing.falls_on(result)

  from + (timing.first - from).floor_mod(timing.period)
}

// How many slots that receiver takes to hear one block of the file, counting the block's own.
pub spec fn wait_for(route: [Beat], block: Beat, start: Int) -> Int {
  airing(block, ready_at(route, start)) + 1 - start
}

spec fn repeats_in(route: [Beat], slots: Int) -> Bool {
  every page in route { slots.floor_mod(page.period) == 0 }
}

// Whether nobody waits longer than this for any of the blocks, and someone waits just this long.
pub spec fn is_worst(wait: Int, route: [Beat], blocks: [Beat]) -> Bool {
  is_enough = every start: Int {
    every block in blocks { wait_for(route, block, start) <= wait }
  }

  is_enough and any block in blocks {
    wait_for(route, block, last_start(route, block.first) + 1) == wait
  }
}

pub fn worst_wait(route: [Beat], blocks: [Beat]) -> Size {
  require every block in blocks { route.all(page => block.period % page.period == 0) }
  claim if blocks.size > 0 { is_worst(result, route, blocks) }

  var worst = 0
  for at, block in blocks {
    invariant if at == 0 {
      worst == 0
    } else {
      any done in blocks[..at] {
        wait_for(route, done, last_start(route, done.first) + 1) == worst
      }
    }

    worst = max(worst, worst_wait_for(route, block))
  }

  worst
}

fn worst_wait_for(route: [Beat], block: Beat) -> Int {
  proved require repeats_in(route, block.period)
  claim every start: Int { wait_for(route, block, start) <= result }
  claim wait_for(route, block, last_start(route, block.first) + 1) == result

  var deadline = block.first
  for at, page in reverse route {
    invariant last_start(route[..at], deadline) == last_start(route, block.first)

    deadline = page.next(deadline) - page.period
  }

  worst = block.first + block.period - deadline
  prove every start: Int { wait_for(route, block, start) <= worst } by {
    none_is_unluckier(route, block, start)
  }

  proof last_start_is_last(route, deadline + 1, block.first)
  worst
}

// The last slot in which a receiver can tune in and be ready by `deadline`.
spec fn last_start(route: [Beat], deadline: Int) -> Int {
  last = route.last() else return deadline
  last_start(route[..route.size - 1], airing(last, deadline) - last.period)
}

proof fn last_start_is_last(route: [Beat], start: Int, deadline: Int) {
  claim (ready_at(route, start) <= deadline) == (start <= last_start(route, deadline))

  if route.last() is some(last) {
    before = route[..route.size - 1]
    last_start_is_last(before, start, airing(last, deadline) - last.period)
  }
}

proof fn last_start_repeats(route: [Beat], deadline: Int, period: Int, laps: Int) {
  require repeats_in(route, period)
  claim last_start(route, deadline + laps * period) == last_start(route, deadline) + laps * period

  if route.last() is some(last) {
    airing_repeats(last, deadline, period, laps)
    last_start_repeats(route[..route.size - 1], airing(last, deadline) - last.period, period, laps)
  }
}

proof fn airing_repeats(timing: Beat, from: Int, period: Int, laps: Int) {
  require period.floor_mod(timing.period) == 0
  claim airing(timing, from + laps * period) == airing(timing, from) + laps * period
}

// A receiver was too late for the airing before the one that it hears, and all airings are alike.
proof fn none_is_unluckier(route: [Beat], block: Beat, start: Int) {
  require repeats_in(route, block.period)
  claim wait_for(route, block, start) <= block.first + block.period - last_start(route, block.first)

  missed = airing(block, ready_at(route, start)) - block.period
  laps = (missed - block.first).floor_div(block.period)
  last_start_is_last(route, start, missed)
  last_start_repeats(route, block.first, block.period, laps)
}

pub proof fn first_page_comes_first(route: [Beat], start: Int) {
  require route.size > 0
  claim ready_at(route, start) == ready_at(route[1..], airing(route[0], start) + 1)

  if route.size > 1 { first_page_comes_first(route[..route.size - 1], start) }
}
