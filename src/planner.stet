// Chooses how often each lane repeats.
part proofs/planner

import ./beat { Positive }
import ./schedule { Schedule, lead_lane }

// A lane should come around within this many times what it and the lanes before it take to send.
pub const max_stretch = 10

// What a lane has to send, and how much a wait for it counts.
pub data Demand {
  blocks: Size = 0,
  weight: Size = 0,
  page_lane: Size = lead_lane,  // where its readers' directories are
}

// Returns a schedule with a lane for each demand. The first is the lead lane's.
pub fn plan(demands: [Demand]) -> Schedule {
  require demands.size > 0 and demands[lead_lane].blocks > 0
  claim result.lanes.size == demands.size
  claim every lane, demand in demands { result.lanes[lane].blocks == demand.blocks }

  // If there aren't too many lanes, none that counts goes past `max_stretch`.
  claim if demands.size <= max_timely_lanes { is_in_time(result, demands) }

  best_completion(Schedule(demands[lead_lane].blocks), demands)
}

// Tries a spread of speeds for each lane that `partial` still lacks.
fn best_completion(partial: Schedule, demands: [Demand]) -> Schedule {
  require partial.lanes.size <= demands.size
  claim result.lanes.size == demands.size
  claim every at, lane in result.lanes {
    lane.blocks
      == if at < partial.lanes.size { partial.lanes[at].blocks } else { demands[at].blocks }
  }

  claim if is_balanced(partial, demands) { is_in_time(result, demands) }

  demand = demands.get(partial.lanes.size) else return partial
  choices = slowdowns(demand.blocks, partial.cycle_frames())
  candidates = choices.map(slowdown => {
    var longer = copy partial
    longer.add_lane(demand.blocks, slowdown)
    prove if can_go_on(partial, demands, slowdown) { is_balanced(longer, demands) }

    best_completion(longer, demands)
  })

  prove every at, slowdown in choices {
    if can_go_on(partial, demands, slowdown) { is_in_time(candidates[at], demands) }
  }

  prove if is_balanced(partial, demands) {
    any slowdown in choices { can_go_on(partial, demands, slowdown) }
  }

  candidates.min_by(each => (overrun(each, demands), weighted_wait(each, demands)))
    else panic("1 is always a slowdown")
}

// Returns the slowdowns worth trying for a lane that follows one of `frames` frames. They grow by
// about half until the lane is one slot wide, and each is the least that gives the lane its width.
fn slowdowns(blocks: Size, frames: Positive) -> List<Positive> {
  claim every lead: Positive {
    any slowdown in result { suits(slowdown, blocks, frames, lead) }
  }

  var found: List<Positive> = [1], slowdown = 1, width = blocks.ceil_div(frames)
  while width > 1 {
    invariant slowdown >= 1 and width == blocks.ceil_div(frames * slowdown)
    invariant every lead: Positive {
      if lead >= width {
        any each in found { suits(each, blocks, frames, lead) }
      }
    }

    spec before = slowdown
    prove blocks >= 1
    slowdown += max(1, slowdown / 2)
    width = blocks.ceil_div(frames * slowdown)
    least = blocks.ceil_div(frames * width)
    prove every lead in width..blocks.ceil_div(frames * before) {
      suits(least, blocks, frames, lead)
    } by {
      first_step_suits(blocks, frames, before, slowdown, width, least, lead)
    }

    found.push_unique(least)
  }

  found
}

// Returns how far the lanes go past `max_stretch`. By weights alone, a huge archive would hold up a
// warning for minutes to take a few percent off its own wait.
//
// This counts every block in the lanes, whatever its level, since some schedule always keeps to
// that. A level's allowance can be tighter, and layout.stet meets it by moving pages.
fn overrun(schedule: Schedule, demands: [Demand]) -> Int {
  claim result >= 0 and (result == 0) == is_in_time(schedule, demands)

  var total = 0, blocks = 0
  for lane, demand in demands {
    invariant total >= 0 and (total == 0) == is_in_time(schedule, demands[..lane])

    blocks += demand.blocks
    total += demand.weight * max(0, schedule.period(lane) - max_stretch * blocks)
  }

  total
}

// Estimates the waits. A reader waits for the head of a frame, then for a directory, and then for
// its own lane to come around.
fn weighted_wait(schedule: Schedule, demands: [Demand]) -> Int {
  var total = 0
  for lane, demand in demands {
    wait = schedule.frame_slots + schedule.period(demand.page_lane) + schedule.period(lane)
    total += demand.weight * wait
  }

  total
}
