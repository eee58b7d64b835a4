// Chooses how often each lane repeats. Any Schedule keeps the rules, so this only affects waits.
import ./beat { Positive }
import ./schedule { Schedule }

// A lane should come around within this many times what it and the lanes before it take to send.
const max_stretch = 10

// What a lane has to send, and how much a wait for it counts.
pub data Demand { blocks: Size, weight: Size }

// Returns a schedule whose first lane has `lead_blocks`, and whose others meet `demands` in order.
pub fn plan(lead_blocks: Positive, demands: [Demand]) -> Schedule {
  claim result.lanes.size == 1 + demands.size and result.lanes[0].blocks == lead_blocks
  claim every at, demand in demands { result.lanes[1 + at].blocks == demand.blocks }

  best_completion(Schedule(lead_blocks), demands)
}

// Tries a spread of speeds for each lane that `partial` still lacks.
fn best_completion(partial: Schedule, demands: [Demand]) -> Schedule {
  require partial.lanes.size <= 1 + demands.size
  claim result.lanes.size == 1 + demands.size
  claim every at, lane in result.lanes {
    lane.blocks
      == if at < partial.lanes.size { partial.lanes[at].blocks } else { demands[at - 1].blocks }
  }

  demand = demands.get(partial.lanes.size - 1) else return partial
  candidates = slowdowns(demand.blocks, partial.cycle_frames()).map(slowdown => {
    var longer = copy partial
    longer.add_lane(demand.blocks, slowdown)
    best_completion(longer, demands)
  })

  candidates.min_by(each => (overrun(each, demands), weighted_wait(each, demands)))
    else panic("1 is always a slowdown")
}

// Returns the slowdowns worth trying for a lane that follows one of `frames` frames. They grow by
// about half until the lane is one slot wide, and each is the least that gives the lane its width.
fn slowdowns(blocks: Size, frames: Positive) -> List<Positive> {
  var found: List<Positive> = [1], slowdown = 1, width = blocks.ceil_div(frames)
  while width > 1 {
    slowdown += max(1, slowdown / 2)
    width = blocks.ceil_div(frames * slowdown)
    found.push_unique(blocks.ceil_div(frames * width))
  }

  found
}

// Returns how far the lanes go past `max_stretch`. By weights alone, a huge archive would hold up a
// warning for minutes to take a few percent off its own wait.
fn overrun(schedule: Schedule, demands: [Demand]) -> Int {
  var total = 0, blocks = schedule.lanes[0].blocks
  for before, demand in demands {
    blocks += demand.blocks
    total += demand.weight * max(0, schedule.period(before + 1) - max_stretch * blocks)
  }

  total
}

// Estimates the waits. A reader waits for the head of a frame, then for a directory in the lane
// before its own, and then for its own lane to come around.
fn weighted_wait(schedule: Schedule, demands: [Demand]) -> Int {
  var total = 0
  for before, demand in demands {
    wait = schedule.frame_slots + schedule.period(before) + schedule.period(before + 1)
    total += demand.weight * wait
  }

  total
}
