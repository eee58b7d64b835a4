// Why the planner always finds a schedule that's in time.
//
// Let each lane be just slow enough to be no wider than the first. Five such lanes make a frame of
// at most five times the first, and trying only some slowdowns at most doubles a lane's frames.
part of planner

pub spec fn is_in_time(schedule: Schedule, demands: [Demand]) -> Bool {
  demands.size < schedule.lanes.size and every before, demand in demands {
    demand.weight == 0
      or schedule.exact_period(before + 1) <= 10 * blocks_through(before + 1, schedule, demands)
  }
}

// How many blocks this lane and those before it have.
pub spec fn blocks_through(lane: Int, schedule: Schedule, demands: [Demand]) -> Int {
  schedule.lanes[0].blocks + demands.first_items(max(0, lane)).sum(demand => demand.blocks)
}

spec fn is_balanced(schedule: Schedule, demands: [Demand]) -> Bool {
  lead = schedule.lanes[0].blocks
  demands.size <= 4
    and schedule.frame_slots <= lead * schedule.lanes.size
    and every number, lane in schedule.lanes {
      lane.frames * lead <= 2 * blocks_through(number, schedule, demands)
    }
}

spec fn can_go_on(partial: Schedule, demands: [Demand], slowdown: Int) -> Bool {
  last = partial.lanes.size - 1
  is_balanced(partial, demands)
    and demands.get(last) is some(next)
    and suits(slowdown, next.blocks, partial.lanes[last].frames, partial.lanes[0].blocks)
}

// Whether this slowdown keeps a schedule balanced, if its first lane has `lead` blocks.
spec fn suits(slowdown: Int, blocks: Int, frames: Int, lead: Int) -> Bool {
  blocks <= frames * slowdown * lead and (slowdown == 1 or frames * slowdown * lead <= 2 * blocks)
}

// The first step to make a lane narrow enough suits it.
proof fn first_step_suits(
  blocks: Int,
  frames: Int,
  before: Int,
  after: Int,
  width: Int,
  least: Int,
  lead: Int,
) {
  require frames >= 1, 1 <= before <= after <= 2 * before, width == blocks.ceil_div(frames * after)
  require blocks >= 1, width <= lead < blocks.ceil_div(frames * before)
  require least == blocks.ceil_div(frames * width)
  claim suits(least, blocks, frames, lead)

  prove frames * before * lead < blocks
  prove least <= after
}
