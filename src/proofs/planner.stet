// Why the planner always finds a schedule that's in time.
//
// Let each lane be just slow enough to be no wider than the first. Five such lanes make a frame of
// at most five times the first, and trying only some slowdowns at most doubles a lane's frames.
part of planner

const max_timely_lanes = 5

pub spec fn is_in_time(schedule: Schedule, demands: [Demand]) -> Bool {
  demands.size <= schedule.lanes.size and every lane, demand in demands {
    demand.weight == 0 or schedule.exact_period(lane) <= 10 * blocks_in(demands[..lane + 1])
  }
}

pub spec fn blocks_in(demands: [Demand]) -> Int { demands.sum(demand => demand.blocks) }

spec fn is_balanced(schedule: Schedule, demands: [Demand]) -> Bool {
  lead = schedule.lanes[lead_lane].blocks
  schedule.lanes.size <= demands.size <= max_timely_lanes
    and lead == demands[lead_lane].blocks
    and schedule.frame_slots <= lead * schedule.lanes.size
    and every number, lane in schedule.lanes {
      lane.frames * lead <= 2 * blocks_in(demands[..number + 1])
    }
}

spec fn can_go_on(partial: Schedule, demands: [Demand], slowdown: Int) -> Bool {
  is_balanced(partial, demands)
    and demands.get(partial.lanes.size) is some(next)
    and suits(slowdown, next.blocks, partial.cycle_frames(), partial.lanes[lead_lane].blocks)
}

// Whether this slowdown keeps a schedule balanced, if its first lane has `lead` blocks.
spec fn suits(slowdown: Int, blocks: Int, frames: Int, lead: Int) -> Bool {
  blocks <= frames * slowdown * lead and (slowdown == 1 or frames * slowdown * lead <= 2 * blocks)
}

// The first step to make a lane narrow enough suits it.
proof fn first_step_suits(
  blocks: Int,
  frames: Int,
  before: Int,
  after: Int,
  width: Int,
  least: Int,
  lead: Int,
) {
  require frames >= 1, 1 <= before <= after <= 2 * before, width == blocks.ceil_div(frames * after)
  require blocks >= 1, width <= lead < blocks.ceil_div(frames * before)
  require least == blocks.ceil_div(frames * width)
  claim suits(least, blocks, frames, lead)

  prove frames * before * lead < blocks
  prove least <= after
}
