// Chooses a lane for each level's pages, so that every level comes around within its allowance.
//
// Levels are numbered from the most urgent, and level n has its files in lane n + 1. Its pages go a
// lane ahead of that, so that a reader soon finds its file. But if they'd hold up the files of that
// lane, they go with their own.
import ./planner { Demand }
import ./schedule { Schedule }
import ./urgency { Urgency }

// What one level has to send. The root page is no level's.
pub data Load { pages: Size = 0, parts: Size = 0 }

// `is_ahead` says where each level's pages go.
pub data Layout { is_ahead: [Bool; 4], schedule: Schedule }

pub fn plan(loads: [Load; 4]) -> Layout {
  claim result.is_ahead[0] and result.schedule.lanes.size == 5

  // Beside its pages, lane 0 has the root, and each other lane has a level's parts.
  claim every number, lane in result.schedule.lanes {
    lane.blocks == pages_in(number, loads, result.is_ahead) + (loads.get(number - 1)?.parts else 1)
  }

  // Each level that has files comes around within its allowance.
  claim every level, load in loads {
    if load.parts > 0 {
      result.schedule.exact_period(level + 1)
        <= 10 * (1 + loads[..level + 1].sum(each => each.pages + each.parts))
    }
  }

  var is_ahead = [true; 4]
  loop {
    invariant is_ahead[0]

    demands = List.filled_by(loads.size, level => demand_of(level, loads, is_ahead))
    planned = planner.plan(1 + loads[0].pages, demands)
    crowding = [1, 2, 3].filter(level => is_ahead[level] and is_late(level - 1, loads, planned))

    // One crowded lane can make others late too, so the level with the most pages moves first.
    worst = crowding.max_by(level => loads[level].pages)
      else return Layout { is_ahead, schedule: planned }
    is_ahead[worst] = false
  }
}

// Returns what's sent in the lane of this level's files.
fn demand_of(level: Size, loads: [Load; 4], is_ahead: [Bool; 4]) -> Demand {
  own_pages = if is_ahead[level] { 0 } else { loads[level].pages }
  next_pages = if is_ahead.get(level + 1) == true { loads[level + 1].pages } else { 0 }
  Demand {
    blocks: own_pages + next_pages + loads[level].parts,
    weight: if loads[level].parts > 0 { Urgency.all[level].weight } else { 0 },
    has_own_pages: not is_ahead[level],
  }
}

// Whether the level has files, and they take longer than its allowance to come around.
fn is_late(level: Size, loads: [Load; 4], planned: Schedule) -> Bool {
  blocks = 1 + loads[..level + 1].sum(load => load.pages + load.parts)
  loads[level].parts > 0 and planned.period(level + 1) > planner.max_stretch * blocks
}

pub fn Layout.page_lane(self, level: Urgency) -> Size {
  if @is_ahead[Int(level)] { Int(level) } else { Int(level) + 1 }
}

// How many pages a lane has, apart from the root.
pub spec fn pages_in(lane: Int, loads: [Load; 4], is_ahead: [Bool; 4]) -> Int {
  (if is_ahead.get(lane) == true { loads[lane].pages } else { 0 })
    + if is_ahead.get(lane - 1) == false { loads[lane - 1].pages } else { 0 }
}
