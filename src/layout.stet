// Chooses a lane for each level's files and pages, so that every level comes around within its
// allowance. Only this module knows which lanes go with which levels:
//
//   lane          0 (lead)   1          2        3            4
//   files                    critical   urgent   normal       background
//   pages ahead   critical   urgent     normal   background
//
// A level's pages go a lane ahead of its files, so that a reader soon finds its file. But if they'd
// hold up the files of that lane, they go with their own. The lead lane also has the root page.
import ./planner { Demand }
import ./schedule { Schedule, lead_lane }
import ./urgency { Urgency, level_count }

pub const lane_count = 1 + level_count

// What one level has to send. The root page is no level's.
pub data Load { pages: Size = 0, parts: Size = 0 }

// These have an item for each level.
pub type Loads = [Load; level_count]
pub type IsAhead = [Bool; level_count]

// `is_ahead` says where each level's pages go.
pub data Layout { is_ahead: IsAhead, schedule: Schedule }

pub fn file_lane(level: Urgency) -> Size { 1 + Int(level) }

fn lane_ahead(level: Urgency) -> Size { file_lane(level) - 1 }

pub fn page_lane(level: Urgency, is_ahead: IsAhead) -> Size {
  if is_ahead[Int(level)] { lane_ahead(level) } else { file_lane(level) }
}

pub fn plan(loads: Loads) -> Layout {
  claim page_lane(:critical, result.is_ahead) == lead_lane
  claim result.schedule.lanes.size == lane_count
  claim every number, lane in result.schedule.lanes {
    lane.blocks
      == Int(number == lead_lane)
        + pages_in(number, loads, result.is_ahead)
        + parts_in(number, loads)
  }

  // Each level that has files comes around within its allowance.
  claim every level: Urgency {
    if loads[Int(level)].parts > 0 {
      result.schedule.exact_period(file_lane(level)) <= 10 * (1 + load_through(level, loads))
    }
  }

  var is_ahead = [true; level_count]
  loop {
    invariant page_lane(:critical, is_ahead) == lead_lane

    planned = planner.plan(demands_of(loads, is_ahead))
    crowding = Urgency.all.filter(
      level => is_ahead[Int(level)] and is_late(lane_ahead(level), loads, planned)
    )

    // One crowded lane can make others late too, so the level with the most pages moves first.
    worst = crowding.max_by(level => loads[Int(level)].pages)
      else return Layout { is_ahead, schedule: planned }
    is_ahead[Int(worst)] = false
  }
}

fn demands_of(loads: Loads, is_ahead: IsAhead) -> [Demand; lane_count] {
  claim every lane, demand in result {
    demand.blocks
      == Int(lane == lead_lane) + pages_in(lane, loads, is_ahead) + parts_in(lane, loads)
  }

  // Unless the next level's pages ride along, the planner counts just what the allowance does.
  claim every level: Urgency {
    if is_ahead.get(Int(level) + 1) != true {
      planner.blocks_in(result[..file_lane(level) + 1]) == 1 + load_through(level, loads)
    }
  }

  var demands = [Demand {}; lane_count]
  demands[lead_lane].blocks = 1  // This is the root page.
  for level in Urgency.all {
    load = loads[Int(level)]
    demands[page_lane(level, is_ahead)].blocks += load.pages

    edit files = demands[file_lane(level)]
    files.blocks += load.parts
    files.weight = if load.parts > 0 { level.weight } else { 0 }
    files.page_lane = page_lane(level, is_ahead)
  }

  demands
}

// Whether the lane has files, and they take longer than their level's allowance to come around.
fn is_late(lane: Size, loads: Loads, planned: Schedule) -> Bool {
  Urgency.all.any(level => {
    file_lane(level) == lane
      and loads[Int(level)].parts > 0
      and planned.period(lane) > allowed_period(level, loads)
  })
}

// The level's allowance counts only what's at least as urgent. The planner's own limit counts all
// that's in the lanes, so it's looser by any less urgent pages that ride along, and the same once
// those have moved.
fn allowed_period(level: Urgency, loads: Loads) -> Int {
  planner.max_stretch * (1 + loads[..Int(level) + 1].sum(load => load.pages + load.parts))
}

// ## Totals, for the claims

// The picture at the top, written out apart from the code that it checks.
spec fn pictured_lane(level: Urgency, is_ahead: Bool) -> Int {
  (ahead, own) = match level {
    :critical => (0, 1)
    :urgent => (1, 2)
    :normal => (2, 3)
    :background => (3, 4)
  }

  if is_ahead { ahead } else { own }
}

// How many pages a lane has, apart from the root.
pub spec fn pages_in(lane: Int, loads: Loads, is_ahead: IsAhead) -> Int {
  Urgency.all.sum(level => {
    load = loads[Int(level)]
    if pictured_lane(level, is_ahead[Int(level)]) == lane { load.pages } else { 0 }
  })
}

pub spec fn parts_in(lane: Int, loads: Loads) -> Int {
  Urgency.all.sum(level => {
    load = loads[Int(level)]
    if pictured_lane(level, is_ahead: false) == lane { load.parts } else { 0 }
  })
}

// How many pages and parts this level and the more urgent ones have.
pub spec fn load_through(level: Urgency, loads: Loads) -> Int {
  loads[..Int(level) + 1].sum(load => load.pages + load.parts)
}
