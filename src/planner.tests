// Plans these lanes after one that has just a root page. Each one's pages are in the lane before
// it.
fn plan_after_root(rest: [Demand]) -> Schedule {
  var demands: List<Demand> = [Demand { blocks: 1 }]
  for before, demand in rest { demands.push(Demand { ..demand, page_lane: before }) }
  plan(demands)
}

test "a short warning doesn't wait behind a long map, and barely slows it" {
  schedule = plan_after_root([Demand { blocks: 2, weight: 64 }, Demand { blocks: 5000, weight: 1 }])
  expect schedule.period(1) <= 20
  expect schedule.period(2) <= 7000
}

test "however much else there is, a warning's period stays short" (sizes: [u16; 3]) {
  rest = sizes.map(size => Demand { blocks: 50 * Int(size), weight: 4 })
  expect plan_after_root([Demand { blocks: 3, weight: 64 }] + rest).period(1) <= 40
}

test "a long urgent lane isn't overtaken by a short one that matters less" {
  schedule = plan_after_root([Demand { blocks: 5000, weight: 4 }, Demand { blocks: 1, weight: 1 }])
  expect schedule.period(1) == schedule.period(2)
}

test "empty lanes take no slots" {
  expect plan_after_root([Demand { blocks: 0, weight: 0 }; 4]).cycle_slots() == 1
}

test "every lane gets its blocks" (sizes: [u16; 3], weight: u8) {
  schedule = plan_after_root(sizes.map(size => Demand { blocks: size, weight }))
  expect schedule.lanes[1..].map(lane => u16(lane.blocks)) == sizes
}

expect slowdowns(10, 1) == [1, 2, 3, 4, 5, 10]
