test "a short warning doesn't wait behind a long map, and barely slows it" {
  schedule = plan(1, [Demand { blocks: 2, weight: 64 }, Demand { blocks: 5000, weight: 1 }])
  expect schedule.period(1) <= 20
  expect schedule.period(2) <= 7000
}

test "however much else there is, a warning's period stays short" (sizes: [u16; 3]) {
  rest = sizes.map(size => Demand { blocks: 50 * Int(size), weight: 4 })
  expect plan(1, [Demand { blocks: 3, weight: 64 }] + rest).period(1) <= 40
}

test "a long urgent lane isn't overtaken by a short one that matters less" {
  schedule = plan(1, [Demand { blocks: 5000, weight: 4 }, Demand { blocks: 1, weight: 1 }])
  expect schedule.period(1) == schedule.period(2)
}

test "empty lanes take no slots" {
  expect plan(1, [Demand { blocks: 0, weight: 0 }; 4]).cycle_slots() == 1
}

test "every lane gets its blocks" (sizes: [u16; 3], weight: u8) {
  schedule = plan(1, sizes.map(size => Demand { blocks: size, weight }))
  expect schedule.lanes[1..].map(lane => u16(lane.blocks)) == sizes
}

expect slowdowns(10, 1) == [1, 2, 3, 4, 5, 10]
