type Few = Int where 0 <= it <= 20
type Slowdown = Int where 1 <= it <= 4

test "the schedule in the module's picture" {
  var schedule = Schedule(1)
  schedule.add_lane(4, 2)
  schedule.add_lane(7, 2)
  names = List.filled_by(schedule.cycle_slots(), slot => {
    seat = schedule.seat_at(slot) else return "--"
    "{["A", "B", "C"][seat.lane]}{seat.position}"
  })

  expect names.join(" ") == "A0 B0 B1 C0 C1 A0 B2 B3 C2 C3 A0 B0 B1 C4 C5 A0 B2 B3 C6 --"
}

test "a block is sent on its beat, and at no other time" (lanes: [(Few, Slowdown); 2]) {
  var schedule = Schedule(2)
  for (blocks, slowdown) in lanes { schedule.add_lane(blocks, slowdown) }
  for number, lane in schedule.lanes {
    for position in 0..lane.blocks {
      seat = Seat { lane: number, position }
      for slot in 0..2 * schedule.cycle_slots() {
        expect (schedule.seat_at(slot) == seat) == (schedule.beat(seat).next(slot) == slot)
      }
    }
  }
}

test "a track knows which block comes next" (before: Few, extra: Few, slowdown: Slowdown) {
  count = 1 + extra
  var schedule = Schedule(2)
  schedule.add_lane(before + count, slowdown)
  schedule.add_lane(3, 1)
  file = schedule.track(Seat { lane: 1, position: before })
  for start in 0..2 * schedule.cycle_slots() {
    for slot in start..start + schedule.cycle_slots() {
      if schedule.seat_at(slot) is some(seat) and seat.lane == 1 and seat.position >= before {
        expect file.next_number(count, start) == seat.position - before
        break
      }
    }
  }
}
