// The report's promise, from end to end. Only a test runs this, since it's here for its claim.
part of report

// Take any volume, any row of its report and any starting slot. On a clear channel, the real
// receiver gets just that file from the recorded bytes, within the row's worst wait, unless it's
// told to give up before then.
pub fn is_wait_kept(built: Volume, row: Size, start: Size, patience: Patience, seed: Int) -> Bool {
  claim result

  cost = costs(built)[row]
  file = built.files[cost.file].source
  if patience * built.schedule.cycle_slots() < cost.worst_wait { return true }

  aim = Goal { built, number: cost.file, deadline: start + cost.worst_wait }
  prove every trip: Itinerary {
    if built.is_itinerary(trip, cost.file)
        and waits.is_worst(cost.worst_wait, trip.route, trip.parts) {
      aim.can_be_met(start)
    }
  } by {
    goal.worst_wait_is_enough(aim, trip, cost.worst_wait, start)
  }

  air = Channel(cycle.record(built))
  conditions = Conditions { loss: 0, patience }

  // So the goal can be met on this channel, and `fetch` claims to meet any such goal.
  prove air.allows(aim, file.path, start, conditions)

  var noise = random.new(seed)
  reception = air.fetch(file.path, start, conditions, edit noise, (_, _) => {})
  reception.outcome == :delivered(file.contents) and reception.wait <= cost.worst_wait
}
