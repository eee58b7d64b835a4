import ./cycle
import ./samples { source }
import ./seasons { Season }

test "on a clear channel, a large crowd meets the reported worst wait and never more" {
  built = Volume([source("a/b", :critical, 90), source("c", :urgent, 900)], 64)
  tallies = run(Channel(cycle.record(built)), [built], 1000, Conditions {}, 1)
  expect tallies.sum(tally => tally.delivered) == 1000
  for level, cost in report.costs(built) { expect tallies[level].longest_wait == cost.worst_wait }
}

test "a change restarts the readers of an edited file, and turns away those of a removed one" {
  kept = source("kept", :normal, 400)
  before = Volume([source("edited", :critical, 400), source("removed", :urgent, 400), kept], 64)
  after = Volume([source("edited", :critical, 400, salt: 1), kept], 64)
  air = Season([before, after], 50, 1).air
  tallies = run(air, [before, after], 500, Conditions { loss: 10 }, 1)
  expect tallies.map(tally => tally.restarted > 0) == [true, false, false, false]
  expect tallies.map(tally => tally.withdrawn > 0) == [false, true, false, false]
  expect tallies.sum(tally => tally.delivered + tally.withdrawn) == 500
}

test "a row's means are over the files that were delivered" {
  pace = Pace { block_size: 64, bit_rate: 512 }
  var tally = Tally {}
  tally.add(Reception { outcome: :gave_up, wait: 900, listening: 900 }, true)
  expect tally.row(:urgent, pace) == ["urgent", "0", "0", "1", "1", "-", "-", "-"]
  tally.add(Reception { outcome: :delivered([]), wait: 20, listening: 5 }, false)
  tally.add(Reception { outcome: :delivered([]), wait: 10, listening: 3 }, false)
  expect tally.row(:urgent, pace)[5..] == ["15 (0:00:15)", "20 (0:00:20)", "4 (0:00:04)"]
}

test "receivers go on tuning in until a cycle after the last change" {
  before = Volume([source("a", :critical, 400)], 64)
  after = Volume([source("a", :urgent, 400)], 64)
  air = Season([before, after], 3 * before.schedule.cycle_slots(), 1).air

  // The second edition has a quarter of that time.
  expect 200 < run(air, [before, after], 1000, Conditions {}, 1)[1].delivered < 300
}

test "a crowd gets its files while bulletins keep moving them, and pays in listening" {
  towns = List.filled_by(9, at => source("towns/{at}", :normal, 90))
  volumes = List.filled_by(100, at => {
    Volume(towns + [source("news", :critical, 40 + 50 * (at % 3))], 64)
  })

  steady = run(Channel(cycle.record(volumes[0])), volumes, 300, Conditions {}, 1)[2]
  stormy = run(Season(volumes, 25, 99).air, volumes, 300, Conditions { patience: 10 }, 1)[2]
  expect stormy.delivered > 250 and stormy.gave_up + stormy.withdrawn + stormy.restarted == 0
  expect stormy.total_listening > 5 * steady.total_listening
}
