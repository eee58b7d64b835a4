import server/scenarios { CommandResult, run_command }
import /src/main { bulletins, refusal, with_editions }
import /src/trees { virac, virac_later }

test "fetch prints the file, and what it cost" with scenarios {
  with_editions(trees.day, () => {
    expect run_command("fetch am.air warn/storm --start 1") == CommandResult {
      stdout: "Signal 2. ".repeat(30),
      stderr: "waited 8 slots, and listened for 5\n",
    }

    expect run_command("fetch am.air map --loss 40").stdout == "~".repeat(3000)
  })
}

test "fetch says why it has no file" with scenarios {
  with_editions(trees.day, () => {
    expect run_command("fetch am.air URGENCY")
      == refusal("URGENCY: no such file on the air (waited 1 slot, and listened for 1)", 1)
    expect run_command("fetch am.air map --loss 100 --patience 2")
      == refusal("map: gave up (waited 130 slots, and listened for 130)", 1)
    expect run_command("fetch am/map map")
      == refusal("am/map: not a whole cycle from `onair build`")
    expect run_command("fetch am.air map --then 9 pm.air --then 9 am.air")
      == refusal("--then: each edition must start after the one before it")
  })
}

test "patience is counted in cycles" with scenarios {
  with_editions(trees.coast, () => {
    expect run_command("fetch v.air warn/b1 --loss 100 --patience 3")
      == refusal("warn/b1: gave up (waited 105 slots, and listened for 105)", 1)
  })
}

test "a trace shows a new edition arriving mid-read" with scenarios {
  with_editions(trees.day, () => {
    fetched = run_command("fetch am.air warn/storm --then 3 pm.air --trace")
    expect fetched.stdout == "Signal 4! ".repeat(30)
    expect fetched.stderr == """
      slot 0: read a page that leads to another
      slot 1: found the file, and need 2 of 2 parts
      slot 2: got part 0
      slot 3: learned when the root page comes
      slot 4: read a page that leads to another
      slot 5: found a new edition of 2 parts, and dropped 1 of the old
      slot 6: got part 0
      slot 7: got part 1
      waited 8 slots, and listened for 8

      """
  })
}

// ## Staying awake

test "a town's advisory arrives while bulletins keep moving it" with scenarios {
  with_editions(trees.typhoon, () => {
    expect run_command("fetch a.air towns/virac --patience 2 {bulletins(7)}")
      == CommandResult { stdout: virac, stderr: "waited 139 slots, and listened for 56\n" }
  })
}

test "two misses, or noise alone, don't keep a receiver awake" with scenarios {
  with_editions(trees.typhoon, () => {
    expect run_command("fetch a.air towns/virac {bulletins(2)}")
      == CommandResult { stdout: virac, stderr: "waited 139 slots, and listened for 17\n" }
    expect run_command("fetch a.air towns/virac --loss 70 --seed 3")
      == CommandResult { stdout: virac, stderr: "waited 797 slots, and listened for 36\n" }
  })
}

test "a receiver that's staying awake notices that its file is changed or withdrawn"
    with scenarios {
  with_editions(trees.typhoon, () => {
    expect run_command("fetch a.air towns/virac {bulletins(4)} --then 128 c.air")
      == CommandResult { stdout: virac_later, stderr: "waited 197 slots, and listened for 114\n" }
    expect run_command("fetch a.air towns/naga {bulletins(3, gap: 29)} --then 116 c.air")
      == refusal("towns/naga: no such file on the air (waited 163 slots, and listened for 59)", 1)
  })
}

test "a trace marks the third miss, and has a line for each slot after it" with scenarios {
  with_editions(trees.typhoon, () => {
    trace = run_command("fetch a.air towns/virac {bulletins(7)} --trace").stderr
    lines = trace.lines()[12..]
    expect trace.count("staying awake") == 1
    expect lines[..3] == [
      "slot 95: learned when the root page comes; staying awake",
      "slot 96: read a page that leads to another",
      "slot 97: read a page that leads to another",
    ]
    expect lines[3] == "slot 98: heard nothing that it needs"
    expect lines.size == 45 and lines.last() == "waited 139 slots, and listened for 56"
    for at, line in lines[..44] { expect line.starts_with("slot {95 + at}: ") }
  })
}
