import server/scenarios { run_command, write_file }
import /src/main { bulletins, refusal, watched, with_editions }
import /src/trees

test "watch announces each file once" with scenarios {
  with_editions(trees.surge, () => {
    expect run_command("watch a.air towns --every 200 --for 600 --start 3") == watched(600, 37, [
      "slot 43: new towns/naga",
      "slot 70: new towns/virac",
      "slot 133: new towns/daraga",
    ])
  })
}

test "watch announces what's changed and withdrawn" with scenarios {
  with_editions(trees.surge, () => {
    expect run_command(
      "watch a.air /towns/ --every 200 --for 600 --then 190 b.air --then 390 a.air"
    )
      == watched(600, 41, [
        "slot 43: new towns/naga",
        "slot 70: new towns/virac",
        "slot 133: new towns/daraga",
        "slot 256: withdrawn towns/naga",
        "slot 297: changed towns/virac",
        "slot 475: new towns/naga",
        "slot 502: changed towns/virac",
      ])
  })
}

test "watch shows a warning that comes and goes, and can wait for its folder" with scenarios {
  with_editions(trees.surge, () => {
    changes = "--then 90 b.air --then 190 a.air --then 290 b.air"
    expect run_command("watch a.air warn --every 100 --for 400 {changes} --show")
      == watched(400, 28, [
        "slot 4: new warn/b1",
        "DRILL. Signal No. 2 over Albay.",
        "slot 112: new warn/surge/albay",
        "DRILL. A surge of 3 m. Lumikas na ngayon.",
        "slot 210: withdrawn warn/surge/albay",
        "slot 320: new warn/surge/albay",
        "DRILL. A surge of 3 m. Lumikas na ngayon.",
      ])
    expect run_command("watch a.air warn/surge --every 100 --for 320 {changes}")
      == watched(320, 24, [
        "slot 112: new warn/surge/albay",
        "slot 210: withdrawn warn/surge/albay",
      ])
  })
}

test "watch keeps the parts of a file that a new edition only moves" with scenarios {
  with_editions(trees.surge, () => {
    expect run_command("watch a.air . --every 65 --for 300 --then 65 b.air").stdout.lines() == [
      "slot 4: new warn/b1",
      "slot 43: new towns/naga",
      "slot 73: new warn/surge/albay",
      "slot 114: new warnkey",
      "slot 116: new tides",
      "slot 126: withdrawn towns/naga",
      "slot 153: new towns/daraga",
      "slot 167: new towns/virac",
    ]
  })
}

test "watch prints a path as report does, and adds nothing to an empty file" with scenarios {
  with_editions([], () => {
    write_file("odd/a\nb", "")
    _ = run_command("build odd -o odd.air")
    expect run_command("watch odd.air {each(".", "/", "./")} --every 9 --for 5 --show")
      == watched(5, 2, ["slot 1: new a\u{fffd}b"])
  })
}

test "a watch's trace has a line for each slot that it listens in" with scenarios {
  with_editions(trees.day, () => {
    expect run_command("watch am.air warn --every 20 --for 9 --then 3 pm.air --trace").stderr == """
      slot 0: read a page
      slot 1: read a page; found the file, and need 2 of 2 parts (warn/storm)
      slot 2: got part 0 (warn/storm)
      slot 3: learned when the root page comes
      slot 4: read a page
      slot 5: read a page; found a new edition of 2 parts, and dropped 1 of the old (warn/storm)
      slot 6: got part 0 (warn/storm)
      slot 7: got the last part (warn/storm); sleeping for 12 slots
      watched 9 slots, and listened for 8

      """
  })
}

test "watch takes fetch's noise, and refuses bad arguments and cycles" with scenarios {
  with_editions(trees.day, () => {
    command = "watch am.air map --every {Int.max_value()} --for 300"
    expect run_command("{command} --loss 100") == watched(300, 300, [])
    expect run_command("{command} --loss 40") != run_command("{command} --loss 40 --seed 1")
    expect run_command("{command} --then 9 am/map")
      == refusal("am/map: not a whole cycle from `onair build`")
    for numbers in ["--every 1", "--for 1", "--every 0 --for 1", "--every 1 --for 0"] {
      expect run_command("watch am.air map {numbers}").exit_code == 2
    }
  })
}

test "a watcher stays awake while editions keep moving its file, and then sleeps" with scenarios {
  with_editions(trees.surge, () => {
    command = "watch a.air towns/daraga --every 1000 --for 600 {bulletins(7, gap: 25)}"
    expect run_command(command).stdout == "slot 218: new towns/daraga\n"
    trace = run_command("{command} --trace").stderr
    expect trace.count("staying awake") == 1

    // It overheard the file's listing, and has all of a check's pages only later.
    expect trace.lines().last_items(2)[0]
      == "slot 256: read a page; up to date; sleeping for 743 slots"
  })
}

// ## --max-size

test "watch collects a file of just --max-size bytes, and passes over a larger one" with scenarios {
  with_editions(trees.albay, () => {
    command = "watch a.air albay --every 300 --for 600"
    expect run_command("{command} --max-size 64") == watched(600, 28, [
      "slot 5: new albay/warning",
      "slot 68: new albay/shelter",
      "slot 108: new albay/drill",
    ])
    expect run_command("{command} --max-size 63 --start 3 --show") == watched(600, 28, [
      "slot 15: new albay/warning",
      "DRILL. Signal No. 2 over Albay.",
      "slot 108: new albay/drill",
    ])
  })
}

test "--max-size applies to a critical file, and to one that's watched by name" with scenarios {
  with_editions(trees.albay, () => {
    expect run_command("watch a.air . --every 300 --for 600 --max-size 0")
      == watched(600, 25, ["slot 108: new albay/drill"])
    expect run_command("watch a.air albay/map --every 300 --for 900 --max-size 359")
      == watched(900, 15, [])
  })
}

test "watch collects a file that was too large once it fits" with scenarios {
  with_editions(trees.albay, () => {
    expect run_command("watch a.air albay --every 300 --for 900 --max-size 100 --then 290 b.air")
      == watched(900, 34, [
        "slot 5: new albay/warning",
        "slot 68: new albay/shelter",
        "slot 108: new albay/drill",
        "slot 302: withdrawn albay/drill",
        "slot 305: changed albay/warning",
        "slot 342: new albay/roads",
      ])
  })
}

test "watch says when a held warning grows too large, and it's new once it fits" with scenarios {
  with_editions(trees.twin_indexes, () => {
    command = "watch c.air warnings --every 100 --for 400 --max-size 13 --show"
    expect run_command("{command} --then 50 d.air --then 250 c.air") == watched(400, 10, [
      "slot 4: new warnings/typhoon.txt",
      "Prepare.",
      "slot 102: oversize warnings/typhoon.txt",
      "slot 304: new warnings/typhoon.txt",
      "Prepare.",
    ])
  })
}

test "--max-size is a whole number, which may be more than any file has" with scenarios {
  with_editions(trees.albay, () => {
    command = "watch a.air albay --every 300 --for 600"
    for bytes in [360, 1 << 32, Int.max_value()] {
      expect run_command("{command} --max-size {bytes}") == run_command(command)
    }

    for bytes in ["2k", "-1", "1.5", ""] {
      refused = run_command("{command} --max-size {bytes}")
      expect refused.exit_code == 2 and refused.stdout == ""
      expect refused.stderr.contains("--max-size")
    }
  })
}
