import server/scenarios {
  CommandResult, check_all_or_nothing, check_concurrent, read_file_bytes, remove_file, run_command,
  write_file,
}
import /src/main { refusal, with_editions }
import /src/trees

test "build writes a cycle" with scenarios {
  with_editions(trees.day, () => {
    expect run_command("build am -o out")
      == CommandResult { stderr: "2 files in a cycle of 65 slots\n" }
    expect read_file_bytes("out")?.size == 12 + 65 * 256
  })
}

test "build says what's wrong with a folder, and writes nothing" with scenarios {
  with_editions(trees.day, () => {
    expect run_command("build x -o out") == refusal("x: no such file or folder")
    expect run_command("build am -o am/out")
      == refusal("--out is inside the folder, where it would be broadcast")
    write_file("am/shelters", "")
    expect run_command("build am -o out --block-size 64")
      == refusal("am/shelters: names can have 7 bytes at this --block-size")
    write_file("am/URGENCY", "critical wran\n")
    expect run_command("build am -o out")
      == refusal("am/URGENCY:1: that path has no file to broadcast")
    write_file("am/URGENCY", "# Levels\ncritical wran\n")
    expect run_command("report am") == refusal("am/URGENCY:2: that path has no file to broadcast")
    expect read_file_bytes("out") is none
  })
}

test "whatever fails, the transmitter finds the old cycle or the new one" with scenarios {
  with_editions(trees.day, () => {
    _ = run_command("build am -o out")
    check_all_or_nothing("build pm -o out")
  })
}

test "two builds at once act as if one ran after the other" with scenarios {
  with_editions(trees.day, () => check_concurrent("build am -o out", "build pm -o out"))
}

// ## Levels

test "a warning isn't held up by many urgent files" with scenarios {
  with_editions([], () => {
    write_file("a/URGENCY", "critical warn\nurgent towns\n")
    write_file("a/warn/b1", "DRILL. Evacuate now.\n")
    for town in 10..60 { write_file("a/towns/t{town}", "Go to school {town}.\n") }
    write_file("b/URGENCY", "critical .\n")
    expect run_command("build a -o a.air --block-size 64").stderr.starts_with("51 files in a cycle")
    expect run_command("build b -o b.air --block-size 64")
      == CommandResult { stderr: "0 files in a cycle of 1 slot\n" }

    fetched = run_command("fetch a.air warn/b1 --then 61 b.air")
    expect fetched.stdout == "DRILL. Evacuate now.\n"
    expect fetched.exit_code == 0 and fetched.stderr.ends_with("listened for 3\n")
  })
}

test "the last warning can be lifted, and its folder keeps its line in URGENCY" with scenarios {
  with_editions(trees.day, () => {
    remove_file("am/warn/storm")
    for command in ["build am -o am.air", "schedule am", "report am", "simulate pm --then 5 am"] {
      expect run_command(command).exit_code == 0
    }

    expect run_command("fetch am.air warn/storm")
      == refusal("warn/storm: no such file on the air (waited 1 slot, and listened for 1)", 1)
  })
}
