// These tests run the real main on a simulated machine.
import server/scenarios {
  CommandResult, check_all_or_nothing, check_concurrent, read_file_bytes, remove_file, run_command,
  write_file,
}
import ./edition
import ./samples
import ./trees { Tree, virac, virac_later }

// Runs a scene on a machine that has each of these folders, and its cycle in NAME.air.
fn with_editions(editions: [Tree], scene: fn()) {
  scenarios.run(main, autostart: false, () => {
    for tree in editions {
      for (path, contents) in tree.files { write_file("{tree.name}/{path}", contents) }

      files = tree.files.count(((path, _)) => path != "URGENCY").with_noun("file", "files")
      expect run_command("build {tree.name} -o {tree.name}.air --block-size {tree.block_size}")
        == CommandResult { stderr: "{files} in a cycle of {tree.slots} slots\n" }
    }

    scene()
  })
}

fn refusal(message: Str, exit_code: Int = 2) -> CommandResult {
  CommandResult { exit_code, stderr: "onair: {message}\n" }
}

test "build writes a cycle" with scenarios {
  with_editions(trees.day, () => {
    expect run_command("build am -o out")
      == CommandResult { stderr: "2 files in a cycle of 65 slots\n" }
    expect read_file_bytes("out")?.size == 12 + 65 * 256
  })
}

test "build says what's wrong with a folder, and writes nothing" with scenarios {
  with_editions(trees.day, () => {
    expect run_command("build x -o out") == refusal("x: no such file or folder")
    expect run_command("build am -o am/out")
      == refusal("--out is inside the folder, where it would be broadcast")
    write_file("am/shelters", "")
    expect run_command("build am -o out --block-size 64")
      == refusal("am/shelters: names can have 7 bytes at this --block-size")
    write_file("am/URGENCY", "critical wran\n")
    expect run_command("build am -o out")
      == refusal("am/URGENCY:1: that path has no file to broadcast")
    expect read_file_bytes("out") is none
  })
}

test "whatever fails, the transmitter finds the old cycle or the new one" with scenarios {
  with_editions(trees.day, () => {
    _ = run_command("build am -o out")
    check_all_or_nothing("build pm -o out")
  })
}

test "two builds at once act as if one ran after the other" with scenarios {
  with_editions(trees.day, () => check_concurrent("build am -o out", "build pm -o out"))
}

test "report lists the most urgent file first" with scenarios {
  with_editions(trees.day, () => {
    expect run_command("report am --bit-rate 2048").stdout == """
      Each slot carries 256 bytes, at 2048 bit/s.
      Slots in a cycle: 65 (0:01:05)
      Slots from one root page to the next: 5 (0:00:05)

      urgency     blocks  per cycle    worst wait     listening  file
      critical         2         13   8 (0:00:08)   5 (0:00:05)  warn/storm
      background      13          1  69 (0:01:09)  15 (0:00:15)  map

      """
  })
}

test "fetch prints the file, and what it cost" with scenarios {
  with_editions(trees.day, () => {
    expect run_command("fetch am.air warn/storm --start 1") == CommandResult {
      stdout: "Signal 2. ".repeat(30),
      stderr: "waited 8 slots, and listened for 5\n",
    }

    expect run_command("fetch am.air map --loss 40").stdout == "~".repeat(3000)
  })
}

test "a trace shows a new edition arriving mid-read" with scenarios {
  with_editions(trees.day, () => {
    fetched = run_command("fetch am.air warn/storm --then 3 pm.air --trace")
    expect fetched.stdout == "Signal 4! ".repeat(30)
    expect fetched.stderr == """
      slot 0: read a page that leads to another
      slot 1: found the file, and need 2 of 2 parts
      slot 2: got part 0
      slot 3: learned when the root page comes
      slot 4: read a page that leads to another
      slot 5: found a new edition of 2 parts, and dropped 1 of the old
      slot 6: got part 0
      slot 7: got part 1
      waited 8 slots, and listened for 8

      """
  })
}

test "fetch says why it has no file" with scenarios {
  with_editions(trees.day, () => {
    expect run_command("fetch am.air URGENCY")
      == refusal("URGENCY: no such file on the air (waited 1 slot, and listened for 1)", 1)
    expect run_command("fetch am.air map --loss 100 --patience 2")
      == refusal("map: gave up (waited 130 slots, and listened for 130)", 1)
    expect run_command("fetch am/map map")
      == refusal("am/map: not a whole cycle from `onair build`")
    expect run_command("fetch am.air map --then 9 pm.air --then 9 am.air")
      == refusal("--then: each edition must start after the one before it")
  })
}

test "simulate sums up a crowd, and a seed repeats it" with scenarios {
  with_editions(trees.day, () => {
    expect run_command("simulate pm --receivers 7 --loss 100").stdout == """
      urgency  delivered  withdrawn  gave up  restarted  mean wait  longest seen  mean listening
      normal           0          0        7          0          -             -               -

      """
    command = "simulate am --then 30 pm --loss 10 --receivers 50"
    first = run_command(command)
    expect first.stdout.lines().map(line => line.cut(' ').0)
      == ["urgency", "critical", "normal", "background"]
    expect run_command(command) == first and run_command("{command} --seed 1") != first
  })
}

test "schedule lists each slot" with scenarios {
  with_editions(trees.day, () => {
    expect run_command("schedule pm").stdout
      == "0 root page\n1 page 0, for /warn/\n2 part 0 of /warn/storm\n3 part 1 of /warn/storm\n"
  })
}

// The tests below hold the other commands to the bytes that `build` wrote with the same options.

table Width | option: Str          | block_size: Int {
  usual     | ""                   | 256
  tiny      | "--block-size 64"    | 64
  odd       | "--block-size 99"    | 99
  huge      | "--block-size 65535" | 65535
}

fn built_cycle(folder_name: Str, width: Width) -> Cycle {
  expect run_command("build {folder_name} -o out {width.option}").exit_code == 0
  built = cycle.parse(read_file_bytes("out") else []) else panic("build wrote no cycle")
  expect built.block_size == width.block_size
  built
}

// Returns the worst wait and the most listening of a receiver from each slot.
fn measured_costs(built: Cycle, path: Str) -> (Size, Size) {
  air = Channel(built)
  var wait = 0, listening = 0
  for start in 0..built.slots {
    reception = samples.fetch(air, path, start)
    expect reception.outcome is :delivered(_)
    wait = max(wait, reception.wait)
    listening = max(listening, reception.listening)
  }

  (wait, listening)
}

// Returns the number of each part of this file that's sent in a cycle.
fn parts_in(built: Cycle, file: Str) -> List<u32> {
  wanted = edition.of_file(file, read_file_bytes("am/{file}") else panic("the file is there"))
  List.filled_by(built.slots, slot => slot).filter_map(slot => {
    heard = samples.decoded(built.block_at(slot))
    if heard.kind is :part and heard.edition == wanted { heard.number } else { none }
  })
}

// This is how a count of slots is printed when each takes a second.
fn timed(slots: Size) -> Text {
  "{slots} (0:{(slots / 60).zero_pad(2)}:{(slots % 60).zero_pad(2)})"
}

fn squeezed(line: Str) -> Text { line.words().list().join(" ") }

test "report describes the cycle that build writes, at any block size" with scenarios {
  with_editions(trees.day, () => {
    width = each(Width.all)
    built = built_cycle("am", width)
    bit_rate = 8 * built.block_size
    lines =
      run_command("report am --bit-rate {bit_rate} {width.option}").stdout.lines().map(squeezed)
    expect lines.size == 7
    expect lines[0] == "Each slot carries {built.block_size} bytes, at {bit_rate} bit/s."
    expect lines[1] == "Slots in a cycle: {timed(built.slots)}"
    for at, (level, path) in [("critical", "warn/storm"), ("background", "map")] {
      parts = parts_in(built, path)
      repeats = parts.count(number => number == 0)
      (wait, listening) = measured_costs(built, path)
      expect lines[5 + at]
        == "{level} {parts.size / repeats} {repeats} {timed(wait)} {timed(listening)} {path}"
    }
  })
}

test "schedule lists the cycle that build writes, at any block size" with scenarios {
  with_editions(trees.day, () => {
    width = each(Width.all)
    built = built_cycle("am", width)
    listed = run_command("schedule am {width.option}").stdout
    expect listed.lines().size == built.slots
    for slot, line in listed.lines() {
      heard = samples.decoded(built.block_at(slot))
      match heard.kind {
        :root => expect line == "{slot} root page"
        :page => expect line.starts_with("{slot} page {heard.number}, for /")
        :part => {
          is_map = heard.payload[0] == '~'
          expect line
            == "{slot} part {heard.number} of /{if is_map { "map" } else { "warn/storm" }}"
        }
        :idle => expect line == "{slot} idle"
      }
    }
  })
}

test "simulate runs the cycle that build writes, at any block size" with scenarios {
  with_editions(trees.day, () => {
    width = each(Width.all)
    built = built_cycle("pm", width)
    (wait, _) = measured_costs(built, "warn/storm")

    // A change to the same edition costs nobody anything.
    options = "--bit-rate {8 * built.block_size} {width.option} {each("", "--then 5 pm")}"
    row = squeezed(run_command("simulate pm --receivers 100 {options}").stdout.lines()[1])
    expect row.starts_with("normal 100 0 0 0 ")
    expect row.split(' ').list()[7..9].join(" ") == timed(wait)
  })
}

test "the options for noise reach the receivers" with scenarios {
  with_editions(trees.day, () => {
    noisy = "fetch am.air map --loss 40"
    expect run_command("{noisy} --seed 1") != run_command(noisy)

    // Half of the blocks are lost, so one cycle is seldom enough.
    gave_up = ["", "--patience 1"].map(patience => {
      table = run_command("simulate pm --receivers 50 --loss 50 {patience}").stdout
      table.lines()[1].words().list()[3] != "0"
    })

    expect gave_up == [false, true]
  })
}

test "every --then goes on the air" with scenarios {
  with_editions(trees.day, () => {
    changes = "--then 1 am.air --then 2 am.air --then 3 am.air --then 4 pm.air"
    expect run_command("fetch am.air warn/storm --start 4 {changes}").stdout
      == "Signal 4! ".repeat(30)

    // Only pm has a normal file.
    expect run_command("simulate am {changes.replace(".air", "")}").stdout.contains("normal")
  })
}

// Returns the options that put b on the air after `gap` slots, and then a, and so on.
fn bulletins(count: Size, gap: Size = 30) -> Text {
  List.filled_by(count, at => "--then {(at + 1) * gap} {["b", "a"][at % 2]}.air").join(" ")
}

test "a town's advisory arrives while bulletins keep moving it" with scenarios {
  with_editions(trees.typhoon, () => {
    expect run_command("fetch a.air towns/virac --patience 2 {bulletins(7)}")
      == CommandResult { stdout: virac, stderr: "waited 139 slots, and listened for 56\n" }
  })
}

test "two misses, or noise alone, don't keep a receiver awake" with scenarios {
  with_editions(trees.typhoon, () => {
    expect run_command("fetch a.air towns/virac {bulletins(2)}")
      == CommandResult { stdout: virac, stderr: "waited 139 slots, and listened for 17\n" }
    expect run_command("fetch a.air towns/virac --loss 70 --seed 3")
      == CommandResult { stdout: virac, stderr: "waited 797 slots, and listened for 36\n" }
  })
}

test "a receiver that's staying awake notices that its file is changed or withdrawn"
    with scenarios {
  with_editions(trees.typhoon, () => {
    expect run_command("fetch a.air towns/virac {bulletins(4)} --then 128 c.air")
      == CommandResult { stdout: virac_later, stderr: "waited 197 slots, and listened for 114\n" }
    expect run_command("fetch a.air towns/naga {bulletins(3, gap: 29)} --then 116 c.air")
      == refusal("towns/naga: no such file on the air (waited 163 slots, and listened for 59)", 1)
  })
}

test "a trace marks the third miss, and has a line for each slot after it" with scenarios {
  with_editions(trees.typhoon, () => {
    trace = run_command("fetch a.air towns/virac {bulletins(7)} --trace").stderr
    lines = trace.lines()[12..]
    expect trace.count("staying awake") == 1
    expect lines[..3] == [
      "slot 95: learned when the root page comes; staying awake",
      "slot 96: read a page that leads to another",
      "slot 97: read a page that leads to another",
    ]
    expect lines[3] == "slot 98: heard nothing that it needs"
    expect lines.size == 45 and lines.last() == "waited 139 slots, and listened for 56"
    for at, line in lines[..44] { expect line.starts_with("slot {95 + at}: ") }
  })
}

fn watched(slots: Size, listening: Size, lines: [Str]) -> CommandResult {
  CommandResult {
    stdout: lines.map(line => "{line}\n").join(""),
    stderr: "watched {slots} slots, and listened for {listening}\n",
  }
}

test "watch announces each file once" with scenarios {
  with_editions(trees.surge, () => {
    expect run_command("watch a.air towns --every 200 --for 600 --start 3") == watched(600, 37, [
      "slot 43: new towns/naga",
      "slot 70: new towns/virac",
      "slot 133: new towns/daraga",
    ])
  })
}

test "watch announces what's changed and withdrawn" with scenarios {
  with_editions(trees.surge, () => {
    expect run_command(
      "watch a.air /towns/ --every 200 --for 600 --then 190 b.air --then 390 a.air"
    )
      == watched(600, 41, [
        "slot 43: new towns/naga",
        "slot 70: new towns/virac",
        "slot 133: new towns/daraga",
        "slot 256: withdrawn towns/naga",
        "slot 297: changed towns/virac",
        "slot 475: new towns/naga",
        "slot 502: changed towns/virac",
      ])
  })
}

test "watch shows a warning that comes and goes, and can wait for its folder" with scenarios {
  with_editions(trees.surge, () => {
    changes = "--then 90 b.air --then 190 a.air --then 290 b.air"
    expect run_command("watch a.air warn --every 100 --for 400 {changes} --show")
      == watched(400, 28, [
        "slot 4: new warn/b1",
        "DRILL. Signal No. 2 over Albay.",
        "slot 112: new warn/surge/albay",
        "DRILL. A surge of 3 m. Lumikas na ngayon.",
        "slot 210: withdrawn warn/surge/albay",
        "slot 320: new warn/surge/albay",
        "DRILL. A surge of 3 m. Lumikas na ngayon.",
      ])
    expect run_command("watch a.air warn/surge --every 100 --for 320 {changes}")
      == watched(320, 24, [
        "slot 112: new warn/surge/albay",
        "slot 210: withdrawn warn/surge/albay",
      ])
  })
}

test "watch keeps the parts of a file that a new edition only moves" with scenarios {
  with_editions(trees.surge, () => {
    expect run_command("watch a.air . --every 65 --for 300 --then 65 b.air").stdout.lines() == [
      "slot 4: new warn/b1",
      "slot 43: new towns/naga",
      "slot 73: new warn/surge/albay",
      "slot 114: new warnkey",
      "slot 116: new tides",
      "slot 126: withdrawn towns/naga",
      "slot 153: new towns/daraga",
      "slot 167: new towns/virac",
    ]
  })
}

test "watch prints a path as report does, and adds nothing to an empty file" with scenarios {
  with_editions([], () => {
    write_file("odd/a\nb", "")
    _ = run_command("build odd -o odd.air")
    expect run_command("watch odd.air {each(".", "/", "./")} --every 9 --for 5 --show")
      == watched(5, 2, ["slot 1: new a\u{fffd}b"])
  })
}

test "a watch's trace has a line for each slot that it listens in" with scenarios {
  with_editions(trees.day, () => {
    expect run_command("watch am.air warn --every 20 --for 9 --then 3 pm.air --trace").stderr == """
      slot 0: read a page
      slot 1: read a page; found the file, and need 2 of 2 parts (warn/storm)
      slot 2: got part 0 (warn/storm)
      slot 3: learned when the root page comes
      slot 4: read a page
      slot 5: read a page; found a new edition of 2 parts, and dropped 1 of the old (warn/storm)
      slot 6: got part 0 (warn/storm)
      slot 7: got the last part (warn/storm); sleeping for 12 slots
      watched 9 slots, and listened for 8

      """
  })
}

test "watch takes fetch's noise, and refuses bad arguments and cycles" with scenarios {
  with_editions(trees.day, () => {
    command = "watch am.air map --every {Int.max_value()} --for 300"
    expect run_command("{command} --loss 100") == watched(300, 300, [])
    expect run_command("{command} --loss 40") != run_command("{command} --loss 40 --seed 1")
    expect run_command("{command} --then 9 am/map")
      == refusal("am/map: not a whole cycle from `onair build`")
    for numbers in ["--every 1", "--for 1", "--every 0 --for 1", "--every 1 --for 0"] {
      expect run_command("watch am.air map {numbers}").exit_code == 2
    }
  })
}

test "a watcher stays awake while editions keep moving its file, and then sleeps" with scenarios {
  with_editions(trees.surge, () => {
    command = "watch a.air towns/daraga --every 1000 --for 600 {bulletins(7, gap: 25)}"
    expect run_command(command).stdout == "slot 218: new towns/daraga\n"
    trace = run_command("{command} --trace").stderr
    expect trace.count("staying awake") == 1

    // It overheard the file's listing, and has all of a check's pages only later.
    expect trace.lines().last_items(2)[0]
      == "slot 256: read a page; up to date; sleeping for 743 slots"
  })
}

test "watch collects a file of just --max-size bytes, and passes over a larger one" with scenarios {
  with_editions(trees.albay, () => {
    command = "watch a.air albay --every 300 --for 600"
    expect run_command("{command} --max-size 64") == watched(600, 28, [
      "slot 5: new albay/warning",
      "slot 68: new albay/shelter",
      "slot 108: new albay/drill",
    ])
    expect run_command("{command} --max-size 63 --start 3 --show") == watched(600, 28, [
      "slot 15: new albay/warning",
      "DRILL. Signal No. 2 over Albay.",
      "slot 108: new albay/drill",
    ])
  })
}

test "--max-size applies to a critical file, and to one that's watched by name" with scenarios {
  with_editions(trees.albay, () => {
    expect run_command("watch a.air . --every 300 --for 600 --max-size 0")
      == watched(600, 25, ["slot 108: new albay/drill"])
    expect run_command("watch a.air albay/map --every 300 --for 900 --max-size 359")
      == watched(900, 15, [])
  })
}

test "watch collects a file that was too large once it fits" with scenarios {
  with_editions(trees.albay, () => {
    expect run_command("watch a.air albay --every 300 --for 900 --max-size 100 --then 290 b.air")
      == watched(900, 34, [
        "slot 5: new albay/warning",
        "slot 68: new albay/shelter",
        "slot 108: new albay/drill",
        "slot 302: withdrawn albay/drill",
        "slot 305: changed albay/warning",
        "slot 342: new albay/roads",
      ])
  })
}

test "--max-size is a whole number, which may be more than any file has" with scenarios {
  with_editions(trees.albay, () => {
    command = "watch a.air albay --every 300 --for 600"
    for bytes in [360, 1 << 32, Int.max_value()] {
      expect run_command("{command} --max-size {bytes}") == run_command(command)
    }

    for bytes in ["2k", "-1", "1.5", ""] {
      refused = run_command("{command} --max-size {bytes}")
      expect refused.exit_code == 2 and refused.stdout == ""
      expect refused.stderr.contains("--max-size")
    }
  })
}

test "a warning isn't held up by many urgent files" with scenarios {
  with_editions([], () => {
    write_file("a/URGENCY", "critical warn\nurgent towns\n")
    write_file("a/warn/b1", "DRILL. Evacuate now.\n")
    for town in 10..60 { write_file("a/towns/t{town}", "Go to school {town}.\n") }
    write_file("b/URGENCY", "critical .\n")
    expect run_command("build a -o a.air --block-size 64").stderr.starts_with("51 files in a cycle")
    expect run_command("build b -o b.air --block-size 64")
      == CommandResult { stderr: "0 files in a cycle of 1 slot\n" }

    fetched = run_command("fetch a.air warn/b1 --then 61 b.air")
    expect fetched.stdout == "DRILL. Evacuate now.\n"
    expect fetched.exit_code == 0 and fetched.stderr.ends_with("listened for 3\n")
  })
}

test "the last warning can be lifted, and its folder keeps its line in URGENCY" with scenarios {
  with_editions(trees.day, () => {
    remove_file("am/warn/storm")
    for command in ["build am -o am.air", "schedule am", "report am", "simulate pm --then 5 am"] {
      expect run_command(command).exit_code == 0
    }

    expect run_command("fetch am.air warn/storm")
      == refusal("warn/storm: no such file on the air (waited 1 slot, and listened for 1)", 1)
  })
}

test "watch says when a held warning grows too large, and it's new once it fits" with scenarios {
  with_editions(trees.twin_indexes, () => {
    command = "watch c.air warnings --every 100 --for 400 --max-size 13 --show"
    expect run_command("{command} --then 50 d.air --then 250 c.air") == watched(400, 10, [
      "slot 4: new warnings/typhoon.txt",
      "Prepare.",
      "slot 102: oversize warnings/typhoon.txt",
      "slot 304: new warnings/typhoon.txt",
      "Prepare.",
    ])
  })
}

test "a path may start with a dot, and have empty names" with scenarios {
  with_editions(trees.twin_indexes, () => {
    command = "watch c.air ./warnings//./typhoon.txt --every 100 --for 200 --then 50 d.air"
    expect run_command(command) == watched(200, 6, [
      "slot 4: new warnings/typhoon.txt",
      "slot 103: changed warnings/typhoon.txt",
    ])
    expect run_command("watch c.air ./warnings --every 100 --for 500").stdout
      == "slot 4: new warnings/typhoon.txt\n"
    expect run_command("fetch c.air ./warnings/typhoon.txt").stdout == "Prepare.\n"
    for path in [".", "/", "./warnings/.", "warnings/.../typhoon.txt"] {
      missing = run_command("fetch c.air {path}")
      expect missing.exit_code == 1 and missing.stderr.starts_with("onair: {path}: no such file")
    }
  })
}

// Names that can be put between a path's own.
table Filler | text: Str {
  empty      | ""
  dot        | "."
}

type Fillers = List<Filler> where it.size <= 2

// Returns the path with some fillers before each of its names, and after the last.
fn respelled(path: Str, fillers: [Fillers]) -> Text {
  var names = List<Text>()
  for at, name in path.split('/').list() {
    names.append(fillers[at + 1].map(each => copy each.text) + [copy name])
  }

  (names + fillers[0].map(each => copy each.text)).join("/")
}

test "every spelling of a path gets the same answer, and any with .. is refused" (
  fillers: [Fillers; 4],
) with scenarios {
  with_editions(trees.day, () => {
    for command in ["fetch am.air", "watch am.air --every 40 --for 80"] {
      for path in [".", "warn", "warn/storm", "warn/...", "warn/.storm", "..warn"] {
        spelling = respelled(path, fillers)
        plain = run_command("{command} {path}")
        expect plain.exit_code != 2
        expect run_command("{command} {spelling}")
          == CommandResult { ..plain, stderr: plain.stderr.replace(" {path}: ", " {spelling}: ") }
      }

      for path in ["..", "../warn", "warn/..", "warn/../map"] {
        refused = run_command("{command} {respelled(path, fillers)}")
        expect refused.exit_code == 2 and refused.stdout == "" and refused.stderr.contains("PATH")
      }
    }
  })
}

test "a warning isn't called missing when a new index has the same digest" with scenarios {
  with_editions(trees.twin_indexes, () => {
    fetched = run_command("fetch c.air warnings/typhoon.txt --then 1 d.air")
    expect fetched.stdout == "Evacuate now.\n" and fetched.exit_code == 0
    expect run_command("watch c.air warnings --every 600 --for 1500 --then 601 d.air").stdout
      == "slot 4: new warnings/typhoon.txt\nslot 608: changed warnings/typhoon.txt\n"
  })
}
