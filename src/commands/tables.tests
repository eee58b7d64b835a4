// The commands that describe a folder's cycle: report, schedule and simulate.
import server/scenarios { read_file_bytes, run_command, write_file }
import /src/channel { Channel }
import /src/cycle { Cycle }
import /src/edition
import /src/main { with_editions }
import /src/samples
import /src/trees

test "report lists the most urgent file first" with scenarios {
  with_editions(trees.day, () => {
    expect run_command("report am --bit-rate 2048").stdout == """
      Each slot carries 256 bytes, at 2048 bit/s.
      Slots in a cycle: 65 (0:01:05)
      Slots from one root page to the next: 5 (0:00:05)

      urgency     blocks  per cycle    worst wait     listening  file
      critical         2         13   8 (0:00:08)   5 (0:00:05)  warn/storm
      background      13          1  69 (0:01:09)  15 (0:00:15)  map

      """
  })
}

test "report rounds its times up" with scenarios {
  with_editions(trees.coast, () => {
    expect run_command("report v --block-size 100 --bit-rate 300").stdout == """
      Each slot carries 100 bytes, at 300 bit/s.
      Slots in a cycle: 35 (0:01:34)
      Slots from one root page to the next: 7 (0:00:19)

      urgency     blocks  per cycle    worst wait    listening  file
      critical         1          5  10 (0:00:27)  5 (0:00:14)  warn/b1
      normal           1          5  12 (0:00:32)  4 (0:00:11)  roads
      background       5          1  41 (0:01:50)  8 (0:00:22)  tides

      """
  })
}

test "schedule lists each slot" with scenarios {
  with_editions(trees.day, () => {
    expect run_command("schedule pm").stdout
      == "0 root page\n1 page 0, for /warn/\n2 part 0 of /warn/storm\n3 part 1 of /warn/storm\n"
  })
}

test "schedule shows the same pages in each frame, and a background file's parts in turn"
    with scenarios {
  with_editions(trees.coast, () => {
    frame = [
      "root page", "page 2, for /", "page 0, for /warn/", "part 0 of /warn/b1", "page 1, for /",
      "part 0 of /roads",
    ]
    expect run_command("schedule v --block-size 100").stdout
      == List
        .filled_by(35, slot => {
          if frame.get(slot % 7) is some(what) {
            "{slot} {what}\n"
          } else {
            "{slot} part {slot / 7} of /tides\n"
          }
        })
        .join("")
  })
}

test "simulate sums up a crowd, and a seed repeats it" with scenarios {
  with_editions(trees.day, () => {
    expect run_command("simulate pm --receivers 7 --loss 100").stdout == """
      urgency  delivered  withdrawn  gave up  restarted  mean wait  longest seen  mean listening
      normal           0          0        7          0          -             -               -

      """
    command = "simulate am --then 30 pm --loss 10 --receivers 50"
    first = run_command(command)
    expect first.stdout.lines().map(line => line.cut(' ').0)
      == ["urgency", "critical", "normal", "background"]
    expect run_command(command) == first and run_command("{command} --seed 1") != first
  })
}

test "simulate has a row only for a level that was asked for, even if nobody got a file"
    with scenarios {
  with_editions([], () => {
    write_file("s/URGENCY", "urgent .\n")
    write_file("s/roads", "The river road is closed.\n")
    expect run_command("simulate s --receivers 5 --loss 100").stdout == """
      urgency  delivered  withdrawn  gave up  restarted  mean wait  longest seen  mean listening
      urgent           0          0        5          0          -             -               -

      """
  })
}

// ## Each is held to the bytes that `build` wrote with the same options

table Width | option: Str          | block_size: Int {
  usual     | ""                   | 256
  tiny      | "--block-size 64"    | 64
  odd       | "--block-size 99"    | 99
  huge      | "--block-size 65535" | 65535
}

fn built_cycle(folder_name: Str, width: Width) -> Cycle {
  expect run_command("build {folder_name} -o out {width.option}").exit_code == 0
  built = cycle.parse(read_file_bytes("out") else []) else panic("build wrote no cycle")
  expect built.block_size == width.block_size
  built
}

// Returns the worst wait and the most listening of a receiver from each slot.
fn measured_costs(built: Cycle, path: Str) -> (Size, Size) {
  air = Channel(built)
  var wait = 0, listening = 0
  for start in 0..built.slots {
    reception = samples.fetch(air, path, start)
    expect reception.outcome is :delivered(_)
    wait = max(wait, reception.wait)
    listening = max(listening, reception.listening)
  }

  (wait, listening)
}

// Returns the number of each part of this file that's sent in a cycle.
fn parts_in(built: Cycle, file: Str) -> List<u32> {
  wanted = edition.of_file(file, read_file_bytes("am/{file}") else panic("the file is there"))
  List.filled_by(built.slots, slot => slot).filter_map(slot => {
    heard = samples.decoded(built.block_at(slot))
    if heard.kind is :part and heard.edition == wanted { heard.number } else { none }
  })
}

// This is how a count of slots is printed when each takes a second.
fn timed(slots: Size) -> Text {
  "{slots} (0:{(slots / 60).zero_pad(2)}:{(slots % 60).zero_pad(2)})"
}

fn squeezed(line: Str) -> Text { line.words().list().join(" ") }

test "report describes the cycle that build writes, at any block size" with scenarios {
  with_editions(trees.day, () => {
    width = each(Width.all)
    built = built_cycle("am", width)
    bit_rate = 8 * built.block_size
    lines =
      run_command("report am --bit-rate {bit_rate} {width.option}").stdout.lines().map(squeezed)
    expect lines.size == 7
    expect lines[0] == "Each slot carries {built.block_size} bytes, at {bit_rate} bit/s."
    expect lines[1] == "Slots in a cycle: {timed(built.slots)}"
    for at, (level, path) in [("critical", "warn/storm"), ("background", "map")] {
      parts = parts_in(built, path)
      repeats = parts.count(number => number == 0)
      (wait, listening) = measured_costs(built, path)
      expect lines[5 + at]
        == "{level} {parts.size / repeats} {repeats} {timed(wait)} {timed(listening)} {path}"
    }
  })
}

test "schedule lists the cycle that build writes, at any block size" with scenarios {
  with_editions(trees.day, () => {
    width = each(Width.all)
    built = built_cycle("am", width)
    listed = run_command("schedule am {width.option}").stdout
    expect listed.lines().size == built.slots
    for slot, line in listed.lines() {
      heard = samples.decoded(built.block_at(slot))
      match heard.kind {
        :root => expect line == "{slot} root page"
        :page => expect line.starts_with("{slot} page {heard.number}, for /")
        :part => {
          is_map = heard.payload[0] == '~'
          expect line
            == "{slot} part {heard.number} of /{if is_map { "map" } else { "warn/storm" }}"
        }
        :idle => expect line == "{slot} idle"
      }
    }
  })
}

test "simulate runs the cycle that build writes, at any block size" with scenarios {
  with_editions(trees.day, () => {
    width = each(Width.all)
    built = built_cycle("pm", width)
    (wait, _) = measured_costs(built, "warn/storm")

    // A change to the same edition costs nobody anything.
    options = "--bit-rate {8 * built.block_size} {width.option} {each("", "--then 5 pm")}"
    row = squeezed(run_command("simulate pm --receivers 100 {options}").stdout.lines()[1])
    expect row.starts_with("normal 100 0 0 0 ")
    expect row.split(' ').list()[7..9].join(" ") == timed(wait)
  })
}
