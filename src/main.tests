// These tests, and those in commands/, run the real main on a simulated machine. The ones here are
// for what several commands share.
import server/scenarios { CommandResult, run_command, write_file }
import ./trees { Tree }

// Runs a scene on a machine that has each of these folders, and its cycle in NAME.air.
pub fn with_editions(editions: [Tree], scene: fn()) {
  scenarios.run(main, autostart: false, () => {
    for tree in editions {
      for (path, contents) in tree.files { write_file("{tree.name}/{path}", contents) }

      files = tree.files.count(((path, _)) => path != "URGENCY").with_noun("file", "files")
      expect run_command("build {tree.name} -o {tree.name}.air --block-size {tree.block_size}")
        == CommandResult { stderr: "{files} in a cycle of {tree.slots} slots\n" }
    }

    scene()
  })
}

pub fn refusal(message: Str, exit_code: Int = 2) -> CommandResult {
  CommandResult { exit_code, stderr: "onair: {message}\n" }
}

// What a watch prints.
pub fn watched(slots: Size, listening: Size, lines: [Str]) -> CommandResult {
  CommandResult {
    stdout: lines.map(line => "{line}\n").join(""),
    stderr: "watched {slots} slots, and listened for {listening}\n",
  }
}

// Returns the options that put b on the air after `gap` slots, and then a, and so on.
pub fn bulletins(count: Size, gap: Size = 30) -> Text {
  List.filled_by(count, at => "--then {(at + 1) * gap} {["b", "a"][at % 2]}.air").join(" ")
}

// ## Noise and new editions

test "the options for noise reach the receivers" with scenarios {
  with_editions(trees.day, () => {
    noisy = "fetch am.air map --loss 40"
    expect run_command("{noisy} --seed 1") != run_command(noisy)

    // Half of the blocks are lost, so one cycle is seldom enough.
    gave_up = ["", "--patience 1"].map(patience => {
      table = run_command("simulate pm --receivers 50 --loss 50 {patience}").stdout
      table.lines()[1].words().list()[3] != "0"
    })

    expect gave_up == [false, true]
  })
}

test "every --then goes on the air" with scenarios {
  with_editions(trees.day, () => {
    changes = "--then 1 am.air --then 2 am.air --then 3 am.air --then 4 pm.air"
    expect run_command("fetch am.air warn/storm --start 4 {changes}").stdout
      == "Signal 4! ".repeat(30)

    // Only pm has a normal file.
    expect run_command("simulate am {changes.replace(".air", "")}").stdout.contains("normal")
  })
}

test "a warning isn't called missing when a new index has the same digest" with scenarios {
  with_editions(trees.twin_indexes, () => {
    fetched = run_command("fetch c.air warnings/typhoon.txt --then 1 d.air")
    expect fetched.stdout == "Evacuate now.\n" and fetched.exit_code == 0
    expect run_command("watch c.air warnings --every 600 --for 1500 --then 601 d.air").stdout
      == "slot 4: new warnings/typhoon.txt\nslot 608: changed warnings/typhoon.txt\n"
  })
}

// ## Paths

test "a path may start with a dot, and have empty names" with scenarios {
  with_editions(trees.twin_indexes, () => {
    command = "watch c.air ./warnings//./typhoon.txt --every 100 --for 200 --then 50 d.air"
    expect run_command(command) == watched(200, 6, [
      "slot 4: new warnings/typhoon.txt",
      "slot 103: changed warnings/typhoon.txt",
    ])
    expect run_command("watch c.air ./warnings --every 100 --for 500").stdout
      == "slot 4: new warnings/typhoon.txt\n"
    expect run_command("fetch c.air ./warnings/typhoon.txt").stdout == "Prepare.\n"
    for path in [".", "/", "./warnings/.", "warnings/.../typhoon.txt"] {
      missing = run_command("fetch c.air {path}")
      expect missing.exit_code == 1 and missing.stderr.starts_with("onair: {path}: no such file")
    }
  })
}

// Names that can be put between a path's own.
table Filler | text: Str {
  empty      | ""
  dot        | "."
}

type Fillers = List<Filler> where it.size <= 2

// Returns the path with some fillers before each of its names, and after the last.
fn respelled(path: Str, fillers: [Fillers]) -> Text {
  var names = List<Text>()
  for at, name in path.split('/').list() {
    names.append(fillers[at + 1].map(each => copy each.text) + [copy name])
  }

  (names + fillers[0].map(each => copy each.text)).join("/")
}

test "every spelling of a path gets the same answer, and any with .. is refused" (
  fillers: [Fillers; 4],
) with scenarios {
  with_editions(trees.day, () => {
    for command in ["fetch am.air", "watch am.air --every 40 --for 80"] {
      for path in [".", "warn", "warn/storm", "warn/...", "warn/.storm", "..warn"] {
        spelling = respelled(path, fillers)
        plain = run_command("{command} {path}")
        expect plain.exit_code != 2
        expect run_command("{command} {spelling}")
          == CommandResult { ..plain, stderr: plain.stderr.replace(" {path}: ", " {spelling}: ") }
      }

      for path in ["..", "../warn", "warn/..", "warn/../map"] {
        refused = run_command("{command} {respelled(path, fillers)}")
        expect refused.exit_code == 2 and refused.stdout == "" and refused.stderr.contains("PATH")
      }
    }
  })
}
