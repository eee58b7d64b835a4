import system { FakeDisk }
import ./channel { Channel }
import ./cycle
import ./samples { fetch }
import ./urgency { Urgency }

with Fs, Disk, FileInfo, FileControl = FakeDisk.new()

// These are names that a walk might be tempted to pass over, or to take for one another.
table Name | text: Str {
  plain    | "a"
  capital  | "A"
  dotted   | "a.txt"
  hidden   | ".git"
  rules    | "URGENCY"
  lower    | "urgency"
  backup   | "URGENCY~"
  spaced   | " Las Piñas"
}

type Names = List<Name> where 1 <= it.size <= 6

// Expects the folder "tree" to be broadcast as just these files, going by what receivers get.
fn expect_on_air(files: Map<Text, List<u8>>) {
  built = read_volume("tree", 128)
  expect built.files.map(file => file.source.path) == files.keys().sorted()

  air = Channel(cycle.record(built))
  for path, contents in files { expect fetch(air, path, 0).outcome == :delivered(contents) }
}

test "every file of a tree is on the air, except its rules" (drawn: List<(Names, List<u8>)>) {
  Fs.files["tree/URGENCY"] = "# There are no rules.".bytes
  var files = Map<Text, List<u8>>()
  for (names, contents) in drawn {
    path = names.map(name => name.text).join("/")
    if samples.clashes(path, files.keys() + ["URGENCY"]) { continue }
    files[path] = contents
    Fs.files["tree/{path}"] = contents
  }

  expect_on_air(files)
}

test "hidden, empty and deep files are on the air, and so is any URGENCY but the rules" {
  deep = "d/".repeat(40) + "file"
  path = each(".hidden", ".git/a", "a/.hidden", "a/URGENCY", "URGENCY/a", "URGENCY.txt", deep)
  contents = List.filled(each(0, 300), u8(0xff))
  Fs.files["tree/{path}"] = contents
  expect_on_air(Map.of_pairs([(copy path, contents)]))
}

test "each file gets its level from the URGENCY at the top, and from no other" {
  Fs.files["tree/URGENCY"] = "critical a/b/c\nurgent .d\nbackground z".bytes
  for path in ["z", "a/b/c/x", "a/URGENCY", ".d"] { Fs.files["tree/{path}"] = "background .".bytes }

  levels = read_volume("tree", 128).files.map(file => (file.source.path, file.source.urgency))
  expect levels
    == [(".d", Urgency.urgent), ("a/URGENCY", :normal), ("a/b/c/x", :critical), ("z", :background)]
}

test "a file or a folder that can't be read stops the build, and isn't left out" {
  for path in ["URGENCY", "top", "a/b/c"] { Fs.files["tree/{path}"] = [] }
  Fs.denied = ["tree/{each("URGENCY", "top", "a/b", "a/b/c")}"]
  expect read_volume("tree", 128) fails io.Error { reason: :denied, .. }
}

test "a folder with no file below it isn't broadcast" {
  io.make_folders("tree/empty/inner")
  built = read_volume("tree", 128)
  expect built.files.is_empty() and built.schedule.cycle_slots() == 1
}

test "a long URGENCY is read to its end" {
  Fs.files["tree/URGENCY"] = ("# This is a comment.\n".repeat(10_000) + "critical a").bytes
  Fs.files["tree/a"] = []
  expect read_volume("tree", 128).files[0].source.urgency == :critical
}

// Expects a line for `scope` to be refused unless it exists, and to matter only if it has a file.
fn check_line(scope: Str, files: [Text], folders: [Text]) {
  has_file = files.any(path => scope == "." or "{path}/".starts_with("{scope}/"))
  is_folder = scope == "." or folders.any(path => "{path}/".starts_with("{scope}/"))
  Fs.files["tree/URGENCY"] = "critical ./{scope}".bytes
  if not has_file and not is_folder {
    expect read_volume("tree", 128) fails Unfit {
      message: "tree/URGENCY:1: that path has no file to broadcast",
    }

    return
  }

  built = read_volume("tree", 128)
  expect built.files.any(file => file.source.urgency is :critical) == has_file
  if has_file { return }

  Fs.files["tree/URGENCY"] = []
  expect cycle.record(built) == cycle.record(read_volume("tree", 128))
}

test "URGENCY may name any folder or broadcast file of a tree, and nothing else" (
  drawn: [(Names, Bool); 3],
) {
  io.make_folders("tree")
  var files = List<Text>(), folders = List<Text>(), scopes = Set<Text>()
  for (names, is_file) in drawn {
    texts = names.map(name => name.text)
    for depth in 1..=texts.size { scopes.add(texts[..depth].join("/")) }

    path = texts.join("/")
    if samples.clashes(path, files + folders + ["URGENCY"]) { continue }
    if is_file {
      Fs.files["tree/{path}"] = []
      files.push(path)
    } else {
      Fs.folders["tree/{path}"] = true
      folders.push(path)
    }
  }

  for scope in scopes.keys() + ["."] {
    check_line(scope, files, folders)
    check_line("{scope}s", files, folders)
  }
}
