test "the closest rule wins, in any order" {
  rules = each("critical a\nbackground a/old/\n", "background ./a/old\ncritical a")
  expect assign(rules, ["a/x", "a/old/y", "ab", "z"]) == [:critical, :background, :normal, :normal]
}

test "a dot sets the level of everything else" {
  expect assign("background .\nurgent a", ["a", "b/c"]) == [:urgent, :background]
}

test "comments, tabs, spaces in names and files from Windows are understood" {
  rules = "\u{feff}# levels\r\n\r\n  urgent\tLas Piñas.txt \r\n"
  expect assign(rules, ["Las Piñas.txt"]) == [:urgent]
}

test "a mistake is reported with its line" {
  expect assign("\nhigh a", ["a"]) fails BadRule { line_number: 2, mistake: :unknown_level }
  expect assign("urgent", ["a"]) fails BadRule { line_number: 1, mistake: :no_path }
  expect assign("urgent a\nnormal a/", ["a"]) fails BadRule { line_number: 2, mistake: :repeated }
  expect assign("urgent warn", ["warnings/a"]) fails BadRule {
    line_number: 1,
    mistake: :no_such_path,
  }
}

test "a rule reaches a file however far below it" {
  deep = "d/".repeat(40) + "file"
  expect assign("critical {each(".", "d", "d/d/d", deep)}", [deep]) == [:critical]
}

// One name begins with the other, and there are so few that rules often overlap.
type Name = a | ab
type Names = List<Name> where 1 <= it.size <= 6

// A file, and perhaps a rule for the path that its first few names make.
data Drawn { names: Names, depth: u8, level: Urgency? }

fn path_of(names: [Name]) -> Text { names.map(name => name.name).join("/") }

// This is the plain version. An empty scope is the whole volume.
fn plain_level(rules: Map<Text, Urgency>, path: Str) -> Urgency {
  covering = rules.keys().filter(scope => scope == "" or "{path}/".starts_with("{scope}/"))
  longest = covering.max_by(scope => scope.size) else return :normal
  rules.get(longest) else panic("that's one of the keys")
}

test "each file has the level of the longest rule that covers it" (files: List<Drawn>) {
  var rules = Map<Text, Urgency>()
  for file in files {
    if file.level is some(level) {
      rules[path_of(file.names.first_items(file.depth % 7))] = level
    }
  }

  lines = rules.map((scope, level) => "{level.name} {if scope == "" { "." } else { scope }}")
  paths = files.map(file => path_of(file.names))
  expect assign(lines.join("\n"), paths) == paths.map(path => plain_level(rules, path))
}
