// Urgency levels, and the rules that give one to each file.
//
//   critical    warnings
//   background  warnings/archive
//
// A rule names a file or a folder, or `.` for the whole volume. The closest one to a file wins.

// The levels go from most to least urgent. `weight` is how much a wait for such a file counts.
pub table Urgency | weight: Size {
  critical        | 64
  urgent          | 16
  normal          | 4
  background      | 1
}

pub const level_count = Urgency.all.size

claim every one: Urgency {
  every other: Urgency { (Int(one) <= Int(other)) == (one.weight >= other.weight) }
}

pub table Mistake | message: Str {
  unknown_level   | "the level must be critical, urgent, normal or background"
  no_path         | "a path must follow the level"
  repeated        | "that path already has a level"
  no_such_path    | "that path has no file to broadcast"
}

pub data BadRule { line_number: Int, mistake: Mistake }

const blank = ascii_set(" \t")

data Rule { line_number: Int, level: Urgency, path_exists: Bool = false }

// Returns the level of each path. A rule for a path that doesn't exist is refused, because a
// misspelled one would quietly leave a warning at the normal level. The top and `folders` exist
// even if they're empty.
pub fn assign(rules_text: Str, paths: [Text], folders: [Text] = []) -> List<Urgency> fails BadRule {
  var rules = parse(rules_text), levels = List<Urgency>()
  for path in paths {
    var closest: Urgency? = none
    for scope in scopes_of(path) {
      edit rule = rules.get(scope) else continue
      rule.path_exists = true
      if closest is none { closest = rule.level }
    }

    levels.push(closest else :normal)
  }

  for folder in folders + ["."] {
    if edit rules.get(folder) is some(rule) { rule.path_exists = true }
  }

  for _, rule in rules {
    if not rule.path_exists {
      fail BadRule { line_number: rule.line_number, mistake: :no_such_path }
    }
  }

  levels
}

fn parse(text: Str) -> Map<Text, Rule> {
  var rules = Map<Text, Rule>()
  for index, raw_line in text.trim_prefix("\u{feff}").lines() {
    line_number = index + 1
    line = raw_line.trim()
    if line.is_empty() or line.starts_with("#") { continue }
    gap = line.find_in(blank) else line.size
    level = Urgency.from_name(line[..gap])
      else fail BadRule { line_number, mistake: :unknown_level }
    path = line[gap..].trim().trim_suffix("/").trim_prefix("./")
    if path.is_empty() { fail BadRule { line_number, mistake: :no_path } }
    if rules.has(path) { fail BadRule { line_number, mistake: :repeated } }
    rules[path] = Rule { line_number, level }
  }

  rules
}

// Returns the path, and then each folder that it's in, from the inside out.
fn scopes_of(path: Str) -> List<Str> {
  var scopes: List<Str> = [path], rest = path
  while rest.find_last('/') is some(slash) {
    rest = rest[..slash]
    scopes.push(rest)
  }

  scopes.push(".")
  scopes
}
