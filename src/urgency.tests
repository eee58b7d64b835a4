test "the closest rule wins, in any order" {
  rules = each("critical a\nbackground a/old/\n", "background ./a/old\ncritical a")
  expect assign(rules, ["a/x", "a/old/y", "ab", "z"]) == [:critical, :background, :normal, :normal]
}

test "a dot sets the level of everything else" {
  expect assign("background .\nurgent a", ["a", "b/c"]) == [:urgent, :background]
}

test "comments, tabs, spaces in names and files from Windows are understood" {
  rules = "\u{feff}# levels\r\n\r\n  urgent\tLas Piñas.txt \r\n"
  expect assign(rules, ["Las Piñas.txt"]) == [:urgent]
}

test "a mistake is reported with its line" {
  expect assign("\nhigh a", ["a"]) fails BadRule { line_number: 2, mistake: :unknown_level }
  expect assign("urgent", ["a"]) fails BadRule { line_number: 1, mistake: :no_path }
  expect assign("urgent a\nnormal a/", ["a"]) fails BadRule { line_number: 2, mistake: :repeated }
  expect assign("urgent warn", ["warnings/a"]) fails BadRule { line_number: 1, mistake: :no_match }
}
