test plain_path {
  "a/b"       => "a/b"
  "/a/b"      => "a/b"
  "./a//b/."  => "a/b"
  "a/"        => "a"
  "."         => ""
  ".a/.../b." => ".a/.../b."
}

test "no receiver or watcher can be given a path with an empty name or a dot" {
  expect PlainPath.of(each("a//b", "//c", "a/", "/a/b", ".", "a/./b")) is none
}

test "a folder ends in a slash, unless it's the top" {
  expect [0, 1, 2].map(depth => folder_at("a/b/c", depth)) == ["", "a/", "a/b/"]
  expect parent_of("a/b/c") == "a/b/" and parent_of("a") == "" and parent_of("") == ""
  expect as_folder("a/b") == "a/b/" and as_folder("") == ""
}
