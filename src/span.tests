// These are in the order of the index.
const paths: List<Text> = ["a", "a/b", "a/b/c", "a/bb", "a b", "a.txt", "ab", "é/é"]

expect paths.map(path => key_of(path)).is_sorted()

fn paths_in(stretch: Span) -> List<Text> { paths.filter(path => stretch.has(path)) }

test "a span has no path that only begins like its own" {
  expect paths_in(of_file("a/b")) == ["a/b"]
  expect paths_in(of_folder("a/")) == ["a/b", "a/b/c", "a/bb"]
  expect paths_in(of_tree("a/b")) == ["a/b", "a/b/c"]
  expect paths_in(of_tree("")) == paths
}

test "a clipped span has the paths that are in both" {
  expect of_folder("a/").clipped(of_tree("a/b")) == of_tree("a/b")
  expect of_tree("a/b").clipped(of_folder("a/")) == of_tree("a/b")
  expect of_file("a").clipped(of_folder("a/")) is none
}

test "the gaps have just the paths that aren't covered" (is_listed: [Bool; 8]) {
  whole = of_tree(each("", "a", "a/b", "ab"))
  listed = paths.filter(path => is_listed[paths.find(path) else panic("it's one of them")])
  expect whole.gaps(listed.map(path => of_file(path))).flat_map(gap => paths_in(gap))
    == paths_in(whole).filter(path => not listed.has(path))
}
