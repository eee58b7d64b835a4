fn source(path: Str, level: Urgency = :normal) -> Source {
  Source { path, urgency: level, contents: [] }
}

fn outline(files: [Source], block_size: BlockSize) -> List<Text> {
  build(files, block_size).map(built => {
    names = built.entries.map(entry => match entry.child {
      :file(number) => "{entry.name}={number}"
      :folder(number) => "{entry.name}/{number}"
      :range(number) => "{entry.name}..{number}"
    })

    "/{built.folder} {built.urgency.name}: {names.join(" ")}"
  })
}

test "a folder is as urgent as its most urgent file, and lists its names in order" {
  files = [source("a.txt"), source("a/b/c", :critical), source("a/d"), source("e/f", :background)]
  expect outline(files, 256) == [
    "/a/b/ critical: c=1",
    "/a/ critical: b/0 d=2",
    "/e/ background: f=3",
    "/ critical: a/1 a.txt=0 e/2",
  ]
}

test "a large folder becomes a tree, in which only the way to an urgent file is urgent" {
  expect outline([source("a"), source("b"), source("c", :urgent)], 64) == [
    "/ normal: a=0",
    "/ normal: b=1",
    "/ urgent: c=2",
    "/ normal: a..0 b..1",
    "/ urgent: c..2",
    "/ urgent: a..3 c..4",
  ]
}

test "an empty volume still has a root" { expect outline([], 64) == ["/ background: "] }

test "a name has to fit on a page" {
  expect outline([source("1234567"), source("abcdefg")], 64).size == 3
  expect outline([source("a/12345678/b")], 64) fails NameTooLong { path: "a/12345678", max_size: 7 }
}

test "a path is followed through ranges and folders, and only to a file" {
  pages = build([source("a"), source("b/c"), source("d")], 64)
  expect find(pages, "b/c") == Route { pages: [6, 4, 2, 0], file: 1 }
  expect find(pages, each("", "A", "a/", "a/c", "b", "b/", "c", "b/c/d", "e")) is none
}
