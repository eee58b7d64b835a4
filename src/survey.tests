import ./samples { source }
import ./volume { Volume }

fn volume_with(paths: [Str]) -> Volume { Volume(paths.map(path => source(path, :normal, 1)), 64) }

// Returns whether something had led to the page.
fn Survey.hear(edit self, built: Volume, number: Size) -> Bool {
  slot = samples.slot_of_page(built, number)
  sent = built.block_at(slot)
  heard = samples.decoded(sent)
  @read(heard, page.decode(heard.payload, slot), span.of_tree("")) is not none
}

test "a survey ends when it has heard each page of one index after the page that leads to it" {
  (one, other) = (volume_with(["a/b/c"]), volume_with(["a/b/d"]))
  var pages = Survey([])
  expect not pages.hear(one, 1)
  expect pages.hear(one, 2) and pages.hear(one, 1)
  expect pages.hear(other, 2) and not pages.hear(other, 0)
  expect pages.hear(one, 2) and not pages.has_read_all_of(one.index_edition)
  expect not pages.has_read_all_of(other.index_edition)
  expect pages.hear(one, 0) and pages.has_read_all_of(one.index_edition)
}

test "a page that a check was waiting for can be read at once, but isn't the whole index" {
  built = volume_with(["a/b"])
  id = PageId(edition.of_page(built.index_edition, "a/"), 0)
  var pages = Survey([Lead { page: id, folder: "a/", paths: span.of_folder("a/"), trust: :traced }])
  expect pages.hear(built, 0) and not pages.has_read_all_of(built.index_edition)
  expect pages.hear(built, 1) and pages.has_read_all_of(built.index_edition)
}

test "a page that a check wasn't sure of isn't taken over" {
  built = volume_with(["a/b"])
  id = PageId(edition.of_page(built.index_edition, "a/"), 0)
  trust = each(lead.Trust.marked, :adrift)
  var pages = Survey([Lead { page: id, folder: "a/", paths: span.of_folder("a/"), trust }])
  expect not pages.hear(built, 0)
}
