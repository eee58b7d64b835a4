import ./samples { Place, Sketch, other_twin, source, twin, volume_of }
import ./volume { Volume }
import ./edition

// Reads the page of this number, in place of the one that the lead is for.
fn Lead.read_from(self, built: Volume, number: Size, watched: Span) -> Reading? {
  slot = samples.slot_of_page(built, number)
  sent = built.block_at(slot)
  heard = samples.decoded(sent)
  @read(heard, page.decode(heard.payload, slot), watched)
}

fn lead_to(built: Volume, folder: Str, watched: Span) -> Lead {
  number = built.pages.find_last_where(each => each.folder == folder) else panic("it has a page")
  id = PageId(edition.of_page(built.index_edition, folder), u32(number))
  Lead { page: id, folder, paths: watched, trust: :traced }
}

test "the root leads to each watched file once, and to one gap for any other watched path" (
  sketches: List<Sketch>,
) {
  built = volume_of(sketches)
  watched = span.of_tree(each("", "a", "a/d", "a.txt", "m/b/c", "q"))
  var leads: List<Lead> = [lead_to(built, "", watched)], listed = List<Text>(), gaps = List<Span>()
  while leads.pop() is some(next) {
    reading = next.read_from(built, next.page.number, watched) else panic("it's the right page")
    expect reading.is_sure
    leads.append(reading.links.map(link => link.0))
    listed.append(reading.files.map(file => file.0))
    gaps.extend(reading.gaps)
  }

  for place in Place.all {
    is_sent = samples.truth(built, place.path) is :delivered(_)
    expect listed.count(path => path == place.path) == Int(watched.has(place.path) and is_sent)
    expect gaps.count(gap => gap.has(place.path)) == Int(watched.has(place.path) and not is_sent)
  }
}

test "another page of the folder is read but isn't sure, and another folder's isn't read" {
  built = Volume(["a/1", "a/2", "a/3", "b/1"].map(path => source(path, :normal, 1)), 64)
  watched = span.of_tree("a")
  wanted = lead_to(built, "a/", watched)
  for number, other in built.pages {
    expect wanted.read_from(built, number, watched)?.is_sure
      == if other.folder == "a/" { number == wanted.page.number } else { none }
  }
}

test "a folder with the same mark can't lead to a page that wrongly leaves a file out" {
  built = Volume(["{twin}/w/1", "{other_twin}/w/2"].map(path => source(path, :normal, 1)), 64)
  watched = span.of_tree(twin)
  stand_in = lead_to(built, "{other_twin}/", watched).page.number
  reading = lead_to(built, "{twin}/", watched).read_from(built, stand_in, watched)
    else panic("the marks match")
  (inner, _) = reading.links[0]
  expect not reading.is_sure and inner.read_from(built, inner.page.number, watched) is none
}
