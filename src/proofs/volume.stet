// The steps from a page's bytes to what a receiver learns from them.
part of volume

proof fn page_is_true(
  built: Volume,
  number: Size,
  entries: [page.Entry],
  payload: List<u8>,
  now: Size,
) {
  require number < built.pages.size, built.are_true(entries, built.pages[number].entries)
  require page.lists(payload, entries, now)
  claim built.is_true_page(payload, number, now)

  prove every at, entry in built.pages[number].entries {
    every heard: Target {
      if page.is_read_as(entries[at].target, heard, now) { built.is_true(heard, entry.child) }
    }
  } by {
    reading_keeps_the_truth(built, entries[at].target, heard, entry.child, now)
  }
}

proof fn reading_keeps_the_truth(
  built: Volume,
  sent: Target,
  heard: Target,
  child: Child,
  now: Size,
) {
  require built.is_true(sent, child), page.is_read_as(sent, heard, now)
  claim built.is_true(heard, child)

  if sent is :file(listing) and heard is :file(read) and child is :file(number) {
    prove every part in 0..built.files[number].blocks {
      every slot: Size {
        read.track.falls_on(part, slot) == listing.track.falls_on(part, slot)
      }
    } by {
      page.reading_keeps_the_beat(sent, heard, now, slot - listing.track.offset(part))
    }
  }
}
