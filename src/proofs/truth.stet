// What it means for a block to tell the truth.
part of volume

// Whether a receiver that decodes these bytes in slot `now` learns only what's true.
pub spec fn Volume.is_true_block(self, bytes: [u8], now: Size) -> Bool {
  block.decode(bytes) is some(heard) and @tells_truth(heard, now)
}

pub spec fn Volume.tells_truth(self, heard: Block, now: Size) -> Bool {
  @is_next_root(now + heard.to_root, now) and match @cargo_at(now) {
    none => heard.kind is :idle
    some(:page(number)) => heard.kind == (if number == @root() { block.Kind.root } else { :page })
      and heard.number == number
      and @is_page_edition(heard.edition, number)
      and @is_true_page(heard.payload, number, now)
    some(:part(owner, number)) => heard.kind is :part
      and heard.number == number
      and @files.get(owner) is some(file)
      and heard.edition == file.edition
      and block.has_part_of(heard.payload, file.source.contents, number)
  }
}

pub spec fn Volume.is_page_edition(self, marked: Edition, number: Size) -> Bool {
  @pages.get(number) is some(listed) and marked == edition.of_page(@index_edition, listed.folder)
}

// Whether `slot` is the first after `now` that has the root page.
pub spec fn Volume.is_next_root(self, slot: Int, now: Size) -> Bool {
  slot > now and every later: Size {
    if now < later <= slot {
      (@cargo_at(later) is some(:page(number)) and number == @root()) == (later == slot)
    }
  }
}

// Whether any name that's looked up in these bytes gets the truth about the entry that covers it,
// and a wait that ends at that target's very next airing.
pub spec fn Volume.is_true_page(self, payload: [u8], number: Size, now: Size) -> Bool {
  listed = @pages.get(number) else return false
  every name: List<u8> {
    page.look_up(payload, name, now) returns found
      and match listed.entries.last_where(entry => entry.covers(name)) {
        none => found is none
        some(entry) => found is some(target)
          and @is_true(target, entry.child)
          and now < target.beat().first <= now + target.beat().period
      }
  }
}

spec fn Volume.are_true(self, entries: [page.Entry], listed: [index.Entry]) -> Bool {
  entries.size == listed.size and every at, entry in listed {
    entries[at].name == entry.name and @is_true(entries[at].target, entry.child)
  }
}

// Whether the target leads to this child, and gives just the slots that it's sent in.
pub spec fn Volume.is_true(self, target: Target, child: Child) -> Bool {
  match child {
    :folder(number) =>
      target is :folder(link) and link.number == number and @keeps(link.beat, :page(number))
    :range(number) =>
      target is :range(link) and link.number == number and @keeps(link.beat, :page(number))
    :file(number) => target is :file(listing)
      and @files.get(number) is some(file)
      and listing.edition == file.edition
      and listing.size == file.source.contents.size
      and @is_true_track(listing.track, number)
  }
}

pub spec fn Volume.is_true_track(self, timing: Track, number: Size) -> Bool {
  file = @files.get(number) else return false
  timing.has_room_for(file.blocks) and every part in 0..file.blocks {
    every slot: Size {
      timing.falls_on(part, slot) == (@cargo_at(slot) == :part(number, part))
    }
  }
}

// Whether the cargo is sent in each slot that the beat falls on, and in no other.
pub spec fn Volume.keeps(self, timing: Beat, cargo: Cargo) -> Bool {
  every slot: Size { timing.falls_on(slot) == (@cargo_at(slot) == cargo) }
}

// Whether these are the true times of the pages that the file's path leads through, and of its
// parts.
pub spec fn Volume.is_itinerary(self, trip: Itinerary, number: Size) -> Bool {
  file = @files.get(number) else return false
  @keeps_route(trip.route, index.route_from(@pages, @root(), file.source.path, 0))
    and trip.parts.size == file.blocks
    and every part, timing in trip.parts { @keeps(timing, :part(number, part)) }
}

pub spec fn Volume.keeps_route(self, route: [Beat], pages: [Size]) -> Bool {
  route.size == pages.size and every at, number in pages { @keeps(route[at], :page(number)) }
}

// ## The steps from a page's bytes to what a receiver learns from them

proof fn page_is_true(
  built: Volume,
  number: Size,
  entries: [page.Entry],
  payload: List<u8>,
  now: Size,
) {
  require number < built.pages.size, built.are_true(entries, built.pages[number].entries)
  require page.lists(payload, entries, now)
  claim built.is_true_page(payload, number, now)

  prove every at, entry in built.pages[number].entries {
    every heard: Target {
      if page.is_read_as(entries[at].target, heard, now) { built.is_true(heard, entry.child) }
    }
  } by {
    reading_keeps_the_truth(built, entries[at].target, heard, entry.child, now)
  }
}

proof fn reading_keeps_the_truth(
  built: Volume,
  sent: Target,
  heard: Target,
  child: Child,
  now: Size,
) {
  require built.is_true(sent, child), page.is_read_as(sent, heard, now)
  claim built.is_true(heard, child)

  if sent is :file(listing) and heard is :file(read) and child is :file(number) {
    prove every part in 0..built.files[number].blocks {
      every slot: Size {
        read.track.falls_on(part, slot) == listing.track.falls_on(part, slot)
      }
    } by {
      page.reading_keeps_the_beat(sent, heard, now, slot - listing.track.offset(part))
    }
  }
}
