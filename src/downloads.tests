import ./samples { source }
import ./volume { Volume }

// The root is in each even slot, and the file's three parts take turns in the odd ones.
fn on_air(salt: u8 = 0) -> Volume { Volume([source("a", :normal, 100, salt)], 64) }

fn Downloads.hear_listing(edit self, built: Volume, now: Slot) -> Event? {
  some(:file(listing)) =
    page.look_up(samples.payload_at(built, now), "a", now) else panic("it's listed")
  @open("a", listing, now)
}

fn Downloads.hear_part(edit self, built: Volume, now: Slot) -> Progress {
  sent = built.block_at(now)
  heard = samples.decoded(sent)
  expect @next_slot() == now and @awaiting(heard, now) == ["a"] and @lacking(heard) == ["a"]
  @keep("a", heard, now)
}

test "after a loss or a miss, a file keeps its parts and wakes for just the rest" {
  built = on_air()
  var files = Downloads(64)
  expect files.hear_listing(built, 0) == :found(3, 0)
  files.carry_on(1)
  expect files.hear_part(built, 3) is :partial
  expect files.set_aside(5) == [0] and files.next_slot() is none
  expect files.hear_listing(built, 6) == :found(3, 1)
  expect files.hear_part(built, 7) is :partial
  expect files.hear_part(built, 11) == :whole(built.files[0].source.contents)
  expect files.paths().is_empty() and files.next_slot() is none
}

test "another edition's listing drops the parts" {
  var files = Downloads(64)
  _ = files.hear_listing(on_air(), 0)
  _ = files.hear_part(on_air(), 1)
  later = on_air(salt: 1)
  expect files.hear_listing(later, 6) == :replaced(3, 1)
  for slot in [7, 9] { expect files.hear_part(later, slot) is :partial }
  expect files.hear_part(later, 11) == :whole(later.files[0].source.contents)
}

test "damage that gets past a checksum drops the parts too" {
  built = on_air()
  var files = Downloads(64)
  _ = files.hear_listing(built, 0)
  wrong = Block {
    kind: :part,
    edition: built.files[0].edition,
    number: 0,
    to_root: 1,
    payload: [9; 43],
  }

  _ = files.keep("a", wrong, 1)
  _ = files.hear_part(built, 3)
  expect files.hear_part(built, 5) is :spoiled
  expect files.hear_listing(built, 6) == :found(3, 0)
}
