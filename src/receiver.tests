import ./samples { source }
import ./volume { Volume }

test "damage that gets past a checksum is caught, and the file is read again" {
  built = Volume([source("a", :normal, 3)], 64)
  var radio = Receiver("a", 64)
  expect radio.hear(0, built.block_at(0)) == Step { event: :found(1, 0), next: :wake_at(1) }

  wrong = Block {
    kind: :part,
    edition: built.files[0].edition,
    number: 0,
    to_root: 1,
    payload: [9],
  }

  expect radio.hear(1, wrong.encode(64)) == Step { event: :spoiled, next: :wake_at(2) }
  _ = radio.hear(2, built.block_at(2))
  expect radio.hear(3, built.block_at(3)).next == :deliver([0, 1, 2])
}

test "a bad page with a good checksum can't crash a receiver or send it back in time" {
  built = Volume([source("a", :normal, 100)], 64)
  var payload = samples.payload_at(built, 0)
  payload[each(0..35)] = each(0, 1, 2, 255)
  root = Block { kind: :root, edition: 1, number: 0, to_root: 1, payload }.encode(64)
  var radio = Receiver("a", 64), now = 0
  for _ in 0..20 {
    match radio.hear(now, if now == 0 { root } else { built.block_at(now) }).next {
      :wake_at(slot) => {
        expect slot > now
        now = slot
      }
      :deliver(contents) => {
        expect contents == built.files[0].source.contents
        return
      }
      :no_such_file => return
    }
  }

  panic("the receiver never finished")
}

test "another file isn't delivered, even if a page lists it under the right name" {
  built = Volume([source("a", :normal, 3)], 64)
  var renamed = samples.payload_at(built, 0)
  renamed[1] = 'b'
  root = Block { kind: :root, edition: 1, number: 0, to_root: 2, payload: renamed }

  var radio = Receiver("b", 64)
  expect radio.hear(0, root.encode(64)) == Step { event: :found(1, 0), next: :wake_at(1) }
  expect radio.hear(1, built.block_at(1)) == Step { event: :spoiled, next: :wake_at(2) }
}

test "a receiver that's left on after its delivery reads the file afresh" {
  built = Volume([source("a", :normal, 3)], 64)
  var radio = Receiver("a", 64)
  for root in [0, 2] {
    expect radio.hear(root, built.block_at(0)).event == :found(1, 0)
    expect radio.hear(root + 1, built.block_at(1)).next == :deliver([0, 1, 2])
  }
}

test "a receiver that tunes in sleeps right up to the root page, however far off" (gap: u32) {
  to_root = max(1, gap)
  idle = Block { kind: :idle, edition: 0, number: 0, to_root, payload: [] }
  var radio = Receiver("a", 64)
  expect radio.hear(7, idle.encode(64)) == Step { event: :stray, next: :wake_at(7 + Int(to_root)) }
}

// Returns a receiver that has woken three times for a root page that didn't come.
fn wide_awake(path: Str) -> Receiver {
  idle = Block { kind: :idle, edition: 0, number: 0, to_root: 1, payload: [] }.encode(64)
  var radio = Receiver(path, 64)
  for slot in 0..4 { expect radio.hear(slot, idle).is_last_miss == (slot == 3) }
  radio
}

// Plays two cycles to a receiver that's staying awake, and returns its answer.
fn answer(edit radio: Receiver, built: Volume, alter: fn(Block) -> Block) -> Next {
  slots = built.schedule.cycle_slots()
  for slot in 4 * slots..6 * slots {
    sent = built.block_at(slot)
    step = radio.hear(slot, alter(samples.decoded(sent)).encode(64))
    if step.next != :wake_at(slot + 1) { return step.next }
  }

  panic("the receiver never finished")
}

test "a receiver that's staying awake doesn't take the top or a folder for a file" {
  built = Volume([source("a/b", :normal, 1), source("c", :normal, 1), source("d", :normal, 1)], 64)
  path = each("", "a")
  for slot in 0..built.schedule.cycle_slots() {
    var radio = wide_awake(path)
    expect radio.hear(slot, built.block_at(slot)).event is not :found(_, _)
    expect answer(edit radio, built, heard => heard) == :no_such_file
  }
}

// Cycles from before pages had a folder's mark are like this.
test "a receiver that's staying awake can follow pages that don't name their folder" {
  built = Volume([source("a/b", :normal, 3), source("a/c", :normal, 1)], 64)
  var radio = wide_awake("a/b")
  expect answer(edit radio, built, heard => {
    if heard.kind is :root | :page { Block { ..heard, edition: 7 } } else { heard }
  }) == :deliver([0, 1, 2])
}

test "a receiver that's staying awake drops a spoiled file, and needs no page to read it again" {
  built = Volume([source("a", :normal, 3)], 64)
  var radio = wide_awake("a")
  expect radio.hear(4, built.block_at(4)).event == :found(1, 0)

  wrong = Block {
    kind: :part,
    edition: built.files[0].edition,
    number: 0,
    to_root: 9,
    payload: [9],
  }

  expect radio.hear(5, wrong.encode(64)) == Step { event: :spoiled, next: :wake_at(6) }
  expect radio.hear(6, []) == Step { event: :noise, next: :wake_at(7) }
  expect radio.hear(7, built.block_at(7)).next == :deliver([0, 1, 2])
}

test "the root in place of another page is a miss, but where it leads still counts" {
  built = Volume([source("a/b", :normal, 1)], 64)
  var radio = Receiver("a/c", 64)
  for slot in 0..4 {
    expect radio.hear(slot, built.block_at(0)).is_last_miss == (slot == 3)
  }

  expect radio.hear(4, built.block_at(1)) == Step { event: :absent, next: :no_such_file }
}
