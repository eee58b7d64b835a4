import ./samples { source }
import ./volume { Volume }

test "damage that gets past a checksum is caught, and the file is read again" {
  built = Volume([source("a", :normal, 3)], 64)
  var radio = Receiver("a", 64)
  expect radio.hear(0, built.block_at(0)) == Step { event: :found(1, 0), next: :wake_at(1) }

  wrong = Block {
    kind: :part,
    edition: built.files[0].edition,
    number: 0,
    to_root: 1,
    payload: [9],
  }

  expect radio.hear(1, wrong.encode(64)) == Step { event: :spoiled, next: :wake_at(2) }
  _ = radio.hear(2, built.block_at(2))
  expect radio.hear(3, built.block_at(3)).next == :deliver([0, 1, 2])
}

test "a bad page with a good checksum can't crash a receiver or send it back in time" {
  built = Volume([source("a", :normal, 100)], 64)
  var payload = copy built.block_at(0)[17..60]
  payload[each(0..35)] = each(0, 1, 2, 255)
  root = Block { kind: :root, edition: 1, number: 0, to_root: 1, payload }.encode(64)
  var radio = Receiver("a", 64), now = 0
  for _ in 0..20 {
    match radio.hear(now, if now == 0 { root } else { built.block_at(now) }).next {
      :wake_at(slot) => {
        expect slot > now
        now = slot
      }
      :deliver(contents) => {
        expect contents == built.files[0].source.contents
        return
      }
      :no_such_file => return
    }
  }

  panic("the receiver never finished")
}

test "another file isn't delivered, even if a page lists it under the right name" {
  built = Volume([source("a", :normal, 3)], 64)
  var renamed = copy built.block_at(0)[17..60]
  renamed[1] = 'b'
  root = Block { kind: :root, edition: 1, number: 0, to_root: 2, payload: renamed }

  var radio = Receiver("b", 64)
  expect radio.hear(0, root.encode(64)) == Step { event: :found(1, 0), next: :wake_at(1) }
  expect radio.hear(1, built.block_at(1)) == Step { event: :spoiled, next: :wake_at(2) }
}

test "a receiver that's left on after its delivery reads the file afresh" {
  built = Volume([source("a", :normal, 3)], 64)
  var radio = Receiver("a", 64)
  for root in [0, 2] {
    expect radio.hear(root, built.block_at(0)).event == :found(1, 0)
    expect radio.hear(root + 1, built.block_at(1)).next == :deliver([0, 1, 2])
  }
}

test "a receiver that tunes in sleeps right up to the root page, however far off" (gap: u32) {
  to_root = max(1, gap)
  idle = Block { kind: :idle, edition: 0, number: 0, to_root, payload: [] }
  var radio = Receiver("a", 64)
  expect radio.hear(7, idle.encode(64)) == Step { event: :stray, next: :wake_at(7 + Int(to_root)) }
}
