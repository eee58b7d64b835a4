import ./samples { Sketch, volume_of }

test "a saved cycle replays the volume for ever" (sketches: List<Sketch>, slot: u32) {
  built = volume_of(sketches)
  loaded = parse(record(built).bytes) else panic("a good file was refused")
  expect loaded.block_at(slot) == built.block_at(slot)
}

test "a file that's cut short, even between blocks, is refused" {
  bytes = record(Volume([samples.source("a", :normal, 1)], 64)).bytes
  expect parse(bytes[..each(0..bytes.size)]) is none
}

test "a damaged header is refused" {
  var bytes = copy record(volume_of([])).bytes
  bytes[each(0..header_size)] ^= 1
  expect parse(bytes) is none
}
