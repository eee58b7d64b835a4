fn sample() -> List<u8> {
  Block {
    kind: :part,
    edition: 0x0102030405060708,
    number: 256,
    to_root: 9,
    payload: "hi".bytes,
  }.encode(64)
}

test "the format, worked by hand" {
  bytes = sample()
  expect bytes[..19] == [2, 1, 2, 3, 4, 5, 6, 7, 8, 0, 0, 1, 0, 0, 0, 0, 9, 'h', 'i']
  expect bytes[19..60].all(byte => byte == 0)
  expect bytes.be32(60) == 0xef6c78c8  // This is zlib's answer.
}

test "decoding undoes encoding" (kind: Kind, edition: u64, number: u32, payload: [u8; 43]) {
  block = Block { kind, edition, number, to_root: number | 1, payload }
  expect decode(block.encode(64)) == block
}

test "any flipped bit is noticed" {
  var bytes = sample()
  bytes[each(0..64)] ^= u8(1) << each(0..8)
  expect decode(bytes) is none
}

test "a block that's cut short is refused" { expect decode(sample()[..each(0..64)]) is none }

test "a block that would have a receiver wake in the same slot is refused" {
  block = Block { kind: :part, edition: 1, number: 0, to_root: 0, payload: [] }
  expect decode(block.encode(64)) is none
}
