fn part_of(edition: Edition, number: u32, payload: [u8]) -> Block {
  Block { kind: :part, edition, number, to_root: 1, payload }
}

test "parts are joined in order, without their padding" {
  var file = Assembly(7, 45, 64)
  expect file.add(part_of(7, 1, [u8(2); 43])) and file.add(part_of(7, 1, [u8(2); 43]))
  expect file.held() == 1 and file.join() is none
  expect file.add(part_of(7, 0, [u8(1); 43]))
  expect file.join() == List.filled(43, u8(1)) + [2, 2]
}

test "another edition, a page, a part past the end and a part of the wrong size are refused" {
  var file = Assembly(7, 43, 64)
  payload = [u8(1); 43]
  expect not file.add(part_of(8, 0, payload))
  expect not file.add(Block { ..part_of(7, 0, payload), kind: :page })
  expect not file.add(part_of(7, 1, payload))
  expect not file.add(part_of(7, 0, payload[1..]))
  expect file.held() == 0
}
