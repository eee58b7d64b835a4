const few = Load { pages: 1, parts: 3 }
const many = Load { pages: 7000, parts: 170_000 }

test "pages stay a lane ahead, unless they'd hold up the files there" {
  expect plan([few, few, few, few]).is_ahead == [true, true, true, true]
  expect plan([few, Load {}, many, few]).is_ahead == [true, true, true, true]
  expect plan([few, many, few, few]).is_ahead == [true, false, true, true]
  expect plan([Load {}, few, many, few]).is_ahead == [true, true, false, true]
  expect plan([few, Load {}, few, many]).is_ahead == [true, true, true, false]
}
