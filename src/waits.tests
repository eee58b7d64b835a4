test "a wait, worked by hand" {
  // The cycle is: root, part 0, root, part 1. A receiver that tunes in during part 0 can't use it
  // yet, so it goes on through root, part 1, root and part 0.
  root = Beat { first: 0, period: 2 }
  expect worst_wait([root], [Beat { first: 1, period: 4 }, Beat { first: 3, period: 4 }]) == 5
}
