fn link(outer: Size, inner: Size) -> Link { Link { outer, inner, request: 0 } }

test "items keep their order, but for those that have to move out" {
  expect arrange([[], [], []]) == :order([0, 1, 2])
  expect arrange([[], [link(4, 1), link(3, 1)], [], [], []]) == :order([0, 3, 4, 1, 2])
}

test "a cycle leaves out the links that only lead to it" {
  expect arrange([[link(1, 0)], [link(2, 1)], [link(1, 2)]]) == :cycle([link(2, 1), link(1, 2)])
  expect arrange([[link(0, 0)]]) == :cycle([link(0, 0)])
}
