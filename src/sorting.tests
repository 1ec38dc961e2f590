fn link(outer: Size, inner: Size) -> Link { Link { outer, inner, cause: 0 } }

test "items keep their order, but for those that have to move out" {
  expect arrange([[], [], []]) == :order([0, 1, 2])
  expect arrange([[], [link(4, 1), link(3, 1)], [], [], []]) == :order([0, 3, 4, 1, 2])
}

test "a cycle leaves out the links that only lead to it" {
  expect arrange([[link(1, 0)], [link(2, 1)], [link(1, 2)]]) == :cycle([link(2, 1), link(1, 2)])
  expect arrange([[link(0, 0)]]) == :cycle([link(0, 0)])
}

test "items that are moved out together keep their own order" {
  expect arrange([[link(2, 0), link(3, 0)], [], [], [link(1, 3)]]) == :order([1, 2, 3, 0])
}

// The 24 ways to give each of four items a depth. Those with item 0 furthest out come first, and
// ties go by item 1, and so on.
fn all_depths() -> List<List<Int>> {
  List
    .filled_by(256, n => List.filled_by(4, item => (n >> (6 - 2 * item)) & 3))
    .filter(depths => Set.of(depths).size == 4)
}

test "whatever the links among four items, each in turn is as far out as it can be" {
  pairs = List.filled_by(16, n => link(n / 4, n % 4)).filter(pair => pair.outer != pair.inner)
  choices = all_depths()
  for chosen in 0..(1 << pairs.size) {
    var links = List.filled(4, List<Link>())
    for at, pair in pairs {
      if ((chosen >> at) & 1) == 1 { links[pair.inner].push(pair) }
    }

    best = choices.first_where(depths => {
      links.all(own => own.all(each => depths[each.outer] < depths[each.inner]))
    })

    match arrange(links) {
      :order(order) => expect best == List.filled_by(4, item => order.find(item) else -1)
      :cycle(_) => expect best is none
    }
  }
}
