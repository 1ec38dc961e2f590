// What holds while `settle` fills an order from the inside out.
part of sorting

// Each item is in just one of the two, and those that are left are in their own order.
spec fn are_apart(left: [Size], outward: [Size], count: Int) -> Bool {
  (every j in 0..left.size {
    every i in 0..j { left[i] < left[j] }
  })
    and (every item in left { item < count })
    and (every item in outward { item < count })
    and every item in 0..count { left.has(item) != outward.has(item) }
}

spec fn was_waiting(item: Int, placed: [Size], links: [List<Link>]) -> Bool {
  any inner in 0..links.size { is_linked(links, item, inner) and not placed.has(inner) }
}

spec fn has_inners_first(outward: [Size], links: [List<Link>]) -> Bool {
  every at, item in outward {
    every inner in 0..links.size {
      if is_linked(links, item, inner) {
        any i in 0..at { outward[i] == inner }
      }
    }
  }
}

spec fn moves_least_outward(outward: [Size], links: [List<Link>]) -> Bool {
  every i in 0..outward.size {
    every j in 0..i {
      if outward[i] > outward[j] {
        any k in j..i { is_linked(links, outward[i], outward[k]) }
      }
    }
  }
}

proof fn read_inward(outward: [Size], order: [Size], links: [List<Link>]) {
  require is_table(links) and is_order_of(outward, links.size)
  require order.size == outward.size
  require every at in 0..order.size { order[at] == outward[order.size - 1 - at] }
  require has_inners_first(outward, links) and moves_least_outward(outward, links)
  claim is_order_of(order, links.size) and follows(order, links) and moves_least(order, links)

  prove is_order_of(order, links.size)

  prove every item in order {
    every link in links[item] { is_linked(links, link.outer, item) and order.has(link.outer) }
  }
}

proof fn has_innermost(left: [Size], known: [Size], links: [List<Link>]) {
  require is_table(links) and is_order_of(known, links.size) and follows(known, links)
  require left.size > 0 and every item in left { item < links.size }
  claim any item in left {
    every other in left { not is_linked(links, item, other) }
  }

  if known.find_last_where(item => left.has(item)) is some(at) {
    prove every other in left { not is_linked(links, known[at], other) } by {
      prove known.has(other)
    }
  }
}

proof fn is_empty_if_none(waited: Set<Size>, item: Size, left: [Size], links: [List<Link>]) {
  require every inner: Size {
    waited.has(inner) == (is_linked(links, item, inner) and left.has(inner))
  }

  claim waited.is_empty() == every other in left { not is_linked(links, item, other) }
}

proof fn passes_over(left: [Size], at: Int, outward: [Size], links: [List<Link>]) {
  require are_apart(left, outward, links.size) and 0 <= at < left.size
  require every i in at + 1..left.size {
    any other in left { is_linked(links, left[i], other) }
  }

  claim every item in left {
    if item > left[at] { was_waiting(item, outward, links) }
  }
}
