// Lines up items so that each is inside all that have to enclose it, or finds a cycle.
part proofs/sorting

// Item `outer` has to enclose item `inner`, and `cause` says why. It's a position in a list of the
// caller's: of requests for a nesting, and of edges for a ring.
pub data Link { outer: Size, inner: Size, cause: Size }

// An order goes from the outside in. A cycle goes outward: each link's outer is the next's inner.
pub type Outcome = order(List<Size>) | cycle(List<Link>)

pub spec fn has_no_repeats(order: [Size]) -> Bool {
  every j in 0..order.size {
    every i in 0..j { order[i] != order[j] }
  }
}

// Each item is in the order exactly once.
pub spec fn is_order_of(order: [Size], count: Int) -> Bool {
  has_no_repeats(order)
    and (every item in order { item < count })
    and every item in 0..count { order.has(item) }
}

spec fn is_chain(path: [Link]) -> Bool {
  every i in 1..path.size { path[i - 1].outer == path[i].inner }
}

pub spec fn is_cycle(path: [Link]) -> Bool {
  path.size > 0 and is_chain(path) and path[path.size - 1].outer == path[0].inner
}

spec fn is_among(link: Link, links: [List<Link>]) -> Bool {
  link.inner < links.size and link.outer < links.size and links[link.inner].has(link)
}

pub spec fn follows(order: [Size], links: [List<Link>]) -> Bool {
  every at, item in order {
    item < links.size and every link in links[item] {
      any i in 0..at { order[i] == link.outer }
    }
  }
}

spec fn is_progress(order: [Size], is_placed: [Bool], links: [List<Link>]) -> Bool {
  is_placed.size == links.size
    and follows(order, links)
    and has_no_repeats(order)
    and every item in 0..links.size { is_placed[item] == order.has(item) }
}

// `links[n]` are the links whose inner is n.
spec fn is_table(links: [List<Link>]) -> Bool {
  every item, own in links {
    every link in own { link.inner == item and link.outer < links.size }
  }
}

pub spec fn is_linked(links: [List<Link>], outer: Int, inner: Int) -> Bool {
  0 <= inner < links.size and any link in links[inner] { link.outer == outer }
}

// An item is only outside an earlier one if it has to enclose that one, or one between them. Of the
// orders that follow the links, just one is like that.
pub spec fn moves_least(order: [Size], links: [List<Link>]) -> Bool {
  every j in 0..order.size {
    every i in 0..j {
      if order[i] > order[j] {
        any k in i + 1..=j { is_linked(links, order[i], order[k]) }
      }
    }
  }
}

// Items keep their own order, except that whatever has to enclose an item, directly or through
// others, is moved out to just before it.
pub fn arrange(links: [List<Link>]) -> Outcome {
  proved require is_table(links)
  claim if result is :order(order) {
    is_order_of(order, links.size) and follows(order, links) and moves_least(order, links)
  }

  claim if result is :cycle(cycle) {
    is_cycle(cycle) and every link in cycle { is_among(link, links) }
  }

  match search(links) {
    :order(order) =>
      :order(if order.is_sorted() { order } else { settle(links, proof_only(order)) })
    :cycle(cycle) => :cycle(cycle)
  }
}

// Fills the order from the inside out, each time with the last item that waits for no other.
// `known` shows that there's no cycle.
fn settle(links: [List<Link>], known: ProofOnly<List<Size>>) -> List<Size> {
  proved require is_table(links) and is_order_of(known, links.size) and follows(known, links)
  claim is_order_of(result, links.size) and follows(result, links) and moves_least(result, links)

  var waits_for = inners(links), left = List.filled_by(links.size, item => Size(item))
  var outward = List<Size>()
  while not left.is_empty() {
    invariant are_apart(left, outward, links.size) and has_no_repeats(outward)
    invariant waits_for.size == links.size and every outer, waited in waits_for {
      every inner: Size {
        waited.has(inner) == (is_linked(links, outer, inner) and left.has(inner))
      }
    }

    invariant has_inners_first(outward, links) and moves_least_outward(outward, links)

    // Whatever was passed over for an earlier item was waiting then.
    invariant every item in left {
      every j in 0..outward.size {
        if item > outward[j] { was_waiting(item, outward[..j], links) }
      }
    }

    prove every item in left {
      waits_for[item].is_empty() == every other in left { not is_linked(links, item, other) }
    } by {
      is_empty_if_none(waits_for[item], item, left, links)
    }

    // So the panic below can't happen.
    prove any item in left { waits_for[item].is_empty() } by { has_innermost(left, known, links) }
    at = left.find_last_where(item => waits_for[item].is_empty()) else panic("there's no cycle")
    proof passes_over(left, at, outward, links)
    item = left.remove(at)
    outward.push(item)
    release(edit waits_for, item, links)
  }

  proof read_inward(outward, outward.reversed(), links)
  outward.reversed()
}

// For each item, the items that it has to enclose.
fn inners(links: [List<Link>]) -> List<Set<Size>> {
  proved require is_table(links)
  claim result.size == links.size and every outer, enclosed in result {
    every inner: Size { enclosed.has(inner) == is_linked(links, outer, inner) }
  }

  var sets = List.filled(links.size, Set<Size>())
  for item, own in links {
    invariant sets.size == links.size and every outer, enclosed in sets {
      every inner: Size {
        enclosed.has(inner) == (inner < item and is_linked(links, outer, inner))
      }
    }

    for at, link in own {
      invariant sets.size == links.size and every outer, enclosed in sets {
        every inner: Size {
          enclosed.has(inner)
            == if inner == item {
              any i in 0..at { own[i].outer == outer }
            } else {
              inner < item and is_linked(links, outer, inner)
            }
        }
      }

      sets[link.outer].add(item)
    }
  }

  sets
}

fn release(edit waits_for: [Set<Size>], item: Size, links: [List<Link>]) {
  proved require is_table(links) and item < links.size and waits_for.size == links.size
  claim every outer, waited in waits_for {
    every inner: Size {
      waited.has(inner)
        == ((old waits_for)[outer].has(inner)
          and not (inner == item and is_linked(links, outer, item)))
    }
  }

  for at, link in links[item] {
    invariant every outer, waited in waits_for {
      every inner: Size {
        waited.has(inner)
          == ((old waits_for)[outer].has(inner)
            and not (inner == item and any i in 0..at { links[item][i].outer == outer }))
      }
    }

    waits_for[link.outer].swap_remove(item)
  }
}

// Finds some order that follows the links, or else a cycle.
pub fn search(links: [List<Link>]) -> Outcome {
  proved require is_table(links)
  claim if result is :order(order) { is_order_of(order, links.size) and follows(order, links) }
  claim if result is :cycle(cycle) {
    is_cycle(cycle) and every link in cycle { is_among(link, links) }
  }

  var order = List<Size>(), is_placed = List.filled(links.size, false)

  // This saves looking along the path at each step.
  var has_waited = List.filled(links.size, false)
  for start in 0..links.size {
    // This leads outward from `start`, through items that are each waiting for the next.
    var path = List<Link>()
    while not is_placed[start] {
      invariant is_progress(order, is_placed, links)
      invariant every done in 0..start { is_placed[done] }
      invariant is_chain(path) and if path.size > 0 { path[0].inner == start }
      invariant every step in path { is_among(step, links) and not is_placed[step.outer] }

      item = path.last()?.outer else start
      if first_unplaced(links[item], is_placed) is some(link) {
        path.push(link)
        has_waited[item] = true
        if has_waited[link.outer]
            and path.find_where(step => step.inner == link.outer) is some(at) {
          return :cycle(path[at..])
        }
      } else {
        order.push(item)
        is_placed[item] = true
        _ = path.pop()
      }
    }
  }

  :order(order)
}

fn first_unplaced(links: [Link], is_placed: [Bool]) -> Link? {
  proved require every link in links { link.outer < is_placed.size }
  claim if result is some(link) { links.has(link) and not is_placed[link.outer] }
  claim if result is none {
    every link in links { is_placed[link.outer] }
  }

  links.filter(link => not is_placed[link.outer]).min_by(link => link.outer)
}

// However the items are nested, some link of a cycle is broken.
pub proof fn no_order_honors(cycle: [Link], depths: [Int]) {
  require is_cycle(cycle)
  require every link in cycle { link.inner < depths.size and link.outer < depths.size }
  claim any link in cycle { depths[link.outer] >= depths[link.inner] }

  chain_leads_outward(cycle, depths, cycle.size - 1)
}

proof fn chain_leads_outward(path: [Link], depths: [Int], last: Int) {
  require is_chain(path) and 0 <= last < path.size
  require every link in path { link.inner < depths.size and link.outer < depths.size }
  claim if path.all(link => depths[link.outer] < depths[link.inner]) {
    depths[path[last].outer] < depths[path[0].inner]
  }

  if last > 0 { chain_leads_outward(path, depths, last - 1) }
}
