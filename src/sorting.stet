// Lines up items so that each is inside all that have to enclose it, or finds a cycle.

// Item `outer` has to enclose item `inner`, because of the request at this position.
pub data Link { outer: Size, inner: Size, request: Size }

// An order goes from the outside in. A cycle goes outward: each link's outer is the next's inner.
pub type Outcome = order(List<Size>) | cycle(List<Link>)

spec fn has_no_repeats(order: [Size]) -> Bool {
  every j in 0..order.size {
    every i in 0..j { order[i] != order[j] }
  }
}

// Each item is in the order exactly once.
pub spec fn is_order_of(order: [Size], count: Int) -> Bool {
  has_no_repeats(order)
    and (every item in order { item < count })
    and every item in 0..count { order.has(item) }
}

spec fn is_chain(path: [Link]) -> Bool {
  every i in 1..path.size { path[i - 1].outer == path[i].inner }
}

pub spec fn is_cycle(path: [Link]) -> Bool {
  path.size > 0 and is_chain(path) and path[path.size - 1].outer == path[0].inner
}

spec fn is_among(link: Link, links: [List<Link>]) -> Bool {
  link.inner < links.size and link.outer < links.size and links[link.inner].has(link)
}

spec fn follows(order: [Size], links: [List<Link>]) -> Bool {
  every at, item in order {
    item < links.size and every link in links[item] {
      any i in 0..at { order[i] == link.outer }
    }
  }
}

spec fn is_progress(order: [Size], is_placed: [Bool], links: [List<Link>]) -> Bool {
  is_placed.size == links.size
    and follows(order, links)
    and has_no_repeats(order)
    and every item in 0..links.size { is_placed[item] == order.has(item) }
}

// `links[n]` are the links whose inner is n. Items keep their own order, except that whatever has
// to enclose an item is moved out to just before it.
pub fn arrange(links: [List<Link>]) -> Outcome {
  proved require every item, own in links {
    every link in own { link.inner == item and link.outer < links.size }
  }

  claim if result is :order(order) { is_order_of(order, links.size) and follows(order, links) }
  claim if result is :cycle(cycle) {
    is_cycle(cycle) and every link in cycle { is_among(link, links) }
  }

  var order = List<Size>(), is_placed = List.filled(links.size, false)
  for start in 0..links.size {
    // This leads outward from `start`, through items that are each waiting for the next.
    var path = List<Link>()
    while not is_placed[start] {
      invariant is_progress(order, is_placed, links)
      invariant every done in 0..start { is_placed[done] }
      invariant is_chain(path) and if path.size > 0 { path[0].inner == start }
      invariant every step in path { is_among(step, links) and not is_placed[step.outer] }

      item = path.last()?.outer else start
      if first_unplaced(links[item], is_placed) is some(link) {
        path.push(link)
        if path.find_where(step => step.inner == link.outer) is some(at) {
          return :cycle(path[at..])
        }
      } else {
        order.push(item)
        is_placed[item] = true
        _ = path.pop()
      }
    }
  }

  :order(order)
}

fn first_unplaced(links: [Link], is_placed: [Bool]) -> Link? {
  proved require every link in links { link.outer < is_placed.size }
  claim if result is some(link) { links.has(link) and not is_placed[link.outer] }
  claim if result is none {
    every link in links { is_placed[link.outer] }
  }

  links.filter(link => not is_placed[link.outer]).min_by(link => link.outer)
}

// However the items are nested, some link of a cycle is broken.
pub proof fn no_order_honors(cycle: [Link], depths: [Int]) {
  require is_cycle(cycle)
  require every link in cycle { link.inner < depths.size and link.outer < depths.size }
  claim any link in cycle { depths[link.outer] >= depths[link.inner] }

  chain_leads_outward(cycle, depths, cycle.size - 1)
}

proof fn chain_leads_outward(path: [Link], depths: [Int], last: Int) {
  require is_chain(path) and 0 <= last < path.size
  require every link in path { link.inner < depths.size and link.outer < depths.size }
  claim if path.all(link => depths[link.outer] < depths[link.inner]) {
    depths[path[last].outer] < depths[path[0].inner]
  }

  if last > 0 { chain_leads_outward(path, depths, last - 1) }
}
