// How the links that `sorting` works with stand for the requests.
part of rings

spec fn are_leaders(leaders: Leaders, requests: [Request]) -> Bool {
  (every request in requests { leaders.has((request.wish, request.first)) })
    and every key, at in leaders {
      at < requests.size and key == (requests[at].wish, requests[at].first)
    }
}

spec fn is_link_for(link: Link, requests: [Request], leaders: Leaders) -> Bool {
  link.request < requests.size
    and leaders.get((requests[link.request].wish, requests[link.request].first)) == link.outer
    and leaders.get((requests[link.request].wish, requests[link.request].second)) == link.inner
}

spec fn are_links_for(
  links: [List<Link>],
  count: Int,
  requests: [Request],
  leaders: Leaders,
) -> Bool {
  links.size == requests.size
    and (every item, own in links {
      every link in own { link.inner == item and is_link_for(link, requests, leaders) }
    })
    and every at, request in requests {
      if at < count and leaders.get((request.wish, request.second)) is some(inner) {
        inner < links.size and any link in links[inner] { link.request == at }
      }
    }
}

// Along a ring, each request's leader would come later in the order than the last one's.
proof fn leaves_no_ring(order: [Size], requests: [Request], leaders: Leaders, links: [List<Link>]) {
  require are_leaders(leaders, requests) and are_links_for(links, requests.size, requests, leaders)
  require sorting.is_order_of(order, links.size) and sorting.follows(order, links)
  claim every ring: List<Size> { not is_ring(ring, requests) }

  leader = requests.map(request => leaders.get((request.wish, request.first)) else 0)
  depths = leader.map(item => order.find(item) else 0)
  prove every from in 0..requests.size {
    every to in 0..requests.size {
      if leads_to(from, to, requests) { depths[from] < depths[to] }
    }
  } by {
    if leads_to(from, to, requests) {
      prove sorting.is_linked(links, leader[from], leader[to])
      prove order[depths[from]] == leader[from] and order[depths[to]] == leader[to]
    }
  }
}
