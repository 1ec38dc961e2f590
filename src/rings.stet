// Finds requests that contradict each other as they're written, whichever hooks they're about. The
// hooks on each function may still keep them all, if the ring passes from one function to another,
// or from after hooks to the other kinds.
part proofs/rings

import ./ordering { Party, Request, Wish }
import ./sorting { Link }

spec fn leads_to(from: Size, to: Size, requests: [Request]) -> Bool {
  from < requests.size
    and to < requests.size
    and requests[from].wish == requests[to].wish
    and requests[from].second == requests[to].first
}

// Whoever each request puts second, the next puts first, and so on round to the start.
pub spec fn is_ring(ring: [Size], requests: [Request]) -> Bool {
  ring.size > 0
    and (every i in 1..ring.size { leads_to(ring[i - 1], ring[i], requests) })
    and leads_to(ring[ring.size - 1], ring[0], requests)
}

// Returns the positions of the requests in one ring.
pub fn find(requests: [Request]) -> List<Size>? {
  claim if result is some(ring) { is_ring(ring, requests) }
  claim if result is none {
    every ring: List<Size> { not is_ring(ring, requests) }
  }

  leaders = leaders_of(requests)
  links = links_between(requests, leaders)
  match sorting.search(links) {
    :order(order) => {
      proof leaves_no_ring(order, requests, leaders, links)
      none
    }
    :cycle(outward) => outward.reversed().map(link => link.request)
  }
}

// The earliest request that puts a party first stands for that party.
type Leaders = Map<(Wish, Party), Size>

fn leaders_of(requests: [Request]) -> Leaders {
  claim are_leaders(result, requests)

  var leaders = Map<(Wish, Party), Size>()
  for at, request in requests { _ = leaders.get_or_insert((request.wish, request.first), at) }

  leaders
}

// A party that's never put first can't be in a ring, so it needs no link.
fn links_between(requests: [Request], leaders: Leaders) -> List<List<Link>> {
  proved require are_leaders(leaders, requests)
  claim are_links_for(result, requests.size, requests, leaders)

  var links = List.filled(requests.size, List<Link>())
  for at, request in requests {
    invariant are_links_for(links, at, requests, leaders)

    inner = leaders.get((request.wish, request.second)) else continue
    links[inner].push(Link { outer: leaders[(request.wish, request.first)], inner, request: at })
  }

  links
}
