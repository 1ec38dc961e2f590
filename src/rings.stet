// Finds requests that no single line-up of all the hooks could keep, whatever their functions and
// kinds. The hooks on each function may still keep them all, if the ring passes from one function
// to another, or from after hooks to the other kinds.
part proofs/rings

import ./ordering { Party, Request, Wish }
import ./sorting { Link }

// A hook in the line-up for one sort of wish. If `hook` is none, it's the plugin's unnamed hook.
pub data Seat { wish: Wish, plugin: Size, hook: Size? }

// The request at this position puts the seat ahead of the next step's.
pub data Step { seat: Seat, request: Size }

spec fn names(party: Party, seat: Seat) -> Bool {
  party.plugin == seat.plugin and (party.hook is none or party.hook == seat.hook)
}

// A hook that's ordered against its own plugin is ordered against the plugin's other hooks.
spec fn puts_ahead(request: Request, a: Seat, b: Seat) -> Bool {
  a.wish == request.wish
    and b.wish == request.wish
    and names(request.first, a)
    and names(request.second, b)
    and (a != b or request.first == request.second)
}

spec fn leads_to(step: Step, next: Seat, requests: [Request]) -> Bool {
  step.request < requests.size and puts_ahead(requests[step.request], step.seat, next)
}

// Each hook has to be ahead of the next, and so on round to the start.
pub spec fn is_ring(ring: [Step], requests: [Request]) -> Bool {
  ring.size > 0
    and (every i in 1..ring.size { leads_to(ring[i - 1], ring[i].seat, requests) })
    and leads_to(ring[ring.size - 1], ring[0].seat, requests)
}

pub fn find(requests: [Request]) -> List<Step>? {
  claim if result is some(ring) { is_ring(ring, requests) }
  claim if result is none {
    every ring: List<Step> { not is_ring(ring, requests) }
  }

  if find_rivals(requests) is some(ring) { return ring }
  nodes = nodes_of(requests)
  edges = edges_between(requests, nodes)
  links = links_for(edges, nodes)
  match sorting.search(links) {
    :order(order) => {
      proof leaves_no_ring(order, requests, nodes, edges, links)
      none
    }
    :cycle(outward) =>
      steps_of(outward.reversed().map(link => edges[link.cause]), proof_only(requests))
  }
}

// Two hooks make a ring if both go ahead of their plugin, or both behind it. The search would find
// that too, but only after joining each such hook to all of its plugin's others.
fn find_rivals(requests: [Request]) -> List<Step>? {
  claim if result is some(ring) { is_ring(ring, requests) }

  var earliest = Map<(Wish, Size, Bool), Size>()
  for at, request in requests {
    invariant every key, i in earliest {
      i < requests.size
        and own_seat(requests[i]) is some(seat)
        and key == (seat.wish, seat.plugin, requests[i].first.hook is none)
    }

    own = own_seat(request) else continue
    goes_last = request.first.hook is none
    rival_at = earliest.get_or_insert((own.wish, own.plugin, goes_last), at)
    if own_seat(requests[rival_at]) is some(rival) and rival != own {
      (a, b) = if goes_last { (own, rival) } else { (rival, own) }
      return [Step { seat: a, request: rival_at }, Step { seat: b, request: at }]
    }
  }

  none
}

// The hook that a request orders against its own plugin, if it does.
fn own_seat(request: Request) -> Seat? {
  if request.first.plugin != request.second.plugin { return none }
  if (request.first.hook is none) == (request.second.hook is none) { return none }
  hook = request.first.hook else request.second.hook
  Seat { wish: request.wish, plugin: request.first.plugin, hook }
}

// The hooks on one side of a request: those of `party`, but for `except`.
data Side { wish: Wish, party: Party, except: Seat? }

fn side_of(request: Request, party: Party) -> Side {
  except: Seat? = if party.hook is none { own_seat(request) } else { none }
  Side { wish: request.wish, party, except }
}

// Edges go from a seat to each first side that has it, from there to a request's second side, and
// on to that side's seats. So a request adds one edge, however many pairs of hooks it's about.
type Node = seat(Seat) | first(Side) | second(Side)

// The search prefers earlier nodes, so it sets out from the first request.
fn nodes_of(requests: [Request]) -> Set<Node> {
  claim every request in requests { has_nodes_for(request, result) }

  var nodes = Set.of(requests.map(request => Node.first(side_of(request, request.first))))
  for at, request in requests {
    invariant every each in requests { nodes.has(:first(side_of(each, each.first))) }
    invariant every done in requests[..at] { has_nodes_for(done, nodes) }

    nodes.add(:second(side_of(request, request.second)))
    add_seats(edit nodes, request.wish, request.first)
    add_seats(edit nodes, request.wish, request.second)
  }

  nodes
}

// A hook that no request names has no seat, since it can go wherever its plugin's unnamed hook
// does. That one comes first, so that a ring only stops at a named hook where it has to.
fn add_seats(edit nodes: Set<Node>, wish: Wish, party: Party) {
  nodes.add(:seat(Seat { wish, plugin: party.plugin, hook: none }))
  nodes.add(:seat(Seat { wish, plugin: party.plugin, hook: party.hook }))
}

// Each party's seats.
type Seating = Map<(Wish, Party), List<Seat>>

fn seating_of(nodes: Set<Node>) -> Seating {
  claim every party: Party, seat: Seat {
    is_seated(seat, party, result) == (nodes.has(:seat(seat)) and names(party, seat))
  }

  claim every key, seats in result {
    every seat in seats { seat.wish == key.0 }
  }

  var seating = Seating()
  for node in nodes {
    invariant every party: Party, seat: Seat {
      is_seated(seat, party, seating)
        == (nodes.has(:seat(seat)) and not _rest.has(:seat(seat)) and names(party, seat))
    }

    invariant every key, seats in seating {
      every seat in seats { seat.wish == key.0 }
    }

    :seat(seat) = node else continue
    party = Party { plugin: seat.plugin, hook: seat.hook }
    seating.get_or_insert((seat.wish, Party { ..party, hook: none }), []).push(seat)
    if seat.hook is not none { seating[(seat.wish, party)] = [seat] }
  }

  seating
}

fn seats_on(side: Side, seating: Seating) -> List<Seat> {
  seating[(side.wish, side.party)].filter(seat => side.except != seat)
}

// Only an edge between two sides has a request.
data Edge { from: Node, to: Node, request: Size = 0 }

fn edges_between(requests: [Request], nodes: Set<Node>) -> List<Edge> {
  claim every edge in result { is_sound(edge, requests) }
  claim are_complete(result, nodes, requests)

  seating = seating_of(nodes)
  var edges = List.filled_by(requests.size, at => edge_for(requests[at], at))
  for node in nodes {
    invariant every done in nodes {
      if not _rest.has(done) { joins_seats(done, nodes, edges) }
    }

    edges.append(seat_edges(node, seating))
  }

  edges
}

fn edge_for(request: Request, at: Size) -> Edge {
  first = side_of(request, request.first)
  Edge { from: :first(first), to: :second(side_of(request, request.second)), request: at }
}

fn seat_edges(node: Node, seating: Seating) -> List<Edge> {
  match node {
    :seat(_) => []
    :first(side) => seats_on(side, seating).map(seat => Edge { from: :seat(seat), to: node })
    :second(side) => seats_on(side, seating).map(seat => Edge { from: node, to: :seat(seat) })
  }
}

// An edge's link has the positions of its nodes, and its own position as the cause.
fn links_for(edges: [Edge], nodes: Set<Node>) -> List<List<Link>> {
  claim are_links_for(result, edges.size, edges, nodes)

  var links = List.filled(nodes.size, List<Link>())
  for at, edge in edges {
    outer = nodes.position(edge.from) else panic("an edge starts at one of the nodes")
    inner = nodes.position(edge.to) else panic("an edge ends at one of the nodes")
    links[inner].push(Link { outer, inner, cause: at })
  }

  links
}

// Each step takes three of the cycle's edges. The ring begins with the cycle's first request.
fn steps_of(cycle: [Edge], requests: ProofOnly<List<Request>>) -> List<Step> {
  proved require is_cycle(cycle) and every edge in cycle { is_sound(edge, requests) }
  claim is_ring(result, requests)

  first = cycle.find_where(edge => edge.from is :first(_)) else panic("every cycle has a request")
  start = if first == 0 { cycle.size - 1 } else { first - 1 }
  path = cycle[start..] + cycle[..start]
  prove is_cycle(path) and every edge in path { is_sound(edge, requests) }
  var ring = List<Step>(), at = 0
  while at < path.size {
    invariant 0 <= at <= path.size and (at == 0) == ring.is_empty()
    invariant every i in 1..ring.size { leads_to(ring[i - 1], ring[i].seat, requests) }
    invariant if at > 0 {
      path[0].from == :seat(ring[0].seat)
        and path[at - 1].to is :seat(next)
        and leads_to(ring[ring.size - 1], next, requests)
    }

    :seat(seat) = path[at].from else panic("every third edge starts at a seat")
    ring.push(Step { seat, request: path[at + 1].request })
    at += 3
  }

  ring
}
