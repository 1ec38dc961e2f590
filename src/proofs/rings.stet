// How the links that `sorting` works with stand for the requests.
part of rings

spec fn is_on(seat: Seat, side: Side) -> Bool {
  seat.wish == side.wish and names(side.party, seat) and side.except != seat
}

spec fn is_seated(seat: Seat, party: Party, seating: Seating) -> Bool {
  seating.get((seat.wish, party)) is some(seats) and seats.has(seat)
}

spec fn has_seats_for(wish: Wish, party: Party, nodes: Set<Node>) -> Bool {
  nodes.has(:seat(Seat { wish, plugin: party.plugin, hook: none }))
    and nodes.has(:seat(Seat { wish, plugin: party.plugin, hook: party.hook }))
}

spec fn has_nodes_for(request: Request, nodes: Set<Node>) -> Bool {
  has_seats_for(request.wish, request.first, nodes)
    and has_seats_for(request.wish, request.second, nodes)
    and nodes.has(:first(side_of(request, request.first)))
    and nodes.has(:second(side_of(request, request.second)))
}

spec fn is_sound(edge: Edge, requests: [Request]) -> Bool {
  match (edge.from, edge.to) {
    (:seat(seat), :first(side)) | (:second(side), :seat(seat)) => is_on(seat, side)
    else => edge.request < requests.size and edge == edge_for(requests[edge.request], edge.request)
  }
}

spec fn joins_seats(node: Node, nodes: Set<Node>, edges: [Edge]) -> Bool {
  every seat: Seat {
    match node {
      :first(side) if nodes.has(:seat(seat)) and is_on(seat, side) =>
        edges.has(Edge { from: :seat(seat), to: node })
      :second(side) if nodes.has(:seat(seat)) and is_on(seat, side) =>
        edges.has(Edge { from: node, to: :seat(seat) })
      else => true
    }
  }
}

spec fn are_complete(edges: [Edge], nodes: Set<Node>, requests: [Request]) -> Bool {
  (every at, request in requests { edges.has(edge_for(request, at)) })
    and every node in nodes { joins_seats(node, nodes, edges) }
}

spec fn is_link_for(link: Link, edges: [Edge], nodes: Set<Node>) -> Bool {
  link.cause < edges.size
    and link.outer < nodes.size
    and nodes.position(edges[link.cause].from) == link.outer
    and nodes.position(edges[link.cause].to) == link.inner
}

spec fn are_links_for(links: [List<Link>], count: Int, edges: [Edge], nodes: Set<Node>) -> Bool {
  links.size == nodes.size
    and (every item, own in links {
      every link in own { link.inner == item and is_link_for(link, edges, nodes) }
    })
    and every at, edge in edges {
      if at < count {
        nodes.position(edge.to) is some(inner) and any link in links[inner] { link.cause == at }
      }
    }
}

spec fn is_cycle(path: [Edge]) -> Bool {
  path.size > 0
    and (every i in 1..path.size { path[i - 1].to == path[i].from })
    and path[path.size - 1].to == path[0].from
}

spec fn depth_of(node: Node, order: [Size], nodes: Set<Node>) -> Int {
  order.find(Size(nodes.position(node) else 0)) else 0
}

// A hook with no seat of its own goes with its plugin's unnamed one.
spec fn stand_in(seat: Seat, nodes: Set<Node>) -> Seat {
  if nodes.has(:seat(seat)) { seat } else { Seat { ..seat, hook: none } }
}

proof fn goes_deeper(
  edge: Edge,
  order: [Size],
  nodes: Set<Node>,
  edges: [Edge],
  links: [List<Link>],
) {
  require sorting.is_order_of(order, links.size) and sorting.follows(order, links)
  require are_links_for(links, edges.size, edges, nodes) and edges.has(edge)
  claim depth_of(edge.from, order, nodes) < depth_of(edge.to, order, nodes)

  outer = nodes.position(edge.from) else 0
  inner = nodes.position(edge.to) else 0
  prove sorting.is_linked(links, outer, inner)
}

spec fn rank(seat: Seat, order: [Size], nodes: Set<Node>) -> Int {
  depth_of(:seat(stand_in(seat, nodes)), order, nodes)
}

proof fn ends_deeper(ring: [Step], last: Int, order: [Size], nodes: Set<Node>) {
  require 0 <= last < ring.size
  require every i in 1..ring.size {
    rank(ring[i - 1].seat, order, nodes) < rank(ring[i].seat, order, nodes)
  }

  claim rank(ring[0].seat, order, nodes) <= rank(ring[last].seat, order, nodes)

  if last > 0 { ends_deeper(ring, last - 1, order, nodes) }
}

// Along a ring, each seat would come later in the order than the last one.
proof fn leaves_no_ring(
  order: [Size],
  requests: [Request],
  nodes: Set<Node>,
  edges: [Edge],
  links: [List<Link>],
) {
  require every request in requests { has_nodes_for(request, nodes) }
  require are_complete(edges, nodes, requests) and are_links_for(links, edges.size, edges, nodes)
  require sorting.is_order_of(order, links.size) and sorting.follows(order, links)
  claim every ring: List<Step> { not is_ring(ring, requests) }

  prove every step: Step, next: Seat {
    if leads_to(step, next, requests) { rank(step.seat, order, nodes) < rank(next, order, nodes) }
  } by {
    edge = edge_for(requests[step.request], step.request)
    goes_deeper(
      Edge { from: :seat(stand_in(step.seat, nodes)), to: edge.from },
      order,
      nodes,
      edges,
      links,
    )
    goes_deeper(edge, order, nodes, edges, links)
    goes_deeper(
      Edge { from: edge.to, to: :seat(stand_in(next, nodes)) },
      order,
      nodes,
      edges,
      links,
    )
  }

  prove every ring: List<Step> { not is_ring(ring, requests) } by {
    if is_ring(ring, requests) { ends_deeper(ring, ring.size - 1, order, nodes) }
  }
}
