// Finds the shortest way from a node of a graph back to itself.
part proofs/circuits

import graph
import ./sweeps { Sweep, is_path }

// `links[n]` are the nodes that n leads to. The other two have just the links that stay within a
// strongly connected component, since no other is on a circuit.
pub type Circuits {
  pub readonly links: List<List<Size>>,
  inward: List<List<Size>>,
  outward: List<List<Size>>,
}
  claim are_among(@inward, @outward, @links) and keeps_circuits(@inward, @outward, @links)

// Each node leads to the next.
pub spec fn is_circuit(path: [Size], start: Size, links: [List<Size>]) -> Bool {
  path.size >= 2
    and path[0] == start
    and path[path.size - 1] == start
    and (every node in path { node < links.size })
    and every i in 1..path.size { links[path[i - 1]].has(path[i]) }
}

pub fn Circuits.new(take links: List<List<Size>>) -> Circuits {
  claim result.links == old links

  whole = graph.Graph.of(links, (edges, own) => for next in own { edges.add(next) })
  ranks = copy whole.strongly_connected_components().labels
  var inward = List.filled(links.size, List<Size>())
  var outward = List.filled(links.size, List<Size>())
  for node, own in links {
    invariant are_among(inward, outward, links)

    for at, next in own {
      // The links from the earlier nodes are sorted out, and so are this one's so far.
      invariant every from in 0..node {
        every to in links[from] { is_sorted_out(from, to, ranks, inward, outward) }
      }

      invariant every i in 0..at { is_sorted_out(node, own[i], ranks, inward, outward) }

      // If no link goes up in rank, then one that goes down can't be on a circuit.
      if ranks[next] > ranks[node] { panic("components are numbered in order") }
      if ranks[next] < ranks[node] { continue }
      inward[next].push(node)
      outward[node].push(next)
    }
  }

  proof loses_no_circuit(links, ranks, inward, outward)
  Circuits { links, inward, outward }
}

// Returns the nodes along the way, with `start` at both ends. It searches from both, and always
// takes the cheaper step, so it seldom has to look past a node that many others share.
pub fn Circuits.shortest(self, start: Size) -> List<Size>? {
  claim if result is some(circuit) { is_circuit(circuit, start, @links) }
  claim every other: List<Size> {
    if is_circuit(other, start, @links) { result is some(circuit) and circuit.size <= other.size }
  }

  if @outward[start].is_empty() { return none }
  var ahead = Sweep(@outward, @outward[start]), behind = Sweep(@inward, [start])
  var meeting = behind.meet(ahead)
  loop {
    invariant are_from(ahead, behind, start, self)
      and if meeting is none { are_apart(ahead, behind) }
    invariant every other: List<Size> {
      if is_circuit(other, start, @links) { other.size >= ahead.levels.size + behind.levels.size }
    }

    if meeting is some(node) {
      return [start] + ahead.path_to(node) + behind.path_to(node).reversed()[1..]
    }

    prove every other: List<Size> {
      if is_circuit(other, start, @links) { other.size > ahead.levels.size + behind.levels.size }
    } by {
      is_out_of_reach(other, start, ahead, behind, self)
    }

    if min(ahead.next_cost, behind.next_cost) == 0 { panic("a component has no dead end") }
    if ahead.next_cost <= behind.next_cost {
      ahead.widen()
      meeting = ahead.meet(behind)
    } else {
      behind.widen()
      meeting = behind.meet(ahead)
    }
  }
}
