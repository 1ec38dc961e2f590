// Finds the shortest way from a node of a graph back to itself.
import graph

// `sources[n]` are the nodes that lead to n. No step goes down in rank, so a way back to a node
// never leaves that node's rank.
pub type Circuits { pub readonly sources: List<List<Size>>, ranks: List<u32> }
  claim is_ranked(@sources, @ranks)

spec fn is_ranked(sources: [List<Size>], ranks: [u32]) -> Bool {
  ranks.size == sources.size and every node, own in sources {
    every source in own { source < ranks.size and ranks[source] <= ranks[node] }
  }
}

// Each node leads to the next.
pub spec fn is_path(path: [Size], sources: [List<Size>]) -> Bool {
  (every node in path { node < sources.size })
    and every i in 1..path.size { sources[path[i]].has(path[i - 1]) }
}

pub spec fn is_circuit(path: [Size], start: Size, sources: [List<Size>]) -> Bool {
  path.size >= 2 and path[0] == start and path[path.size - 1] == start and is_path(path, sources)
}

// The ranks only save time, and are checked so that they can't hide a circuit.
pub fn Circuits.new(take sources: List<List<Size>>) -> Circuits {
  claim result.sources == old sources

  turned = graph.Graph.of(sources, (edges, own) => for source in own { edges.add(source) })
  ranks = copy turned.strongly_connected_components().labels
  for node, own in sources {
    if own.any(source => ranks[source] > ranks[node]) { panic("components are numbered in order") }
  }

  Circuits { sources, ranks }
}

// The node leads to that of the earlier visit at `toward`, and is this many `steps` from the start.
data Visit { node: Size, toward: Size, steps: Size }

// Returns the nodes along the way, with `start` at both ends. The search goes backward, so where
// many nodes lead to a shared one, it's the last to be looked at and not the first.
pub fn Circuits.shortest(self, start: Size) -> List<Size>? {
  claim if result is some(circuit) { is_circuit(circuit, start, @sources) }
  claim every other: List<Size> {
    if is_circuit(other, start, @sources) { result is some(circuit) and circuit.size <= other.size }
  }

  // Most nodes are on no circuit, and this saves setting up a search for each of them.
  rank = @ranks[start]
  if @sources[start].all(source => @ranks[source] < rank) { return none }
  var visits: List<Visit> = [Visit { node: start, toward: 0, steps: 0 }]
  var is_seen = List.filled(@sources.size, false), at = 0
  while at < visits.size {
    visit = visits[at]
    if @sources[visit.node].has(start) { return [start] + way_back(visits, at) }
    for source in @sources[visit.node] {
      if is_seen[source] or @ranks[source] < rank { continue }
      is_seen[source] = true
      visits.push(Visit { node: source, toward: at, steps: visit.steps + 1 })
    }

    at += 1
  }

  none
}

fn way_back(visits: [Visit], from: Size) -> List<Size> {
  var path: List<Size> = [visits[from].node], at = from
  while at > 0 {
    at = visits[at].toward
    path.push(visits[at].node)
  }

  path
}
