// Spreads out through a graph, one step at a time.

// Each node links to the next.
pub spec fn is_path(path: [Size], links: [List<Size>]) -> Bool {
  (every node in path { node < links.size })
    and every i in 1..path.size { links[path[i - 1]].has(path[i]) }
}

// `levels[n]` are the nodes that are first reached after n steps. `next_cost` counts the links that
// the next step has to follow.
pub type Sweep {
  pub readonly links: [List<Size>],
  pub readonly levels: List<List<Size>>,
  pub readonly is_seen: List<Bool>,
  pub readonly next_cost: Int,
}

pub fn Sweep.new(links: [List<Size>], origins: [Size]) -> Sweep {
  from links

  var is_seen = List.filled(links.size, false)
  for node in origins { is_seen[node] = true }
  Sweep { links, levels: [copy origins], is_seen, next_cost: origins.sum(node => links[node].size) }
}

pub fn Sweep.widen(edit self) {
  var level = List<Size>()
  for node in @levels[@levels.size - 1] {
    for next in @links[node] {
      if @is_seen[next] { continue }
      @is_seen[next] = true
      level.push(next)
    }
  }

  @next_cost = level.sum(node => @links[node].size)
  @levels.push(level)
}

// Returns a node of the latest level that the other sweep has seen.
pub fn Sweep.meet(self, other: Sweep) -> Size? {
  @levels[@levels.size - 1].first_where(node => other.is_seen[node])
}

// Returns a path from an origin to a node that has been seen.
pub fn Sweep.path_to(self, node: Size) -> List<Size> {
  depth = @levels.find_last_where(level => level.has(node)) else panic("the node has been seen")
  var path = List.filled(depth + 1, node)
  for at in reverse 0..depth {
    path[at] = @levels[at].first_where(earlier => @links[earlier].has(path[at + 1]))
      else panic("each node was reached from the level before")
  }

  path
}
