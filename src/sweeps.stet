// Spreads out through a graph, one step at a time.
part proofs/sweeps

// Each node links to the next.
pub spec fn is_path(path: [Size], links: [List<Size>]) -> Bool {
  (every node in path { node < links.size })
    and every i in 1..path.size { links[path[i - 1]].has(path[i]) }
}

// `levels[n]` are the nodes that are first reached after n steps. `next_cost` counts the links that
// the next step has to follow.
pub type Sweep {
  pub readonly links: [List<Size>],
  pub readonly levels: List<List<Size>>,
  pub readonly is_seen: List<Bool>,
  pub readonly next_cost: Int,
}
  claim is_swept(@links, @levels, @is_seen)
  claim every path: List<Size> {
    if is_path(path, @links) and path.size > 0 and @levels[0].has(path[0]) { @has_covered(path) }
  }

// It has seen one node of the path for each of its levels, or else all of them.
pub spec fn Sweep.has_covered(self, path: [Size]) -> Bool {
  every i, node in path {
    if i < @levels.size { node < @is_seen.size and @is_seen[node] }
  }
}

pub fn Sweep.new(links: [List<Size>], origins: [Size]) -> Sweep {
  from links

  claim result.links == links and result.levels.size == 1 and result.levels[0] == origins
  claim every node, is_seen in result.is_seen { is_seen == origins.has(node) }

  var is_seen = List.filled(links.size, false)
  for node in origins { is_seen[node] = true }
  Sweep { links, levels: [copy origins], is_seen, next_cost: origins.sum(node => links[node].size) }
}

pub fn Sweep.widen(edit self) {
  claim @links == old @links
    and @levels.size == old @levels.size + 1
    and @levels[0] == (old @levels)[0]
  claim every node, is_seen in @is_seen {
    is_seen == ((old @is_seen)[node] or @levels[@levels.size - 1].has(node))
  }

  level = follow(@levels[@levels.size - 1], @links, edit @is_seen)
  @next_cost = level.sum(node => @links[node].size)
  @levels.push(level)
}

// Marks what the nodes link to, and returns those that weren't marked before.
fn follow(nodes: [Size], links: [List<Size>], edit is_seen: [Bool]) -> List<Size> {
  claim every node in nodes { node < links.size and are_seen(links[node], is_seen) }
  claim are_seen(result, is_seen)
    and every node, was_seen in old is_seen { is_seen[node] == (was_seen or result.has(node)) }

  var found = List<Size>()
  for node in nodes {
    for next in links[node] {
      if is_seen[next] { continue }
      is_seen[next] = true
      found.push(next)
    }
  }

  found
}

// Returns a node of the latest level that the other sweep has seen.
pub fn Sweep.meet(self, other: Sweep) -> Size? {
  @levels[@levels.size - 1].first_where(node => other.is_seen[node])
}

// Returns a path from an origin to a node that has been seen.
pub fn Sweep.path_to(self, node: Size) -> List<Size> {
  claim 1 <= result.size <= @levels.size and result[result.size - 1] == node
  claim @levels[0].has(result[0]) and every i in 1..result.size {
    result[i - 1] < @links.size and @links[result[i - 1]].has(result[i])
  }

  depth = @levels.find_last_where(level => level.has(node)) else panic("the node has been seen")
  var path = List.filled(depth + 1, node)
  for at in reverse 0..depth {
    invariant path.size == depth + 1 and path[depth] == node and @levels[at].has(path[at])
    invariant every i in at + 1..path.size {
      path[i - 1] < @links.size and @links[path[i - 1]].has(path[i])
    }

    path[at] = @levels[at].first_where(earlier => @links[earlier].has(path[at + 1]))
      else panic("each node was reached from the level before")
  }

  path
}
