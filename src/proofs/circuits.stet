// Why no circuit is missed, and none is shorter than the one that's found.
part of circuits

spec fn is_link(from: Size, to: Size, links: [List<Size>]) -> Bool {
  from < links.size and to < links.size and links[from].has(to)
}

spec fn is_kept(from: Size, to: Size, inward: [List<Size>], outward: [List<Size>]) -> Bool {
  to < inward.size and from < outward.size and inward[to].has(from) and outward[from].has(to)
}

spec fn are_among(inward: [List<Size>], outward: [List<Size>], links: [List<Size>]) -> Bool {
  inward.size == links.size
    and outward.size == links.size
    and (every to, own in inward {
      every from in own { is_link(from, to, links) }
    })
    and every from, own in outward {
      every to in own { is_link(from, to, links) }
    }
}

spec fn keeps_circuits(inward: [List<Size>], outward: [List<Size>], links: [List<Size>]) -> Bool {
  every path: List<Size>, start: Size {
    if is_circuit(path, start, links) {
      every i in 1..path.size { is_kept(path[i - 1], path[i], inward, outward) }
    }
  }
}

// The link doesn't go up in rank, and is kept unless it goes down.
spec fn is_sorted_out(
  from: Size,
  to: Size,
  ranks: [u32],
  inward: [List<Size>],
  outward: [List<Size>],
) -> Bool {
  from < ranks.size
    and to < ranks.size
    and (ranks[from] > ranks[to]
      or (ranks[from] == ranks[to] and is_kept(from, to, inward, outward)))
}

proof fn never_ascends(path: [Size], ranks: [u32], low: Int, high: Int) {
  require 0 <= low <= high < path.size and every node in path { node < ranks.size }
  require every i in 1..path.size { ranks[path[i - 1]] >= ranks[path[i]] }
  claim ranks[path[low]] >= ranks[path[high]]

  if low < high { never_ascends(path, ranks, low, high - 1) }
}

proof fn loses_no_circuit(
  links: [List<Size>],
  ranks: [u32],
  inward: [List<Size>],
  outward: [List<Size>],
) {
  require ranks.size == links.size
  require every from, own in links {
    every to in own { is_sorted_out(from, to, ranks, inward, outward) }
  }

  claim keeps_circuits(inward, outward, links)

  prove every path: List<Size>, start: Size {
    if is_circuit(path, start, links) {
      every i in 1..path.size { is_kept(path[i - 1], path[i], inward, outward) }
    }
  } by {
    prove every i in 1..path.size { is_kept(path[i - 1], path[i], inward, outward) } by {
      // The link starts no higher than `start`,
      never_ascends(path, ranks, 0, i - 1)

      // and ends no lower.
      never_ascends(path, ranks, i, path.size - 1)
    }
  }
}

spec fn are_from(ahead: Sweep, behind: Sweep, start: Size, circuits: Circuits) -> Bool {
  start < circuits.outward.size
    and ahead.links == circuits.outward
    and behind.links == circuits.inward
    and ahead.levels[0] == circuits.outward[start]
    and behind.levels[0] == [start]
}

spec fn are_apart(ahead: Sweep, behind: Sweep) -> Bool {
  ahead.is_seen.size == behind.is_seen.size
    and every node, is_seen in ahead.is_seen { not (is_seen and behind.is_seen[node]) }
}

// On a shorter circuit, there would be a node that both sweeps have seen.
proof fn is_out_of_reach(
  path: List<Size>,
  start: Size,
  ahead: Sweep,
  behind: Sweep,
  circuits: Circuits,
) {
  require are_from(ahead, behind, start, circuits) and are_apart(ahead, behind)
  require is_circuit(path, start, circuits.links)
  claim path.size > ahead.levels.size + behind.levels.size

  prove every i in 1..path.size {
    is_kept(path[i - 1], path[i], circuits.inward, circuits.outward)
  }

  prove is_path(path[1..], ahead.links) and ahead.has_covered(path[1..])
  prove is_path(path.reversed(), behind.links) and behind.has_covered(path.reversed())

  middle = min(ahead.levels.size, path.size - 1)

  // `ahead` has seen the circuit's node that many steps on.
  prove ahead.is_seen[path[1..][middle - 1]]

  // That's the same node, counted from the other end, so `behind` hasn't got that far.
  prove not behind.is_seen[path.reversed()[path.size - 1 - middle]]
}
