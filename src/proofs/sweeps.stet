// What holds as a sweep spreads out.
part of sweeps

// Only the nodes of the latest level may link to any that haven't been seen.
spec fn is_swept(links: [List<Size>], levels: [List<Size>], is_seen: [Bool]) -> Bool {
  levels.size > 0
    and is_seen.size == links.size
    and (every node in levels[levels.size - 1] { node < links.size and is_seen[node] })
    and every node, own in links {
      if is_seen[node] and not levels[levels.size - 1].has(node) { are_seen(own, is_seen) }
    }
}

spec fn are_seen(nodes: [Size], is_seen: [Bool]) -> Bool {
  every node in nodes { node < is_seen.size and is_seen[node] }
}
