// Why the search cuts at a conditional node just when no kept links lead back from it.
part of cutoffs

spec fn is_graph(links: [List<Size>], kinds: [Kind]) -> Bool {
  kinds.size == links.size and every own in links {
    every next in own { next < links.size }
  }
}

spec fn is_followed(from: Size, to: Size, links: [List<Size>], followed: [Size]) -> Bool {
  from < links.size
    and from < followed.size
    and any at, each in links[from] { each == to and at < followed[from] }
}

spec fn is_trail(way: [Size], from: Size, to: Size, links: [List<Size>], followed: [Size]) -> Bool {
  way.size > 0
    and way[0] == from
    and way[way.size - 1] == to
    and every i in 1..way.size { is_followed(way[i - 1], way[i], links, followed) }
}

// It does so by the links that have been followed so far.
spec fn leads(from: Size, to: Size, links: [List<Size>], followed: [Size]) -> Bool {
  opaque
  any way: Chain { is_trail(way.stops, from, to, links, followed) }
}

spec fn Search.is_sound(self) -> Bool {
  @is_tidy() and @has_components() and @has_ways() and @has_passed() and @has_ended()
}

spec fn Search.is_tidy(self) -> Bool {
  is_graph(@links, @kinds)
    and @marks.size == @links.size
    and @followed.size == @links.size
    and @cutoffs.size == @links.size
    and (every node, mark in @marks {
      @followed[node] <= @links[node].size and match mark {
        :unseen => @followed[node] == 0
        :unsettled(position) => position < @unsettled.size and @unsettled[position] == node
        :settled => true
      }
    })
    and (every position, node in @unsettled {
      node < @marks.size and @marks[node] is :unsettled(same) and same == position
    })
    and is_rising(@path)
    and is_rising(@roots)
    and (every position in @path { position < @unsettled.size })
    and (every root in @roots { @path.has(root) })
    and (@unsettled.is_empty() or @roots.has(0))
}

// The second of these unsettled nodes is in the first's component, or a later one.
spec fn is_onward(from: Int, to: Int, roots: [Size]) -> Bool {
  every root in roots { not (to < root <= from) }
}

// No link leaves what's settled, or goes back to an earlier component.
spec fn Search.has_components(self) -> Bool {
  every node, own in @links {
    every at, next in own {
      if at < @followed[node] {
        match @marks[next] {
          :unseen => false
          :unsettled(to) => @marks[node] is :unsettled(from) and is_onward(from, to, @roots)
          :settled => true
        }
      }
    }
  }
}

// Each unsettled node leads to all of its own component, and to every later one.
spec fn Search.has_ways(self) -> Bool {
  every i, from in @unsettled {
    every j, to in @unsettled {
      if is_onward(i, j, @roots) { leads(from, to, @links, @followed) }
    }
  }
}

spec fn Search.lets_past(self, node: Size, next: Size) -> Bool {
  @kinds[next] is :plain or (@kinds[next] is :conditional and leads(next, node, @links, @followed))
}

spec fn Search.is_left(self, node: Size) -> Bool {
  @marks[node] is :settled or (@marks[node] is :unsettled(position) and not @path.has(position))
}

// The search only went past links that shut nothing off.
spec fn Search.has_passed(self) -> Bool {
  every node, own in @links {
    every at, next in own {
      if at + 1 < @followed[node] or (@is_left(node) and @cutoffs[node] is none) {
        @lets_past(node, next)
      }
    }
  }
}

// It only left a node at its last link, at a wall, or at a conditional node that can never lead
// back.
spec fn Search.has_ended(self) -> Bool {
  every node, own in @links {
    if @is_left(node) {
      match @cutoffs[node] {
        none => @followed[node] == own.size
        some(at) => @followed[node] == at + 1
          and (@kinds[own[at]] is :wall
            or (@kinds[own[at]] is :conditional
              and @marks[own[at]] is :settled
              and not leads(own[at], node, @links, @followed)))
      }
    }
  }
}

spec fn Search.is_at(self, node: Size) -> Bool {
  not @path.is_empty() and @unsettled[@path[@path.size - 1]] == node
}

spec fn Search.is_ending(self, node: Size, cutoff: Size?) -> Bool {
  count = @followed[node]
  if count > 0 and @cuts(@links[node][count - 1]) {
    cutoff == count - 1
  } else {
    cutoff is none and count == @links[node].size
  }
}

spec fn Search.goes_on_from(self, before: Search) -> Bool {
  @links == before.links
    and @kinds == before.kinds
    and @marks.size == before.marks.size
    and every node, mark in before.marks {
      if mark is not :unseen { @marks[node] is not :unseen }
    }
}

proof fn leads_to_itself(node: Size, links: [List<Size>], followed: [Size]) {
  claim leads(node, node, links, followed)

  way = Chain { stops: [node] }
  prove is_trail(way.stops, node, node, links, followed)
}

proof fn joins(
  first: Size,
  from: Size,
  to: Size,
  last: Size,
  links: [List<Size>],
  followed: [Size],
) {
  require leads(first, from, links, followed)
    and is_followed(from, to, links, followed)
    and leads(to, last, links, followed)
  claim leads(first, last, links, followed)

  prove every start: Chain, end: Chain {
    if is_trail(start.stops, first, from, links, followed)
        and is_trail(end.stops, to, last, links, followed) {
      leads(first, last, links, followed)
    }
  } by {
    way = Chain { stops: start.stops + end.stops }
    prove is_trail(way.stops, first, last, links, followed)
  }
}

proof fn stays_settled(way: [Size], from: Size, to: Size, search: Search, followed: [Size]) {
  require search.is_tidy() and search.has_components() and followed.size == search.followed.size
  require every node, mark in search.marks {
    if mark is :settled { followed[node] == search.followed[node] }
  }

  require is_trail(way, from, to, search.links, followed)
  require from < search.marks.size and search.marks[from] is :settled
  claim every node in way { node < search.marks.size and search.marks[node] is :settled }

  if way.size > 1 {
    stays_settled(way[..way.size - 1], from, way[way.size - 2], search, followed)
  }
}

// More links lose no way, and give none to what's settled.
proof fn adds_links(search: Search, followed: [Size]) {
  require search.is_tidy() and search.has_components() and followed.size == search.followed.size
  require every node, mark in search.marks {
    followed[node] >= search.followed[node]
      and if mark is :settled { followed[node] == search.followed[node] }
  }

  claim every from: Size, to: Size {
    if leads(from, to, search.links, search.followed) { leads(from, to, search.links, followed) }
  }

  claim every from, mark in search.marks {
    every to: Size {
      if mark is :settled and leads(from, to, search.links, followed) {
        leads(from, to, search.links, search.followed)
          and to < search.marks.size
          and search.marks[to] is :settled
      }
    }
  }

  prove every way: Chain, from: Size, to: Size {
    if is_trail(way.stops, from, to, search.links, followed)
        and from < search.marks.size
        and search.marks[from] is :settled {
      is_trail(way.stops, from, to, search.links, search.followed)
        and to < search.marks.size
        and search.marks[to] is :settled
    }
  } by {
    stays_settled(way.stops, from, to, search, followed)
  }
}

// Once every node is settled, the links that were followed are just those that are kept.
proof fn is_final(search: Search) {
  require search.is_sound() and search.path.is_empty()
  require every mark in search.marks { mark is not :unseen }
  claim every node in 0..search.links.size { search.is_left(node) }
  claim every from: Size, to: Size {
    leads(from, to, search.links, search.followed)
      == any way: Chain { is_way(way.stops, from, to, search.links, search.cutoffs) }
  }
}
