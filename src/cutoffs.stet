// Finds how much of a graph is kept, when a link can shut off the ones after it in its node's list.
// That link's position is the node's *cutoff*.
//
// Whether a conditional node cuts depends on what's kept, which depends on the other such nodes.
// One search settles them all, by finding the strongly connected components as it goes (Gabow's
// way). Once it has been down a link to such a node, either that's still unsettled, and so leads
// back, or it's settled along with all that it leads to, and never will.
part proofs/cutoffs

import ./matching { is_rising }
import ./rules/replacing { Chain, is_shut_off }

// What a link to a node does to the links after it.
pub type Kind =
  | plain        // keeps them
  | conditional  // keeps them only if kept links lead from it back to where the link starts
  | wall         // shuts them off

pub spec fn is_kept(from: Size, to: Size, links: [List<Size>], cutoffs: [Size?]) -> Bool {
  from < links.size
    and from < cutoffs.size
    and any at, each in links[from] { each == to and not is_shut_off(at, cutoffs[from]) }
}

pub spec fn is_way(
  way: [Size],
  from: Size,
  to: Size,
  links: [List<Size>],
  cutoffs: [Size?],
) -> Bool {
  way.size > 0
    and way[0] == from
    and way[way.size - 1] == to
    and every i in 1..way.size { is_kept(way[i - 1], way[i], links, cutoffs) }
}

// An unsettled node has been seen, but its component may still grow.
type Mark = unseen | unsettled(position: Size) | settled

// `unsettled` has those nodes, oldest first. `path` and `roots` are positions in it: those that the
// search is in the middle of, and those at which a component starts. `followed` counts each node's
// links that have been taken.
type Search {
  links: [List<Size>],
  kinds: [Kind],
  marks: List<Mark>,
  followed: List<Size>,
  cutoffs: List<Size?>,
  unsettled: List<Size> = [],
  path: List<Size> = [],
  roots: List<Size> = [],
}

// For each node, returns the position of the link that shuts off the rest, if one does.
pub fn find(links: [List<Size>], kinds: [Kind]) -> List<Size?> {
  proved require is_graph(links, kinds)
  claim result.size == links.size
  claim every node, own in links {
    (if result[node] is some(at) { at < own.size }) and every at, next in own {
      if not is_shut_off(at, result[node]) {
        (result[node] == at) == match kinds[next] {
          :plain => false
          :conditional => not any way: Chain { is_way(way.stops, next, node, links, result) }
          :wall => true
        }
      }
    }
  }

  var search = Search {
    links,
    kinds,
    marks: List.filled(links.size, Mark.unseen),
    followed: List.filled(links.size, 0),
    cutoffs: List.filled(links.size, none),
  }

  for start in 0..links.size {
    invariant search.path.is_empty()
      and every node in 0..start { search.marks[node] is not :unseen }

    search.explore(start)
  }

  proof is_final(search)
  search.cutoffs
}

fn Search.explore(edit self, start: Size) {
  proved require @is_sound() and @path.is_empty() and start < @links.size
  claim @is_sound()
    and @goes_on_from(old self)
    and @path.is_empty()
    and @marks[start] is not :unseen

  proof leads_to_itself(start, @links, @followed)
  if @marks[start] is :unseen { @enter(start) }
  while not @path.is_empty() { @step() }
}

fn Search.step(edit self) {
  proved require @is_sound() and not @path.is_empty()
  claim @is_sound() and @goes_on_from(old self)

  node = @unsettled[@path[@path.size - 1]]
  count = @followed[node]
  if count > 0 and @cuts(@links[node][count - 1]) {
    @leave(node, count - 1)
  } else if count == @links[node].size {
    @leave(node, none)
  } else {
    @follow(node)
  }
}

fn Search.cuts(self, node: Size) -> Bool {
  @kinds[node] is :wall or (@kinds[node] is :conditional and @marks[node] is :settled)
}

fn Search.follow(edit self, node: Size) {
  proved require @is_sound() and @is_at(node) and @followed[node] < @links[node].size
  proved require @followed[node] == 0 or not @cuts(@links[node][@followed[node] - 1])
  claim @is_sound() and @goes_on_from(old self)

  spec before = self
  next = @links[node][@followed[node]]
  @followed[node] += 1
  proof adds_links(before, @followed)
  proof leads_to_itself(next, @links, @followed)

  // Every unsettled node leads to this one, and so now to all that the next one leads to.
  prove every from: Size, to: Size {
    if leads(from, node, @links, @followed) and leads(next, to, @links, @followed) {
      leads(from, to, @links, @followed)
    }
  } by {
    joins(from, node, next, to, @links, @followed)
  }

  prove every from in @unsettled { leads(from, node, @links, @followed) }

  match @marks[next] {
    :unseen => @enter(next)
    :unsettled(position) => merge(edit @roots, position)
    :settled => {}
  }

  prove @is_tidy()
  prove @has_ways()
}

fn Search.enter(edit self, node: Size) {
  @marks[node] = :unsettled(@unsettled.size)
  @path.push(@unsettled.size)
  @roots.push(@unsettled.size)
  @unsettled.push(node)
}

// A link back to an unsettled node makes one component of that node's and all the later ones.
fn merge(edit roots: List<Size>, position: Size) {
  proved require is_rising(roots)
  claim is_rising(roots) and every root: Size {
    roots.has(root) == ((old roots).has(root) and root <= position)
  }

  while roots.last() is some(root) and root > position { _ = roots.pop() }
}

fn Search.leave(edit self, node: Size, cutoff: Size?) {
  proved require @is_sound() and @is_at(node) and @is_ending(node, cutoff)
  claim @is_sound() and @goes_on_from(old self)

  proof adds_links(self, @followed)
  prove every from in @unsettled { leads(from, node, @links, @followed) }
  @cutoffs[node] = cutoff
  position = @path.remove(@path.size - 1)
  if @roots.last() != position { return }
  _ = @roots.pop()
  for member in @unsettled[position..] { @marks[member] = :settled }
  @unsettled.truncate(position)
}
