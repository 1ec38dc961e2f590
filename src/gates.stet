// Finds how much of a graph is kept, when a link can shut off the ones after it in its node's list.
//
// Whether a gate lets the search past depends on what's kept, which depends on the other gates. One
// search settles them all, by finding the strongly connected components as it goes (Gabow's way).
// Once it has been down a link to a gate, either the gate is still open, and so leads back, or it's
// settled along with all that it leads to, and never will.

// What a link to a node does to the links after it.
pub type Kind =
  | plain  // keeps them
  | gate   // keeps them only if kept links lead from it back to where the link starts
  | wall   // shuts them off

// An open node has been seen, but its component may still grow.
type Mark = unseen | open(position: Size) | settled

// `open` has the open nodes, oldest first. `path` and `roots` are positions in it: those that the
// search is in the middle of, and those at which a component starts. `followed` counts each node's
// links that have been taken.
type Search {
  links: [List<Size>],
  kinds: [Kind],
  marks: List<Mark>,
  followed: List<Size>,
  stops: List<Size?>,
  open: List<Size> = [],
  path: List<Size> = [],
  roots: List<Size> = [],
}

// For each node, returns the position of the link that shuts off the rest, if one does.
pub fn stops(links: [List<Size>], kinds: [Kind]) -> List<Size?> {
  var search = Search {
    links,
    kinds,
    marks: List.filled(links.size, Mark.unseen),
    followed: List.filled(links.size, 0),
    stops: List.filled(links.size, none),
  }

  for start in 0..links.size {
    if search.marks[start] is :unseen { search.enter(start) }
    while not search.path.is_empty() { search.step() }
  }

  search.stops
}

fn Search.step(edit self) {
  node = @open[@path[@path.size - 1]]
  count = @followed[node]
  if count > 0 and @is_barrier(@links[node][count - 1]) {
    @leave(node, count - 1)
  } else if count == @links[node].size {
    @leave(node, none)
  } else {
    @follow(node)
  }
}

fn Search.is_barrier(self, node: Size) -> Bool {
  @kinds[node] is :wall or (@kinds[node] is :gate and @marks[node] is :settled)
}

fn Search.follow(edit self, node: Size) {
  next = @links[node][@followed[node]]
  @followed[node] += 1
  match @marks[next] {
    :unseen => @enter(next)
    :open(position) => merge(edit @roots, position)
    :settled => {}
  }
}

fn Search.enter(edit self, node: Size) {
  @marks[node] = :open(@open.size)
  @path.push(@open.size)
  @roots.push(@open.size)
  @open.push(node)
}

// A link back to an open node makes one component of that node's and all the later ones.
fn merge(edit roots: List<Size>, position: Size) {
  while roots.last() is some(root) and root > position { _ = roots.pop() }
}

fn Search.leave(edit self, node: Size, stop: Size?) {
  @stops[node] = stop
  position = @path.remove(@path.size - 1)
  if @roots.last() != position { return }
  _ = @roots.pop()
  for member in @open[position..] { @marks[member] = :settled }
  @open.truncate(position)
}
