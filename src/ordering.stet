// Decides how the hooks on one function nest, given everyone's requests.
import ./sorting { Link }

// A before or an around hook starts on the way in to the function, and an after hook on the way
// out. `plugin` and `hook` are ids.
pub data Member { plugin: Size, hook: Size, is_after: Bool }

// One hook, or all of a plugin's.
pub data Party { plugin: Size, hook: Size? }

pub type Wish = starts_first | encloses

// It asks that of each hook of `first`, toward each hook of `second` on the same function.
pub data Request { first: Party, wish: Wish, second: Party }

// The numbers are positions among the members, apart from a request's.
pub type Conflict =
  | cycle(List<Link>)
  | backward(request: Size, first: Size, second: Size)  // The function itself closes this cycle.

pub type Outcome = order(List<Size>) | conflict(Conflict)

pub fn Party.has(self, member: Member) -> Bool {
  claim result == names(self, member)

  member.plugin == @plugin and (@hook is none or @hook == member.hook)
}

pub fn Request.binds(self, first: Member, second: Member) -> Bool {
  claim result == is_about(self, first, second)

  @first.has(first) and @second.has(second) and (first.hook != second.hook or @first == @second)
}

// The claims use these two, and never the code above, so that a slip there can't hide in them.
pub spec fn names(party: Party, member: Member) -> Bool {
  match party.hook {
    some(hook) => member.plugin == party.plugin and member.hook == hook
    none => member.plugin == party.plugin
  }
}

// A hook that's ordered against its own plugin is ordered against the plugin's other hooks. It only
// meets itself if both sides of the request are the same.
pub spec fn is_about(request: Request, a: Member, b: Member) -> Bool {
  if a.hook == b.hook and request.first != request.second { return false }
  names(request.first, a) and names(request.second, b)
}

// Hooks at depths 0, 1, 2 start at times -3, -2, -1 on the way in, and 3, 2, 1 on the way out.
spec fn start_time(member: Member, depth: Int, count: Int) -> Int {
  if member.is_after { count - depth } else { depth - count }
}

// What a wish means, for two of `count` hooks at these depths. Start times are compared on each
// side of the function, so that a plugin can be first both on the way in and on the way out.
spec fn grants(wish: Wish, a: Member, a_depth: Int, b: Member, b_depth: Int, count: Int) -> Bool {
  match wish {
    :encloses => a_depth < b_depth
    :starts_first =>
      a.is_after != b.is_after or start_time(a, a_depth, count) < start_time(b, b_depth, count)
  }
}

spec fn honors(order: [Size], members: [Member], request: Request) -> Bool {
  every a_depth, a in order {
    every b_depth, b in order {
      if a < members.size and b < members.size and is_about(request, members[a], members[b]) {
        grants(request.wish, members[a], a_depth, members[b], b_depth, order.size)
      }
    }
  }
}

// The member is among `party`'s hooks, and isn't the one that the request's other side names.
pub spec fn is_on_side(member: Member, party: Party, other: Party) -> Bool {
  names(party, member) and other.hook != member.hook
}

// The side that should start first has only after hooks here, and the other has one that isn't.
pub spec fn is_late(members: [Member], request: Request) -> Bool {
  request.wish is :starts_first
    and (any a in members { is_on_side(a, request.first, request.second) })
    and (every a in members {
      if is_on_side(a, request.first, request.second) { a.is_after }
    })
    and any b in members {
      is_on_side(b, request.second, request.first) and not b.is_after
    }
}

// It names both hooks, so there's nothing else that it could be asking for.
pub spec fn is_backward(members: [Member], request: Request) -> Bool {
  request.first.hook is not none and request.second.hook is not none and is_late(members, request)
}

// The request binds the two, and is broken whenever `outer` isn't outside `inner`.
spec fn forces(request: Request, outer: Member, inner: Member) -> Bool {
  (is_about(request, outer, inner) and not grants(request.wish, outer, 1, inner, 0, 2))
    or (is_about(request, inner, outer) and not grants(request.wish, inner, 0, outer, 1, 2))
}

pub spec fn is_forced(link: Link, members: [Member], requests: [Request]) -> Bool {
  link.cause < requests.size
    and link.outer < members.size
    and link.inner < members.size
    and forces(requests[link.cause], members[link.outer], members[link.inner])
}

// A hook is only outside one that was loaded earlier if a request forces it outside that one, or
// outside one between them.
spec fn moves_least(order: [Size], members: [Member], requests: [Request]) -> Bool {
  every j in 0..order.size {
    every i in 0..j {
      if order[i] > order[j] {
        any k in i + 1..=j { is_forced_outside(order[i], order[k], members, requests) }
      }
    }
  }
}

spec fn is_forced_outside(
  outer: Size,
  inner: Size,
  members: [Member],
  requests: [Request],
) -> Bool {
  outer < members.size
    and inner < members.size
    and any request in requests { forces(request, members[outer], members[inner]) }
}

type Outer = first | second

table outer_of(wish: Wish, first_is_after: Bool, second_is_after: Bool) -> Outer? {
  :encloses     | _     | _     => :first
  :starts_first | false | false => :first
  :starts_first | true  | true  => :second
  :starts_first | _     | _     => none
}

// What a request comes to on one function, from the least to the most.
pub type Effect = meets_nothing | orders_nothing | orders

pub fn Request.effect_on(self, members: [Member]) -> Effect {
  var effect = Effect.meets_nothing
  for first in members {
    if not @first.has(first) { continue }
    for second in members {
      if not @binds(first, second) { continue }
      if outer_of(@wish, first.is_after, second.is_after) is not none { return :orders }
      effect = :orders_nothing
    }
  }

  effect
}

pub fn Request.names_two_hooks(self) -> Bool {
  @first.hook is not none and @second.hook is not none
}

// No nesting can start an after hook ahead of the other kinds. If the first side has only after
// hooks, returns the position of its earliest, and of the second side's earliest of another kind.
pub fn Request.late_pair(self, members: [Member]) -> (Size, Size)? {
  claim (result is not none) == is_late(members, self)
  claim if result is some((a, b)) {
    members.find_where(each => is_on_side(each, @first, @second)) == a
      and members.find_where(each => is_on_side(each, @second, @first) and not each.is_after) == b
  }

  if @wish is not :starts_first { return none }
  a = try members.find_where(each => @first.has_apart_from(@second, each))
  if members.any(each => @first.has_apart_from(@second, each) and not each.is_after) { return none }
  b = try members.find_where(each => @second.has_apart_from(@first, each) and not each.is_after)
  (a, b)
}

fn Party.has_apart_from(self, other: Party, member: Member) -> Bool {
  @has(member) and other.hook != member.hook
}

// Returns the members' positions, from the outside in.
pub fn nest(members: [Member], requests: [Request]) -> Outcome {
  claim if result is :order(order) {
    sorting.is_order_of(order, members.size) and every request in requests {
      honors(order, members, request) and not is_backward(members, request)
    }
  }

  claim if result is :order(order) { moves_least(order, members, requests) }
  claim if result is :conflict(:cycle(cycle)) {
    sorting.is_cycle(cycle) and every link in cycle { is_forced(link, members, requests) }
  }

  claim if result is :conflict(:backward(at, first, second)) {
    at < requests.size
      and is_backward(members, requests[at])
      and first < members.size
      and second < members.size
      and is_about(requests[at], members[first], members[second])
  }

  for at, request in requests {
    if request.names_two_hooks() and request.late_pair(members) is some((first, second)) {
      return :conflict(:backward(at, first, second))
    }
  }

  match sorting.arrange(links_between(members, requests)) {
    :order(order) => :order(order)
    :cycle(cycle) => :conflict(:cycle(cycle))
  }
}

// The links hold all that the request asks of the members at `a` and `b`.
spec fn covers(links: [List<Link>], members: [Member], request: Request, a: Int, b: Int) -> Bool {
  if is_about(request, members[a], members[b]) {
    match outer_of(request.wish, members[a].is_after, members[b].is_after) {
      some(:first) => any link in links[b] { link.outer == a }
      some(:second) => any link in links[a] { link.outer == b }
      none => true
    }
  } else {
    true
  }
}

spec fn are_forced(links: [List<Link>], members: [Member], requests: [Request]) -> Bool {
  links.size == members.size and every item, own in links {
    every link in own { link.inner == item and is_forced(link, members, requests) }
  }
}

fn links_between(members: [Member], requests: [Request]) -> List<List<Link>> {
  claim are_forced(result, members, requests)
  claim every request in requests {
    every a in 0..members.size {
      every b in 0..members.size { covers(result, members, request, a, b) }
    }
  }

  var links = List.filled(members.size, List<Link>())
  for at, request in requests {
    for a, first in members {
      if not request.first.has(first) { continue }
      for b, second in members {
        if not request.binds(first, second) { continue }
        match outer_of(request.wish, first.is_after, second.is_after) {
          some(:first) => links[b].push(Link { outer: a, inner: b, cause: at })
          some(:second) => links[a].push(Link { outer: b, inner: a, cause: at })
          none => {}
        }
      }
    }
  }

  links
}
