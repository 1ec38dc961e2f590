// Connects the `order` lines to the hooks that they name, and explains what goes wrong with them.
import ./linker { Linked, LinkedHook }
import ./ordering { Conflict, Member, Party, Request }
import ./problem { Problem }
import ./sorting { Link }
import ./syntax { Order, Relation }

// Where a request was written.
data Origin { file: Str, order: read Order }

// `members` lines up with `hooks`, and the last two lists with `requests`.
pub type Requests {
  hooks: [LinkedHook],
  members: List<Member> = [],
  requests: List<Request> = [],
  origins: List<Origin> = [],
  has_applied: List<Bool> = [],
}

// A request about something that isn't loaded is only a warning, since plugins come and go.
pub fn gather(linked: Linked, edit warnings: List<Problem>) -> Requests {
  var gathered = Requests { hooks: linked.hooks }, parties = Map<Text, Party>()
  for id, source in linked.sources {
    if source.plugin is some(plugin) { parties[plugin.text] = Party { plugin: id, hook: none } }
  }

  for id, each in linked.hooks {
    plugin = (parties.get(each.credit.owner) else panic("only plugins have hooks")).plugin
    parties[each.label()] = Party { plugin, hook: id }
    gathered.members.push(Member { plugin, hook: id, is_after: each.hook.kind is :after })
  }

  for source in linked.sources {
    for order in source.orders {
      origin = Origin { file: source.file, order }
      match (parties.get(order.left), parties.get(order.right)) {
        (some(left), some(right)) => {
          gathered.requests.push(request_for(left, order.relation, right))
          gathered.origins.push(origin)
          gathered.has_applied.push(false)
        }
        (none, _) => warnings.push(origin.no_effect("{order.left} isn't loaded"))
        (_, none) => warnings.push(origin.no_effect("{order.right} isn't loaded"))
      }
    }
  }

  gathered
}

fn request_for(left: Party, relation: Relation, right: Party) -> Request {
  match relation {
    :before => Request { first: left, wish: :starts_first, second: right }
    :after => Request { first: right, wish: :starts_first, second: left }
    :outside => Request { first: left, wish: :encloses, second: right }
    :inside => Request { first: right, wish: :encloses, second: left }
  }
}

// Returns the hooks with these ids from the outside in, or fails with a cycle.
pub fn Requests.nest(edit self, function: Str, ids: [Size]) -> List<Size> {
  members = ids.map(id => @members[id])
  for at, request in @requests {
    if not @has_applied[at] { @has_applied[at] = binds_any(request, members) }
  }

  match ordering.nest(members, @requests) {
    :order(order) => order.map(at => ids[at])
    :conflict(conflict) => fail @explain(conflict, function, ids)
  }
}

fn binds_any(request: Request, members: [Member]) -> Bool {
  members.any(a => request.first.has(a) and members.any(b => request.binds(a, b)))
}

// Call this once every function has been nested.
pub fn Requests.flag_idle(self, edit warnings: List<Problem>) {
  for at, origin in @origins {
    if not @has_applied[at] { warnings.push(origin.no_effect("they share no function")) }
  }
}

fn Requests.explain(self, conflict: Conflict, function: Str, ids: [Size]) -> Problem {
  match conflict {
    :cycle(outward) => {
      cycle = outward.reversed()
      stops = cycle.map(link => @hooks[ids[link.outer]].label())
      steps = cycle.map(link => @explain_link(link, ids))
      @origins[cycle[0].request].cycle(function, stops, steps)
    }
    :backward(request, a, b) => {
      first = @hooks[ids[a]].label()
      second = @hooks[ids[b]].label()
      @origins[request].cycle(
        function,
        [first, second, function],
        [
          "{first} has to start before {second}: {@origins[request].cite()}",
          "{second} starts before {function} itself, as `{@hooks[ids[b]].hook.kind.name}` hooks do",
          "{function} itself starts before {first}, which is an `after` hook",
        ],
      )
    }
  }
}

fn Requests.explain_link(self, link: Link, ids: [Size]) -> Text {
  outer = @hooks[ids[link.outer]]
  inner = @hooks[ids[link.inner]]
  purpose = match @requests[link.request].wish {
    :encloses => ""
    :starts_first if outer.hook.kind is :after => ", to run after it"
    :starts_first => ", to start before it"
  }

  "{outer.label()} has to be outside {inner.label()}{purpose}: {@origins[link.request].cite()}"
}

fn Origin.quote(self) -> Text {
  "`order {@order.left} {@order.relation.name} {@order.right}`"
}

fn Origin.cite(self) -> Text { "{@quote()} at {@file}:{@order.line}" }

fn Origin.no_effect(self, reason: Str) -> Problem {
  Problem { file: @file, line: @order.line, message: "{@quote()} has no effect: {reason}" }
}

fn Origin.cycle(self, function: Str, stops: [Text], steps: [Text]) -> Problem {
  var message = "the requests for {function} form a cycle: {stops.join(" -> ")} -> {stops[0]}"
  for step in steps { message.add("\n  {step}") }
  Problem { file: @file, line: @order.line, message }
}
