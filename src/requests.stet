// Connects the `order` lines to the hooks that they name, and explains what goes wrong with them.
part proofs/requests

import ./conflicts
import ./linker { Linked, LinkedHook }
import ./ordering { Effect, Member, Party, Request }
import ./origins { Origin }
import ./problem { Problem }
import ./rules/orders {
  has_same_hooks, is_about, is_hopeless, is_named, is_written, keeps_pairs, label_of, obeys,
}
import ./sorting { Link }
import ./syntax { Order, Relation }

// The first function on which a request's first side has only after hooks, and so starts late. The
// two hooks are ids, and `more` counts the later functions where it does too.
data LateStart { function: Text, first: Size, second: Size, more: Int = 0 }

// `members` lines up with `hooks`, and the last three lists with `list`. Each effect is the
// most that its request has come to on any function so far.
pub type Requests {
  pub readonly hooks: [LinkedHook],
  members: List<Member>,
  pub readonly list: List<Request>,
  pub readonly origins: List<Origin>,
  effects: List<Effect> = [],
  late_starts: List<LateStart?> = [],
}
  claim stand_for(@members, @hooks)
  claim @list.size == @origins.size
    and every at, request in @list { says(request, @origins[at].order, @members, @hooks) }

pub spec fn Requests.has(self, order: Order) -> Bool {
  any origin in @origins { origin.order == order }
}

// It's one of the requests, unless it names no hook at all on one side.
pub spec fn Requests.enforces(self, order: Order) -> Bool {
  @has(order)
    or (every linked in @hooks { not is_named(order.left, linked) })
    or every linked in @hooks { not is_named(order.right, linked) }
}

// A request about something that isn't loaded is only a warning, since plugins come and go.
pub fn Requests.gather(linked: Linked, edit warnings: List<Problem>) -> Requests {
  claim (old warnings).is_prefix_of(warnings)
  claim identical(result.hooks, linked.hooks)
  claim every source in linked.sources {
    every order in source.orders { result.enforces(order) }
  }

  claim every order: Order {
    if result.has(order) { is_written(order, linked.sources) }
  }

  (parties, members) = identify(linked)
  var gathered = Requests { hooks: linked.hooks, members, list: [], origins: [] }

  for source in linked.sources {
    for order in source.orders {
      gathered.add(Origin { file: source.file, order }, parties, edit warnings)
    }
  }

  gathered
}

// Returns what each name in a request would stand for, and a member for each hook.
fn identify(linked: Linked) -> (Map<Text, Party>, List<Member>) {
  claim stand_for(result.1, linked.hooks) and is_directory(result.0, result.1, linked.hooks)

  var parties = Map<Text, Party>(), members = List<Member>()
  for id, source in linked.sources {
    invariant are_distinct(parties)
      and every _, party in parties { party.hook is none and party.plugin < id }

    if source.plugin is some(plugin) { parties[plugin.text] = Party { plugin: id, hook: none } }
  }

  for id, each in linked.hooks {
    invariant stand_for(members, linked.hooks[..id])
      and is_directory(parties, members, linked.hooks[..id])
    invariant every _, party in parties {
      if party.hook is some(hook) { hook < id }
    }

    some(Party { plugin, hook: none }) =
      parties.get(each.credit.owner) else panic("only plugins have hooks")
    label = each.label()
    if parties.has(label) { panic("the linker refuses two hooks with one name") }
    parties[label] = Party { plugin, hook: id }
    members.push(Member { plugin, hook: id, is_after: each.hook.kind is :after })
  }

  (parties, members)
}

fn Requests.add(
  edit self,
  origin: Origin,
  parties: Map<Text, Party>,
  edit warnings: List<Problem>,
) {
  from origin

  proved require is_directory(parties, @members, @hooks)
  claim identical(@hooks, old @hooks) and @members == old @members
  claim (old warnings).is_prefix_of(warnings)
  claim @enforces(origin.order)
  claim every order: Order {
    if (old self).enforces(order) { @enforces(order) }
  }

  claim every order: Order {
    if @has(order) { order == origin.order or (old self).has(order) }
  }

  order = origin.order
  match (parties.get(order.left), parties.get(order.right)) {
    (some(left), some(right)) => {
      @list.push(request_for(left, order.relation, right))
      @origins.push(origin)
      @effects.push(:meets_nothing)
      @late_starts.push(none)
    }
    (none, _) => warnings.push(no_effect(origin, "{order.left} isn't loaded"))
    (_, none) => warnings.push(no_effect(origin, "{order.right} isn't loaded"))
  }
}

fn request_for(left: Party, relation: Relation, right: Party) -> Request {
  match relation {
    :before => Request { first: left, wish: :starts_first, second: right }
    :after => Request { first: right, wish: :starts_first, second: left }
    :outside => Request { first: left, wish: :encloses, second: right }
    :inside => Request { first: right, wish: :encloses, second: left }
  }
}

// Returns the hooks with these ids from the outside in, or fails with a cycle.
pub fn Requests.nest(edit self, function: Str, ids: [Size]) -> List<Size> {
  claim identical(self, Requests { ..old self, effects: @effects, late_starts: @late_starts })
  claim if succeeds { has_same_hooks(result, ids) }
  claim if succeeds and sorting.has_no_repeats(ids) { sorting.has_no_repeats(result) }
  claim if succeeds {
    every order: Order {
      if @enforces(order) { obeys(result, @hooks, order) }
    }
  }

  // It only refuses if no nesting at all would do.
  claim if fails {
    every nesting: List<Size> {
      if has_same_hooks(nesting, ids) {
        any origin in @origins { not obeys(nesting, @hooks, origin.order) }
      }
    }
  }

  members = ids.map(id => @members[id])
  for at, request in @list {
    if not request.names_two_hooks() and request.late_pair(members) is some((a, b)) {
      if edit @late_starts[at] is some(late) {
        late.more += 1
      } else {
        @late_starts[at] = LateStart { function, first: ids[a], second: ids[b] }
      }
    }

    if @effects[at] is :orders { continue }
    effect = request.effect_on(members)
    if effect is not :meets_nothing { @effects[at] = effect }
  }

  match ordering.nest(members, @list) {
    :order(order) => {
      nesting = order.map(at => ids[at])
      prove has_same_hooks(nesting, ids)
      prove every at in 0..@list.size { not is_hopeless(@origins[at].order, nesting, @hooks) } by {
        backward_is_hopeless(self, ids, members, at, nesting)
      }

      nesting
    }
    :conflict(conflict) => {
      prove every nesting: List<Size> {
        if has_same_hooks(nesting, ids) {
          any origin in @origins { not obeys(nesting, @hooks, origin.order) }
        }
      } by {
        match conflict {
          :cycle(cycle) => cycle_is_binding(self, ids, members, cycle, nesting)
          :backward(at, _, _) => backward_is_hopeless(self, ids, members, at, nesting)
        }
      }

      fail conflicts.explain(self, conflict, function, ids)
    }
  }
}

// Warns of each request that does less than it says. Call this once every function has been nested.
pub fn Requests.flag_weak(self, edit warnings: List<Problem>) {
  claim (old warnings).is_prefix_of(warnings)

  for at, origin in @origins {
    if @late_starts[at] is some(late) {
      warnings.push(despite(origin, late, @hooks))
      continue
    }

    reason = match @effects[at] {
      :orders => continue
      :orders_nothing => "after hooks start last however they nest, so use `outside` or `inside`"
      :meets_nothing => "they share no function"
    }

    warnings.push(no_effect(origin, reason))
  }
}

fn no_effect(origin: Origin, reason: Str) -> Problem {
  origin.problem("{origin.quote()} has no effect: {reason}")
}

fn despite(origin: Origin, late: LateStart, hooks: [LinkedHook]) -> Problem {
  var message = "despite {origin.quote()}, {hooks[late.second].label()} starts before "
  message.add("the after hook {hooks[late.first].label()} on {late.function}")
  if late.more > 0 { message.add(" (and {late.more} more)") }
  origin.problem(message)
}
