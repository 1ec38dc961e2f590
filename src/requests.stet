// Connects the `order` lines to the hooks that they name, and nests each function's hooks by them.
part proofs/requests

import ./conflicts
import ./linker { Linked, LinkedHook }
import ./ordering { Member, Party, Request }
import ./origins { Origin }
import ./rules/orders {
  has_same_hooks, is_about, is_hopeless, is_named, is_written, keeps_pairs, label_of, obeys,
}
import ./sorting { Link }
import ./syntax { Order, Relation }

// A request that's set aside, since `side` names nothing that's loaded. Plugins come and go, so
// that's no error.
pub data Unloaded { origin: Origin, side: Str }

// There's a member for each hook, and an origin for each request in the list.
pub type Requests {
  pub readonly hooks: [LinkedHook],
  members: List<Member>,
  pub readonly list: List<Request>,
  pub readonly origins: List<Origin>,
  pub readonly unloaded: List<Unloaded> = [],
}
  claim stand_for(@members, @hooks)
  claim @list.size == @origins.size
    and every at, request in @list { says(request, @origins[at].order, @members, @hooks) }

pub spec fn Requests.has(self, order: Order) -> Bool {
  any origin in @origins { origin.order == order }
}

// It's one of the requests, unless it names no hook at all on one side.
pub spec fn Requests.enforces(self, order: Order) -> Bool {
  @has(order)
    or (every linked in @hooks { not is_named(order.left, linked) })
    or every linked in @hooks { not is_named(order.right, linked) }
}

pub fn Requests.gather(linked: Linked) -> Requests {
  claim identical(result.hooks, linked.hooks)
  claim every source in linked.sources {
    every order in source.orders { result.enforces(order) }
  }

  claim every order: Order {
    if result.has(order) { is_written(order, linked.sources) }
  }

  (parties, members) = identify(linked)
  var gathered = Requests { hooks: linked.hooks, members, list: [], origins: [] }

  for source in linked.sources {
    for order in source.orders { gathered.add(Origin { file: source.file, order }, parties) }
  }

  gathered
}

// Returns what each name in a request would stand for, and a member for each hook.
fn identify(linked: Linked) -> (Map<Text, Party>, List<Member>) {
  claim stand_for(result.1, linked.hooks) and is_directory(result.0, result.1, linked.hooks)

  var parties = Map<Text, Party>(), members = List<Member>()
  for id, source in linked.sources {
    invariant are_distinct(parties)
      and every _, party in parties { party.hook is none and party.plugin < id }

    if source.plugin is some(plugin) { parties[plugin.text] = Party { plugin: id, hook: none } }
  }

  for id, each in linked.hooks {
    invariant stand_for(members, linked.hooks[..id])
      and is_directory(parties, members, linked.hooks[..id])
    invariant every _, party in parties {
      if party.hook is some(hook) { hook < id }
    }

    some(Party { plugin, hook: none }) =
      parties.get(each.credit.owner) else panic("only plugins have hooks")
    label = each.label()
    if parties.has(label) { panic("the linker refuses two hooks with one name") }
    parties[label] = Party { plugin, hook: id }
    members.push(Member { plugin, hook: id, is_after: each.hook.kind is :after })
  }

  (parties, members)
}

fn Requests.add(edit self, origin: Origin, parties: Map<Text, Party>) {
  from origin

  proved require is_directory(parties, @members, @hooks)
  claim identical(@hooks, old @hooks) and @members == old @members
  claim @enforces(origin.order)
  claim every order: Order {
    if (old self).enforces(order) { @enforces(order) }
  }

  claim every order: Order {
    if @has(order) { order == origin.order or (old self).has(order) }
  }

  order = origin.order
  match (parties.get(order.left), parties.get(order.right)) {
    (some(left), some(right)) => {
      @list.push(request_for(left, order.relation, right))
      @origins.push(origin)
    }
    (none, _) => @unloaded.push(Unloaded { origin, side: order.left })
    (_, none) => @unloaded.push(Unloaded { origin, side: order.right })
  }
}

fn request_for(left: Party, relation: Relation, right: Party) -> Request {
  match relation {
    :before => Request { first: left, wish: :starts_first, second: right }
    :after => Request { first: right, wish: :starts_first, second: left }
    :outside => Request { first: left, wish: :encloses, second: right }
    :inside => Request { first: right, wish: :encloses, second: left }
  }
}

pub fn Requests.members_of(self, ids: [Size]) -> List<Member> { ids.map(id => @members[id]) }

// Returns the hooks with these ids from the outside in, or fails with a cycle.
pub fn Requests.nest(self, function: Str, ids: [Size]) -> List<Size> {
  claim if succeeds { has_same_hooks(result, ids) }
  claim if succeeds and sorting.has_no_repeats(ids) { sorting.has_no_repeats(result) }
  claim if succeeds {
    every order: Order {
      if @enforces(order) { obeys(result, @hooks, order) }
    }
  }

  // It only refuses if no nesting at all would do.
  claim if fails {
    every nesting: List<Size> {
      if has_same_hooks(nesting, ids) {
        any origin in @origins { not obeys(nesting, @hooks, origin.order) }
      }
    }
  }

  members = @members_of(ids)
  match ordering.nest(members, @list) {
    :order(order) => {
      nesting = order.map(at => ids[at])
      prove has_same_hooks(nesting, ids)
      prove every at in 0..@list.size { not is_hopeless(@origins[at].order, nesting, @hooks) } by {
        backward_is_hopeless(self, ids, members, at, nesting)
      }

      nesting
    }
    :conflict(conflict) => {
      prove every nesting: List<Size> {
        if has_same_hooks(nesting, ids) {
          any origin in @origins { not obeys(nesting, @hooks, origin.order) }
        }
      } by {
        match conflict {
          :cycle(cycle) => cycle_is_binding(self, ids, members, cycle, nesting)
          :backward(at, _, _) => backward_is_hopeless(self, ids, members, at, nesting)
        }
      }

      fail conflicts.explain(self, conflict, function, ids)
    }
  }
}
