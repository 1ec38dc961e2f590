// Finds where a hook's body leads back to the hook. rules/routes.stet says how the stops are
// numbered.
import ./callees
import ./circuits { Circuits }
import ./linker { Linked, LinkedHook }
import ./matching { Matches }
import ./problem { Problem }
import ./rules/routes { has_call, is_route, may_start }
import ./rules/uses { is_in_block }
import ./syntax { Block, Function }

// Warns of each hook that can set itself off.
pub fn flag(linked: Linked, matches: Matches, edit warnings: List<Problem>) {
  claim (old warnings).is_prefix_of(warnings)

  functions = linked.functions_by(:anyone)
  labels = linked.hooks.map(each => each.label()) + functions.map(each => linked.label_of(each))
  for id, found in find(linked.hooks, functions, matches) {
    route = found else continue
    stops = route.map(stop => labels[stop]).join(" -> ")
    warnings.push(linked.hooks[id].warning("the hook {labels[id]} can set itself off: {stops}"))
  }
}

// Returns a route with the fewest steps for each hook, if it has any.
fn find(hooks: [LinkedHook], functions: [read Function], matches: Matches) -> List<List<Size>?> {
  claim result.size == hooks.size
  claim every id, found in result {
    if found is some(route) { is_route(route, id, hooks, functions, matches) }
  }

  claim every id, found in result {
    every other: List<Size> {
      if is_route(other, id, hooks, functions, matches) {
        found is some(route) and route.size <= other.size
      }
    }
  }

  var steps = steps_between(hooks, functions, matches)
  for id, linked in hooks {
    if linked.hook.is_nonreentrant { steps[id].clear() }
  }

  circuits = Circuits(steps)
  List.filled_by(hooks.size, id => circuits.shortest(id))
}

// For each stop, those that may start it.
fn steps_between(
  hooks: [LinkedHook],
  functions: [read Function],
  matches: Matches,
) -> List<List<Size>> {
  claim result.size == hooks.size + functions.size
  claim every to, own in result {
    every from: Size {
      own.has(from) == may_start(from, to, hooks, functions, matches)
    }
  }

  hosts_of(hooks, functions, matches) + callers_of(hooks, functions)
}

// For each function, the stops whose bodies call it.
fn callers_of(hooks: [LinkedHook], functions: [read Function]) -> List<List<Size>> {
  claim result.size == functions.size and every at, own in result {
    every from: Size {
      own.has(from) == has_call(from, functions[at].name.text, hooks, functions)
    }
  }

  callers = callers_by_name(hooks, functions)
  functions.map(function => callers.get(function.name.text) else [])
}

// For each hook, the functions that it's on.
fn hosts_of(hooks: [LinkedHook], functions: [read Function], matches: Matches) -> List<List<Size>> {
  claim result.size == hooks.size and every id, own in result {
    every from: Size {
      own.has(from) == may_start(from, id, hooks, functions, matches)
    }
  }

  var hosts = List.filled(hooks.size, List<Size>())
  for at, function in functions {
    if matches.get(function.name.text) is some(ids) { add_host(edit hosts, hooks.size + at, ids) }
  }

  hosts
}

fn add_host(edit hosts: [List<Size>], stop: Size, ids: [Size]) {
  claim every id, own in hosts {
    every from: Size {
      own.has(from) == ((old hosts)[id].has(from) or (from == stop and ids.has(id)))
    }
  }

  for id in ids { hosts[id].push(stop) }
}

type Callers = Map<Text, List<Size>>

spec fn has_caller(callers: Callers, name: Text, stop: Size) -> Bool {
  callers.get(name) is some(stops) and stops.has(stop)
}

fn callers_by_name(hooks: [LinkedHook], functions: [read Function]) -> Callers {
  claim every name: Text, from: Size {
    has_caller(result, name, from) == has_call(from, name, hooks, functions)
  }

  var callers = Callers()
  for id, linked in hooks { add_caller(edit callers, id, linked.hook.body) }

  for at, function in functions { add_caller(edit callers, hooks.size + at, function.body) }

  callers
}

fn add_caller(edit callers: Callers, stop: Size, body: Block) {
  claim every name: Text, from: Size {
    has_caller(callers, name, from)
      == (has_caller(old callers, name, from) or (from == stop and is_in_block(:call(name), body)))
  }

  names = callees.of(body).names
  for callee in names {
    invariant every name: Text, from: Size {
      has_caller(callers, name, from)
        == (has_caller(old callers, name, from)
          or (from == stop and names.has(name) and not _rest.has(name)))
    }

    callers.get_or_insert(callee, []).push(stop)
  }
}
