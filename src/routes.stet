// Warns of each hook that can set itself off. rules/routes.stet says how the stops are numbered.
import ./callees
import ./circuits { Circuits }
import ./linker { Linked, LinkedHook }
import ./matching { Matches }
import ./problem { Problem }
import ./rules/routes { is_route, leads_to }
import ./syntax { Block, Function }

pub fn flag(linked: Linked, matches: Matches, edit warnings: List<Problem>) {
  claim (old warnings).is_prefix_of(warnings)

  var functions = List<read Function>()
  for source in linked.sources {
    for function in source.functions { functions.push(function) }
  }

  labels = linked.hooks.map(each => each.label()) + linked.function_labels
  for id, found in find(linked.hooks, functions, matches) {
    route = found else continue
    stops = route.map(stop => labels[stop]).join(" -> ")
    warnings.push(linked.hooks[id].warning("the hook {labels[id]} can set itself off: {stops}"))
  }
}

// Returns a route with the fewest steps for each hook, if it has any.
fn find(hooks: [LinkedHook], functions: [read Function], matches: Matches) -> List<List<Size>?> {
  claim result.size == hooks.size
  claim every id, found in result {
    if found is some(route) { is_route(route, id, hooks, functions, matches) }
  }

  claim every id, found in result {
    every other: List<Size> {
      if is_route(other, id, hooks, functions, matches) {
        found is some(route) and route.size <= other.size
      }
    }
  }

  circuits = Circuits(steps_between(hooks, functions, matches))
  List.filled_by(hooks.size, id => circuits.shortest(id))
}

// For each stop, those that lead to it.
fn steps_between(
  hooks: [LinkedHook],
  functions: [read Function],
  matches: Matches,
) -> List<List<Size>> {
  claim result.size == hooks.size + functions.size
  claim every to, own in result {
    every from: Size {
      own.has(from) == leads_to(from, to, hooks, functions, matches)
    }
  }

  var callers = Map<Text, List<Size>>(), hosts = List.filled(hooks.size, List<Size>())
  for id, linked in hooks { add_caller(edit callers, id, linked.hook.body) }
  for at, function in functions {
    add_caller(edit callers, hooks.size + at, function.body)
    ids = matches.get(function.name.text) else continue
    for id in ids {
      if not hooks[id].hook.is_nonreentrant { hosts[id].push(hooks.size + at) }
    }
  }

  hosts + functions.map(function => callers.get(function.name.text) else [])
}

fn add_caller(edit callers: Map<Text, List<Size>>, stop: Size, body: Block) {
  for name in callees.of(body) { callers.get_or_insert(name, []).push(stop) }
}
