// Finds where a hook's body leads back to the hook.
import ../call_graph { CallGraph }
import ../circuits { Circuits }
import ../matching { Matches }
import ../problem { Problem }
import ../rules/routes { are_hooks, is_route, leads_to }

// Warns of each hook that can set itself off.
pub fn flag(graph: CallGraph, matches: Matches, edit warnings: List<Problem>) {
  proved require are_hooks(matches, graph.hooks)
  claim (old warnings).is_prefix_of(warnings)

  for id, found in find(graph, matches) {
    route = found else continue
    linked = graph.hooks[id]
    stops = route.map(stop => graph.label(stop)).join(" -> ")
    warnings.push(linked.warning("the hook {graph.label(id)} can set itself off: {stops}"))
  }
}

// Returns a route with the fewest steps for each hook, if it has any.
fn find(graph: CallGraph, matches: Matches) -> List<List<Size>?> {
  proved require are_hooks(matches, graph.hooks)
  claim result.size == graph.hooks.size
  claim every id, found in result {
    if found is some(route) { is_route(route, id, graph.hooks, graph.functions, matches) }
  }

  claim every id, found in result {
    every other: List<Size> {
      if is_route(other, id, graph.hooks, graph.functions, matches) {
        found is some(route) and route.size <= other.size
      }
    }
  }

  circuits = Circuits(steps_in(graph, matches))
  List.filled_by(graph.hooks.size, id => circuits.shortest(id))
}

// For each stop, those that a route can go to next. It never steps into a nonreentrant hook.
fn steps_in(graph: CallGraph, matches: Matches) -> List<List<Size>> {
  proved require are_hooks(matches, graph.hooks)
  claim result.size == graph.size() and every from, own in result {
    every to: Size {
      own.has(to) == leads_to(from, to, graph.hooks, graph.functions, matches)
    }
  }

  var steps = graph.links(matches)
  for edit own in steps {
    own.retain(to => not (graph.hook_at(to) is some(linked) and linked.hook.is_nonreentrant))
  }

  steps
}
