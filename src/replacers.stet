// A replacing hook is an around hook with no `proceed`. It shuts off what's nested inside it,
// unless it's nonreentrant and the function may be called while it's busy. Such a call passes
// through it. Only code that's kept can make that call.
part proofs/replacers

import ./call_graph { CallGraph }
import ./cutoffs { Kind }
import ./linker { LinkedHook }
import ./matching { ids_in }
import ./rules/replacing { Chain, is_kept_step, is_reentry, is_shut_off, may_cut_off }
import ./rules/routes { are_hooks, are_links, hooks_at }
import ./rules/uses { never_proceeds }
import ./syntax { Function }

// For each hooked function's name, the positions of its hooks from the outside in.
pub type Nestings = Map<Text, List<Size>>

// A function's *cutoff* is the depth of the outermost hook that shuts off the rest, if one does.
// These go by the functions' names, in the order that they were loaded.
pub type Cutoffs = Map<Text, Size>

pub fn find_cutoffs(graph: CallGraph, nestings: Nestings) -> Cutoffs {
  spec hooks = graph.hooks
  spec functions = graph.functions
  proved require are_hooks(nestings, graph.hooks)
  claim every function in functions {
    may_cut_off(result.get(function.name.text), ids_in(nestings, function.name.text), hooks)
  }

  // A nonreentrant hook that's kept shuts off the rest just if no kept code leads it back.
  claim every host, function in functions {
    cutoff = result.get(function.name.text)
    every depth, id in ids_in(nestings, function.name.text) {
      if never_proceeds(hooks[id].hook)
          and hooks[id].hook.is_nonreentrant
          and not is_shut_off(depth, cutoff) {
        (cutoff != depth) == any chain: Chain {
          is_reentry(chain.stops, id, host, hooks, functions, nestings, result)
        }
      }
    }
  }

  kinds = List.filled_by(graph.size(), stop => kind_of(graph, stop))
  links = graph.links(nestings)
  by_stop = cutoffs.find(links, kinds)
  var by_name = Cutoffs()
  for at, function in graph.functions {
    invariant every i, each in functions {
      by_name.get(each.name.text) == if i < at { by_stop[graph.stop_of(i)] } else { none }
    }

    if by_stop[graph.stop_of(at)] is some(depth) { by_name[function.name.text] = depth }
  }

  proof keeps_the_same(links, by_stop, hooks, functions, nestings, by_name)
  by_name
}

fn kind_of(graph: CallGraph, stop: Size) -> Kind {
  linked = graph.hook_at(stop) else return :plain
  if not linked.is_replacing { return :plain }
  if linked.hook.is_nonreentrant { :conditional } else { :wall }
}
