// A replacing hook is an around hook with no `proceed`. It shuts off what's nested inside it,
// unless it's nonreentrant and the function may be called while it's busy. Such a call passes
// through it. Only code that's kept can make that call.
part proofs/replacers

import ./call_graph { CallGraph }
import ./cutoffs { Kind }
import ./linker { LinkedHook }
import ./matching { ids_in }
import ./problem { Problem }
import ./rules/replacing { Chain, is_kept_step, is_reentry, is_shut_off, may_cut_off }
import ./rules/routes { are_hooks, are_links, hooks_at }
import ./rules/uses { never_proceeds }
import ./syntax { Function }

// For each hooked function's name, the positions of its hooks from the outside in.
pub type Nestings = Map<Text, List<Size>>

// A function's *cutoff* is the depth of the outermost hook that shuts off the rest, if one does.
// These go by the function's name.
pub type Cutoffs = Map<Text, Size>

pub fn find_cutoffs(graph: CallGraph, nestings: Nestings) -> Cutoffs {
  spec hooks = graph.hooks
  spec functions = graph.functions
  proved require are_hooks(nestings, graph.hooks)
  claim every function in functions {
    may_cut_off(result.get(function.name.text), ids_in(nestings, function.name.text), hooks)
  }

  // A nonreentrant hook that's kept shuts off the rest just if no kept code leads it back.
  claim every host, function in functions {
    cutoff = result.get(function.name.text)
    every depth, id in ids_in(nestings, function.name.text) {
      if never_proceeds(hooks[id].hook)
          and hooks[id].hook.is_nonreentrant
          and not is_shut_off(depth, cutoff) {
        (cutoff != depth) == any chain: Chain {
          is_reentry(chain.stops, id, host, hooks, functions, nestings, result)
        }
      }
    }
  }

  kinds = List.filled_by(graph.size(), stop => kind_of(graph, stop))
  links = graph.links(nestings)
  by_stop = cutoffs.find(links, kinds)
  var by_name = Cutoffs()
  for at, function in graph.functions {
    invariant every i, each in functions {
      by_name.get(each.name.text) == if i < at { by_stop[graph.stop_of(i)] } else { none }
    }

    if by_stop[graph.stop_of(at)] is some(depth) { by_name[function.name.text] = depth }
  }

  proof keeps_the_same(links, by_stop, hooks, functions, nestings, by_name)
  by_name
}

fn kind_of(graph: CallGraph, stop: Size) -> Kind {
  linked = graph.hook_at(stop) else return :plain
  if not linked.is_replacing { return :plain }
  if linked.hook.is_nonreentrant { :conditional } else { :wall }
}

// The original's depth is the number of its hooks.
pub fn shuts_off(cutoff: Size?, depth: Size) -> Bool { cutoff is some(at) and at < depth }

// The first function on which a hook is shut off, and the id of the hook that does it there. `more`
// counts the later functions where it's shut off too.
pub data Loss { function: Text, replacer: Size, more: Int = 0 }

// The hooks that are shut off anywhere, by their ids.
pub type Losses = Map<Size, Loss>

pub fn add_losses(edit losses: Losses, function: Str, nesting: [Size], cutoff: Size?) {
  claim every id: Size {
    losses.has(id)
      == ((old losses).has(id)
        or any depth, each in nesting { each == id and is_shut_off(depth, cutoff) })
  }

  at = cutoff else return
  for id in nesting[at + 1..] {
    if edit losses.get(id) is some(loss) {
      loss.more += 1
    } else {
      losses[id] = Loss { function, replacer: nesting[at] }
    }
  }
}

// Warns once of each of those hooks, in the order they were loaded.
pub fn flag(losses: Losses, hooks: [LinkedHook], edit warnings: List<Problem>) {
  spec lost = range_list(0, hooks.size).filter(id => losses.has(id))
  claim (old warnings).is_prefix_of(warnings)
  claim warnings.size == (old warnings).size + lost.size and every at, id in lost {
    warning = warnings[(old warnings).size + at]
    warning.file == hooks[id].credit.file and warning.line == hooks[id].hook.name.line
  }

  for id, linked in hooks {
    loss = losses.get(id) else continue
    var message = "{hooks[loss.replacer].label()} doesn't proceed, "
    message.add("so the hook {linked.label()} never runs on {loss.function}")
    if loss.more > 0 { message.add(" (and {loss.more} more)") }
    warnings.push(linked.warning(message))
  }
}
