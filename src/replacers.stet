// A replacing hook is an around hook with no `proceed`. It shuts off what's nested inside it,
// unless it's nonreentrant and the function may be called while it's busy. Such a call passes
// through it. Only code that's kept can make that call.
part proofs/replacers

import ./gates { Kind }
import ./linker { LinkedHook }
import ./matching { ids_in }
import ./problem { Problem }
import ./routes
import ./rules/linking { have_own_names }
import ./rules/replacing { Chain, is_kept_step, is_reentry, is_shut_off, may_replace }
import ./rules/routes as route_rules { has_call }
import ./rules/uses { never_proceeds }
import ./syntax { Function }

// For each hooked function's name, the positions of its hooks from the outside in.
pub type Nestings = Map<Text, List<Size>>

// For a function's name, the depth of the outermost hook that shuts off the rest, if one does.
pub type Replacers = Map<Text, Size>

pub fn find(hooks: [LinkedHook], functions: [read Function], nestings: Nestings) -> Replacers {
  proved require have_own_names(functions) and are_hooks(nestings, hooks)
  claim every function in functions {
    may_replace(result.get(function.name.text), ids_in(nestings, function.name.text), hooks)
  }

  // A nonreentrant hook that's kept shuts off the rest just if no kept code leads it back.
  claim every host, function in functions {
    replacer = result.get(function.name.text)
    every depth, id in ids_in(nestings, function.name.text) {
      if never_proceeds(hooks[id].hook)
          and hooks[id].hook.is_nonreentrant
          and not is_shut_off(depth, replacer) {
        (replacer != depth) == any chain: Chain {
          is_reentry(chain.stops, id, host, hooks, functions, nestings, result)
        }
      }
    }
  }

  kinds = hooks.map(linked => kind_of(linked)) + List.filled(functions.size, Kind.plain)
  links = links_between(hooks, functions, nestings)
  cutoffs = gates.cutoffs(links, kinds)
  var replacers = Replacers()
  for at, function in functions {
    invariant every i, each in functions {
      replacers.get(each.name.text) == if i < at { cutoffs[hooks.size + i] } else { none }
    }

    if cutoffs[hooks.size + at] is some(depth) { replacers[function.name.text] = depth }
  }

  proof keeps_the_same(links, cutoffs, hooks, functions, nestings, replacers)
  replacers
}

fn kind_of(linked: LinkedHook) -> Kind {
  if not linked.is_replacing { return :plain }
  if linked.hook.is_nonreentrant { :gate } else { :wall }
}

// For each stop, numbered as on a route, its hooks from the outside in and then what it calls.
fn links_between(
  hooks: [LinkedHook],
  functions: [read Function],
  nestings: Nestings,
) -> List<List<Size>> {
  proved require are_hooks(nestings, hooks)
  claim are_links(result, hooks, functions, nestings, functions.size)

  var links = List.filled(hooks.size, List<Size>())
    + functions.map(function => nestings.get(function.name.text) else [])
  for at, callers in routes.callers_of(hooks, functions) {
    invariant are_links(links, hooks, functions, nestings, at)

    add_callee(edit links, hooks.size + at, callers)
  }

  links
}

fn add_callee(edit links: [List<Size>], stop: Size, callers: [Size]) {
  claim every from, own in links {
    before = (old links)[from]
    before.is_prefix_of(own)
      and (own.size > before.size) == callers.has(from)
      and every at in before.size..own.size { own[at] == stop }
  }

  for caller in callers { links[caller].push(stop) }
}

// The original's depth is the number of its hooks.
pub fn shuts_off(replacer: Size?, depth: Size) -> Bool { replacer is some(outer) and outer < depth }

// The first function on which a hook is shut off, and the id of the hook that does it there. `more`
// counts the later functions where it's shut off too.
pub data Loss { function: Text, by: Size, more: Int = 0 }

// The hooks that are shut off anywhere, by their ids.
pub type Losses = Map<Size, Loss>

pub fn add_losses(edit losses: Losses, function: Str, nesting: [Size], replacer: Size?) {
  claim every id: Size {
    losses.has(id)
      == ((old losses).has(id)
        or any depth, each in nesting { each == id and is_shut_off(depth, replacer) })
  }

  outer = replacer else return
  for id in nesting[outer + 1..] {
    if edit losses.get(id) is some(loss) {
      loss.more += 1
    } else {
      losses[id] = Loss { function, by: nesting[outer] }
    }
  }
}

// Warns once of each of those hooks, in the order they were loaded.
pub fn flag(losses: Losses, hooks: [LinkedHook], edit warnings: List<Problem>) {
  spec lost = range_list(0, hooks.size).filter(id => losses.has(id))
  claim (old warnings).is_prefix_of(warnings)
  claim warnings.size == (old warnings).size + lost.size and every at, id in lost {
    warning = warnings[(old warnings).size + at]
    warning.file == hooks[id].credit.file and warning.line == hooks[id].hook.name.line
  }

  for id, linked in hooks {
    loss = losses.get(id) else continue
    var message = "{hooks[loss.by].label()} doesn't proceed, "
    message.add("so the hook {linked.label()} never runs on {loss.function}")
    if loss.more > 0 { message.add(" (and {loss.more} more)") }
    warnings.push(linked.warning(message))
  }
}
