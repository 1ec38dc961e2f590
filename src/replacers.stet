// A replacing hook is an around hook with no `proceed`. It shuts off what's nested inside it,
// unless it's nonreentrant and the function may be called while it's busy. Such a call passes
// through it. Only code that's kept can make that call.
import ./gates { Kind }
import ./linker { LinkedHook }
import ./problem { Problem }
import ./routes
import ./rules/replacing { is_shut_off }
import ./syntax { Function }

// For each hooked function's name, the positions of its hooks from the outside in.
pub type Nestings = Map<Text, List<Size>>

// For a function's name, the depth of the outermost hook that shuts off the rest, if one does.
pub type Replacers = Map<Text, Size>

pub fn find(hooks: [LinkedHook], functions: [read Function], nestings: Nestings) -> Replacers {
  kinds = hooks.map(linked => kind_of(linked)) + List.filled(functions.size, Kind.plain)
  stops = gates.stops(links_between(hooks, functions, nestings), kinds)
  var replacers = Replacers()
  for at, function in functions {
    if stops[hooks.size + at] is some(depth) { replacers[function.name.text] = depth }
  }

  replacers
}

fn kind_of(linked: LinkedHook) -> Kind {
  if not linked.is_replacing { return :plain }
  if linked.hook.is_nonreentrant { :gate } else { :wall }
}

// For each stop, numbered as on a route, its hooks from the outside in and then what it calls.
fn links_between(
  hooks: [LinkedHook],
  functions: [read Function],
  nestings: Nestings,
) -> List<List<Size>> {
  var links = List.filled(hooks.size, List<Size>())
    + functions.map(function => nestings.get(function.name.text) else [])
  for at, callers in routes.callers_of(hooks, functions) {
    for caller in callers { links[caller].push(hooks.size + at) }
  }

  links
}

// The original's depth is the number of its hooks.
pub fn shuts_off(replacer: Size?, depth: Size) -> Bool { replacer is some(outer) and outer < depth }

// The first function on which a hook is shut off, and the id of the hook that does it there. `more`
// counts the later functions where it's shut off too.
pub data Loss { function: Text, by: Size, more: Int = 0 }

// The hooks that are shut off anywhere, by their ids.
pub type Losses = Map<Size, Loss>

pub fn add_losses(edit losses: Losses, function: Str, nesting: [Size], replacer: Size?) {
  claim every id: Size {
    losses.has(id)
      == ((old losses).has(id)
        or any depth, each in nesting { each == id and is_shut_off(depth, replacer) })
  }

  outer = replacer else return
  for id in nesting[outer + 1..] {
    if edit losses.get(id) is some(loss) {
      loss.more += 1
    } else {
      losses[id] = Loss { function, by: nesting[outer] }
    }
  }
}

// Warns once of each of those hooks, in the order they were loaded.
pub fn flag(losses: Losses, hooks: [LinkedHook], edit warnings: List<Problem>) {
  spec lost = range_list(0, hooks.size).filter(id => losses.has(id))
  claim (old warnings).is_prefix_of(warnings)
  claim warnings.size == (old warnings).size + lost.size and every at, id in lost {
    warning = warnings[(old warnings).size + at]
    warning.file == hooks[id].credit.file and warning.line == hooks[id].hook.name.line
  }

  for id, linked in hooks {
    loss = losses.get(id) else continue
    var message = "{hooks[loss.by].label()} doesn't proceed, "
    message.add("so the hook {linked.label()} never runs on {loss.function}")
    if loss.more > 0 { message.add(" (and {loss.more} more)") }
    warnings.push(linked.warning(message))
  }
}
