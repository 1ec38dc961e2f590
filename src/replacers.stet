// A replacing hook is an around hook with no `proceed`. It shuts off what's nested inside it,
// unless it's nonreentrant and the function may be called while it's busy. Such a call passes
// through it.
import ./linker { LinkedHook }
import ./matching { Matches }
import ./problem { Problem }
import ./routes { Reentries }
import ./rules/replacing { is_shut_off, may_replace }
import ./rules/routes as route_rules { is_reentry }
import ./rules/uses { never_proceeds }
import ./syntax { Function }

// Few programs have a nonreentrant replacing hook, and the others are spared the search.
pub fn reentries_in(
  hooks: [LinkedHook],
  functions: [read Function],
  matches: Matches,
) -> Reentries {
  claim every id, linked in hooks {
    every chain: List<Size>, name: Text {
      if never_proceeds(linked.hook)
          and linked.hook.is_nonreentrant
          and is_reentry(chain, id, name, hooks, functions, matches) {
        result.has((id, name))
      }
    }
  }

  if hooks.any(each => each.is_replacing and each.hook.is_nonreentrant) {
    routes.reentries(hooks, functions, matches)
  } else {
    Reentries()
  }
}

// Returns the depth of the outermost hook that shuts off the rest of a function's nesting.
pub fn find(function: Text, nesting: [Size], hooks: [LinkedHook], reentries: Reentries) -> Size? {
  proved require every id in nesting { id < hooks.size }
  claim may_replace(result, nesting, hooks)
  claim every depth, id in nesting {
    if never_proceeds(hooks[id].hook) and hooks[id].hook.is_nonreentrant {
      if reentries.has((id, function)) { result != depth } else { is_shut_off(depth + 1, result) }
    }
  }

  nesting.find_where(id => {
    hooks[id].is_replacing
      and not (hooks[id].hook.is_nonreentrant and reentries.has((id, function)))
  })
}

// The original's depth is the number of its hooks.
pub fn shuts_off(replacer: Size?, depth: Size) -> Bool { replacer is some(outer) and outer < depth }

// The first function on which a hook is shut off, and the id of the hook that does it there. `more`
// counts the later functions where it's shut off too.
pub data Loss { function: Text, by: Size, more: Int = 0 }

// The hooks that are shut off anywhere, by their ids.
pub type Losses = Map<Size, Loss>

pub fn add_losses(edit losses: Losses, function: Str, nesting: [Size], replacer: Size?) {
  claim every id: Size {
    losses.has(id)
      == ((old losses).has(id)
        or any depth, each in nesting { each == id and is_shut_off(depth, replacer) })
  }

  outer = replacer else return
  for id in nesting[outer + 1..] {
    if edit losses.get(id) is some(loss) {
      loss.more += 1
    } else {
      losses[id] = Loss { function, by: nesting[outer] }
    }
  }
}

// Warns once of each of those hooks, in the order they were loaded.
pub fn flag(losses: Losses, hooks: [LinkedHook], edit warnings: List<Problem>) {
  spec lost = range_list(0, hooks.size).filter(id => losses.has(id))
  claim (old warnings).is_prefix_of(warnings)
  claim warnings.size == (old warnings).size + lost.size and every at, id in lost {
    warning = warnings[(old warnings).size + at]
    warning.file == hooks[id].credit.file and warning.line == hooks[id].hook.name.line
  }

  for id, linked in hooks {
    loss = losses.get(id) else continue
    var message = "{hooks[loss.by].label()} doesn't proceed, "
    message.add("so the hook {linked.label()} never runs on {loss.function}")
    if loss.more > 0 { message.add(" (and {loss.more} more)") }
    warnings.push(linked.warning(message))
  }
}
