// A replacing hook is an around hook with no `proceed`. It shuts off what's nested inside it,
// unless it's nonreentrant and the function may be called while it's busy. Such a call passes
// through it.
import ./linker { Linked, LinkedHook }
import ./matching { Matches }
import ./problem { Problem }
import ./routes { Reentries }

// Few programs have a hook that's both, and the others are spared the search.
pub fn reentries_in(linked: Linked, matches: Matches) -> Reentries {
  if linked.hooks.any(each => each.is_replacing and each.hook.is_nonreentrant) {
    routes.reentries(linked.hooks, routes.all_functions(linked), matches)
  } else {
    Reentries()
  }
}

// Returns the depth of the outermost hook that shuts off the rest of a function's nesting.
pub fn find(function: Text, nesting: [Size], hooks: [LinkedHook], reentries: Reentries) -> Size? {
  nesting.find_where(id => {
    hooks[id].is_replacing
      and not (hooks[id].hook.is_nonreentrant and reentries.has((id, function)))
  })
}

// The original's depth is the number of its hooks.
pub fn shuts_off(replacer: Size?, depth: Size) -> Bool { replacer is some(outer) and outer < depth }

// The first function on which a hook is shut off, and the id of the hook that does it there. `more`
// counts the later functions where it's shut off too.
pub data Loss { function: Text, by: Size, more: Int = 0 }

// The hooks that are shut off anywhere, by their ids.
pub type Losses = Map<Size, Loss>

pub fn add_losses(edit losses: Losses, function: Str, nesting: [Size], replacer: Size?) {
  outer = replacer else return
  for id in nesting[outer + 1..] {
    if edit losses.get(id) is some(loss) {
      loss.more += 1
    } else {
      losses[id] = Loss { function, by: nesting[outer] }
    }
  }
}

// Returns one warning for each of those hooks, in the order they were loaded.
pub fn warnings_for(losses: Losses, hooks: [LinkedHook]) -> List<Problem> {
  var warnings = List<Problem>()
  for id, linked in hooks {
    loss = losses.get(id) else continue
    var message = "{hooks[loss.by].label()} doesn't proceed, "
    message.add("so the hook {linked.label()} never runs on {loss.function}")
    if loss.more > 0 { message.add(" (and {loss.more} more)") }
    warnings.push(linked.warning(message))
  }

  warnings
}
