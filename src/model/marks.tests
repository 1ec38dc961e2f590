// Checks what a woven world says of the code that's shut off.
import ../helpers { Place }
import ./credits { check_heading }
import ./model { Function, World }

// Just what the model shuts off is marked, and just the other entries have code. An entry's
// functions are those that share its credit, ahead of whatever is defined next.
pub fn check_marks(woven: Str, world: World, target: Function) {
  (_, some(rest)) = woven.cut_text("# {target.name}, from the outside in:") else return
  lines = rest.lines()[1..]
  count = lines.find_where(line => line.starts_with("fn ")) else panic("{target.name} has no code")
  entries = lines[..count]
  shut_off = world.shut_off(target).map(hook => hook.label)
  expect entries.map(entry => entry.contains(" (never runs) # "))
    == world.nesting(target).map(hook => shut_off.has(hook.label))
      + [world.replacer(target) is not none]

  end = lines.find_where(line => line.contains("from the outside in:")) else lines.size
  headings = lines[count..end].filter(line => line.starts_with("fn "))
  for entry in entries {
    has_code = headings.any(heading => heading.cut_last('#').1 == entry.cut_last('#').1)
    expect has_code != entry.contains("(never runs)")
  }
}

// Checks that the list ends with the warnings about hooks that never run, and takes those out.
pub fn check_losses(edit warnings: List<Text>, world: World, sources: [Str]) {
  shut_off = Map.of(world.targets(), target => (target.name, world.shut_off(target)))
  for hook in world.hooks.reversed() {
    targets =
      world.targets().filter(target => shut_off[target.name].any(each => each.label == hook.label))
    target = targets.first() else continue
    replacer = world.replacer(target) else panic("something shuts it off")
    more = if targets.size > 1 { " (and {targets.size - 1} more)" } else { "" }
    warning = warnings.pop() else panic("{hook.label} has no warning")
    (place, message) = warning.cut_text(": warning: ")
    expect message
      == "{replacer.label} doesn't proceed, so the hook {hook.label} never runs on {target.name}{more}"
    check_heading(Place(place), hook, world, sources)
  }
}
