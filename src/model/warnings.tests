// Works out a world's warnings about matching and about weak requests, in order. They leave out the
// file and the line.
import ./model { Hook, Order, World }

pub fn warnings_for(world: World) -> List<Text> {
  var warnings = world.hooks.flat_map(hook => match_warnings(world, hook))
  for order in world.orders {
    if late_warning(world, order) is some(warning) {
      warnings.push(warning)
      continue
    }

    pairs = world.pairs_under(order)
    if pairs.any(((left, right)) => order.depends_on_nesting(left, right)) { continue }
    reason = if pairs.is_empty() {
      "they share no function"
    } else {
      "after hooks start last however they nest, so use `outside` or `inside`"
    }

    warnings.push("warning: `{order.source()}` has no effect: {reason}")
  }

  warnings
}

fn match_warnings(world: World, hook: Hook) -> List<Text> {
  start = "warning: the hook {hook.label}"
  named = world.targets().filter(target => hook.names(target))
  fitted = world.targets().filter(target => Hook { ..hook, exceptions: [] }.names(target))
  if fitted.is_empty() {
    patterns = model.quoted(hook.patterns).join(" or ")
    return ["{start} matches nothing: the core has no function {patterns}"]
  }

  if named.is_empty() {
    return ["{start} matches nothing: `except` leaves out every function that it would match"]
  }

  var warnings = List<Text>()
  for pattern in hook.patterns {
    if world.targets().any(target => model.fits(pattern, target.name)) { continue }
    warnings.push("warning: the pattern \"{pattern}\" of the hook {hook.label} fits no function")
  }

  for pattern in hook.exceptions {
    if fitted.any(target => model.fits(pattern, target.name)) { continue }
    warnings.push(
      "warning: the exception \"{pattern}\" of the hook {hook.label} leaves nothing out"
    )
  }

  skipped = named.filter(target => not hook.is_on(target)).map(target => target.name)
  if not skipped.is_empty() {
    count = hook.parameters.size.with_noun("parameter", "parameters")
    warnings.push("{start} names {count}, too many to match {skipped.join(", ")}")
  }

  if layer_warning(world, hook) is some(warning) { warnings.push(warning) }
  warnings
}

pub fn layer_warning(world: World, hook: Hook) -> Text? {
  names = world.targets().filter(target => hook.is_on(target)).map(target => target.name)
  layers = names.filter(name => names.any(other => name.starts_with("{other}__")))
  layer = try layers.first()
  base = try names.filter(name => layer.starts_with("{name}__")).min_by(name => name.size)
  more = if layers.size > 1 { " (and {layers.size - 1} more)" } else { "" }
  "warning: the hook {hook.label} is on both {base} and {layer}, "
    + "which looks like a woven layer of it{more}"
}

pub fn late_warning(world: World, order: Order) -> Text? {
  targets = world.targets().filter(target => world.late_start(order, target) is not none)
  target = try targets.first()
  (late, early) = try world.late_start(order, target)
  more = if targets.size > 1 { " (and {targets.size - 1} more)" } else { "" }
  "warning: despite `{order.source()}`, {early.label} starts before the after hook {late.label} "
    + "on {target.name}{more}"
}
