// Warns of hooks that don't go where their authors seem to expect.
import ../linker { LinkedHook }
import ../matching { Reach }
import ../problem { Problem }
import ../rules/patterns { are_reaches, is_flagged, is_on }
import ../syntax { Function }
import ./lookalikes

// `functions` are the core's.
pub fn flag(
  hooks: [LinkedHook],
  reaches: [Reach],
  functions: [read Function],
  edit warnings: List<Problem>,
) {
  proved require are_reaches(reaches, hooks, functions)
  claim every linked in hooks {
    is_flagged(linked, warnings) or any function in functions { is_on(linked.hook, function) }
  }

  for id, linked in hooks {
    warnings.append(warnings_for(linked, reaches[id], functions))
  }
}

fn warnings_for(linked: LinkedHook, reach: Reach, functions: [read Function]) -> List<Problem> {
  claim if reach.hosts.is_empty() { is_flagged(linked, result) }

  if reach.hosts.is_empty() and reach.skipped.is_empty() { return [stray_warning(linked, reach)] }
  var warnings = idle_warnings(linked, reach)
  if not reach.skipped.is_empty() {
    warnings.push(skip_warning(linked, names_at(reach.skipped, functions)))
  }

  if lookalikes.warning(linked, names_at(reach.hosts, functions)) is some(warning) {
    warnings.push(warning)
  }

  warnings
}

fn names_at(positions: [Size], functions: [read Function]) -> List<Str> {
  positions.map(at => functions[at].name.text[..])
}

fn stray_warning(linked: LinkedHook, reach: Reach) -> Problem {
  reason = if reach.is_any_left_out {
    "`except` leaves out every function that it would match"
  } else {
    "the core has no function \"{linked.hook.patterns.join("\" or \"")}\""
  }

  linked.warning("the hook {linked.label()} matches nothing: {reason}")
}

fn idle_warnings(linked: LinkedHook, reach: Reach) -> List<Problem> {
  hook = "the hook {linked.label()}"
  reach.idle_patterns.map(
    idle => linked.warning("the pattern \"{idle}\" of {hook} fits no function")
  )
    + reach.idle_exceptions.map(
      idle => linked.warning("the exception \"{idle}\" of {hook} leaves nothing out")
    )
}

fn skip_warning(linked: LinkedHook, skipped: [Str]) -> Problem {
  count = linked.hook.parameters.size.with_noun("parameter", "parameters")
  linked.warning("the hook {linked.label()} names {count}, too many to match {skipped.join(", ")}")
}
