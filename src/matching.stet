// Finds the hooks of each of the core's functions.
import glob
import ./linker { LinkedHook }
import ./problem { Problem }
import ./syntax { Function }

// For each function's name, the positions of its hooks, in the order they were loaded.
pub type Matches = Map<Text, List<Size>>

pub fn match_hooks(
  hooks: [LinkedHook],
  functions: [read Function],
  edit warnings: List<Problem>,
) -> Matches {
  var matches = Map<Text, List<Size>>()
  for id, linked in hooks {
    hook = linked.hook
    var is_found = false, too_short = List<Text>()
    for function in functions {
      if not glob.matches_wildcard(hook.pattern, function.name.text) { continue }
      is_found = true
      if function.parameters.size < hook.parameters.size {
        too_short.push(function.name.text)
      } else {
        matches.get_or_insert(function.name.text, []).push(id)
      }
    }

    if not is_found {
      warnings.push(warning(linked, "matches nothing: the core has no function \"{hook.pattern}\""))
    } else if not too_short.is_empty() {
      named = hook.parameters.size.with_noun("parameter", "parameters")
      warnings.push(warning(linked, "names {named}, too many to match {too_short.join(", ")}"))
    }
  }

  matches
}

fn warning(linked: LinkedHook, complaint: Str) -> Problem {
  message = "the hook {linked.label()} {complaint}"
  Problem { file: linked.credit.file, line: linked.hook.name.line, message }
}
