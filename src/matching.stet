// Finds the hooks of each of the core's functions.
import glob
import ./linker { LinkedHook }
import ./problem { Problem }
import ./syntax { Function }

// For each function's name, the positions of its hooks, in the order they were loaded.
pub type Matches = Map<Text, List<Size>>

pub fn match_hooks(
  hooks: [LinkedHook],
  functions: [read Function],
  edit warnings: List<Problem>,
) -> Matches {
  var matches = Map<Text, List<Size>>(), positions = Map<Text, Size>()
  for at, function in functions { positions[function.name.text] = at }
  for id, linked in hooks {
    hook = linked.hook
    named = named_by(hook.pattern, functions, positions)
    var too_short = List<Text>()
    for at in named {
      function = functions[at]
      if function.parameters.size < hook.parameters.size {
        too_short.push(function.name.text)
      } else {
        matches.get_or_insert(function.name.text, []).push(id)
      }
    }

    if named.is_empty() {
      warnings.push(warning(linked, "matches nothing: the core has no function \"{hook.pattern}\""))
    } else if not too_short.is_empty() {
      count = hook.parameters.size.with_noun("parameter", "parameters")
      warnings.push(warning(linked, "names {count}, too many to match {too_short.join(", ")}"))
    }
  }

  matches
}

// Most patterns are plain names, and looking those up saves trying each on every function.
fn named_by(pattern: Str, functions: [read Function], positions: Map<Text, Size>) -> List<Size> {
  if not pattern.has('*') {
    return if positions.get(pattern) is some(at) { [at] } else { [] }
  }

  var named = List<Size>()
  for at, function in functions {
    if glob.matches_wildcard(pattern, function.name.text) { named.push(at) }
  }

  named
}

fn warning(linked: LinkedHook, complaint: Str) -> Problem {
  message = "the hook {linked.label()} {complaint}"
  Problem { file: linked.credit.file, line: linked.hook.name.line, message }
}
