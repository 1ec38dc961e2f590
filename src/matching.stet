// Finds the hooks of each of the core's functions.
part proofs/matching

import glob
import ./linker { LinkedHook }
import ./problem { Problem }
import ./rules/patterns { are_all_on, fits, is_flagged, is_on }
import ./syntax { Function, Hook }

// For each function's name, the positions of its hooks, in the order they were loaded.
pub type Matches = Map<Text, List<Size>>

pub spec fn ids_in(matches: Matches, name: Text) -> [Size] {
  if matches.get(name) is some(ids) { ids } else { [] }
}

pub spec fn is_rising(ids: [Size]) -> Bool {
  every j, id in ids {
    every i in 0..j { ids[i] < id }
  }
}

pub fn match_hooks(
  hooks: [LinkedHook],
  functions: [read Function],
  edit warnings: List<Problem>,
) -> Matches {
  proved require every j, function in functions {
    every i in 0..j { functions[i].name.text != function.name.text }
  }

  claim every function in functions {
    are_all_on(ids_in(result, function.name.text), hooks, function)
  }

  claim every name, ids in result {
    is_rising(ids) and any function in functions { function.name.text == name }
  }

  claim every linked in hooks {
    is_flagged(linked, warnings) or any function in functions { is_on(linked.hook, function) }
  }

  var matches = Map<Text, List<Size>>(), positions = Map<Text, Size>()
  for at, function in functions {
    invariant is_index(positions, functions[..at])

    positions[function.name.text] = at
  }

  for id, linked in hooks {
    invariant every function in functions {
      are_all_on(ids_in(matches, function.name.text), hooks[..id], function)
    }

    invariant every name, ids in matches {
      is_rising(ids) and any function in functions { function.name.text == name }
    }

    invariant every done in hooks[..id] {
      is_flagged(done, warnings) or any function in functions { is_on(done.hook, function) }
    }

    hook = linked.hook
    named = named_by(hook.pattern, functions, positions)
    too_short = add_matches(edit matches, id, hook, named, functions)
    if named.is_empty() {
      warnings.push(warning(linked, "matches nothing: the core has no function \"{hook.pattern}\""))
    } else if not too_short.is_empty() {
      count = hook.parameters.size.with_noun("parameter", "parameters")
      warnings.push(warning(linked, "names {count}, too many to match {too_short.join(", ")}"))
    }
  }

  matches
}

// Adds the hook to the functions at these positions, and returns those that have too few
// parameters.
fn add_matches(
  edit matches: Matches,
  id: Size,
  hook: Hook,
  named: [Size],
  functions: [read Function],
) -> List<Text> {
  proved require every j, function in functions {
    every i in 0..j { functions[i].name.text != function.name.text }
  }

  proved require is_rising(named) and every at in named { at < functions.size }
  claim has_added(old matches, matches, id, hook, named, functions)
  claim result.is_empty()
    == every at in named { hook.parameters.size <= functions[at].parameters.size }

  var too_short = List<Text>()
  for done, at in named {
    invariant has_added(old matches, matches, id, hook, named[..done], functions)

    function = functions[at]
    if function.parameters.size < hook.parameters.size {
      too_short.push(function.name.text)
    } else {
      matches.get_or_insert(function.name.text, []).push(id)
    }
  }

  too_short
}

// Most patterns are plain names, and looking those up saves trying each on every function.
fn named_by(pattern: Str, functions: [read Function], positions: Map<Text, Size>) -> List<Size> {
  proved require is_index(positions, functions)
  claim is_rising(result) and every at in result { at < functions.size }
  claim every at, function in functions { result.has(at) == fits(pattern, function.name.text) }

  if not pattern.has('*') {
    return if positions.get(pattern) is some(at) { [at] } else { [] }
  }

  var named = List<Size>()
  for at, function in functions {
    if glob.matches_wildcard(pattern, function.name.text) { named.push(at) }
  }

  named
}

fn warning(linked: LinkedHook, complaint: Str) -> Problem {
  message = "the hook {linked.label()} {complaint}"
  Problem { file: linked.credit.file, line: linked.hook.name.line, message }
}
