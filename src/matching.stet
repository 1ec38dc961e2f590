// Finds the hooks of each of the core's functions.
part proofs/matching

import glob
import ./linker { LinkedHook }
import ./problem { Problem }
import ./rules/patterns { are_all_on, fits, fits_any, is_flagged, is_on }
import ./syntax { Function, Hook }

// For each function's name, the positions of its hooks, in the order they were loaded.
pub type Matches = Map<Text, List<Size>>

// Some of the core's functions: the position of each, by its name.
type Index = Map<Text, Size>

pub spec fn ids_in(matches: Matches, name: Text) -> [Size] {
  if matches.get(name) is some(ids) { ids } else { [] }
}

pub spec fn is_rising(ids: [Size]) -> Bool {
  every j, id in ids {
    every i in 0..j { ids[i] < id }
  }
}

pub fn match_hooks(
  hooks: [LinkedHook],
  functions: [read Function],
  edit warnings: List<Problem>,
) -> Matches {
  proved require every j, function in functions {
    every i in 0..j { functions[i].name.text != function.name.text }
  }

  claim every function in functions {
    are_all_on(ids_in(result, function.name.text), hooks, function)
  }

  claim every name, ids in result {
    is_rising(ids) and any function in functions { function.name.text == name }
  }

  claim every linked in hooks {
    is_flagged(linked, warnings) or any function in functions { is_on(linked.hook, function) }
  }

  var matches = Map<Text, List<Size>>(), positions = Index()
  for at, function in functions {
    invariant is_index(positions, functions[..at])

    positions[function.name.text] = at
  }

  for id, linked in hooks {
    invariant every function in functions {
      are_all_on(ids_in(matches, function.name.text), hooks[..id], function)
    }

    invariant every name, ids in matches {
      is_rising(ids) and any function in functions { function.name.text == name }
    }

    invariant every done in hooks[..id] {
      is_flagged(done, warnings) or any function in functions { is_on(done.hook, function) }
    }

    hook = linked.hook
    fitted = select(hook.patterns, positions)
    named = remaining(fitted, select(hook.exceptions, fitted))
    too_short = add_matches(edit matches, id, hook, named, functions)
    if named.is_empty() {
      reason = if fitted.is_empty() {
        "the core has no function \"{hook.patterns.join("\" or \"")}\""
      } else {
        "`except` leaves out every function that it would match"
      }

      warnings.push(warning(linked, "matches nothing: {reason}"))
    } else if not too_short.is_empty() {
      count = hook.parameters.size.with_noun("parameter", "parameters")
      warnings.push(warning(linked, "names {count}, too many to match {too_short.join(", ")}"))
    }
  }

  matches
}

// Adds the hook to the functions at these positions, and returns those that have too few
// parameters.
fn add_matches(
  edit matches: Matches,
  id: Size,
  hook: Hook,
  named: [Size],
  functions: [read Function],
) -> List<Text> {
  proved require every j, function in functions {
    every i in 0..j { functions[i].name.text != function.name.text }
  }

  proved require is_rising(named) and every at in named { at < functions.size }
  claim has_added(old matches, matches, id, hook, named, functions)
  claim result.is_empty()
    == every at in named { hook.parameters.size <= functions[at].parameters.size }

  var too_short = List<Text>()
  for done, at in named {
    invariant has_added(old matches, matches, id, hook, named[..done], functions)

    function = functions[at]
    if function.parameters.size < hook.parameters.size {
      too_short.push(function.name.text)
    } else {
      matches.get_or_insert(function.name.text, []).push(id)
    }
  }

  too_short
}

// Those of the functions that fit any of the patterns.
fn select(patterns: [Text], among: Index) -> Index {
  claim every name: Text {
    result.get(name) == if fits_any(patterns, name) { among.get(name) } else { none }
  }

  var selected = Index()
  for pattern in patterns {
    for name in named_by(pattern, among) { selected[name] = among[name] }
  }

  selected
}

// Most patterns are plain names, and looking those up saves trying each on every function.
fn named_by(pattern: Text, among: Index) -> List<Text> {
  claim every name: Text {
    result.has(name) == (among.has(name) and fits(pattern, name))
  }

  if not pattern.has('*') {
    return if among.has(pattern) { [pattern] } else { [] }
  }

  var named = List<Text>()
  for name, _ in among {
    if glob.matches_wildcard(pattern, name) { named.push(name) }
  }

  named
}

// Returns their positions, in the order they were loaded.
fn remaining(fitted: Index, left_out: Index) -> List<Size> {
  var positions = List<Size>()
  for name, at in fitted {
    if not left_out.has(name) { positions.push(at) }
  }

  positions.sorted()
}

fn warning(linked: LinkedHook, complaint: Str) -> Problem {
  message = "the hook {linked.label()} {complaint}"
  Problem { file: linked.credit.file, line: linked.hook.name.line, message }
}
