// Finds the hooks of each of the core's functions.
part proofs/matching

import glob
import ./rules/linking { have_own_names }
import ./linker { LinkedHook }
import ./warnings/lookalikes
import ./problem { Problem }
import ./rules/patterns { are_all_on, fits, fits_any, is_flagged, is_on }
import ./syntax { Function, Hook }

// For each function's name, the positions of its hooks, in the order they were loaded.
pub type Matches = Map<Text, List<Size>>

// Some of the core's functions: the position of each, by its name.
type Index = Map<Text, Size>

pub spec fn ids_in(matches: Matches, name: Text) -> [Size] {
  if matches.get(name) is some(ids) { ids } else { [] }
}

pub spec fn is_rising(ids: [Size]) -> Bool {
  every j, id in ids {
    every i in 0..j { ids[i] < id }
  }
}

pub fn match_hooks(
  hooks: [LinkedHook],
  functions: [read Function],
  edit warnings: List<Problem>,
) -> Matches {
  proved require have_own_names(functions)
  claim every function in functions {
    are_all_on(ids_in(result, function.name.text), hooks, function)
  }

  claim every name, ids in result {
    every id in ids {
      id < hooks.size and not fits_any(hooks[id].hook.exceptions, name)
    }
  }

  claim every name, ids in result {
    is_rising(ids) and any function in functions { function.name.text == name }
  }

  claim every linked in hooks {
    is_flagged(linked, warnings) or any function in functions { is_on(linked.hook, function) }
  }

  var matches = Map<Text, List<Size>>(), positions = Index()
  for at, function in functions {
    invariant is_index(positions, functions[..at])

    positions[function.name.text] = at
  }

  for id, linked in hooks {
    invariant every function in functions {
      are_all_on(ids_in(matches, function.name.text), hooks[..id], function)
    }

    invariant every name, ids in matches {
      is_rising(ids) and any function in functions { function.name.text == name }
    }

    invariant every done in hooks[..id] {
      is_flagged(done, warnings) or any function in functions { is_on(done.hook, function) }
    }

    hook = linked.hook
    fitted = select(hook.patterns, positions)
    left_out = select(hook.exceptions, fitted.functions)
    named = remaining(fitted.functions, left_out.functions)
    too_short = add_matches(edit matches, id, hook, named, functions)
    if named.is_empty() {
      warnings.push(stray_warning(linked, fitted))
      continue
    }

    prove if too_short.is_empty() { is_on(hook, functions[named[0]]) }
    spec before = warnings
    warnings.append(idle_warnings(linked, fitted, left_out))
    prove every done in hooks[..id] {
      if is_flagged(done, before) { is_flagged(done, warnings) }
    }

    if not too_short.is_empty() { warnings.push(skip_warning(linked, too_short)) }
    hosts =
      named.map(at => functions[at].name.text[..]).filter(name => matches.get(name)?.last() == id)
    if lookalikes.warning(linked, hosts) is some(warning) { warnings.push(warning) }
  }

  matches
}

// Adds the hook to the functions at these positions, and returns those that have too few
// parameters.
fn add_matches(
  edit matches: Matches,
  id: Size,
  hook: Hook,
  named: [Size],
  functions: [read Function],
) -> List<Text> {
  proved require have_own_names(functions)
  proved require is_rising(named) and every at in named { at < functions.size }
  claim has_added(old matches, matches, id, hook, named, functions)
  claim result.is_empty()
    == every at in named { hook.parameters.size <= functions[at].parameters.size }

  var too_short = List<Text>()
  for done, at in named {
    invariant has_added(old matches, matches, id, hook, named[..done], functions)

    function = functions[at]
    if function.parameters.size < hook.parameters.size {
      too_short.push(function.name.text)
    } else {
      matches.get_or_insert(function.name.text, []).push(id)
    }
  }

  too_short
}

// The functions that fit any of some patterns, and the patterns that fit none of the functions.
data Selection { functions: Index, idle: List<Text> }

fn select(patterns: [Text], among: Index) -> Selection {
  claim every name: Text {
    result.functions.get(name) == if fits_any(patterns, name) { among.get(name) } else { none }
  }

  var functions = Index(), idle = List<Text>()
  for done, pattern in patterns {
    invariant every name: Text {
      functions.get(name) == if fits_any(patterns[..done], name) { among.get(name) } else { none }
    }

    named = named_by(pattern, among)
    if named.is_empty() { idle.push(pattern) }
    for at, found in named {
      invariant every name: Text {
        functions.get(name)
          == if fits_any(patterns[..done], name) or named[..at].has(name) {
            among.get(name)
          } else {
            none
          }
      }

      functions[found] = among[found]
    }
  }

  Selection { functions, idle }
}

// Most patterns are plain names, and looking those up saves trying each on every function.
fn named_by(pattern: Text, among: Index) -> List<Text> {
  claim every name: Text {
    result.has(name) == (among.has(name) and fits(pattern, name))
  }

  if not pattern.has('*') {
    return if among.has(pattern) { [pattern] } else { [] }
  }

  var named = List<Text>()
  for name, _ in among {
    if glob.matches_wildcard(pattern, name) { named.push(name) }
  }

  named
}

// Returns their positions, in the order they were loaded.
fn remaining(fitted: Index, left_out: Index) -> List<Size> {
  claim is_rising(result)
  claim every at: Size {
    result.has(at) == any name, position in fitted { position == at and not left_out.has(name) }
  }

  var positions = Set<Size>()
  for name, at in fitted {
    invariant every each: Size {
      positions.has(each) == any done, position in fitted {
        position == each and not left_out.has(done) and not _rest.has(done)
      }
    }

    if not left_out.has(name) { positions.add(at) }
  }

  positions.keys().sorted()
}

fn stray_warning(linked: LinkedHook, fitted: Selection) -> Problem {
  reason = if fitted.functions.is_empty() {
    "the core has no function \"{linked.hook.patterns.join("\" or \"")}\""
  } else {
    "`except` leaves out every function that it would match"
  }

  linked.warning("the hook {linked.label()} matches nothing: {reason}")
}

fn idle_warnings(linked: LinkedHook, fitted: Selection, left_out: Selection) -> List<Problem> {
  hook = "the hook {linked.label()}"
  fitted.idle.map(idle => linked.warning("the pattern \"{idle}\" of {hook} fits no function"))
    + left_out.idle.map(
      idle => linked.warning("the exception \"{idle}\" of {hook} leaves nothing out")
    )
}

fn skip_warning(linked: LinkedHook, too_short: [Text]) -> Problem {
  count = linked.hook.parameters.size.with_noun("parameter", "parameters")
  linked.warning(
    "the hook {linked.label()} names {count}, too many to match {too_short.join(", ")}"
  )
}
