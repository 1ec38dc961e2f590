// Finds the hooks of each of the core's functions.
part proofs/matching

import glob
import ./linker { LinkedHook }
import ./rules/linking { have_own_names }
import ./rules/patterns { are_all_on, are_hosts, are_reaches, fits, fits_any }
import ./syntax { Function, Hook }

// For each function's name, the positions of its hooks, in the order they were loaded.
pub type Matches = Map<Text, List<Size>>

// What one hook's heading comes to. The numbers are positions among the core's functions, in the
// order they were loaded.
pub data Reach {
  hosts: List<Size>,    // the functions that it's on
  skipped: List<Size>,  // those that it would be on, if they had enough parameters
  is_any_left_out: Bool,
  idle_patterns: List<Text>,
  idle_exceptions: List<Text>,
}

// Some of the core's functions: the position of each, by its name.
type Index = Map<Text, Size>

pub spec fn ids_in(matches: Matches, name: Text) -> [Size] {
  if matches.get(name) is some(ids) { ids } else { [] }
}

pub spec fn is_rising(ids: [Size]) -> Bool {
  every j, id in ids {
    every i in 0..j { ids[i] < id }
  }
}

// Returns each hook's reach too.
pub fn match_hooks(hooks: [LinkedHook], functions: [read Function]) -> (Matches, List<Reach>) {
  proved require have_own_names(functions)
  claim every function in functions {
    are_all_on(ids_in(result.0, function.name.text), hooks, function)
  }

  claim every name, ids in result.0 {
    every id in ids {
      id < hooks.size and not fits_any(hooks[id].hook.exceptions, name)
    }
  }

  claim every name, ids in result.0 {
    is_rising(ids) and any function in functions { function.name.text == name }
  }

  claim are_reaches(result.1, hooks, functions)

  var positions = Index()
  for at, function in functions {
    invariant is_index(positions, functions[..at])

    positions[function.name.text] = at
  }

  var matches = Matches(), reaches = List<Reach>()
  for id, linked in hooks {
    invariant are_reaches(reaches, hooks[..id], functions)
    invariant every function in functions {
      are_all_on(ids_in(matches, function.name.text), hooks[..id], function)
    }

    invariant every name, ids in matches {
      is_rising(ids) and any function in functions { function.name.text == name }
    }

    reach = reach_of(linked.hook, functions, positions)
    add_matches(edit matches, id, reach.hosts, functions)
    reaches.push(reach)
  }

  (matches, reaches)
}

fn reach_of(hook: Hook, functions: [read Function], positions: Index) -> Reach {
  proved require is_index(positions, functions)
  claim is_rising(result.hosts) and are_hosts(result.hosts, hook, functions)

  fitted = select(hook.patterns, positions)
  left_out = select(hook.exceptions, fitted.functions)
  named = remaining(fitted.functions, left_out.functions)
  Reach {
    hosts: named.filter(at => functions[at].parameters.size >= hook.parameters.size),
    skipped: named.filter(at => functions[at].parameters.size < hook.parameters.size),
    is_any_left_out: not left_out.functions.is_empty(),
    idle_patterns: fitted.idle,
    idle_exceptions: left_out.idle,
  }
}

fn add_matches(edit matches: Matches, id: Size, hosts: [Size], functions: [read Function]) {
  proved require have_own_names(functions)
  proved require is_rising(hosts) and every at in hosts { at < functions.size }
  claim has_added(old matches, matches, id, hosts, functions)

  for done, at in hosts {
    invariant has_added(old matches, matches, id, hosts[..done], functions)

    matches.get_or_insert(functions[at].name.text, []).push(id)
  }
}

// The functions that fit any of some patterns, and the patterns that fit none of the functions.
data Selection { functions: Index, idle: List<Text> }

fn select(patterns: [Text], among: Index) -> Selection {
  claim every name: Text {
    result.functions.get(name) == if fits_any(patterns, name) { among.get(name) } else { none }
  }

  var functions = Index(), idle = List<Text>()
  for done, pattern in patterns {
    invariant every name: Text {
      functions.get(name) == if fits_any(patterns[..done], name) { among.get(name) } else { none }
    }

    named = named_by(pattern, among)
    if named.is_empty() { idle.push(pattern) }
    for at, found in named {
      invariant every name: Text {
        functions.get(name)
          == if fits_any(patterns[..done], name) or named[..at].has(name) {
            among.get(name)
          } else {
            none
          }
      }

      functions[found] = among[found]
    }
  }

  Selection { functions, idle }
}

// Most patterns are plain names, and looking those up saves trying each on every function.
fn named_by(pattern: Text, among: Index) -> List<Text> {
  claim every name: Text {
    result.has(name) == (among.has(name) and fits(pattern, name))
  }

  if not pattern.has('*') {
    return if among.has(pattern) { [pattern] } else { [] }
  }

  var named = List<Text>()
  for name, _ in among {
    if glob.matches_wildcard(pattern, name) { named.push(name) }
  }

  named
}

// Returns their positions, in the order they were loaded.
fn remaining(fitted: Index, left_out: Index) -> List<Size> {
  claim is_rising(result)
  claim every at: Size {
    result.has(at) == any name, position in fitted { position == at and not left_out.has(name) }
  }

  var positions = Set<Size>()
  for name, at in fitted {
    invariant every each: Size {
      positions.has(each) == any done, position in fitted {
        position == each and not left_out.has(done) and not _rest.has(done)
      }
    }

    if not left_out.has(name) { positions.add(at) }
  }

  positions.keys().sorted()
}
