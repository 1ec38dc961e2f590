// What a replacing hook shuts off. `cutoff` is the depth of the hook that does so on a function,
// if any does, and the original's depth is the number of its hooks.
import ../linker { LinkedHook }
import ../matching { ids_in }
import ../replacers { Nestings, Cutoffs }
import ../syntax { Function }
import ../woven { Definition }
import ./routes { has_call }
import ./uses { never_proceeds }

pub spec fn is_shut_off(depth: Int, cutoff: Size?) -> Bool {
  if cutoff is some(at) { depth > at } else { false }
}

// Only a hook that never proceeds shuts anything off, and an ordinary one always does. For a
// nonreentrant one, that depends on what its body leads to.
pub spec fn may_cut_off(cutoff: Size?, nesting: [Size], hooks: [LinkedHook]) -> Bool {
  (if cutoff is some(depth) { depth < nesting.size }) and every depth, id in nesting {
    id < hooks.size
      and if never_proceeds(hooks[id].hook) {
        hooks[id].hook.is_nonreentrant or is_shut_off(depth + 1, cutoff)
      } else {
        cutoff != depth
      }
  }
}

// The stops are numbered as on a route. A function starts each of its hooks that isn't shut off,
// nonreentrant or not, and only makes its own calls if the original isn't shut off.
pub spec fn is_kept_step(
  from: Size,
  to: Size,
  hooks: [LinkedHook],
  functions: [read Function],
  nestings: Nestings,
  cutoffs: Cutoffs,
) -> Bool {
  count = hooks.size
  if from >= count + functions.size or to >= count + functions.size { return false }
  is_call = to >= count and has_call(from, functions[to - count].name.text, hooks, functions)
  if from < count { return is_call }
  name = functions[from - count].name.text
  (is_call and not cutoffs.has(name)) or any depth, id in ids_in(nestings, name) {
    id == to and not is_shut_off(depth, cutoffs.get(name))
  }
}

// Unlike a List, this can be as long as a proof needs.
pub spec data Chain { stops: List<Size> }

// The chain goes from the hook's body to a call of the function at `host`, through kept code.
pub spec fn is_reentry(
  chain: [Size],
  hook: Size,
  host: Size,
  hooks: [LinkedHook],
  functions: [read Function],
  nestings: Nestings,
  cutoffs: Cutoffs,
) -> Bool {
  chain.size > 0
    and chain[0] == hook
    and chain[chain.size - 1] == hooks.size + host
    and every i in 1..chain.size {
      is_kept_step(chain[i - 1], chain[i], hooks, functions, nestings, cutoffs)
    }
}

pub spec fn outline_size(nesting: [Size]) -> Int {
  if nesting.is_empty() { 0 } else { nesting.size + 2 }
}

// A heading, and then an entry for each hook and one for the original. Just those that are shut off
// are marked.
pub spec fn is_outline(
  lines: [Definition],
  nesting: [Size],
  cutoff: Size?,
  hooks: [LinkedHook],
) -> Bool {
  lines.size == outline_size(nesting)
    and (every at, line in lines {
      line.content is :comment(_, _, never_runs) and never_runs == is_shut_off(at - 1, cutoff)
    })
    and every depth, id in nesting {
      id < hooks.size
        and lines[depth + 1].credit == hooks[id].credit
        and lines[depth + 1].content is :comment(line, _, _)
        and line == hooks[id].hook.name.line
    }
}
