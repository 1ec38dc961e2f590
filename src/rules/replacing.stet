// What a replacing hook shuts off. `replacer` is the depth of the hook that does so on a function,
// if any does, and the original's depth is the number of its hooks.
import ../linker { LinkedHook }
import ../woven { Definition }
import ./uses { never_proceeds }

pub spec fn is_shut_off(depth: Int, replacer: Size?) -> Bool {
  if replacer is some(outer) { depth > outer } else { false }
}

// Only a hook that never proceeds shuts anything off, and an ordinary one always does. For a
// nonreentrant one, that depends on what its body leads to.
pub spec fn may_replace(replacer: Size?, nesting: [Size], hooks: [LinkedHook]) -> Bool {
  (if replacer is some(depth) { depth < nesting.size }) and every depth, id in nesting {
    id < hooks.size
      and if never_proceeds(hooks[id].hook) {
        hooks[id].hook.is_nonreentrant or is_shut_off(depth + 1, replacer)
      } else {
        replacer != depth
      }
  }
}

pub spec fn outline_size(nesting: [Size]) -> Int {
  if nesting.is_empty() { 0 } else { nesting.size + 2 }
}

// A heading, and then an entry for each hook and one for the original. Just those that are shut off
// are marked.
pub spec fn is_outline(
  lines: [Definition],
  nesting: [Size],
  replacer: Size?,
  hooks: [LinkedHook],
) -> Bool {
  lines.size == outline_size(nesting)
    and (every at, line in lines {
      line.content is :comment(_, _, never_runs) and never_runs == is_shut_off(at - 1, replacer)
    })
    and every depth, id in nesting {
      id < hooks.size
        and lines[depth + 1].credit == hooks[id].credit
        and lines[depth + 1].content is :comment(line, _, _)
        and line == hooks[id].hook.name.line
    }
}
