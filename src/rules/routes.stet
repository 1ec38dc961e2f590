// Who calls whom, and how a hook can set itself off. A stop is a number: a position among the
// hooks, or, past those, among the functions of every file.
import ../call_graph { HooksOn }
import ../linker { LinkedHook }
import ../matching { Matches, ids_in }
import ../syntax { Function }
import ./uses { is_in_block }

// A route never steps into a nonreentrant hook.
pub spec fn leads_to(
  from: Size,
  to: Size,
  hooks: [LinkedHook],
  functions: [read Function],
  matches: Matches,
) -> Bool {
  may_start(from, to, hooks, functions, matches)
    and not (to < hooks.size and hooks[to].hook.is_nonreentrant)
}

// A body may start each function that it calls, and a function each hook that's on it.
pub spec fn may_start(
  from: Size,
  to: Size,
  hooks: [LinkedHook],
  functions: [read Function],
  matches: Matches,
) -> Bool {
  count = hooks.size
  if from >= count + functions.size or to >= count + functions.size { return false }
  if to < count {
    return from >= count and ids_in(matches, functions[from - count].name.text).has(to)
  }

  has_call(from, functions[to - count].name.text, hooks, functions)
}

pub spec fn has_call(
  stop: Size,
  callee: Text,
  hooks: [LinkedHook],
  functions: [read Function],
) -> Bool {
  if stop < hooks.size { return is_in_block(:call(callee), hooks[stop].hook.body) }
  stop - hooks.size < functions.size
    and is_in_block(:call(callee), functions[stop - hooks.size].body)
}

pub spec fn is_call(from: Size, to: Size, hooks: [LinkedHook], functions: [read Function]) -> Bool {
  0 <= to - hooks.size < functions.size
    and has_call(from, functions[to - hooks.size].name.text, hooks, functions)
}

pub spec fn are_hooks(hooks_on: HooksOn, hooks: [LinkedHook]) -> Bool {
  every _, ids in hooks_on {
    every id in ids { id < hooks.size }
  }
}

pub spec fn hooks_at(
  stop: Int,
  hooks: [LinkedHook],
  functions: [read Function],
  hooks_on: HooksOn,
) -> [Size] {
  at = stop - hooks.size
  if 0 <= at < functions.size { ids_in(hooks_on, functions[at].name.text) } else { [] }
}

// Each stop links to its hooks, and then to the functions that it calls.
pub spec fn are_links(
  links: [List<Size>],
  hooks: [LinkedHook],
  functions: [read Function],
  hooks_on: HooksOn,
) -> Bool {
  links.size == hooks.size + functions.size and every from, own in links {
    ids = hooks_at(from, hooks, functions, hooks_on)
    ids.size <= own.size
      and (every at, to in own {
        if at < ids.size {
          to == ids[at] and to < hooks.size
        } else {
          is_call(from, to, hooks, functions)
        }
      })
      and every to: Size {
        if is_call(from, to, hooks, functions) { own.has(to) }
      }
  }
}

pub spec fn is_route(
  route: [Size],
  hook: Size,
  hooks: [LinkedHook],
  functions: [read Function],
  matches: Matches,
) -> Bool {
  route.size >= 2
    and route[0] == hook
    and route[route.size - 1] == hook
    and every i in 1..route.size { leads_to(route[i - 1], route[i], hooks, functions, matches) }
}
