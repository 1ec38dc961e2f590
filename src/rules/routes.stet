// How a hook can set itself off. A stop on a route is a number: a position among the hooks, or,
// past those, among the functions of every file.
import ../linker { LinkedHook }
import ../matching { Matches, ids_in }
import ../syntax { Function }
import ./uses { is_in_block }

// A route never steps into a nonreentrant hook.
pub spec fn leads_to(
  from: Size,
  to: Size,
  hooks: [LinkedHook],
  functions: [read Function],
  matches: Matches,
) -> Bool {
  may_start(from, to, hooks, functions, matches)
    and not (to < hooks.size and hooks[to].hook.is_nonreentrant)
}

// A body may start each function that it calls, and a function each hook that's on it.
pub spec fn may_start(
  from: Size,
  to: Size,
  hooks: [LinkedHook],
  functions: [read Function],
  matches: Matches,
) -> Bool {
  count = hooks.size
  if from >= count + functions.size or to >= count + functions.size { return false }
  if to < count {
    return from >= count and ids_in(matches, functions[from - count].name.text).has(to)
  }

  has_call(from, functions[to - count].name.text, hooks, functions)
}

pub spec fn has_call(
  stop: Size,
  callee: Text,
  hooks: [LinkedHook],
  functions: [read Function],
) -> Bool {
  if stop < hooks.size { return is_in_block(:call(callee), hooks[stop].hook.body) }
  stop - hooks.size < functions.size
    and is_in_block(:call(callee), functions[stop - hooks.size].body)
}

pub spec fn is_route(
  route: [Size],
  hook: Size,
  hooks: [LinkedHook],
  functions: [read Function],
  matches: Matches,
) -> Bool {
  route.size >= 2
    and route[0] == hook
    and route[route.size - 1] == hook
    and every i in 1..route.size { leads_to(route[i - 1], route[i], hooks, functions, matches) }
}
