// Which functions a hook belongs on.
import glob
import ../linker { LinkedHook }
import ../matching { Reach }
import ../problem { Problem }
import ../syntax { Function, Hook }

// What a `*` matches is left to the library.
pub spec fn fits(pattern: Str, name: Str) -> Bool {
  if pattern.has('*') { glob.matches_wildcard(pattern, name) } else { pattern == name }
}

pub spec fn fits_any(patterns: [Text], name: Str) -> Bool {
  any pattern in patterns { fits(pattern, name) }
}

pub spec fn is_named_by(hook: Hook, name: Str) -> Bool {
  fits_any(hook.patterns, name) and not fits_any(hook.exceptions, name)
}

pub spec fn is_on(hook: Hook, function: Function) -> Bool {
  is_named_by(hook, function.name.text) and hook.parameters.size <= function.parameters.size
}

// The numbers are the positions of just those hooks that belong on the function.
pub spec fn are_all_on(ids: [Size], hooks: [LinkedHook], function: Function) -> Bool {
  (every id in ids { id < hooks.size })
    and every id, linked in hooks { ids.has(id) == is_on(linked.hook, function) }
}

// The numbers are the positions of just those functions that the hook belongs on.
pub spec fn are_hosts(hosts: [Size], hook: Hook, functions: [read Function]) -> Bool {
  (every at in hosts { at < functions.size })
    and every at, function in functions { hosts.has(at) == is_on(hook, function) }
}

pub spec fn are_reaches(reaches: [Reach], hooks: [LinkedHook], functions: [read Function]) -> Bool {
  reaches.size == hooks.size
    and every id, reach in reaches { are_hosts(reach.hosts, hooks[id].hook, functions) }
}

pub spec fn is_flagged(linked: LinkedHook, warnings: [Problem]) -> Bool {
  any warning in warnings {
    warning.file == linked.credit.file and warning.line == linked.hook.name.line
  }
}
