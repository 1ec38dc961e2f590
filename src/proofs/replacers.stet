// Why the links that the search keeps are the steps through kept code.
part of replacers

pub spec fn are_hooks(nestings: Nestings, hooks: [LinkedHook]) -> Bool {
  every _, nesting in nestings {
    every id in nesting { id < hooks.size }
  }
}

spec fn hooks_at(
  stop: Int,
  hooks: [LinkedHook],
  functions: [read Function],
  nestings: Nestings,
) -> [Size] {
  at = stop - hooks.size
  if 0 <= at < functions.size { ids_in(nestings, functions[at].name.text) } else { [] }
}

// Each stop links to its hooks, and then to those of the first `count` functions that it calls.
spec fn are_links(
  links: [List<Size>],
  hooks: [LinkedHook],
  functions: [read Function],
  nestings: Nestings,
  count: Int,
) -> Bool {
  0 <= count <= functions.size
    and links.size == hooks.size + functions.size
    and every from, own in links {
      nesting = hooks_at(from, hooks, functions, nestings)
      nesting.size <= own.size
        and (every at, to in own {
          if at < nesting.size {
            to == nesting[at] and to < hooks.size
          } else {
            hooks.size <= to < hooks.size + count
              and has_call(from, functions[to - hooks.size].name.text, hooks, functions)
          }
        })
        and every at in 0..count {
          if has_call(from, functions[at].name.text, hooks, functions) {
            any to in own { to == hooks.size + at }
          }
        }
    }
}

proof fn keeps_the_same(
  links: [List<Size>],
  cutoffs: [Size?],
  hooks: [LinkedHook],
  functions: [read Function],
  nestings: Nestings,
  replacers: Replacers,
) {
  require are_links(links, hooks, functions, nestings, functions.size)
    and cutoffs.size == links.size
  require every at, function in functions {
    replacers.get(function.name.text) == cutoffs[hooks.size + at]
  }

  require every from, cutoff in cutoffs {
    if cutoff is some(at) { at < hooks_at(from, hooks, functions, nestings).size }
  }

  claim every chain: Chain, id: Size, host: Size {
    if host < functions.size and hooks.size + host < links.size {
      is_reentry(chain.stops, id, host, hooks, functions, nestings, replacers)
        == gates.is_way(chain.stops, id, hooks.size + host, links, cutoffs)
    }
  }

  // The two agree on each single step, and so on every chain.
  prove every from: Size, to: Size {
    gates.is_kept(from, to, links, cutoffs)
      == is_kept_step(from, to, hooks, functions, nestings, replacers)
  }
}
