// Why the links that the search keeps are the steps through kept code.
part of replacers

proof fn keeps_the_same(
  links: [List<Size>],
  by_stop: [Size?],
  hooks: [LinkedHook],
  functions: [read Function],
  nestings: Nestings,
  by_name: Cutoffs,
) {
  require are_links(links, hooks, functions, nestings) and by_stop.size == links.size
  require every at, function in functions {
    by_name.get(function.name.text) == by_stop[hooks.size + at]
  }

  require every from, cutoff in by_stop {
    if cutoff is some(at) { at < hooks_at(from, hooks, functions, nestings).size }
  }

  claim every chain: Chain, id: Size, host: Size {
    if host < functions.size and hooks.size + host < links.size {
      is_reentry(chain.stops, id, host, hooks, functions, nestings, by_name)
        == cutoffs.is_way(chain.stops, id, hooks.size + host, links, by_stop)
    }
  }

  // The two agree on each single step, and so on every chain.
  prove every from: Size, to: Size {
    cutoffs.is_kept(from, to, links, by_stop)
      == is_kept_step(from, to, hooks, functions, nestings, by_name)
  }
}
