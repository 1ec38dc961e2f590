// How the ids that `ordering` works with stand for the names in the source files.
part of requests

spec fn stand_for(members: [Member], hooks: [LinkedHook]) -> Bool {
  members.size == hooks.size and every id, member in members {
    member.hook == id and member.is_after == (hooks[id].hook.kind is :after)
  }
}

spec fn means(party: Party, side: Text, members: [Member], hooks: [LinkedHook]) -> Bool {
  members.size == hooks.size and every id, member in members {
    ordering.names(party, member) == is_named(side, hooks[id])
      and (ordering.names(party, member) and party.hook is not none)
        == (side.bytes == label_of(hooks[id]))
  }
}

spec fn are_distinct(parties: Map<Text, Party>) -> Bool {
  every a, a_party in parties {
    every b, b_party in parties {
      if a_party == b_party { a == b }
    }
  }
}

spec fn is_directory(parties: Map<Text, Party>, members: [Member], hooks: [LinkedHook]) -> Bool {
  are_distinct(parties) and members.size == hooks.size and every id, member in members {
    parties.get(hooks[id].credit.owner) == Party { plugin: member.plugin, hook: none }
      and any label, party in parties {
        label.bytes == label_of(hooks[id])
          and party == Party { plugin: member.plugin, hook: member.hook }
      }
  }
}

spec fn says(request: Request, order: Order, members: [Member], hooks: [LinkedHook]) -> Bool {
  (first, second) = if order.relation is :before | :outside {
    (order.left, order.right)
  } else {
    (order.right, order.left)
  }

  means(request.first, first, members, hooks)
    and means(request.second, second, members, hooks)
    and (request.first == request.second) == (first == second)
    and (request.wish is :encloses) == (order.relation is :outside | :inside)
}

spec fn are_members(members: [Member], ids: [Size], all: [Member]) -> Bool {
  members.size == ids.size and every at, id in ids { id < all.size and members[at] == all[id] }
}

proof fn backward_is_hopeless(
  gathered: Requests,
  ids: [Size],
  members: [Member],
  at: Int,
  nesting: [Size],
) {
  require are_members(members, ids, gathered.members) and has_same_hooks(nesting, ids)
  require 0 <= at < gathered.list.size
  claim ordering.is_backward(members, gathered.list[at])
    == is_hopeless(gathered.origins[at].order, nesting, gathered.hooks)
}

proof fn cycle_is_binding(
  gathered: Requests,
  ids: [Size],
  members: [Member],
  cycle: [Link],
  nesting: [Size],
) {
  require are_members(members, ids, gathered.members) and has_same_hooks(nesting, ids)
  require sorting.is_cycle(cycle)
    and every link in cycle { ordering.is_forced(link, members, gathered.list) }
  claim any origin in gathered.origins { not keeps_pairs(nesting, gathered.hooks, origin.order) }

  depths = ids.map(id => nesting.find(id) else 0)
  sorting.no_order_honors(cycle, depths)
  if cycle.first_where(link => depths[link.outer] >= depths[link.inner]) is some(link) {
    prove nesting[depths[link.outer]] == ids[link.outer]
      and nesting[depths[link.inner]] == ids[link.inner]
    prove says(
      gathered.list[link.cause],
      gathered.origins[link.cause].order,
      gathered.members,
      gathered.hooks,
    )
    prove not keeps_pairs(nesting, gathered.hooks, gathered.origins[link.cause].order)
  }
}
