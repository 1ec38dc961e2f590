// What an `order` line asks for, as README.md's table has it. It's put in terms of the source
// files, and calls none of the code that it judges.
import ../linker { LinkedHook }
import ../syntax { Order, Relation, Source }

pub spec fn is_named(side: Text, linked: LinkedHook) -> Bool {
  side == linked.credit.owner or side.bytes == label_of(linked)
}

pub spec fn label_of(linked: LinkedHook) -> [u8] {
  linked.credit.owner.bytes + ['.'] + linked.hook.name.text.bytes
}

// `left` and `right` are depths, on one function.
spec fn is_kept(
  relation: Relation,
  left: Int,
  left_is_after: Bool,
  right: Int,
  right_is_after: Bool,
) -> Bool {
  match (relation, left_is_after, right_is_after) {
    (:outside, _, _) | (:before, false, false) | (:after, true, true) => left < right
    (:inside, _, _) | (:after, false, false) | (:before, true, true) => left > right
    else => true
  }
}

// The numbers are positions among the hooks, here and below.
pub spec fn is_about(order: Order, left: Size, right: Size, hooks: [LinkedHook]) -> Bool {
  left < hooks.size
    and right < hooks.size
    and is_named(order.left, hooks[left])
    and is_named(order.right, hooks[right])
    and (left != right or order.left == order.right)
}

spec fn is_after(id: Size, hooks: [LinkedHook]) -> Bool {
  id < hooks.size and hooks[id].hook.kind is :after
}

// It asks a named after hook to start ahead of a named hook of another kind.
pub spec fn is_hopeless(order: Order, ids: [Size], hooks: [LinkedHook]) -> Bool {
  order.relation is :before | :after
    and names_hook(order.left, order.relation is :before, ids, hooks)
    and names_hook(order.right, order.relation is :after, ids, hooks)
}

spec fn names_hook(side: Text, is_after_hook: Bool, ids: [Size], hooks: [LinkedHook]) -> Bool {
  any id in ids {
    id < hooks.size and side.bytes == label_of(hooks[id]) and is_after(id, hooks) == is_after_hook
  }
}

pub spec fn keeps_pairs(nesting: [Size], hooks: [LinkedHook], order: Order) -> Bool {
  every i, left in nesting {
    every j, right in nesting {
      if is_about(order, left, right, hooks) {
        is_kept(order.relation, i, is_after(left, hooks), j, is_after(right, hooks))
      }
    }
  }
}

// A nesting goes from the outside in.
pub spec fn obeys(nesting: [Size], hooks: [LinkedHook], order: Order) -> Bool {
  keeps_pairs(nesting, hooks, order) and not is_hopeless(order, nesting, hooks)
}

pub spec fn has_same_hooks(nesting: [Size], ids: [Size]) -> Bool {
  (every id in ids { nesting.has(id) }) and every id in nesting { ids.has(id) }
}

pub spec fn is_written(order: Order, sources: [Source]) -> Bool {
  any source in sources { source.orders.has(order) }
}
