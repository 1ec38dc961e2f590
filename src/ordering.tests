fn entering(plugin: Size, hook: Size) -> Member { Member { plugin, hook, is_after: false } }
fn leaving(plugin: Size, hook: Size) -> Member { Member { plugin, hook, is_after: true } }

fn between(first: Size, wish: Wish, second: Size) -> Request {
  Request {
    first: Party { plugin: first, hook: none },
    wish,
    second: Party { plugin: second, hook: none },
  }
}

test "the hook that starts first is outside on the way in, and inside on the way out" {
  members = [entering(0, 0), entering(1, 1), leaving(1, 2), leaving(0, 3)]
  expect nest(members, [between(1, :starts_first, 0)]) == :order([1, 0, 3, 2])
  expect nest(members, [between(1, :encloses, 0)]) == :order([1, 2, 0, 3])
}

test "an after hook can't start ahead of a before hook, which is a conflict if both are named" {
  members = [entering(0, 0), leaving(1, 1)]
  request = between(1, :starts_first, 0)
  expect nest(members, [request]) == :order([0, 1]) and request.late_pair(members) == (1, 0)
  expect nest(members, [between(0, :starts_first, 1)]) == :order([0, 1])

  named = Request {
    ..request,
    first: Party { plugin: 1, hook: 1 },
    second: Party { plugin: 0, hook: 0 },
  }

  expect nest(members, [named]) == :conflict(:backward(0, 1, 0))
}

test "a hook can be ordered against the rest of its plugin, but not against itself" {
  members = [entering(0, 0), entering(0, 1)]
  one = Party { plugin: 0, hook: 1 }
  expect nest(members, [Request { ..between(0, :encloses, 0), first: one }]) == :order([1, 0])
  expect nest(members, [Request { first: one, wish: :encloses, second: one }])
    == :conflict(:cycle([Link { outer: 1, inner: 1, cause: 0 }]))
}

test "an after hook starts later than the rest of its plugin, if those are before hooks" {
  request = Request { ..between(0, :starts_first, 0), first: Party { plugin: 0, hook: 0 } }
  members = [leaving(0, 0), entering(0, 1)]
  expect nest(members, [request]) == :order([0, 1]) and request.late_pair(members) == (0, 1)
}
