// Weaving adds no call to a hook's code but that of the next layer in.
part of layers

spec fn is_stage(
  definition: Definition,
  stage: Stage,
  hooks: [LinkedHook],
  original: Function,
  chain: [Text],
) -> Bool {
  stage.hook < hooks.size
    and chain.size >= 1
    and definition.credit == hooks[stage.hook].credit
    and definition.content is :function(function)
    and function.name.text == chain[0]
    and plays(
      function,
      stage.role,
      hooks[stage.hook],
      original,
      if chain.size > 1 { some(chain[1]) } else { none },
      if chain.size > 3 { some(chain[3]) } else { none },
    )
}

// A layer calls what its hook's code does, and the next layer in. A gate may also skip to the
// third.
pub proof fn calls_in_turn(
  name: Text,
  woven: Function,
  role: Role,
  linked: LinkedHook,
  original: Function,
  next: Text?,
  third: Text?,
) {
  require plays(woven, role, linked, original, next, third) and is_in_block(:call(name), woven.body)
  claim is_in_block(:call(name), linked.hook.body)
    or next == name
    or (role is :gate and third == name)

  match role {
    :whole => only_calls_inward(name, woven, linked.hook, original, next, linked.flag)
    :body => only_calls_inward(name, woven, linked.hook, original, next, none)
    :gate | :latch | :proceed => {}
  }
}

// An around hook that never proceeds doesn't even have that one.
pub proof fn only_calls_inward(
  name: Text,
  woven: Function,
  hook: Hook,
  original: Function,
  inner: Text?,
  flag: Text?,
) {
  require is_layer(woven, hook, original, inner, flag) and is_in_block(:call(name), woven.body)
  claim is_in_block(:call(name), hook.body)
    or (inner == name and (hook.kind is not :around or is_in_block(:proceed, hook.body)))

  blanks = Blanks {
    target: original.name.text.bytes,
    inner,
    passed_on: woven.parameters[hook.parameters.size..],
  }

  start = (if hook.kind is :after { 1 } else { 0 }) + if flag is none { 0 } else { 2 }
  prove every at, statement in hook.body.statements {
    adds_only_inner(name, statement, woven.body.statements[start + at], blanks)
  } by {
    statement_calls(name, statement, woven.body.statements[start + at], blanks)
  }
}

spec fn adds_only_inner(name: Text, source: Statement, woven: Statement, blanks: Blanks) -> Bool {
  if is_in_statement(:call(name), woven) {
    is_in_statement(:call(name), source)
      or (blanks.inner == name and is_in_statement(:proceed, source))
  } else {
    true
  }
}

proof fn statement_calls(name: Text, source: Statement, woven: Statement, blanks: Blanks) {
  require is_filled_statement(source, woven, blanks)
  claim adds_only_inner(name, source, woven, blanks)

  match (source.action, woven.action) {
    (:declare(_, value), :declare(_, filled))
      | (:assign(_, value), :assign(_, filled))
      | (:evaluate(value), :evaluate(filled))
      | (:give_back(some(value)), :give_back(some(filled))) =>
        expression_calls(name, value, filled, blanks)
    else => {}
  }

  if source.action is :repeat(branch) and woven.action is :repeat(filled) {
    branch_calls(name, branch, filled, blanks)
  }
}

proof fn branch_calls(name: Text, source: Branch, woven: Branch, blanks: Blanks) {
  require is_filled_branch(source, woven, blanks)
  claim if is_in_branch(:call(name), woven) {
    is_in_branch(:call(name), source) or (blanks.inner == name and is_in_branch(:proceed, source))
  }

  expression_calls(name, source.condition, woven.condition, blanks)
  block_calls(name, source.body, woven.body, blanks)
}

proof fn block_calls(name: Text, source: Block, woven: Block, blanks: Blanks) {
  require is_filled_block(source, woven, blanks)
  claim if is_in_block(:call(name), woven) {
    is_in_block(:call(name), source) or (blanks.inner == name and is_in_block(:proceed, source))
  }

  prove every at, statement in source.statements {
    adds_only_inner(name, statement, woven.statements[at], blanks)
  } by {
    statement_calls(name, statement, woven.statements[at], blanks)
  }
}

spec fn adds_inner_at_most(
  name: Text,
  source: Expression,
  woven: Expression,
  blanks: Blanks,
) -> Bool {
  not is_in(:call(name), woven)
    or is_in(:call(name), source)
    or (blanks.inner == name and is_in(:proceed, source))
}

proof fn expression_calls(name: Text, source: Expression, woven: Expression, blanks: Blanks) {
  require is_filled(source, woven, blanks)
  claim adds_inner_at_most(name, source, woven, blanks)

  match source {
    :call(_, arguments) | :proceed(_, arguments) => if woven is :call(_, given) {
      prove every at, argument in arguments {
        adds_inner_at_most(name, argument, given[at], blanks)
      } by {
        expression_calls(name, argument, given[at], blanks)
      }

      prove every at in arguments.size..given.size { given[at] is :variable(_) }
    }
    :group(inner) | :invert(inner) | :negate(inner) => if woven is :group(filled)
        | :invert(filled)
        | :negate(filled) {
      expression_calls(name, inner, filled, blanks)
    }
    :chain(first, operations) => if woven is :chain(start, rest) {
      expression_calls(name, first, start, blanks)
      prove every at, each in operations {
        adds_inner_at_most(name, each.operand, rest[at].operand, blanks)
      } by {
        expression_calls(name, each.operand, rest[at].operand, blanks)
      }
    }
    else => {}
  }
}
