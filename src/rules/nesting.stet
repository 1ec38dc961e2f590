// How a function and its hooks have to look once they're woven into layers.
import ../linker { LinkedHook }
import ../stages { Role, Stage }
import ../syntax { Expression, Function, Hook, Statement }
import ../woven { Credit, Definition }
import ./filling { Blanks, are_variables, is_filled_block, is_filled_statement }
import ./uses { are_distinct, is_among, is_in_block, mentions }

// The hooks inside the one at the depth `cutoff` have no layers.
pub spec fn stages_of(nesting: [Size], cutoff: Size?, hooks: [LinkedHook]) -> [Stage] {
  if cutoff is some(depth) and depth < nesting.size {
    nesting[..depth].flat_map(id => stages_of_hook(id, hooks))
      + stages_of_replacer(nesting[depth], hooks)
  } else {
    nesting.flat_map(id => stages_of_hook(id, hooks))
  }
}

pub spec fn stages_of_replacer(id: Size, hooks: [LinkedHook]) -> [Stage] {
  if id < hooks.size and hooks[id].hook.is_nonreentrant {
    [Stage { hook: id, role: :latch }, Stage { hook: id, role: :body }]
  } else {
    [Stage { hook: id, role: :whole }]
  }
}

// Any other hook has one layer, unless it's a nonreentrant around hook, which has three.
pub spec fn stages_of_hook(id: Size, hooks: [LinkedHook]) -> [Stage] {
  if id < hooks.size and hooks[id].hook.is_nonreentrant and hooks[id].hook.kind is :around {
    [
      Stage { hook: id, role: :gate },
      Stage { hook: id, role: :body },
      Stage { hook: id, role: :proceed },
    ]
  } else {
    [Stage { hook: id, role: :whole }]
  }
}

// There are the hooks' layers, from the outside in, and then, unless it's replaced, the original
// with only its name changed. Each is credited to its author, and the outermost has the function's
// own name.
pub spec fn is_wrapped(
  layers: [Definition],
  original: Function,
  credit: Credit,
  nesting: [Size],
  cutoff: Size?,
  hooks: [LinkedHook],
) -> Bool {
  stages = stages_of(nesting, cutoff, hooks)
  layers.size == stages.size + Int(cutoff is none)
    and layers.size > 0
    and name_of(layers[0]) == original.name.text
    and (every depth, stage in stages {
      stage.hook < hooks.size
        and layers[depth].credit == hooks[stage.hook].credit
        and layers[depth].content is :function(function)
        and plays(
          function,
          stage.role,
          hooks[stage.hook],
          original,
          name_at(depth + 1, layers),
          name_at(depth + 3, layers),
        )
    })
    and (cutoff is not none or is_original(layers[stages.size], original, credit))
}

pub spec fn is_original(layer: Definition, original: Function, credit: Credit) -> Bool {
  layer.credit == credit
    and layer.content is :function(innermost)
    and innermost.name.line == original.name.line
    and innermost.parameters == original.parameters
    and innermost.body == original.body
}

// `next` is the next layer in, and `third` is the one that follows a gate's body and `proceed`.
pub spec fn plays(
  layer: Function,
  role: Role,
  linked: LinkedHook,
  original: Function,
  next: Text?,
  third: Text?,
) -> Bool {
  match role {
    :whole => is_layer(layer, linked.hook, original, next, linked.flag)
    :body => is_layer(layer, linked.hook, original, next, none)
    :gate => layer.parameters == original.parameters
      and next is some(hook_body)
      and third is some(inner)
      and is_gate(layer, linked, hook_body, inner)
    :latch | :proceed => layer.parameters == original.parameters
      and next is some(inner)
      and is_toggle(layer, linked, inner, role is :latch)
  }
}

pub spec fn name_at(depth: Int, layers: [Definition]) -> Text? {
  if 0 <= depth < layers.size { name_of(layers[depth]) } else { none }
}

// Only a function has a name to call it by.
pub spec fn name_of(definition: Definition) -> Text {
  if definition.content is :function(function) { function.name.text } else { "" }
}

pub spec fn calls(definition: Definition, name: Text) -> Bool {
  definition.content is :function(function) and is_in_block(:call(name), function.body)
}

// It takes the function's arguments, under the hook's names for them, or else under names that the
// hook doesn't mention.
pub spec fn is_layer(
  layer: Function,
  hook: Hook,
  original: Function,
  inner: Text?,
  flag: Text?,
) -> Bool {
  if not hook.parameters.is_prefix_of(layer.parameters) { return false }
  passed_on = layer.parameters[hook.parameters.size..]
  blanks = Blanks { target: original.name.text.bytes, inner, passed_on }
  layer.name.line == hook.name.line
    and layer.parameters.size == original.parameters.size
    and are_distinct(layer.parameters)
    and (every name in passed_on { not mentions(hook, name.text) })
    and match hook.kind {
      :around => flag is none and is_filled_block(hook.body, layer.body, blanks)
      :before => inner is some(callee) and runs_before(layer, hook, callee, blanks, flag)
      :after => inner is some(callee) and runs_after(layer, hook, callee, blanks, flag)
    }
}

// The hook's statements, and then `return inner(…)`.
spec fn runs_before(layer: Function, hook: Hook, inner: Text, blanks: Blanks, flag: Text?) -> Bool {
  statements = layer.body.statements
  runs_body_from(0, statements, hook, blanks, flag)
    and statements[statements.size - 1].action is :give_back(some(call))
    and passes_all(call, inner, layer)
}

// `var answer = inner(…)`, the hook's statements, and then `return answer`.
spec fn runs_after(layer: Function, hook: Hook, inner: Text, blanks: Blanks, flag: Text?) -> Bool {
  statements = layer.body.statements
  runs_body_from(1, statements, hook, blanks, flag)
    and relays(0, inner, layer)
    and statements[0].action is :declare(answer, _)
    and if hook.result is some(named) { answer == named } else { not mentions(hook, answer.text) }
}

// The hook's statements go from `start` up to the last one, which is the layer's `return`. If
// there's a flag, `if flag { return … }` with the same value and `flag = true` come ahead of them,
// and `flag = false` behind.
spec fn runs_body_from(
  start: Int,
  statements: [Statement],
  hook: Hook,
  blanks: Blanks,
  flag: Text?,
) -> Bool {
  count = hook.body.statements.size
  busy = flag else return statements.size == start + count + 1
    and has_body_at(start, statements, hook, blanks)
  start >= 0
    and statements.size == start + count + 4
    and statements[start + count + 3].action is :give_back(some(answer))
    and returned_if(busy, statements[start]) == answer
    and sets(busy, true, statements[start + 1])
    and has_body_at(start + 2, statements, hook, blanks)
    and sets(busy, false, statements[start + count + 2])
}

// `if flag { return inner(…) }`, `flag = true`, `var answer = hook_body(…)`, `flag = false`, and
// then `return answer`.
pub spec fn is_gate(layer: Function, linked: LinkedHook, hook_body: Text, inner: Text) -> Bool {
  statements = layer.body.statements
  linked.flag is some(flag)
    and layer.name.line == linked.hook.name.line
    and statements.size == 5
    and returned_if(flag, statements[0]) is some(call)
    and passes_all(call, inner, layer)
    and sets(flag, true, statements[1])
    and relays(2, hook_body, layer)
    and sets(flag, false, statements[3])
}

// `flag = is_busy`, `var answer = inner(…)`, `flag = not is_busy`, and then `return answer`.
pub spec fn is_toggle(layer: Function, linked: LinkedHook, inner: Text, is_busy: Bool) -> Bool {
  statements = layer.body.statements
  linked.flag is some(flag)
    and layer.name.line == linked.hook.name.line
    and statements.size == 4
    and sets(flag, is_busy, statements[0])
    and relays(1, inner, layer)
    and sets(flag, not is_busy, statements[2])
}

// The statement at `at` is `var answer = callee(…)`, and the last one is `return answer`.
pub spec fn relays(at: Int, callee: Text, layer: Function) -> Bool {
  statements = layer.body.statements
  0 <= at < statements.size
    and statements[at].action is :declare(answer, call)
    and passes_all(call, callee, layer)
    and not is_among(answer.text, layer.parameters)
    and statements[statements.size - 1].action is :give_back(some(:variable(returned)))
    and returned == answer
}

pub spec fn passes_all(call: Expression, callee: Text, layer: Function) -> Bool {
  call is :call(name, arguments)
    and name.text == callee
    and are_variables(arguments, layer.parameters)
}

// The value, if the statement is just `if flag { return value }`.
pub spec fn returned_if(flag: Text, statement: Statement) -> Expression? {
  if statement.action is :choose(branches, none)
      and branches.size == 1
      and branches[0].condition is :variable(tested)
      and tested.text == flag
      and branches[0].body.statements.size == 1
      and branches[0].body.statements[0].action is :give_back(value) {
    value
  } else {
    none
  }
}

pub spec fn sets(flag: Text, is_busy: Bool, statement: Statement) -> Bool {
  statement.action is :assign(name, :literal(:truth(value)))
    and name.text == flag
    and value == is_busy
}

spec fn has_body_at(start: Int, statements: [Statement], hook: Hook, blanks: Blanks) -> Bool {
  0 <= start <= statements.size - hook.body.statements.size
    and every at, statement in hook.body.statements {
      is_filled_statement(statement, statements[start + at], blanks)
    }
}
