// How a function and its hooks have to look once they're woven into layers.
import ../linker { LinkedHook }
import ../syntax { Function, Hook, Statement }
import ../woven { Credit, Definition }
import ./filling { Blanks, are_variables, is_filled_block, is_filled_statement }
import ./uses { are_distinct, is_among, is_in_block, mentions }

// There's a layer for each hook, from the outside in, and then the original with only its name
// changed. Each is credited to its author, and the outermost has the function's own name.
pub spec fn is_wrapped(
  layers: [Definition],
  original: Function,
  credit: Credit,
  nesting: [Size],
  hooks: [LinkedHook],
) -> Bool {
  layers.size == nesting.size + 1
    and name_of(layers[0]) == original.name.text
    and (every depth, id in nesting {
      id < hooks.size
        and layers[depth].credit == hooks[id].credit
        and layers[depth].content is :function(function)
        and is_layer(function, hooks[id].hook, original, name_of(layers[depth + 1]))
    })
    and layers[nesting.size].credit == credit
    and layers[nesting.size].content is :function(innermost)
    and innermost.name.line == original.name.line
    and innermost.parameters == original.parameters
    and innermost.body == original.body
}

// Only a function has a name to call it by.
pub spec fn name_of(definition: Definition) -> Text {
  if definition.content is :function(function) { function.name.text } else { "" }
}

pub spec fn calls(definition: Definition, name: Text) -> Bool {
  definition.content is :function(function) and is_in_block(:call(name), function.body)
}

// It takes the function's arguments, under the hook's names for them, or else under names that the
// hook doesn't mention.
pub spec fn is_layer(layer: Function, hook: Hook, original: Function, inner: Text) -> Bool {
  if not hook.parameters.is_prefix_of(layer.parameters) { return false }
  passed_on = layer.parameters[hook.parameters.size..]
  blanks = Blanks { target: original.name.text.bytes, inner: inner.bytes, passed_on }
  layer.name.line == hook.name.line
    and layer.parameters.size == original.parameters.size
    and are_distinct(layer.parameters)
    and (every name in passed_on { not mentions(hook, name.text) })
    and match hook.kind {
      :around => is_filled_block(hook.body, layer.body, blanks)
      :before => runs_before(layer, hook, blanks)
      :after => runs_after(layer, hook, blanks)
    }
}

// The hook's statements, and then `return inner(…)`.
spec fn runs_before(layer: Function, hook: Hook, blanks: Blanks) -> Bool {
  statements = layer.body.statements
  count = hook.body.statements.size
  statements.size == count + 1
    and has_body_at(0, statements, hook, blanks)
    and statements[count].action is :give_back(some(:call(callee, arguments)))
    and callee.text.bytes == blanks.inner
    and are_variables(arguments, layer.parameters)
}

// `var answer = inner(…)`, the hook's statements, and then `return answer`.
spec fn runs_after(layer: Function, hook: Hook, blanks: Blanks) -> Bool {
  statements = layer.body.statements
  count = hook.body.statements.size
  statements.size == count + 2
    and statements[0].action is :declare(answer, :call(callee, arguments))
    and callee.text.bytes == blanks.inner
    and are_variables(arguments, layer.parameters)
    and not is_among(answer.text, layer.parameters)
    and (if hook.result is some(named) { answer == named } else { not mentions(hook, answer.text) })
    and has_body_at(1, statements, hook, blanks)
    and statements[count + 1].action is :give_back(some(:variable(returned)))
    and returned == answer
}

spec fn has_body_at(start: Int, statements: [Statement], hook: Hook, blanks: Blanks) -> Bool {
  0 <= start <= statements.size - hook.body.statements.size
    and every at, statement in hook.body.statements {
      is_filled_statement(statement, statements[start + at], blanks)
    }
}
