// Turns a function and its hooks into a chain of plain functions, each of which calls the next by
// name. The outermost has the function's own name, so its callers needn't change. A hook's code is
// the only way in to what's nested inside it, and its locals are in a function of their own.
//
// The chain ends with the original, or else with a hook that shuts off all that's inside it.
part proofs/layers

import ./busy
import ./linker { LinkedHook }
import ./names { Names }
import ./rules/filling { Blanks, is_filled, is_filled_block, is_filled_branch, is_filled_statement }
import ./rules/nesting { is_layer, is_wrapped, name_of, plays }
import ./rules/replacing { may_cut_off }
import ./rules/uses { are_distinct, is_in, is_in_block, is_in_branch, is_in_statement }
import ./sites { Site }
import ./stages { Role, Stage, name_layers, plan }
import ./syntax { Block, Branch, Expression, Function, Hook, Name, Statement, variables }
import ./woven { Credit, Definition }

// Each layer but the outermost has a name of its own, which nothing else had. It has a `_`, which
// no built-in does.
pub spec fn has_fresh_names(layers: [Definition], before: Names, after: Names) -> Bool {
  (every name in before.taken { after.taken.has(name) }) and every j in 1..layers.size {
    name = name_of(layers[j])
    name.has('_')
      and after.taken.has(name)
      and not before.taken.has(name)
      and every i in 1..j { name_of(layers[i]) != name }
  }
}

// `nesting` has positions among the hooks, from the outside in. `cutoff` is the depth of the one
// that shuts off the rest, if any does.
pub fn wrap(
  original: Function,
  credit: Credit,
  nesting: [Size],
  cutoff: Size?,
  hooks: [LinkedHook],
  edit names: Names,
) -> List<Definition> {
  proved require may_cut_off(cutoff, nesting, hooks)
  claim is_wrapped(result, original, credit, nesting, cutoff, hooks)
  claim has_fresh_names(result, old names, names)

  stages = plan(nesting, cutoff, hooks)
  chain = name_layers(original.name.text, stages, cutoff is none, hooks, edit names)
  var definitions = List<Definition>()
  for depth, stage in stages {
    invariant definitions.size == depth
      and every at, done in definitions { is_stage(done, stages[at], hooks, original, chain[at..]) }

    definitions.push(stage_layer(stage, hooks, original, chain[depth..]))
  }

  if cutoff is none {
    innermost = Function { ..original, name: Name { ..original.name, text: chain[stages.size] } }
    definitions.push(Definition { credit, content: :function(innermost) })
  }

  definitions
}

// `chain` has the layer's name, and then those of the layers inside it.
fn stage_layer(stage: Stage, hooks: [LinkedHook], original: Function, chain: [Text]) -> Definition {
  claim is_stage(result, stage, hooks, original, chain)

  linked = hooks[stage.hook]
  function = match stage.role {
    :whole => layer(linked, original, chain[0], chain.get(1), linked.flag)
    :gate => {
      // While the hook is busy, a call skips its other two layers.
      [name, body, _proceed, beyond, ..] = chain else panic("a gate has three layers inside it")
      busy.gate(linked, original, name, body, beyond)
    }
    :body => layer(linked, original, chain[0], chain.get(1), none)
    :latch => busy.toggle(linked, original, chain[0], chain[1], true)
    :proceed => busy.toggle(linked, original, chain[0], chain[1], false)
  }

  Definition { credit: linked.credit, content: :function(function) }
}

// `flag` is the one that this layer has to keep, if any.
fn layer(linked: LinkedHook, original: Function, name: Str, inner: Text?, flag: Text?) -> Function {
  require flag is none or linked.hook.kind is not :around
  claim result.name.text == name and is_layer(result, linked.hook, original, inner, flag)

  hook = linked.hook
  line = hook.name.line

  // The parameters that the hook doesn't name are passed on, under names that it doesn't use.
  var locals = Names(linked.variables), passed_on = List<Name>()
  for at, parameter in original.parameters[hook.parameters.size..] {
    invariant passed_on.size == at and are_distinct(passed_on)
    invariant every taken in linked.variables { locals.taken.has(taken) }
    invariant every each in passed_on {
      locals.taken.has(each.text) and not linked.variables.has(each.text)
    }

    passed_on.push(Name { text: locals.fresh(parameter.text), line })
  }

  site = Site { target: original.name.text, inner, passed_on }
  var body = hook.body
  site.fill_block(edit body)
  match hook.kind {
    :around => {}
    :before => {
      onward = site.call_inner(line, variables(hook.parameters))
      if flag is some(global) { busy.guard(edit body, line, global, onward) }
      body.add_return(onward)
    }
    :after => {
      onward = site.call_inner(line, variables(hook.parameters))

      // A call leaves each flag as it found it, so this one can be tested on the way out.
      answer = hook.result else Name { text: locals.fresh("result"), line }
      if flag is some(global) { busy.guard(edit body, line, global, :variable(answer)) }
      body.statements.insert(0, Statement { line, action: :declare(answer, onward) })
      body.add_return(:variable(answer))
    }
  }

  Function { name: Name { text: name, line }, parameters: hook.parameters + passed_on, body }
}
