// Turns a function and its hooks into a chain of plain functions, each of which calls the next by
// name. The outermost has the function's own name, so its callers needn't change. A hook's code is
// the only way in to what's nested inside it, and its locals are in a function of their own.
part proofs/layers

import ./linker { LinkedHook }
import ./names { Names }
import ./rules/filling { Blanks, is_filled, is_filled_block, is_filled_branch, is_filled_statement }
import ./rules/nesting { is_layer, is_wrapped, name_of }
import ./rules/uses { are_distinct, is_in, is_in_block, is_in_branch, is_in_statement }
import ./syntax { Block, Branch, Expression, Function, Hook, Name, Operation, Statement }
import ./woven { Credit, Definition }

// Each layer but the outermost has a name of its own, which nothing else had. It has a `_`, which
// no built-in does.
pub spec fn has_fresh_names(layers: [Definition], before: Names, after: Names) -> Bool {
  (every name in before.taken { after.taken.has(name) }) and every j in 1..layers.size {
    name = name_of(layers[j])
    name.has('_')
      and after.taken.has(name)
      and not before.taken.has(name)
      and every i in 1..j { name_of(layers[i]) != name }
  }
}

// `nesting` has positions among the hooks, from the outside in.
pub fn wrap(
  original: Function,
  credit: Credit,
  nesting: [Size],
  hooks: [LinkedHook],
  edit names: Names,
) -> List<Definition> {
  claim is_wrapped(result, original, credit, nesting, hooks)
  claim has_fresh_names(result, old names, names)

  target = original.name.text
  var definitions = List<Definition>(), name = target
  for depth, id in nesting {
    invariant every taken in (old names).taken { names.taken.has(taken) }
    invariant if depth > 0 {
      names.taken.has(name) and not (old names).taken.has(name) and name.has('_')
    }

    linked = hooks[id]
    inner = names.fresh(match nesting.get(depth + 1) {
      some(next) => "{target}__{hooks[next].credit.owner}__{hooks[next].hook.name.text}"
      none => "{target}__original"
    })

    function = layer(linked, original, name, inner)
    definitions.push(Definition { credit: linked.credit, content: :function(function) })
    name = inner
  }

  innermost = Function { ..original, name: Name { ..original.name, text: name } }
  definitions.push(Definition { credit, content: :function(innermost) })
  definitions
}

// The comment that tells a reader at a glance what runs.
pub fn outline(
  target: Name,
  credit: Credit,
  nesting: [Size],
  hooks: [LinkedHook],
) -> List<Definition> {
  claim every line in result { line.content is :comment(_, _) }
  claim result.size == if nesting.is_empty() { 0 } else { nesting.size + 2 }
  claim every depth, id in nesting {
    result[depth + 1].credit == hooks[id].credit
      and result[depth + 1].content is :comment(line, _)
      and line == hooks[id].hook.name.line
  }

  if nesting.is_empty() { return [] }
  var lines: List<Definition> = [comment(credit, target, "{target.text}, from the outside in:")]
  for depth, id in nesting {
    linked = hooks[id]
    text = "  {depth + 1}. {linked.hook.kind.name} {linked.label()}"
    lines.push(comment(linked.credit, linked.hook.name, text))
  }

  lines.push(comment(credit, target, "  {nesting.size + 1}. the original"))
  lines
}

fn comment(credit: Credit, subject: Name, text: Str) -> Definition {
  Definition { credit, content: :comment(subject.line, text) }
}

// What `hooked` and `proceed` come to in one layer.
data Site { target: Str, inner: Str, passed_on: [Name] }

fn layer(linked: LinkedHook, original: Function, name: Str, inner: Text) -> Function {
  claim result.name.text == name and is_layer(result, linked.hook, original, inner)

  hook = linked.hook
  line = hook.name.line

  // The parameters that the hook doesn't name are passed on, under names that it doesn't use.
  var locals = Names(linked.variables), passed_on = List<Name>()
  for at, parameter in original.parameters[hook.parameters.size..] {
    invariant passed_on.size == at and are_distinct(passed_on)
    invariant every taken in linked.variables { locals.taken.has(taken) }
    invariant every each in passed_on {
      locals.taken.has(each.text) and not linked.variables.has(each.text)
    }

    passed_on.push(Name { text: locals.fresh(parameter.text), line })
  }

  site = Site { target: original.name.text, inner, passed_on }
  var body = hook.body
  site.fill_block(edit body)
  onward = site.call_inner(line, variables(hook.parameters))
  match hook.kind {
    :around => {}
    :before => add_return(edit body, onward)
    :after => {
      answer = hook.result else Name { text: locals.fresh("result"), line }
      body.statements.insert(0, Statement { line, action: :declare(answer, onward) })
      add_return(edit body, :variable(answer))
    }
  }

  Function { name: Name { text: name, line }, parameters: hook.parameters + passed_on, body }
}

fn add_return(edit body: Block, answer: Expression) {
  body.statements.push(Statement { line: body.last_line, action: :give_back(answer) })
}

fn variables(names: [Name]) -> List<Expression> { names.map(name => Expression.variable(name)) }

fn Site.call_inner(self, line: Int, arguments: [Expression]) -> Expression {
  :call(Name { text: @inner, line }, arguments + variables(@passed_on))
}

spec fn Site.blanks(self) -> Blanks {
  Blanks { target: @target.bytes, inner: @inner.bytes, passed_on: @passed_on }
}

fn Site.fill_block(self, edit block: Block) {
  claim is_filled_block(old block, block, @blanks())

  for edit statement in block.statements { @fill_statement(edit statement) }
}

fn Site.fill_statement(self, edit statement: Statement) {
  claim is_filled_statement(old statement, statement, @blanks())

  match edit statement.action {
    :declare(_, value) | :assign(_, value) | :evaluate(value) => @fill(edit value)
    :give_back(answer) => if edit answer is some(value) { @fill(edit value) }
    :repeat(branch) => @fill_branch(edit branch)
    :choose(branches, otherwise) => {
      @fill_branches(edit branches)
      if edit otherwise is some(last) { @fill_block(edit last) }
    }
  }
}

fn Site.fill_branches(self, edit branches: [Branch]) {
  claim every at, branch in old branches { is_filled_branch(branch, branches[at], @blanks()) }

  for edit branch in branches { @fill_branch(edit branch) }
}

fn Site.fill_branch(self, edit branch: Branch) {
  claim is_filled_branch(old branch, branch, @blanks())

  @fill(edit branch.condition)
  @fill_block(edit branch.body)
}

fn Site.fill(self, edit expression: Expression) {
  claim is_filled(old expression, expression, @blanks())

  match edit expression {
    :literal(_) | :variable(_) | :hooked(_) => {}
    :call(_, arguments) | :proceed(_, arguments) => @fill_all(edit arguments)
    :group(inner) | :invert(inner) | :negate(inner) => @fill(edit inner)
    :chain(first, operations) => {
      @fill(edit first)
      @fill_operands(edit operations)
    }
  }

  if expression is :hooked(_) { expression = :literal(:text(@target)) }
  if expression is :proceed(line, arguments) { expression = @call_inner(line, arguments) }
}

fn Site.fill_all(self, edit expressions: [Expression]) {
  claim every at, each in old expressions { is_filled(each, expressions[at], @blanks()) }

  for edit expression in expressions { @fill(edit expression) }
}

fn Site.fill_operands(self, edit operations: [Operation]) {
  claim every at, each in old operations {
    operations[at].operator == each.operator
      and is_filled(each.operand, operations[at].operand, @blanks())
  }

  for edit operation in operations { @fill(edit operation.operand) }
}
