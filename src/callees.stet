// Lists what a body calls, whatever the conditions. A `proceed` isn't a call, but its arguments may
// have some.
import ./rules/uses { is_in, is_in_block, is_in_branch, is_in_statement }
import ./syntax { Block, Branch, Expression, Statement }

pub fn of(body: Block) -> Set<Text> {
  claim every name: Text { result.has(name) == is_in_block(:call(name), body) }

  var names = Set<Text>()
  add_block(edit names, body)
  names
}

fn add_block(edit names: Set<Text>, block: Block) {
  claim every name: Text {
    names.has(name) == ((old names).has(name) or is_in_block(:call(name), block))
  }

  for statement in block.statements { add_statement(edit names, statement) }
}

fn add_statement(edit names: Set<Text>, statement: Statement) {
  claim every name: Text {
    names.has(name) == ((old names).has(name) or is_in_statement(:call(name), statement))
  }

  match statement.action {
    :declare(_, value) | :assign(_, value) | :evaluate(value) => add(edit names, value)
    :give_back(answer) => if answer is some(value) { add(edit names, value) }
    :repeat(branch) => add_branch(edit names, branch)
    :choose(branches, otherwise) => {
      for branch in branches { add_branch(edit names, branch) }
      if otherwise is some(block) { add_block(edit names, block) }
    }
  }
}

fn add_branch(edit names: Set<Text>, branch: Branch) {
  claim every name: Text {
    names.has(name) == ((old names).has(name) or is_in_branch(:call(name), branch))
  }

  add(edit names, branch.condition)
  add_block(edit names, branch.body)
}

fn add(edit names: Set<Text>, expression: Expression) {
  claim every name: Text {
    names.has(name) == ((old names).has(name) or is_in(:call(name), expression))
  }

  if expression is :call(callee, _) { names.add(callee.text) }
  match expression {
    :literal(_) | :variable(_) | :hooked(_) => {}
    :call(_, arguments) | :proceed(_, arguments) => for argument in arguments {
      add(edit names, argument)
    }
    :group(inner) | :invert(inner) | :negate(inner) => add(edit names, inner)
    :chain(first, operations) => {
      add(edit names, first)
      for operation in operations { add(edit names, operation.operand) }
    }
  }
}
