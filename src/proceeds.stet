// Says whether a body has a `proceed`, wherever that stands and whatever the conditions.
import ./rules/uses { is_in, is_in_block, is_in_branch, is_in_statement }
import ./syntax { Block, Branch, Expression, Statement }

pub fn in_block(block: Block) -> Bool {
  claim result == is_in_block(:proceed, block)

  block.statements.any(statement => in_statement(statement))
}

fn in_statement(statement: Statement) -> Bool {
  claim result == is_in_statement(:proceed, statement)

  match statement.action {
    :declare(_, value) | :assign(_, value) | :evaluate(value) => in_expression(value)
    :give_back(answer) => answer is some(value) and in_expression(value)
    :repeat(branch) => in_branch(branch)
    :choose(branches, otherwise) =>
      branches.any(branch => in_branch(branch)) or (otherwise is some(block) and in_block(block))
  }
}

fn in_branch(branch: Branch) -> Bool {
  claim result == is_in_branch(:proceed, branch)

  in_expression(branch.condition) or in_block(branch.body)
}

fn in_expression(expression: Expression) -> Bool {
  claim result == is_in(:proceed, expression)

  match expression {
    :proceed(_, _) => true
    :literal(_) | :variable(_) | :hooked(_) => false
    :call(_, arguments) => arguments.any(argument => in_expression(argument))
    :group(inner) | :invert(inner) | :negate(inner) => in_expression(inner)
    :chain(first, operations) =>
      in_expression(first) or operations.any(operation => in_expression(operation.operand))
  }
}
