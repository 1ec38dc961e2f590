// Finds what a body calls, wherever the call stands and whatever the conditions.
import ./rules/uses { Use, is_in, is_in_block, is_in_branch, is_in_statement }
import ./syntax { Block, Branch, Expression, Statement }

// A `proceed` names no function, though its arguments may.
pub data Callees { names: Set<Text> = Set(), has_proceed: Bool = false }

pub fn of(body: Block) -> Callees {
  claim every name: Text { result.names.has(name) == is_in_block(:call(name), body) }
  claim result.has_proceed == is_in_block(:proceed, body)

  var found = Callees {}
  found.add_block(body)
  found
}

// `is_there` says whether the code that was added has the use.
spec fn adds(use: Use, is_there: Bool, before: Callees, after: Callees) -> Bool {
  match use {
    :call(name) => after.names.has(name) == (before.names.has(name) or is_there)
    :proceed => after.has_proceed == (before.has_proceed or is_there)
    else => true
  }
}

fn Callees.add_block(edit self, block: Block) {
  claim every use: Use { adds(use, is_in_block(use, block), old self, self) }

  for statement in block.statements { @add_statement(statement) }
}

fn Callees.add_statement(edit self, statement: Statement) {
  claim every use: Use { adds(use, is_in_statement(use, statement), old self, self) }

  match statement.action {
    :declare(_, value) | :assign(_, value) | :evaluate(value) => @add(value)
    :give_back(answer) => if answer is some(value) { @add(value) }
    :repeat(branch) => @add_branch(branch)
    :choose(branches, otherwise) => {
      for branch in branches { @add_branch(branch) }
      if otherwise is some(block) { @add_block(block) }
    }
  }
}

fn Callees.add_branch(edit self, branch: Branch) {
  claim every use: Use { adds(use, is_in_branch(use, branch), old self, self) }

  @add(branch.condition)
  @add_block(branch.body)
}

fn Callees.add(edit self, expression: Expression) {
  claim every use: Use { adds(use, is_in(use, expression), old self, self) }

  if expression is :call(callee, _) { @names.add(callee.text) }
  if expression is :proceed(_, _) { @has_proceed = true }
  match expression {
    :literal(_) | :variable(_) | :hooked(_) => {}
    :call(_, arguments) | :proceed(_, arguments) => for argument in arguments { @add(argument) }
    :group(inner) | :invert(inner) | :negate(inner) => @add(inner)
    :chain(first, operations) => {
      @add(first)
      for operation in operations { @add(operation.operand) }
    }
  }
}
