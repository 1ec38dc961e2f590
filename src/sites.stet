// Fills in `hooked` and `proceed` in a copy of a hook's body.
import ./rules/filling { Blanks, is_filled, is_filled_block, is_filled_branch, is_filled_statement }
import ./syntax { Block, Branch, Expression, Name, Operation, Statement, variables }

// What `hooked` and `proceed` come to in one layer.
pub data Site { target: Str, inner: Text?, passed_on: [Name] }

pub fn Site.call_inner(self, line: Int, arguments: [Expression]) -> Expression {
  text = @inner else panic("only a hook that never calls inward has no layer inside it")
  :call(Name { text, line }, arguments + variables(@passed_on))
}

spec fn Site.blanks(self) -> Blanks {
  Blanks { target: @target.bytes, inner: @inner, passed_on: @passed_on }
}

pub fn Site.fill_block(self, edit block: Block) {
  claim is_filled_block(old block, block, @blanks())

  for edit statement in block.statements { @fill_statement(edit statement) }
}

fn Site.fill_statement(self, edit statement: Statement) {
  claim is_filled_statement(old statement, statement, @blanks())

  match edit statement.action {
    :declare(_, value) | :assign(_, value) | :evaluate(value) => @fill(edit value)
    :give_back(answer) => if edit answer is some(value) { @fill(edit value) }
    :repeat(branch) => @fill_branch(edit branch)
    :choose(branches, otherwise) => {
      @fill_branches(edit branches)
      if edit otherwise is some(last) { @fill_block(edit last) }
    }
  }
}

fn Site.fill_branches(self, edit branches: [Branch]) {
  claim every at, branch in old branches { is_filled_branch(branch, branches[at], @blanks()) }

  for edit branch in branches { @fill_branch(edit branch) }
}

fn Site.fill_branch(self, edit branch: Branch) {
  claim is_filled_branch(old branch, branch, @blanks())

  @fill(edit branch.condition)
  @fill_block(edit branch.body)
}

fn Site.fill(self, edit expression: Expression) {
  claim is_filled(old expression, expression, @blanks())

  match edit expression {
    :literal(_) | :variable(_) | :hooked(_) => {}
    :call(_, arguments) | :proceed(_, arguments) => @fill_all(edit arguments)
    :group(inner) | :invert(inner) | :negate(inner) => @fill(edit inner)
    :chain(first, operations) => {
      @fill(edit first)
      @fill_operands(edit operations)
    }
  }

  if expression is :hooked(_) { expression = :literal(:text(@target)) }
  if expression is :proceed(line, arguments) { expression = @call_inner(line, arguments) }
}

fn Site.fill_all(self, edit expressions: [Expression]) {
  claim every at, each in old expressions { is_filled(each, expressions[at], @blanks()) }

  for edit expression in expressions { @fill(edit expression) }
}

fn Site.fill_operands(self, edit operations: [Operation]) {
  claim every at, each in old operations {
    operations[at].operator == each.operator
      and is_filled(each.operand, operations[at].operand, @blanks())
  }

  for edit operation in operations { @fill(edit operation.operand) }
}
