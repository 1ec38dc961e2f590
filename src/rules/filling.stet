// How a hook's body has to look once it's woven: just as it was written, except that `hooked` is
// the function's name, and each `proceed` is a call of the next layer in.
import ../syntax { Action, Block, Branch, Expression, Name, Statement }

// `passed_on` are the layer's parameters that the hook doesn't name. With no `inner`, a `proceed`
// can't be filled in.
pub spec data Blanks { target: [u8], inner: Text?, passed_on: [Name] }

pub spec fn is_filled(source: Expression, woven: Expression, blanks: Blanks) -> Bool {
  match source {
    :hooked(_) => woven is :literal(:text(text)) and text.bytes == blanks.target
    :proceed(line, arguments) => woven is :call(name, given)
      and blanks.inner == name.text
      and name.line == line
      and given.size >= arguments.size
      and (every at, argument in arguments { is_filled(argument, given[at], blanks) })
      and are_variables(given[arguments.size..], blanks.passed_on)
    :literal(_) | :variable(_) => woven == source
    :call(name, arguments) => woven is :call(callee, given)
      and callee == name
      and given.size == arguments.size
      and every at, argument in arguments { is_filled(argument, given[at], blanks) }
    :group(inner) => woven is :group(filled) and is_filled(inner, filled, blanks)
    :invert(inner) => woven is :invert(filled) and is_filled(inner, filled, blanks)
    :negate(inner) => woven is :negate(filled) and is_filled(inner, filled, blanks)
    :chain(first, operations) => woven is :chain(start, rest)
      and is_filled(first, start, blanks)
      and rest.size == operations.size
      and every at, each in operations {
        rest[at].operator == each.operator and is_filled(each.operand, rest[at].operand, blanks)
      }
  }
}

pub spec fn are_variables(expressions: [Expression], names: [Name]) -> Bool {
  expressions.size == names.size
    and every at, name in names { expressions[at] is :variable(used) and used == name }
}

pub spec fn is_filled_block(source: Block, woven: Block, blanks: Blanks) -> Bool {
  woven.last_line == source.last_line
    and woven.statements.size == source.statements.size
    and every at, statement in source.statements {
      is_filled_statement(statement, woven.statements[at], blanks)
    }
}

pub spec fn is_filled_statement(source: Statement, woven: Statement, blanks: Blanks) -> Bool {
  woven.line == source.line and match source.action {
    :declare(name, value) =>
      woven.action is :declare(same, filled) and same == name and is_filled(value, filled, blanks)
    :assign(name, value) =>
      woven.action is :assign(same, filled) and same == name and is_filled(value, filled, blanks)
    :evaluate(call) => woven.action is :evaluate(filled) and is_filled(call, filled, blanks)
    :give_back(none) => woven.action is :give_back(none)
    :give_back(some(value)) =>
      woven.action is :give_back(some(filled)) and is_filled(value, filled, blanks)
    :repeat(branch) => woven.action is :repeat(filled) and is_filled_branch(branch, filled, blanks)
    :choose(branches, otherwise) => woven.action is :choose(filled, last)
      and filled.size == branches.size
      and (every at, branch in branches { is_filled_branch(branch, filled[at], blanks) })
      and match otherwise {
        some(block) => last is some(filled_block) and is_filled_block(block, filled_block, blanks)
        none => last is none
      }
  }
}

pub spec fn is_filled_branch(source: Branch, woven: Branch, blanks: Blanks) -> Bool {
  is_filled(source.condition, woven.condition, blanks)
    and is_filled_block(source.body, woven.body, blanks)
}
