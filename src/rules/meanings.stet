// How a body has to look once its names are respelled: just as it was written, with each name
// standing for what it stood for in its own file, and hidden by no local.
import ../scope { Namespace }
import ../syntax { Block, Branch, Expression, Function, Hook, Name, Statement }

// What's in sight at one point of a body.
pub spec data Sight { locals: [Text], own: Namespace, core: Namespace }

pub spec fn is_same_variable(source: Name, woven: Name, sight: Sight) -> Bool {
  if sight.locals.has(source.text) { return woven == source }
  woven.line == source.line
    and not sight.locals.has(woven.text)
    and match sight.own.globals.get(source.text) {
      some(own) => woven.text == own
      none => sight.core.globals.has(source.text) and woven == source
    }
}

// The core's functions and the built-ins keep their names.
pub spec fn is_same_function(source: Name, woven: Name, sight: Sight) -> Bool {
  woven.line == source.line and match sight.own.functions.get(source.text) {
    some(own) => woven.text == own.woven_name
    none => woven == source and (sight.core.functions.has(source.text) or is_builtin(source.text))
  }
}

pub spec fn is_builtin(name: Text) -> Bool { name is "print" | "text" | "length" | "slice" }

pub spec fn is_respelled(source: Expression, woven: Expression, sight: Sight) -> Bool {
  match source {
    :literal(_) | :hooked(_) => woven == source
    :variable(name) => woven is :variable(respelled) and is_same_variable(name, respelled, sight)
    :call(name, arguments) => woven is :call(callee, given)
      and is_same_function(name, callee, sight)
      and given.size == arguments.size
      and every at, argument in arguments { is_respelled(argument, given[at], sight) }
    :proceed(line, arguments) => woven is :proceed(same_line, given)
      and same_line == line
      and given.size == arguments.size
      and every at, argument in arguments { is_respelled(argument, given[at], sight) }
    :group(inner) => woven is :group(respelled) and is_respelled(inner, respelled, sight)
    :invert(inner) => woven is :invert(respelled) and is_respelled(inner, respelled, sight)
    :negate(inner) => woven is :negate(respelled) and is_respelled(inner, respelled, sight)
    :chain(first, operations) => woven is :chain(start, rest)
      and is_respelled(first, start, sight)
      and rest.size == operations.size
      and every at, each in operations {
        rest[at].operator == each.operator and is_respelled(each.operand, rest[at].operand, sight)
      }
  }
}

// A local is in sight from the statement after its declaration to the end of its block.
pub spec fn past(statements: [Statement], sight: Sight) -> Sight {
  Sight { ..sight, locals: sight.locals + statements.flat_map(statement => declared_by(statement)) }
}

pub spec fn declared_by(statement: Statement) -> [Text] {
  if statement.action is :declare(name, _) { [name.text] } else { [] }
}

pub spec fn is_respelled_block(source: Block, woven: Block, sight: Sight) -> Bool {
  woven.last_line == source.last_line
    and woven.statements.size == source.statements.size
    and every at, statement in source.statements {
      is_respelled_statement(statement, woven.statements[at], past(source.statements[..at], sight))
    }
}

pub spec fn is_respelled_statement(source: Statement, woven: Statement, sight: Sight) -> Bool {
  woven.line == source.line and match source.action {
    :declare(name, value) => woven.action is :declare(same, respelled)
      and same == name
      and not sight.locals.has(name.text)
      and is_respelled(value, respelled, sight)
    :assign(name, value) => woven.action is :assign(target, respelled)
      and is_same_variable(name, target, sight)
      and is_respelled(value, respelled, sight)
    :evaluate(call) => woven.action is :evaluate(respelled) and is_respelled(call, respelled, sight)
    :give_back(none) => woven.action is :give_back(none)
    :give_back(some(value)) =>
      woven.action is :give_back(some(respelled)) and is_respelled(value, respelled, sight)
    :repeat(branch) =>
      woven.action is :repeat(respelled) and is_respelled_branch(branch, respelled, sight)
    :choose(branches, otherwise) => woven.action is :choose(respelled, last)
      and respelled.size == branches.size
      and (every at, branch in branches { is_respelled_branch(branch, respelled[at], sight) })
      and match otherwise {
        some(block) => last is some(ending) and is_respelled_block(block, ending, sight)
        none => last is none
      }
  }
}

pub spec fn is_respelled_branch(source: Branch, woven: Branch, sight: Sight) -> Bool {
  is_respelled(source.condition, woven.condition, sight)
    and is_respelled_block(source.body, woven.body, sight)
}

pub spec fn is_respelled_function(
  source: Function,
  woven: Function,
  own: Namespace,
  core: Namespace,
) -> Bool {
  locals = source.parameters.map(name => name.text)
  woven.parameters == source.parameters
    and is_respelled_block(source.body, woven.body, Sight { locals, own, core })
}

pub spec fn is_respelled_hook(source: Hook, woven: Hook, own: Namespace, core: Namespace) -> Bool {
  locals = source.parameters.map(name => name.text)
    + if source.result is some(name) { [name.text] } else { [] }
  woven == Hook { ..source, body: woven.body }
    and is_respelled_block(source.body, woven.body, Sight { locals, own, core })
}
