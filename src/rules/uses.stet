// What a body has in it, however deeply that's nested.
import ../syntax { Block, Branch, Expression, Hook, Name, Statement }

// Declaring a variable or assigning to it is a use of the variable too.
pub type Use =
  | variable(Text)
  | assignment(Text)
  | call(Text)
  | proceed
  | proceed_with(arguments: Int)
  | give_back

pub spec fn is_in(use: Use, expression: Expression) -> Bool {
  match expression {
    :literal(_) | :hooked(_) => false
    :variable(name) => use == :variable(name.text)
    :call(name, arguments) => use == :call(name.text) or any each in arguments { is_in(use, each) }
    :proceed(_, arguments) => use is :proceed
      or (use is :proceed_with(count) and count == arguments.size)
      or any each in arguments { is_in(use, each) }
    :group(inner) | :invert(inner) | :negate(inner) => is_in(use, inner)
    :chain(first, operations) => is_in(use, first)
      or any each in operations { is_in(use, each.operand) }
  }
}

pub spec fn is_in_block(use: Use, block: Block) -> Bool {
  any statement in block.statements { is_in_statement(use, statement) }
}

pub spec fn is_in_statement(use: Use, statement: Statement) -> Bool {
  match statement.action {
    :declare(name, value) => use == :variable(name.text) or is_in(use, value)
    :assign(name, value) =>
      use == :variable(name.text) or use == :assignment(name.text) or is_in(use, value)
    :evaluate(call) => is_in(use, call)
    :give_back(answer) => use is :give_back or (answer is some(value) and is_in(use, value))
    :repeat(branch) => is_in_branch(use, branch)
    :choose(branches, otherwise) => (any branch in branches { is_in_branch(use, branch) })
      or (otherwise is some(block) and is_in_block(use, block))
  }
}

pub spec fn is_in_branch(use: Use, branch: Branch) -> Bool {
  is_in(use, branch.condition) or is_in_block(use, branch.body)
}

pub spec fn is_among(text: Text, names: [Name]) -> Bool {
  any name in names { name.text == text }
}

pub spec fn are_distinct(names: [Name]) -> Bool {
  every j in 0..names.size {
    every i in 0..j { names[i].text != names[j].text }
  }
}

spec fn is_in_heading(name: Text, hook: Hook) -> Bool {
  is_among(name, hook.parameters) or (hook.result is some(answer) and answer.text == name)
}

// A variable by this name, in the hook's layer, would capture one of the hook's or be captured.
pub spec fn mentions(hook: Hook, name: Text) -> Bool {
  is_in_heading(name, hook) or is_in_block(:variable(name), hook.body)
}

// A before or after hook's layer calls inward for it.
pub spec fn never_proceeds(hook: Hook) -> Bool {
  hook.kind is :around and not is_in_block(:proceed, hook.body)
}

// No hook changes the arguments or the result that it's given, and only an around hook can leave
// early or call inward for itself. It does that with an argument for each parameter that it names,
// so those that are passed on keep their places.
pub spec fn keeps_to_its_kind(hook: Hook) -> Bool {
  are_distinct(hook.parameters)
    and (if hook.result is some(answer) { not is_among(answer.text, hook.parameters) })
    and (every name: Text {
      if is_in_heading(name, hook) { not is_in_block(:assignment(name), hook.body) }
    })
    and (every count: Int {
      if is_in_block(:proceed_with(count), hook.body) { count == hook.parameters.size }
    })
    and (hook.kind is :around
      or not (is_in_block(:proceed, hook.body) or is_in_block(:give_back, hook.body)))
}
