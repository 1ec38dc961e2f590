// Writes the code that keeps a nonreentrant hook's flag, which is true just while its body runs.
import ./linker { LinkedHook }
import ./names { Names }
import ./rules/nesting { is_gate, is_toggle }
import ./rules/program { declares_flags }
import ./syntax { Block, Branch, Expression, Function, Global, Name, Statement, variables }
import ./woven { Definition }

// No hook is busy when the program starts.
pub fn declare_flags(hooks: [LinkedHook]) -> List<Definition> {
  claim declares_flags(result, hooks)
    and every definition in result { definition.content is :global(_) }

  var definitions = List<Definition>()
  for linked in hooks {
    flag = linked.flag else continue
    global = Global { name: Name { ..linked.hook.name, text: flag }, initial: :truth(false) }
    definitions.push(Definition { credit: linked.credit, content: :global(global) })
  }

  definitions
}

// Runs the hook's body with its flag set, or goes straight to `inner` if it's busy already.
pub fn gate(
  linked: LinkedHook,
  original: Function,
  name: Str,
  hook_body: Text,
  inner: Text,
) -> Function {
  claim result.name.text == name and result.parameters == original.parameters
  claim is_gate(result, linked, hook_body, inner)

  flag = linked.flag else panic("a nonreentrant hook has a flag")
  line = linked.hook.name.line
  (answer, statement) = relay(original, hook_body, line)
  var body = Block { statements: [statement], last_line: linked.hook.body.last_line }
  guard(edit body, line, flag, :call(Name { text: inner, line }, variables(original.parameters)))
  body.add_return(:variable(answer))
  Function { name: Name { text: name, line }, parameters: original.parameters, body }
}

// Gives the flag a value for the call inward, and the other value afterward. A latch sets it for
// the hook's body. A `proceed` clears it, once its arguments are worked out.
pub fn toggle(
  linked: LinkedHook,
  original: Function,
  name: Str,
  inner: Text,
  is_busy: Bool,
) -> Function {
  claim result.name.text == name and result.parameters == original.parameters
  claim is_toggle(result, linked, inner, is_busy)

  flag = linked.flag else panic("a nonreentrant hook has a flag")
  line = linked.hook.name.line
  last_line = linked.hook.body.last_line
  (answer, statement) = relay(original, inner, line)
  var body = Block {
    statements: [set_flag(flag, is_busy, line), statement, set_flag(flag, not is_busy, last_line)],
    last_line,
  }

  body.add_return(:variable(answer))
  Function { name: Name { text: name, line }, parameters: original.parameters, body }
}

// Returns a new local, and `var result = callee(…)`, which declares it and passes on every
// argument.
fn relay(original: Function, callee: Text, line: Int) -> (Name, Statement) {
  var locals = Names(Set.of(original.parameters.map(parameter => parameter.text)))
  answer = Name { text: locals.fresh("result"), line }
  call = Expression.call(Name { text: callee, line }, variables(original.parameters))
  (answer, Statement { line, action: :declare(answer, call) })
}

// Sets the flag for as long as the body runs, and returns `instead` if it's set already. The body
// isn't put inside the `if`, since it may be nested as deeply as is allowed.
pub fn guard(edit body: Block, line: Int, flag: Text, instead: Expression) {
  leave = Block { statements: [Statement { line, action: :give_back(instead) }], last_line: line }
  if_busy = Branch { condition: :variable(Name { text: flag, line }), body: leave }
  body.statements.insert(0, Statement { line, action: :choose([if_busy], none) })
  body.statements.insert(1, set_flag(flag, true, line))
  body.statements.push(set_flag(flag, false, body.last_line))
}

fn set_flag(flag: Text, is_busy: Bool, line: Int) -> Statement {
  Statement { line, action: :assign(Name { text: flag, line }, :literal(:truth(is_busy))) }
}
