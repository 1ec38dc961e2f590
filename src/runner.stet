// Runs a woven program, so that an author can try it. It knows nothing of hooks or plugins.
import ./problem { Problem }
import ./syntax { Block, Builtin, Expression, Function, Statement, Value }
import ./values { Fault }
import ./woven { Definition }

// How many blocks, and how many expressions, may be under way at once.
const max_levels = 4096

pub type NoMain {}

data Routine { file: Str, function: read Function }
type Routines = Map<Text, Routine>

// A line means nothing without its file, so the two only ever change together.
data Place { file: Str, line: Int }

// `place` is that of the statement that's running. While a call starts, that's still the caller's.
type Machine { routines: read Routines, globals: Map<Text, Value>, place: Place }

type Locals = Map<Text, Value>

// Calls `main()`. The program's names have to have been checked by the linker.
pub fn run(program: [Definition]) {
  claim never uses Console except [values.call_builtin]
  claim never uses Stdout except [values.call_builtin]

  var routines = Map<Text, Routine>(), globals = Map<Text, Value>()
  for definition in program {
    match definition.content {
      :comment(_, _, _) => {}
      :global(global) => globals[global.name.text] = global.initial
      :function(function) => routines[function.name.text] = Routine {
        file: definition.credit.file,
        function,
      }
    }
  }

  main = routines.get("main") else fail NoMain {}
  if not main.function.parameters.is_empty() { fail NoMain {} }
  place = Place { file: main.file, line: main.function.name.line }
  var machine = Machine { routines, globals, place }
  _ = machine.call("main", []) catch e {
    message = match e {
      Fault(fault) => fault.message
      TooDeep(_) => "calls are nested too deeply"
    }

    fail Problem { file: machine.place.file, line: machine.place.line, message }
  }
}

fn Machine.call(edit self, name: Str, arguments: [Value]) -> Value {
  routine = @routines.get(name) else {
    builtin = Builtin.from_name(name) else panic("the linker found every function")
    return values.call_builtin(builtin, arguments)
  }

  var locals = Map<Text, Value>()
  for at, parameter in routine.function.parameters { locals[parameter.text] = arguments[at] }
  caller = @place
  answer = @block(routine.function.body, routine.file, edit locals)
  @place = caller
  answer else :nil
}

// Gives what a `return` returned, or none if the block ran to its end.
fn Machine.block(edit self, block: Block, file: Str, edit locals: Locals) -> Value? {
  from file

  max_depth max_levels

  for statement in block.statements {
    if @statement(statement, file, edit locals) is some(answer) { return answer }
  }

  for statement in block.statements {
    if statement.action is :declare(name, _) { _ = locals.swap_remove(name.text) }
  }

  none
}

fn Machine.statement(edit self, statement: Statement, file: Str, edit locals: Locals) -> Value? {
  from file

  @place = Place { file, line: statement.line }
  match statement.action {
    :declare(name, initial) => locals[name.text] = @evaluate(initial, locals)
    :assign(name, expression) => {
      value = @evaluate(expression, locals)
      if locals.has(name.text) { locals[name.text] = value } else { @globals[name.text] = value }
    }
    :evaluate(call) => _ = @evaluate(call, locals)
    :give_back(some(answer)) => return @evaluate(answer, locals)
    :give_back(none) => return Value.nil
    :repeat(branch) => while values.truth_of(@evaluate(branch.condition, locals)) {
      if @block(branch.body, file, edit locals) is some(answer) { return answer }
      @place = Place { file, line: statement.line }
    }
    :choose(branches, otherwise) => {
      for branch in branches {
        is_chosen = values.truth_of(@evaluate(branch.condition, locals))
        if is_chosen { return @block(branch.body, file, edit locals) }
        @place = Place { file, line: branch.body.last_line }
      }

      if otherwise is some(block) { return @block(block, file, edit locals) }
    }
  }

  none
}

fn Machine.evaluate(edit self, expression: Expression, locals: Locals) -> Value {
  max_depth max_levels

  match expression {
    :literal(value) => value
    :variable(name) =>
      locals.get(name.text) else @globals.get(name.text) else panic("the linker found every name")
    :call(name, arguments) => {
      var given = List<Value>()
      for argument in arguments { given.push(@evaluate(argument, locals)) }
      @call(name.text, given)
    }
    :group(inner) => @evaluate(inner, locals)
    :invert(inner) => :truth(not values.truth_of(@evaluate(inner, locals)))
    :negate(inner) => values.negate(@evaluate(inner, locals))
    :chain(first, operations) => {
      var value = @evaluate(first, locals)
      for each in operations {
        if (value, each.operator) is (:truth(true), :either) | (:truth(false), :both) { continue }
        value = values.operate(value, each.operator, @evaluate(each.operand, locals))
      }

      value
    }
    :proceed(_, _) | :hooked(_) => panic("weaving leaves only plain code")
  }
}
