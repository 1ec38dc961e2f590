// Finds what each name in a body means, and respells it as the woven program knows it.
import ./problem { Problem }
import ./syntax { Block, Branch, Builtin, Expression, Function, Hook, HookKind, Name, Statement }

pub data Callee { woven_name: Text, arity: Int }

// What the core or one plugin defines, by the names in its own source.
pub data Namespace { globals: Map<Text, Text> = Map(), functions: Map<Text, Callee> = Map() }

type Local = parameter | variable

data Heading { kind: HookKind, arity: Int }

// A name means a local, or else the file's own definition, or else the core's, or else a built-in.
pub type Scope {
  file: Str,
  own: read Namespace,
  core: read Namespace,
  locals: Map<Text, Local> = Map(),
  hook: Heading? = none,
  variables: Set<Text> = Set(),
}

// A Scope is for one body.
pub fn Scope.new(file: Str, own: Namespace, core: Namespace) -> Scope { Scope { file, own, core } }

pub fn Scope.resolve_function(edit self, edit function: Function) {
  for name in function.parameters { @declare(name, :parameter) }
  @block(edit function.body)
}

// Returns the woven name of every variable that the hook declares or uses, local or global.
pub fn Scope.resolve_hook(edit self, edit hook: Hook) -> Set<Text> {
  @hook = Heading { kind: hook.kind, arity: hook.parameters.size }
  for name in hook.parameters { @declare(name, :parameter) }
  if hook.result is some(name) { @declare(name, :parameter) }
  @block(edit hook.body)
  @variables
}

fn Scope.problem(self, line: Int, message: Str) -> Problem {
  Problem { file: @file, line, message }
}

// A local can't hide another, so a parameter is still in sight at the end of its body.
fn Scope.declare(edit self, name: Name, local: Local) {
  if @locals.has(name.text) {
    fail @problem(name.line, "there's already a local `{name.text}`")
  }

  @locals[name.text] = local
  @variables.add(name.text)
}

fn Scope.block(edit self, edit block: Block) {
  for edit statement in block.statements { @statement(edit statement) }
  for statement in block.statements {
    if statement.action is :declare(name, _) { _ = @locals.swap_remove(name.text) }
  }
}

fn Scope.statement(edit self, edit statement: Statement) {
  match edit statement.action {
    :declare(name, value) => {
      @expression(edit value)
      @declare(name, :variable)
    }
    :assign(name, value) => {
      if @locals.get(name.text) is some(:parameter) {
        fail @problem(name.line, "the parameter `{name.text}` can't be changed")
      }

      @variable(edit name)
      @expression(edit value)
    }
    :evaluate(call) => @expression(edit call)
    :give_back(answer) => {
      if @hook is some(hook) and hook.kind is not :around {
        fail @problem(statement.line, "only a function or an around hook can `return`")
      }

      if edit answer is some(value) { @expression(edit value) }
    }
    :repeat(branch) => @branch(edit branch)
    :choose(branches, otherwise) => {
      for edit branch in branches { @branch(edit branch) }
      if edit otherwise is some(block) { @block(edit block) }
    }
  }
}

fn Scope.branch(edit self, edit branch: Branch) {
  @expression(edit branch.condition)
  @block(edit branch.body)
}

fn Scope.expression(edit self, edit expression: Expression) {
  match edit expression {
    :literal(_) => {}
    :variable(name) => @variable(edit name)
    :call(name, arguments) => {
      @callee(edit name, arguments.size)
      for edit argument in arguments { @expression(edit argument) }
    }
    :proceed(line, arguments) => {
      @check_proceed(line, arguments.size)
      for edit argument in arguments { @expression(edit argument) }
    }
    :hooked(line) => if @hook is none { fail @problem(line, "only a hook can use `hooked`") }
    :group(inner) | :invert(inner) | :negate(inner) => @expression(edit inner)
    :chain(first, operations) => {
      @expression(edit first)
      for edit operation in operations { @expression(edit operation.operand) }
    }
  }
}

fn Scope.variable(edit self, edit name: Name) {
  if @locals.has(name.text) { return }
  global = @own.globals.get(name.text) else @core.globals.get(name.text)
  name.text = global else fail @problem(name.line, "there's no variable `{name.text}` here")
  @variables.add(name.text)
}

fn Scope.check_proceed(self, line: Int, given: Int) {
  some(Heading { kind: :around, arity }) =
    @hook else fail @problem(line, "only an around hook can `proceed`")
  @check_arity(Name { text: "proceed", line }, arity, given)
}

fn Scope.callee(self, edit name: Name, given: Int) {
  if (@own.functions.get(name.text) else @core.functions.get(name.text)) is some(callee) {
    @check_arity(name, callee.arity, given)
    name.text = callee.woven_name
    return
  }

  builtin = Builtin.from_name(name.text)
    else fail @problem(name.line, "there's no function `{name.text}` here")
  if builtin.arity is some(arity) { @check_arity(name, arity, given) }
}

fn Scope.check_arity(self, name: Name, arity: Int, given: Int) {
  if given == arity { return }
  wanted = arity.with_noun("argument", "arguments")
  fail @problem(name.line, "`{name.text}` takes {wanted}, but is given {given}")
}
