// Finds what each name in a body means, and respells it as the woven program knows it.
part proofs/scope

import ./problem { Problem }
import ./rules/meanings {
  Sight, declared_by, is_respelled, is_respelled_block, is_respelled_branch, is_respelled_function,
  is_respelled_hook, is_respelled_statement, past,
}
import ./rules/uses {
  Use, are_distinct, is_among, is_in, is_in_block, is_in_branch, is_in_statement, keeps_to_its_kind,
  mentions,
}
import ./syntax {
  Block, Branch, Builtin, Expression, Function, Hook, HookKind, Name, Operation, Statement,
}

pub data Callee { woven_name: Text, arity: Int }

// What the core or one plugin defines, by the names in its own source.
pub data Namespace { globals: Map<Text, Text> = Map(), functions: Map<Text, Callee> = Map() }

// No local has a dot in its name, so none can hide one of these globals.
pub spec fn is_dotted(own: Namespace) -> Bool {
  every _, woven in own.globals { woven.has('.') }
}

pub spec fn keeps_names(core: Namespace) -> Bool {
  (every name, woven in core.globals { woven == name })
    and every name, callee in core.functions { callee.woven_name == name }
}

type Local = parameter | variable

data Heading { kind: HookKind, arity: Int }

// It's for one body. A name means a local, or else the file's own definition, or else the core's,
// or else a built-in.
type Scope {
  file: Str,
  own: read Namespace,
  core: read Namespace,
  locals: Map<Text, Local> = Map(),
  hook: Heading? = none,
  variables: Set<Text> = Set(),
  // the locals, in the order they came into sight
  declared: ProofOnly<List<Text>> = proof_only([]),
}
  claim every name: Text { @locals.has(name) == @declared.has(name) }
  claim every name, _ in @locals { @variables.has(name) and not name.has('.') }
  claim is_dotted(@own) and keeps_names(@core)

pub fn resolve_function(edit function: Function, file: Str, own: Namespace, core: Namespace) {
  proved require is_dotted(own) and keeps_names(core)
  claim function.name == old function.name
  claim if succeeds { is_respelled_function(old function, function, own, core) }
  claim if succeeds {
    every name: Text {
      if is_in_block(:call(name), function.body) { is_callable(name, own, core) }
    }
  }

  var scope = Scope { file, own, core }
  scope.declare_parameters(function.parameters)
  scope.block(edit function.body)
}

// Returns the woven name of every variable that the hook declares or uses, local or global.
pub fn resolve_hook(edit hook: Hook, file: Str, own: Namespace, core: Namespace) -> Set<Text> {
  proved require is_dotted(own) and keeps_names(core)
  claim if succeeds { is_respelled_hook(old hook, hook, own, core) }
  claim if succeeds {
    keeps_to_its_kind(hook) and every name: Text {
      if mentions(hook, name) { result.has(name) }
    }
  }

  claim if succeeds {
    every name: Text {
      if is_in_block(:call(name), hook.body) { is_callable(name, own, core) }
    }
  }

  var scope = Scope {
    file,
    own,
    core,
    hook: Heading { kind: hook.kind, arity: hook.parameters.size },
  }

  scope.declare_parameters(hook.parameters)
  if hook.result is some(name) { scope.declare(name, :parameter) }
  scope.block(edit hook.body)
  scope.variables
}

pub spec fn is_callable(woven: Text, own: Namespace, core: Namespace) -> Bool {
  (any _, callee in own.functions { callee.woven_name == woven })
    or (any _, callee in core.functions { callee.woven_name == woven })
    or meanings.is_builtin(woven)
}

fn Scope.declare_parameters(edit self, names: [Name]) {
  proved require @declared.is_empty()
  claim if succeeds { @declared == names.map(name => name.text) }
  claim if succeeds { is_same_body(old self, self) }
  claim if succeeds {
    are_distinct(names) and every name: Text {
      @locals.get(name) == if is_among(name, names) { Local.parameter } else { none }
    }
  }

  for name in names { @declare(name, :parameter) }
}

fn Scope.problem(self, line: Int, message: Str) -> Problem {
  Problem { file: @file, line, message }
}

// A local can't hide another, so a parameter is still in sight at the end of its body.
fn Scope.declare(edit self, name: Name, local: Local) {
  require not name.text.has('.')  // The parser refuses any other.

  if @locals.has(name.text) {
    fail @problem(name.line, "there's already a local `{name.text}`")
  }

  @locals[name.text] = local
  @declared = proof_only(@declared + [name.text])
  @variables.add(name.text)
}

fn Scope.block(edit self, edit block: Block) {
  claim if succeeds { is_respelled_block(old block, block, (old self).sight()) }
  claim if succeeds {
    is_back_at(old self, self) and every use: Use {
      if is_in_block(use, block) { @allows(use) }
    }
  }

  spec outer = @declared
  for at, edit statement in block.statements {
    invariant is_past(block.statements[..at], old self, self)
    invariant every use: Use {
      if any done in block.statements[..at] { is_in_statement(use, done) } { @allows(use) }
    }

    invariant @declared == past((old block).statements[..at], (old self).sight()).locals
    invariant every i in 0..at {
      is_respelled_statement(
        (old block).statements[i],
        block.statements[i],
        past((old block).statements[..i], (old self).sight()),
      )
    }

    @statement(edit statement)
  }

  forget(edit @locals, block.statements)
  @declared = proof_only(outer)
}

fn forget(edit locals: Map<Text, Local>, statements: [Statement]) {
  claim every name: Text {
    locals.get(name) == if declares(statements, name) { none } else { (old locals).get(name) }
  }

  for statement in statements {
    if statement.action is :declare(name, _) { _ = locals.swap_remove(name.text) }
  }
}

fn Scope.statement(edit self, edit statement: Statement) {
  claim if succeeds {
    is_respelled_statement(old statement, statement, (old self).sight())
      and @declared == old @declared + declared_by(old statement)
  }

  claim if succeeds {
    is_past([statement], old self, self) and every use: Use {
      if is_in_statement(use, statement) { @allows(use) }
    }
  }

  match edit statement.action {
    :declare(name, value) => {
      @expression(edit value)

      // allow(slow-guard): it only looks through one name.
      @declare(name, :variable)
    }
    :assign(name, value) => {
      if @locals.get(name.text) is some(:parameter) {
        fail @problem(name.line, "the parameter `{name.text}` can't be changed")
      }

      @variable(edit name)
      @expression(edit value)
    }
    :evaluate(call) => @expression(edit call)
    :give_back(answer) => {
      if @hook is some(hook) and hook.kind is not :around {
        fail @problem(statement.line, "only a function or an around hook can `return`")
      }

      if edit answer is some(value) { @expression(edit value) }
    }
    :repeat(branch) => @branch(edit branch)
    :choose(branches, otherwise) => {
      @branches(edit branches)
      if edit otherwise is some(block) { @block(edit block) }
    }
  }
}

fn Scope.branches(edit self, edit branches: [Branch]) {
  claim if succeeds {
    every at, branch in old branches {
      is_respelled_branch(branch, branches[at], (old self).sight())
    }
  }

  claim if succeeds {
    is_back_at(old self, self) and every use: Use {
      if any branch in branches { is_in_branch(use, branch) } { @allows(use) }
    }
  }

  for edit branch in branches { @branch(edit branch) }
}

fn Scope.branch(edit self, edit branch: Branch) {
  claim if succeeds { is_respelled_branch(old branch, branch, (old self).sight()) }
  claim if succeeds {
    is_back_at(old self, self) and every use: Use {
      if is_in_branch(use, branch) { @allows(use) }
    }
  }

  @expression(edit branch.condition)
  @block(edit branch.body)
}

fn Scope.expression(edit self, edit expression: Expression) {
  claim if succeeds { is_respelled(old expression, expression, (old self).sight()) }
  claim if succeeds {
    is_back_at(old self, self) and every use: Use {
      if is_in(use, expression) { @allows(use) }
    }
  }

  match edit expression {
    :literal(_) => {}
    :variable(name) => @variable(edit name)
    :call(name, arguments) => {
      @callee(edit name, arguments.size)
      @arguments(edit arguments)
    }
    :proceed(line, arguments) => {
      @check_proceed(line, arguments.size)
      @arguments(edit arguments)
    }
    :hooked(line) => if @hook is none { fail @problem(line, "only a hook can use `hooked`") }
    :group(inner) | :invert(inner) | :negate(inner) => @expression(edit inner)
    :chain(first, operations) => {
      @expression(edit first)
      @operands(edit operations)
    }
  }
}

fn Scope.arguments(edit self, edit arguments: [Expression]) {
  claim if succeeds {
    every at, argument in old arguments {
      is_respelled(argument, arguments[at], (old self).sight())
    }
  }

  claim if succeeds {
    is_back_at(old self, self) and every use: Use {
      if any argument in arguments { is_in(use, argument) } { @allows(use) }
    }
  }

  for edit argument in arguments { @expression(edit argument) }
}

fn Scope.operands(edit self, edit operations: [Operation]) {
  claim if succeeds {
    every at, each in old operations {
      operations[at].operator == each.operator
        and is_respelled(each.operand, operations[at].operand, (old self).sight())
    }
  }

  claim if succeeds {
    is_back_at(old self, self) and every use: Use {
      if any each in operations { is_in(use, each.operand) } { @allows(use) }
    }
  }

  for edit operation in operations { @expression(edit operation.operand) }
}

fn Scope.variable(edit self, edit name: Name) {
  if @locals.has(name.text) { return }
  global = @own.globals.get(name.text) else @core.globals.get(name.text)
  name.text = global else fail @problem(name.line, "there's no variable `{name.text}` here")
  @variables.add(name.text)
}

fn Scope.check_proceed(self, line: Int, given: Int) {
  some(Heading { kind: :around, arity }) =
    @hook else fail @problem(line, "only an around hook can `proceed`")
  @check_arity(Name { text: "proceed", line }, arity, given)
}

fn Scope.callee(self, edit name: Name, given: Int) {
  if (@own.functions.get(name.text) else @core.functions.get(name.text)) is some(callee) {
    @check_arity(name, callee.arity, given)
    name.text = callee.woven_name
    return
  }

  builtin = Builtin.from_name(name.text)
    else fail @problem(name.line, "there's no function `{name.text}` here")
  if builtin.arity is some(arity) { @check_arity(name, arity, given) }
}

fn Scope.check_arity(self, name: Name, arity: Int, given: Int) {
  if given == arity { return }
  wanted = arity.with_noun("argument", "arguments")
  fail @problem(name.line, "`{name.text}` takes {wanted}, but is given {given}")
}
