// The tree of a source file. Its shape is the source's own: parentheses are kept, and a run of
// operators or of `else if`s is a list, so a long one doesn't make the tree deep.

pub type Value = nil | truth(Bool) | number(Int) | text(Text)

pub data Name { text: Text, line: Int }

pub table Operator | symbol: Str | precedence: Int {
  either           | "or"        | 1
  both             | "and"       | 2
  equal            | "=="        | 3
  unequal          | "!="        | 3
  less             | "<"         | 3
  at_most          | "<="        | 3
  greater          | ">"         | 3
  at_least         | ">="        | 3
  plus             | "+"         | 4
  minus            | "-"         | 4
  times            | "*"         | 5
  divide           | "/"         | 5
  remainder        | "%"         | 5
}

pub type Expression =
  | literal(Value)
  | variable(Name)
  | call(Name, List<Expression>)
  | group(Expression)
  | invert(Expression)
  | negate(Expression)
  | chain(Expression, List<Operation>)    // The operations are applied from left to right.
  | proceed(line: Int, List<Expression>)  // Only hooks have these two, and weaving replaces them.
  | hooked(line: Int)

pub data Operation { operator: Operator, operand: Expression }

pub fn variables(names: [Name]) -> List<Expression> { names.map(name => Expression.variable(name)) }

pub data Statement { line: Int, action: Action }

pub type Action =
  | declare(Name, Expression)
  | assign(Name, Expression)
  | evaluate(Expression)
  | give_back(Expression?)
  | choose(List<Branch>, otherwise: Block?)
  | repeat(Branch)

pub data Branch { condition: Expression, body: Block }

// `last_line` is the line of the closing brace.
pub data Block { statements: List<Statement>, last_line: Int }

pub fn Block.add_return(edit self, answer: Expression) {
  @statements.push(Statement { line: @last_line, action: :give_back(answer) })
}

pub data Function { name: Name, parameters: List<Name>, body: Block }

// A global starts as a literal, so no hook can run before every global has a value.
pub data Global { name: Name, initial: Value }

pub type HookKind = before | after | around

// The parameters stand for the function's first ones. Only an after hook can name its result.
pub data Hook {
  is_nonreentrant: Bool,
  kind: HookKind,
  name: Name,
  patterns: List<Text>,
  exceptions: List<Text>,
  parameters: List<Name>,
  result: Name?,
  body: Block,
}

pub type Relation = before | after | outside | inside

// An ordering request. Each side is a plugin's name, or PLUGIN.HOOK.
pub data Order { line: Int, left: Text, relation: Relation, right: Text }

// `print` takes any number of arguments.
pub table Builtin | arity: Int? {
  print           | none
  text            | 1
  length          | 1
  slice           | 3
}

// A file that names no plugin is a part of the core.
pub data Source {
  file: Text,
  plugin: Name?,
  globals: List<Global> = [],
  functions: List<Function> = [],
  hooks: List<Hook> = [],
  orders: List<Order> = [],
}

pub const core_name = "core"

pub fn Source.owner(self) -> Text { @plugin?.text else core_name }
