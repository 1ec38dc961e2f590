// Reads one file into a tree, and stops at its first mistake.
import ./lexer { Kind, Token }
import ./problem { Problem }
import ./syntax {
  Action, Block, Branch, Expression, Function, Global, Hook, HookKind, Name, Operation, Operator,
  Order, Relation, Source, Statement, Value,
}

// Later passes recurse over the tree, so this keeps them all within the stack.
const max_nesting = 500

// `depth` is the number of expressions that are under way.
type Parser { file: Str, tokens: List<Token>, at: Size = 0, depth: Int = 0 }

pub fn parse(file: Str, text: Str) -> Source {
  var parser = Parser { file, tokens: lexer.tokenize(file, text) }
  parser.source() catch TooDeep(_) { fail parser.too_deep() }
}

fn Parser.peek(self) -> read Kind { @tokens[@at].kind }
fn Parser.line(self) -> Int { @tokens[@at].line }
fn Parser.is_at(self, symbol: Str) -> Bool { @peek() is :symbol(next) and next == symbol }

fn Parser.eat(edit self, symbol: Str) -> Bool {
  is_next = @is_at(symbol)
  if is_next { @at += 1 }
  is_next
}

// These words aren't reserved, since they only have a meaning outside of bodies.
fn Parser.eat_word(edit self, word: Str) -> Bool {
  is_next = @peek() is :name(next) and next == word
  if is_next { @at += 1 }
  is_next
}

fn Parser.demand(edit self, symbol: Str) {
  if not @eat(symbol) { fail @expected("`{symbol}`") }
}

fn Parser.skip_line_ends(edit self) {
  while @peek() is :line_end { @at += 1 }
}

fn Parser.problem(self, message: Str) -> Problem { Problem { file: @file, line: @line(), message } }

fn Parser.too_deep(self) -> Problem { @problem("this is nested more than {max_nesting} deep") }

fn Parser.expected(self, wanted: Str) -> Problem {
  found = match @peek() {
    :name(word) | :symbol(word) => "`{word}`"
    :number(number) => "{number}"
    :text(text) => lexer.quote(text)
    :line_end => "the end of the line"
    :file_end => "the end of the file"
  }

  @problem("expected {wanted}, but found {found}")
}

fn Parser.source(edit self) -> Source {
  var source = Source { file: @file, plugin: none }
  @skip_line_ends()
  if @eat_word("plugin") {
    source.plugin = @simple_name()
    @end_line()
  }

  while @peek() is not :file_end {
    @definition(edit source)
    @end_line()
  }

  source
}

fn Parser.definition(edit self, edit source: Source) {
  if @eat("var") {
    source.globals.push(@global())
  } else if @eat("fn") {
    source.functions.push(Function { name: @name(), parameters: @parameters(), body: @block() })
  } else if @eat_word("nonreentrant") {
    @hook(edit source, is_nonreentrant: true)
  } else if @next_hook_kind() is not none {
    @hook(edit source, is_nonreentrant: false)
  } else if @eat_word("order") {
    source.orders.push(Order {
      line: @line(),
      left: @name().text,
      relation: @relation(),
      right: @name().text,
    })
  } else {
    fail @expected("`fn`, `var`, `order` or a hook")
  }
}

fn Parser.relation(edit self) -> Relation {
  for relation in Relation.all {
    if @eat_word(relation.name) { return relation }
  }

  fail @expected("`before`, `after`, `outside` or `inside`")
}

fn Parser.next_hook_kind(self) -> HookKind? {
  if @peek() is :name(word) { HookKind.from_name(word) } else { none }
}

fn Parser.hook(edit self, edit source: Source, is_nonreentrant: Bool) {
  kind = @next_hook_kind() else fail @expected("`before`, `after` or `around`")
  if source.plugin is none {
    fail @problem("a file with hooks has to begin with `plugin NAME`")
  }

  @at += 1
  name = @simple_name()
  if not @eat_word("on") { fail @expected("`on`") }
  patterns = @patterns()
  exceptions = if @eat_word("except") { @patterns() } else { [] }
  parameters = if @is_at("(") { @parameters() } else { [] }
  result: Name? = if kind is :after and @eat("->") { @simple_name() } else { none }
  source.hooks.push(Hook {
    is_nonreentrant,
    kind,
    name,
    patterns,
    exceptions,
    parameters,
    result,
    body: @block(),
  })
}

fn Parser.patterns(edit self) -> List<Text> {
  var patterns: List<Text> = [@pattern()]
  while @eat(",") { patterns.push(@pattern()) }
  patterns
}

fn Parser.pattern(edit self) -> Text {
  :text(pattern) = copy @peek() else fail @expected("a pattern in quotes")
  if not pattern.bytes.all(byte => byte == '*' or lexer.name_bytes.has(byte)) {
    fail @problem("a pattern can only have letters, digits, `_`, `.` and `*`")
  }

  @at += 1
  pattern
}

fn Parser.end_line(edit self) {
  if @peek() is not :line_end | :file_end { fail @expected("the end of the line") }
  @skip_line_ends()
}

fn Parser.name(edit self) -> Name {
  :name(text) = @peek() else fail @expected("a name")
  name = Name { text, line: @line() }
  @at += 1
  name
}

// A local's name has no dot, so it can't hide a global that the weaver has given a dotted name.
fn Parser.simple_name(edit self) -> Name {
  if @peek() is :name(text) and text.has('.') { fail @expected("a name without a dot") }
  @name()
}

fn Parser.global(edit self) -> Global {
  name = @name()
  @demand("=")
  is_negative = @eat("-")
  if is_negative and @peek() is not :number(_) { fail @expected("a number") }
  value = @literal() else fail @expected("a number, a text, `true`, `false` or `nil`")
  Global { name, initial: if is_negative and value is :number(n) { :number(-n) } else { value } }
}

fn Parser.parameters(edit self) -> List<Name> {
  var names = List<Name>()
  @demand("(")
  while not @eat(")") {
    names.push(@simple_name())
    @end_item()
  }

  names
}

fn Parser.end_item(edit self) {
  if not @eat(",") and not @is_at(")") { fail @expected("`,` or `)`") }
}

fn Parser.block(edit self) -> Block {
  max_depth max_nesting

  first_line = @line()
  var statements = List<Statement>()
  @demand("\{")
  @skip_line_ends()
  while not @is_at("}") {
    if @peek() is :file_end { fail @expected("`}` for the `\{` on line {first_line}") }
    statements.push(Statement { line: @line(), action: @action() })
    if not @is_at("}") { @end_line() }
  }

  last_line = @line()
  @demand("}")
  Block { statements, last_line }
}

fn Parser.action(edit self) -> Action {
  if @eat("var") {
    name = @simple_name()
    @demand("=")
    return :declare(name, @expression())
  }

  if @eat("return") {
    return :give_back(if @peek() is :line_end or @is_at("}") { none } else { @expression() })
  }

  if @eat("while") { return :repeat(@branch()) }
  if @eat("if") { return @rest_of_if() }
  start = @expression()
  if start is :variable(target) and @eat("=") { return :assign(target, @expression()) }

  // This catches a sum that's continued on the next line, which would otherwise be dropped.
  if start is not :call(_, _) | :proceed(_, _) { fail @problem("this value isn't used") }
  :evaluate(start)
}

fn Parser.branch(edit self) -> Branch { Branch { condition: @expression(), body: @block() } }

fn Parser.rest_of_if(edit self) -> Action {
  var branches: List<Branch> = [@branch()]
  while @eat("else") {
    if not @eat("if") { return :choose(branches, @block()) }
    branches.push(@branch())
  }

  :choose(branches, none)
}

// Reads as far as the first operator whose precedence is `floor` or lower.
fn Parser.expression(edit self, floor: Int = 0) -> Expression {
  max_depth max_nesting

  @depth += 1
  first = @operand()
  var operations = List<Operation>()
  while @next_operator() is some(operator) and operator.precedence > floor {
    @at += 1
    operations.push(Operation { operator, operand: @expression(operator.precedence) })
  }

  @depth -= 1
  if operations.is_empty() { first } else { :chain(first, operations) }
}

fn Parser.next_operator(self) -> Operator? {
  for operator in Operator.all {
    if @is_at(operator.symbol) { return operator }
  }

  none
}

fn Parser.operand(edit self) -> Expression {
  if @literal() is some(value) { return :literal(value) }
  line = @line()
  if @eat("proceed") {
    // Weaving may add arguments to a call that has none, and the result has to read back.
    if @depth == max_nesting { fail @too_deep() }
    return :proceed(line, @arguments())
  }

  if @eat("hooked") { return :hooked(line) }
  if @eat("not") { return :invert(@expression(Operator.both.precedence)) }
  if @eat("-") { return :negate(@expression(Operator.times.precedence)) }
  if @eat("(") {
    inner = @expression()
    @demand(")")
    return :group(inner)
  }

  if @peek() is not :name(_) { fail @expected("a value") }
  name = @name()
  if @is_at("(") { :call(name, @arguments()) } else { :variable(name) }
}

fn Parser.arguments(edit self) -> List<Expression> {
  var arguments = List<Expression>()
  @demand("(")
  while not @eat(")") {
    arguments.push(@expression())
    @end_item()
  }

  arguments
}

fn Parser.literal(edit self) -> Value? {
  value: Value = match @peek() {
    :number(number) => :number(number)
    :text(text) => :text(text)
    :symbol("true") => :truth(true)
    :symbol("false") => :truth(false)
    :symbol("nil") => :nil
    else => return none
  }

  @at += 1
  value
}
