// Prints a woven program as source. Each line ends in a comment that says who wrote it, and where.
import ./lexer
import ./syntax { Block, Expression, Function, Statement, Value }
import ./woven { Content, Credit, Definition }

const credit_column = 62

type Printer { credit: Credit, depth: Int = 0, output: Text = "" }

pub fn print(program: [Definition]) -> Text {
  var output = ""
  for at, definition in program {
    if at > 0 and not belong_together(program[at - 1].content, definition.content) {
      output.add("\n")
    }

    var printer = Printer { credit: definition.credit }
    match definition.content {
      :global(global) =>
        printer.line(global.name.line, "var {global.name.text} = {spell_value(global.initial)}")
      :function(function) => printer.function(function)
      :comment(line, text, false) => printer.line(line, "# {text}")
      :comment(line, text, true) => printer.line(line, "# {text} (never runs)")
    }

    output.add(printer.output)
  }

  output
}

fn belong_together(first: Content, second: Content) -> Bool {
  (first, second) is (:global(_), :global(_)) | (:comment(_, _, _), _)
}

// All code is printed through this, so no line goes without a credit.
fn Printer.line(edit self, source_line: Int, code: Str) {
  padded = "{"  ".repeat(@depth)}{code}".pad_end(credit_column - 2)
  @output.add("{padded}  # {@credit.owner} {@credit.file}:{source_line}\n")
}

fn Printer.function(edit self, function: Function) {
  parameters = function.parameters.map(name => name.text).join(", ")
  @open(function.name.line, "fn {function.name.text}({parameters})", function.body)
  @line(function.body.last_line, "}")
}

// Prints all of a block but its closing brace, which may share a line with an `else`.
fn Printer.open(edit self, source_line: Int, heading: Str, block: Block) {
  @line(source_line, "{heading} \{")
  @depth += 1
  for statement in block.statements { @statement(statement) }
  @depth -= 1
}

fn Printer.statement(edit self, statement: Statement) {
  line = statement.line
  match statement.action {
    :declare(name, value) => @line(line, "var {name.text} = {spell(value)}")
    :assign(name, value) => @line(line, "{name.text} = {spell(value)}")
    :evaluate(call) => @line(line, spell(call))
    :give_back(some(value)) => @line(line, "return {spell(value)}")
    :give_back(none) => @line(line, "return")
    :repeat(branch) => {
      @open(line, "while {spell(branch.condition)}", branch.body)
      @line(branch.body.last_line, "}")
    }
    :choose(branches, otherwise) => {
      var next_line = line
      for at, branch in branches {
        keyword = if at == 0 { "if" } else { "} else if" }
        @open(next_line, "{keyword} {spell(branch.condition)}", branch.body)
        next_line = branch.body.last_line
      }

      if otherwise is some(block) {
        @open(next_line, "} else", block)
        next_line = block.last_line
      }

      @line(next_line, "}")
    }
  }
}

fn spell(expression: Expression) -> Text {
  match expression {
    :literal(value) => spell_value(value)
    :variable(name) => name.text
    :call(name, arguments) => "{name.text}({arguments.map(argument => spell(argument)).join(", ")})"
    :group(inner) => "({spell(inner)})"
    :invert(inner) => "not {spell(inner)}"
    :negate(inner) => "-{spell(inner)}"
    :chain(first, operations) => {
      var text = spell(first)
      for each in operations { text.add(" {each.operator.symbol} {spell(each.operand)}") }
      text
    }
    :proceed(_, _) | :hooked(_) => panic("weaving leaves only plain code")
  }
}

pub fn spell_value(value: Value) -> Text {
  match value {
    :nil => "nil"
    :truth(truth) => "{truth}"
    :number(number) => "{number}"
    :text(text) => lexer.quote(text)
  }
}
