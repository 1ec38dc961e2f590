// What the operators and the built-in functions work out.
import ./printer { spell_value }
import ./syntax { Builtin, Operator, Value }

pub data Fault { message: Text }

// A text as it is, and any other value as it's written in source.
pub fn show(value: Value) -> Text {
  if value is :text(text) { text } else { spell_value(value) }
}

pub fn truth_of(value: Value) -> Bool {
  :truth(truth) = value else fail Fault { message: "{spell_value(value)} isn't true or false" }
  truth
}

pub fn negate(value: Value) -> Value {
  if value is :number(n) and Int(0).checked_sub(n) is some(negated) { return :number(negated) }
  fail Fault { message: "can't negate {spell_value(value)}" }
}

pub fn operate(left: Value, operator: Operator, right: Value) -> Value {
  result_of(left, operator, right) else fail Fault {
    message: "can't work out {spell_value(left)} {operator.symbol} {spell_value(right)}",
  }
}

fn result_of(left: Value, operator: Operator, right: Value) -> Value? {
  match (left, operator, right) {
    (_, :equal, _) => :truth(left == right)
    (_, :unequal, _) => :truth(left != right)
    (:truth(a), :either, :truth(b)) => :truth(a or b)
    (:truth(a), :both, :truth(b)) => :truth(a and b)
    (:text(a), :plus, :text(b)) => :text(a + b)
    (:number(a), :less, :number(b)) => :truth(a < b)
    (:number(a), :at_most, :number(b)) => :truth(a <= b)
    (:number(a), :greater, :number(b)) => :truth(a > b)
    (:number(a), :at_least, :number(b)) => :truth(a >= b)
    (:number(a), :plus, :number(b)) => :number(try a.checked_add(b))
    (:number(a), :minus, :number(b)) => :number(try a.checked_sub(b))
    (:number(a), :times, :number(b)) => :number(try a.checked_mul(b))
    (:number(a), :divide, :number(b)) => :number(try a.checked_div(b))
    (:number(a), :remainder, :number(b)) if b != 0 => :number(Int(i128(a) % i128(b)))
    else => none
  }
}

pub fn call_builtin(builtin: Builtin, arguments: [Value]) -> Value {
  // The run may hang or be interrupted next, so no line is left in the buffer.
  claim after Console.print(_) returned _ { Stdout.flush called }
  claim Console.print.calls.size == Int(builtin is :print)

  match (builtin, arguments) {
    (:print, _) => {
      Console.print(arguments.map(value => show(value)).join(" "))

      // If the line is lost, the program goes on, and the runtime says so in the exit code.
      _ = Stdout.flush()
      :nil
    }
    (:text, [value]) => :text(show(value))
    (:length, [:text(text)]) => :number(text.char_count())
    (:slice, [:text(text), :number(from), :number(to)]) if 0 <= from <= to <= text.char_count() => {
      var part = ""
      for c in text.char_list()[from..to] { part.push_char(c) }
      :text(part)
    }
    else => {
      spelled = arguments.map(value => spell_value(value)).join(", ")
      fail Fault { message: "can't work out {builtin.name}({spelled})" }
    }
  }
}
