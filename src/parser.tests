fn error_in(text: Str) -> Text {
  _ = parse("f", text) catch e { return "{e.line}: {e.message}" }
  "no error"
}

test "globals and functions keep their lines" {
  source = parse("f", "var n = -3\n\nfn a.b(x,\n  y) \{\n  return\n}")
  expect source.globals == [Global { name: Name { text: "n", line: 1 }, initial: :number(-3) }]
  expect source.functions == [
    Function {
      name: Name { text: "a.b", line: 3 },
      parameters: [Name { text: "x", line: 3 }, Name { text: "y", line: 4 }],
      body: Block { statements: [Statement { line: 5, action: :give_back(none) }], last_line: 6 },
    },
  ]
}

test error_in {
  "print(1)"                => "1: expected `fn`, `var`, `order` or a hook, but found `print`"
  "var x = f()"             => "1: expected a number, a text, `true`, `false` or `nil`, but found `f`"
  "order a over b"          => "1: expected `before`, `after`, `outside` or `inside`, but found `over`"
  "var x = -nil"            => "1: expected a number, but found `nil`"
  "var x = 1 var y = 2"     => "1: expected the end of the line, but found `var`"
  "fn if() \{}"             => "1: expected a name, but found `if`"
  "fn f(a b) \{}"           => "1: expected `,` or `)`, but found `b`"
  "plugin a.b"              => "1: expected a name without a dot, but found `a.b`"
  "fn f(a.b) \{}"           => "1: expected a name without a dot, but found `a.b`"
  "fn f() \{ var a.b = 1 }" => "1: expected a name without a dot, but found `a.b`"
  "fn f() \{\nx = 1\n- 2 }" => "3: this value isn't used"
  "fn f() \{ x = 1 +\n2 }"  => "1: expected a value, but found the end of the line"
  "fn f() \{\nf()\n"        => "3: expected `}` for the `\{` on line 1, but found the end of the file"
}

test "deep nesting is refused" {
  opener = each("(", "not ", "-", "f(", "1 \{ if ")
  expect error_in("fn f() \{ if {opener.repeat(600)}") == "1: this is nested more than 500 deep"
}

test "a long sum isn't deep" {
  expect error_in("fn f() \{ return 1{" + 1".repeat(2000)} }") == "no error"
}

test "a hook's heading" {
  hook = parse("f", "plugin p\nafter h on \"a.*\" (x) -> r \{}").hooks[0]
  expect hook.kind == :after and hook.name.text == "h" and hook.patterns == ["a.*"]
  expect hook.parameters == [Name { text: "x", line: 2 }]
  expect hook.result == Name { text: "r", line: 2 }
}

test "a hook's patterns and exceptions, where `except` is a name too" {
  hook =
    parse("f", `plugin p` + "\n" + `before except on "a", "b" except "c", "d" (except) {}`).hooks[0]
  expect hook.patterns == ["a", "b"] and hook.exceptions == ["c", "d"]
  expect hook.name.text == "except" and hook.parameters[0].text == "except"
}

fn error_in_plugin(text: Str) -> Text { error_in("plugin p\n{text}") }

test error_in_plugin {
  `before h "f" {}`                           => "2: expected `on`, but found \"f\""
  `before h on f {}`                          => "2: expected a pattern in quotes, but found `f`"
  `before h on "f?" {}`                       => "2: a pattern can only have letters, digits, `_`, `.` and `*`"
  `before h on "f" -> r {}`                   => "2: expected `\{`, but found `->`"
  `nonreentrant fn f() {}`                    => "2: expected `before`, `after` or `around`, but found `fn`"
  `nonreentrant`                              => "2: expected `before`, `after` or `around`, but found the end of the file"
  `nonreentrant after nonreentrant on "f" {}` => "no error"
  `before h on "f", {}`                       => "2: expected a pattern in quotes, but found `\{`"
  `before h on except "f" {}`                 => "2: expected a pattern in quotes, but found `except`"
  `before h on "f" except {}`                 => "2: expected a pattern in quotes, but found `\{`"
  `before h on "f" except "f?" {}`            => "2: a pattern can only have letters, digits, `_`, `.` and `*`"
  `before h on "f" () except "g" {}`          => "2: expected `\{`, but found `except`"
  `before a.b on "f" {}`                      => "2: expected a name without a dot, but found `a.b`"
  `after h on "f" -> a.b {}`                  => "2: expected a name without a dot, but found `a.b`"
  `around h on "f" -> r {}`                   => "2: expected `\{`, but found `->`"
}

expect error_in(`before h on "f" {}`) == "1: a file with hooks has to begin with `plugin NAME`"
expect error_in(`nonreentrant before h on "f" {}`) == error_in(`before h on "f" {}`)
