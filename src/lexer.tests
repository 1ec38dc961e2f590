fn kinds(source: Str) -> List<Kind> { tokenize("f", source).map(token => token.kind) }

fn error_in(source: Str) -> Text {
  _ = tokenize("f", source) catch e { return e.describe("error") }
  "no error"
}

test "names, words, numbers, texts and comments" {
  expect kinds(`if a.if <= 12 "x#\n" # if`)
    == [:symbol("if"), :name("a.if"), :symbol("<="), :number(12), :text("x#\n"), :file_end]
}

test "a byte-order mark and CR LF are accepted" {
  expect kinds("\u{feff}a\r\nb") == [:name("a"), :line_end, :name("b"), :file_end]
}

// Whatever an editor may show as two lines is read as those two lines, or else refused.
test "no kind of line break loses a line or joins two" {
  above = each("", "# note", "return", "f(a, # note", "x = \"#\" ")
  below = each(" ", "# note", "- 2", "plugin p")
  ending = each("\n", "\r\n", "\r", "\u{b}", "\u{c}", "\u{85}", "\u{2028}", "\u{2029}")
  tokens = tokenize("f", "{above}{ending}{below}\nend") catch e {
    expect e.line == 1 and not ending.has('\n')
    return
  }

  expect tokens == tokenize("f", "{above}\n{below}\nend")
}

test "a line break in parentheses is counted, but ends nothing" {
  expect tokenize("f", "(\na)\nb").map(token => token.line) == [1, 2, 2, 2, 3, 3]
}

test error_in {
  "\n$"                 => `f:2: error: unexpected character "$"`
  "a..b"                => "f:1: error: `a..b` is neither a name nor a whole number"
  "1.5"                 => "f:1: error: `1.5` is neither a name nor a whole number"
  "9223372036854775808" => "f:1: error: 9223372036854775808 doesn't fit in 64 bits"
  "\"a\nb\""            => "f:1: error: this text has no closing quote"
}

test "a bad escape is refused" {
  expect error_in(each(`"\q"`, `"\u{}"`, `"\u{d800}"`, `"\u{41"`, `"\`)).contains("the escapes")
}

test "a quoted text is safe to print, and reads back the same" (text: Text) {
  quoted = quote(text)
  expect not quoted.char_list().any(c => c.is_unsafe_to_print())
  expect kinds(quoted) == [:text(text), :file_end]
}

expect quote("a\r\u{202e}\"é") == `"a\u{d}\u{202e}\"é"`
