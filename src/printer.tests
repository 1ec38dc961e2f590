import ./helpers { error_in, output_of, woven_text }

const sample = """
  var low = -1
  var name = "a\\"b"
  # A comment isn't kept.
  fn f(a,b) \{ var c = not a or -(b+1)*2 >= f(nil,
      true)
    while c \{ c = false }
    if a \{ return } else if b \{
      f(1, 2)
    } else \{
      return c
    }
  }
  """

test "each statement gets a line, which is credited to the line that it starts on" {
  expect woven_text([sample]) == """
    var low = -1 # core a:1
    var name = "a\\"b" # core a:2

    fn f(a, b) \{ # core a:4
      var c = not a or -(b + 1) * 2 >= f(nil, true) # core a:4
      while c \{ # core a:6
        c = false # core a:6
      } # core a:6
      if a \{ # core a:7
        return # core a:7
      } else if b \{ # core a:7
        f(1, 2) # core a:8
      } else \{ # core a:9
        return c # core a:10
      } # core a:11
    } # core a:12
    """
}

fn code_of(text: Str) -> List<Text> { text.lines().map(line => "{line.cut_last('#').0}") }

test "what's printed reads back as the same code" {
  once = woven_text([sample])
  expect code_of(woven_text([once])) == code_of(once)
}

fn deep_hook(parentheses: Int) -> Text {
  call = "{"(".repeat(parentheses)}proceed(){")".repeat(parentheses)}"
  "plugin p\naround h on \"f\" \{\nprint(1)\nreturn {call} }"
}

test "a `proceed` is only accepted where there's room for the arguments that it passes on" {
  core = "fn f(a) \{ return a }\nfn main() \{ print(f(2)) }"
  expect output_of([woven_text([core, deep_hook(498)])]) == "1; 2"
  expect error_in([core, deep_hook(499)]) == "b:4: error: this is nested more than 500 deep"
}

test "a nonreentrant hook that's nested as deeply as is allowed still reads back" {
  kind = each("before", "after", "around")
  body = "{"if true \{ ".repeat(499)}main(){" }".repeat(499)}"
  plugin = "plugin p\nnonreentrant {kind} h on \"main\" \{ print(1)\n{body} }"
  expect output_of([woven_text(["fn main() \{}", plugin])]) == "1"
}
