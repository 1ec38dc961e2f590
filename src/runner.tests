import ./helpers { output_of }

fn printed(arguments: Str) -> Text { output_of(["fn main() \{ print({arguments}) }"]) }

test printed {
  `1 + 2 * 3 - 4, (1 + 2) * 3, 10 - 2 - 3, -2 + 5` => "3 9 5 3"
  `-7 / 2, -7 % 2, 2 * -3 * 2`                   => "-3 -1 -12"
  `1 < 1, 1 <= 1, 2 > 2, 2 >= 2, 1 < 2, 1 > 2`   => "false true false true true false"
  `nil == nil, 1 == "1", "a" != "b", 1 + 1 == 2` => "true false true true"
  `true or false and false, not 1 == 2 and false` => "true false"
  `false and 1 / 0 or true, true or 1 / 0`       => "true true"
  `text(1) + "é", length("né"), slice("néon", 1, 3)` => "1é 2 éo"
  `1 % 0`                                        => "a:1: stopped: can't work out 1 % 0"
  `9223372036854775807 + 1`                      => "a:1: stopped: can't work out 9223372036854775807 + 1"
  `-9223372036854775807 - 2`                     => "a:1: stopped: can't work out -9223372036854775807 - 2"
  `4611686018427387904 * 2`                      => "a:1: stopped: can't work out 4611686018427387904 * 2"
  `1 + "a"`                                      => `a:1: stopped: can't work out 1 + "a"`
  `-nil`                                         => "a:1: stopped: can't negate nil"
  `not 1`                                        => "a:1: stopped: 1 isn't true or false"
  `slice("a", -1, 1)`                            => `a:1: stopped: can't work out slice("a", -1, 1)`
  `slice("a", 1, 0)`                             => `a:1: stopped: can't work out slice("a", 1, 0)`
  `slice("a", 0, 2)`                             => `a:1: stopped: can't work out slice("a", 0, 2)`
}

test "loops, branches, returns and globals" {
  expect output_of([
    """
      var total = 0
      fn kind(n) \{
        if n == 0 \{ return } else if n == 1 \{ return "one" } else \{ total = total + n }
      }
      fn main() \{
        var n = 0
        while true \{
          if n == 4 \{ return print(total) }
          var total = kind(n)
          print(total)
          n = n + 1
        }
      }
      """,
  ]) == "nil; one; nil; nil; 5"
}

// `down(depth)` makes that many more calls. Each has one block and one expression under way.
fn descend(depth: Int, hook: Str) -> Text {
  core = "fn down(n) \{\nif n == 0 \{ return }\nreturn down(n - 1) }\nfn main() \{ down({depth}) }"
  plugin = if hook.is_empty() {
    ""
  } else {
    "plugin p\n{hook} h on \"down\" \{\nreturn proceed() }"
  }

  output_of([core, plugin])
}

test "the limits on depth, which a nonreentrant around hook reaches sooner" {
  (hook, deepest) = each(("", 4093), ("around", 2046), ("nonreentrant around", 1022))
  expect descend(deepest, hook) == ""
  expect descend(deepest + 1, hook).ends_with(": stopped: calls are nested too deeply")
}
