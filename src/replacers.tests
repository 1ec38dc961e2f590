import ./helpers { output_of, warnings_in, woven_text }

pub const core = `
  fn f(a) { return a }
  fn g(a) { return a }
  fn main() { print(f(1), g(2)) }
  `

test "what's inside a replacing hook is listed, but has no code" {
  plugin = `
    plugin p
    before outer on "f" {}
    around wall on "f" { return 0 }
    around second on "f" { return 1 }
    nonreentrant after inner on "f" {}
    `
  expect woven_text(["fn f(a) \{ return a }", plugin]) == `
    var p.inner__busy = false # p b:5

    # f, from the outside in: # core a:1
    #   1. before p.outer # p b:2
    #   2. around p.wall # p b:3
    #   3. around p.second (never runs) # p b:4
    #   4. nonreentrant after p.inner (never runs) # p b:5
    #   5. the original (never runs) # core a:1
    fn f(a) { # p b:2
      return f__p__wall(a) # p b:2
    } # p b:2

    fn f__p__wall(a) { # p b:3
      return 0 # p b:3
    } # p b:3
    `
}

test "a hook that's shut off keeps its code on its other functions" {
  plugin = `
    plugin p
    around wall on "f" { return 0 }
    before note on "f", "g" { print(hooked) }
    `
  expect output_of([woven_text([core, plugin])]) == "g; 0 2"
}

test "a `proceed` counts wherever it stands, and whatever the conditions" {
  body = each(
    "var x = proceed()",
    "var x = 1\nx = proceed()",
    "return 1\nproceed()",
    "while proceed() \{}",
    "while false \{ return proceed() }",
    "if false \{} else if proceed() \{}",
    "if true \{} else if false \{ proceed() }",
    "if true \{} else \{ proceed() }",
    "print(1, false and not -(proceed()))",
    "print(proceed() + 1)",
  )

  woven = woven_text([core, "plugin p\naround h on \"f\" \{ {body} }"])
  expect woven.contains("fn f__original(a)") and not woven.contains("never runs")
}

test "each hook that's shut off gets one warning, after all others and in the order of loading" {
  plugin = `
    plugin p
    around on_g on "g" {}
    before both on "g", "f" {}
    around inner on "f" {}
    around outer on "f" {}
    before stray on "h" {}
    order p.outer outside p.inner
    order p.inner outside p.both
    order p before gone
    `
  expect warnings_in([core, plugin]) == [
    `b:6: warning: the hook p.stray matches nothing: the core has no function "h"`,
    "b:9: warning: `order p before gone` has no effect: gone isn't loaded",
    "b:3: warning: p.outer doesn't proceed, so the hook p.both never runs on f (and 1 more)",
    "b:4: warning: p.outer doesn't proceed, so the hook p.inner never runs on f",
  ]
}

test "replacing a function gets no warning" {
  expect warnings_in([core, "plugin p\nafter note on \"f\" \{}\naround wall on \"*\" \{}"]) == []
}
