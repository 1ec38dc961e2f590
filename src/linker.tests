import ./helpers { error_in, woven_text }

test "a plugin's definitions hide the core's and the built-ins from that plugin alone" {
  core = "var n = 0\nfn f() \{ print(n) }"
  hider = "plugin p\nvar n = 1\nfn print(x) \{ n = x }\nfn f() \{ print(f()) }"
  other = "plugin q\nfn g() \{ print(f(), n) }"
  expect woven_text([core, hider, other]) == """
    var n = 0 # core a:1

    fn f() \{ # core a:2
      print(n) # core a:2
    } # core a:2

    var p.n = 1 # p b:2

    fn p.print(x) \{ # p b:3
      p.n = x # p b:3
    } # p b:3

    fn p.f() \{ # p b:4
      p.print(p.f()) # p b:4
    } # p b:4

    fn q.g() \{ # q c:2
      print(f(), n) # q c:2
    } # q c:2
    """
}

test "a plugin's new name gives way to the core's, even if the core is loaded later" {
  woven = woven_text(["plugin p\nvar n = 1\nfn f() \{ return n + p.n }", "var p.n = 2"])
  expect woven.contains("return p.n_2 + p.n #")
}

test "a local hides a global only from its declaration to the end of its block" {
  woven = woven_text(["plugin p\nvar n = 1\nfn f() \{\nif true \{ var n = n\nn = 2 }\nn = 3 }"])
  expect woven.contains(" var n = p.n #") and woven.contains(" n = 2 #")
  expect woven.contains(" p.n = 3 #")
}

test "nobody else can reach a plugin's definitions, by either name" {
  plugin = "plugin p\nvar n = 1\nfn f() \{}"
  heading = each("", "plugin q")
  name = each("n", "p.n")
  expect error_in([plugin, "{heading}\nfn g() \{ {name} = 2 }"])
    == "b:2: error: there's no variable `{name}` here"
  expect error_in([plugin, "{heading}\nfn g() \{ p.f() }"])
    == "b:2: error: there's no function `p.f` here"
}

test error_in {
  ["var x = 1", "var x = 2"]           => "b:1: error: `x` is defined twice"
  ["plugin p\nfn f() \{}\nfn f() \{}"] => "a:3: error: `f` is defined twice"
  ["fn f() \{}", "fn f() \{}"]         => "b:1: error: `f` is defined twice"
  ["plugin p", "plugin p"]             => "b:1: error: `p` is already loaded, from a"
  ["plugin core"]                      => "a:1: error: `core` can't be a plugin's name"
  ["fn f(x, x) \{}"]                   => "a:1: error: there's already a local `x`"
  ["fn f(x) \{ if x \{ var x = 1 } }"] => "a:1: error: there's already a local `x`"
  ["fn f(x) \{ x = 1 }"]               => "a:1: error: the parameter `x` can't be changed"
  ["fn f(x) \{ f() }"]                 => "a:1: error: `f` takes 1 argument, but is given 0"
  ["fn f(x) \{ f(1, 2) }"]             => "a:1: error: `f` takes 1 argument, but is given 2"
  ["fn f() \{ slice(1) }"]             => "a:1: error: `slice` takes 3 arguments, but is given 1"
}

fn error_in_plugin(text: Str) -> Text { error_in(["plugin p\n{text}"]).trim_prefix("a:2: error: ") }

test error_in_plugin {
  `around h on "*" (x) { return proceed(hooked) }` => "no error"
  `around h on "*" (x) { proceed() }`              => "`proceed` takes 1 argument, but is given 0"
  `around h on "*" { proceed(1) }`                 => "`proceed` takes 0 arguments, but is given 1"
  `before h on "*" { proceed() }`                  => "only an around hook can `proceed`"
  `fn f() { proceed() }`                           => "only an around hook can `proceed`"
  `fn f() { print(hooked) }`                       => "only a hook can use `hooked`"
  `before h on "*" { return }`                     => "only a function or an around hook can `return`"
  `after h on "*" { return 1 }`                    => "only a function or an around hook can `return`"
  `after h on "*" -> r { r = 1 }`                  => "the parameter `r` can't be changed"
  `after h on "*" (r) -> r {}`                     => "there's already a local `r`"
}

expect error_in(["plugin p\nbefore h on \"f\" \{}\nafter h on \"g\" \{}"])
  == "a:3: error: `h` is defined twice"

test "a hook can't see a parameter that it doesn't name" {
  expect error_in(["fn f(path) \{}", "plugin p\nbefore h on \"f\" \{ print(path) }"])
    == "b:2: error: there's no variable `path` here"
}
