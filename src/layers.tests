import server/scenarios
import ./commands { Files, check_run, check_woven }
import ./helpers { output_of, woven_text }
import ./main { with_tool }

const core = `
  fn f(a, b) {
    print("f", a, b)
    return a + b
  }
  fn main() { print("got", f(1, 2)) }
  `

test "each hook becomes a function that's credited to its plugin" {
  expect woven_text([
    "fn f(a, b) \{ return a }",
    "plugin p\nbefore x on \"f\" \{\nprint(hooked)\n}\nafter y on \"f\" -> r \{ print(r) }",
    "plugin q\naround z on \"f\" (n) \{ return proceed(n + 1) }",
  ]) == `
    # f, from the outside in: # core a:1
    #   1. before p.x # p b:2
    #   2. after p.y # p b:5
    #   3. around q.z # q c:2
    #   4. the original # core a:1
    fn f(a, b) { # p b:2
      print("f") # p b:3
      return f__p__y(a, b) # p b:4
    } # p b:4

    fn f__p__y(a, b) { # p b:5
      var r = f__q__z(a, b) # p b:5
      print(r) # p b:5
      return r # p b:5
    } # p b:5

    fn f__q__z(n, b) { # q c:2
      return f__original(n + 1, b) # q c:2
    } # q c:2

    fn f__original(a, b) { # core a:1
      return a # core a:1
    } # core a:1
    `
}

test "a hook that declines skips what's inside it, and nothing else" {
  plugin = `
    plugin p
    before outer_before on "f" { print("outer before") }
    after outer_after on "f" -> r { print("outer after", r) }
    around decline on "f" { return 0 }
    before inner_before on "f" { print("inner before") }
    after inner_after on "f" { print("inner after") }
    `
  expect output_of([core, plugin]) == "outer before; outer after 0; got 0"
}

test "a hook that proceeds again gets past one that declined the first time" with scenarios {
  editor = `
    fn save(path, tries) {
      print("wrote", path, tries)
      return true
    }
    fn main() { print(save("/etc", 7)) }
    `
  audit = `
    plugin audit
    before enter on "save" (path) { print("enter", path) }
    after leave on "save" (path) -> saved { print("leave", path, saved) }
    `
  guard = `
    plugin guard
    around check on "save" (path) {
      if path == "/etc" { return false }
      return proceed(path)
    }
    order guard outside audit.leave
    `
  retry = `
    plugin retry
    around again on "save" (path) { return proceed(path) or proceed("/tmp") }
    order guard inside retry
    `
  files: Files = [
    ("editor.wv", editor),
    ("audit.wv", audit),
    ("guard.wv", guard),
    ("retry.wv", retry),
  ]
  printed = "enter /etc; wrote /tmp 7; leave /tmp true; true"
  with_tool(() => check_run(files, printed))
}

test "proceed is resolved wherever it stands, and runs what's inside each time" {
  plugin = `
    plugin p
    around many on "f" (n) {
      while proceed(n) == 0 {}
      if -proceed(2) > 0 {} else if not (proceed(3) > 0) {} else { return proceed(proceed(4)) }
    }
    `
  expect output_of([core, plugin]) == "f 1 2; f 2 2; f 3 2; f 4 2; f 6 2; got 8"
}

test "a hook's locals don't capture the arguments or the result that pass through it" {
  plugin = `
    plugin p
    before swap on "f" (b) { var b_2 = 20 }
    after keep on "f" { var result = 30 }
    around hide on "f" {
      var b = 40
      return proceed()
    }
    `
  expect output_of([core, plugin]) == "f 1 2; got 3"
}

test "the arguments and the result that pass through a hook don't capture its globals" {
  plugin = `
    plugin p
    after look on "f" { print(a, result) }
    `
  expect output_of([core, "var a = 10\nvar result = 20", plugin]) == "f 1 2; 10 20; got 3"
}

test "a layer's name doesn't capture a function of the core or a plugin" {
  dotted_core = `
    fn p.f() { print("f") }
    fn p.f__original() { print("core's") }
    fn main() { p.f() }
    `
  plugin = `
    plugin p
    fn f__original_2() { print("plugin's") }
    before h on "p.f" {
      p.f__original()
      f__original_2()
    }
    `
  expect output_of([dotted_core, plugin]) == "core's; plugin's; f"
}

test "a layer, a global, a parameter and a result all give way to names that are taken"
    with scenarios {
  editor = `
    var log.count = 0
    fn save(path, mode) {
      return path + mode
    }
    fn save__original() {}
    `
  log = `
    plugin log
    var count = 0
    after note on "save" (path) {
      var mode = "quiet"
      var result = count + log.count
    }
    `
  files: Files = [("editor.wv", editor), ("log.wv", log)]
  woven = `
    var log.count = 0 # core editor.wv:1

    # save, from the outside in: # core editor.wv:2
    #   1. after log.note # log log.wv:3
    #   2. the original # core editor.wv:2
    fn save(path, mode_2) { # log log.wv:3
      var result_2 = save__original_2(path, mode_2) # log log.wv:3
      var mode = "quiet" # log log.wv:4
      var result = log.count_2 + log.count # log log.wv:5
      return result_2 # log log.wv:6
    } # log log.wv:6

    fn save__original_2(path, mode) { # core editor.wv:2
      return path + mode # core editor.wv:3
    } # core editor.wv:4

    fn save__original() { # core editor.wv:5
    } # core editor.wv:5

    var log.count_2 = 0 # log log.wv:2
    `
  with_tool(() => check_woven(files, woven))
}

test "a function's calls to itself go through its hooks" {
  expect output_of([
    "fn down(n) \{ if n > 0 \{ down(n - 1) } }\nfn main() \{ down(2) }",
    "plugin p\nbefore h on \"down\" (n) \{ print(n) }",
  ]) == "2; 1; 0"
}
