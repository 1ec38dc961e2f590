import random
import server/scenarios
import ./commands { Files, check_refused, check_run, check_woven }
import ./helpers { output_of, warnings_in, woven_text }
import ./main { with_tool }
import ./model/checks { check_world }
import ./model/playing
import ./model/worlds

pub const core = `
  fn f(a) { return a }
  fn g(a) { return a }
  fn main() { print(f(1), g(2)) }
  `

const formatter = `
  fn buffer.format(line) {
    return line
  }
  fn main() {
    print(buffer.format("x"))
  }
  `

const fancy = `
  plugin fancy
  around format on "buffer.format" (line) {
    return "<" + line + ">"
  }
  `

// What's shut off

test "a replaced original is marked and left out, with no warning" with scenarios {
  files: Files = [("editor.wv", formatter), ("fancy.wv", fancy)]
  woven = `
    # buffer.format, from the outside in: # core editor.wv:1
    #   1. around fancy.format # fancy fancy.wv:2
    #   2. the original (never runs) # core editor.wv:1
    fn buffer.format(line) { # fancy fancy.wv:2
      return "<" + line + ">" # fancy fancy.wv:3
    } # fancy fancy.wv:4

    fn main() { # core editor.wv:4
      print(buffer.format("x")) # core editor.wv:5
    } # core editor.wv:6
    `
  with_tool(() => check_woven(files, woven))
}

test "what's inside a replacing hook is listed, but has no code" {
  plugin = `
    plugin p
    before outer on "f" {}
    around wall on "f" { return 0 }
    around second on "f" { return 1 }
    nonreentrant after inner on "f" {}
    `
  expect woven_text(["fn f(a) \{ return a }", plugin]) == `
    var p.inner__busy = false # p b:5

    # f, from the outside in: # core a:1
    #   1. before p.outer # p b:2
    #   2. around p.wall # p b:3
    #   3. around p.second (never runs) # p b:4
    #   4. nonreentrant after p.inner (never runs) # p b:5
    #   5. the original (never runs) # core a:1
    fn f(a) { # p b:2
      return f__p__wall(a) # p b:2
    } # p b:2

    fn f__p__wall(a) { # p b:3
      return 0 # p b:3
    } # p b:3
    `
}

test "the inner of two replacing hooks is marked, left out and flagged" with scenarios {
  plain = `
    plugin plain
    around format on "buffer.format" (line) {
      return "[" + line + "]"
    }
    `
  files: Files = [("editor.wv", formatter), ("fancy.wv", fancy), ("plain.wv", plain)]
  woven = `
    # buffer.format, from the outside in: # core editor.wv:1
    #   1. around fancy.format # fancy fancy.wv:2
    #   2. around plain.format (never runs) # plain plain.wv:2
    #   3. the original (never runs) # core editor.wv:1
    fn buffer.format(line) { # fancy fancy.wv:2
      return "<" + line + ">" # fancy fancy.wv:3
    } # fancy fancy.wv:4

    fn main() { # core editor.wv:4
      print(buffer.format("x")) # core editor.wv:5
    } # core editor.wv:6
    `
  warning = "plain.wv:2: warning: fancy.format doesn't proceed, so the hook plain.format never runs on buffer.format"
  with_tool(() => check_woven(files, woven, warning))
}

test "a hook that's shut off keeps its code on its other functions" {
  plugin = `
    plugin p
    around wall on "f" { return 0 }
    before note on "f", "g" { print(hooked) }
    `
  expect output_of([woven_text([core, plugin])]) == "g; 0 2"
}

test "a hook that's shut off keeps its other functions, its globals and its helpers"
    with scenarios {
  editor = `
    fn buffer.format(line) {
      return line
    }
    fn buffer.open(path) {
      print("opened", path)
    }
    `
  trace = `
    plugin trace
    var calls = 0
    fn note() {
      calls = calls + 1
    }
    after all on "buffer.*" {
      note()
    }
    `
  files: Files = [("editor.wv", editor), ("fancy.wv", fancy), ("trace.wv", trace)]
  woven = `
    # buffer.format, from the outside in: # core editor.wv:1
    #   1. around fancy.format # fancy fancy.wv:2
    #   2. after trace.all (never runs) # trace trace.wv:6
    #   3. the original (never runs) # core editor.wv:1
    fn buffer.format(line) { # fancy fancy.wv:2
      return "<" + line + ">" # fancy fancy.wv:3
    } # fancy fancy.wv:4

    # buffer.open, from the outside in: # core editor.wv:4
    #   1. after trace.all # trace trace.wv:6
    #   2. the original # core editor.wv:4
    fn buffer.open(path) { # trace trace.wv:6
      var result = buffer.open__original(path) # trace trace.wv:6
      trace.note() # trace trace.wv:7
      return result # trace trace.wv:8
    } # trace trace.wv:8

    fn buffer.open__original(path) { # core editor.wv:4
      print("opened", path) # core editor.wv:5
    } # core editor.wv:6

    var trace.calls = 0 # trace trace.wv:2

    fn trace.note() { # trace trace.wv:3
      trace.calls = trace.calls + 1 # trace trace.wv:4
    } # trace trace.wv:5
    `
  warning = "trace.wv:6: warning: fancy.format doesn't proceed, so the hook trace.all never runs on buffer.format"
  with_tool(() => check_woven(files, woven, warning))
}

test "a hook that asks to be outside a replacing hook isn't shut off" with scenarios {
  trace = `
    plugin trace
    before all on "buffer.*" {
      print(hooked)
    }
    order trace outside fancy
    `
  files: Files = [("editor.wv", formatter), ("fancy.wv", fancy), ("trace.wv", trace)]
  woven = `
    # buffer.format, from the outside in: # core editor.wv:1
    #   1. before trace.all # trace trace.wv:2
    #   2. around fancy.format # fancy fancy.wv:2
    #   3. the original (never runs) # core editor.wv:1
    fn buffer.format(line) { # trace trace.wv:2
      print("buffer.format") # trace trace.wv:3
      return buffer.format__fancy__format(line) # trace trace.wv:4
    } # trace trace.wv:4

    fn buffer.format__fancy__format(line) { # fancy fancy.wv:2
      return "<" + line + ">" # fancy fancy.wv:3
    } # fancy fancy.wv:4

    fn main() { # core editor.wv:4
      print(buffer.format("x")) # core editor.wv:5
    } # core editor.wv:6
    `
  with_tool(() => check_woven(files, woven))
}

test "a `proceed` under `if false` shuts nothing off" with scenarios {
  hesitant = `
    plugin fancy
    around format on "buffer.format" (line) {
      if false {
        print(proceed(line))
      }
    }
    `
  files: Files = [("editor.wv", formatter), ("fancy.wv", hesitant)]
  woven = `
    # buffer.format, from the outside in: # core editor.wv:1
    #   1. around fancy.format # fancy fancy.wv:2
    #   2. the original # core editor.wv:1
    fn buffer.format(line) { # fancy fancy.wv:2
      if false { # fancy fancy.wv:3
        print(buffer.format__original(line)) # fancy fancy.wv:4
      } # fancy fancy.wv:5
    } # fancy fancy.wv:6

    fn buffer.format__original(line) { # core editor.wv:1
      return line # core editor.wv:2
    } # core editor.wv:3

    fn main() { # core editor.wv:4
      print(buffer.format("x")) # core editor.wv:5
    } # core editor.wv:6
    `
  with_tool(() => check_woven(files, woven))
}

test "a `proceed` counts wherever it stands, and whatever the conditions" {
  body = each(
    "var x = proceed()",
    "var x = 1\nx = proceed()",
    "return 1\nproceed()",
    "while proceed() \{}",
    "while false \{ return proceed() }",
    "if false \{} else if proceed() \{}",
    "if true \{} else if false \{ proceed() }",
    "if true \{} else \{ proceed() }",
    "print(1, false and not -(proceed()))",
    "print(proceed() + 1)",
  )

  woven = woven_text([core, "plugin p\naround h on \"f\" \{ {body} }"])
  expect woven.contains("fn f__original(a)") and not woven.contains("never runs")
}

test "a replacing hook shuts off what the model says, and never what a call could get to" {
  set_time_limit(120s)
  var rng = random.new(9), shut_off = 0, latched = 0, passed = 0
  for _ in 0..300 {
    world = worlds.make_replacing_hooks(edit rng)
    expect check_world(world)
    passed_through = playing.play_out(world).passed_through
    passed += world.hooks.count(hook => hook.is_replacing() and passed_through.has(hook.label))
    for target in world.targets() {
      shut_off += world.shut_off(target).size
      latched += Int(world.replacer(target) is some(hook) and hook.is_nonreentrant)
    }
  }

  expect shut_off >= 300 and latched >= 100 and passed >= 100
}

// What's shut off is still checked

test "a cycle among hooks that would be shut off is still refused" with scenarios {
  trace = `
    plugin trace
    before one on "buffer.format" { print(1) }
    before two on "buffer.format" { print(2) }
    order fancy outside trace
    order trace.one before trace.two
    order trace.two before trace.one
    `
  files: Files = [("editor.wv", formatter), ("fancy.wv", fancy), ("trace.wv", trace)]
  error = """
    trace.wv:5: error: the requests for buffer.format form a cycle: trace.one -> trace.two -> trace.one
      trace.one has to be outside trace.two, to start before it: `order trace.one before trace.two` at trace.wv:5
      trace.two has to be outside trace.one, to start before it: `order trace.two before trace.one` at trace.wv:6
    """
  with_tool(() => check_refused(files, error))
}

test "a mistake in a hook that would be shut off is still an error" with scenarios {
  plain = `
    plugin plain
    around format on "buffer.format" (line) {
      return missing(line)
    }
    `
  files: Files = [("editor.wv", formatter), ("fancy.wv", fancy), ("plain.wv", plain)]
  error = """
    plain.wv:3: error: there's no function `missing` here
    """
  with_tool(() => check_refused(files, error))
}

// The warning that a hook never runs

test "each hook that's shut off gets one warning, after all others and in the order of loading" {
  plugin = `
    plugin p
    around on_g on "g" {}
    before both on "g", "f" {}
    around inner on "f" {}
    around outer on "f" {}
    before stray on "h" {}
    order p.outer outside p.inner
    order p.inner outside p.both
    order p before gone
    `
  expect warnings_in([core, plugin]) == [
    `b:6: warning: the hook p.stray matches nothing: the core has no function "h"`,
    "b:9: warning: `order p before gone` has no effect: gone isn't loaded",
    "b:3: warning: p.outer doesn't proceed, so the hook p.both never runs on f (and 1 more)",
    "b:4: warning: p.outer doesn't proceed, so the hook p.inner never runs on f",
  ]
}

test "replacing a function gets no warning" {
  expect warnings_in([core, "plugin p\nafter note on \"f\" \{}\naround wall on \"*\" \{}"]) == []
}

test "a hook's one warning names its first function, and counts the others" with scenarios {
  editor = `
    fn ui.draw() { print("draw") }
    fn ui.beep() { print("beep") }
    fn ui.alert() { print("alert") }
    fn ui.flash() { print("flash") }
    fn main() {
      ui.draw()
      ui.beep()
      ui.alert()
      ui.flash()
    }
    `
  quiet = `
    plugin quiet
    around mute on "ui.beep", "ui.alert" { print("muted", hooked) }
    `
  calm = `
    plugin calm
    around still on "ui.beep", "ui.flash" { print("stilled", hooked) }
    order calm outside quiet
    `
  trace = `
    plugin trace
    before all on "ui.*" { print("trace", hooked) }
    `
  files: Files = [
    ("editor.wv", editor),
    ("quiet.wv", quiet),
    ("calm.wv", calm),
    ("trace.wv", trace),
  ]
  warnings = `
    quiet.wv:2: warning: calm.still doesn't proceed, so the hook quiet.mute never runs on ui.beep
    trace.wv:2: warning: calm.still doesn't proceed, so the hook trace.all never runs on ui.beep (and 2 more)
    `
  printed = "trace ui.draw; draw; stilled ui.beep; muted ui.alert; stilled ui.flash"
  with_tool(() => check_run(files, printed, warnings))
}

test "a weave that fails says nothing of the hooks that it had found shut off" with scenarios {
  files: Files = [
    ("f.wv", "fn f() \{}\nfn g() \{}\norder p.last inside p.last"),
    ("p.wv", "plugin p\naround wall on \"f\" \{}\nbefore h on \"f\" \{}\nafter last on \"g\" \{}"),
  ]
  error = """
    f.wv:3: error: the requests for g form a cycle: p.last -> p.last
      p.last has to be outside p.last: `order p.last inside p.last` at f.wv:3
    """
  with_tool(() => check_refused(files, error))
}
