// A nonreentrant replacing hook only shuts off the rest where no kept code leads it back.
import random
import server/scenarios
import ./commands { Files, check_run, check_woven }
import ./helpers { output_of, warnings_in, woven_text }
import ./main { with_tool }
import ./model/checks { check_world }
import ./model/model { Way }
import ./model/tracing
import ./model/worlds
import ./replacers { core }

const plain_is_beaten = "plain.wv:2: warning: fancy.format doesn't proceed, so the hook plain.format never runs on buffer.format"

// Two hooks replace buffer.format. The outer one only leads back to it through log.write.
fn rivals_with(mute: Str?) -> Files {
  editor = `
    fn buffer.format(line) { return line }
    fn log.write(line) { print(buffer.format(line)) }
    fn main() { print(buffer.format("x")) }
    `
  logging = `
    plugin fancy
    nonreentrant around format on "buffer.format" (line) {
      log.write(line)
      return "<" + line + ">"
    }
    `
  plain = `
    plugin plain
    around format on "buffer.format" (line) { return "[" + line + "]" }
    `
  var files: Files = [("editor.wv", editor), ("fancy.wv", logging), ("plain.wv", plain)]
  if mute is some(text) { files.insert(1, ("mute.wv", text)) }
  files
}

test "a nonreentrant hook that shuts off the rest still keeps its flag" {
  plugin = `
    plugin p
    nonreentrant around wall on "f" {
      return 0
    }
    `
  expect woven_text(["fn f(a) \{ return a }", plugin]) == `
    var p.wall__busy = false # p b:2

    # f, from the outside in: # core a:1
    #   1. nonreentrant around p.wall # p b:2
    #   2. the original (never runs) # core a:1
    fn f(a) { # p b:2
      p.wall__busy = true # p b:2
      var result = f__p__wall__body(a) # p b:2
      p.wall__busy = false # p b:4
      return result # p b:4
    } # p b:4

    fn f__p__wall__body(a) { # p b:2
      return 0 # p b:3
    } # p b:4
    `
}

test "a hook that calls can pass through has a `__proceed`, though nothing calls that"
    with scenarios {
  editor = `
    fn format(line) {
      return "[" + line + "]"
    }
    `
  quote = `
    plugin quote
    nonreentrant around mark on "format" (line) {
      return format("> " + line)
    }
    `
  files: Files = [("editor.wv", editor), ("quote.wv", quote)]
  woven = `
    var quote.mark__busy = false # quote quote.wv:2

    # format, from the outside in: # core editor.wv:1
    #   1. nonreentrant around quote.mark # quote quote.wv:2
    #   2. the original # core editor.wv:1
    fn format(line) { # quote quote.wv:2
      if quote.mark__busy { # quote quote.wv:2
        return format__original(line) # quote quote.wv:2
      } # quote quote.wv:2
      quote.mark__busy = true # quote quote.wv:2
      var result = format__quote__mark__body(line) # quote quote.wv:2
      quote.mark__busy = false # quote quote.wv:4
      return result # quote quote.wv:4
    } # quote quote.wv:4

    fn format__quote__mark__body(line) { # quote quote.wv:2
      return format("> " + line) # quote quote.wv:3
    } # quote quote.wv:4

    fn format__quote__mark__proceed(line) { # quote quote.wv:2
      quote.mark__busy = false # quote quote.wv:2
      var result = format__original(line) # quote quote.wv:2
      quote.mark__busy = true # quote quote.wv:4
      return result # quote quote.wv:4
    } # quote quote.wv:4

    fn format__original(line) { # core editor.wv:1
      return "[" + line + "]" # core editor.wv:2
    } # core editor.wv:3
    `
  with_tool(() => check_woven(files, woven))
}

test "a nonreentrant hook shuts off nothing on a function that its body leads to" {
  (call, other) = each(
    ("f(5)", ""),
    ("helper()", "fn helper() \{ return f(5) }"),
    ("g(0)", "around other on \"g\" (n) \{ if n == 0 \{ return f(5) } else \{ return n } }"),
    ("g(0)", "nonreentrant around other on \"g\" (n) \{ if n == 0 \{ return f(5) }\nreturn n }"),
  )

  wall = "nonreentrant around wall on \"f\" \{ return {call} * 10 }"
  plugin = "plugin p\n{wall}\nbefore inner on \"f\" (n) \{ print(n) }\n{other}"
  expect output_of([woven_text([core, plugin])]) == "5; 50 2"
  expect not warnings_in([core, plugin]).any(warning => warning.contains("never runs"))
}

test "a nonreentrant hook that's passed through on one function can shut off another" {
  plugin = `
    plugin p
    nonreentrant around wall on "f", "g" { return g(5) * 10 }
    before inner on "f", "g" { print(hooked) }
    `
  expect output_of([woven_text([core, plugin])]) == "g; g; 50 50"
  expect warnings_in([core, plugin])
    == ["b:3: warning: p.wall doesn't proceed, so the hook p.inner never runs on f"]
}

test "a hook that's shut off is no way back" with scenarios {
  editor = `
    fn open() { print("open") }
    fn save() { print("save") }
    fn note() { print("note") }
    fn main() {
      open()
      save()
    }
    `
  plugin = `
    plugin p
    nonreentrant around swap on "open", "save" {
      print("swap", hooked)
      note()
      save()
    }
    around mute on "note" { print("muted") }
    before reopen on "note" { open() }
    before inner on "open", "save" { print("inner", hooked) }
    `
  files: Files = [("editor.wv", editor), ("p.wv", plugin)]
  warnings = `
    p.wv:8: warning: p.mute doesn't proceed, so the hook p.reopen never runs on note
    p.wv:9: warning: p.swap doesn't proceed, so the hook p.inner never runs on open
    `
  printed = "swap open; muted; inner save; save; swap save; muted; inner save; save"
  with_tool(() => check_run(files, printed, warnings))
}

test "a call that passes through a busy hook can still be stopped by one inside it" {
  plugin = `
    plugin p
    nonreentrant around outer on "f" { return f(5) * 10 }
    around wall on "f" { return 7 }
    before inner on "f" { print(hooked) }
    `
  expect output_of([woven_text([core, plugin])]) == "70 2"
  expect warnings_in([core, plugin])
    == ["b:4: warning: p.wall doesn't proceed, so the hook p.inner never runs on f"]
}

test "an original that's left out is no way back for a nonreentrant hook" with scenarios {
  files = rivals_with("plugin mute\naround h on \"log.write\" \{}")
  woven = `
    var fancy.format__busy = false # fancy fancy.wv:2

    # buffer.format, from the outside in: # core editor.wv:1
    #   1. nonreentrant around fancy.format # fancy fancy.wv:2
    #   2. around plain.format (never runs) # plain plain.wv:2
    #   3. the original (never runs) # core editor.wv:1
    fn buffer.format(line) { # fancy fancy.wv:2
      fancy.format__busy = true # fancy fancy.wv:2
      var result = buffer.format__fancy__format__body(line) # fancy fancy.wv:2
      fancy.format__busy = false # fancy fancy.wv:5
      return result # fancy fancy.wv:5
    } # fancy fancy.wv:5

    fn buffer.format__fancy__format__body(line) { # fancy fancy.wv:2
      log.write(line) # fancy fancy.wv:3
      return "<" + line + ">" # fancy fancy.wv:4
    } # fancy fancy.wv:5

    # log.write, from the outside in: # core editor.wv:2
    #   1. around mute.h # mute mute.wv:2
    #   2. the original (never runs) # core editor.wv:2
    fn log.write(line) { # mute mute.wv:2
    } # mute mute.wv:2

    fn main() { # core editor.wv:3
      print(buffer.format("x")) # core editor.wv:3
    } # core editor.wv:3
    `
  with_tool(() => check_woven(files, woven, plain_is_beaten))
}

test "an original that's kept is a way back" with scenarios {
  with_tool(() => check_run(rivals_with(none), "[x]; <x>"))
}

test "an original that a nonreentrant hook shuts off is no way back" with scenarios {
  mute = `
    plugin mute
    nonreentrant around h on "log.write" { print("muted") }
    `
  with_tool(() => check_run(rivals_with(mute), "muted; <x>", plain_is_beaten))
}

test "an original is a way back if calls can pass through the hook that replaces it"
    with scenarios {
  mute = `
    plugin mute
    nonreentrant around h on "log.write" (line) { log.write("quiet " + line) }
    `
  with_tool(() => check_run(rivals_with(mute), "[quiet x]; <x>"))
}

test "only code that's kept is a way back, however many other ways back it takes to keep it" {
  set_time_limit(120s)
  var rng = random.new(11), dead_ways = 0, cascades = 0
  for _ in 0..300 {
    world = worlds.make_dependent_ways_back(edit rng)
    expect check_world(world)
    rounds = world.rounds()
    cascades += Int(rounds.size > 3)
    ways = rounds[rounds.size - 1]
    all_code =
      Map.of(ways.keys(), name => (name, Way { ..ways[name], passed: ways[name].nesting.size }))
    dead_ways += ways.count((name, way) => {
      way.replacer() is some(hook)
        and hook.is_nonreentrant
        and tracing.can_call(world, hook, name, all_code)
    })
  }

  expect dead_ways >= 100 and cascades >= 30
}
