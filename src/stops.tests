// Who gets the blame when a run is stopped. The drawn tests run chains of calls through several
// files.
import random
import server/scenarios
import ./commands { Files, check_stopped, demo_files }
import ./helpers { Place, line_at, output_of, woven_text }
import ./main { with_tool }

const fault = "text(1 / 0)"

// Each is a hook's heading, and the statement that it needs in order to call inward.
const hooks: List<(Text, Text)> = [
  ("before", ""),
  ("after", ""),
  ("around", "return proceed()"),
  ("nonreentrant after", ""),
  ("nonreentrant around", "return proceed()"),
]

// Puts the call inside some parentheses and some blocks, so that either limit may come first. A
// call of `aside` goes to another file and comes back.
fn bury(call: Str, edit rng: random.Rng) -> List<Text> {
  parentheses = rng.below(2) * rng.below(6)
  var lines: List<Text> = [
    "var x = aside() + {"(".repeat(parentheses)}{call}{")".repeat(parentheses)}",
  ]
  for _ in 0..rng.below(5) {
    opening: List<Text> = match rng.below(4) {
      0 => ["if true \{"]
      1 => ["while aside() == 0 \{"]
      2 => ["if false \{", "} else if aside() == 0 \{"]
      else => ["if false \{", "} else \{"]
    }

    lines = opening + lines + ["}"]
  }

  lines
}

// Files a and b are the core, and c and d are plugins. Each function, or a hook on it, calls the
// next, and the last does `ending`.
fn make_chain(ending: Str, edit rng: random.Rng) -> List<Text> {
  var files: List<List<Text>> = [["fn main() \{ f0() }"], [], ["plugin p"], ["plugin q"]]
  files[rng.below(2)].push("fn aside() \{ return 0 }")
  count = 1 + rng.below(3)
  for at in 0..count {
    var body = bury(if at + 1 < count { "f{at + 1}()" } else { ending }, edit rng)
    for number in 0..rng.below(3) {
      (kind, inward) = hooks[rng.below(hooks.size)]
      makes_the_call = number == 0 and not kind.starts_with("nonreentrant") and rng.below(2) == 0
      own = if makes_the_call { replace(edit body, []) } else { [] }
      files[2 + rng.below(2)].append(
        ["{kind} h{at}_{number} on \"f{at}\" \{"] + own + [inward, "}"]
      )
    }

    files[rng.below(2)].append(["fn f{at}() \{"] + body + ["}"])
  }

  files.map(lines => lines.join("\n"))
}

fn place_of_stop(sources: [Str], reason: Str) -> Text {
  output = output_of(sources)
  output.strip_suffix(": stopped: {reason}") else panic("it gave {output}")
}

test "a fault is placed in its own file and line, even after a call" {
  expect output_of(["fn f() \{ return 0 }", "\nfn main() \{ print(1 / f()) }"])
    == "b:2: stopped: can't work out 1 / 0"
}

test "a fault in a condition is placed at the condition's line" {
  expect output_of(["fn main() \{ var n = 1\nwhile 1 / n == 1 \{\nn = 0 } }"])
    == "a:2: stopped: can't work out 1 / 0"
  expect output_of(["fn main() \{ if false \{\n} else if 1 / 0 \{} }"])
    == "a:2: stopped: can't work out 1 / 0"
}

test "a fault in a hook's `else if` is placed at that line of the plugin" with scenarios {
  editor = `
    fn width() { return 0 }
    fn draw() { print("drawn") }
    fn main() {
      print("start")
      draw()
    }
    `
  wrap = `
    plugin wrap
    before fit on "draw" {
      if width() > 80 {
        print("wide")
      } else if 80 / width() > 2 {
        print("narrow")
      }
    }
    `
  files: Files = [("editor.wv", editor), ("wrap.wv", wrap)]
  messages = `
    wrap.wv:5: stopped: can't work out 80 / 0
    `
  with_tool(() => check_stopped(files, "start", messages))
}

test "a fault is placed at its own statement, whoever's code led there" (seed: u64) {
  var rng = random.new(seed)
  files = make_chain(fault, edit rng)
  sources = files.map(text => text[..])
  expect line_at(Place(place_of_stop(sources, "can't work out 1 / 0")), sources).contains(fault)
}

test "an endless recursion is stopped at the call that was under way" with scenarios {
  editor = `
    fn save(path) {
      print("saving", path)
    }
    fn backup(path) {
      if path != "" {
        save(path + "~")
      }
    }
    fn main() { save("a") }
    `
  keep = "plugin keep\nbefore h on \"save\" (p) \{ backup(p) }\n"
  messages = """
    keep.wv:2: warning: the hook keep.h can set itself off: keep.h -> backup -> save -> keep.h
    editor.wv:6: stopped: calls are nested too deeply
    """
  with_tool(() => check_stopped([("editor.wv", editor), ("keep.wv", keep)], "", messages))
}

test "an endless recursion isn't blamed on a plugin that it only goes through" with scenarios {
  keep = `
    plugin keep
    before h on "buffer.save" (path, contents) {
      if path != "" { buffer.save(path + "~", contents) }
    }
    `
  messages = """
    keep.wv:2: warning: the hook keep.h can set itself off: keep.h -> buffer.save -> keep.h
    readonly.wv:4: warning: `order readonly before tidy` has no effect: tidy isn't loaded
    readonly.wv:5: warning: `order readonly inside audit` has no effect: audit isn't loaded
    keep.wv:3: stopped: calls are nested too deeply
    """
  files = demo_files("editor.wv readonly.wv") + [("keep.wv", keep)]
  with_tool(() => check_stopped(files, "opened notes.txt", messages))
}

// Read back, the woven program is all in one file, so there's no other to mistake it for.
test "an endless recursion is stopped at a statement, where its credit says it is" (seed: u64) {
  set_time_limit(120s)
  var rng = random.new(seed)
  files = make_chain("f0()", edit rng)
  sources = files.map(text => text[..])
  woven = woven_text(sources)
  reason = "calls are nested too deeply"
  (code, credit) = line_at(Place(place_of_stop([woven], reason)), [woven]).cut_last('#')
  expect code.starts_with("  ") and code.trim() != "}"
  expect place_of_stop(sources, reason) == credit?.cut_last(' ').1
}
