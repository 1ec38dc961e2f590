// These tests run the real main on a simulated machine.
import server/scenarios { CommandResult, run_command, start_command, write_file }
import ./commands {
  check_refused, check_run, check_stopped, check_woven, Files, demo_files, run_on,
}

// Sets up a machine with the tool on it, and one small core file.
pub fn with_tool(scene: fn()) {
  scenarios.run(main, autostart: false, files: [("core.wv", "var x = 1\n")], scene)
}

test "the woven program goes to standard output" with scenarios {
  with_tool(() => {
    expect run_command("core.wv")
      == CommandResult { stdout: "{"var x = 1".pad_end(62)}# core core.wv:1\n" }
  })
}

test "an empty core is an empty program" with scenarios {
  with_tool(() => {
    write_file("empty.wv", "")
    expect run_command("empty.wv") == CommandResult {}
  })
}

test "a mistake in a file exits with 1, and prints no program" with scenarios {
  with_tool(() => {
    write_file("bad.wv", "\nvar = 1")
    expect run_command("core.wv bad.wv")
      == CommandResult { exit_code: 1, stderr: "bad.wv:2: error: expected a name, but found `=`\n" }
  })
}

test "a bad command line or an unreadable file exits with 2" with scenarios {
  with_tool(() => {
    expect run_command("x")
      == CommandResult { exit_code: 2, stderr: "weave: \"x\": no such file or folder\n" }
    expect run_command("").exit_code == 2
    expect run_command("--help").stdout.contains("usage")
  })
}

test "a file's name can't add a line to the program" with scenarios {
  with_tool(() => {
    write_file("a\nvar y = 2", "var x = 1")
    expect run_command("'a\nvar y = 2'").stdout.lines().size == 1
  })
}

test "a plugin whose lines end with CR alone isn't taken for one long comment" with scenarios {
  with_tool(() => {
    write_file("p.wv", "# Guards f.\rplugin p\raround h on \"f\" \{}\r")
    expect run_command("core.wv p.wv") == CommandResult {
      exit_code: 1,
      stderr: "p.wv:1: error: a line has to end with LF or CR LF, and not \"\\u\{d}\"\n",
    }
  })
}

test "a reader that goes away ends the tool with 141" with scenarios {
  with_tool(() => {
    process = start_command("core.wv")
    process.close_output()
    expect process.wait_for_exit(1m) == 141
  })
}

test "--run calls main, and exits with 4 if the program goes wrong" with scenarios {
  with_tool(() => {
    write_file("main.wv", "fn main() \{\nprint(x)\nprint(1 / 0) }")
    expect run_command("--run core.wv main.wv") == CommandResult {
      exit_code: 4,
      stdout: "1\n",
      stderr: "main.wv:3: stopped: can't work out 1 / 0\n",
    }

    expect run_command("--run core.wv")
      == CommandResult { exit_code: 1, stderr: "weave: the core has no `fn main()` to run\n" }
    write_file("main.wv", "fn main(argument) \{}")
    expect run_command("--run main.wv") == run_command("--run core.wv")
  })
}

test "a weave that fails says nothing of the hooks that it had found shut off" with scenarios {
  files: Files = [
    ("f.wv", "fn f() \{}\nfn g() \{}\norder p.last inside p.last"),
    ("p.wv", "plugin p\naround wall on \"f\" \{}\nbefore h on \"f\" \{}\nafter last on \"g\" \{}"),
  ]
  error = """
    f.wv:3: error: the requests for g form a cycle: p.last -> p.last
      p.last has to be outside p.last: `order p.last inside p.last` at f.wv:3
    """
  with_tool(() => check_refused(files, error))
}

test "the demo, as the README shows it" with scenarios {
  with_tool(() => {
    files = demo_files("editor.wv tidy.wv readonly.wv audit.wv")
    result = run_on(files, "--run")
    expect result.stdout.lines() == [
      "audit: buffer.open notes.txt",
      "opened notes.txt",
      "audit: buffer.save notes.txt",
      "tidy: trimming notes.txt",
      "wrote [buy milk] to notes.txt",
      "audit: save 1 gave true",
      "audit: buffer.save /etc/hosts",
      "readonly: refused /etc/hosts",
      "audit: save 2 gave false",
      "files written: 1",
    ]
    expect result.stderr.contains("tidy.wv:17: warning: the hook tidy.tabs matches nothing")

    write_file("woven.wv", run_on(files).stdout)
    expect run_command("--run woven.wv") == CommandResult { stdout: result.stdout }
    expect run_on(files + demo_files("quarrel.wv")).stderr
      .contains("cycle: tidy.spaces -> audit.trace -> readonly.guard -> tidy.spaces")
  })
}

const formatter = `
  fn buffer.format(line) {
    return line
  }
  fn main() {
    print(buffer.format("x"))
  }
  `

const fancy = `
  plugin fancy
  around format on "buffer.format" (line) {
    return "<" + line + ">"
  }
  `

test "a replaced original is marked and left out, with no warning" with scenarios {
  files: Files = [("editor.wv", formatter), ("fancy.wv", fancy)]
  woven = `
    # buffer.format, from the outside in: # core editor.wv:1
    #   1. around fancy.format # fancy fancy.wv:2
    #   2. the original (never runs) # core editor.wv:1
    fn buffer.format(line) { # fancy fancy.wv:2
      return "<" + line + ">" # fancy fancy.wv:3
    } # fancy fancy.wv:4

    fn main() { # core editor.wv:4
      print(buffer.format("x")) # core editor.wv:5
    } # core editor.wv:6
    `
  with_tool(() => check_woven(files, woven))
}

test "the inner of two replacing hooks is marked, left out and flagged" with scenarios {
  plain = `
    plugin plain
    around format on "buffer.format" (line) {
      return "[" + line + "]"
    }
    `
  files: Files = [("editor.wv", formatter), ("fancy.wv", fancy), ("plain.wv", plain)]
  woven = `
    # buffer.format, from the outside in: # core editor.wv:1
    #   1. around fancy.format # fancy fancy.wv:2
    #   2. around plain.format (never runs) # plain plain.wv:2
    #   3. the original (never runs) # core editor.wv:1
    fn buffer.format(line) { # fancy fancy.wv:2
      return "<" + line + ">" # fancy fancy.wv:3
    } # fancy fancy.wv:4

    fn main() { # core editor.wv:4
      print(buffer.format("x")) # core editor.wv:5
    } # core editor.wv:6
    `
  warning = "plain.wv:2: warning: fancy.format doesn't proceed, so the hook plain.format never runs on buffer.format"
  with_tool(() => check_woven(files, woven, warning))
}

test "a hook that's shut off keeps its other functions, its globals and its helpers"
    with scenarios {
  editor = `
    fn buffer.format(line) {
      return line
    }
    fn buffer.open(path) {
      print("opened", path)
    }
    `
  trace = `
    plugin trace
    var calls = 0
    fn note() {
      calls = calls + 1
    }
    after all on "buffer.*" {
      note()
    }
    `
  files: Files = [("editor.wv", editor), ("fancy.wv", fancy), ("trace.wv", trace)]
  woven = `
    # buffer.format, from the outside in: # core editor.wv:1
    #   1. around fancy.format # fancy fancy.wv:2
    #   2. after trace.all (never runs) # trace trace.wv:6
    #   3. the original (never runs) # core editor.wv:1
    fn buffer.format(line) { # fancy fancy.wv:2
      return "<" + line + ">" # fancy fancy.wv:3
    } # fancy fancy.wv:4

    # buffer.open, from the outside in: # core editor.wv:4
    #   1. after trace.all # trace trace.wv:6
    #   2. the original # core editor.wv:4
    fn buffer.open(path) { # trace trace.wv:6
      var result = buffer.open__original(path) # trace trace.wv:6
      trace.note() # trace trace.wv:7
      return result # trace trace.wv:8
    } # trace trace.wv:8

    fn buffer.open__original(path) { # core editor.wv:4
      print("opened", path) # core editor.wv:5
    } # core editor.wv:6

    var trace.calls = 0 # trace trace.wv:2

    fn trace.note() { # trace trace.wv:3
      trace.calls = trace.calls + 1 # trace trace.wv:4
    } # trace trace.wv:5
    `
  warning = "trace.wv:6: warning: fancy.format doesn't proceed, so the hook trace.all never runs on buffer.format"
  with_tool(() => check_woven(files, woven, warning))
}

test "a hook that asks to be outside a replacing hook isn't shut off" with scenarios {
  trace = `
    plugin trace
    before all on "buffer.*" {
      print(hooked)
    }
    order trace outside fancy
    `
  files: Files = [("editor.wv", formatter), ("fancy.wv", fancy), ("trace.wv", trace)]
  woven = `
    # buffer.format, from the outside in: # core editor.wv:1
    #   1. before trace.all # trace trace.wv:2
    #   2. around fancy.format # fancy fancy.wv:2
    #   3. the original (never runs) # core editor.wv:1
    fn buffer.format(line) { # trace trace.wv:2
      print("buffer.format") # trace trace.wv:3
      return buffer.format__fancy__format(line) # trace trace.wv:4
    } # trace trace.wv:4

    fn buffer.format__fancy__format(line) { # fancy fancy.wv:2
      return "<" + line + ">" # fancy fancy.wv:3
    } # fancy fancy.wv:4

    fn main() { # core editor.wv:4
      print(buffer.format("x")) # core editor.wv:5
    } # core editor.wv:6
    `
  with_tool(() => check_woven(files, woven))
}

test "a `proceed` under `if false` shuts nothing off" with scenarios {
  hesitant = `
    plugin fancy
    around format on "buffer.format" (line) {
      if false {
        print(proceed(line))
      }
    }
    `
  files: Files = [("editor.wv", formatter), ("fancy.wv", hesitant)]
  woven = `
    # buffer.format, from the outside in: # core editor.wv:1
    #   1. around fancy.format # fancy fancy.wv:2
    #   2. the original # core editor.wv:1
    fn buffer.format(line) { # fancy fancy.wv:2
      if false { # fancy fancy.wv:3
        print(buffer.format__original(line)) # fancy fancy.wv:4
      } # fancy fancy.wv:5
    } # fancy fancy.wv:6

    fn buffer.format__original(line) { # core editor.wv:1
      return line # core editor.wv:2
    } # core editor.wv:3

    fn main() { # core editor.wv:4
      print(buffer.format("x")) # core editor.wv:5
    } # core editor.wv:6
    `
  with_tool(() => check_woven(files, woven))
}

test "a hook's one warning names its first function, and counts the others" with scenarios {
  editor = `
    fn ui.draw() { print("draw") }
    fn ui.beep() { print("beep") }
    fn ui.alert() { print("alert") }
    fn ui.flash() { print("flash") }
    fn main() {
      ui.draw()
      ui.beep()
      ui.alert()
      ui.flash()
    }
    `
  quiet = `
    plugin quiet
    around mute on "ui.beep", "ui.alert" { print("muted", hooked) }
    `
  calm = `
    plugin calm
    around still on "ui.beep", "ui.flash" { print("stilled", hooked) }
    order calm outside quiet
    `
  trace = `
    plugin trace
    before all on "ui.*" { print("trace", hooked) }
    `
  files: Files = [
    ("editor.wv", editor),
    ("quiet.wv", quiet),
    ("calm.wv", calm),
    ("trace.wv", trace),
  ]
  warnings = `
    quiet.wv:2: warning: calm.still doesn't proceed, so the hook quiet.mute never runs on ui.beep
    trace.wv:2: warning: calm.still doesn't proceed, so the hook trace.all never runs on ui.beep (and 2 more)
    `
  printed = "trace ui.draw; draw; stilled ui.beep; muted ui.alert; stilled ui.flash"
  with_tool(() => check_run(files, printed, warnings))
}

test "a cycle among hooks that would be shut off is still refused" with scenarios {
  trace = `
    plugin trace
    before one on "buffer.format" { print(1) }
    before two on "buffer.format" { print(2) }
    order fancy outside trace
    order trace.one before trace.two
    order trace.two before trace.one
    `
  files: Files = [("editor.wv", formatter), ("fancy.wv", fancy), ("trace.wv", trace)]
  error = """
    trace.wv:5: error: the requests for buffer.format form a cycle: trace.one -> trace.two -> trace.one
      trace.one has to be outside trace.two, to start before it: `order trace.one before trace.two` at trace.wv:5
      trace.two has to be outside trace.one, to start before it: `order trace.two before trace.one` at trace.wv:6
    """
  with_tool(() => check_refused(files, error))
}

test "a mistake in a hook that would be shut off is still an error" with scenarios {
  plain = `
    plugin plain
    around format on "buffer.format" (line) {
      return missing(line)
    }
    `
  files: Files = [("editor.wv", formatter), ("fancy.wv", fancy), ("plain.wv", plain)]
  error = """
    plain.wv:3: error: there's no function `missing` here
    """
  with_tool(() => check_refused(files, error))
}
