// The command line, the exit codes and README.md's examples. These run the real main on a simulated
// machine, as the tests of each rule do through commands.tests.
import server/scenarios { CommandResult, run_command, start_command, write_file }
import ./commands { demo_files, run_on }

const readme: [u8] = embed "../README.md"
const example = embed "../example/"

// Sets up a machine with the tool on it, and one small core file.
pub fn with_tool(scene: fn()) {
  scenarios.run(main, autostart: false, files: [("core.wv", "var x = 1\n")], scene)
}

// Whether README.md introduces this text with a colon, and shows it indented.
fn is_shown(text: Str) -> Bool {
  block = text.lines().map(line => if line.is_empty() { "" } else { "    {line}" }).join("\n")
  readme.contains(":\n\n{block}\n\n")
}

test "the woven program goes to standard output" with scenarios {
  with_tool(() => {
    expect run_command("core.wv")
      == CommandResult { stdout: "{"var x = 1".pad_end(62)}# core core.wv:1\n" }
  })
}

test "an empty core is an empty program" with scenarios {
  with_tool(() => {
    write_file("empty.wv", "")
    expect run_command("empty.wv") == CommandResult {}
  })
}

test "a mistake in a file exits with 1, and prints no program" with scenarios {
  with_tool(() => {
    write_file("bad.wv", "\nvar = 1")
    expect run_command("core.wv bad.wv")
      == CommandResult { exit_code: 1, stderr: "bad.wv:2: error: expected a name, but found `=`\n" }
  })
}

test "a bad command line or an unreadable file exits with 2" with scenarios {
  with_tool(() => {
    expect run_command("x")
      == CommandResult { exit_code: 2, stderr: "weave: \"x\": no such file or folder\n" }
    expect run_command("").exit_code == 2
    expect run_command("--help").stdout.contains("usage")
  })
}

test "a file's name can't add a line to the program" with scenarios {
  with_tool(() => {
    write_file("a\nvar y = 2", "var x = 1")
    expect run_command("'a\nvar y = 2'").stdout.lines().size == 1
  })
}

test "a plugin whose lines end with CR alone isn't taken for one long comment" with scenarios {
  with_tool(() => {
    write_file("p.wv", "# Guards f.\rplugin p\raround h on \"f\" \{}\r")
    expect run_command("core.wv p.wv") == CommandResult {
      exit_code: 1,
      stderr: "p.wv:1: error: a line has to end with LF or CR LF, and not \"\\u\{d}\"\n",
    }
  })
}

test "a reader that goes away ends the tool with 141" with scenarios {
  with_tool(() => {
    process = start_command("core.wv")
    process.close_output()
    expect process.wait_for_exit(1m) == 141
  })
}

test "--run calls main, and exits with 4 if the program goes wrong" with scenarios {
  with_tool(() => {
    write_file("main.wv", "fn main() \{\nprint(x)\nprint(1 / 0) }")
    expect run_command("--run core.wv main.wv") == CommandResult {
      exit_code: 4,
      stdout: "1\n",
      stderr: "main.wv:3: stopped: can't work out 1 / 0\n",
    }

    expect run_command("--run core.wv")
      == CommandResult { exit_code: 1, stderr: "weave: the core has no `fn main()` to run\n" }
    write_file("main.wv", "fn main(argument) \{}")
    expect run_command("--run main.wv") == run_command("--run core.wv")
  })
}

test "the first example runs as the README shows it" with scenarios {
  with_tool(() => {
    for (name, bytes) in example {
      write_file("{name}", bytes)
      expect is_shown(bytes.utf8_lossy())
    }

    for arguments in ["editor.wv guard.wv", "--run editor.wv guard.wv"] {
      result = run_command(arguments)
      expect readme.contains("    ../tmp/weave {arguments}\n")
      expect result.exit_code == 0 and result.stderr == "" and is_shown(result.stdout)
    }
  })
}

test "the demo, as the README shows it" with scenarios {
  with_tool(() => {
    files = demo_files("editor.wv tidy.wv readonly.wv audit.wv")
    result = run_on(files, "--run")
    expect result.stdout.lines() == [
      "audit: buffer.open notes.txt",
      "opened notes.txt",
      "audit: buffer.save notes.txt",
      "tidy: trimming notes.txt",
      "wrote [buy milk] to notes.txt",
      "audit: save 1 gave true",
      "audit: buffer.save /etc/hosts",
      "readonly: refused /etc/hosts",
      "audit: save 2 gave false",
      "files written: 1",
    ]
    expect result.stderr.contains("tidy.wv:17: warning: the hook tidy.tabs matches nothing")

    write_file("woven.wv", run_on(files).stdout)
    expect run_command("--run woven.wv") == CommandResult { stdout: result.stdout }
    expect run_on(files + demo_files("quarrel.wv")).stderr
      .contains("cycle: tidy.spaces -> audit.trace -> readonly.guard -> tidy.spaces")
  })
}
