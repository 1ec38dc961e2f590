// Runs the real command on some files, for the tests of any rule. Call these inside `with_tool`.
import server/scenarios { CommandResult, run_command, write_file }

// Each has a name and its text. The command is given them in this order.
pub type Files = List<(Str, Str)>

const demo = embed "../demo/"

// `names` has spaces between the names of files in demo/.
pub fn demo_files(names: Str) -> Files {
  names.words().map(name => {
    (_, bytes) = demo.first_where(file => file.0 == name) else panic("demo/ has no {name}")
    (name, bytes.utf8() else panic("{name} isn't text"))
  })
}

pub fn run_on(files: Files, options: Str = "") -> CommandResult {
  for (name, text) in files { write_file("{name}", text) }
  run_command("{options} {files.map(file => file.0).join(" ")}")
}

// Runs the files, and checks that the woven program prints the same when it's run by itself.
// `printed` has "; " between its lines.
pub fn check_run(files: Files, printed: Str, warnings: Str = "") {
  stdout = as_output(printed.replace("; ", "\n"))
  expect run_on(files, "--run") == CommandResult { stdout, stderr: as_output(warnings) }

  woven = run_on(files).stdout
  expect run_on([("woven.wv", woven)], "--run") == CommandResult { stdout }
}

// Weaves the files, whose program is given without the padding before its credits.
pub fn check_woven(files: Files, woven: Str, warnings: Str = "") {
  var stdout = ""
  for line in woven.lines() {
    stdout.add(match line.cut_last('#') {
      (code, some(credit)) => "{code.pad_end(62)}#{credit}\n"
      (_, none) => "\n"
    })
  }

  expect run_on(files) == CommandResult { stdout, stderr: as_output(warnings) }
}

pub fn check_refused(files: Files, messages: Str) {
  expect run_on(files) == CommandResult { exit_code: 1, stderr: as_output(messages) }
}

// Runs the files, whose program has to go wrong.
pub fn check_stopped(files: Files, printed: Str, messages: Str) {
  expect run_on(files, "--run")
    == CommandResult { exit_code: 4, stdout: as_output(printed), stderr: as_output(messages) }
}

fn as_output(lines: Str) -> Text {
  if lines.is_empty() { "" } else { "{lines}\n" }
}
