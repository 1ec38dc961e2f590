// The command: it reads the files, and prints the woven program or what's wrong.
import cli
import io
import printf
import ./linker
import ./parser
import ./printer
import ./problem { Problem }
import ./runner
import ./syntax { Source }
import ./weaver
import ./woven { Definition }

// Weaves plugins' hooks into a core program, and prints the result.
data Options {
  files: Files,  // the core's files and the plugins
  run: Bool,     // call the woven program's main() in place of printing it
}

type Files = List<cli.File> where it.size > 0

Options is cli.Cli { files as "FILE" }

fn read_sources(files: [cli.File]) -> List<Source> {
  var sources = List<Source>()
  for file in files {
    // The name goes into comments, where a line break would turn the rest of it into code.
    name = printf.replace_control_chars(file.text())
    sources.push(parser.parse(name, io.read_text(file.path())))
  }

  sources
}

// Returns none if the files have a mistake, which it prints after the warnings.
fn weave(files: [cli.File]) -> List<Definition>? {
  var warnings = List<Problem>()
  program = weaver.weave(linker.link(read_sources(files)), edit warnings) catch Problem(problem) {
    print_warnings(warnings)
    io.print_error(problem.describe("error"))
    return none
  }

  print_warnings(warnings)
  program
}

fn print_warnings(warnings: [Problem]) {
  for warning in warnings { io.print_error(warning.describe("warning")) }
}

fn run(program: [Definition]) -> u8 {
  runner.run(program) catch e {
    match e {
      runner.NoMain(_) => return io.report(1, "weave: the core has no `fn main()` to run")
      Problem(problem) => io.print_error(problem.describe("stopped"))
    }

    return 4
  }

  0
}

fn main() -> u8 {
  options = cli.read<Options>("weave") catch e { return cli.report(e) }
  outcome = weave(options.files) catch e { return io.report(2, "weave: {e}") }
  program = outcome else return 1
  if options.run { return run(program) }
  io.with_stdout(add => add(printer.print(program))) catch e {
    return io.report(3, "weave: the output is incomplete: {e}")
  }

  0
}
