// What the tests of several modules share.
import system { FakeStdout }
import ./linker
import ./parser
import ./printer
import ./problem { Problem }
import ./runner
import ./syntax { Source }
import ./weaver
import ./woven { Definition }

// The files are named a, b, c and so on.
pub fn parse_all(texts: [Str]) -> List<Source> {
  var sources = List<Source>()
  for at, text in texts { sources.push(parser.parse("{Char(u8('a' + at))}", text)) }
  sources
}

// A place in those files, which messages and credits write as b:3. `file` is a position.
pub data Place { file: Size, line: Int }

pub fn Place.new(text: Str) -> Place {
  Place { file: Int(text[0]) - 'a', line: text[2..].to_int() else panic("{text} isn't a place") }
}

pub fn line_at(place: Place, texts: [Str]) -> Text { texts[place.file].lines()[place.line - 1] }

pub fn weave(texts: [Str]) -> List<Definition> {
  var warnings = List<Problem>()
  weaver.weave(linker.link(parse_all(texts)), edit warnings)
}

pub fn warnings_in(texts: [Str]) -> List<Text> {
  var warnings = List<Problem>()
  _ = weaver.weave(linker.link(parse_all(texts)), edit warnings)
  warnings.map(warning => warning.describe("warning"))
}

// Returns the woven program, without the padding before its credits.
pub fn woven_text(texts: [Str]) -> Text {
  printed = printer.print(weave(texts))
  printed.lines()
    .map(line => match line.cut_last('#') {
      (code, some(credit)) => "{code.trim_end()} #{credit}"
      (blank, none) => "{blank}"
    })
    .join("\n")
}

pub fn error_in(texts: [Str]) -> Text {
  _ = woven_text(texts) catch e { return e.describe("error") }
  "no error"
}

type Transcript { lines: List<Text> = [] }

Transcript is Console {
  fn print(edit self, line: Str) { @lines.push(line) }
  forward line
}

// Weaves and runs the files. Returns the lines that they print, and why they stopped early.
pub fn output_of(texts: [Str]) -> Text {
  var transcript = Transcript {}, ending = List<Text>()
  with Console = edit transcript, Stdout = FakeStdout.new() {
    runner.run(weave(texts)) catch Problem(e) { ending.push(e.describe("stopped")) }
  }

  (transcript.lines + ending).join("; ")
}
