// Splits a file into tokens, and spells a text so that it reads back as the same token.
import scan
import ./problem { Problem }

pub type Kind =
  | name(Text)    // It may have dots inside, as buffer.save does.
  | symbol(Text)  // punctuation, or a reserved word
  | number(Int)
  | text(Text)
  | line_end
  | file_end

pub data Token { kind: Kind, line: Int }

const name_starts = ascii_set_where(c => c is 'a'..='z' | 'A'..='Z' | '_')
pub const name_bytes = ascii_set_where(c => c is 'a'..='z' | 'A'..='Z' | '0'..='9' | '_' | '.')
const blanks = ascii_set(" \t")

const reserved_words: List<Text> = [
  "fn", "var", "if", "else", "while", "return", "true", "false", "nil", "and", "or", "not",
  "proceed", "hooked",
]

// A longer symbol comes before any that it starts with.
const punctuation: List<Text> = [
  "==",
  "!=",
  "<=",
  ">=",
  "->",
  "<",
  ">",
  "=",
  "+",
  "-",
  "*",
  "/",
  "%",
  "(",
  ")",
  "\{",
  "}",
  ",",
]

type Lexer { file: Str, input: scan.Scanner, line: Int = 1 }

fn Lexer.problem(self, message: Str) -> Problem { Problem { file: @file, line: @line, message } }

// The last token is always :file_end. A line break inside parentheses makes no token.
pub fn tokenize(file: Str, source: Str) -> List<Token> {
  var lexer = Lexer { file, input: scan.new(source.trim_prefix("\u{feff}")) }
  var tokens = List<Token>(), open_parentheses = 0
  loop {
    line = lexer.line
    kind = lexer.next_kind()
    match kind {
      :symbol("(") => open_parentheses += 1
      :symbol(")") => open_parentheses -= 1
      :line_end if open_parentheses > 0 => continue
      else => {}
    }

    tokens.push(Token { kind, line })
    if kind is :file_end { return tokens }
  }
}

fn Lexer.next_kind(edit self) -> Kind {
  @input.skip_while(blanks)
  if @input.eat("#") { _ = @input.eat_chars_while(c => not is_line_break(c)) }
  first = @input.peek() else return :file_end
  if @input.eat("\n") or @input.eat("\r\n") {
    @line += 1
    return :line_end
  }

  if is_line_break(first) {
    fail @problem("a line has to end with LF or CR LF, and not {quote("{first}")}")
  }

  if @input.eat("\"") { return :text(@rest_of_text()) }
  word = @input.eat_while(name_bytes)
  if not word.is_empty() { return @classify(word) }
  for symbol in punctuation {
    if @input.eat(symbol) { return :symbol(symbol) }
  }

  fail @problem("unexpected character {quote("{first}")}")
}

// Editors disagree on all but the first, so code after one may or may not look like a new line.
fn is_line_break(c: Char) -> Bool {
  c is '\n' | '\r' | '\u{b}' | '\u{c}' | '\u{85}' | '\u{2028}' | '\u{2029}'
}

fn Lexer.classify(self, word: Str) -> Kind {
  if word.bytes.all(byte => byte.is_digit()) {
    return :number(word.to_int() else fail @problem("{word} doesn't fit in 64 bits"))
  }

  is_name = word.split('.').all(part => part.get(0) is some(first) and name_starts.has(first))
  if not is_name {
    fail @problem("`{word}` is neither a name nor a whole number")
  }

  if reserved_words.any(reserved => reserved == word) { :symbol(word) } else { :name(word) }
}

// Reads what follows an opening quote.
fn Lexer.rest_of_text(edit self) -> Text {
  var text = ""
  loop {
    text.add(@input.eat_chars_while(c => c is not '"' | '\\' | '\n'))
    if @input.eat("\"") { return text }
    if not @input.eat("\\") { fail @problem("this text has no closing quote") }
    text.push_char(
      @escaped_char() else fail @problem(
        `the escapes in a text are \n, \t, \", \\ and a code point such as \u{1b}`
      )
    )
  }
}

fn Lexer.escaped_char(edit self) -> Char? {
  if @input.eat("n") { return '\n' }
  if @input.eat("t") { return '\t' }
  if @input.eat("\"") { return '"' }
  if @input.eat("\\") { return '\\' }
  if not @input.eat(`u{`) { return none }
  code = try @input.eat_while(name_bytes).parse_digits(16)
  if not @input.eat("}") { return none }
  Char.of(try u32.of(code))
}

// Escapes whatever could start a new line or redraw this one, so that a text can't forge a credit.
pub fn quote(text: Str) -> Text {
  var quoted = "\""
  for c in text.chars {
    match c {
      '\n' => quoted.add(`\n`)
      '\t' => quoted.add(`\t`)
      '"' | '\\' => quoted.add("\\{c}")
      _ if c.is_unsafe_to_print() => quoted.add("\\u\{{Int(c).hex(1)}}")
      else => quoted.push_char(c)
    }
  }

  quoted + "\""
}
