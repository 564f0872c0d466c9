// Splits a rulebook or a file of answers into words, numbers and symbols.
import scan

// Something wrong in a file, for its author to mend.
pub data Mistake { line: Int, message: Text }

pub type Kind = word | number | quoted | symbol | line_end | file_end

pub data Token { kind: Kind, text: Text = "", line: Int }

// The tokens of one file, and a position among them. The last token is always the file's end.
pub type Tokens { all: List<Token>, at: Size = 0 }

const blanks = ascii_set(" \t")
const digits = ascii_set("0123456789")
const word_bytes = ascii_set_where(byte => byte.is_letter() or byte.is_digit() or byte == '_')

// Longer symbols come first, so that "<=" isn't read as "<" and "=".
const symbols = "=> .. <= >= != < > = + - * / ( ) \{ } | , : ?"

fn read_token(edit input: scan.Scanner, line: Int) -> Token {
  start = input.offset()
  if not input.eat_while(digits).is_empty() {
    if input.rest.get(1) is some(next) and next.is_digit() and input.eat(".") {
      input.skip_while(digits)
    }

    return Token { kind: :number, text: input.text_since(start), line }
  }

  word = input.eat_while(word_bytes)
  if not word.is_empty() { return Token { kind: :word, text: word, line } }

  if input.eat("\"") {
    text = input.eat_until('"')
    if not input.eat("\"") {
      fail Mistake { line, message: "the closing quote is missing" }
    }

    if text.chars.any(char => char.is_unsafe_to_print()) {
      fail Mistake { line, message: "text in quotes can't hold a tab or a control character" }
    }

    return Token { kind: :quoted, text, line }
  }

  for symbol in symbols.words() {
    if input.eat(symbol) { return Token { kind: :symbol, text: symbol, line } }
  }

  char = input.peek() else panic("the caller saw more on this line")
  fail Mistake { line, message: "unexpected character `{char}`" }
}

// An editor may show a new line after any of these, and a comment would silently swallow that line.
fn is_other_line_break(char: Char) -> Bool {
  char is '\r' | '\u{b}' | '\u{c}' | '\u{85}' | '\u{2028}' | '\u{2029}'
}

// Comments and blank lines leave no tokens.
pub fn Tokens.new(text: Str) -> Tokens {
  var all = List<Token>()
  for index, source in text.trim_prefix("\u{feff}").lines() {
    if source.chars.first_where(is_other_line_break) is some(char) {
      code = "U+{Int(char).hex(4).upper_ascii()}"
      fail Mistake {
        line: index + 1,
        message: "a line has to end with LF or CR LF, and not with {code}",
      }
    }

    var input = scan.new(source)
    size_before = all.size
    loop {
      input.skip_while(blanks)
      if input.is_at_end() or input.eat("#") { break }
      all.push(read_token(edit input, index + 1))
    }

    if all.size > size_before { all.push(Token { kind: :line_end, line: index + 1 }) }
  }

  last_line = all.last()?.line else 1
  all.push(Token { kind: :file_end, line: last_line })
  Tokens { all }
}

pub fn Tokens.next(self) -> read Token { @all[@at] }

pub fn Tokens.rest_of_line(self) -> [Token] {
  rest = @all[@at..]
  rest[..rest.find_where(token => token.kind == :line_end) else rest.size]
}

// Returns whether these words and symbols come next. They're separated by spaces in `phrase`.
pub fn Tokens.sees(self, phrase: Str) -> Bool {
  for offset, part in phrase.words().list() {
    token = @all[@at + offset]
    if token.kind is not :word | :symbol or token.text != part { return false }
  }

  true
}

pub fn Tokens.eat(edit self, phrase: Str) -> Bool {
  if not @sees(phrase) { return false }
  @at += phrase.words().count()
  true
}

// Consumes the next token if it's of this kind, and returns its text.
pub fn Tokens.eat_kind(edit self, kind: Kind) -> Text? {
  require kind != :file_end

  if @next().kind != kind { return none }
  @at += 1
  @all[@at - 1].text
}

// Consumes a word and a colon if they come next, and returns the word.
pub fn Tokens.eat_label(edit self) -> Text? {
  label = @next().text
  if @next().kind == :word and @eat("{label} :") { label } else { none }
}

pub fn Tokens.mistake(self, message: Str) -> Mistake { Mistake { line: @next().line, message } }

pub fn Tokens.unexpected(self, wanted: Str) -> Mistake {
  found = match @next().kind {
    :word | :number | :symbol => "`{@next().text}`"
    :quoted => "text in quotes"
    :line_end => "the end of the line"
    :file_end => "the end of the file"
  }

  @mistake("expected {wanted}, but found {found}")
}

pub fn Tokens.need(edit self, phrase: Str) {
  if not @eat(phrase) { fail @unexpected("`{phrase}`") }
}

pub fn Tokens.need_kind(edit self, kind: Kind, wanted: Str) -> Text {
  require kind != :file_end

  @eat_kind(kind) else fail @unexpected(wanted)
}

pub fn Tokens.need_line_end(edit self) { _ = @need_kind(:line_end, "the end of the line") }

// Returns a number's text, with its minus sign if it has one.
pub fn Tokens.need_signed(edit self, wanted: Str) -> Text {
  sign = if @eat("-") { "-" } else { "" }
  "{sign}{@need_kind(:number, wanted)}"
}
