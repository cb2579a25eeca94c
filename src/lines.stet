// Reads the words, numbers and quoted wordings on one line of a form's description.
import scan
import unicode
import ./forms { Span }

pub data Mistake { line: Int, message: Text }

// `number` counts from 1. `text` has no spaces at either end.
pub data Line { number: Int, text: Str }

pub fn Line.mistake(self, message: Str) -> Mistake { Mistake { line: @number, message } }

// Leaves out blank lines and comments.
pub fn split(description: Str) -> List<Line> {
  var lines = List<Line>()
  for index, numbered in description.lines().flat_map(line => line.split('\r').list()) {
    for written in unicode.split_where(numbered, is_soft_break) {
      text = unicode.trim(written)
      if not text.is_empty() and not text.starts_with("#") {
        lines.push(Line { number: index + 1, text })
      }
    }
  }

  lines
}

// These end a line in pasted text, but an editor doesn't count them as it numbers the lines.
fn is_soft_break(char: Char) -> Bool {
  char is '\u{b}' | '\u{c}' | '\u{85}' | '\u{2028}' | '\u{2029}'
}

const word_bytes = ascii_set_where(c => c is 'a'..='z' | 'A'..='Z' | '0'..='9' | '_' | '.' | '-')

pub type Cursor { line: Line, scanner: scan.Scanner }

pub fn Cursor.new(line: Line) -> Cursor { Cursor { line, scanner: scan.new(line.text) } }

pub fn Cursor.mistake(self, message: Str) -> Mistake { @line.mistake(message) }

pub fn Cursor.expected(self, what: Str) -> Mistake {
  rest = @scanner.rest.trim()
  place = if rest.is_empty() { "the end of the line" } else { "`{rest}`" }
  @mistake("expected {what} at {place}")
}

pub fn Cursor.eat_symbol(edit self, symbol: Str) -> Bool { @scanner.eat_token(symbol) }

pub fn Cursor.eat_keyword(edit self, keyword: Str) -> Bool {
  @scanner.eat_keyword(keyword, word_bytes)
}

pub fn Cursor.expect_keyword(edit self, keyword: Str) {
  if not @eat_keyword(keyword) { fail @expected("`{keyword}`") }
}

pub fn Cursor.expect_end(edit self) {
  if @scanner.skip_to_token() is not none { fail @expected("nothing more") }
}

pub fn Cursor.label(edit self) -> Text {
  label = @scanner.eat_word(word_bytes)
  if label.is_empty() { fail @expected("a question's label") }
  label
}

pub fn Cursor.number(edit self) -> Int {
  word = @scanner.eat_word(word_bytes)
  if word.is_empty() { fail @expected("a whole number") }
  word.to_int() else fail @mistake("`{word}` isn't a whole number that fits in 64 bits")
}

// Reads `LOW to HIGH`.
pub fn Cursor.span(edit self) -> Span {
  low = @number()
  @expect_keyword("to")
  @span_from(low)
}

// Reads the HIGH of `LOW to HIGH`.
pub fn Cursor.span_from(edit self, low: Int) -> Span {
  high = @number()
  if low > high { fail @mistake("the range {low} to {high} is backward") }
  Span { low, high }
}

// Reads a wording in double quotes, in which a backslash escapes a quote or a backslash.
pub fn Cursor.quoted(edit self) -> Text {
  if not @eat_symbol("\"") { fail @expected("a choice in double quotes") }

  var text = ""
  while not @scanner.eat("\"") {
    if @scanner.eat(`\"`) {
      text.add("\"")
    } else if @scanner.eat(`\\`) {
      text.add(`\`)
    } else {
      text.push_char(@scanner.next() else fail @expected("a closing quote"))
    }
  }

  text
}

// Returns all that's left of the line.
pub fn Cursor.rest(edit self) -> Text { @scanner.eat_until('\n').trim() }

// Writes a wording the way that `Cursor.quoted` reads it.
pub fn quote(wording: Str) -> Text { `"` + wording.replace(`\`, `\\`).replace(`"`, `\"`) + `"` }
