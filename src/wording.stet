// Decides when two wordings are the same, which is how questions and choices are paired.
import unicode

const closing_marks = ascii_set("?.:! ")

// Wordings with the same key are the same. The key ignores what typesetting changes: case, spacing,
// the style of quotes and dashes, and closing punctuation. Every other mark counts, since "<5" and
// ">5" are different choices.
pub fn key(wording: Str) -> Text {
  var plain = ""
  for char in unicode.name_key(wording).chars {
    if not unicode.is_default_ignorable(char) { plain.push_char(without_typography(char)) }
  }

  var spaced = unicode.words(plain).join(" ")
  while spaced.bytes.last() is some(last) and closing_marks.has(last) { _ = spaced.pop() }
  spaced
}

table without_typography(char: Char) -> Char {
  '‘' or '’'              => '\''
  '“' or '”'              => '"'
  '\u{2010}'..='\u{2015}' => '-'
  '…'                     => '.'
  else                    => char
}

test "typesetting doesn't change a wording" {
  expect key("What’s  your AGE?") == key("what's your age")
  expect key("15–64\u{a0}years:") == key("15-64 years")
  expect key("Employ\u{ad}ed") == key("Employed")
  expect key("“Other” or ‘none’!") == key("\"Other\" or 'none'")
  expect key("Please say…") == key("Please say...")
  expect key("Cafe\u{301} ?") == key("Café")
}

test "a mark that carries meaning does" {
  expect key("<5") != key(">5")
  expect key("1.5 hours") != key("15 hours")
  expect key("resume") != key("résumé")
}

test "an ellipsis is three dots, wherever it is" {
  expect key("1…5") != key("1.5")
  expect key("Did … work last week?") == key("Did ... work last week?")
}

test "print and screen can have their own dashes, quotes and closing marks" {
  expect key("15–64") == key("15 - 64")
  expect key("−5 or less") == key("-5 or less")
  expect key("« Autre »") == key("\"Autre\"") and key("„Andere“") == key("\"Andere\"")
  expect key("年齢？") == key("年齢") and key("Married;") == key("Married")
}
