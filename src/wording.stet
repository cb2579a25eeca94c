// Decides when two wordings are the same, which is how questions and choices are paired.
import unicode

// Wordings with the same key are the same. The key ignores what typesetting changes: case, spacing,
// the style of quotes and dashes, and closing punctuation. Every other mark counts, since "<5" and
// ">5" are different choices.
pub fn key(wording: Str) -> Text {
  var plain = ""
  for char in unicode.name_key(wording).chars {
    if not unicode.is_default_ignorable(char) { plain.push_char(without_typography(char)) }
  }

  (open, _) = unicode.split_suffix_where(plain, char => char.is_space() or is_closing_mark(char))
  var spaced = unicode.words(open).join(" ")
  while spaced.contains(". .") { spaced = spaced.replace(". .", "..") }
  without_optional_spaces(spaced.replace("...", "…"))
}

// The key of the question that a pairs file names in this place. No wording has a line break, so
// nothing else has this key.
pub fn declared_key(place: Size) -> Text { "\n{place}" }

pub fn is_declared(question_key: Str) -> Bool { question_key.starts_with("\n") }

// The same for a declared choice, or a part of one, given its wording in each version.
pub fn joint_key(on_paper: Str, online: Str) -> Text { "{on_paper}\n{online}" }

// Returns those two wordings, or none unless the choice is declared.
pub fn joint_wordings(choice_key: Str) -> (Str, Str)? {
  (on_paper, online) = choice_key.cut('\n')
  (on_paper, try online)
}

fn without_typography(char: Char) -> Char {
  match char {
    '‘' | '’' | '‚' | '‛' | '‹' | '›' | 'ʼ' | '＇' => '\''
    '“' | '”' | '„' | '\u{201f}' | '«' | '»' | '\u{ff02}' => '"'
    '−' => '-'
    else => if unicode.category(char) == :dash_punctuation { '-' } else { char }
  }
}

// The first and last code point of each range of marks such as `?`, `;` and `。`.
const closing_marks = unicode.property_ranges("Terminal_Punctuation") else panic("it's a property")

// The Greek semicolon has been normalized to a middle dot by now.
fn is_closing_mark(char: Char) -> Bool {
  char is '…' | '·' or closing_marks.chunks(2).any(range => range[0] <= Int(char) <= range[1])
}

// "15 - 64" is "15-64", but "1 5" isn't "15", and "1. 5" isn't "1.5".
fn without_optional_spaces(spaced: Str) -> Text {
  var tight = ""
  chars = spaced.char_list()
  for index, char in chars {
    is_optional = char == ' ' and (separates(chars[index - 1]) or separates(chars[index + 1]))
    if not is_optional { tight.push_char(char) }
  }

  tight
}

fn separates(char: Char) -> Bool {
  unicode.is_punctuation_or_symbol(char) and char is not '.' | ','
}

test "typesetting doesn't change a wording" {
  expect key("What’s  your AGE?") == key("what's your age")
  expect key("15–64\u{a0}years:") == key("15-64 years")
  expect key("Employ\u{ad}ed") == key("Employed")
  expect key("“Other” or ‘none’!") == key("\"Other\" or 'none'")
  expect key("Please say…") == key("Please say...")
  expect key("Cafe\u{301} ?") == key("Café")
}

test "a mark that carries meaning changes a wording" {
  expect key("<5") != key(">5")
  expect key("1.5 hours") != key("15 hours")
  expect key("1. 5 hours") != key("1.5 hours") and key("1 1/2") != key("11/2")
  expect key("5'") != key("5\"")
  expect key("resume") != key("résumé")
}

test "an ellipsis is three dots, wherever it is" {
  expect key("1…5") != key("1.5")
  expect key("Did … work last week?") == key("Did ... work last week?")
}

test "print and screen can have their own dashes, quotes and closing marks" {
  expect key("15–64") == key("15 - 64")
  expect key("−5 or less") == key("-5 or less")
  expect key("« Autre »") == key("\"Autre\"") and key("„Andere“") == key("\"Andere\"")
  expect key("年齢？") == key("年齢") and key("Married;") == key("Married")
}
