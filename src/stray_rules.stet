// Finds rules that were written at a choice, where a paper form prints them. Here a rule belongs to
// its question, so they wouldn't do what they seem to.
import unicode
import ./forms { Offer }
import ./lines { Cursor, Line, Mistake, quote }

// If the line is a `show if`, or a skip without `if`, returns the mistake that it would be for a
// choice to follow. `above` is what the lines before it offer.
pub fn below_choice(line: Line, label: Str, above: Offer) -> Mistake? {
  choices = above.choices()
  if choices.is_empty() { return none }

  var cursor = Cursor(line)
  if cursor.eat_keyword("show") {
    return line.mistake(
      "a `show if` between choices would apply to the whole question: "
        + "a single choice can't have a condition"
    )
  }

  if not cursor.eat_keyword("skip") or not cursor.eat_keyword("to") { return none }
  target = cursor.label()
  if not cursor.rest().is_empty() { return none }

  mend = advice(target, label, above, choices.value_at(choices.size - 1))
  line.mistake("a skip between choices would apply to everybody: {mend}")
}

// Fails if the choice on this line has the words `skip to`, and then `end` or a label.
pub fn refuse_in_choice(line: Line, label: Str, offer: Offer, positions: Map<Text, Size>) {
  for _, wording in offer.choices() {
    words = unicode.words(wording)
    for index in 2..words.size {
      (lead, verb) = unicode.split_suffix_where(words[index - 2], is_letter_or_digit)
      if not verb.equals_no_case_ascii("skip") or not words[index - 1].equals_no_case_ascii("to") {
        continue
      }

      target = target_in(words[index], positions) else continue
      before = "{words[..index - 2].join(" ")} {lead}"
      choice = unicode.trim(unicode.split_suffix_where(before, leads_to_skip).0)
      mend = advice(target, label, offer, if choice.is_empty() { "…" } else { choice })
      fail line.mistake("a skip in a choice's wording would apply to nobody: {mend}")
    }
  }
}

// Returns `end` or the label that the word begins with, in any case.
fn target_in(word: Str, positions: Map<Text, Size>) -> Text? {
  var name = unicode.split_prefix_where(word, c => is_letter_or_digit(c) or is_label_mark(c)).0
  loop {
    if positions.has(name) { return name }
    if name.equals_no_case_ascii("end") { return "end" }
    for label, _ in positions {
      if label.equals_no_case_ascii(name) { return label }
    }

    // A full stop can be part of a label, or can close the sentence.
    if not is_label_mark(Char(try name.bytes.last())) { return none }
    name = name[..name.size - 1]
  }
}

fn is_letter_or_digit(char: Char) -> Bool { unicode.is_letter(char) or unicode.is_digit(char) }

fn is_label_mark(char: Char) -> Bool { char is '.' | '-' | '_' }

// What a form prints between a choice and its skip.
fn leads_to_skip(char: Char) -> Bool { " →➔►>=-–—([,;:.".contains("{char}") }

fn advice(target: Str, label: Str, offer: Offer, choice: Str) -> Text {
  verb = if offer is :many_choices(_) { "has" } else { "is" }
  "write `skip to {target} if {label} {verb} {quote(choice)}` on a line of its own"
}
