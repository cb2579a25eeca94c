import ./forms { Span }
import ./testing/samples { Sketch }

fn mistake_in(description: Str) -> Text {
  _ = parse(description) catch e { return "{e.line}: {e.message}" }
  "none"
}

test "reads each kind of question" {
  form = parse("""
    # A comment
    question 1: Your name
      text

    question 2a: Temperature?
      number -40 to 50
    question work: Do you work?
      ( ) Yes
      () No # of hours
    question travel: How do you travel?
      [ ] Bus
      [] Train
    """)
  expect form.questions.map(question => question.label) == ["1", "2a", "work", "travel"]
  expect form.questions.map(question => question.topic.kind) == Kind.all
  expect form.questions[1].offer == :number(Span { low: -40, high: 50 })
  expect form.questions[2].offer.choices().values() == ["Yes", "No # of hours"]
  expect form.questions[3].offer.choices().size == 2
}

test "reads a file that was saved on Windows" {
  expect parse("\u{feff}question a: A\r\n text\r\n") == parse("question a: A\ntext")
}

test "a repeated wording is a new topic each time" {
  form = parse("question a: Specify\ntext\nquestion b: SPECIFY:\ntext")
  expect form.questions.map(question => question.topic.occurrence) == [1, 2]
}

test "a mistake in a question is reported with its line" {
  expect mistake_in("# Nothing") == "1: the form has no questions"
  expect mistake_in("text") == "1: expected `question LABEL: WORDING` at `text`"
  expect mistake_in("question a A") == "1: expected `:` at `A`"
  expect mistake_in("question : A") == "1: expected a question's label at `: A`"
  expect mistake_in("question a: ?") == "1: the wording is missing"
  reserved = each("end", "and", "or", "not")
  expect mistake_in("question {reserved}: A\ntext") == "1: `{reserved}` can't be a label"
  expect mistake_in("question a: A\ntext\n\nquestion a: B") == "4: another question has the label a"
}

test "a mistake in the answers is reported with its line" {
  expect mistake_in("question a: A") == "1: a needs choices, `number` or `text` below it"
  expect mistake_in("question a: A\n( ) X\n[ ] Y") == "3: this question already takes one choice"
  expect mistake_in("question a: A\ntext\ntext") == "3: this question already takes free text"
  expect mistake_in("question a: A\n( ) X\n( ) x.") == "3: this question already has that choice"
  expect mistake_in("question a: A\nnumber 2 to 1") == "2: the range 2 to 1 is backward"
  expect mistake_in("question a: A\nnumber 1") == "2: expected `to` at the end of the line"
  expect mistake_in("question a: A\nnumber 1 to 2.5")
    == "2: `2.5` isn't a whole number that fits in 64 bits"
  expect mistake_in("question a: A\ntext box") == "2: expected nothing more at `box`"
}

// Describes a form whose question c has this rule, on line 9.
fn with_rule(rule: Str) -> Text {
  """
    question age: Age
      number 0 to 120
    question a: A
      ( ) Yes
      ( ) Say "no" \\ maybe
    question b: B
      [ ] Bus
    question c: C
      {rule}
      number 0 to 9
    question d: D
      text
    """
}

fn condition_of(text: Str) -> Condition { parse(with_rule("show if {text}")).questions[3].shown_if }

test "`not` binds most tightly, and `or` least" {
  yes: Condition = :answer(1, :includes("yes"))
  bus: Condition = :answer(2, :includes("bus"))
  teen: Condition = :answer(0, :within(Span { low: 13, high: 19 }))
  expect condition_of(`not a is "YES" and b has "Bus" or age is 13 to 19`)
    == :any_of([:all_of([:opposite(yes), bus]), teen])
  expect condition_of(`a is not "Yes" and (b has "Bus" or age is 13 to 19)`)
    == :all_of([:opposite(yes), :any_of([bus, teen])])
}

test "a quoted choice can hold quotes and backslashes" {
  expect condition_of(`a is "Say \"no\" \\ maybe"`) == :answer(1, :includes(`say"no"\maybe`))
}

test "a skip can test its own question, and can lead to the end" {
  expect parse(with_rule("skip to d if c was asked\nskip to end")).questions[3].skips
    == [Skip { to: 4, condition: :answer(3, :anything) }, Skip { to: 5, condition: :all_of([]) }]
}

test "a rule can't look ahead or lead back" {
  expect mistake_in(with_rule("show if c = 1"))
    == "9: c hasn't been asked yet when this rule applies"
  expect mistake_in(with_rule("skip to end if d was asked"))
    == "9: d hasn't been asked yet when this rule applies"
  expect mistake_in(with_rule(each("skip to c", "skip to a")))
    == "9: a skip has to lead to a later question"
}

test "a mistake in a rule is reported with its line" {
  expect mistake_in(with_rule("skip to z")) == "9: no question has the label z"
  expect mistake_in(with_rule(`show if a is "No"`)) == `9: a has no choice "No"`
  expect mistake_in(with_rule(`show if a is "Yes`))
    == "9: expected a closing quote at the end of the line"
  expect mistake_in(with_rule("show if a is Yes"))
    == "9: expected a choice in double quotes at `Yes`"
  expect mistake_in(with_rule("show if a < 3")) == "9: expected `is` at `< 3`"
  expect mistake_in(with_rule(`show if b is "Bus"`)) == "9: expected `has` at `is \"Bus\"`"
  expect mistake_in(with_rule("show if (age > 3")) == "9: expected `)` at the end of the line"
  expect mistake_in(with_rule("skip to d when c = 1")) == "9: expected nothing more at `when c = 1`"
  expect mistake_in(with_rule("show if age > 3\nshow if age > 4"))
    == "10: this question already has a `show if`"
  expect mistake_in(with_rule("show if " + "(".repeat(5000)))
    == "9: the condition is nested too deeply"
}

test "a condition can be nested 1,000 deep" {
  expect mistake_in(with_rule("show if {"(".repeat(1000)}age > 3{")".repeat(1000)}")) == "none"
  expect mistake_in(with_rule("show if {"not ".repeat(1001)}age > 3"))
    == "9: the condition is nested too deeply"
}

test "a damaged description is read or refused, without a panic" (position: u16, byte: u8?) {
  var bytes =
    with_rule(`skip to d if not (a is one of "Yes" or age >= 15) and b has "Bus"`).into_bytes()
  index = Int(position) % bytes.size
  if byte is some(replacement) { bytes[index] = replacement } else { bytes.truncate(index) }
  _ = mistake_in(bytes.utf8_lossy())
}

test "a comment ends where its line does, even at a lone carriage return" {
  form = parse("question a: A\ntext\n# Everybody stops here.\rskip to end\nquestion b: B\ntext")
  expect form.questions[0].skips.size == 1
}

test "a line can be indented with no-break spaces" {
  expect mistake_in("question a: A\n\u{a0}\u{a0}text\n\u{a0}\n") == "none"
}

test "lines are numbered as in an editor" {
  expect mistake_in("question a: A\r\n\u{c}\ntext\rtext")
    == "4: this question already takes free text"
}

// What comes before a line of a description, and what ends it.
type Layout { has_comment: Bool, indent: u8, ending: u8 }

// Unicode's line breaks, and its other spaces.
const endings: List<Text> = ["\n", "\r\n", "\r", "\u{b}", "\u{c}", "\u{85}", "\u{2028}", "\u{2029}"]
const indents: List<Text> = ["", "  ", "\t", "\u{a0}", "\u{2003}", "\u{202f}", "\u{3000}"]

test "a form is the same however its lines are ended, indented and commented" (
  sketches: List<Sketch>,
  layouts: List<Layout>,
) {
  plain = samples.plan_of(sketches).description
  var laid_out = ""
  for index, line in plain.lines() {
    layout = layouts.get(index) else Layout { has_comment: false, indent: 0, ending: 0 }
    indent = indents[Int(layout.indent) % indents.size]
    ending = endings[Int(layout.ending) % endings.size]
    if layout.has_comment { laid_out.add("{indent}{ending}{indent}# A comment{ending}") }
    laid_out.add("{indent}{line}{indent}{ending}")
  }

  expect parse(laid_out) == parse(plain)
}

type BodyLine = choice | bare_skip | skip_if | comment

test "a skip without `if` is refused just between choices, and the advice ties it to one" (
  drawn: List<BodyLine>,
  takes_many: Bool,
) {
  body = if drawn.has(:choice) { drawn } else { drawn + [:choice] }
  (box, verb) = if takes_many { ("[ ]", "has") } else { ("( )", "is") }
  var description = "question a: A\n", expected = "none"
  for index, line in body {
    description.add(match line {
      :choice => "{box} Choice {index}\n"
      :bare_skip => "skip to end\n"
      :skip_if => "skip to end if a was asked\n"
      :comment => "# ( ) Skip to end\n"
    })

    if expected == "none"
        and line == :bare_skip
        and body[index..].has(:choice)
        and body[..index].find_last_where(each => each == :choice) is some(above) {
      expected = "{index + 2}: a skip between choices would apply to everybody: "
        + "write `skip to end if a {verb} \"Choice {above}\"` on a line of its own"
    }
  }

  expect mistake_in("{description}question b: B\n( ) Next") == expected
}

test "no rule that could be meant for one choice is applied to the whole question" (
  drawn: List<BodyLine>,
  place: u8,
  takes_many: Bool,
) {
  box = if takes_many { "[ ]" } else { "( )" }
  var body = List<Text>()
  for index, line in [BodyLine.choice, :choice] + drawn {
    body.insert(index / 2, match line {
      :choice => "{box} Choice {index}"
      :bare_skip => "skip to end"
      :skip_if => "skip to end if a was asked"
      :comment => "# show if z = 1"
    })
  }

  body.insert(Int(place) % (body.size + 1), "show if z = 1")
  start = "question z: Z\nnumber 0 to 1\nquestion a: A\n"
  (choices, rules) =
    (body.filter(line => line.starts_with(box)), body.filter(line => not line.starts_with(box)))
  for index, line in body {
    if line is "show if z = 1" | "skip to end"
        and body[..index].any(each => choices.has(each))
        and body[index..].any(each => choices.has(each)) {
      expect mistake_in(start + body.join("\n")).starts_with("{index + 4}: ")
      return
    }
  }

  expect parse(start + body.join("\n")) == parse(start + (choices + rules).join("\n"))
}

fn with_choice(text: Str) -> Text {
  "question a: A\n[ ] {text}\nquestion 3: B\ntext\nquestion Q4.b: C\ntext"
}

test "a choice that holds a skip is refused, however it's typeset" {
  (before, after) = each(("No → ", ""), ("No (", ")."), ("No->", "..."), ("No,\u{a0}", " - thanks"))
  words = each("skip to ", "SKIP  TO\t", "Skip\u{a0}to\u{2003}")
  (written, target) = each(("3", "3"), ("Q4.b", "Q4.b"), ("q4.B", "Q4.b"), ("END", "end"))
  expect mistake_in(with_choice("{before}{words}{written}{after}"))
    == "2: a skip in a choice's wording would apply to nobody: "
      + "write `skip to {target} if a has \"No\"` on a line of its own"
}

test "a skip is found anywhere in a choice" {
  text = each("Skip to 3", "Skip to 3 if not", "I skip to the chorus: skip to 3", "skip skip to 3")
  expect mistake_in(with_choice(text)).starts_with("2: a skip in a choice's wording")
}

test "a wording can speak of skipping, unless it's a choice that names a place to skip to" {
  rest = each("", " the end", " endings", " 30", " 3.5", " 3é", " Q4", "wards 3")
  expect mistake_in(with_choice("I skip to{rest}")) == "none"
  expect mistake_in(with_choice(each("Autoskip to 3", "Skip 3", "Skips to 3"))) == "none"
  expect mistake_in("question a: If not, skip to end\ntext") == "none"
}
