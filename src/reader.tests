import ./forms { Span }

fn mistake_in(description: Str) -> Text {
  _ = parse(description) catch e { return "{e.line}: {e.message}" }
  "none"
}

test "reads each kind of question" {
  form = parse("""
    # A comment
    question 1: Your name
      text

    question 2a: Temperature?
      number -40 to 50
    question work: Do you work?
      ( ) Yes
      () No # of hours
    question travel: How do you travel?
      [ ] Bus
      [] Train
    """)
  expect form.questions.map(question => question.label) == ["1", "2a", "work", "travel"]
  expect form.questions.map(question => question.topic.kind) == Kind.all
  expect form.questions[1].offer == :number(Span { low: -40, high: 50 })
  expect form.questions[2].offer.choices()[1]
    == Choice { wording: "No # of hours", key: "no # of hours" }
  expect form.questions[3].offer.choices().size == 2
}

test "reads a file that was saved on Windows" {
  expect parse("\u{feff}question a: A\r\n text\r\n") == parse("question a: A\ntext")
}

test "a repeated wording is a new topic each time" {
  form = parse("question a: Specify\ntext\nquestion b: SPECIFY:\ntext")
  expect form.questions.map(question => question.topic.occurrence) == [1, 2]
}

test "a mistake in a question is reported with its line" {
  expect mistake_in("# Nothing") == "1: the form has no questions"
  expect mistake_in("text") == "1: expected `question LABEL: WORDING` at `text`"
  expect mistake_in("question a A") == "1: expected `:` at `A`"
  expect mistake_in("question : A") == "1: expected a question's label at `: A`"
  expect mistake_in("question a: ?") == "1: the wording is missing"
  expect mistake_in("question end: A\ntext") == "1: `end` can't be a label"
  expect mistake_in("question a: A\ntext\n\nquestion a: B") == "4: another question has the label a"
}

test "a mistake in the answers is reported with its line" {
  expect mistake_in("question a: A") == "1: a needs choices, `number` or `text` below it"
  expect mistake_in("question a: A\n( ) X\n[ ] Y") == "3: this question already takes one choice"
  expect mistake_in("question a: A\ntext\ntext") == "3: this question already takes free text"
  expect mistake_in("question a: A\n( ) X\n( ) x.") == "3: this question already has that choice"
  expect mistake_in("question a: A\nnumber 2 to 1") == "2: the range 2 to 1 is backward"
  expect mistake_in("question a: A\nnumber 1") == "2: expected `to` at the end of the line"
  expect mistake_in("question a: A\nnumber 1 to 2.5")
    == "2: `2.5` isn't a whole number that fits in 64 bits"
  expect mistake_in("question a: A\ntext box") == "2: expected nothing more at `box`"
}
