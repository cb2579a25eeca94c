import ./lines { Mistake }
import ./testing/stages { read_both }

fn read(description: Str) -> Pairs {
  paper = """
    question 1: Age
      number 0 to 120
    question 2: Child's health
      ( ) Good
      ( ) Poor
    question 3: Adult's health
      ( ) Good
      ( ) Fair
    """
  online = """
    question only: Years
      number 0 to 120
    question 2: Health
      ( ) Good
      ( ) "Bad"
    """
  parse(description, read_both(paper, online))
}

fn refusal(description: Str) -> Text {
  _ = read(description) catch Mistake { line, message } { return "{line}: {message}" }
  "accepted"
}

test "a line names a question's copies in each version, or in just one" {
  expect read("# Ours\n\n  question 3 or 2=2\r\npaper only 1\n\tonline  only only").questions == [
    Named { line: 3, positions: Both { paper: [1, 2], online: [1] } },
    Named { line: 4, positions: Both { paper: [0], online: [] } },
    Named { line: 5, positions: Both { paper: [], online: [0] } },
  ]
}

test "a file can declare nothing" { expect read(each("", "# Not yet\n")) == Pairs {} }

test "a line that can't be read is refused" {
  expect refusal("\n1 = only").starts_with("2: expected `question`, ")
  expect refusal("question 1 only") == "1: expected `=` at `only`"
  expect refusal("question 1 =") == "1: expected a question's label at the end of the line"
  expect refusal("question 1 = only # Age") == "1: expected nothing more at `# Age`"
  expect refusal("paper 1") == "1: expected `only` at `1`"
  expect refusal("paper only 2 or 3") == "1: expected nothing more at `or 3`"
}

test "a label has to be in the version on its side" {
  expect refusal("question only = 1") == "1: no paper question has the label only"
  expect refusal(each("question 2 = 3", "online only 3")) == "1: no online question has the label 3"
}

test "a label can't be named twice" {
  expect refusal("question 2 or 2 = 2") == "1: paper 2 is named twice"
  expect refusal("question 2 = 2\nquestion 3 = 2") == "2: online 2 is named twice"
  expect refusal("paper only 1\nquestion 1 = only") == "2: paper 1 is named twice"
}

test "a question takes one kind of answer" {
  expect refusal("question 1 = 2") == "1: paper 1 takes a number, but online 2 takes one choice"
  expect refusal("question 1 or 2 = only")
    == "1: paper 1 takes a number, but paper 2 takes one choice"
}

const health = "question 2 or 3 = 2\n"

test "a choice belongs to the nearest question line, and is matched as in a form" {
  description = "question 1 = only\n{health}" + `choice "POOR." or "fair" = "\"Bad\""`
  expect read(description).questions.map(named => named.choices)
    == [[], [Both { paper: ["poor", "fair"], online: [`"bad"`] }]]

  across = read(`question 2 = 2` + "\npaper only 3\n" + `choice "Poor" = "Good"`)
  expect across.questions.map(named => named.choices.size) == [1, 0]
}

test "a choice needs a question line above it" {
  expect refusal(each("", "paper only 2") + "\n" + `choice "Good" = "Good"`)
    == "2: a `choice` needs a `question` line above it"
}

test "a choice line that can't be read is refused" {
  expect refusal(health + `choice Good = Good`).starts_with("2: expected a choice in double quotes")
  expect refusal(health + `choice "Good" "Good"`).starts_with("2: expected `=`")
  expect refusal(health + `choice "Good" = "Good", "Bad"`).starts_with("2: expected nothing more")
}

test "one of that side's copies has to offer a choice" {
  expect refusal(health + `choice "Good" = "Poor"`) == `2: online 2 has no choice "Poor"`
  expect refusal(health + `choice "" = "Good"`) == `2: paper 2 or 3 has no choice ""`
  expect refusal("question 1 = only\n" + `choice "1" = "1"`) == `2: paper 1 has no choice "1"`
}

test "a choice can be named once on each side of a question" {
  expect refusal(health + `choice "Good" = "Good"`) == "accepted"
  expect refusal(health + `choice "Poor" or "poor" = "Good"`)
    == `2: the paper choice "poor" is named twice`
  expect refusal(health + `choice "Poor" = "Good"` + "\n" + `choice "Fair" = "good"`)
    == `3: the online choice "good" is named twice`
}

test "only one side can have parts" {
  expect refusal(health + `choice "Poor" or "Fair" = "Good" or "\"Bad\""`)
    == "2: only one side can have several choices"
}

test "everywhere lines can name any choices, and don't part a choice from its question" {
  declared = read(
    health + """
      everywhere "Don't know" = "Not sure" or "Refused"
      everywhere "Don't know" = "Good"
      choice "Good" = "Good"
      """
  )
  expect declared.everywhere.map(link => link.online) == [["not sure", "refused"], ["good"]]
  expect declared.questions[0].choices.size == 1
}

test "an everywhere line is held to the rules of a choice line" {
  expect refusal(`everywhere "A" or "B" = "C" or "D"`)
    == "1: only one side can have several choices"
  expect refusal(`everywhere "A" = "B" or "b"`) == `1: the online choice "b" is named twice`
  expect refusal(`everywhere "A" = " "`) == "1: the wording is missing"
}

test "allow lines keep their order and wording, and don't part a choice from its question" {
  declared = read(
    `allow online "No\"thing"`
      + "\n{health}  allow  paper\t\"NOT\tsure.\"\n"
      + `choice "Good" = "Good"`
  )
  expect declared.allowed.into_list() == [
    (Choice { version: :online, key: `no"thing` }, `No"thing`),
    (Choice { version: :paper, key: "not sure" }, "NOT sure."),
  ]
  expect declared.questions[0].choices.size == 1
}

test "an allow line that can't be read is refused" {
  expect refusal(`allow "A"`) == "1: expected `paper` or `online` at `\"A\"`"
  expect refusal("allow paper A") == "1: expected a choice in double quotes at `A`"
  expect refusal(`allow paper "A`) == "1: expected a closing quote at the end of the line"
  expect refusal(`allow paper "A" or "B"`) == "1: expected nothing more at `or \"B\"`"
}

test "an allow line with an empty wording is refused" {
  expect refusal("allow online \"{each("", " ", "?")}\"") == "1: the wording is missing"
}

test "a choice can be allowed once for each version" {
  both = `allow online "A"` + "\n" + `allow paper "A"` + "\n"
  expect refusal(both) == "accepted"
  expect refusal(both + `allow online "a."`) == `3: the online choice "a." is allowed twice`
}
