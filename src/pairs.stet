// Reads a pairs file, which declares what's the same in two forms. README.md gives the format.
import ./forms { Form }
import ./lines { Cursor }
import ./pairing { Both, Version }

pub data Pairs { questions: List<Named> = [] }

// One question, by the positions of its copies in each form. A version that lacks it has none.
pub data Named { line: Int, positions: Both<List<Size>> }

pub fn parse(description: Str, forms: Both<Form>) -> Pairs {
  var labels = Both { paper: Labels(forms, :paper), online: Labels(forms, :online) }
  var pairs = Pairs {}
  for line in lines.split(description) {
    var cursor = Cursor(line)
    if cursor.eat_keyword("question") {
      pairs.questions.push(Named {
        line: line.number,
        positions: parse_question(edit cursor, edit labels, forms),
      })
    } else {
      pairs.questions.push(Named {
        line: line.number,
        positions: parse_only(edit cursor, edit labels),
      })
    }
  }

  pairs
}

// One version's questions by their labels, and those that have been named so far.
type Labels { version: Version, positions: Map<Text, Size>, named: Set<Size> = Set() }

fn Labels.new(forms: Both<Form>, version: Version) -> Labels {
  var positions = Map<Text, Size>()
  for position, question in forms.of(version).questions { positions[question.label] = position }
  Labels { version, positions }
}

fn Labels.parse_one(edit self, edit cursor: Cursor) -> Size {
  label = cursor.label()
  position = @positions.get(label)
    else fail cursor.mistake("no {@version.name} question has the label {label}")
  if not @named.add(position) {
    fail cursor.mistake("{@version.name} {label} is named twice")
  }

  position
}

fn Labels.parse_copies(edit self, edit cursor: Cursor) -> List<Size> {
  var positions: List<Size> = [@parse_one(edit cursor)]
  while cursor.eat_keyword("or") { positions.push(@parse_one(edit cursor)) }
  positions.sorted()
}

// Reads the rest of `question 4 or 6 = health`.
fn parse_question(
  edit cursor: Cursor,
  edit labels: Both<Labels>,
  forms: Both<Form>,
) -> Both<List<Size>> {
  paper = labels.paper.parse_copies(edit cursor)
  if not cursor.eat_symbol("=") { fail cursor.expected("`=`") }
  positions = Both { paper, online: labels.online.parse_copies(edit cursor) }
  cursor.expect_end()

  first = forms.paper.questions[positions.paper[0]]
  for version in Version.all {
    for position in positions.of(version) {
      other = forms.of(version).questions[position]
      if other.topic.kind == first.topic.kind { continue }
      fail cursor.mistake(
        "paper {first.label} takes {first.topic.kind.description}, "
          + "but {version.name} {other.label} takes {other.topic.kind.description}"
      )
    }
  }

  positions
}

// Reads `paper only 5` or `online only consent`.
fn parse_only(edit cursor: Cursor, edit labels: Both<Labels>) -> Both<List<Size>> {
  is_on_paper = cursor.eat_keyword("paper")
  if not is_on_paper and not cursor.eat_keyword("online") {
    fail cursor.expected("`question`, `paper only` or `online only`")
  }

  cursor.expect_keyword("only")
  positions: Both<List<Size>> = if is_on_paper {
    Both { paper: [labels.paper.parse_one(edit cursor)], online: [] }
  } else {
    Both { paper: [], online: [labels.online.parse_one(edit cursor)] }
  }

  cursor.expect_end()
  positions
}
