// Reads a pairs file, which declares what's the same in two forms. README.md gives the format.
import ./forms { Form }
import ./lines { Cursor, Line, quote }
import ./questionnaires { Allowed, Choice }
import ./versions { Both, Version }
import ./wording

pub data Pairs {
  questions: List<Named> = [],
  everywhere: List<Link> = [],
  allowed: Allowed = Map(),
}

// One question, by the positions of its copies in each form. A version that lacks it has none.
pub data Named { line: Int, positions: Both<List<Size>>, choices: List<Link> = [] }

// The keys of choices that are one answer. If a side has several, they're the parts of the other's.
pub type Link = Both<List<Text>>

pub fn parse(description: Str, forms: Both<Form>) -> Pairs {
  var labels = Both { paper: Labels(forms, :paper), online: Labels(forms, :online) }
  var pairs = Pairs {}, nearest: Heading? = none
  for line in lines.split(description) {
    var cursor = Cursor(line)
    if cursor.eat_keyword("question") {
      nearest = Heading { index: pairs.questions.size }
      positions = parse_question(edit cursor, edit labels, forms)
      pairs.questions.push(Named { line: line.number, positions })
    } else if cursor.eat_keyword("choice") {
      edit heading = nearest else fail line.mistake("a `choice` needs a `question` line above it")
      edit named = pairs.questions[heading.index]
      written = parse_wordings(edit cursor)
      check_offered(line, written, named.positions, forms)
      named.choices.push(link_of(line, written, edit heading.used))
    } else if cursor.eat_keyword("everywhere") {
      var used = none_used
      pairs.everywhere.push(link_of(line, parse_wordings(edit cursor), edit used))
    } else if cursor.eat_keyword("allow") {
      parse_allow(edit cursor, edit pairs.allowed)
    } else {
      positions = parse_only(edit cursor, edit labels)
      pairs.questions.push(Named { line: line.number, positions })
    }
  }

  pairs
}

// A `question` line, and the keys that the `choice` lines below it have named so far.
type Heading { index: Size, used: Both<Set<Text>> = none_used }

const none_used: Both<Set<Text>> = Both { paper: Set(), online: Set() }

// One version's questions by their labels, and those that have been named so far.
type Labels { version: Version, positions: Map<Text, Size>, named: Set<Size> = Set() }

fn Labels.new(forms: Both<Form>, version: Version) -> Labels {
  var positions = Map<Text, Size>()
  for position, question in forms.of(version).questions { positions[question.label] = position }
  Labels { version, positions }
}

fn Labels.parse_one(edit self, edit cursor: Cursor) -> Size {
  label = cursor.label()
  position = @positions.get(label)
    else fail cursor.mistake("no {@version.name} question has the label {label}")
  if not @named.add(position) {
    fail cursor.mistake("{@version.name} {label} is named twice")
  }

  position
}

fn Labels.parse_copies(edit self, edit cursor: Cursor) -> List<Size> {
  var positions: List<Size> = [@parse_one(edit cursor)]
  while cursor.eat_keyword("or") { positions.push(@parse_one(edit cursor)) }
  positions.sorted()
}

// Reads the rest of `question 4 or 6 = health`.
fn parse_question(
  edit cursor: Cursor,
  edit labels: Both<Labels>,
  forms: Both<Form>,
) -> Both<List<Size>> {
  paper = labels.paper.parse_copies(edit cursor)
  if not cursor.eat_symbol("=") { fail cursor.expected("`=`") }
  positions = Both { paper, online: labels.online.parse_copies(edit cursor) }
  cursor.expect_end()

  first = forms.paper.questions[positions.paper[0]]
  for version in Version.all {
    for position in positions.of(version) {
      other = forms.of(version).questions[position]
      if other.topic.kind == first.topic.kind { continue }
      fail cursor.mistake(
        "paper {first.label} takes {first.topic.kind.description}, "
          + "but {version.name} {other.label} takes {other.topic.kind.description}"
      )
    }
  }

  positions
}

// Reads `paper only 5` or `online only consent`.
fn parse_only(edit cursor: Cursor, edit labels: Both<Labels>) -> Both<List<Size>> {
  is_on_paper = cursor.eat_keyword("paper")
  if not is_on_paper and not cursor.eat_keyword("online") {
    fail cursor.expected(
      "`question`, `choice`, `everywhere`, `allow`, `paper only` or `online only`"
    )
  }

  cursor.expect_keyword("only")
  positions: Both<List<Size>> = if is_on_paper {
    Both { paper: [labels.paper.parse_one(edit cursor)], online: [] }
  } else {
    Both { paper: [], online: [labels.online.parse_one(edit cursor)] }
  }

  cursor.expect_end()
  positions
}

// Reads the rest of `allow online "Prefer not to say"`.
fn parse_allow(edit cursor: Cursor, edit allowed: Allowed) {
  is_on_paper = cursor.eat_keyword("paper")
  if not is_on_paper and not cursor.eat_keyword("online") {
    fail cursor.expected("`paper` or `online`")
  }

  text = cursor.quoted().replace("\t", " ")  // It's printed, like a wording in a form.
  cursor.expect_end()
  choice = Choice { version: if is_on_paper { :paper } else { :online }, key: wording.key(text) }
  if choice.key.is_empty() { fail cursor.mistake("the wording is missing") }
  if allowed.put(choice, text) is not none {
    fail cursor.mistake("the {choice.version.name} choice {quote(text)} is allowed twice")
  }
}

// Reads `"A" = "B" or "C"`.
fn parse_wordings(edit cursor: Cursor) -> Both<List<Text>> {
  paper = parse_parts(edit cursor)
  if not cursor.eat_symbol("=") { fail cursor.expected("`=`") }
  online = parse_parts(edit cursor)
  cursor.expect_end()
  if paper.size > 1 and online.size > 1 {
    fail cursor.mistake("only one side can have several choices")
  }

  Both { paper, online }
}

fn parse_parts(edit cursor: Cursor) -> List<Text> {
  var parts: List<Text> = [cursor.quoted()]
  while cursor.eat_keyword("or") { parts.push(cursor.quoted()) }
  parts
}

fn check_offered(
  line: Line,
  written: Both<List<Text>>,
  positions: Both<List<Size>>,
  forms: Both<Form>,
) {
  for version in Version.all {
    questions = forms.of(version).questions
    for text in written.of(version) {
      key = wording.key(text)
      if positions.of(version).any(position => questions[position].offer.has_choice(key)) {
        continue
      }

      labels = positions.of(version).map(position => questions[position].label)
      fail line.mistake("{version.name} {labels.join(" or ")} has no choice {quote(text)}")
    }
  }
}

// Adds the link's keys to those that are used.
fn link_of(line: Line, written: Both<List<Text>>, edit used: Both<Set<Text>>) -> Link {
  Both {
    paper: keys_of(line, :paper, written.paper, edit used.paper),
    online: keys_of(line, :online, written.online, edit used.online),
  }
}

fn keys_of(line: Line, version: Version, written: [Text], edit used: Set<Text>) -> List<Text> {
  written.map(text => {
    key = wording.key(text)
    if key.is_empty() { fail line.mistake("the wording is missing") }
    if not used.add(key) {
      fail line.mistake("the {version.name} choice {quote(text)} is named twice")
    }

    key
  })
}
