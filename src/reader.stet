// Reads the description of a form. README.md gives the format.
import ./conditions { Scope }
import ./forms { Choices, Condition, Form, Kind, Offer, Question, Skip, Topic }
import ./lines { Cursor, Line, Mistake }
import ./stray_rules
import ./wording

// These would be ambiguous as labels in a rule.
const reserved_words: List<Text> = ["and", "or", "not", "end"]

// A question's heading, and the lines below it.
type Block { heading: Line, label: Text, wording: Text, body: List<Line> = [] }

// Each question gets a topic of its own. Which are copies depends on the other version too.
pub fn parse(description: Str) -> Form {
  claim if succeeds { forms.has_distinct_topics(result.questions) }

  blocks = split_blocks(description)
  positions = positions_by_label(blocks)

  var questions = List<Question>(), occurrences = Map<(Text, Kind), Int>()
  for block in blocks {
    invariant every question in questions {
      question.skips.is_empty()
        and occurrences.get((question.topic.key, question.topic.kind)) is some(count)
        and question.topic.occurrence <= count
    }

    offer = parse_offer(block, positions)
    key = wording.key(block.wording)
    occurrences.increment((key, offer.kind()))
    topic = Topic { key, kind: offer.kind(), occurrence: occurrences[(key, offer.kind())] }
    questions.push(Question { label: block.label, wording: block.wording, topic, offer })
  }

  for position, block in blocks {
    scope = Scope { questions, positions, testable: position }
    shown_if = parse_show(block, scope)
    skips = parse_skips(block, position, Scope { ..scope, testable: position + 1 })
    questions[position].shown_if = shown_if
    questions[position].skips = skips
  }

  Form(questions)
}

fn split_blocks(description: Str) -> List<Block> {
  var blocks = List<Block>()
  for line in lines.split(description) {
    var cursor = Cursor(line)
    if cursor.eat_keyword("question") {
      label = cursor.label()
      if not cursor.eat_symbol(":") { fail cursor.expected("`:`") }
      blocks.push(Block { heading: line, label, wording: parse_wording(edit cursor) })
    } else {
      edit block = blocks.last() else fail cursor.expected("`question LABEL: WORDING`")
      block.body.push(line)
    }
  }

  if blocks.is_empty() {
    fail Mistake { line: 1, message: "the form has no questions" }
  }

  blocks
}

fn parse_wording(edit cursor: Cursor) -> Text {
  text = cursor.rest().replace("\t", " ")  // A report would garble a tab, as a control character.
  if wording.key(text).is_empty() { fail cursor.mistake("the wording is missing") }
  text
}

fn positions_by_label(blocks: [Block]) -> Map<Text, Size> {
  var positions = Map<Text, Size>()
  for position, block in blocks {
    if reserved_words.has(block.label) {
      fail block.heading.mistake("`{block.label}` can't be a label")
    }

    if positions.put(block.label, position) is not none {
      fail block.heading.mistake("another question has the label {block.label}")
    }
  }

  positions
}

fn parse_offer(block: Block, positions: Map<Text, Size>) -> Offer {
  var offer: Offer? = none, stray: Mistake? = none
  for line in block.body {
    if stray is none and offer is some(so_far) {
      stray = stray_rules.below_choice(line, block.label, so_far)
    }

    if begins_with(line, "show") or begins_with(line, "skip") { continue }
    addition = parse_offer_line(line)
    stray_rules.refuse_in_choice(line, block.label, addition, positions)
    if edit offer is some(so_far) {
      add_choice(edit so_far, addition, line)
      if stray is some(mistake) { fail mistake }  // It wasn't below the last choice.
    } else {
      offer = addition
    }
  }

  offer else fail block.heading.mistake("{block.label} needs choices, `number` or `text` below it")
}

fn parse_offer_line(line: Line) -> Offer {
  var cursor = Cursor(line)
  offer: Offer = if cursor.eat_symbol("( )") or cursor.eat_symbol("()") {
    :one_choice(parse_choice(edit cursor))
  } else if cursor.eat_symbol("[ ]") or cursor.eat_symbol("[]") {
    :many_choices(parse_choice(edit cursor))
  } else if cursor.eat_keyword("number") {
    :number(cursor.span())
  } else if cursor.eat_keyword("text") {
    :free_text
  } else {
    fail cursor.expected("`( )`, `[ ]`, `number`, `text`, `show if` or `skip to`")
  }

  cursor.expect_end()
  offer
}

fn parse_choice(edit cursor: Cursor) -> Choices {
  text = parse_wording(edit cursor)
  Map.of_pairs([(wording.key(text), text)])
}

fn add_choice(edit offer: Offer, addition: Offer, line: Line) {
  if offer.kind() != addition.kind() or addition.choices().is_empty() {
    fail line.mistake("this question already takes {offer.kind().description}")
  }

  for key, text in addition.choices() {
    if offer.has_choice(key) { fail line.mistake("this question already has that choice") }
    offer.add_choice(key, text)
  }
}

fn begins_with(line: Line, keyword: Str) -> Bool {
  var cursor = Cursor(line)
  cursor.eat_keyword(keyword)
}

fn parse_show(block: Block, scope: Scope) -> Condition {
  var shown_if: Condition? = none
  for line in block.body {
    var cursor = Cursor(line)
    if not cursor.eat_keyword("show") { continue }
    if shown_if is not none { fail line.mistake("this question already has a `show if`") }
    cursor.expect_keyword("if")
    shown_if = conditions.parse(edit cursor, scope)
    cursor.expect_end()
  }

  shown_if else :all_of([])
}

fn parse_skips(block: Block, position: Size, scope: Scope) -> List<Skip> {
  claim if succeeds {
    every skip in result { skip.to > position }
  }

  var skips = List<Skip>()
  for line in block.body {
    var cursor = Cursor(line)
    if not cursor.eat_keyword("skip") { continue }
    cursor.expect_keyword("to")
    to = if cursor.eat_keyword("end") { scope.questions.size } else { scope.position(edit cursor) }
    if to <= position { fail line.mistake("a skip has to lead to a later question") }

    var condition: Condition = :all_of([])
    if cursor.eat_keyword("if") { condition = conditions.parse(edit cursor, scope) }
    cursor.expect_end()
    skips.push(Skip { to, condition })
  }

  skips
}
