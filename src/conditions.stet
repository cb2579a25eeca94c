// Reads the condition in a `show if` or a `skip to … if`.
import ./forms { Condition, Question, Span }
import ./lines { Cursor }
import ./wording

// What a condition can refer to. Only the first `testable` questions have been asked by then.
pub data Scope { questions: [Question], positions: read Map<Text, Size>, testable: Size }

// Reads a label, and returns the position of its question.
pub fn Scope.position(self, edit cursor: Cursor) -> Size {
  label = cursor.label()
  @positions.get(label) else fail cursor.mistake("no question has the label {label}")
}

pub fn parse(edit cursor: Cursor, scope: Scope) -> Condition {
  parse_or(edit cursor, scope) catch TooDeep {} {
    fail cursor.mistake("the condition is nested too deeply")
  }
}

fn parse_or(edit cursor: Cursor, scope: Scope) -> Condition {
  var parts: List<Condition> = [parse_and(edit cursor, scope)]
  while cursor.eat_keyword("or") { parts.push(parse_and(edit cursor, scope)) }
  if parts.size == 1 { parts.remove(0) } else { :any_of(parts) }
}

fn parse_and(edit cursor: Cursor, scope: Scope) -> Condition {
  var parts: List<Condition> = [parse_operand(edit cursor, scope)]
  while cursor.eat_keyword("and") { parts.push(parse_operand(edit cursor, scope)) }
  if parts.size == 1 { parts.remove(0) } else { :all_of(parts) }
}

fn parse_operand(edit cursor: Cursor, scope: Scope) -> Condition {
  // Keeps this, and everything that walks a condition, within the stack. The innermost test takes a
  // level of its own.
  max_depth 1001

  if cursor.eat_keyword("not") { return :opposite(parse_operand(edit cursor, scope)) }
  if not cursor.eat_symbol("(") { return parse_test(edit cursor, scope) }

  inner = parse_or(edit cursor, scope)
  if not cursor.eat_symbol(")") { fail cursor.expected("`)`") }
  inner
}

fn parse_test(edit cursor: Cursor, scope: Scope) -> Condition {
  position = scope.position(edit cursor)
  question = scope.questions[position]
  if position >= scope.testable {
    fail cursor.mistake("{question.label} hasn't been asked yet when this rule applies")
  }

  if cursor.eat_keyword("was") {
    cursor.expect_keyword("asked")
    return :answer(position, :anything)
  }

  match question.topic.kind {
    :free_text => fail cursor.expected("`was asked`")
    :number => parse_number_test(edit cursor, position)
    :one_choice => {
      cursor.expect_keyword("is")
      is_negated = cursor.eat_keyword("not")
      negate_if(is_negated, parse_choices(edit cursor, position, question))
    }
    :many_choices => {
      cursor.expect_keyword("has")
      parse_choices(edit cursor, position, question)
    }
  }
}

fn negate_if(is_negated: Bool, take condition: Condition) -> Condition {
  if is_negated { :opposite(condition) } else { condition }
}

fn parse_number_test(edit cursor: Cursor, position: Size) -> Condition {
  if cursor.eat_symbol("<=") { return within(position, at_most(cursor.number())) }
  if cursor.eat_symbol(">=") { return within(position, at_least(cursor.number())) }
  if cursor.eat_symbol("<") { return answered_outside(position, at_least(cursor.number())) }
  if cursor.eat_symbol(">") { return answered_outside(position, at_most(cursor.number())) }
  if cursor.eat_symbol("=") { return within(position, exactly(cursor.number())) }
  if cursor.eat_symbol("!=") { return :opposite(within(position, exactly(cursor.number()))) }
  if not cursor.eat_keyword("is") { fail cursor.expected("a comparison") }

  is_negated = cursor.eat_keyword("not")
  low = cursor.number()
  span = if cursor.eat_keyword("to") { cursor.span_from(low) } else { exactly(low) }
  negate_if(is_negated, within(position, span))
}

fn at_most(high: Int) -> Span { Span { low: Int.min_value(), high } }
fn at_least(low: Int) -> Span { Span { low, high: Int.max_value() } }
fn exactly(number: Int) -> Span { Span { low: number, high: number } }
fn within(position: Size, span: Span) -> Condition { :answer(position, :within(span)) }

// `< n` is built this way because n - 1 may not fit in an Int.
fn answered_outside(position: Size, span: Span) -> Condition {
  :all_of([:answer(position, :anything), :opposite(within(position, span))])
}

// Reads `"A"` or `one of "A", "B"`.
fn parse_choices(edit cursor: Cursor, position: Size, question: Question) -> Condition {
  if not cursor.eat_keyword("one") { return parse_choice(edit cursor, position, question) }

  cursor.expect_keyword("of")
  var tests: List<Condition> = [parse_choice(edit cursor, position, question)]
  while cursor.eat_symbol(",") { tests.push(parse_choice(edit cursor, position, question)) }
  :any_of(tests)
}

fn parse_choice(edit cursor: Cursor, position: Size, question: Question) -> Condition {
  written = cursor.quoted()
  key = wording.key(written)
  if not question.offer.has_choice(key) {
    fail cursor.mistake("{question.label} has no choice \"{written}\"")
  }

  :answer(position, :includes(key))
}
