// One version of a questionnaire: its questions, and the rules that route people through them.
import ./interviews { Answer }
import ./meaning { accepts, satisfies }

// Questions are referred to by their position in this list.
pub type Form { pub readonly questions: List<Question> }
  claim skips_lead_forward(@questions)

pub fn Form.new(take questions: List<Question>) -> Form {
  proved require skips_lead_forward(questions)

  Form { questions }
}

// Returns the form with a new `occurrence` for each question, given its position and topic.
pub fn Form.renumbered(self, occurrence: fn(Size, Topic) -> Int) -> Form {
  var questions = copy @questions
  for position, edit question in questions {
    question.topic.occurrence = occurrence(position, question.topic)
  }

  Form { questions }
}

// Returns the form with each question that repeats one of these topics as a copy of it.
pub fn Form.with_copies_of(self, topics: Set<Topic>) -> Form {
  claim result.questions.size == @questions.size and every position, question in @questions {
    identical(result.questions[position], Question {
      ..question,
      topic: question.topic.among_copies_of(topics),
    })
  }

  @renumbered((_, topic) => topic.among_copies_of(topics).occurrence)
}

pub spec fn skips_lead_forward(questions: [Question]) -> Bool {
  every position, question in questions {
    every skip in question.skips { skip.to > position }
  }
}

pub spec fn has_distinct_topics(questions: [Question]) -> Bool {
  every later in 0..questions.size {
    every earlier in 0..later { questions[earlier].topic != questions[later].topic }
  }
}

// These are the positions of all the form's questions on the topic, in order.
pub spec fn are_copies(copies: [Size], form: Form, topic: Topic) -> Bool {
  (every position in copies { form.questions.get(position)?.topic == topic })
    and (every position, question in form.questions {
      question.topic != topic or copies.has(position)
    })
    and every later in 0..copies.size {
      every earlier in 0..later { copies[earlier] < copies[later] }
    }
}

pub data Question {
  label: Text,
  wording: Text,
  topic: Topic,
  offer: Offer,
  // Tests only earlier questions.
  shown_if: Condition = :all_of([]),
  // Once the question is answered, the first skip whose condition holds is taken.
  skips: List<Skip> = [],
} where topic.kind == offer.kind()

// `to` is the position of a later question, or the form's size for its end.
pub data Skip { to: Size, condition: Condition }

pub type Condition =
  | answer(question: Size, test: Test)  // False if that question wasn't asked.
  | opposite(Condition)
  | all_of(List<Condition>)
  | any_of(List<Condition>)

pub type Test = anything | within(Span) | includes(choice_key: Text)

// What a question asks, whichever version it's in. Questions with the same topic are a pair, or
// copies of one question if they're in the same form. A respondent has one answer for them all.
pub data Topic {
  key: Text,
  kind: Kind,
  // Tells apart questions such as "Please specify", which a form may ask several times.
  occurrence: Int,
}

// The first topic with this wording and kind of answer.
pub fn Topic.first(self) -> Topic { Topic { ..self, occurrence: 1 } }

// What this becomes in `Form.with_copies_of`.
pub fn Topic.among_copies_of(self, topics: Set<Topic>) -> Topic {
  if topics.has(@first()) { @first() } else { self }
}

pub table Kind | description: Str {
  free_text    | "free text"
  number       | "a number"
  one_choice   | "one choice"
  many_choices | "any number of choices"
}

// The answers that a question accepts.
pub type Offer = free_text | number(Span) | one_choice(Choices) | many_choices(Choices)

// The wording of each choice by its key, in the order that they're offered.
pub type Choices = Map<Text, Text>

const no_choices: Choices = Map()

// The whole numbers from low to high, including both.
pub data Span { low: Int, high: Int } where low <= high

pub fn Span.has(self, number: Int) -> Bool { @low <= number <= @high }

fn Span.part_below(self, other: Span) -> Span? {
  if @low < other.low { Span { low: @low, high: min(@high, other.low - 1) } } else { none }
}

fn Span.part_above(self, other: Span) -> Span? {
  if @high > other.high { Span { low: max(@low, other.high + 1), high: @high } } else { none }
}

pub fn Offer.kind(self) -> Kind {
  match self {
    :free_text => :free_text
    :number(_) => :number
    :one_choice(_) => :one_choice
    :many_choices(_) => :many_choices
  }
}

pub fn Offer.choices(self) -> read Choices {
  match self {
    :one_choice(choices) | :many_choices(choices) => choices
    :free_text | :number(_) => no_choices
  }
}

pub fn Offer.has_choice(self, key: Str) -> Bool { @choices().has(key) }

// A choice that's already there keeps its wording.
pub fn Offer.add_choice(edit self, key: Str, wording: Str) {
  if edit self is :one_choice(choices) | :many_choices(choices) and not choices.has(key) {
    choices[key] = wording
  }
}

// Returns a test for each choice, or span of numbers, that this offers and the other doesn't.
pub fn Offer.missing_from(self, other: Offer) -> List<Test> {
  claim every answer: Answer {
    if @kind() == other.kind() and accepts(self, answer) and not accepts(other, answer) {
      any test in result { satisfies(answer, test) }
    }
  }

  // Nothing is called missing that this doesn't offer, or that the other does.
  claim every test in result {
    match test {
      :within(span) => every number in span.low..=span.high {
        accepts(self, Answer.number(number)) and not accepts(other, Answer.number(number))
      }
      :includes(key) => @has_choice(key) and not other.has_choice(key)
      :anything => false
    }
  }

  claim every test in result { @has_alone(test, other) }
  claim every key: Text {
    if @has_choice(key) and not other.has_choice(key) { result.has(:includes(key)) }
  }

  var missing = List<Test>()
  if self is :number(own) and other is :number(theirs) {
    if own.part_below(theirs) is some(span) { missing.push(:within(span)) }
    if own.part_above(theirs) is some(span) { missing.push(:within(span)) }
  }

  choices = @choices()
  for key, _ in choices {
    invariant every done, _ in choices {
      _rest.has(done) or other.has_choice(done) or missing.has(:includes(done))
    }

    if not other.has_choice(key) { missing.push(:includes(key)) }
  }

  missing
}

// Returns whether the test is one of those that `missing_from` gives.
pub fn Offer.has_alone(self, test: Test, other: Offer) -> Bool {
  claim every answer: Answer {
    if result and satisfies(answer, test) { not accepts(other, answer) }
  }

  match test {
    :within(span) => self is :number(own)
      and other is :number(theirs)
      and (own.part_below(theirs) == span or own.part_above(theirs) == span)
    :includes(key) => @has_choice(key) and not other.has_choice(key)
    :anything => false
  }
}

// Returns a test for each of the longest spans of this offer's numbers that none of the others has.
pub fn Offer.gaps_in(self, others: [Offer]) -> List<Test> {
  claim every test in result { test is :within(gap) and @has_gap(gap, others) }
  claim every answer: Answer {
    if answer is :number(_)
        and accepts(self, answer)
        and every other in others { not accepts(other, answer) } {
      any test in result { satisfies(answer, test) }
    }
  }

  :number(own) = self else return []
  var gaps: List<Span> = [own]
  for index, other in others {
    invariant every gap in gaps { @has_gap(gap, others[..index]) }
    invariant every number: Int {
      if own.has(number) and not others[..index].any(done => done.has(number)) {
        any gap in gaps { gap.has(number) }
      }
    }

    :number(theirs) = other else continue
    gaps = gaps.flat_map(
      gap => [gap.part_below(theirs), gap.part_above(theirs)].filter_map(part => part)
    )
  }

  tests = gaps.map(gap => Test.within(gap))
  prove every gap in gaps { tests.has(:within(gap)) }
  prove every answer: Answer {
    if answer is :number(number) and every other in others { not accepts(other, answer) } {
      not others.any(other => other.has(number))
    }
  }

  tests
}

// Returns whether the span is one of those that `gaps_in` gives.
pub fn Offer.has_gap(self, gap: Span, others: [Offer]) -> Bool {
  // This offers all of a gap, and the others none of it.
  claim every number in gap.low..=gap.high {
    if result {
      accepts(self, Answer.number(number))
        and every other in others { not accepts(other, Answer.number(number)) }
    }
  }

  :number(own) = self else return false
  own.low <= gap.low
    and gap.high <= own.high
    and not others.any(
      other => other is :number(span) and span.low <= gap.high and gap.low <= span.high
    )
    and (gap.low == own.low or others.any(other => other.has(gap.low - 1)))
    and (gap.high == own.high or others.any(other => other.has(gap.high + 1)))
}

pub fn Offer.has(self, number: Int) -> Bool { self is :number(span) and span.has(number) }
