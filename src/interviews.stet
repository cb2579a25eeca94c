// Takes one respondent through a form, a question at a time.
// It's kept plain, since the answers of the cleverer modules are checked against it.
import ./forms { Condition, Form, Offer, Question, Test, Topic, are_copies }
import ./meaning { accepts, copy_met, is_asked, is_met, satisfies, sent_to, skip_taken }

// A choice is given by its key. Free text has no Answer, since no rule can look inside it.
pub type Answer = number(Int) | one_choice(Text) | many_choices(List<Text>)

// What somebody says if they're asked about each topic. One that's left out stands for any answer
// that's offered.
pub type Respondent = Map<Topic, Answer>

// The answers that have been given so far, by their questions' positions, in the order asked.
pub type Answered = Map<Size, Answer?>

pub type Ending =
  | reaches(Size)   // This question is asked next.
  | stuck_at(Size)  // This question was asked, but doesn't offer the respondent's answer.
  | finishes

pub data Route { answered: Answered, ending: Ending }

// Returns whether the respondent has given an answer to the question, offered or not.
pub fn Route.asks(self, position: Size) -> Bool {
  @answered.has(position) or @ending == :stuck_at(position)
}

// Returns the first of a question's copies that the route goes through or ends at.
pub fn Route.met(self, copies: [Size]) -> Size? {
  claim if result is some(position) {
    copies.has(position) and every form: Form, person: Respondent, topic: Topic {
      if @is_taken_by(form, person) and are_copies(copies, form, topic) {
        copy_met(form, person, topic, form.questions.size) == position
      }
    }
  }

  copies.first_where(position => @asks(position) or @ending == :reaches(position))
}

// The questions that were answered are the ones that the person is asked before the route's end, in
// order, and they're asked the question that it ends at.
pub spec fn Route.is_taken_by(self, form: Form, person: Respondent) -> Bool {
  is_in_order(@answered) and match @ending {
    :reaches(last) | :stuck_at(last) => {
      records(@answered, form, person, last) and is_asked(form, person, last)
    }
    :finishes => records(@answered, form, person, form.questions.size)
  }
}

// The person would give each of these answers.
pub spec fn would_give(answered: Answered, form: Form, person: Respondent) -> Bool {
  every position, answer in answered {
    position < form.questions.size
      and (answer is none or answer == person.get(form.questions[position].topic))
  }
}

pub spec fn records(answered: Answered, form: Form, person: Respondent, end: Int) -> Bool {
  would_give(answered, form, person) and every position: Size {
    answered.has(position) == (position < end and is_asked(form, person, position))
  }
}

pub spec fn is_in_order(answered: Answered) -> Bool {
  entries = answered.entry_list()
  every later in 0..entries.size {
    every earlier in 0..later { entries[earlier].key < entries[later].key }
  }
}

// A rule tested an answer that the respondent left out, so they have no single route.
pub data AnswerNeeded { question: Size }

// Follows the respondent until they're about to be asked a question at `stop` or later.
pub fn walk(form: Form, respondent: Respondent, stop: Size) -> Route {
  // The rules see nothing but `answered`, and that holds just what the respondent said.
  claim if succeeds {
    every position, answer in result.answered {
      position < stop
        and form.questions.get(position) is some(question)
        and answer == respondent.get(question.topic)
    }
  }

  // The route is what the rules say, for anybody who gives the answers on it. Nothing else that
  // they'd say makes a difference.
  claim if succeeds {
    every person: Respondent {
      if would_give(result.answered, form, person) { result.is_taken_by(form, person) }
    }
  }

  // It ends at the first answer that isn't offered, and otherwise gets as far as `stop`.
  claim if succeeds {
    every position, answer in result.answered { accepts(form.questions[position].offer, answer) }
  }

  claim if succeeds and result.ending is :stuck_at(position) {
    position < stop
      and form.questions.get(position) is some(question)
      and not accepts(question.offer, respondent.get(question.topic))
  }

  claim if succeeds and result.ending is :reaches(position) { position >= stop }

  // It only fails for want of an answer.
  claim if fails AnswerNeeded(needed) {
    form.questions.get(needed.question) is some(question) and not respondent.has(question.topic)
  }

  var answered: Answered = Map(), position: Size = 0
  while position < form.questions.size {
    invariant is_in_order(answered)
    invariant every earlier, answer in answered {
      earlier < position
        and earlier < stop
        and form.questions.get(earlier) is some(question)
        and answer == respondent.get(question.topic)
        and accepts(question.offer, answer)
    }

    invariant every person: Respondent {
      if would_give(answered, form, person) {
        records(answered, form, person, position) and sent_to(form, person, position) <= position
      }
    }

    question = form.questions[position]
    if not holds(question.shown_if, answered) {
      position += 1
      continue
    }

    if position >= stop { return Route { answered, ending: :reaches(position) } }

    answer: read Answer? = respondent.get(question.topic)
    if answer is some(given) and not is_offered(question.offer, given) {
      return Route { answered, ending: :stuck_at(position) }
    }

    spec before = answered
    answered[position] = answer
    prove every person: Respondent {
      if would_give(answered, form, person) {
        would_give(before, form, person)
          and is_asked(form, person, position)
          and records(answered, form, person, position + 1)
      }
    }

    next = skip_target(question, answered) else position + 1
    prove every person: Respondent {
      if would_give(answered, form, person) {
        sent_to(form, person, position + 1) == next
          and records(answered, form, person, next)
          and sent_to(form, person, next) <= next
      }
    } by {
      meaning.skip_passes_over(form, person, position + 1, next)
    }

    position = next
  }

  Route { answered, ending: :finishes }
}

// Changes each answer that would stop the respondent to one that's offered, until they're stopped
// by one that's `settled`.
pub fn get_through(
  form: Form,
  take respondent: Respondent,
  take settled: Set<Topic>,
) -> Respondent {
  var answered: Answered = Map(), position: Size = 0
  while form.questions.get(position) is some(question) {
    if not holds(question.shown_if, answered) {
      position += 1
      continue
    }

    is_open = settled.add(question.topic)
    if respondent.get(question.topic) is some(given) and not is_offered(question.offer, given) {
      if not is_open { break }
      respondent[question.topic] = first_answer(question.offer)
    }

    answered[position] = respondent.get(question.topic)
    position = skip_target(question, answered) else position + 1
  }

  respondent
}

fn first_answer(offer: Offer) -> Answer {
  match offer {
    :number(span) => :number(span.low)
    :one_choice(choices) => :one_choice(choices.key_at(0))
    :many_choices(_) => :many_choices([])
    :free_text => panic("free text has no Answer")
  }
}

fn skip_target(question: Question, answered: Answered) -> Size? {
  claim if fails AnswerNeeded(needed) { answered.get(needed.question) is some(none) }
  claim if succeeds and result is some(to) {
    any skip in question.skips { skip.to == to }
  }

  claim if succeeds {
    every form: Form, person: Respondent, position: Size {
      if form.questions.get(position) is some(asked)
          and identical(asked, question)
          and records(answered, form, person, position + 1) {
        result == skip_taken(form, person, position, 0)
      }
    }
  }

  for index, skip in question.skips {
    invariant every form: Form, person: Respondent, position: Size {
      if form.questions.get(position) is some(asked)
          and identical(asked, question)
          and records(answered, form, person, position + 1) {
        skip_taken(form, person, position, index) == skip_taken(form, person, position, 0)
      }
    }

    if holds(skip.condition, answered) { return skip.to }
  }

  none
}

// This isn't given the respondent, so a rule can't see an answer that hasn't been asked for.
fn holds(condition: Condition, answered: Answered) -> Bool {
  claim if fails AnswerNeeded(needed) { answered.get(needed.question) is some(none) }
  claim if succeeds {
    every form: Form, person: Respondent, testable: Int {
      if records(answered, form, person, testable) {
        result == is_met(form, person, testable, condition)
      }
    }
  }

  match condition {
    :answer(question, test) => {
      answer = answered.get(question) else return false
      test is :anything or passes(answer else fail AnswerNeeded { question }, test)
    }
    :opposite(inner) => not holds(inner, answered)
    :all_of(parts) => parts.all(part => holds(part, answered))
    :any_of(parts) => parts.any(part => holds(part, answered))
  }
}

pub fn passes(answer: Answer, test: Test) -> Bool {
  claim result == satisfies(answer, test)

  match test {
    :anything => true
    :within(span) => answer is :number(number) and span.has(number)
    :includes(key) => match answer {
      :one_choice(chosen) => chosen == key
      :many_choices(chosen) => chosen.has(key)
      :number(_) => false
    }
  }
}

pub fn is_offered(offer: Offer, answer: Answer) -> Bool {
  claim result == accepts(offer, answer)

  match answer {
    :number(number) => offer is :number(span) and span.has(number)
    :one_choice(key) => offer is :one_choice(_) and offer.has_choice(key)
    :many_choices(keys) => offer is :many_choices(_) and keys.all(key => offer.has_choice(key))
  }
}
