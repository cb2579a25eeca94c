// What a form's rules mean, as README.md gives them. Only claims use this.
//
// It follows the rules alone, and doesn't stop somebody whose answer isn't offered.
// meaning_of_same.stet goes on to say when two forms are the same.
import ./forms { Condition, Form, Offer, Test, Topic }
import ./interviews { Answer, Respondent }

// A question is asked unless a skip passes over it, or its display condition is false.
pub spec fn is_asked(form: Form, person: Respondent, position: Int) -> Bool {
  decreases (max(position, 0), 3, 0)

  0 <= position < form.questions.size
    and sent_to(form, person, position) <= position
    and is_met(form, person, position, form.questions[position].shown_if)
}

// The copy of a question that the person meets is the first that they're asked. This leaves out
// those from `end` on.
pub spec fn copy_met(form: Form, person: Respondent, topic: Topic, end: Int) -> Int? {
  claim if result is some(met) {
    0 <= met < end and is_asked(form, person, met) and form.questions.get(met)?.topic == topic
  }

  claim every position in 0..(result else end) {
    not is_asked(form, person, position) or form.questions.get(position)?.topic != topic
  }

  decreases max(end, 0)

  if end <= 0 { return none }
  last = end - 1
  if copy_met(form, person, topic, last) is some(earlier) { return earlier }
  is_met_here = is_asked(form, person, last) and form.questions.get(last)?.topic == topic
  if is_met_here { last } else { none }
}

// Where the person is sent by the last question that they're asked before this position.
pub spec fn sent_to(form: Form, person: Respondent, position: Int) -> Int {
  decreases (max(position, 0), 2, 0)

  if position <= 0 { return 0 }
  last = position - 1
  if not is_asked(form, person, last) { return sent_to(form, person, last) }
  skip_taken(form, person, last, 0) else position
}

// Where the first of a question's skips that applies leads, leaving out those before `from`.
pub spec fn skip_taken(form: Form, person: Respondent, position: Int, from: Int) -> Int? {
  decreases (
    max(position + 1, 0),
    1,
    max((form.questions.get(position)?.skips.size else 0) - from, 0),
  )

  question = try form.questions.get(position)
  skip = try question.skips.get(from)
  if is_met(form, person, position + 1, skip.condition) { return skip.to }
  skip_taken(form, person, position, from + 1)
}

// Only the first `testable` questions have come up. A test on one that wasn't asked is false.
pub spec fn is_met(form: Form, person: Respondent, testable: Int, condition: Condition) -> Bool {
  decreases (max(testable, 0), 0, weight(condition))

  match condition {
    :answer(position, test) => {
      position < testable
        and position < form.questions.size
        and is_asked(form, person, position)
        and satisfies(person.get(form.questions[position].topic), test)
    }
    :opposite(inner) => not is_met(form, person, testable, inner)
    :all_of(parts) => every part in parts { is_met(form, person, testable, part) }
    :any_of(parts) => any part in parts { is_met(form, person, testable, part) }
  }
}

spec fn weight(condition: Condition) -> Int {
  claim result > 0

  match condition {
    :answer(..) => 1
    :opposite(inner) => 1 + weight(inner)
    :all_of(parts) | :any_of(parts) => 1 + parts.sum(part => weight(part))
  }
}

pub spec fn satisfies(answer: Answer?, test: Test) -> Bool {
  match test {
    :anything => true
    :within(span) => answer is some(:number(number)) and span.low <= number <= span.high
    :includes(key) => {
      answer is some(:one_choice(chosen)) and chosen == key
        or answer is some(:many_choices(marked)) and marked.has(key)
    }
  }
}

// An answer that's left out stands for one that's offered.
pub spec fn accepts(offer: Offer, answer: Answer?) -> Bool {
  match answer {
    none => true
    some(:number(number)) => offer is :number(span) and span.low <= number <= span.high
    some(:one_choice(key)) => offer is :one_choice(choices) and choices.has(key)
    some(:many_choices(keys)) => offer is :many_choices(choices)
      and every key in keys { choices.has(key) }
  }
}

// The person has an answer for each of the form's questions, out of those that it offers.
pub spec fn is_ready_for(form: Form, person: Respondent) -> Bool {
  every question in form.questions {
    question.offer is :free_text
      or person.has(question.topic) and accepts(question.offer, person.get(question.topic))
  }
}

// Somebody who is sent to `to` is asked nothing on the way there.
pub proof fn skip_passes_over(form: Form, person: Respondent, from: Int, to: Int) {
  claim if 0 <= from <= to <= sent_to(form, person, from) {
    sent_to(form, person, to) == sent_to(form, person, from)
      and every position in from..to { not is_asked(form, person, position) }
  }

  decreases max(to - from, 0)

  if from < to { skip_passes_over(form, person, from, to - 1) }
}
