// Changes the keys that a form is paired by, as if its wordings had been retyped.
part proofs/retyping

import ./forms {
  Choices, Condition, Form, Kind, Offer, Question, Skip, Topic, Test, has_distinct_topics,
}
import ./interviews { Respondent }
import ./meaning { is_asked, is_met, satisfies, sent_to }

// Gives the questions at these positions new keys, and counts the form's repeats afresh.
pub fn with_question_keys(form: Form, keys: Map<Size, Text>) -> Form {
  claim has_distinct_topics(result.questions)

  // Nothing else changes.
  claim result.questions.size == form.questions.size
    and every position, question in result.questions {
      identical(question, Question { ..form.questions[position], topic: question.topic })
    }

  var questions = List<Question>(), occurrences = Map<(Text, Kind), Int>()
  for position, question in form.questions {
    invariant questions.size == position
    invariant every i, done in questions {
      identical(done, Question { ..form.questions[i], topic: done.topic })
        and occurrences.get((done.topic.key, done.topic.kind)) is some(count)
        and done.topic.occurrence <= count
    }

    key = copy (keys.get(position) else question.topic.key)
    kind = question.topic.kind
    occurrences.increment((key, kind))
    topic = Topic { key, kind, occurrence: occurrences[(key, kind)] }
    questions.push(Question { ..question, topic })
  }

  Form(questions)
}

// For each of a question's own choices, the keys of the answers that pick or mark it.
pub type Parts = Map<Text, List<Text>>

// The person answers with parts, and `own` gives the same answers in a form's own choices: each is
// picked, or marked, just when one of its parts is.
pub spec fn is_own_wording_of(
  own: Respondent,
  person: Respondent,
  parts: Map<Topic, Parts>,
) -> Bool {
  every topic: Topic, test: Test {
    satisfies(own.get(topic), test)
      == if parts.get(topic) is some(choices) and test is :includes(key) {
        choices.get(key) is some(keys)
          and any part in keys { satisfies(person.get(topic), :includes(part)) }
      } else {
        satisfies(person.get(topic), test)
      }
  }
}

// Puts its parts in place of each choice on these topics, both where it's offered and where it's
// tested.
pub fn with_parts(form: Form, parts: Map<Topic, Parts>) -> Form {
  // No path changes: everybody is asked just what the form, as it's written, asks them.
  claim every person: Respondent, own: Respondent {
    if is_own_wording_of(own, person, parts) {
      every position: Int {
        is_asked(result, person, position) == is_asked(form, own, position)
      }
    }
  }

  claim result.questions.size == form.questions.size
    and every position, question in form.questions {
      result.questions[position].topic == question.topic
        and offers_parts_of(
          result.questions[position].offer,
          question.offer,
          parts.get(question.topic),
        )
    }

  var questions = List<Question>()
  for position, question in form.questions {
    invariant questions.size == position

    questions.push(retyped(question, form, parts))
  }

  other = Form(questions)
  prove every person: Respondent, own: Respondent {
    if is_own_wording_of(own, person, parts) {
      agree_so_far(form, own, other, person, form.questions.size)
    }
  } by {
    asks_the_same(form, own, other, person, parts, form.questions.size)
  }

  other
}

// A part is offered just where its choice was. Without parts, the offer is as it was.
spec fn offers_parts_of(new: Offer, offer: Offer, parts: Parts?) -> Bool {
  own = parts else return identical(new, offer)
  new.kind() == offer.kind()
    and (offer is not :number(_) or identical(new, offer))
    and every part: Text {
      new.has_choice(part) == any key, keys in own { offer.has_choice(key) and keys.has(part) }
    }
}

fn retyped(question: Question, form: Form, parts: Map<Topic, Parts>) -> Question {
  claim has_rules_of(result, question, form, parts)
  claim offers_parts_of(result.offer, question.offer, parts.get(question.topic))

  var skips = List<Skip>()
  for skip in question.skips {
    skips.push(Skip { to: skip.to, condition: restated(skip.condition, form, parts) })
  }

  offer = if parts.get(question.topic) is some(own) {
    divided(question.offer, own)
  } else {
    question.offer
  }

  Question { ..question, offer, shown_if: restated(question.shown_if, form, parts), skips }
}

fn divided(offer: Offer, parts: Parts) -> Offer {
  claim offers_parts_of(result, offer, parts)

  own = offer.choices()
  var choices: Choices = Map()
  for key, wording in own {
    invariant every part: Text {
      choices.has(part)
        == any done, keys in parts { own.has(done) and not _rest.has(done) and keys.has(part) }
    }

    add_choices(edit choices, parts[key], wording)
  }

  match offer {
    :one_choice(_) => :one_choice(choices)
    :many_choices(_) => :many_choices(choices)
    :free_text | :number(_) => offer
  }
}

fn add_choices(edit choices: Choices, keys: [Text], wording: Str) {
  claim every key: Text {
    choices.has(key) == ((old choices).has(key) or keys.has(key))
  }

  for key in keys { choices[key] = wording }
}

fn restated(condition: Condition, form: Form, parts: Map<Topic, Parts>) -> Condition {
  claim restates(result, condition, form, parts)

  match condition {
    :answer(position, :includes(key)) => {
      own = parts.get(form.questions[position].topic) else return condition
      :any_of(own[key].map(part => Condition.answer(position, :includes(part))))
    }
    :answer(..) => condition
    :opposite(inner) => :opposite(restated(inner, form, parts))
    :all_of(inner) => :all_of(each_restated(inner, form, parts))
    :any_of(inner) => :any_of(each_restated(inner, form, parts))
  }
}

fn each_restated(conditions: [Condition], form: Form, parts: Map<Topic, Parts>) -> List<Condition> {
  claim result.size == conditions.size
    and every i, new in result { restates(new, conditions[i], form, parts) }

  var found = List<Condition>()
  for condition in conditions { found.push(restated(condition, form, parts)) }
  found
}
