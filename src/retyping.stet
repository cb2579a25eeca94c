// Changes the keys that a form is paired by, as if its wordings had been retyped.
import ./forms { Choices, Condition, Form, Kind, Offer, Question, Topic, has_distinct_topics }

// Gives the questions at these positions new keys, and counts the form's repeats afresh.
pub fn with_question_keys(form: Form, keys: Map<Size, Text>) -> Form {
  claim has_distinct_topics(result.questions)

  var questions = copy form.questions, occurrences = Map<(Text, Kind), Int>()
  for position, edit question in questions {
    key = copy (keys.get(position) else question.topic.key)
    kind = question.topic.kind
    occurrences.increment((key, kind))
    question.topic = Topic { key, kind, occurrence: occurrences[(key, kind)] }
  }

  Form(questions)
}

// For each of a question's own choices, the keys of the answers that pick or mark it.
pub type Parts = Map<Text, List<Text>>

// Puts its parts in place of each choice on these topics, both where it's offered and where it's
// tested.
pub fn with_parts(form: Form, parts: Map<Topic, Parts>) -> Form {
  var questions = copy form.questions
  for edit question in questions {
    if parts.get(question.topic) is some(own) { question.offer = divided(question.offer, own) }
    question.shown_if = restated(question.shown_if, form.questions, parts)
    for edit skip in question.skips {
      skip.condition = restated(skip.condition, form.questions, parts)
    }
  }

  Form(questions)
}

fn divided(offer: Offer, parts: Parts) -> Offer {
  claim result.kind() == offer.kind()

  var choices: Choices = Map()
  for key, wording in offer.choices() {
    for part in parts[key] { choices[part] = wording }
  }

  match offer {
    :one_choice(_) => :one_choice(choices)
    :many_choices(_) => :many_choices(choices)
    :free_text | :number(_) => offer
  }
}

fn restated(condition: Condition, questions: [Question], parts: Map<Topic, Parts>) -> Condition {
  match condition {
    :answer(position, :includes(key)) => {
      own = parts.get(questions[position].topic) else return condition
      :any_of(own[key].map(part => Condition.answer(position, :includes(part))))
    }
    :answer(..) => condition
    :opposite(inner) => :opposite(restated(inner, questions, parts))
    :all_of(each) => :all_of(each.map(inner => restated(inner, questions, parts)))
    :any_of(each) => :any_of(each.map(inner => restated(inner, questions, parts)))
  }
}
