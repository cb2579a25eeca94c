// Changes the keys that a form is paired by, as if its wordings had been retyped.
import ./forms { Form, Kind, Topic, has_distinct_topics }

// Gives the questions at these positions new keys, and counts the form's repeats afresh.
pub fn with_question_keys(form: Form, keys: Map<Size, Text>) -> Form {
  claim has_distinct_topics(result.questions)

  var questions = copy form.questions, occurrences = Map<(Text, Kind), Int>()
  for position, edit question in questions {
    key = copy (keys.get(position) else question.topic.key)
    kind = question.topic.kind
    occurrences.increment((key, kind))
    question.topic = Topic { key, kind, occurrence: occurrences[(key, kind)] }
  }

  Form(questions)
}
