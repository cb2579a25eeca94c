// If it's too large to work out whether a wording's repeats are copies, they're paired in order.
// That can't make different interviews look the same, but it can make a difference out of nothing.
// So an example only counts if it would be just as true were they copies.
import ./examples { Difference, Example }
import ./forms { Topic }
import ./questionnaires { Questionnaire }

pub type Doubt { topics: Set<Topic>, choices_in_doubt: Set<Topic>, as_copies: Questionnaire }

// Returns none if the pairing is certain.
pub fn Doubt.of(versions: Questionnaire) -> Doubt? {
  topics = versions.in_doubt
  if topics.is_empty() { return none }

  paper = versions.forms.paper.with_copies_of(topics)
  as_copies = Questionnaire(paper, versions.forms.online.with_copies_of(topics))
  Doubt { topics, choices_in_doubt: Set.of(versions.choices_in_doubt.keys()), as_copies }
}

pub fn Doubt.undermines(self, difference: Difference, example: Example) -> Bool {
  involved = difference.topics() + example.answers.keys()
  if not involved.any(topic => @topics.has(topic.first())) { return false }
  if involved.any(topic => @choices_in_doubt.has(topic.first())) { return true }

  answers = Map.of(example.answers.into_list(), ((topic, answer)) => (@shared(topic), answer))
  example.answers.any((topic, answer) => answers[@shared(topic)] != answer)
    or Example.of(@as_copies, @restated(difference), answers) is none
}

fn Doubt.shared(self, topic: Topic) -> Topic { topic.among_copies_of(@topics) }

fn Doubt.restated(self, difference: Difference) -> Difference {
  match difference {
    :skipped(version, topic) | :missing_question(version, topic) => {
      shared = @shared(topic)
      is_paired = @as_copies.has(version.other(), shared)
      if is_paired { :skipped(version, shared) } else { :missing_question(version, shared) }
    }
    :missing_answer(version, topic, answers) => :missing_answer(version, @shared(topic), answers)
    :reordered(first, second) => :reordered(@shared(first), @shared(second))
  }
}
