// Takes one respondent through a form, a question at a time. This defines what a form's rules mean.
// It's kept plain, since the answers of the cleverer modules are checked against it.
import ./forms { Condition, Form, Offer, Question, Test, Topic }

// A choice is given by its key. Free text has no Answer, since no rule can look inside it.
pub type Answer = number(Int) | one_choice(Text) | many_choices(List<Text>)

// What somebody says if they're asked about each topic. One that's left out stands for any answer
// that's offered.
pub type Respondent = Map<Topic, Answer>

// The answers that have been given so far, by their questions' positions, in the order asked.
pub type Answered = Map<Size, Answer?>

pub type Ending =
  | reaches(Size)   // This question is asked next.
  | stuck_at(Size)  // This question was asked, but doesn't offer the respondent's answer.
  | finishes

pub data Route { answered: Answered, ending: Ending }

// Returns whether the respondent has given an answer to the question, offered or not.
pub fn Route.asks(self, position: Size) -> Bool {
  @answered.has(position) or @ending == :stuck_at(position)
}

// A rule tested an answer that the respondent left out, so they have no single route.
pub data AnswerNeeded { question: Size }

// Follows the respondent until they're about to be asked a question at `stop` or later.
pub fn walk(form: Form, respondent: Respondent, stop: Size) -> Route {
  // The rules see nothing but `answered`, and that holds just what the respondent said.
  claim if succeeds {
    every position, answer in result.answered {
      position < stop
        and form.questions.get(position) is some(question)
        and answer == respondent.get(question.topic)
    }
  }

  var answered: Answered = Map(), position: Size = 0
  while position < form.questions.size {
    question = form.questions[position]
    if not holds(question.shown_if, answered) {
      position += 1
      continue
    }

    if position >= stop { return Route { answered, ending: :reaches(position) } }

    answer: read Answer? = respondent.get(question.topic)
    if answer is some(given) and not is_offered(question.offer, given) {
      return Route { answered, ending: :stuck_at(position) }
    }

    answered[position] = answer
    position = skip_target(question, answered) else position + 1
  }

  Route { answered, ending: :finishes }
}

fn skip_target(question: Question, answered: Answered) -> Size? {
  for skip in question.skips {
    if holds(skip.condition, answered) { return skip.to }
  }

  none
}

// This isn't given the respondent, so a rule can't see an answer that hasn't been asked for.
fn holds(condition: Condition, answered: Answered) -> Bool {
  match condition {
    :answer(question, test) => {
      answer = answered.get(question) else return false
      test is :anything or passes(answer else fail AnswerNeeded { question }, test)
    }
    :opposite(inner) => not holds(inner, answered)
    :all_of(parts) => parts.all(part => holds(part, answered))
    :any_of(parts) => parts.any(part => holds(part, answered))
  }
}

pub fn passes(answer: Answer, test: Test) -> Bool {
  match test {
    :anything => true
    :within(span) => answer is :number(number) and span.has(number)
    :includes(key) => match answer {
      :one_choice(chosen) => chosen == key
      :many_choices(chosen) => chosen.has(key)
      :number(_) => false
    }
  }
}

pub fn is_offered(offer: Offer, answer: Answer) -> Bool {
  match answer {
    :number(number) => offer is :number(span) and span.has(number)
    :one_choice(key) => offer is :one_choice(_) and offer.has_choice(key)
    :many_choices(keys) => offer is :many_choices(_) and keys.all(key => offer.has_choice(key))
  }
}
