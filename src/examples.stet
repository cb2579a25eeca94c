// The ways that two versions can differ, and made-up respondents who show them.
//
// An Example can only be made here, by interviewing its respondent with both forms. So whatever
// the search gets wrong, no report shows a path that wasn't taken.
import ./forms { Condition, Form, Test, Topic }
import ./interviews { Answer, Respondent, Route }
import ./meaning { satisfies }
import ./questionnaires { Choice, Questionnaire }
import ./versions { Both, Version }

pub type Difference =
  | skipped(asked_in: Version, topic: Topic)  // The other version has it, but asks no copy.
  | missing_question(only_in: Version, topic: Topic)
  // A choice, or a span of numbers.
  | missing_answer(only_in: Version, topic: Topic, answers: Test)
  // The paper form asks `first` before `second`, and the online one asks it after.
  | reordered(first: Topic, second: Topic)

// The rules bring the person to the difference. Whether they're stuck on the way is left out.
pub spec fn Difference.affects(self, versions: Questionnaire, person: Respondent) -> Bool {
  match self {
    :skipped(asked_in, topic) => {
      versions.asks(asked_in, topic, person) and not versions.asks(asked_in.other(), topic, person)
    }
    :missing_question(only_in, topic) => versions.asks(only_in, topic, person)
    :missing_answer(only_in, topic, test) => {
      versions.met(only_in, topic, person) is some(own)
        and satisfies(person.get(topic), test)
        and versions.offers_alone_to(only_in, own, topic, test, person)
    }
    :reordered(first, second) => {
      versions.asks_in_order(:paper, first, second, person)
        and versions.asks_in_order(:online, second, first, person)
    }
  }
}

// The person gives a number that all the other version's copies lack, but is stuck there before
// it's known whether they'd meet one.
spec fn Difference.is_met_in_own_version(
  self,
  versions: Questionnaire,
  routes: Both<Route>,
  person: Respondent,
) -> Bool {
  self is :missing_answer(only_in, topic, test)
    and routes.of(only_in.other()).ending is :stuck_at(_)
    and versions.met(only_in, topic, person) is some(own)
    and satisfies(person.get(topic), test)
    and versions.is_gap(only_in, own, topic, test)
}

// Has only the answers that decide its routes. The routes are as long as the forms, and there can
// be an example for each question, so they're walked again when they're needed.
pub type Example { pub readonly answers: Respondent }

// Anybody who gives the example's answers takes both of its routes, and meets the difference.
pub spec fn Example.is_true_of(self, versions: Questionnaire, difference: Difference) -> Bool {
  interview(versions, difference, @answers) is some(routes) and every person: Respondent {
    if every topic, answer in @answers { person.get(topic) == answer } {
      routes.paper.is_taken_by(versions.forms.paper, person)
        and routes.online.is_taken_by(versions.forms.online, person)
        and (difference.affects(versions, person)
          or difference.is_met_in_own_version(versions, routes, person))
    }
  }
}

// Anybody who gives the example's answers meets, for each of them, a copy that offers it.
pub spec fn Example.can_be_given(self, versions: Questionnaire) -> Bool {
  every person: Respondent {
    if every topic, answer in @answers { person.get(topic) == answer } {
      every topic, _ in @answers {
        versions.accepts(:paper, topic, person) or versions.accepts(:online, topic, person)
      }
    }
  }
}

pub fn Example.routes(self, versions: Questionnaire, difference: Difference) -> Both<Route> {
  claim interview(versions, difference, @answers) is some(routes) and identical(result, routes)

  interview(versions, difference, @answers) else panic("the example is of this difference")
}

// Returns none unless the respondent's interviews show the difference.
pub fn Example.of(
  versions: Questionnaire,
  difference: Difference,
  respondent: Respondent,
) -> Example? {
  claim if result is some(example) {
    interview(versions, difference, example.answers) is some(routes)
      and example.shows(versions, difference, routes)
      and example.gives_only_asked_answers(versions, routes)
  }

  claim if result is some(example) {
    example.is_true_of(versions, difference) and example.can_be_given(versions)
  }

  whole = try interview(versions, difference, respondent)
  var deciding = Set<Topic>()
  if difference is :missing_answer(_, topic, _) { _ = deciding.add(topic) }
  for version in Version.all {
    add_deciding_topics(edit deciding, versions.forms.of(version), whole.of(version))
  }

  example = Example { answers: respondent.filter((topic, _) => deciding.has(topic)) }
  routes = try interview(versions, difference, example.answers)
  is_true = example.shows(versions, difference, routes)
    and example.gives_only_asked_answers(versions, routes)
    and example.gives_only_offered_answers(versions, routes)
  if is_true { example } else { none }
}

pub fn Difference.topics(self) -> List<Topic> {
  match self {
    :skipped(_, topic) | :missing_question(_, topic) | :missing_answer(_, topic, _) => [topic]
    :reordered(first, second) => [first, second]
  }
}

// Returns the choice that's missing, if the version that has it may offer it alone. One that a line
// has paired has another key by now, and so isn't allowed. Nor is one that a line may have paired.
pub fn Difference.allowed_choice(self, versions: Questionnaire) -> Choice? {
  // `allow online` never covers a choice that only paper offers, nor the reverse.
  claim if result is some(choice) {
    versions.allowed.has(choice)
      and self is :missing_answer(only_in, _, :includes(key))
      and only_in == choice.version
      and key == choice.key
  }

  :missing_answer(version, topic, :includes(key)) = self else return none
  choice = Choice { version, key }
  is_in_doubt =
    versions.choices_in_doubt.get(topic.first()) is some(choices) and choices.has(choice)
  if versions.allowed.has(choice) and not is_in_doubt { choice } else { none }
}

// The question that an example has to be asked last, and the version that asks it.
pub fn Difference.lead(self) -> (Version, read Topic) {
  match self {
    :skipped(version, topic) | :missing_question(version, topic) => (version, topic)
    :missing_answer(version, topic, _) => (version, topic)
    :reordered(_, second) => (:paper, second)
  }
}

// Returns the copies of the question that the other version's route has to get to, given the
// position of the lead. For a missing question, that's the one which it would follow.
pub fn Difference.counterparts(self, versions: Questionnaire, lead: Size) -> [Size] {
  match self {
    :skipped(version, topic) | :missing_answer(version, topic, _) => {
      versions.copies(version.other(), topic)
    }
    :missing_question(version, _) => versions.paired_before(version, lead)
    :reordered(first, _) => versions.copies(:online, first)
  }
}

// Returns the positions at which an example's routes have gone far enough to show the difference.
// Of the lead and its counterparts, it takes the copies that are met, or else the last.
pub fn Difference.stops(self, lead: Size, counterpart: Size?) -> Both<Size> {
  past_counterpart: Size = if counterpart is some(position) { position + 1 } else { 0 }
  (own, other): (Size, Size) = match self {
    :skipped(..) | :reordered(..) => (lead, counterpart else panic("both versions have it"))
    :missing_question(..) => (lead, past_counterpart)
    :missing_answer(..) => (lead + 1, past_counterpart)
  }

  if @lead().0 == :paper {
    Both { paper: own, online: other }
  } else {
    Both { paper: other, online: own }
  }
}

fn stops_for(
  versions: Questionnaire,
  difference: Difference,
  respondent: Respondent,
) -> Both<Size> {
  (version, topic) = difference.lead()
  lead = met_or_last(versions.forms.of(version), respondent, versions.copies(version, topic))
    else panic("the version has a question on this topic")
  counterparts = difference.counterparts(versions, lead)
  difference.stops(lead, met_or_last(versions.forms.of(version.other()), respondent, counterparts))
}

fn met_or_last(form: Form, respondent: Respondent, copies: [Size]) -> Size? {
  last = try copies.last()
  var reached: Size = 0
  for position in copies[..copies.size - 1] {
    if position < reached { continue }
    some(:reaches(next)) = route_through(form, respondent, position)?.ending else break
    if next == position { return position }
    reached = next
  }

  last
}

// Returns the routes as far as the difference, or none if a rule tests an answer that is left out.
pub fn interview(
  versions: Questionnaire,
  difference: Difference,
  respondent: Respondent,
) -> Both<Route>? {
  stops = stops_for(versions, difference, respondent)
  paper = try route_through(versions.forms.paper, respondent, stops.paper)
  online = try route_through(versions.forms.online, respondent, stops.online)
  Both { paper, online }
}

fn route_through(form: Form, respondent: Respondent, stop: Size) -> Route? {
  interviews.walk(form, respondent, stop) catch interviews.AnswerNeeded { .. } { return none }
}

// Adds the topics that were asked on the route, and whose answers may have steered it.
fn add_deciding_topics(edit topics: Set<Topic>, form: Form, route: Route) {
  if route.ending is :stuck_at(position) { _ = topics.add(form.questions[position].topic) }

  passed = match route.ending {
    :reaches(last) | :stuck_at(last) => form.questions[..last + 1]
    :finishes => form.questions[..]
  }

  var tested = Set<Size>()
  for position, question in passed {
    add_tested(edit tested, question.shown_if)
    if route.answered.has(position) {
      for skip in question.skips { add_tested(edit tested, skip.condition) }
    }
  }

  for position in tested {
    if route.answered.has(position) { _ = topics.add(form.questions[position].topic) }
  }
}

fn add_tested(edit positions: Set<Size>, condition: Condition) {
  match condition {
    :answer(_, :anything) => {}
    :answer(position, _) => { _ = positions.add(position) }
    :opposite(inner) => add_tested(edit positions, inner)
    :all_of(parts) | :any_of(parts) => for part in parts { add_tested(edit positions, part) }
  }
}

fn Example.gives_only_asked_answers(self, versions: Questionnaire, routes: Both<Route>) -> Bool {
  @answers.all((topic, _) => Version.all.any(version => {
    versions.copies(version, topic).any(position => routes.of(version).asks(position))
  }))
}

fn Example.gives_only_offered_answers(self, versions: Questionnaire, routes: Both<Route>) -> Bool {
  @answers.all((topic, answer) => {
    is_offered_on(versions, :paper, routes.paper, topic, answer)
      or is_offered_on(versions, :online, routes.online, topic, answer)
  })
}

// Returns whether the route meets a copy of the question that offers the answer.
pub fn is_offered_on(
  versions: Questionnaire,
  version: Version,
  route: Route,
  topic: Topic,
  answer: Answer,
) -> Bool {
  claim every person: Respondent {
    if result
        and route.is_taken_by(versions.forms.of(version), person)
        and person.get(topic) == answer {
      versions.accepts(version, topic, person)
    }
  }

  route.met(versions.copies(version, topic)) is some(position)
    and interviews.is_offered(versions.questions(version)[position].offer, answer)
}

fn Example.shows(
  self,
  versions: Questionnaire,
  difference: Difference,
  routes: Both<Route>,
) -> Bool {
  claim every person: Respondent {
    if result
        and routes.paper.is_taken_by(versions.forms.paper, person)
        and routes.online.is_taken_by(versions.forms.online, person)
        and every topic, answer in @answers { person.get(topic) == answer } {
      difference.affects(versions, person)
        or difference.is_met_in_own_version(versions, routes, person)
    }
  }

  (version, topic) = difference.lead()
  (here, there) = (routes.of(version), routes.of(version.other()))
  lead = here.met(versions.copies(version, topic)) else return false
  counterparts = versions.copies(version.other(), topic)
  match difference {
    :skipped(..) => {
      here.ending == :reaches(lead) and counterparts.all(position => passes_over(there, position))
    }
    :missing_question(..) => here.ending == :reaches(lead) and counterparts.is_empty()
    :missing_answer(_, _, test) => {
      answer = @answers.get(topic) else return false
      here.answered.has(lead)
        and interviews.passes(answer, test)
        and (versions.always_offers_alone(version, lead, topic, test)
          or match there.met(counterparts) {
            some(theirs) => versions.offers_alone(version, lead, theirs, test)
            none => versions.is_gap(version, lead, topic, test)
              and (there.ending is :stuck_at(_) or counterparts.all(at => passes_over(there, at)))
          })
    }
    :reordered(first, second) => {
      shows_order(versions, :paper, routes.paper, first, second)
        and shows_order(versions, :online, routes.online, second, first)
    }
  }
}

fn shows_order(
  versions: Questionnaire,
  version: Version,
  route: Route,
  first: Topic,
  second: Topic,
) -> Bool {
  claim every person: Respondent {
    if result and route.is_taken_by(versions.forms.of(version), person) {
      versions.asks_in_order(version, first, second, person)
    }
  }

  route.met(versions.copies(version, first)) is some(earlier)
    and route.met(versions.copies(version, second)) is some(later)
    and route.answered.has(earlier)
    and route.ending == :reaches(later)
}

fn passes_over(route: Route, position: Size) -> Bool {
  not route.answered.has(position) and match route.ending {
    :reaches(next) => next > position
    :finishes => true
    :stuck_at(_) => false
  }
}
