// The ways that two versions can differ, and made-up respondents who show them.
//
// An Example can only be made here, by interviewing its respondent with both forms. So whatever
// the search gets wrong, no report shows a path that wasn't taken.
import ./forms { Condition, Form, Test, Topic }
import ./interviews { Respondent, Route }
import ./meaning { satisfies }
import ./pairing { Both, Questionnaire, Version }

pub type Difference =
  | skipped(asked_in: Version, topic: Topic)  // The other version has it, but passes over it.
  | missing_question(only_in: Version, topic: Topic)
  // A choice, or a span of numbers.
  | missing_answer(only_in: Version, topic: Topic, answers: Test)
  // The paper form asks `first` before `second`, and the online one asks it after.
  | reordered(first: Topic, second: Topic)

// The rules bring the person to the difference. Whether they're stuck on the way is left out.
pub spec fn Difference.affects(self, versions: Questionnaire, person: Respondent) -> Bool {
  match self {
    :skipped(asked_in, topic) => {
      versions.asks(asked_in, topic, person) and not versions.asks(asked_in.other(), topic, person)
    }
    :missing_question(only_in, topic) => versions.asks(only_in, topic, person)
    :missing_answer(only_in, topic, test) => {
      versions.asks(only_in, topic, person) and satisfies(person.get(topic), test)
    }
    :reordered(first, second) => every version: Version {
      versions.asks(version, first, person) and versions.asks(version, second, person)
    }
  }
}

// Has only the answers that decide its routes. The routes are as long as the forms, and there can
// be an example for each question, so they're walked again when they're needed.
pub type Example { pub readonly answers: Respondent }

// Anybody who gives the example's answers takes both of its routes, and meets the difference.
pub spec fn Example.is_true_of(self, versions: Questionnaire, difference: Difference) -> Bool {
  interview(versions, difference, @answers) is some(routes) and every person: Respondent {
    if every topic, answer in @answers { person.get(topic) == answer } {
      routes.paper.is_taken_by(versions.forms.paper, person)
        and routes.online.is_taken_by(versions.forms.online, person)
        and difference.affects(versions, person)
    }
  }
}

pub fn Example.routes(self, versions: Questionnaire, difference: Difference) -> Both<Route> {
  claim interview(versions, difference, @answers) is some(routes) and identical(result, routes)

  interview(versions, difference, @answers) else panic("the example is of this difference")
}

// Returns none unless the respondent's interviews show the difference.
pub fn Example.of(
  versions: Questionnaire,
  difference: Difference,
  respondent: Respondent,
) -> Example? {
  claim if result is some(example) {
    interviews.walk(
      versions.forms.paper,
      example.answers,
      difference.stop(versions, :paper),
    ) returns paper
      and interviews.walk(
        versions.forms.online,
        example.answers,
        difference.stop(versions, :online),
      ) returns online
      and example.shows(versions, difference, Both { paper, online })
      and example.gives_only_asked_answers(versions, Both { paper, online })
  }

  claim if result is some(example) { example.is_true_of(versions, difference) }

  whole = try interview(versions, difference, respondent)
  var deciding = Set<Topic>()
  if difference is :missing_answer(_, topic, _) { _ = deciding.add(topic) }
  for version in Version.all {
    add_deciding_topics(edit deciding, versions.forms.of(version), whole.of(version))
  }

  example = Example { answers: respondent.filter((topic, _) => deciding.has(topic)) }
  routes = try interview(versions, difference, example.answers)
  is_true = example.shows(versions, difference, routes)
    and example.gives_only_asked_answers(versions, routes)
  if is_true { example } else { none }
}

pub fn Difference.topics(self) -> List<Topic> {
  match self {
    :skipped(_, topic) | :missing_question(_, topic) | :missing_answer(_, topic, _) => [topic]
    :reordered(first, second) => [first, second]
  }
}

// Returns the position at which an example's route has gone far enough to show the difference.
pub fn Difference.stop(self, versions: Questionnaire, version: Version) -> Size {
  match self {
    :skipped(_, topic) => versions.position(version, topic)
    :missing_question(_, topic) => versions.place_for(version, topic)
    :missing_answer(_, topic, _) => versions.position(version, topic) + 1
    :reordered(first, second) => {
      max(versions.position(version, first), versions.position(version, second))
    }
  }
}

fn interview(
  versions: Questionnaire,
  difference: Difference,
  respondent: Respondent,
) -> Both<Route>? {
  paper = try route_through(versions.forms.paper, respondent, difference.stop(versions, :paper))
  online = try route_through(versions.forms.online, respondent, difference.stop(versions, :online))
  Both { paper, online }
}

fn route_through(form: Form, respondent: Respondent, stop: Size) -> Route? {
  interviews.walk(form, respondent, stop) catch interviews.AnswerNeeded { .. } { return none }
}

// Adds the topics that were asked on the route, and whose answers may have steered it.
fn add_deciding_topics(edit topics: Set<Topic>, form: Form, route: Route) {
  if route.ending is :stuck_at(position) { _ = topics.add(form.questions[position].topic) }

  passed = match route.ending {
    :reaches(last) | :stuck_at(last) => form.questions[..last + 1]
    :finishes => form.questions[..]
  }

  var tested = Set<Size>()
  for position, question in passed {
    add_tested(edit tested, question.shown_if)
    if route.answered.has(position) {
      for skip in question.skips { add_tested(edit tested, skip.condition) }
    }
  }

  for position in tested {
    if route.answered.has(position) { _ = topics.add(form.questions[position].topic) }
  }
}

fn add_tested(edit positions: Set<Size>, condition: Condition) {
  match condition {
    :answer(_, :anything) => {}
    :answer(position, _) => { _ = positions.add(position) }
    :opposite(inner) => add_tested(edit positions, inner)
    :all_of(parts) | :any_of(parts) => for part in parts { add_tested(edit positions, part) }
  }
}

fn Example.gives_only_asked_answers(self, versions: Questionnaire, routes: Both<Route>) -> Bool {
  @answers.all((topic, _) => Version.all.any(version => {
    versions.has(version, topic) and routes.of(version).asks(versions.position(version, topic))
  }))
}

fn Example.shows(
  self,
  versions: Questionnaire,
  difference: Difference,
  routes: Both<Route>,
) -> Bool {
  match difference {
    :skipped(asked_in, topic) => {
      other = asked_in.other()
      routes.of(asked_in).ending == :reaches(versions.position(asked_in, topic))
        and passes_over(routes.of(other), versions.position(other, topic))
    }
    :missing_question(only_in, topic) => {
      routes.of(only_in).ending == :reaches(versions.position(only_in, topic))
        and not versions.has(only_in.other(), topic)
    }
    :missing_answer(only_in, topic, test) => {
      answer = @answers.get(topic) else return false
      routes.of(only_in).answered.has(versions.position(only_in, topic))
        and interviews.passes(answer, test)
        and not interviews.is_offered(versions.question(only_in.other(), topic).offer, answer)
    }
    :reordered(first, second) => {
      routes.paper.answered.has(versions.position(:paper, first))
        and routes.paper.ending == :reaches(versions.position(:paper, second))
        and routes.online.answered.has(versions.position(:online, second))
        and routes.online.ending == :reaches(versions.position(:online, first))
    }
  }
}

fn passes_over(route: Route, position: Size) -> Bool {
  not route.answered.has(position) and match route.ending {
    :reaches(next) => next > position
    :finishes => true
    :stuck_at(_) => false
  }
}
