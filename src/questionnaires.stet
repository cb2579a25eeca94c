// The two forms of a questionnaire once they've been paired, and lookups of their questions by
// topic.
import ./forms { Form, Offer, Question, Test, Topic, are_copies }
import ./interviews { Answer, Respondent }
import ./meaning { accepts, copy_met, satisfies }
import ./versions { Both, Version }

// One version's choice, on whichever questions offer it.
pub data Choice { version: Version, key: Text }

// The choices that one version may offer alone, with their wordings in the pairs file, in its
// order.
pub type Allowed = Map<Choice, Text>

pub type Questionnaire {
  pub readonly forms: Both<Form>,
  // The first topic of each wording whose repeats are paired in order, though they may be copies.
  pub readonly in_doubt: Set<Topic>,
  // Those of them whose choices would have other partners if they were, with the choices that an
  // `everywhere` line would pair in one case or the other.
  pub readonly choices_in_doubt: Map<Topic, Set<Choice>>,
  pub readonly allowed: Allowed,
  positions: Both<Map<Topic, List<Size>>>,
}
  claim is_index(@positions.paper, @forms.paper), is_index(@positions.online, @forms.online)

spec fn is_index(positions: Map<Topic, List<Size>>, form: Form) -> Bool {
  (every question in form.questions { positions.has(question.topic) })
    and every topic, copies in positions { copies.size > 0 and are_copies(copies, form, topic) }
}

pub fn Questionnaire.new(
  take paper: Form,
  take online: Form,
  take in_doubt: Set<Topic> = Set(),
  take choices_in_doubt: Map<Topic, Set<Choice>> = Map(),
  take allowed: Allowed = Map(),
) -> Questionnaire {
  positions = Both { paper: positions_in(paper), online: positions_in(online) }
  Questionnaire { forms: Both { paper, online }, in_doubt, choices_in_doubt, allowed, positions }
}

fn positions_in(form: Form) -> Map<Topic, List<Size>> {
  claim is_index(result, form)

  var positions = Map<Topic, List<Size>>()
  for position, question in form.questions {
    positions.get_or_insert(question.topic, []).push(position)
  }

  positions
}

pub fn Questionnaire.questions(self, version: Version) -> [Question] {
  @forms.of(version).questions
}

pub fn Questionnaire.has(self, version: Version, topic: Topic) -> Bool {
  @positions.of(version).has(topic)
}

// Returns the position of each of the version's questions on the topic.
pub fn Questionnaire.copies(self, version: Version, topic: Topic) -> [Size] {
  claim are_copies(result, @forms.of(version), topic)
  claim @has(version, topic) == (result.size > 0)

  copies = @positions.of(version).get(topic) else return []
  copies
}

pub fn Questionnaire.has_copies(self, topic: Topic) -> Bool {
  @copies(:paper, topic).size > 1 or @copies(:online, topic).size > 1
}

pub fn Questionnaire.topics_with_copies(self) -> List<Topic> {
  topics = Set.of(@positions.paper.keys() + @positions.online.keys())
  topics.keys().filter(topic => @has_copies(topic))
}

// Of the first copy.
pub fn Questionnaire.position(self, version: Version, topic: Topic) -> Size {
  @copies(version, topic).first() else panic("the version has a question on this topic")
}

pub fn Questionnaire.first_copy(self, version: Version, topic: Topic) -> read Question {
  @questions(version)[@position(version, topic)]
}

// Returns the offer of each of the version's copies.
pub fn Questionnaire.offers_on(self, version: Version, topic: Topic) -> List<Offer> {
  @copies(version, topic).map(position => @questions(version)[position].offer)
}

// Returns whether the version's question at `own` offers these answers, and the other version's at
// `theirs` doesn't.
pub fn Questionnaire.offers_alone(
  self,
  version: Version,
  own: Int,
  theirs: Int,
  answers: Test,
) -> Bool {
  @questions(version).get(own) is some(offering)
    and @questions(version.other()).get(theirs) is some(lacking)
    and offering.offer.has_alone(answers, lacking.offer)
}

// The same, whichever of the topic's copies the other version asks.
pub fn Questionnaire.always_offers_alone(
  self,
  version: Version,
  own: Int,
  topic: Topic,
  answers: Test,
) -> Bool {
  @copies(version.other(), topic).all(theirs => @offers_alone(version, own, theirs, answers))
}

// Returns the longest spans of numbers that the version's question at `own` offers, and none of the
// other version's copies does.
pub fn Questionnaire.gaps(self, version: Version, own: Size, topic: Topic) -> List<Test> {
  claim @are_gaps_among(result, version, own, topic), every test in result { test is :within(_) }

  offer = @questions(version)[own].offer
  if offer is not :number(_) { return [] }
  offer.gaps_in(@offers_on(version.other(), topic))
}

// Returns whether these answers are one of those spans.
pub fn Questionnaire.is_gap(self, version: Version, own: Int, topic: Topic, answers: Test) -> Bool {
  answers is :within(span)
    and @questions(version).get(own) is some(offering)
    and offering.offer.has(span.low)  // With many copies, this saves listing their offers for most.
    and offering.offer.has_gap(span, @offers_on(version.other(), topic))
}

// Counts the version's questions that have the topic's wording and kind of answer.
pub fn Questionnaire.repeat_count(self, version: Version, topic: Topic) -> Int {
  var count = 0
  while @has(version, Topic { ..topic, occurrence: count + 1 }) { count += 1 }
  count
}

// Returns the other version's copies of the nearest paired question before this position.
pub fn Questionnaire.paired_before(self, version: Version, position: Size) -> [Size] {
  earlier = @questions(version)[..position]
  previous = earlier.last_where(question => @has(version.other(), question.topic)) else return []
  @copies(version.other(), previous.topic)
}

// The position of the version's question on the topic that its rules say to ask the person.
pub spec fn Questionnaire.met(self, version: Version, topic: Topic, person: Respondent) -> Int? {
  copy_met(@forms.of(version), person, topic, @questions(version).size)
}

pub spec fn Questionnaire.asks(self, version: Version, topic: Topic, person: Respondent) -> Bool {
  @met(version, topic, person) is not none
}

// The copy that the person meets offers their answer.
pub spec fn Questionnaire.accepts(
  self,
  version: Version,
  topic: Topic,
  person: Respondent,
) -> Bool {
  @met(version, topic, person) is some(position)
    and accepts(@questions(version)[position].offer, person.get(topic))
}

// The other version lacks these answers in the copy that the person meets, or in all its copies if
// they meet none.
pub spec fn Questionnaire.offers_alone_to(
  self,
  version: Version,
  own: Int,
  topic: Topic,
  answers: Test,
  person: Respondent,
) -> Bool {
  @always_offers_alone(version, own, topic, answers) or match @met(version.other(), topic, person) {
    some(theirs) => @offers_alone(version, own, theirs, answers)
    none => @is_gap(version, own, topic, answers)
  }
}

// There's a test for each number that the version offers at `own`, and the other lacks altogether.
pub spec fn Questionnaire.are_gaps_among(
  self,
  tests: [Test],
  version: Version,
  own: Int,
  topic: Topic,
) -> Bool {
  every answer: Answer {
    if answer is :number(_)
        and @questions(version).get(own) is some(offering)
        and accepts(offering.offer, answer)
        and @lacks_altogether(version.other(), topic, answer) {
      any test in tests {
        satisfies(answer, test) and @is_gap(version, own, topic, test)
      }
    }
  }
}

// None of the version's copies offers the answer's number, or one of its choices.
pub spec fn Questionnaire.lacks_altogether(
  self,
  version: Version,
  topic: Topic,
  answer: Answer,
) -> Bool {
  match answer {
    :number(_) => {
      every at in @copies(version, topic) { not accepts(@questions(version)[at].offer, answer) }
    }
    :one_choice(key) => @lacks_choice(version, topic, key)
    :many_choices(keys) => any key in keys { @lacks_choice(version, topic, key) }
  }
}

pub spec fn Questionnaire.lacks_choice(self, version: Version, topic: Topic, key: Text) -> Bool {
  every at in @copies(version, topic) { not @questions(version)[at].offer.has_choice(key) }
}

pub spec fn Questionnaire.asks_in_order(
  self,
  version: Version,
  first: Topic,
  second: Topic,
  person: Respondent,
) -> Bool {
  @met(version, first, person) is some(a) and @met(version, second, person) is some(b) and a < b
}
