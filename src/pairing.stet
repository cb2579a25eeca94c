// The two versions of a questionnaire, with their questions paired by topic.
import ./forms { Form, Offer, Question, Span, Topic }
import ./interviews { Respondent }
import ./meaning { is_asked }

pub table Version | title: Str {
  paper           | "Paper"
  online          | "Online"
}

pub fn Version.other(self) -> Version {
  if self == :paper { :online } else { :paper }
}

// A value for each version.
pub data Both<T> { paper: T, online: T }

pub fn Both.of(self, version: Version) -> read T {
  if version == :paper { @paper } else { @online }
}

pub type Questionnaire { pub readonly forms: Both<Form>, positions: Both<Map<Topic, Size>> }
  claim is_index(@positions.paper, @forms.paper), is_index(@positions.online, @forms.online)

spec fn is_index(positions: Map<Topic, Size>, form: Form) -> Bool {
  (every position, question in form.questions { positions.get(question.topic) == position })
    and every topic, position in positions { form.questions.get(position)?.topic == topic }
}

pub fn Questionnaire.new(take paper: Form, take online: Form) -> Questionnaire {
  positions = Both { paper: positions_in(paper), online: positions_in(online) }
  Questionnaire { forms: Both { paper, online }, positions }
}

fn positions_in(form: Form) -> Map<Topic, Size> {
  claim is_index(result, form)

  var positions = Map<Topic, Size>()
  for position, question in form.questions { positions[question.topic] = position }
  positions
}

pub fn Questionnaire.questions(self, version: Version) -> [Question] {
  @forms.of(version).questions
}

pub fn Questionnaire.has(self, version: Version, topic: Topic) -> Bool {
  @positions.of(version).has(topic)
}

pub fn Questionnaire.position(self, version: Version, topic: Topic) -> Size {
  @positions.of(version).get(topic) else panic("the version has a question on this topic")
}

pub fn Questionnaire.question(self, version: Version, topic: Topic) -> read Question {
  @questions(version)[@position(version, topic)]
}

// The version has a question on the topic, and its rules say to ask the person.
pub spec fn Questionnaire.asks(self, version: Version, topic: Topic, person: Respondent) -> Bool {
  @positions.of(version).get(topic) is some(position)
    and is_asked(@forms.of(version), person, position)
}

// Returns the topic's position in a version. If only the other one has it, returns where it would
// go: just after the nearest paired question that it follows.
pub fn Questionnaire.place_for(self, version: Version, topic: Topic) -> Size {
  if @has(version, topic) { return @position(version, topic) }

  earlier = @questions(version.other())[..@position(version.other(), topic)]
  previous = earlier.last_where(question => @has(version, question.topic)) else return 0
  @position(version, previous.topic) + 1
}

// Returns every topic, with the answers that either version offers for it. They're in the paper
// form's order, and a topic that's only online follows the one that it follows there.
pub fn Questionnaire.offers(self) -> Map<Topic, Offer> {
  var ranked = List<(Int, Topic, Offer)>()
  for position, question in @questions(:paper) {
    ranked.push((position, question.topic, question.offer))
  }

  var previous = -1
  for question in @questions(:online) {
    if @has(:paper, question.topic) {
      previous = @position(:paper, question.topic)
      widen(edit ranked[previous].2, question.offer)
    } else {
      ranked.push((previous, question.topic, question.offer))
    }
  }

  ranked.sort_by(entry => entry.0)
  Map.of(ranked, entry => (entry.1, entry.2))
}

fn widen(edit offer: Offer, other: Offer) {
  if offer is :number(a) and other is :number(b) {
    offer = :number(Span { low: min(a.low, b.low), high: max(a.high, b.high) })
  }

  for key, wording in other.choices() { offer.add_choice(key, wording) }
}
