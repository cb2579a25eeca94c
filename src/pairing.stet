// The two versions of a questionnaire, with their questions paired by topic.
import ./forms { Form, Offer, Question, Span, Topic }
import ./interviews { Answer, Respondent }
import ./meaning { accepts, is_asked }

pub table Version | title: Str {
  paper           | "Paper"
  online          | "Online"
}

pub fn Version.other(self) -> Version {
  claim result != self

  if self == :paper { :online } else { :paper }
}

// A value for each version.
pub data Both<T> { paper: T, online: T }

pub fn Both.of(self, version: Version) -> read T {
  if version == :paper { @paper } else { @online }
}

pub type Questionnaire { pub readonly forms: Both<Form>, positions: Both<Map<Topic, Size>> }
  claim is_index(@positions.paper, @forms.paper), is_index(@positions.online, @forms.online)

spec fn is_index(positions: Map<Topic, Size>, form: Form) -> Bool {
  (every position, question in form.questions { positions.get(question.topic) == position })
    and every topic, position in positions { form.questions.get(position)?.topic == topic }
}

pub fn Questionnaire.new(take paper: Form, take online: Form) -> Questionnaire {
  positions = Both { paper: positions_in(paper), online: positions_in(online) }
  Questionnaire { forms: Both { paper, online }, positions }
}

fn positions_in(form: Form) -> Map<Topic, Size> {
  claim is_index(result, form)

  var positions = Map<Topic, Size>()
  for position, question in form.questions { positions[question.topic] = position }
  positions
}

pub fn Questionnaire.questions(self, version: Version) -> [Question] {
  @forms.of(version).questions
}

pub fn Questionnaire.has(self, version: Version, topic: Topic) -> Bool {
  @positions.of(version).has(topic)
}

pub fn Questionnaire.position(self, version: Version, topic: Topic) -> Size {
  @positions.of(version).get(topic) else panic("the version has a question on this topic")
}

pub fn Questionnaire.question(self, version: Version, topic: Topic) -> read Question {
  @questions(version)[@position(version, topic)]
}

// Counts the version's questions that have the topic's wording and kind of answer.
pub fn Questionnaire.repeats(self, version: Version, topic: Topic) -> Int {
  var count = 0
  while @has(version, Topic { ..topic, occurrence: count + 1 }) { count += 1 }
  count
}

// Returns whether the versions have their paired questions in one order, apart from those left out.
pub fn Questionnaire.is_in_order_without(self, left_out: Set<Topic>) -> Bool {
  claim if result {
    every first: Topic, second: Topic {
      if @is_reordered(first, second) { left_out.has(first) or left_out.has(second) }
    }
  }

  var latest: Size = 0
  for index, question in @questions(:paper) {
    invariant every topic, position in @positions.paper {
      if position < index
          and not left_out.has(topic)
          and @positions.online.get(topic) is some(online) {
        online <= latest
      }
    }

    invariant every first: Topic, second: Topic {
      if @is_reordered(first, second) and @positions.paper[second] < index {
        left_out.has(first) or left_out.has(second)
      }
    }

    if left_out.has(question.topic) { continue }
    online = @positions.online.get(question.topic) else continue
    if online < latest { return false }
    latest = online
  }

  true
}

// Returns the topic's position in a version. If only the other one has it, returns where it would
// go: just after the nearest paired question that it follows.
pub fn Questionnaire.place_for(self, version: Version, topic: Topic) -> Size {
  if @has(version, topic) { return @position(version, topic) }

  earlier = @questions(version.other())[..@position(version.other(), topic)]
  previous = earlier.last_where(question => @has(version, question.topic)) else return 0
  @position(version, previous.topic) + 1
}

// Returns every topic, with the answers that either version offers for it. They're in the paper
// form's order, and a topic that's only online follows the one that it follows there.
pub fn Questionnaire.offers(self) -> Map<Topic, Offer> {
  claim every topic, offer in result { @is_joint_offer(topic, offer) }
  claim every topic: Topic {
    if @has(:paper, topic) or @has(:online, topic) { result.has(topic) }
  }

  var ranked = List<(Int, Topic)>()
  for position, question in @questions(:paper) {
    invariant ranked.size == position
    invariant every i, entry in ranked { entry.1 == @forms.paper.questions[i].topic }

    ranked.push((position, question.topic))
  }

  var previous = -1
  for position, question in @questions(:online) {
    invariant every topic: Topic {
      if @has(:paper, topic) or @positions.online.get(topic) is some(at) and at < position {
        any entry in ranked { entry.1 == topic }
      }
    }

    if @has(:paper, question.topic) {
      previous = @position(:paper, question.topic)
    } else {
      ranked.push((previous, question.topic))
    }
  }

  ranked.sort_by(entry => entry.0)
  var offers = Map<Topic, Offer>()
  for index, (_, topic) in ranked {
    invariant every i in 0..index { offers.has(ranked[i].1) }

    offers[topic] = @joint_offer(topic)
  }

  offers
}

fn Questionnaire.joint_offer(self, topic: Topic) -> Offer {
  claim @is_joint_offer(topic, result)

  if not @has(:paper, topic) { return @question(:online, topic).offer }
  var offer = @question(:paper, topic).offer
  if @has(:online, topic) { widen(edit offer, @question(:online, topic).offer) }
  offer
}

fn widen(edit offer: Offer, other: Offer) {
  proved require offer.kind() == other.kind()
  claim offer.kind() == other.kind()
  claim every answer: Answer {
    accepts(offer, answer) == is_in_either(old offer, other, answer)
  }

  if offer is :number(a) and other is :number(b) {
    offer = :number(Span { low: min(a.low, b.low), high: max(a.high, b.high) })
    return
  }

  choices = other.choices()
  for key, wording in choices {
    invariant offer.kind() == other.kind()
    invariant every each: Text {
      offer.has_choice(each)
        == ((old offer).has_choice(each) or choices.has(each) and not _rest.has(each))
    }

    offer.add_choice(key, wording)
  }
}

// The version has a question on the topic, and its rules say to ask the person.
pub spec fn Questionnaire.asks(self, version: Version, topic: Topic, person: Respondent) -> Bool {
  @positions.of(version).get(topic) is some(position)
    and is_asked(@forms.of(version), person, position)
}

pub spec fn Questionnaire.offer(self, version: Version, topic: Topic) -> Offer? {
  @questions(version).get(try @positions.of(version).get(topic))?.offer
}

// The people that the versions are compared for. They have an answer ready for each question that
// isn't free text, out of what the two versions offer between them.
pub spec fn Questionnaire.is_respondent(self, person: Respondent) -> Bool {
  every topic: Topic {
    if @offer(:paper, topic) is not none or @offer(:online, topic) is not none {
      topic.kind == :free_text
        or person.get(topic) is some(answer) and @offer_between_them(topic, answer)
    }
  }
}

pub spec fn Questionnaire.offer_between_them(self, topic: Topic, answer: Answer) -> Bool {
  match (@offer(:paper, topic), @offer(:online, topic)) {
    (some(paper), some(online)) => is_in_either(paper, online, answer)
    (some(only), none) | (none, some(only)) => accepts(only, answer)
    (none, none) => false
  }
}

// This takes in any numbers that lie between the two offers, and marks that are drawn from both.
spec fn is_in_either(a: Offer, b: Offer, answer: Answer) -> Bool {
  match (a, b, answer) {
    (:number(x), :number(y), :number(number)) => min(x.low, y.low) <= number <= max(x.high, y.high)
    (:one_choice(x), :one_choice(y), :one_choice(key)) => x.has(key) or y.has(key)
    (:many_choices(x), :many_choices(y), :many_choices(keys)) => every key in keys {
      x.has(key) or y.has(key)
    }
    else => false
  }
}

// `offer` has the answers that the versions offer for the topic between them.
pub spec fn Questionnaire.is_joint_offer(self, topic: Topic, offer: Offer) -> Bool {
  (@offer(:paper, topic) is not none or @offer(:online, topic) is not none)
    and offer.kind() == topic.kind
    and every answer: Answer { accepts(offer, answer) == @offer_between_them(topic, answer) }
}

// The person is asked the same questions by both versions, in the same order, and each of their
// answers is offered by both or by neither.
pub spec fn Questionnaire.is_same_for(self, person: Respondent) -> Bool {
  (every topic: Topic { @agree_on(topic, person) })
    and every first: Topic, second: Topic { @agree_on_order(first, second, person) }
}

pub spec fn Questionnaire.agree_on(self, topic: Topic, person: Respondent) -> Bool {
  if not @asks(:paper, topic, person) { return not @asks(:online, topic, person) }
  @asks(:online, topic, person)
    and @offer(:paper, topic) is some(paper)
    and @offer(:online, topic) is some(online)
    and accepts(paper, person.get(topic)) == accepts(online, person.get(topic))
}

pub spec fn Questionnaire.agree_on_order(
  self,
  first: Topic,
  second: Topic,
  person: Respondent,
) -> Bool {
  not @is_reordered(first, second)
    or not @asks(:paper, first, person)
    or not @asks(:paper, second, person)
}

// The paper form has `first` before `second`, and the online one has it after.
pub spec fn Questionnaire.is_reordered(self, first: Topic, second: Topic) -> Bool {
  @is_before(:paper, first, second) and @is_before(:online, second, first)
}

spec fn Questionnaire.is_before(self, version: Version, first: Topic, second: Topic) -> Bool {
  positions = @positions.of(version)
  positions.get(first) is some(a) and positions.get(second) is some(b) and a < b
}
