// What README.md says of interviews and differences, for one person at a time. It uses none of the
// program's logic, so that a mistake in the reader or in `interviews.walk` isn't made here too.
import ../examples { Difference }
import ../forms { Span, Test, Topic }
import ../interviews { Answer, Respondent }
import ../versions { Both, Version }

// A form's description, and what it's meant to say.
pub data Plan { description: Text, items: List<Item> }

pub data Item {
  label: Text,
  topic: Topic,
  offered: List<Answer>,  // Empty for free text.
  shown_if: Check = :always,
  skips: List<(Size, Check)> = [],
}

pub type Check =
  | always
  | asked(position: Size)
  | gave(position: Size, one_of: List<Answer>)
  | opposite(Check)
  | both(Check, Check)
  | either(Check, Check)

// One whole interview, by position. If the respondent is stuck, it's at the last that's `asked`.
pub data Transcript { asked: List<Size>, is_stuck: Bool }

// Questions are copies of one if they have the same topic.
pub fn Plan.copies(self, topic: Topic) -> List<Item> { @items.filter(item => item.topic == topic) }

pub fn Plan.topics(self, transcript: Transcript) -> List<Topic> {
  transcript.asked.map(position => @items[position].topic)
}

// Makes copies of the questions whose wording none of the people is asked twice by either version.
pub fn with_copies(take plans: Both<Plan>, people: Both<List<Respondent>>) -> Both<Plan> {
  var asked_twice = Set<Text>()
  for version in Version.all {
    plan = plans.of(version)
    for person in people.of(version) {
      var seen = Set<Text>()
      for topic in plan.topics(plan.interview(person)) {
        if not seen.add(topic.key) { _ = asked_twice.add(topic.key) }
      }
    }
  }

  var paired = plans
  for version in Version.all {
    edit plan = if version == :paper { paired.paper } else { paired.online }
    for edit item in plan.items {
      if not asked_twice.has(item.topic.key) { item.topic.occurrence = 1 }
    }
  }

  paired
}

pub fn Plan.interview(self, respondent: Respondent) -> Transcript {
  var asked = List<Size>(), skipping_to = 0
  for position, item in @items {
    if position < skipping_to or not @meets(respondent, asked, item.shown_if) { continue }

    asked.push(position)
    if respondent.get(item.topic) is some(answer) and not item.offered.has(answer) {
      return Transcript { asked, is_stuck: true }
    }

    if item.skips.first_where(skip => @meets(respondent, asked, skip.1)) is some(skip) {
      skipping_to = skip.0
    }
  }

  Transcript { asked, is_stuck: false }
}

fn Plan.meets(self, respondent: Respondent, asked: [Size], check: Check) -> Bool {
  match check {
    :always => true
    :asked(position) => asked.has(position)
    :gave(position, answers) => {
      asked.has(position) and answers.has(respondent[@items[position].topic])
    }
    :opposite(inner) => not @meets(respondent, asked, inner)
    :both(a, b) => @meets(respondent, asked, a) and @meets(respondent, asked, b)
    :either(a, b) => @meets(respondent, asked, a) or @meets(respondent, asked, b)
  }
}

// The differences that one person meets.
pub fn met_by(plans: Both<Plan>, respondent: Respondent) -> List<Difference> {
  on_paper = plans.paper.interview(respondent)
  online = plans.online.interview(respondent)
  var met = only_in(:paper, on_paper, plans.paper, online, plans.online, respondent)
    + only_in(:online, online, plans.online, on_paper, plans.paper, respondent)

  (topics, topics_online) = (plans.paper.topics(on_paper), plans.online.topics(online))
  places_online = topics.map(topic => topics_online.find(topic))
  for second, second_place in places_online {
    for first, first_place in places_online[..second] {
      if first_place is some(a) and second_place is some(b) and b < a {
        met.push(:reordered(topics[first], topics[second]))
      }
    }
  }

  met
}

// The differences that have to be reported for one person's sake. If they're stuck on the way to a
// copy, what that copy lacks stands for any narrower span that all the copies lack.
pub fn due_to(plans: Both<Plan>, respondent: Respondent) -> List<Difference> {
  met_by(plans, respondent).filter(difference => {
    :missing_answer(version, topic, :within(span)) = difference else return true
    (plan, other) = (plans.of(version), plans.of(version.other()))
    theirs = other.copy_met(respondent, topic) else return true
    own = plan.copy_met(respondent, topic) else panic("they've given it their answer")
    missing_parts(respondent[topic], own.offered, theirs.offered).has(:within(span))
  })
}

// The copy that the rules would bring the respondent to, if they were never stuck.
fn Plan.copy_met(self, respondent: Respondent, topic: Topic) -> Item? {
  var lenient = copy self
  for edit item in lenient.items {
    if respondent.get(item.topic) is some(answer) { item.offered = [answer] }
  }

  @items[try lenient.interview(respondent).asked.first_where(at => @items[at].topic == topic)]
}

fn only_in(
  version: Version,
  here: Transcript,
  plan: Plan,
  there: Transcript,
  other: Plan,
  respondent: Respondent,
) -> List<Difference> {
  var met = List<Difference>()
  for position in here.asked {
    item = plan.items[position]
    last = other.items.find_last_where(each => each.topic == item.topic) else {
      met.push(:missing_question(version, item.topic))
      continue
    }

    // Somebody who meets no copy there can still give an answer that they all lack.
    counterpart = there.asked.first_where(at => other.items[at].topic == item.topic)
    compared = if counterpart is some(at) { [other.items[at]] } else { other.copies(item.topic) }
    if respondent.get(item.topic) is some(answer) and item.offered.has(answer) {
      for test in missing_parts(
        answer,
        item.offered,
        compared.flat_map(each => copy each.offered),
      ) {
        met.push(:missing_answer(version, item.topic, test))
      }
    }

    is_stuck_earlier = there.is_stuck and there.asked.all(at => at < last)
    if counterpart is none and not is_stuck_earlier { met.push(:skipped(version, item.topic)) }
  }

  met
}

// Returns what the second offer lacks of an answer that the first accepts.
fn missing_parts(answer: Answer, own: [Answer], other: [Answer]) -> List<Test> {
  match answer {
    :one_choice(key) => if other.has(answer) { [] } else { [:includes(key)] }
    :many_choices(keys) => {
      keys.filter(key => not other.has(:many_choices([key]))).map(key => Test.includes(key))
    }
    :number(number) => {
      missing = own.filter(each => not other.has(each))
      if not missing.has(answer) { return [] }

      var low = number, high = number
      while missing.has(:number(low - 1)) { low -= 1 }
      while missing.has(:number(high + 1)) { high += 1 }
      [:within(Span { low, high })]
    }
  }
}
