// What README.md says of interviews and differences, for one person at a time. It uses none of the
// program's logic, so that a mistake in the reader or in `interviews.walk` isn't made here too.
import ./examples { Difference }
import ./forms { Span, Test, Topic }
import ./interviews { Answer, Respondent }
import ./pairing { Both, Version }

// A form's description, and what it's meant to say.
pub data Plan { description: Text, items: List<Item> }

pub data Item {
  label: Text,
  topic: Topic,
  offered: List<Answer>,  // Empty for free text.
  shown_if: Check = :always,
  skips: List<(Size, Check)> = [],
}

pub type Check =
  | always
  | asked(position: Size)
  | gave(position: Size, one_of: List<Answer>)
  | opposite(Check)
  | both(Check, Check)
  | either(Check, Check)

// One whole interview. If the respondent is stuck, it's at the last question that's `asked`.
pub data Transcript { asked: List<Topic>, is_stuck: Bool }

pub fn Plan.position(self, topic: Topic) -> Size? { @items.find_where(item => item.topic == topic) }

pub fn Plan.item(self, topic: Topic) -> read Item? {
  @items.first_where(item => item.topic == topic)
}

pub fn Plan.interview(self, respondent: Respondent) -> Transcript {
  var asked = List<Topic>(), skipping_to = 0
  for position, item in @items {
    if position < skipping_to or not @meets(respondent, asked, item.shown_if) { continue }

    asked.push(item.topic)
    if respondent.get(item.topic) is some(answer) and not item.offered.has(answer) {
      return Transcript { asked, is_stuck: true }
    }

    if item.skips.first_where(skip => @meets(respondent, asked, skip.1)) is some(skip) {
      skipping_to = skip.0
    }
  }

  Transcript { asked, is_stuck: false }
}

fn Plan.meets(self, respondent: Respondent, asked: [Topic], check: Check) -> Bool {
  match check {
    :always => true
    :asked(position) => asked.has(@items[position].topic)
    :gave(position, answers) => {
      asked.has(@items[position].topic) and answers.has(respondent[@items[position].topic])
    }
    :opposite(inner) => not @meets(respondent, asked, inner)
    :both(a, b) => @meets(respondent, asked, a) and @meets(respondent, asked, b)
    :either(a, b) => @meets(respondent, asked, a) or @meets(respondent, asked, b)
  }
}

// The differences that one person meets.
pub fn met_by(plans: Both<Plan>, respondent: Respondent) -> List<Difference> {
  on_paper = plans.paper.interview(respondent)
  online = plans.online.interview(respondent)
  var met = only_in(:paper, on_paper, plans.paper, online, plans.online, respondent)
    + only_in(:online, online, plans.online, on_paper, plans.paper, respondent)

  places_online = on_paper.asked.map(topic => online.asked.find(topic))
  for second, second_place in places_online {
    for first, first_place in places_online[..second] {
      if first_place is some(a) and second_place is some(b) and b < a {
        met.push(:reordered(on_paper.asked[first], on_paper.asked[second]))
      }
    }
  }

  met
}

fn only_in(
  version: Version,
  here: Transcript,
  plan: Plan,
  there: Transcript,
  other: Plan,
  respondent: Respondent,
) -> List<Difference> {
  var met = List<Difference>()
  for item in plan.items {
    if not here.asked.has(item.topic) { continue }
    position = other.position(item.topic) else {
      met.push(:missing_question(version, item.topic))
      continue
    }

    if respondent.get(item.topic) is some(answer) and item.offered.has(answer) {
      for test in missing_parts(answer, item.offered, other.items[position].offered) {
        met.push(:missing_answer(version, item.topic, test))
      }
    }

    is_stuck_earlier =
      there.is_stuck and other.items[..position].any(earlier => there.asked.last() == earlier.topic)
    if not is_stuck_earlier and not there.asked.has(item.topic) {
      met.push(:skipped(version, item.topic))
    }
  }

  met
}

// Returns what the second offer lacks of an answer that the first accepts.
fn missing_parts(answer: Answer, own: [Answer], other: [Answer]) -> List<Test> {
  match answer {
    :one_choice(key) => if other.has(answer) { [] } else { [:includes(key)] }
    :many_choices(keys) => {
      keys.filter(key => not other.has(:many_choices([key]))).map(key => Test.includes(key))
    }
    :number(number) => {
      missing = own.filter(each => not other.has(each))
      if not missing.has(answer) { return [] }

      var low = number, high = number
      while missing.has(:number(low - 1)) { low -= 1 }
      while missing.has(:number(high + 1)) { high += 1 }
      [:within(Span { low, high })]
    }
  }
}
