// Reads a printed report back, as a person would, and tries what it says on the model.
import ../examples { Difference }
import ../forms { Topic }
import ../interviews { Answer, Respondent }
import ../report { Report }
import ../versions { Both, Version }
import ./model { Item, Plan, Transcript, met_by }
import ./samples

// One numbered difference. An answer is what's named, and what's said.
pub data Printed {
  heading: Text,
  body: List<Text> = [],  // All the lines below the heading.
  answers: List<(Text, Text)> = [],
  paths: List<Text> = [],
}

pub fn read_back(text: Str) -> List<Printed> {
  var entries = List<Printed>()
  for paragraph in text.split_text("\n\n") {
    if not paragraph[0].is_digit() { continue }

    lines = paragraph.lines()
    heading = lines[0].strip_prefix("{entries.size + 1}. ") else panic("they're numbered in order")
    var entry = Printed { heading }
    for line in lines[1..] { entry.add(line) }
    entries.push(entry)
  }

  entries
}

fn Printed.add(edit self, line: Str) {
  expect line.starts_with("   ")
  @body.push(line)
  if line.starts_with("     \"") and line.cut_text(": ") is (named, some(said)) {
    @answers.push((named.trim(), said))
  }

  for lead in ["   Paper path:  ", "   Online path: "] {
    if line.strip_prefix(lead) is some(path) { @paths.push(path) }
  }
}

pub fn headings(report: Report) -> List<Text> { read_back(report.text).map(entry => entry.heading) }

pub fn named(plans: Both<Plan>, topic: Topic) -> Text {
  labels = Version.all.filter_map(version => {
    own = plans.of(version).copies(topic).map(item => item.label)
    if own.is_empty() { none } else { "{version.name} {own.join(" or ")}" }
  })

  "\"{topic.key}\" ({labels.join(", ")})"
}

pub fn heading_of(plans: Both<Plan>, difference: Difference) -> Text {
  match difference {
    :skipped(:paper, topic) => "Paper asks, but online skips, {named(plans, topic)}"
    :skipped(:online, topic) => "Online asks, but paper skips, {named(plans, topic)}"
    :missing_question(version, topic) => "Only {version.name} has {named(plans, topic)}"
    :missing_answer(version, topic, test) => {
      answers: Text = match test {
        :includes(key) => "\"{key}\""
        :within(span) if span.low == span.high => "{span.low}"
        :within(span) => "{span.low} to {span.high}"
        :anything => panic("the model names the answers")
      }

      "Only {version.name} offers {answers} for {named(plans, topic)}"
    }
    :reordered(first, second) => {
      "Paper asks {named(plans, first)} before {named(plans, second)}, but online after"
    }
  }
}

fn read_respondent(plans: Both<Plan>, entry: Printed) -> Respondent {
  items = plans.paper.items + plans.online.items
  Map.of(entry.answers, ((name, said)) => {
    item = items.first_where(each => named(plans, each.topic) == name) else panic("it's a question")
    answer: Answer = match item.topic.kind {
      :number => :number(said.to_int() else panic("it's a number"))
      :one_choice => :one_choice(said.trim_chars("\""))
      :many_choices if said == "nothing marked" => :many_choices([])
      :many_choices => :many_choices(said.split_text(", ").map(mark => copy mark.trim_chars("\"")))
      :free_text => panic("free text steers nobody")
    }

    (item.topic, answer)
  })
}

// The questions that a printed path names, and how it says that the interview goes on.
type Trail { items: List<Item>, is_stuck: Bool, is_finished: Bool }

fn read_path(plan: Plan, path: Str) -> Trail {
  steps = path.trim_suffix(" (answer not offered)")
  var trail = Trail { items: [], is_stuck: steps != path, is_finished: false }
  for step in steps.split_text(" > ") {
    expect not trail.is_finished
    if step == "end" {
      trail.is_finished = true
      continue
    }

    ends = step.trim_prefix("[").trim_suffix("]").split_text(" through ").map(label => {
      plan.items.find_where(item => item.label == label) else panic("it's a label")
    })

    trail.items.extend(plan.items[ends[0]..ends[ends.size - 1] + 1])
  }

  trail
}

fn Trail.is_taken_in(self, plan: Plan, person: Respondent) -> Bool {
  transcript = plan.interview(person)
  asked: List<Size> = @items.filter_map(item => plan.items.find(item))
  if @is_stuck or @is_finished {
    return transcript == Transcript { asked, is_stuck: @is_stuck }
  }

  transcript.asked.first_items(asked.size) == asked[..]
}

// README.md lets the answers that aren't listed be any that the questions on the paths offer.
pub fn expect_true_as_printed(plans: Both<Plan>, entry: Printed) {
  listed = read_respondent(plans, entry)
  trails = Both {
    paper: read_path(plans.paper, entry.paths[0]),
    online: read_path(plans.online, entry.paths[1]),
  }

  on_the_paths = trails.paper.items + trails.online.items
  for topic, said in listed {
    answer: Answer = if said is :many_choices(keys) { :many_choices(keys.sorted()) } else { said }
    expect on_the_paths.any(item => item.topic == topic and item.offered.has(answer))
  }

  // The answers come in the order that paper asks for them.
  leading = trails.paper.items.first_items(max(trails.paper.items.size - 1, 0))
  expect leading.filter_map(item => listed.position(item.topic)).is_sorted()

  // The question that a path stops at needs no answer.
  answered = Version.all.flat_map(version => {
    Trail { items, is_finished, .. } = trails.of(version)
    copy items.first_items(items.size - if is_finished { 0 } else { 1 })
  })

  people = samples.completions([plans.paper, plans.online], listed).filter(person => {
    answered.all(item => item.offered.has(person.get(item.topic) else return true))
  })

  expect not people.is_empty()
  difference = met_by(plans, people[0]).first_where(met => heading_of(plans, met) == entry.heading)
    else panic("the respondent doesn't meet: {entry.heading}")
  for version in Version.all {
    bracketed = entry.paths[Int(version)].words().filter(word => word.starts_with("["))
    disputed = trails.of(version).items.filter(item => difference.topics().has(item.topic))
    expect bracketed.join(" ") == disputed.map(item => "[{item.label}]").join(" ")
  }

  for person in people {
    expect Version.all.all(each => trails.of(each).is_taken_in(plans.of(each), person))
    expect met_by(plans, person).has(difference)
  }
}
