// Rewords generated forms, and writes the pairs files that go with them.
import ../forms { Topic }
import ../interviews { Answer }
import ./model { Check, Plan }
import ./samples { Subject }
import ../versions { Both, Version }

// The plans' descriptions are reworded, but their items still say what each respondent meets.
pub data Disguised { plans: Both<Plan>, pairs: Text = "" }

// Gives the subjects' online questions the wording of others, and swaps their choices around.
pub fn one_to_one(plans: Both<Plan>, subjects: [Subject]) -> Disguised {
  var disguised = Disguised { plans }
  for topic in topics_of(plans) {
    if not subjects.any(subject => subject.name == topic.key) { continue }
    disguised.pairs.add(line_for(plans, topic))
    if plans.paper.copies(topic).is_empty() { continue }

    shared = choices(plans.paper, topic).filter(key => choices(plans.online, topic).has(key))
    var swaps = Map<Text, Text>()
    for index, key in shared {
      swaps[key] = if shared.size == 1 { "z" } else { shared[(index + 1) % shared.size] }
      disguised.pairs.add("choice \"{key}\" = \"{swaps[key]}\"\n")
    }

    reword(edit disguised.plans.online, topic, "note", swaps)
  }

  disguised
}

// Declares every question that it can. Where the other version has "b" and "c", this one gets a "b"
// for both.
pub fn with_broad_choices(plans: Both<Plan>, version: Version) -> Disguised {
  var disguised = Disguised { plans }
  for topic in topics_of(plans) {
    disguised.pairs.add(line_for(plans, topic))
    (own, parts) = (choices(plans.of(version), topic), choices(plans.of(version.other()), topic))
    if not (parts.has("b") and parts.has("c") and (own.has("b") or own.has("c"))) { continue }

    disguised.pairs.add(
      if version == :paper { `choice "b" = "c" or "b"` } else { `choice "b" or "c" = "b"` }
    )
    disguised.pairs.add("\n")
    edit plan = if version == :paper { disguised.plans.paper } else { disguised.plans.online }
    reword(edit plan, topic, topic.key, Map.of_pairs([("c", "b")]))
    topics = plan.items.map(item => item.topic)
    for edit item in plan.items {
      if item.topic == topic { item.offered = with_all_parts(topic, item.offered) }
      item.shown_if = blurred(item.shown_if, topic, topics)
      for edit skip in item.skips { skip.1 = blurred(skip.1, topic, topics) }
    }
  }

  disguised
}

// Writes each declared choice in a report by just one version's wording.
pub fn as_worded_in(version: Version, report: Str) -> Text {
  var text = copy report
  for on_paper in ["a", "b", "c"] {
    for online in ["a", "b", "c", "z"] {
      kept = if version == :paper { on_paper } else { online }
      text = text.replace("\"{on_paper}\" (online \"{online}\")", "\"{kept}\"")
    }
  }

  text
}

fn topics_of(plans: Both<Plan>) -> Set<Topic> {
  Set.of((plans.paper.items + plans.online.items).map(item => item.topic))
}

fn line_for(plans: Both<Plan>, topic: Topic) -> Text {
  (paper, online) = (labels(plans.paper, topic), labels(plans.online, topic))
  if paper is [label] and online.is_empty() { return "paper only {label}\n" }
  if online is [label] and paper.is_empty() { return "online only {label}\n" }
  if paper.is_empty() or online.is_empty() { return "" }  // No line declares copies with no pair.
  "question {paper.join(" or ")} = {online.join(" or ")}\n"
}

fn labels(plan: Plan, topic: Topic) -> List<Text> { plan.copies(topic).map(item => item.label) }

fn choices(plan: Plan, topic: Topic) -> List<Text> {
  keys: List<Text> = ["a", "b", "c"]
  keys.filter(key => plan.copies(topic).any(item => {
    item.offered.has(:one_choice(key)) or item.offered.has(:many_choices([key]))
  }))
}

// Changes the topic's wording and choices in the description, and in each rule that names them.
fn reword(edit plan: Plan, topic: Topic, wording: Str, swaps: Map<Text, Text>) {
  own = labels(plan, topic)
  all = plan.items.map(item => item.label)
  var description = "", is_own = false, offered = Set<Text>()
  for line in plan.description.lines() {
    var words = line.words().map(word => copy word)
    if line.starts_with("question") {
      is_own = own.has(words[1].trim_suffix(":"))
      offered = Set()
      if is_own { words[2] = wording }
    } else if line.starts_with("show") or line.starts_with("skip") {
      var tests_own = false
      for edit word in words {
        bare = copy word.trim_chars(ascii_set(`(),"`))
        if all.has(bare) { tests_own = own.has(bare) }
        if tests_own and swaps.get(bare) is some(other) { word = word.replace(bare, other) }
      }
    } else if is_own and (line.starts_with("(") or line.starts_with("[")) {
      words[2] = swaps.get(words[2]) else words[2]
      if not offered.add(words[2]) { continue }
    }

    description.add("{words.join(" ")}\n")
  }

  plan.description = description
}

fn blurred(check: Check, topic: Topic, topics: [Topic]) -> Check {
  match check {
    :gave(position, answers) if topics[position] == topic =>
      :gave(position, with_all_parts(topic, answers))
    :always | :asked(_) | :gave(..) => check
    :opposite(inner) => :opposite(blurred(inner, topic, topics))
    :both(a, b) => :both(blurred(a, topic, topics), blurred(b, topic, topics))
    :either(a, b) => :either(blurred(a, topic, topics), blurred(b, topic, topics))
  }
}

// Returns each answer that's one of these to a form which can't tell "c" from "b".
fn with_all_parts(topic: Topic, answers: [Answer]) -> List<Answer> {
  samples.all_answers(topic.kind)
    .filter(answer => answers.any(each => broadly(each) == broadly(answer)))
}

fn broadly(answer: Answer) -> (Bool, Bool) {
  keys: List<Text> = match answer {
    :one_choice(key) => [key]
    :many_choices(marks) => marks
    :number(_) => panic("only choices have parts")
  }

  (keys.has("a"), keys.has("b") or keys.has("c"))
}
