// Generated forms that are small enough to try every respondent on.
import ./forms { Form, Kind, Span, Topic }
import ./interviews { Answer, Respondent }
import ./model { Check, Item, Plan }
import ./pairing { Both, Questionnaire }
import ./reader

pub table Subject | kind: Kind {
  age             | :number
  work            | :one_choice
  travel          | :many_choices
  name            | :free_text
  home            | :one_choice
}

pub type Small = Int where 0 <= it < 12

// Each number is reduced to something that's valid where the rule ends up.
pub type Rule =
  | test(question: Small, form: Small, value: Small)
  | opposite(Rule)
  | both(Rule, Rule)
  | either(Rule, Rule)

pub data Jump { distance: Small, rule: Rule }
pub data Sketch { subject: Subject, offer: Small, shown_if: Rule?, jumps: List<Jump> }

// Keeps the first sketch of each subject.
pub fn distinct(sketches: [Sketch]) -> List<Sketch> {
  var seen = Set<Subject>()
  sketches.filter(sketch => seen.add(sketch.subject))
}

// Unrelated forms differ nearly everywhere, so the online form is the paper one with a few edits.
pub type Edit =
  | show(Small, Rule?)
  | jump(Small, Jump)
  | offer(Small, Small)
  | swap(Small, Small)
  | drop(Small)
  | insert(Small, Sketch)

pub fn plans_of(sketches: [Sketch], edits: [Edit]) -> Both<Plan> {
  var online = distinct(sketches)
  for change in edits.first_items(4) {
    size = online.size
    if size == 0 { break }
    match change {
      :show(at, rule) => online[at % size].shown_if = rule
      :jump(at, jump) => online[at % size].jumps = [jump]
      :offer(at, offer) => online[at % size].offer = offer
      :swap(a, b) => online.swap(a % size, b % size)
      :drop(at) => { _ = online.remove(at % size) }
      :insert(at, sketch) => online.insert(at % size, sketch)
    }
  }

  Both { paper: plan_of(sketches), online: plan_of(online) }
}

pub fn versions_of(plans: Both<Plan>) -> Questionnaire {
  Questionnaire(reader.parse(plans.paper.description), reader.parse(plans.online.description))
}

pub fn form_of(sketches: [Sketch]) -> Form { reader.parse(plan_of(sketches).description) }

pub fn plan_of(sketches: [Sketch]) -> Plan {
  kept = distinct(sketches + [Sketch { subject: :name, offer: 0, shown_if: none, jumps: [] }])
  var description = "", items = List<Item>()
  for position, sketch in kept {
    var item = Item {
      label: sketch.subject.name,
      topic: sketch.subject.topic(),
      offered: offered_by(sketch),
    }

    description.add("question {item.label}: {item.topic.key}\n{offer_lines(sketch)}\n")
    if position > 0 and sketch.shown_if is some(rule) {
      phrase = phrase_of(rule, kept[..position])
      description.add("show if {phrase.text}\n")
      item.shown_if = phrase.check
    }

    for jump in sketch.jumps.first_items(3) {
      to = position + 1 + jump.distance % (kept.size - position)
      label = if kept.get(to) is some(target) { target.subject.name } else { "end" }
      phrase = phrase_of(jump.rule, kept[..position + 1])
      description.add("skip to {label} if {phrase.text}\n")
      item.skips.push((to, phrase.check))
    }

    items.push(item)
  }

  Plan { description, items }
}

fn choices_of(sketch: Sketch) -> List<Text> {
  match sketch.offer {
    1 => ["a", "b"]
    2 => ["c", "b"]
    3 => ["c"]
    4 => ["c", "b", "a"]
    else => ["a", "b", "c"]
  }
}

fn span_of(sketch: Sketch) -> Span {
  (low, high) = [(0, 3), (0, 1), (1, 2), (3, 3)].get(sketch.offer) else (0, 3)
  Span { low, high }
}

fn offer_lines(sketch: Sketch) -> Text {
  match sketch.subject.kind {
    :free_text => "text"
    :number => "number {span_of(sketch).low} to {span_of(sketch).high}"
    :one_choice => choices_of(sketch).map(choice => "( ) {choice}").join("\n")
    :many_choices => choices_of(sketch).map(choice => "[ ] {choice}").join("\n")
  }
}

fn offered_by(sketch: Sketch) -> List<Answer> {
  all_answers(sketch.subject.kind).filter(answer => match answer {
    :number(number) => span_of(sketch).low <= number <= span_of(sketch).high
    :one_choice(key) => choices_of(sketch).has(key)
    :many_choices(keys) => keys.all(key => choices_of(sketch).has(key))
  })
}

// A condition as it's written, and what that means.
type Phrase { text: Text, check: Check }

fn phrase_of(rule: Rule, earlier: [Sketch]) -> Phrase {
  match rule {
    :opposite(inner) => {
      part = phrase_of(inner, earlier)
      Phrase { text: "not {part.text}", check: :opposite(part.check) }
    }
    :both(a, b) => {
      (left, right) = (phrase_of(a, earlier), phrase_of(b, earlier))
      Phrase { text: "({left.text} and {right.text})", check: :both(left.check, right.check) }
    }
    :either(a, b) => {
      (left, right) = (phrase_of(a, earlier), phrase_of(b, earlier))
      Phrase { text: "({left.text} or {right.text})", check: :either(left.check, right.check) }
    }
    :test(question, form, value) => {
      position = question % earlier.size
      (words, check) = test_of(earlier[position], position, form, value)
      Phrase { text: "{earlier[position].subject.name} {words}", check }
    }
  }
}

// Returns the words that follow the question's label, and what they mean.
fn test_of(sketch: Sketch, position: Size, form: Int, value: Int) -> (Text, Check) {
  if form == 11 { return ("was asked", :asked(position)) }

  choices = choices_of(sketch)
  (first, choice) = (choices[0], choices[value % choices.size])
  match sketch.subject.kind {
    :free_text => ("was asked", :asked(position))
    :number => number_test(position, form, value % 5)
    :one_choice => match form % 3 {
      0 => ("is \"{choice}\"", chose(position, [choice]))
      1 => ("is not \"{choice}\"", :opposite(chose(position, [choice])))
      else => ("is one of \"{first}\", \"{choice}\"", chose(position, [first, choice]))
    }
    :many_choices => ("has \"{choice}\"", marked(position, [choice]))
  }
}

fn number_test(position: Size, form: Int, bound: Int) -> (Text, Check) {
  match form % 6 {
    0 => ("<= {bound}", gave(position, number => number <= bound))
    1 => ("> {bound}", gave(position, number => number > bound))
    2 => ("= {bound}", gave(position, number => number == bound))
    3 => ("< {bound}", gave(position, number => number < bound))
    4 => (">= {bound}", gave(position, number => number >= bound))
    else => ("!= {bound}", :opposite(gave(position, number => number == bound)))
  }
}

fn gave(position: Size, passes: fn(Int) -> Bool) -> Check {
  :gave(position, all_answers(:number).filter(answer => answer is :number(n) and passes(n)))
}

fn chose(position: Size, keys: [Text]) -> Check {
  :gave(position, keys.map(key => Answer.one_choice(key)))
}

fn marked(position: Size, keys: [Text]) -> Check {
  :gave(position, all_answers(:many_choices).filter(answer => {
    answer is :many_choices(marks) and marks.any(mark => keys.has(mark))
  }))
}

pub fn Subject.topic(self) -> Topic { Topic { key: @name, kind: @kind, occurrence: 1 } }

// Every answer that any generated form offers.
pub fn all_answers(kind: Kind) -> List<Answer> {
  keys: List<Text> = ["a", "b", "c"]
  match kind {
    :free_text => []
    :number => List.filled_by(4, number => Answer.number(number))
    :one_choice => keys.map(key => Answer.one_choice(key))
    :many_choices => List.filled_by(8, marks => {
      Answer.many_choices(keys.filter(key => (marks >> (key[0] - 'a')) % 2 == 1))
    })
  }
}

// Returns every way to fill in the answers that the respondent leaves out.
pub fn completions(respondent: Respondent) -> List<Respondent> {
  var people: List<Respondent> = [respondent]
  for _, edit answer in people[0] {
    if edit answer is :many_choices(keys) { keys.sort() }  // The model lists marks in this order.
  }

  for subject in Subject.all {
    if subject.kind == :free_text or respondent.has(subject.topic()) { continue }
    people = people.flat_map(person => all_answers(subject.kind).map(answer => {
      var fuller = person
      fuller[subject.topic()] = answer
      fuller
    }))
  }

  people
}

pub fn everybody() -> List<Respondent> { completions(Map()) }
