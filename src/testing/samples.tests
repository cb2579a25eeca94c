// Generated forms that are small enough to try every respondent on.
import ../forms { Kind, Span, Topic }
import ../interviews { Answer, Respondent }
import ../questionnaires { Questionnaire }
import ../report { Report }
import ../versions { Both }
import ./model { Check, Item, Plan }
import ./stages { paired, report_on }

// A subject's name is its wording, which a form can repeat up to `max_uses` times.
pub table Subject | kind: Kind    | max_uses: Int {
  age             | :number       | 1
  work            | :one_choice   | 2
  travel          | :many_choices | 1
  name            | :free_text    | 2
  home            | :one_choice   | 1
}

pub type Small = Int where 0 <= it < 12

// Each number is reduced to something that's valid where the rule ends up.
pub type Rule =
  | test(question: Small, form: Small, value: Small)
  | opposite(Rule)
  | both(Rule, Rule)
  | either(Rule, Rule)
  | parenthesized(Rule)

pub data Jump { distance: Small, rule: Rule? }

// `notes` says how many plain questions follow it, which make paths long enough to be folded.
pub data Sketch {
  subject: Subject,
  offer: Small = 0,
  shown_if: Rule? = none,
  jumps: List<Jump> = [],
  notes: Small = 0,
}

fn without_excess(sketches: [Sketch]) -> List<Sketch> {
  var uses = Map<Subject, Int>()
  sketches.filter(sketch => {
    uses.increment(sketch.subject)
    uses[sketch.subject] <= sketch.subject.max_uses
  })
}

// Unrelated forms differ nearly everywhere, so the online form is the paper one with a few edits.
pub type Edit =
  | show(Small, Rule?)
  | jump(Small, Jump)
  | offer(Small, Small)
  | swap(Small, Small)
  | drop(Small)
  | insert(Small, Sketch)

pub fn plans_of(sketches: [Sketch], edits: [Edit]) -> Both<Plan> {
  plans = plans_as_read(sketches, edits)
  people = Both { paper: everybody([plans.paper]), online: everybody([plans.online]) }
  model.with_copies(plans, people)
}

// Every question has a topic of its own.
pub fn plans_as_read(sketches: [Sketch], edits: [Edit]) -> Both<Plan> {
  Both { paper: plan_of(sketches), online: plan_of(edited(sketches, edits)) }
}

fn edited(sketches: [Sketch], edits: [Edit]) -> List<Sketch> {
  var changed = without_excess(sketches)
  for change in edits.first_items(4) {
    size = changed.size
    if size == 0 { break }
    match change {
      :show(at, rule) => changed[at % size].shown_if = rule
      :jump(at, jump) => changed[at % size].jumps = [jump]
      :offer(at, offer) => changed[at % size].offer = offer
      :swap(a, b) => changed.swap(a % size, b % size)
      :drop(at) => { _ = changed.remove(at % size) }
      :insert(at, sketch) => changed.insert(at % size, sketch)
    }
  }

  changed
}

pub fn versions_of(plans: Both<Plan>, limit: Size = 100_000) -> Questionnaire {
  paired(plans.paper.description, plans.online.description, limit)
}

pub fn report_of(plans: Both<Plan>, declared: Str? = none, limit: Size = 100_000) -> Report {
  report_on(plans.paper.description, plans.online.description, declared, limit)
}

// A sketch with its place in a form.
type Placed { sketch: Sketch, position: Size, label: Text, topic: Topic }

fn laid_out(sketches: [Sketch]) -> List<Placed> {
  plain = Sketch { subject: :name }
  var placed = List<Placed>()
  for sketch in without_excess(sketches + [plain]) {
    place(edit placed, sketch, sketch.subject.name)
    for _ in 4..sketch.notes { place(edit placed, plain, "note") }
  }

  placed
}

fn place(edit placed: List<Placed>, sketch: Sketch, key: Str) {
  occurrence = placed.count(earlier => earlier.topic.key == key) + 1
  topic = Topic { key, kind: sketch.subject.kind, occurrence }
  placed.push(Placed { sketch, position: placed.size, label: "{key}{placed.size}", topic })
}

pub fn plan_of(sketches: [Sketch]) -> Plan {
  questions = laid_out(sketches)
  var description = "", items = List<Item>(), testable = List<Placed>()
  for question in questions {
    Placed { sketch, position, label, topic } = question
    var item = Item { label, topic, offered: offered_by(sketch) }
    description.add("question {label}: {topic.key}\n{offer_lines(sketch)}\n")
    if position > 0 and sketch.shown_if is some(rule) {
      phrase = phrase_of(rule, testable)
      description.add("show if {phrase.text}\n")
      item.shown_if = phrase.check
    }

    if topic.key != "note" { testable.push(question) }
    for jump in sketch.jumps.first_items(3) {
      to = position + 1 + jump.distance % (questions.size - position)
      phrase = jump.rule.map(rule => phrase_of(rule, testable))
      condition = if phrase is some(written) { "if {written.text}" } else { "" }
      description.add("skip to {questions.get(to)?.label else "end"} {condition}\n")
      item.skips.push((to, phrase?.check else :always))
    }

    items.push(item)
  }

  Plan { description, items }
}

// A questionnaire whose first answer leads to one of three branches. Each is the sketches with a
// few edits, and asks no wording twice. The versions print the branches in their own ways.
pub data Branching { sketches: List<Sketch>, variations: [List<Edit>; 3], turns: Both<List<Turn>> }

// Which branch has its next question printed. Paper tends to print it for that branch alone, and
// online once for all that have it next. A padded condition has a test that everybody passes.
pub data Turn { branch: Small = 0, is_unusual: Bool = false, is_padded: Bool = false }

// Without `mistakes`, which are made in branches online, everybody has the same two interviews.
pub fn branched_plans(branching: Branching, mistakes: [(Small, Edit)] = []) -> Both<Plan> {
  paper = branching.variations.map(edits => once_each(edited(branching.sketches, edits)))
  var online = copy paper
  for (branch, change) in mistakes.first_items(3) {
    online[branch % 3] = once_each(edited(online[branch % 3], [change]))
  }

  Both {
    paper: printed(paper, branching.turns.paper, tends_to_share: false),
    online: printed(online, branching.turns.online, tends_to_share: true),
  }
}

fn once_each(sketches: [Sketch]) -> List<Sketch> {
  var used = Set.of([Subject.home])
  sketches.filter(sketch => used.add(sketch.subject))
}

fn printed(branches: [List<Sketch>], turns: [Turn], tends_to_share: Bool) -> Plan {
  var plan = Plan { description: "", items: [] }
  gate = add_copy(edit plan, Sketch { subject: :home }, :always)
  var seen: List<List<Placed>> = [[gate], [gate], [gate]]
  loop {
    next = List.filled_by(3, branch => copy branches[branch].get(seen[branch].size - 1))
    unfinished = [0, 1, 2].filter(branch => next[branch] is not none)
    if unfinished.is_empty() { return plan }

    turn = turns.get(plan.items.size - 1) else Turn {}
    lead = unfinished[turn.branch % unfinished.size]
    sketch = next[lead] else panic("it's unfinished")
    var sharing = List<Int>(), texts = List<Text>(), check: Check = :opposite(:always)
    for branch, waiting in next {
      some(own) = waiting else continue
      can_share = own.subject == sketch.subject and own.offer == sketch.offer
      if branch != lead and (not can_share or turn.is_unusual == tends_to_share) { continue }

      in_branch: Rule = :test(0, 0, branch)
      phrase =
        phrase_of(own.shown_if.map(rule => Rule.both(in_branch, rule)) else in_branch, seen[branch])
      texts.push(
        if turn.is_padded { "{phrase.text} and {padding(seen[branch])}" } else { phrase.text }
      )
      check = :either(check, phrase.check)
      sharing.push(branch)
    }

    question = add_copy(edit plan, sketch, check)
    plan.description.add("show if {texts.join(" or ")}\n")
    for branch in sharing { seen[branch].push(question) }
  }
}

fn add_copy(edit plan: Plan, sketch: Sketch, shown_if: Check) -> Placed {
  topic = Topic { key: sketch.subject.name, kind: sketch.subject.kind, occurrence: 1 }
  position = plan.items.size
  label = "{topic.key}{position}"
  plan.description.add("question {label}: {topic.key}\n{offer_lines(sketch)}\n")
  plan.items.push(Item { label, topic, offered: offered_by(sketch), shown_if })
  Placed { sketch, position, label, topic }
}

// Says that if the latest question was asked, it got an answer that it offers.
fn padding(seen: [Placed]) -> Text {
  Placed { sketch, label, .. } = seen[seen.size - 1]
  offered: Text = match sketch.subject.kind {
    :number => "is {span_of(sketch).low} to {span_of(sketch).high}"
    :one_choice => "is one of {choices_of(sketch).map(key => "\"{key}\"").join(", ")}"
    :free_text | :many_choices => "was asked"
  }

  "({label} {offered} or not {label} was asked)"
}

fn choices_of(sketch: Sketch) -> List<Text> {
  match sketch.offer {
    1 => ["a", "b"]
    2 => ["c", "b"]
    3 => ["c"]
    4 => ["c", "b", "a"]
    else => ["a", "b", "c"]
  }
}

fn span_of(sketch: Sketch) -> Span {
  (low, high) = [(-2, 1), (-2, -1), (-1, 0), (1, 1)].get(sketch.offer) else (-2, 1)
  Span { low, high }
}

fn offer_lines(sketch: Sketch) -> Text {
  match sketch.subject.kind {
    :free_text => "text"
    :number => "number {span_of(sketch).low} to {span_of(sketch).high}"
    :one_choice => choices_of(sketch).map(choice => "( ) {choice}").join("\n")
    :many_choices => choices_of(sketch).map(choice => "[ ] {choice}").join("\n")
  }
}

fn offered_by(sketch: Sketch) -> List<Answer> {
  all_answers(sketch.subject.kind).filter(answer => match answer {
    :number(number) => span_of(sketch).low <= number <= span_of(sketch).high
    :one_choice(key) => choices_of(sketch).has(key)
    :many_choices(keys) => keys.all(key => choices_of(sketch).has(key))
  })
}

// A condition as it's written, and what that means.
type Phrase { text: Text, check: Check, binding: Binding }

// From the loosest to the tightest.
type Binding = either | both | single

// Adds parentheses only where README.md says that they're needed.
fn Phrase.inside(self, outer: Binding) -> Text {
  if Int(@binding) < Int(outer) { "({@text})" } else { @text }
}

fn phrase_of(rule: Rule, testable: [Placed]) -> Phrase {
  match rule {
    :opposite(inner) => {
      part = phrase_of(inner, testable)
      Phrase { text: "not {part.inside(:single)}", check: :opposite(part.check), binding: :single }
    }
    :both(a, b) => {
      (left, right) = (phrase_of(a, testable), phrase_of(b, testable))
      text = "{left.inside(:both)} and {right.inside(:both)}"
      Phrase { text, check: :both(left.check, right.check), binding: :both }
    }
    :either(a, b) => {
      (left, right) = (phrase_of(a, testable), phrase_of(b, testable))
      text = "{left.text} or {right.text}"
      Phrase { text, check: :either(left.check, right.check), binding: :either }
    }
    :parenthesized(inner) => {
      part = phrase_of(inner, testable)
      Phrase { text: "({part.text})", check: part.check, binding: :single }
    }
    :test(index, form, value) => {
      question = testable[index % testable.size]
      (words, check) = test_of(question.sketch, question.position, form, value)
      Phrase { text: "{question.label} {words}", check, binding: :single }
    }
  }
}

// Returns the words that follow the question's label, and what they mean.
fn test_of(sketch: Sketch, position: Size, form: Int, value: Int) -> (Text, Check) {
  if form == 11 { return ("was asked", :asked(position)) }

  choices = choices_of(sketch)
  choice = choices[value % choices.size]
  keys: List<Text> = if form % 3 == 2 { [choices[0], choice] } else { [choice] }
  listed = (if keys.size > 1 { "one of " } else { "" }) + keys.map(key => "\"{key}\"").join(", ")
  match sketch.subject.kind {
    :free_text => ("was asked", :asked(position))
    :number => number_test(position, form, value)
    :one_choice if form % 2 == 0 => ("is {listed}", chose(position, keys))
    :one_choice => ("is not {listed}", :opposite(chose(position, keys)))
    :many_choices => ("has {listed}", marked(position, keys))
  }
}

fn number_test(position: Size, form: Int, value: Int) -> (Text, Check) {
  bound = [-1, 0, 1, -2, 2, -3][value % 6]  // The last two are outside every offer.
  high = bound + 1 + value / 6
  is_equal = gave(position, number => number == bound)
  is_between = gave(position, number => bound <= number <= high)
  match form {
    0 => ("<= {bound}", gave(position, number => number <= bound))
    1 => ("> {bound}", gave(position, number => number > bound))
    2 => ("is {bound} to {high}", is_between)
    3 => ("< {bound}", gave(position, number => number < bound))
    4 => (">= {bound}", gave(position, number => number >= bound))
    5 => ("!= {bound}", :opposite(is_equal))
    6 => ("is {bound}", is_equal)
    7 => ("is not {bound}", :opposite(is_equal))
    8 => ("= {bound}", is_equal)
    else => ("is not {bound} to {high}", :opposite(is_between))
  }
}

fn gave(position: Size, passes: fn(Int) -> Bool) -> Check {
  :gave(position, all_answers(:number).filter(answer => answer is :number(n) and passes(n)))
}

fn chose(position: Size, keys: [Text]) -> Check {
  :gave(position, keys.map(key => Answer.one_choice(key)))
}

fn marked(position: Size, keys: [Text]) -> Check {
  :gave(position, all_answers(:many_choices).filter(answer => {
    answer is :many_choices(marks) and marks.any(mark => keys.has(mark))
  }))
}

// Every answer that any generated form offers.
pub fn all_answers(kind: Kind) -> List<Answer> {
  keys: List<Text> = ["a", "b", "c"]
  match kind {
    :free_text => []
    :number => List.filled_by(4, number => Answer.number(number - 2))
    :one_choice => keys.map(key => Answer.one_choice(key))
    :many_choices => List.filled_by(8, marks => {
      Answer.many_choices(keys.filter(key => (marks >> (key[0] - 'a')) % 2 == 1))
    })
  }
}

// Returns every way to fill in the answers that the respondent leaves out, for the forms'
// questions.
pub fn completions(plans: [Plan], respondent: Respondent) -> List<Respondent> {
  var people: List<Respondent> = [respondent]
  for _, edit answer in people[0] {
    if edit answer is :many_choices(keys) { keys.sort() }  // The model lists marks in this order.
  }

  for item in plans.flat_map(plan => copy plan.items) {
    if item.topic.kind == :free_text or people[0].has(item.topic) { continue }
    people = people.flat_map(person => all_answers(item.topic.kind).map(answer => {
      var fuller = person
      fuller[item.topic] = answer
      fuller
    }))
  }

  people
}

pub fn everybody(plans: [Plan]) -> List<Respondent> { completions(plans, Map()) }
