// Says which earlier answers lead to each question of a form.
//
// Each form gets a space of its own, with its questions in its own order. A path through a diagram
// then only tests questions that were asked on that path, so it can be written as a condition. A
// diagram that was worked out in another order is copied into that one first.
import ./audiences { Audience, Progress, known }
import ./diagrams { Group, Store }
import ./follow_ups
import ./forms { Form, Question, Span, Topic }
import ./lines { quote }
import ./spaces { Space, Variable }

// More than this would be too many to read, and there can be exponentially many.
const max_alternatives = 8

pub type Explanation =
  | everybody
  | nobody
  | alternatives(List<Text>)  // Conditions, of which each person who is asked meets exactly one.
  | depends_on(labels: List<Text>)
  | undecided

// Explains the questions at these positions. Each explanation covers all the question's copies.
pub fn explain(form: Form, positions: [Size], limit: Size) -> Map<Size, Explanation> {
  if positions.is_empty() { return Map() }

  separate = separated(form)
  space = Space.of_form(separate)
  var found = Explainer(form, separate, space, limit).explain_each(positions)
  undecided = positions.filter(position => found[position] == :undecided)
  if not undecided.is_empty() and follow_ups.by_item(space, [separate]) is some(by_item) {
    explainer = Explainer(form, separate, by_item, limit)
    for position in undecided { found[position] = explainer.explain(position) }
  }

  found
}

// A condition names one copy of a question, so each needs a variable of its own.
fn separated(form: Form) -> Form { form.renumbered((position, _) => position) }

type Explainer {
  store: Store,
  space: read Space,
  as_asked: Space?,  // The space in the order asked, if that isn't the order that's used.
  audiences: List<Audience>,
  questions: Map<Topic, read Question>,
}
  claim @space.is_for(@store)

// `separate` is the form once it's separated, and the space is for that.
fn Explainer.new(form: Form, separate: Form, space: Space, limit: Size) -> Explainer {
  var store = space.store(limit), questions = Map<Topic, read Question>()
  var by_topic = Map<Topic, Audience>(), progress = Progress()
  for position, question in form.questions {
    invariant space.is_for(store), progress.fits(store, space, separate)

    progress.advance(edit store, space, separate)
    questions[separate.questions[position].topic] = question
    earlier: Audience = by_topic.get(question.topic) else some(:nobody)
    by_topic[question.topic] = asked_either(edit store, earlier, progress.audiences[position])
  }

  Explainer {
    store,
    space,
    as_asked: space.as_asked(),
    audiences: form.questions.map(question => by_topic[question.topic]),
    questions,
  }
}

fn asked_either(edit store: Store, a: Audience, b: Audience) -> Audience {
  claim store.preserves(old store)

  store.attempt(task => task.either(known(a), known(b)))
}

fn Explainer.explain_each(self, positions: [Size]) -> Map<Size, Explanation> {
  Map.of(positions, position => (position, @explain(position)))
}

// Covers all the copies of the question at this position.
fn Explainer.explain(self, position: Size) -> Explanation {
  audience = @audiences[position] else return :undecided
  match audience {
    :everybody => :everybody
    :nobody => :nobody
    :node(_) => if @conditions_for(audience) is some(conditions) {
      :alternatives(conditions)
    } else {
      :depends_on(@tested_labels(audience))
    }
  }
}

// Returns none if there are too many.
fn Explainer.conditions_for(self, audience: Group) -> List<Text>? {
  conditions = try @alternatives(@space, @store, audience)
  space = @as_asked else return conditions
  var store = space.store(@store.limit)
  copied = try store.attempt(task => @copy_into(edit task, space, audience))
  @alternatives(space, store, copied)
}

fn Explainer.copy_into(self, edit store: Store, space: Space, audience: Group) -> Group {
  proved require space.is_for(store)
  claim store.preserves(old store)

  var copies = Map<Group, Group>.of_pairs([(:nobody, :nobody), (:everybody, :everybody)])
  for position in @nodes_of(audience).sorted() {
    node = @store.node(position)
    span = Span { low: Int.min_value(), high: node.bound }
    is_low = space.within(edit store, @space.order[node.variable], span)
    low = store.both(copies[node.at_most], is_low)
    high = store.without(copies[node.above], is_low)
    copies[:node(position)] = store.either(low, high)
  }

  copies[audience]
}

// Returns a condition for each path to everybody, or none if there are too many.
fn Explainer.alternatives(self, space: Space, store: Store, audience: Group) -> List<Text>? {
  proved require space.is_for(store)

  var conditions = List<Text>(), unfinished: List<(Text, Group)> = [("", audience)]
  while unfinished.pop() is some((condition, rest)) {
    :node(position) = rest else {
      conditions.push(condition)
      continue
    }

    variable = space.variable_at(store.node(position).variable)
    branches = space.branches(store, position).filter(branch => branch.rest != :nobody)
    for (next, alike) in reverse branches.group_by(branch => branch.rest).into_list() {
      test = @test_text(variable, alike.map(branch => branch.span))
      unfinished.push((if condition.is_empty() { test } else { "{condition} and {test}" }, next))
    }

    // Every unfinished path leads to at least one condition.
    if conditions.size + unfinished.size > max_alternatives { return none }
  }

  conditions
}

fn Explainer.test_text(self, variable: Variable, spans: [Span]) -> Text {
  question = @questions[variable.topic]
  match question.offer {
    :free_text => panic("free text has no variable")
    :number(domain) => {
      tests = spans.map(span => number_test(question.label, span, domain))
      if tests is [only] { only } else { "({tests.join(" or ")})" }
    }
    :one_choice(choices) => choice_test(question.label, choices.values(), spans)
    :many_choices(choices) => {
      test = "{question.label} has {quote(choices.value_at(variable.choice))}"
      if spans[0].has(1) { test } else { "not {test}" }
    }
  }
}

fn number_test(label: Str, span: Span, domain: Span) -> Text {
  if span.low == span.high { return "{label} = {span.low}" }
  if span.low == domain.low { return "{label} <= {span.high}" }
  if span.high == domain.high { return "{label} >= {span.low}" }
  "{label} is {span.low} to {span.high}"
}

// Lists either the choices that pass or those that don't, whichever is shorter.
fn choice_test(label: Str, wordings: [Text], spans: [Span]) -> Text {
  var passing = List<Text>(), failing = List<Text>()
  for index, wording in wordings {
    edit side = if spans.any(span => span.has(index)) { passing } else { failing }
    side.push(quote(wording))
  }

  (verb, listed) = if passing.size <= failing.size { ("is", passing) } else { ("is not", failing) }
  "{label} {verb} {if listed.size > 1 { "one of " } else { "" }}{listed.join(", ")}"
}

fn Explainer.nodes_of(self, audience: Group) -> List<Size> {
  var seen = Set<Size>(), unvisited: List<Group> = [audience]
  while unvisited.pop() is some(group) {
    if group is :node(position) and seen.add(position) {
      node = @store.node(position)
      unvisited.extend([node.at_most, node.above])
    }
  }

  seen.keys()
}

fn Explainer.tested_labels(self, audience: Group) -> List<Text> {
  levels = Set.of(@nodes_of(audience).map(position => @store.node(position).variable))
  var labels = List<Text>()
  for variable in levels.keys().map(level => @space.order[level]).sorted() {
    labels.push(@questions[@space.variables[variable].topic].label)
  }

  labels.dedup()
  labels
}
