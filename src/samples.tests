// Generated forms that are small enough to try every respondent on.
import ./forms { Form, Kind, Topic }
import ./interviews { Answer, Respondent }
import ./reader

pub table Subject | kind: Kind {
  age             | :number
  work            | :one_choice
  travel          | :many_choices
  name            | :free_text
  home            | :one_choice
}

pub type Small = Int where 0 <= it < 12

// Each number is reduced to something that's valid where the rule ends up.
pub type Rule =
  | test(question: Small, form: Small, value: Small)
  | opposite(Rule)
  | both(Rule, Rule)
  | either(Rule, Rule)

pub data Jump { distance: Small, rule: Rule }
pub data Sketch { subject: Subject, offer: Small, shown_if: Rule?, jumps: List<Jump> }

// Keeps the first sketch of each subject.
pub fn distinct(sketches: [Sketch]) -> List<Sketch> {
  var seen = Set<Subject>()
  sketches.filter(sketch => seen.add(sketch.subject))
}

pub fn form_of(sketches: [Sketch]) -> Form {
  kept = distinct(sketches + [Sketch { subject: :name, offer: 0, shown_if: none, jumps: [] }])
  var description = ""
  for position, sketch in kept {
    description.add(
      "question {sketch.subject.name}: {sketch.subject.name}\n{offer_lines(sketch)}\n"
    )
    if position > 0 and sketch.shown_if is some(rule) {
      description.add("show if {rule_text(rule, kept[..position])}\n")
    }

    for jump in sketch.jumps.first_items(3) {
      to = kept.get(position + 1 + jump.distance % (kept.size - position))
      label = if to is some(target) { target.subject.name } else { "end" }
      description.add("skip to {label} if {rule_text(jump.rule, kept[..position + 1])}\n")
    }
  }

  reader.parse(description)
}

fn choices_of(sketch: Sketch) -> List<Text> {
  match sketch.offer {
    1 => ["a", "b"]
    2 => ["c", "b"]
    3 => ["c"]
    4 => ["c", "b", "a"]
    else => ["a", "b", "c"]
  }
}

fn offer_lines(sketch: Sketch) -> Text {
  match sketch.subject.kind {
    :free_text => "text"
    :number =>
      "number " + (["0 to 3", "0 to 1", "1 to 2", "3 to 3"].get(sketch.offer) else "0 to 3")
    :one_choice => choices_of(sketch).map(choice => "( ) {choice}").join("\n")
    :many_choices => choices_of(sketch).map(choice => "[ ] {choice}").join("\n")
  }
}

fn rule_text(rule: Rule, earlier: [Sketch]) -> Text {
  match rule {
    :opposite(inner) => "not {rule_text(inner, earlier)}"
    :both(a, b) => "({rule_text(a, earlier)} and {rule_text(b, earlier)})"
    :either(a, b) => "({rule_text(a, earlier)} or {rule_text(b, earlier)})"
    :test(question, form, value) => test_text(earlier[question % earlier.size], form, value)
  }
}

fn test_text(sketch: Sketch, form: Int, value: Int) -> Text {
  label = sketch.subject.name
  if form == 11 { return "{label} was asked" }

  choices = choices_of(sketch)
  choice = choices[value % choices.size]
  match sketch.subject.kind {
    :free_text => "{label} was asked"
    :number => "{label} {["<=", ">", "=", "<", ">=", "!="][form % 6]} {value % 5}"
    :one_choice =>
      "{label} {["is", "is not", "is one of \"{choices[0]}\","][form % 3]} \"{choice}\""
    :many_choices => "{label} has \"{choice}\""
  }
}

pub fn Subject.topic(self) -> Topic { Topic { key: @name, kind: @kind, occurrence: 1 } }

// Every answer that any generated form offers.
pub fn all_answers(kind: Kind) -> List<Answer> {
  keys: List<Text> = ["a", "b", "c"]
  match kind {
    :free_text => []
    :number => List.filled_by(4, number => Answer.number(number))
    :one_choice => keys.map(key => Answer.one_choice(key))
    :many_choices => List.filled_by(8, marks => {
      Answer.many_choices(keys.filter(key => (marks >> (key[0] - 'a')) % 2 == 1))
    })
  }
}

// Returns every way to fill in the answers that the respondent leaves out.
pub fn completions(respondent: Respondent) -> List<Respondent> {
  var people: List<Respondent> = [respondent]
  for subject in Subject.all {
    if subject.kind == :free_text or respondent.has(subject.topic()) { continue }
    people = people.flat_map(person => all_answers(subject.kind).map(answer => {
      var fuller = person
      fuller[subject.topic()] = answer
      fuller
    }))
  }

  people
}

pub fn everybody() -> List<Respondent> { completions(Map()) }
