import ./conditions { Scope }
import ./interviews
import ./lines { Cursor, Line }
import ./reader
import ./testing/samples { Sketch }

const start = """
  question age: Age
    number 0 to 120
  question home: Home
    ( ) House
    ( ) Flat
    ( ) Boat
    ( ) "Other"
  question travel: Travel
    [ ] Bus
    [ ] Train
  """

fn explained(condition: Str) -> Explanation {
  form = reader.parse("{start}\nquestion last: Last\nshow if {condition}\ntext")
  explain(form, [3], 1000)[3]
}

test "a condition is explained in a standard form" {
  expect explained("not age < 15") == :alternatives(["age >= 15"])
  expect explained("age != 5 and age < 65") == :alternatives(["(age <= 4 or age is 6 to 64)"])
  expect explained(`home is one of "House", "Flat", "Boat"`)
    == :alternatives([`home is not "\"Other\""`])
  expect explained(`home is "Boat" or home is "House"`)
    == :alternatives([`home is one of "House", "Boat"`])
  expect explained(`travel has "Train" or age = 0`)
    == :alternatives(["age = 0", `age >= 1 and travel has "Train"`])
  expect explained("age > 120") == :nobody and explained("age <= 120") == :everybody
}

test "too many alternatives are summed up by the questions that they test" {
  var description = "question travel: Travel\n"
  for line in 0..9 { description.add("[ ] {line}\n") }
  lines = List.filled_by(9, line => "\"{line}\"").join(", ")
  form = reader.parse("{description}question last: Last\nshow if travel has one of {lines}\ntext")
  expect explain(form, [1], 1000)[1] == :depends_on(["travel"])
}

test "the explanations can replace a form's rules" (sketches: List<Sketch>) {
  plan = samples.plan_of(sketches)
  form = reader.parse(plan.description)
  found = explain(form, List.filled_by(form.questions.size, at => Size(at)), 100_000)
  var rewritten = copy form.questions, positions = Map<Text, Size>()
  for position, question in form.questions {
    rewritten[position].skips = []
    rewritten[position].shown_if = match found[position] {
      :everybody => :all_of([])
      :nobody => :any_of([])
      :alternatives(alternatives) => {
        text = alternatives.join(" or ")
        var cursor = Cursor(Line { number: 1, text })
        conditions.parse(edit cursor, Scope {
          questions: form.questions,
          positions,
          testable: position,
        })
      }
      :depends_on(_) => return
      :undecided => panic("the form is small")
    }

    positions[question.label] = position
  }

  without_skips = Form(rewritten)
  for respondent in samples.everybody([plan]) {
    expect interviews.walk(without_skips, respondent, 99) == interviews.walk(form, respondent, 99)
  }
}

test "the conditions are the same in whatever order the work was done" (
  sketches: List<Sketch>,
  ranks: List<u8>,
) {
  form = reader.parse(samples.plan_of(sketches).description)
  separate = separated(form)
  space = Space.of_form(separate)
  count = space.variables.size
  order = List.filled_by(count, at => Size(at)).sorted_by(at => ranks.get(at) else 0)
  other_space = space.rearranged(order)
  as_asked = Explainer(form, separate, space, 100_000)
  rearranged = Explainer(form, separate, other_space, 100_000)
  for position, _ in form.questions {
    audience = as_asked.audiences[position] else panic("the form is small")
    found = rearranged.explain(position)

    // One order can have more paths than the other.
    is_too_many = found is :depends_on(_)
    expect found
      == if is_too_many {
        :depends_on(as_asked.tested_labels(audience))
      } else {
        as_asked.explain(position)
      }
  }
}

test "a simple audience beyond a long list is given by conditions, in the order asked" {
  items = List.filled_by(20, n => n)
  form = reader.parse(
    "question had: Had\n{items.map(n => "[ ] {n}\n").join("")}[ ] None\n"
      + "skip to end if had has \"None\"\n"
      + items.map(n => "question s{n}: S{n}\nshow if had has \"{n}\"\n( ) Yes\n( ) No\n").join("")
      + "question gate: Gate\ntext\n"
      + "skip to end if {items.map(n => "s{n} is not \"Yes\"").join(" and ")}\n"
      + "question last: Last\ntext\nshow if s3 is \"Yes\""
  )
  separate = separated(form)
  expect Explainer(form, separate, Space.of_form(separate), 10_000).explain(22) == :undecided
  expect explain(form, [22], 10_000)[22]
    == :alternatives([`had has "3" and not had has "None" and s3 is "Yes"`])
}
