import ./testing/model { Transcript }
import ./reader
import ./testing/samples { Sketch }

const census = """
  question age: Age
    number 0 to 120
    skip to end if age = 0
    skip to health if age < 15
  question work: Work
    ( ) Yes
    ( ) No
  question travel: Travel
    show if work is "Yes"
    [ ] Bus
    [ ] Train
  question health: Health
    text
  """

// The answers are for the form's first questions, in order.
fn route_of(description: Str, answers: [Answer], stop: Size = 99) -> (List<Size>, Ending) {
  form = reader.parse(description)
  var respondent: Respondent = Map()
  for position, answer in answers { respondent[form.questions[position].topic] = answer }
  route = walk(form, respondent, stop)
  (route.answered.keys(), route.ending)
}

fn is_shown(condition: Str, answers: [Answer]) -> Bool {
  route_of("{census}\nquestion last: Last\nshow if {condition}\ntext", answers).0.has(4)
}

test "follows skips and display conditions" {
  expect route_of(census, [:number(14)]) == ([0, 3], :finishes)
  expect route_of(census, [:number(15), :one_choice("no")]) == ([0, 1, 3], :finishes)
  expect route_of(census, [:number(15), :one_choice("yes")]) == ([0, 1, 2, 3], :finishes)
}

test "the first skip that applies is taken" {
  expect route_of(census, [:number(0)]) == ([0], :finishes)
}

test "stops at the first question that's asked from the given position on" {
  expect route_of(census, [:number(15)], stop: 1) == ([0], :reaches(1))
  expect route_of(census, [:number(14)], stop: 1) == ([0], :reaches(3))
}

test "an answer that isn't offered ends the interview, but only if it's asked for" {
  expect route_of(census, [:number(121)]) == ([], :stuck_at(0))
  expect route_of(census, [:number(15), :one_choice("maybe")]) == ([0], :stuck_at(1))
  expect route_of(census, [:number(14), :one_choice("maybe")]) == ([0, 3], :finishes)
}

test "an answer that a rule tests can't be left out" {
  expect route_of(census, [:number(15)]) fails AnswerNeeded { question: 1 }
}

test "what somebody would have said to a skipped question doesn't count" {
  child: List<Answer> = [:number(14), :one_choice("yes"), :many_choices(["bus"])]
  expect not is_shown(each(`work is "Yes"`, `travel has "Bus"`, "work was asked"), child)
  expect is_shown(each(`work is not "Yes"`, `not travel has "Bus"`), child)
}

test "each comparison has the right edges" {
  age = each(14, 15, 16)
  answers: List<Answer> = [:number(age), :one_choice("no")]
  expect is_shown("age < 15", answers) == (age < 15)
  expect is_shown("age <= 15", answers) == (age <= 15)
  expect is_shown("age > 15", answers) == (age > 15)
  expect is_shown("age >= 15", answers) == (age >= 15)
  expect is_shown("age = 15", answers) == (age == 15)
  expect is_shown("age != 15", answers) == (age != 15)
  expect is_shown("age is 15", answers) == (age == 15)
  expect is_shown("age is not 3 to 15", answers) == (age > 15)
  expect not is_shown("age < -9223372036854775808 or age > 9223372036854775807", answers)
}

test "a description is read and followed as the model says" (sketches: List<Sketch>) {
  plan = samples.plan_of(sketches)
  form = reader.parse(plan.description)
  for respondent in samples.everybody([plan]) {
    route = walk(form, respondent, form.questions.size)
    var positions = route.answered.keys()
    if route.ending is :stuck_at(position) { positions.push(position) }
    expect plan.interview(respondent)
      == Transcript { asked: positions, is_stuck: route.ending != :finishes }
  }
}
