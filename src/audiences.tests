import ./forms { Span }
import ./interviews { Respondent }
import ./reader
import ./testing/samples { Sketch }

fn work_out(edit store: Store, space: Space, form: Form) -> List<Audience> {
  var progress = Progress()
  for _ in form.questions { progress.advance(edit store, space, form) }
  progress.audiences
}

fn audiences_of(description: Str, limit: Size = 1000) -> List<Audience> {
  form = reader.parse(description)
  space = Space.of_form(form)
  var store = space.store(limit)
  work_out(edit store, space, form)
}

// Returns the group that has just this respondent.
fn alone(edit store: Store, space: Space, form: Form, respondent: Respondent) -> Group {
  var group: Group = :everybody
  for question in form.questions {
    answer = respondent.get(question.topic) else continue
    if answer is :number(number) {
      passing =
        space.passing(edit store, question.topic, :within(Span { low: number, high: number }))
      group = store.both(group, passing)
    }

    for key, _ in question.offer.choices() {
      passing = space.passing(edit store, question.topic, :includes(key))
      is_chosen = answer == :one_choice(key) or (answer is :many_choices(keys) and keys.has(key))
      group = if is_chosen { store.both(group, passing) } else { store.without(group, passing) }
    }
  }

  group
}

test "an audience is the people whose interviews include the question" (sketches: List<Sketch>) {
  plan = samples.plan_of(sketches)
  form = reader.parse(plan.description)
  space = Space.of_form(form)
  var store = space.store(1_000_000)
  audiences = work_out(edit store, space, form)
  for respondent in samples.everybody([plan]) {
    transcript = plan.interview(respondent)
    person = alone(edit store, space, form, respondent)
    if transcript.is_stuck or person == :nobody { continue }
    for position, audience in audiences {
      is_asked = transcript.asked.has(position)
      expect (store.both(known(audience), person) == person) == is_asked
    }
  }
}

test "differently written conditions that admit the same people give the same audience" {
  audiences = audiences_of("""
    question age: Age
      number 0 to 120
    question a: A
      show if age >= 15
      text
    question b: B
      show if not (age < 10 or age is 10 to 14) and age <= 500
      text
    question c: C
      show if age <= 120
      text
      skip to end if age < 15
    question d: D
      text
    """)
  expect audiences[1] is some(:node(_)) and audiences[3] == Group.everybody
  expect audiences[1] == audiences[2] and audiences[1] == audiences[4]
}

test "a skip that's too large only affects the questions that it passes over" {
  audiences = audiences_of(
    """
      question age: Age
        number 0 to 120
        skip to b if age = 1 or age = 3 or age = 5 or age = 7
      question a: A
        text
      question b: B
        text
      question c: C
        show if a was asked
        text
      """,
    limit: 5,
  )
  expect audiences == [Group.everybody, none, Group.everybody, none]
}

test "after a skip that's too large, those who are skipping further are still known" {
  audiences = audiences_of(
    """
      question age: Age
        number 0 to 120
        skip to c if age >= 100
        skip to b if age = 1 or age = 3 or age = 5 or age = 7
      question a: A
        text
      question b: B
        text
      question c: C
        text
      """,
    limit: 5,
  )
  expect audiences is [some(:everybody), none, some(:node(_)), some(:everybody)]
}
