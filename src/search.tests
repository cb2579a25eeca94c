import ./comparison { compare }
import ./forms { Test }
import ./interviews { Answer }
import ./versions { Both }
import ./testing/samples { Edit, Sketch, Small }
import ./testing/snippets { age_question }
import ./testing/stages { compared, paired }

// Getting past missing answers

test "a difference beyond a question with no shared answer is hidden" {
  findings = compared(
    "question a: A\n( ) Yes\nquestion b: B\ntext",
    "question a: A\n( ) Y\nquestion b: B\nshow if not a was asked\ntext",
  )
  expect findings.any(finding => finding.difference is :skipped(..) and finding.outcome is :hidden)
}

test "many follow-up questions that each lack a choice aren't too large" {
  var start = "question gate: Gate\n", paper = "", online = ""
  for index in 0..40 {
    start.add("[ ] {index}\n")
    follow_up = "question q{index}: Q{index}\nshow if gate has \"{index}\"\n( ) Yes\n"
    paper.add("{follow_up}( ) Don't know\n")
    online.add(follow_up)
  }

  last = "question last: Last\ntext\n"
  findings = compared(start + paper + last, "{start}{online}{last}show if gate has \"7\"")
  expect findings.all(finding => finding.outcome is :shown(_))
  expect findings.count(finding => finding.difference is :skipped(..)) == 1
}

// Only a child can get as far as the last question in both versions: they aren't asked about their
// home online, so they can have the tent that spares them the question on rent on paper.
test "finds somebody who gets past each missing answer by not being asked for it" {
  paper = """
    question age: Age
      number 0 to 120
    question home: Home
      ( ) House
      ( ) Tent
    question rent: Rent
      show if home is "House"
      ( ) Yes
    question last: Last
      text
    """
  online = """
    question age: Age
      number 0 to 120
    question home: Home
      show if age >= 15
      ( ) House
    question rent: Rent
      ( ) Y
      skip to end
    question last: Last
      text
    """
  finding = compared(paper, online).last() else panic("they differ")
  :shown(example) = finding.outcome else panic("somebody gets there")
  expect finding.difference is :skipped(:paper, topic) and topic.key == "last"
  expect example.answers.values().first_items(2) == [Answer.number(14), Answer.one_choice("tent")]
}

// Choosing among copies

test "a missing question's place is after the copy that its example meets" {
  start = "{age_question}question child: Health\nshow if age < 15\ntext\n"
  rest = "question a: A\ntext\nquestion adult: Health\nshow if age >= 15\ntext"
  versions = paired("{start}question x: X\nshow if age < 15\ntext\n{rest}", start + rest)
  [finding] = compare(versions, 1000) else panic("one is missing")
  :shown(example) = finding.outcome else panic("children are asked it")
  expect example.routes(versions, finding.difference).online.ending == :reaches(2)
}

test "a span is shown at a copy that has just those numbers to itself, if there is one" {
  start = "question g: Group\nnumber 1 to 4\n"
  versions = paired(
    "{start}question a: N\nshow if g = 3\nnumber 3 to 6\nquestion b: N\nshow if g = 4\nnumber 5 to 6",
    "{start}question a: N\nshow if g = 1\nnumber 2 to 2\nquestion b: N\nshow if g = 2\nnumber 3 to 4",
  )
  finding = compare(versions, 1000)
      .first_where(each => each.difference is :missing_answer(:paper, _, _))
    else panic("5 to 6 is missing")
  expect finding.outcome is :shown(example) and example.answers.values()[0] == :number(4)
}

// Paper asks nobody their route, so nobody can answer "A". It would lead past both copies online.
test "a gap is only shown by somebody whose answers are offered to them" {
  start = "question g: Group\nnumber 1 to 2\n"
  has_other_way = each(false, true)
  paper = "{start}question r: Route\nshow if g > 2\n( ) A\nquestion n: N\nnumber 0 to 9"
  online = "{start}question r: Route\n( ) B\n( ) C\n{if has_other_way { "( ) D\n" } else { "" }}"
    + "question a: N\nshow if r is \"B\"\nnumber 6 to 7\n"
    + "question b: N\nshow if r is \"C\"\nnumber 0 to 2"
  versions = paired(paper, online)
  gap: Test = :within(forms.Span { low: 3, high: 5 })
  finding = compare(versions, 1000)
      .first_where(each => each.difference is :missing_answer(:paper, _, test) and test == gap)
    else panic("it's looked for")
  if has_other_way {
    expect finding.outcome is :shown(example) and example.answers.values().has(:one_choice("d"))
  } else {
    expect finding.outcome is :hidden
  }
}

test "an answer that neither version offers in the copy that's met is nobody's" {
  start = """
    {age_question}
    question child: Health
      show if age < 15
      ( ) Good
      ( ) Poor
    question adult: Health
      show if age >= 15
      ( ) Good
      ( ) Fair
    question why: Why
      text
    """
  paper = "{start}\nshow if child is \"Poor\""
  expect compared(paper, "{start}\nshow if age < 15 and child is not \"Good\"").is_empty()
}

// Short examples

test "an example takes the short way round" {
  start = """
    question home: Home
      ( ) House
      ( ) Tent
      skip to last if home is "Tent"
    question rooms: Rooms
      text
    question heat: Heating
      text
    question last: Last
      text

    """
  versions = paired(start, "{start}question extra: Extra\ntext")
  [finding] = compare(versions, 100_000) else panic("one is missing")
  :shown(example) = finding.outcome else panic("everybody is asked it")
  expect example.answers.values() == [Answer.one_choice("tent")]
  expect example.routes(versions, finding.difference).online.answered.keys() == [0, 3]
}

test "an example avoids the longer of two branches" {
  var start = "question home: Home\n( ) House\n( ) Tent\n"
  (long, short) = each(("house", "tent"), ("tent", "house"))
  for n, home in [short, long, long] {
    start.add("question q{n}: Q{n}\nshow if home is \"{home}\"\ntext\n")
  }

  [finding] = compared(start, "{start}question x: X\ntext") else panic("one is missing")
  :shown(example) = finding.outcome else panic("everybody is asked it")
  expect example.answers.values() == [Answer.one_choice(short)]
}

test "an example is longer if the shortest is too large to find" {
  var start = "question t: Travel\n" + List.filled_by(30, n => "[ ] {n}\n").join("")
  for n in 0..30 {
    start.add("question q{n}: Q{n}\nshow if not t has \"{n}\"\ntext\n")
  }

  versions = paired(start, "{start}question x: X\ntext")
  [finding] = compare(versions, 20) else panic("one is missing")
  :shown(example) = finding.outcome else panic("everybody is asked it")
  expect 1 < example.routes(versions, finding.difference).paper.answered.size < 31
}

fn notes(count: Int) -> Text {
  List.filled_by(count, n => "question _{n}: N{n}\ntext\n").join("")
}

test "a finding doesn't keep each of the questions on the way to it" {
  extra = "question x: X\ntext"
  expect compared(notes(50), notes(50) + extra) == compared(notes(1), notes(1) + extra)
}

test "questions that steer nobody add nothing to what's kept of any finding" (
  sketches: List<Sketch>,
  edits: List<Edit>,
  count: Small,
) {
  Both { paper, online } = samples.plans_of(sketches, edits)
  expect compared(notes(count) + paper.description, notes(count) + online.description)
    == compared(paper.description, online.description)
}
