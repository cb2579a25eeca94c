import ./report { Report }
import ./testing/disguises { Disguised }
import ./testing/model { Plan }
import ./testing/printed { expect_true_as_printed, heading_of, headings, named, read_back }
import ./testing/samples { Branching, Edit, Sketch, Small, Subject }
import ./testing/snippets { age_question, odd_ages, one_of, perhaps_copies }
import ./testing/stages { report_on }

fn is_same(report: Report) -> Bool { report.text.starts_with("Same, given the declared pairs: ") }

// Questions

test "a question that's declared to have no pair isn't paired with its namesake" {
  expect headings(report_on(age_question, age_question, each("paper only age", "online only age")))
    == [
      `Only online has "How old are you?" (online age)`,
      `Only paper has "How old are you?" (paper age)`,
    ]
}

test "the questions that aren't named are paired in order without those that are" {
  specify = ["x", "y", "z"].map(label => "question {label}: Specify\ntext\n")
  report = report_on(specify.join(""), specify[1] + specify[2], "paper only x")
  expect headings(report) == [`Only paper has "Specify" (paper x)`]
  expect not report.text.contains("Check the pairing")
  expect report_on(specify.join(""), specify[2], "paper only x").text
      .count(`Check the pairing: "Specify" is 2 questions on paper and 1 online`)
    == 1
}

const child_and_adult =
  "question c: Health\nshow if age < 15\ntext\n" + "question a: Health\nshow if age >= 15\ntext\n"

test "the questions that aren't named can be copies without those that are" {
  paper = "{age_question}{child_and_adult}question again: Health\ntext"
  online = "{age_question}question h: Health\ntext\nquestion more: More\ntext"
  expect is_same(report_on(paper, online, "question again = more"))
}

test "copies that are too large to check leave undecided only what depends on them" {
  paper = age_question + child_and_adult.replace(">= 15", ">= 15 and ({odd_ages} or age >= 15)")
  online = "{age_question}question h: Well?\ntext\n"
  expect is_same(report_on(paper, online, "question c or a = h"))
  expect report_on(paper, online, "question c or a = h", limit: 20).text.contains("\nUndecided: ")

  report = report_on(paper, "{online}question x: X\ntext", "question c or a = h", limit: 20)
  expect headings(report) == [`Only online has "X" (online x)`]
}

test "declared copies that are in doubt never get a warning about their pairing" {
  paper = age_question + child_and_adult.replace(">= 15", ">= 15 and ({odd_ages})")
  online = "{age_question}question h: Well?\nshow if age > 200\ntext"
  report = report_on(paper, online, "question c or a = h", limit: 20)
  expect headings(report).size == 1 and not report.text.contains("Check the pairing")
}

// Choices

test "a declared choice is set aside, so its namesake is left without a partner" {
  yes_no = one_of("Yes No")
  expect headings(report_on(yes_no, yes_no, "question q = q\n" + `choice "Yes" = "No"`)) == [
    `Only paper offers "No" for "Q" (paper q, online q)`,
    `Only online offers "Yes" for "Q" (paper q, online q)`,
  ]
}

test "a part that one copy lacks is missing for those who meet that copy" {
  online =
    "{age_question}{one_of("A B", "c")}show if age < 15\n{one_of("A B C", "a")}show if age >= 15"
  report = report_on(
    age_question + one_of("A Rest"),
    online,
    "question q = c or a\n" + `choice "rest" = "c" or "b"`,
  )
  expect headings(report)
    == [`Only paper offers "Rest" (online "C") for "Q" (paper q, online c or a)`]
  expect report.text.contains(`(paper age, online age): 14`)
}

test "a broad choice is marked by any of its parts, and each that's marked is printed" {
  paper = "question t: T\n[ ] Bus\n[ ] Train\n[ ] Car\nquestion x: X\ntext\nshow if "
  online = "question t: T\n[ ] Car\n[ ] Public\nquestion x: X\ntext\nshow if t has \"Public\""
  declared = "question t = t\n" + `choice "Train" or "Bus" = "Public"`
  expect is_same(report_on(paper + `t has one of "Bus", "Train"`, online, declared))

  just_one = `t has one of "Bus", "Train" and not (t has "Bus" and t has "Train" and t has "Car")`
  expect report_on(paper + just_one, online, declared).text
    .contains(`: "Bus" (online "Public"), "Train" (online "Public"), "Car"` + "\n")
}

// `everywhere` lines

// Returns the choices that are reported as missing from either version of one question.
fn unpartnered(on_paper: Str, online: Str, declared: Str) -> List<Text> {
  headings(report_on(one_of(on_paper), one_of(online), declared.replace("'", "\"")))
    .map(heading => heading.trim_prefix("Only ").cut_text(" for ").0.replace("\"", ""))
}

test "an everywhere line applies only if all its choices are offered" {
  expect unpartnered("A B", "A C D", "everywhere 'B' = 'C' or 'D'").is_empty()
  expect unpartnered("A B", "A C", "everywhere 'B' = 'C' or 'D'")
    == ["paper offers B", "online offers C"]
  expect unpartnered("A B", "A C", "everywhere 'C' = 'B'") == ["paper offers B", "online offers C"]
}

test "an everywhere line applies only if none of its choices has a partner yet" {
  expect unpartnered("A B", "A", "everywhere 'B' = 'A'") == ["paper offers B"]
  expect unpartnered("B", "C D", "everywhere 'B' = 'D'\neverywhere 'B' = 'C'")
    == ["online offers C"]
  expect unpartnered("B", "C D", "everywhere 'B' = 'D'\nquestion q = q\nchoice 'B' = 'C'")
    == ["online offers D"]
}

test "an everywhere line can give a partner to a choice whose namesake was set aside" {
  expect unpartnered("A B", "A C", "question q = q\nchoice 'A' = 'C'\neverywhere 'B' = 'A'")
    .is_empty()
}

test "an everywhere line goes by the choices of all a question's copies" {
  online =
    "{age_question}{one_of("A C", "c")}show if age < 15\n{one_of("A B", "a")}show if age >= 15"
  expect headings(report_on(age_question + one_of("A B"), online, `everywhere "B" = "C"`)) == [
    `Only paper offers "B" for "Q" (paper q, online c or a)`,
    `Only online offers "C" for "Q" (paper q, online c or a)`,
  ]
}

test "an everywhere line applies separately to repeats that are paired in order" {
  online = one_of("A C", "x") + one_of("A B", "y")
  expect is_same(report_on(one_of("A B", "x") + one_of("A B", "y"), online, `everywhere "B" = "C"`))
}

test "where an everywhere line depends on whether repeats are copies, so do their choices" {
  declared = `everywhere "B" = "C"`
  (paper, online) =
    (perhaps_copies("A B", "A"), perhaps_copies("A", "A C", first_is_for_adults: true))
  expect is_same(report_on(paper, online, declared))
  expect report_on(paper, online, declared, limit: 20).text.contains("\nUndecided: ")
}

test "repeats in doubt aren't called the same because an everywhere line applies in order" {
  declared = `everywhere "B" = "C"`
  (paper, online) = (perhaps_copies("A B", "A B"), perhaps_copies("A C", "A B"))
  expect headings(report_on(paper, online, declared)).size == 2
  expect report_on(paper, online, declared, limit: 20).text.contains(`Only online offers "C"`)
  expect report_on(paper, online, declared, limit: 20).text.contains("\nUndecided: ")
}

test "the choices of repeats in doubt are decided if an everywhere line applies either way" {
  (paper, online) = (perhaps_copies("A B", "A"), perhaps_copies("A C D", "A"))
  expect headings(report_on(paper, online, `everywhere "B" = "C"`, limit: 20))
    == [`Only online offers "D" for "Q" (paper x, online x)`]
}

// Generated forms, with their wordings disguised

fn expect_as_if_retyped(plans: Both<Plan>, subjects: [Subject]) {
  retyped = samples.report_of(plans)
  disguised = disguises.one_to_one(plans, subjects)
  declared = samples.report_of(disguised.plans, disguised.pairs)
  expect declared.verdict == retyped.verdict

  // Online's conditions keep its own wordings, and a named question gets no warning.
  [expected, found] = [retyped.text, disguises.as_worded_in(:paper, declared.text)].map(text => {
    text.replace("Same, given the declared pairs: ", "Same: ").lines().filter_map(line => {
      is_left_out = ["   Online asks it", "      ", "   Check the pairing"].any(
        start => line.starts_with(start)
      )
      if is_left_out { none } else { copy line }
    })
  }) else panic("there are two")

  expect found == expected
}

test "one-to-one lines give the report that retyping would" (
  sketches: List<Sketch>,
  edits: List<Edit>,
  subjects: List<Subject>,
) {
  expect_as_if_retyped(samples.plans_of(sketches, edits), subjects)
}

test "lines that declare copies give the report that retyping would" (
  branching: Branching,
  mistakes: List<(Small, Edit)>,
  subjects: List<Subject>,
) {
  expect_as_if_retyped(samples.branched_plans(branching, mistakes), subjects)
}

// Each form is followed as it's written, by everybody who answers with parts.
fn expect_true_of_parts(disguised: Disguised, broad: Version) {
  plans = disguised.plans
  people = samples.everybody([plans.paper, plans.online])
  is_asked_twice = Version.all.any(version => people.any(person => {
    topics = plans.of(version).topics(plans.of(version).interview(person))
    Set.of(topics).size < topics.size
  }))

  // Copies with no pair aren't declared, and a broad choice may have made them mere repeats.
  has_unpaired_copies = Version.all.any(version => plans.of(version).items.any(item => {
    plans.of(version).copies(item.topic).size > 1
      and plans.of(version.other()).copies(item.topic).is_empty()
  }))

  if is_asked_twice and has_unpaired_copies { return }
  if is_asked_twice {
    expect samples.report_of(plans, disguised.pairs) fails Mistake { .. }
    return
  }

  Report { text, verdict } = samples.report_of(plans, disguised.pairs)
  entries = read_back(disguises.as_worded_in(broad.other(), text))
  for entry in entries { expect_true_as_printed(plans, entry) }

  due = Set.of(people.flat_map(person => model.due_to(plans, person)))
  expect (verdict == :fine) == due.is_empty()
  for difference in due {
    expect entries.any(entry => if difference is :reordered(..) {
      entry.heading.ends_with("but online after")
        and difference.topics().any(topic => entry.heading.contains(named(plans, topic)))
    } else {
      entry.heading == heading_of(plans, difference)
    })
  }
}

test "with broad choices, each difference is shown by somebody who meets it" (
  sketches: List<Sketch>,
  edits: List<Edit>,
  broad: Version,
) {
  expect_true_of_parts(
    disguises.with_broad_choices(samples.plans_of(sketches, edits), broad),
    broad,
  )
}

test "with broad choices in copies, each difference is shown by somebody who meets it" (
  branching: Branching,
  mistakes: List<(Small, Edit)>,
  broad: Version,
) {
  plans = samples.branched_plans(branching, mistakes)
  expect_true_of_parts(disguises.with_broad_choices(plans, broad), broad)
}
