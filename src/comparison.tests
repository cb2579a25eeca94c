// Compares the findings with what comes of interviewing every possible respondent.
import ./examples { Example }
import ./interviews { Route }
import ./versions { Both }
import ./testing/model { Plan, met_by }
import ./testing/samples { Branching, Edit, Jump, Sketch, Small }
import ./testing/snippets { age_question, has_pair, marks, odd_ages }
import ./testing/stages { compared, keys_of, paired, shown }

fn met_by_anybody(plans: Both<Plan>) -> Set<Difference> {
  Set.of(
    samples.everybody([plans.paper, plans.online]).flat_map(respondent => met_by(plans, respondent))
  )
}

fn due_to_anybody(plans: Both<Plan>) -> Set<Difference> {
  people = samples.everybody([plans.paper, plans.online])
  Set.of(people.flat_map(respondent => model.due_to(plans, respondent)))
}

// A question that has moved is only reported once, however many it has passed.
fn stands_for(reported: Difference, met: Difference) -> Bool {
  if reported is :reordered(..) and met is :reordered(..) {
    return reported.topics().any(topic => met.topics().has(topic))
  }

  reported == met
}

test "a difference is shown just when somebody meets it" (
  sketches: List<Sketch>,
  edits: List<Edit>,
) {
  expect_shown_just_when_met(samples.plans_of(sketches, edits))
}

test "a difference between copies is shown just when somebody meets it" (
  branching: Branching,
  mistakes: List<(Small, Edit)>,
) {
  expect_shown_just_when_met(samples.branched_plans(branching, mistakes))
}

fn expect_shown_just_when_met(plans: Both<Plan>) {
  versions = samples.versions_of(plans)
  found = shown(compare(versions, 100_000))
  met = due_to_anybody(plans)
  expect met.has_all(found)
  for difference in met { expect found.any(other => stands_for(other, difference)) }
}

// Tries every way to fill in the answers that the example leaves out.
fn expect_true_to_life(plans: Both<Plan>, difference: Difference, example: Example) {
  routes = example.routes(samples.versions_of(plans), difference)
  var tried = 0
  for respondent in samples.completions([plans.paper, plans.online], example.answers) {
    is_offered = Version.all.all(version => routes.of(version).answered.all((at, _) => {
      item = plans.of(version).items[at]
      item.offered.has(respondent.get(item.topic) else return true)
    }))

    if not is_offered { continue }

    tried += 1
    expect met_by(plans, respondent).has(difference)
    for version in Version.all {
      route = routes.of(version)
      var positions = route.answered.keys()
      if route.ending is :reaches(last) | :stuck_at(last) { positions.push(last) }
      asked = plans.of(version).interview(respondent).asked
      expect positions
        == if route.ending is :reaches(_) { asked.first_items(positions.size) } else { asked[..] }
    }
  }

  expect tried > 0
}

test "an example takes its paths, whatever else it says" (
  sketches: List<Sketch>,
  edits: List<Edit>,
) {
  plans = samples.plans_of(sketches, edits)
  versions = samples.versions_of(plans)
  for finding in compare(versions, 100_000) {
    if finding.outcome is :shown(example) {
      expect_true_to_life(plans, finding.difference, example)
    }
  }
}

test "a low limit leaves things undecided, but never wrong" (
  sketches: List<Sketch>,
  edits: List<Edit>,
  limit: Small,
) {
  expect_nothing_wrong(samples.plans_of(sketches, edits), limit)
}

fn expect_nothing_wrong(plans: Both<Plan>, limit: Size) {
  versions = samples.versions_of(plans)
  findings = compare(versions, limit)
  met = due_to_anybody(plans)
  expect met.has_all(shown(findings))
  for difference in met {
    expect findings.any(
      finding => stands_for(finding.difference, difference)
        and finding.outcome is :shown(_) | :undecided
    )
  }
}

test "a difference beyond a question with no shared answer is hidden" {
  findings = compared(
    "question a: A\n( ) Yes\nquestion b: B\ntext",
    "question a: A\n( ) Y\nquestion b: B\nshow if not a was asked\ntext",
  )
  expect findings.any(finding => finding.difference is :skipped(..) and finding.outcome is :hidden)
}

test "many follow-up questions that each lack a choice aren't too large" {
  var start = "question gate: Gate\n", paper = "", online = ""
  for index in 0..40 {
    start.add("[ ] {index}\n")
    follow_up = "question q{index}: Q{index}\nshow if gate has \"{index}\"\n( ) Yes\n"
    paper.add("{follow_up}( ) Don't know\n")
    online.add(follow_up)
  }

  last = "question last: Last\ntext\n"
  findings = compared(start + paper + last, "{start}{online}{last}show if gate has \"7\"")
  expect findings.all(finding => finding.outcome is :shown(_))
  expect findings.count(finding => finding.difference is :skipped(..)) == 1
}

test "without findings, everybody has the same interview" (
  sketches: List<Sketch>,
  edits: List<Edit>,
) {
  plans = samples.plans_of(sketches, edits)
  versions = samples.versions_of(plans)
  if compare(versions, 100_000).any(finding => finding.outcome is not :affects_nobody) { return }
  for respondent in samples.everybody([plans.paper, plans.online]) {
    (on_paper, online) = (plans.paper.interview(respondent), plans.online.interview(respondent))
    expect plans.paper.topics(on_paper) == plans.online.topics(online)
    expect on_paper.is_stuck == online.is_stuck
  }
}

test "an example takes the short way round" {
  start = """
    question home: Home
      ( ) House
      ( ) Tent
      skip to last if home is "Tent"
    question rooms: Rooms
      text
    question heat: Heating
      text
    question last: Last
      text

    """
  versions = paired(start, "{start}question extra: Extra\ntext")
  [finding] = compare(versions, 100_000) else panic("one is missing")
  :shown(example) = finding.outcome else panic("everybody is asked it")
  expect example.answers.values() == [Answer.one_choice("tent")]
  expect example.routes(versions, finding.difference).online.answered.keys() == [0, 3]
}

// Only a child can get as far as the last question in both versions: they aren't asked about their
// home online, so they can have the tent that spares them the question on rent on paper.
test "finds somebody who gets past each missing answer by not being asked for it" {
  paper = """
    question age: Age
      number 0 to 120
    question home: Home
      ( ) House
      ( ) Tent
    question rent: Rent
      show if home is "House"
      ( ) Yes
    question last: Last
      text
    """
  online = """
    question age: Age
      number 0 to 120
    question home: Home
      show if age >= 15
      ( ) House
    question rent: Rent
      ( ) Y
      skip to end
    question last: Last
      text
    """
  finding = compared(paper, online).last() else panic("they differ")
  :shown(example) = finding.outcome else panic("somebody gets there")
  expect finding.difference is :skipped(:paper, topic) and topic.key == "last"
  expect example.answers.values().first_items(2) == [Answer.number(14), Answer.one_choice("tent")]
}

test "an example is longer if the shortest is too large to find" {
  var start = "question t: Travel\n" + List.filled_by(30, n => "[ ] {n}\n").join("")
  for n in 0..30 {
    start.add("question q{n}: Q{n}\nshow if not t has \"{n}\"\ntext\n")
  }

  versions = paired(start, "{start}question x: X\ntext")
  [finding] = compare(versions, 20) else panic("one is missing")
  :shown(example) = finding.outcome else panic("everybody is asked it")
  expect 1 < example.routes(versions, finding.difference).paper.answered.size < 31
}

test "an example avoids the longer of two branches" {
  var start = "question home: Home\n( ) House\n( ) Tent\n"
  (long, short) = each(("house", "tent"), ("tent", "house"))
  for n, home in [short, long, long] {
    start.add("question q{n}: Q{n}\nshow if home is \"{home}\"\ntext\n")
  }

  [finding] = compared(start, "{start}question x: X\ntext") else panic("one is missing")
  :shown(example) = finding.outcome else panic("everybody is asked it")
  expect example.answers.values() == [Answer.one_choice(short)]
}

fn notes(count: Int) -> Text {
  List.filled_by(count, n => "question _{n}: N{n}\ntext\n").join("")
}

test "a finding doesn't keep each of the questions on the way to it" {
  extra = "question x: X\ntext"
  expect compared(notes(50), notes(50) + extra) == compared(notes(1), notes(1) + extra)
}

test "questions that steer nobody add nothing to what's kept of any finding" (
  sketches: List<Sketch>,
  edits: List<Edit>,
  count: Small,
) {
  Both { paper, online } = samples.plans_of(sketches, edits)
  expect compared(notes(count) + paper.description, notes(count) + online.description)
    == compared(paper.description, online.description)
}

fn in_branches(child: Str, adult: Str) -> Text {
  "{age_question}skip to adult if age >= 15\n"
    + "question child: Hours\n{child}\nskip to end\nquestion adult: Hours\n{adult}\n"
}

test "numbers are compared between the copies that somebody meets" {
  paper = in_branches("number 0 to 20", "number 0 to 99")
  expect compared(paper, paper).is_empty()

  versions = paired(paper, "{age_question}question hours: Hours\nnumber 0 to 60")
  hours = versions.questions(:paper)[1].topic
  expect shown(compare(versions, 1000)).keys() == [
    :missing_answer(:paper, hours, :within(forms.Span { low: 61, high: 99 })),
    :missing_answer(:online, hours, :within(forms.Span { low: 21, high: 60 })),
  ]
}

// Returns the numbers that are shown to be missing online, where there's a copy for each of the
// first two groups, and paper asks the groups that meet the condition.
fn missing_online(condition: Str, on_paper: Str, first: Str, second: Str) -> List<(Int, Int)> {
  start = "question g: Group\nnumber 1 to 3\n"
  paper = "{start}question n: N\nshow if {condition}\nnumber {on_paper}"
  online = "{start}question a: N\nshow if g = 1\nnumber {first}\n"
    + "question b: N\nshow if g = 2\nnumber {second}"
  shown(compared(paper, online)).filter_map(difference => {
    :missing_answer(:paper, _, :within(span)) = difference else return none
    (span.low, span.high)
  })
}

test "numbers that no copy offers are missing for somebody who is asked none" {
  expect missing_online("g = 3", "3 to 7", "1 to 5", "0 to 2") == [(6, 7)]
  expect missing_online("g = 3", "0 to 9", "6 to 7", "1 to 2") == [(8, 9), (0, 0), (3, 5)]
  expect missing_online("g >= 2", "3 to 7", "1 to 5", "0 to 2") == [(6, 7), (3, 7)]
}

test "somebody who meets a copy only shows what that copy lacks" {
  expect missing_online("g = 2", "3 to 7", "1 to 5", "0 to 2") == [(3, 7)]
  expect missing_online("g <= 2", "0 to 9", "0 to 2", "7 to 9") == [(3, 9), (0, 6)]
}

test "a span is shown at a copy that has just those numbers to itself, if there is one" {
  start = "question g: Group\nnumber 1 to 4\n"
  versions = paired(
    "{start}question a: N\nshow if g = 3\nnumber 3 to 6\nquestion b: N\nshow if g = 4\nnumber 5 to 6",
    "{start}question a: N\nshow if g = 1\nnumber 2 to 2\nquestion b: N\nshow if g = 2\nnumber 3 to 4",
  )
  finding = compare(versions, 1000)
      .first_where(each => each.difference is :missing_answer(:paper, _, _))
    else panic("5 to 6 is missing")
  expect finding.outcome is :shown(example) and example.answers.values()[0] == :number(4)
}

test "whatever numbers the copies take, and whoever is stuck first, each gap is shown truly" {
  stuck: Edit = :offer(0, 3)
  (own, first, second) = (each(0..4), each(0..4), each(0..4))
  var plans = samples.branched_plans(
    Branching {
      sketches: [Sketch { subject: :work, offer: 1 }, Sketch { subject: :age, offer: own }],
      variations: [[:offer(1, first)], [:offer(1, second)], []],
      turns: Both { paper: [], online: [] },
    },
    each([(2, :drop(1))], [(2, :drop(1)), (2, stuck)], [(2, :offer(1, first)), (2, stuck)]),
  )
  expect_shown_just_when_met(plans)
  for finding in compare(samples.versions_of(plans), 100_000) {
    if finding.outcome is :shown(example) {
      expect_true_to_life(plans, finding.difference, example)
    }
  }
}

// Paper asks nobody their route, so nobody can answer "A". It would lead past both copies online.
test "a gap is only shown by somebody whose answers are offered to them" {
  start = "question g: Group\nnumber 1 to 2\n"
  has_other_way = each(false, true)
  paper = "{start}question r: Route\nshow if g > 2\n( ) A\nquestion n: N\nnumber 0 to 9"
  online = "{start}question r: Route\n( ) B\n( ) C\n{if has_other_way { "( ) D\n" } else { "" }}"
    + "question a: N\nshow if r is \"B\"\nnumber 6 to 7\n"
    + "question b: N\nshow if r is \"C\"\nnumber 0 to 2"
  versions = paired(paper, online)
  gap: Test = :within(forms.Span { low: 3, high: 5 })
  finding = compare(versions, 1000)
      .first_where(each => each.difference is :missing_answer(:paper, _, test) and test == gap)
    else panic("it's looked for")
  if has_other_way {
    expect finding.outcome is :shown(example) and example.answers.values().has(:one_choice("d"))
  } else {
    expect finding.outcome is :hidden
  }
}

test "a missing question's place is after the copy that its example meets" {
  start = "{age_question}question child: Health\nshow if age < 15\ntext\n"
  rest = "question a: A\ntext\nquestion adult: Health\nshow if age >= 15\ntext"
  versions = paired("{start}question x: X\nshow if age < 15\ntext\n{rest}", start + rest)
  [finding] = compare(versions, 1000) else panic("one is missing")
  :shown(example) = finding.outcome else panic("children are asked it")
  expect example.routes(versions, finding.difference).online.ending == :reaches(2)
}

test "an answer that neither version offers in the copy that's met is nobody's" {
  start = """
    {age_question}
    question child: Health
      show if age < 15
      ( ) Good
      ( ) Poor
    question adult: Health
      show if age >= 15
      ( ) Good
      ( ) Fair
    question why: Why
      text
    """
  paper = "{start}\nshow if child is \"Poor\""
  expect compared(paper, "{start}\nshow if age < 15 and child is not \"Good\"").is_empty()
}

test "at any limit, a difference that's shown is real, and one that's real isn't missed" (
  branching: Branching,
  mistakes: List<(Small, Edit)>,
  limit: Small,
) {
  plans = samples.branched_plans(branching, mistakes)
  findings = compare(samples.versions_of(plans, limit), each(limit, 1000))
  met = met_by_anybody(plans)
  if findings.all(finding => finding.outcome is :affects_nobody) { expect met.is_empty() }

  // Where it's in doubt, a wording that a version skips may be called one that it lacks.
  for difference in shown(findings) {
    expect met.has(match difference {
      :missing_question(version, topic)
          if plans.of(version.other()).copies(topic.first()).size > 0 => {
        :skipped(version, topic.first())
      }
      :missing_question(version, topic) => :missing_question(version, topic.first())
      :skipped(version, topic) => :skipped(version, topic.first())
      :missing_answer(version, topic, test) => :missing_answer(version, topic.first(), test)
      :reordered(first, second) => :reordered(first.first(), second.first())
    })
  }
}

// Children are asked about their health, and adults too, by a condition that's too large for a
// limit of 20.
fn health_in_doubt(choices: Str = "( ) Good\n( ) Poor") -> Text {
  """
    {age_question}
    question child: Health
      show if age < 15
      {choices}
    question adult: Health
      show if age >= 15 and ({odd_ages} or age >= 15)
      ( ) Good
      ( ) Poor

    """
}

test "if it's too large to tell whether repeats are copies, what depends on that is undecided" {
  paper = "{health_in_doubt()}question a: After\nshow if child is \"Poor\"\ntext\n"
  online = age_question + """
    question adult: Health
      show if age >= 15
      ( ) Good
      ( ) Poor
    question child: Health
      show if age < 15
      ( ) Good
      ( ) Poor
    question a: After
      show if child is "Poor"
      text

    """
  expect compared(paper, online).is_empty()

  findings = compared("{paper}question x: X\ntext", online, limit: 20)
  expect keys_of(findings.filter(finding => finding.outcome is :shown(_))) == ["x"]
  expect keys_of(findings.filter(finding => finding.outcome is :undecided)).has("after")
}

test "a difference that's real whether or not repeats are copies is shown" {
  findings = compared(health_in_doubt("( ) Good\n( ) Fair\n( ) Poor"), health_in_doubt(), limit: 20)
  expect shown(findings).keys() is [:missing_answer(:paper, _, :includes("fair"))]
}

test "repeats aren't in doubt if either version plainly asks somebody two of them" {
  more = "question again: Health\n( ) Good\n"
  once = "question h: Health\n( ) Good\n"
  expect paired(health_in_doubt(), once, limit: 20).in_doubt.size == 1
  expect paired(health_in_doubt() + more, once, limit: 20).in_doubt.is_empty()
  expect paired(health_in_doubt(), once + more, limit: 20).in_doubt.is_empty()
}

test "repeats that pair in order are the same, even if they may be copies" {
  form = "{marks()}question a: Specify\nshow if {has_pair(0)}\ntext\n"
    + "question b: Specify\nshow if {has_pair(4)}\ntext"
  expect paired(form, form, limit: 150).in_doubt.size == 1
  expect compared(form, form, limit: 150).is_empty()
}

test "an answer that only the other version offers doesn't get anybody asked two copies" {
  start = "question a: A\n( ) Yes\n( ) No\n"
  paper = "{start}question b: B\nshow if a is not \"Yes\"\ntext\n"
    + "question c: B\nshow if a is not \"No\"\ntext"
  expect keys_of(compared(paper, "{start}( ) Maybe\nquestion b: B\ntext")) == ["a"]
}

test "a real move isn't called hidden because only somebody who is stuck could meet one copy" {
  plans = samples.plans_of(
    [
      Sketch { subject: :home, offer: 1 },
      Sketch {
        subject: :travel,
        offer: 1,
        shown_if: :test(0, 0, 0),
        jumps: [Jump { distance: 1, rule: none }],
      },
      Sketch { subject: :name, shown_if: :opposite(:test(0, 0, 1)), notes: 6 },
      Sketch { subject: :age, jumps: [Jump { distance: 4, rule: :test(1, 2, 9) }], notes: 5 },
    ],
    [:insert(0, Sketch { subject: :home, jumps: [Jump { distance: 3, rule: none }], notes: 5 })],
  )
  expect_nothing_wrong(plans, limit: 6)
}
