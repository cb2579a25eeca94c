import ./examples { Example }
import ./versions { Both }
import ./testing/model { Plan, met_by }
import ./testing/samples { Branching, Edit, Jump, Sketch, Small }
import ./testing/snippets { age_question }
import ./testing/stages { compared, keys_of, paired, shown }

// Against interviews of every possible respondent

fn met_by_anybody(plans: Both<Plan>) -> Set<Difference> {
  Set.of(
    samples.everybody([plans.paper, plans.online]).flat_map(respondent => met_by(plans, respondent))
  )
}

fn due_to_anybody(plans: Both<Plan>) -> Set<Difference> {
  people = samples.everybody([plans.paper, plans.online])
  Set.of(people.flat_map(respondent => model.due_to(plans, respondent)))
}

// A question that has moved is only reported once, however many it has passed.
fn stands_for(reported: Difference, met: Difference) -> Bool {
  if reported is :reordered(..) and met is :reordered(..) {
    return reported.topics().any(topic => met.topics().has(topic))
  }

  reported == met
}

fn expect_shown_just_when_met(plans: Both<Plan>) {
  versions = samples.versions_of(plans)
  found = shown(compare(versions, 100_000))
  met = due_to_anybody(plans)
  expect met.has_all(found)
  for difference in met { expect found.any(other => stands_for(other, difference)) }
}

test "a difference is shown just when somebody meets it" (
  sketches: List<Sketch>,
  edits: List<Edit>,
) {
  expect_shown_just_when_met(samples.plans_of(sketches, edits))
}

test "a difference between copies is shown just when somebody meets it" (
  branching: Branching,
  mistakes: List<(Small, Edit)>,
) {
  expect_shown_just_when_met(samples.branched_plans(branching, mistakes))
}

test "without findings, everybody has the same interview" (
  sketches: List<Sketch>,
  edits: List<Edit>,
) {
  plans = samples.plans_of(sketches, edits)
  versions = samples.versions_of(plans)
  if compare(versions, 100_000).any(finding => finding.outcome is not :affects_nobody) { return }
  for respondent in samples.everybody([plans.paper, plans.online]) {
    (on_paper, online) = (plans.paper.interview(respondent), plans.online.interview(respondent))
    expect plans.paper.topics(on_paper) == plans.online.topics(online)
    expect on_paper.is_stuck == online.is_stuck
  }
}

// Tries every way to fill in the answers that the example leaves out.
fn expect_true_to_life(plans: Both<Plan>, difference: Difference, example: Example) {
  routes = example.routes(samples.versions_of(plans), difference)
  var tried = 0
  for respondent in samples.completions([plans.paper, plans.online], example.answers) {
    is_offered = Version.all.all(version => routes.of(version).answered.all((at, _) => {
      item = plans.of(version).items[at]
      item.offered.has(respondent.get(item.topic) else return true)
    }))

    if not is_offered { continue }

    tried += 1
    expect met_by(plans, respondent).has(difference)
    for version in Version.all {
      route = routes.of(version)
      var positions = route.answered.keys()
      if route.ending is :reaches(last) | :stuck_at(last) { positions.push(last) }
      asked = plans.of(version).interview(respondent).asked
      expect positions
        == if route.ending is :reaches(_) { asked.first_items(positions.size) } else { asked[..] }
    }
  }

  expect tried > 0
}

test "an example takes its paths, whatever else it says" (
  sketches: List<Sketch>,
  edits: List<Edit>,
) {
  plans = samples.plans_of(sketches, edits)
  versions = samples.versions_of(plans)
  for finding in compare(versions, 100_000) {
    if finding.outcome is :shown(example) {
      expect_true_to_life(plans, finding.difference, example)
    }
  }
}

test "whatever numbers the copies take, and whoever is stuck first, each gap is shown truly" {
  stuck: Edit = :offer(0, 3)
  (own, first, second) = (each(0..4), each(0..4), each(0..4))
  var plans = samples.branched_plans(
    Branching {
      sketches: [Sketch { subject: :work, offer: 1 }, Sketch { subject: :age, offer: own }],
      variations: [[:offer(1, first)], [:offer(1, second)], []],
      turns: Both { paper: [], online: [] },
    },
    each([(2, :drop(1))], [(2, :drop(1)), (2, stuck)], [(2, :offer(1, first)), (2, stuck)]),
  )
  expect_shown_just_when_met(plans)
  for finding in compare(samples.versions_of(plans), 100_000) {
    if finding.outcome is :shown(example) {
      expect_true_to_life(plans, finding.difference, example)
    }
  }
}

// The same, at low limits

fn expect_nothing_wrong(plans: Both<Plan>, limit: Size) {
  versions = samples.versions_of(plans)
  findings = compare(versions, limit)
  met = due_to_anybody(plans)
  expect met.has_all(shown(findings))
  for difference in met {
    expect findings.any(
      finding => stands_for(finding.difference, difference)
        and finding.outcome is :shown(_) | :undecided
    )
  }
}

test "a low limit leaves things undecided, but never wrong" (
  sketches: List<Sketch>,
  edits: List<Edit>,
  limit: Small,
) {
  expect_nothing_wrong(samples.plans_of(sketches, edits), limit)
}

test "a real move isn't called hidden because only somebody who is stuck could meet one copy" {
  plans = samples.plans_of(
    [
      Sketch { subject: :home, offer: 1 },
      Sketch {
        subject: :travel,
        offer: 1,
        shown_if: :test(0, 0, 0),
        jumps: [Jump { distance: 1, rule: none }],
      },
      Sketch { subject: :name, shown_if: :opposite(:test(0, 0, 1)), notes: 6 },
      Sketch { subject: :age, jumps: [Jump { distance: 4, rule: :test(1, 2, 9) }], notes: 5 },
    ],
    [:insert(0, Sketch { subject: :home, jumps: [Jump { distance: 3, rule: none }], notes: 5 })],
  )
  expect_nothing_wrong(plans, limit: 6)
}

test "at any limit, a difference that's shown is real, and one that's real isn't missed" (
  branching: Branching,
  mistakes: List<(Small, Edit)>,
  limit: Small,
) {
  plans = samples.branched_plans(branching, mistakes)
  findings = compare(samples.versions_of(plans, limit), each(limit, 1000))
  met = met_by_anybody(plans)
  if findings.all(finding => finding.outcome is :affects_nobody) { expect met.is_empty() }

  // Where it's in doubt, a wording that a version skips may be called one that it lacks.
  for difference in shown(findings) {
    expect met.has(match difference {
      :missing_question(version, topic)
          if plans.of(version.other()).copies(topic.first()).size > 0 => {
        :skipped(version, topic.first())
      }
      :missing_question(version, topic) => :missing_question(version, topic.first())
      :skipped(version, topic) => :skipped(version, topic.first())
      :missing_answer(version, topic, test) => :missing_answer(version, topic.first(), test)
      :reordered(first, second) => :reordered(first.first(), second.first())
    })
  }
}

// The answers of copies

fn in_branches(child: Str, adult: Str) -> Text {
  "{age_question}skip to adult if age >= 15\n"
    + "question child: Hours\n{child}\nskip to end\nquestion adult: Hours\n{adult}\n"
}

test "numbers are compared between the copies that somebody meets" {
  paper = in_branches("number 0 to 20", "number 0 to 99")
  expect compared(paper, paper).is_empty()

  versions = paired(paper, "{age_question}question hours: Hours\nnumber 0 to 60")
  hours = versions.questions(:paper)[1].topic
  expect shown(compare(versions, 1000)).keys() == [
    :missing_answer(:paper, hours, :within(forms.Span { low: 61, high: 99 })),
    :missing_answer(:online, hours, :within(forms.Span { low: 21, high: 60 })),
  ]
}

// Returns the numbers that are shown to be missing online, where there's a copy for each of the
// first two groups, and paper asks the groups that meet the condition.
fn missing_online(condition: Str, on_paper: Str, first: Str, second: Str) -> List<(Int, Int)> {
  start = "question g: Group\nnumber 1 to 3\n"
  paper = "{start}question n: N\nshow if {condition}\nnumber {on_paper}"
  online = "{start}question a: N\nshow if g = 1\nnumber {first}\n"
    + "question b: N\nshow if g = 2\nnumber {second}"
  shown(compared(paper, online)).filter_map(difference => {
    :missing_answer(:paper, _, :within(span)) = difference else return none
    (span.low, span.high)
  })
}

test "numbers that no copy offers are missing for somebody who is asked none" {
  expect missing_online("g = 3", "3 to 7", "1 to 5", "0 to 2") == [(6, 7)]
  expect missing_online("g = 3", "0 to 9", "6 to 7", "1 to 2") == [(8, 9), (0, 0), (3, 5)]
  expect missing_online("g >= 2", "3 to 7", "1 to 5", "0 to 2") == [(6, 7), (3, 7)]
}

test "somebody who meets a copy only shows what that copy lacks" {
  expect missing_online("g = 2", "3 to 7", "1 to 5", "0 to 2") == [(3, 7)]
  expect missing_online("g <= 2", "0 to 9", "0 to 2", "7 to 9") == [(3, 9), (0, 6)]
}

test "an answer that only the other version offers doesn't get anybody asked two copies" {
  start = "question a: A\n( ) Yes\n( ) No\n"
  paper = "{start}question b: B\nshow if a is not \"Yes\"\ntext\n"
    + "question c: B\nshow if a is not \"No\"\ntext"
  expect keys_of(compared(paper, "{start}( ) Maybe\nquestion b: B\ntext")) == ["a"]
}
