// Work that's too large for the limit doesn't hide what can be decided.
import ./comparison
import ./versions { Version }
import ./testing/model { Plan }
import ./testing/printed { read_back }
import ./testing/samples { Edit, Sketch, Small }
import ./testing/snippets { age_question, every_other, has_pair, marks, odd_ages, text_question }
import ./testing/stages { compared, paired_in_order, report_on, shown }

// What one version settles by itself

// Who is asked `hard` online is too large to work out, and nobody can answer it in both versions.
test "a question that's too large in one version doesn't hide what that version lacks" {
  last = "question last: Last\n( ) A\n"
  paper = "{age_question}question hard: Hard\n( ) Yes\n{last}( ) B\nquestion extra: Extra\ntext"
  online = "{age_question}question hard: Hard\nshow if {odd_ages}\n( ) Y\n{last}"
  findings = compared(paper, online, limit: 20)
  about_hard = findings.filter(finding => finding.difference.topics()[0].key == "hard")
  expect about_hard.any(finding => finding.outcome is :undecided)
  expect shown(findings).keys().map(difference => difference.topics()[0].key)
    == ["hard", "last", "extra"]
}

test "a missing choice is shown even if who is asked by both versions is too large" {
  last = "{marks()}question last: Last\n( ) Yes\n"
  findings =
    compared("{last}( ) No\nshow if {has_pair(0)}", "{last}show if {has_pair(4)}", limit: 150)
  expect findings.any(finding => finding.outcome is :undecided)
  expect shown(findings).any(difference => difference is :missing_answer(..))
}

// Forms with another word and low number each have a choice, a number and a question of their own,
// and nobody can answer `gate` in both.
fn form_with(word: Str, low: Int, gate: Str, rest: Str) -> Text {
  """
    {marks()}
    question gate: Gate
      show if {gate}
      ( ) {word}
    question choice: Choice
      show if {rest}
      ( ) Both
      ( ) {word}
    question size: Size
      show if {rest}
      number {low} to {low + 5}
    question own: {word}
      show if {rest}
      text
    """
}

test "at any limit, what one version lacks is shown whatever that version's rules are" {
  (always, never_met) = ("t was asked", "not t was asked")
  limit = each(1..30) * 10
  only_in = each(Version.all)
  (gate, rest) = each((never_met, has_pair(4)), (has_pair(4), always), (has_pair(4), has_pair(4)))
  own = form_with("Own", 0, never_met, has_pair(0))
  [plain, tangled] = [
    form_with("Other", 1, never_met, always),
    form_with("Other", 1, gate, rest),
  ].map(other => {
    shown(if only_in == :paper { compared(own, other, limit) } else { compared(other, own, limit) })
  }) else panic("there are two")

  for difference in plain {
    if difference is :missing_question(version, _) | :missing_answer(version, _, _)
        and version == only_in {
      expect tangled.has(difference)
    }
  }

  if limit >= 150 {
    expect plain.count(difference => difference is not :skipped(..)) >= 3
  }
}

test "a version that always asks a question isn't suspected of skipping it" {
  start = "{age_question}question hard: Hard\ntext\n"
  [finding] = compared("{start}show if {odd_ages}", start, limit: 20) else panic("it's one way")
  expect finding.difference is :skipped(:online, _) and finding.outcome is :undecided
}

// A form with the plan's questions that needs no work: it asks them all, or just the first.
fn without_rules(plan: Plan, asks_all: Bool) -> Text {
  var description = ""
  for line in plan.description.lines() {
    if line.starts_with("show") or line.starts_with("skip") { continue }
    is_later_question = line.starts_with("question") and not description.is_empty()
    if is_later_question and not asks_all { description.add("skip to end\n") }
    description.add("{line}\n")
  }

  description
}

test "what one version rules out by itself is never undecided" (
  sketches: List<Sketch>,
  edits: List<Edit>,
  limit: Small,
  plain: Version,
  asks_all: Bool,
) {
  plans = samples.plans_as_read(sketches, edits)
  written = Version.all.map(version => {
    plan = plans.of(version)
    if version == plain { without_rules(plan, asks_all) } else { plan.description }
  })

  is_asked = Map.of(plans.of(plain).items, item => {
    (item.topic, asks_all or item.topic == plans.of(plain).items[0].topic)
  })

  versions = paired_in_order(written[0], written[1])
  for finding in comparison.compare(versions, limit) {
    if finding.outcome is :affects_nobody { continue }
    match finding.difference {
      :skipped(asked_in, topic) => { expect is_asked[topic] == (asked_in == plain) }
      :missing_question(only_in, topic) | :missing_answer(only_in, topic, _) => {
        expect only_in != plain or is_asked[topic]
      }
      :reordered(first, second) => { expect is_asked[first] and is_asked[second] }
    }
  }
}

// Heavy questions before or after a difference

// Questions whose conditions each test that many ages.
fn ballast(sizes: [Int]) -> Text {
  var description = ""
  for index, size in sizes {
    ages = every_other("b{index}", size, from: 1)
    description.add("question b{index}: B{index}\nnumber 0 to 999\n")
    description.add("question c{index}: C{index}\nshow if {ages}\ntext\n")
  }

  description
}

test "many large questions don't hide a simple difference at the start" {
  start = "{age_question}question work: Work\ntext\n"
  rest = ballast(List.filled(30, 30) + List.filled(200, 1))
  findings =
    compared("{start}show if age > 15\n{rest}", "{start}show if age >= 15\n{rest}", limit: 200)
  expect shown(findings).keys().map(difference => difference.topics()[0].key) == ["work"]
}

// Has a simple difference of each kind. There are enough on the way to make the last ones take
// work.
fn simple_part(version: Version) -> Text {
  extra = if version == :paper { "( ) Maybe\n" } else { "" }
  (a, b) = if version == :paper { ("a", "b") } else { ("b", "a") }
  List.filled_by(40, n => "question q{n}: Q{n}\n( ) Yes\n( ) No\n{extra}").join("") + """
    question age: Age
      number 0 to 120
    question work: Work
      show if age > {15 + Int(version)} and q0 is "Yes"
      text
    question {a}: {a}
      text
    question {b}: {b}
      text
    question own: {version.title}
      text

    """
}

test "simple differences are shown, however much large work comes before or after" (
  sizes: [u8; 4],
  is_before: Bool,
) {
  heavy = ballast(List.filled_by(40, n => 20 + Int(sizes[n % 4]) % 30) + List.filled(100, 1))
  (before, after) = if is_before { (heavy[..], "") } else { ("", heavy[..]) }
  (paper, online) = (simple_part(:paper), simple_part(:online))
  findings = compared(before + paper + after, before + online + after, limit: 200)
  expect shown(findings) == shown(compared(paper, online, limit: 200))
  expect shown(findings).size == 44
}

// A way for the versions to differ that takes some hundreds of steps to find or to explain.
type Piece = rule | choices | branches | move | own_questions(Version)

// `n` is a label for the piece's own number question.
fn Piece.written(self, n: Str, version: Version) -> Text {
  is_paper = version == :paper
  "question {n}: {n}\nnumber 0 to 999\n" + match self {
    :rule => text_question("{n}q", every_other(n, if is_paper { 30 } else { 31 }))
    :choices => {
      others =
        List.filled_by(if is_paper { 0 } else { 30 }, choice => "( ) {choice}\n( ) x{choice}\n")
      "question {n}q: {n}q\n( ) Yes\n{others.join("")}"
    }
    :branches => {
      first = text_question("{n}a", every_other(n, 30))
      if is_paper {
        "{first}question {n}b: {n}a\ntext\nshow if {every_other(n, 30, from: 1)}\n"
      } else {
        first
      }
    }
    :move => {
      moved = text_question("{n}q", has_pair(0, "{n}t"))
      others =
        text_question("{n}a", has_pair(4, "{n}t")) + text_question("{n}b", every_other(n, 10))
      marks("{n}t") + if is_paper { moved + others } else { others + moved }
    }
    :own_questions(only_in) => {
      count = if only_in == version { 90 } else { 0 }
      "skip to {n}q\n{List.filled_by(count, at => text_question("{n}_{at}")).join("")}"
        + text_question("{n}q")
    }
  }
}

test "later questions change no difference that's found, however heavy their rules" (
  pieces: [Piece; 2],
  weights: [Small; 3],
  extra_steps: Small,
) {
  set_time_limit(120s)
  limit = 300 + 20 * extra_steps
  [paper, online] = Version.all.map(version => {
    pieces[0].written("m", version) + pieces[1].written("n", version) + text_question("last")
  }) else panic("there are two")

  later = List
    .filled_by(80, at => {
      "question z{at}: z{at}\nnumber 0 to 999\n" + text_question(
        "y{at}",
        every_other("z{at}", if at < 50 { 25 + weights[at % 3] } else { 5 }),
      )
    })
    .join("")

  expect read_back(report_on(paper + later, online + later, limit: limit).text)
    == read_back(report_on(paper, online, limit: limit).text)
}
