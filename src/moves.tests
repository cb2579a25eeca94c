import ./testing/samples { Small }
import ./testing/snippets { age_question, has_pair, marks, odd_ages }
import ./testing/stages { compared, keys_of, paired, shown }

// One move

test "the order is the same once a question that has moved is left out" {
  versions = paired(
    "question a: A\ntext\nquestion b: B\ntext\nquestion c: C\ntext\nquestion x: X\ntext",
    "question b: B\ntext\nquestion c: C\ntext\nquestion a: A\ntext",
  )
  left_out = versions.questions(:paper)[each(0..4)].topic
  expect is_in_order_without(versions, Set.of([left_out])) == (left_out.key == "a")
}

test "a question that has moved past several others is one finding" {
  others = "question b: B\ntext\nquestion c: C\ntext\nquestion d: D\ntext\n"
  findings = compared("question a: A\ntext\n{others}", "{others}question a: A\ntext")
  expect findings.map(finding => finding.difference.topics().map(topic => topic.key))
    == [["a", "b"]]
}

test "two questions that have changed places are reported once" {
  (a, b, c) = ("question a: A\ntext\n", "question b: B\ntext\n", "question c: C\ntext\n")
  for findings in [compared(a + b + c, c + b + a), compared(c + b + a, a + b + c)] {
    expect findings.size == 2 and shown(findings).size == 2
  }
}

test "the order of questions that nobody is asked together doesn't matter" {
  school = "question school: School\nshow if age < 15\ntext\n"
  work = "question work: Work\nshow if age >= 15\ntext\n"
  expect compared(age_question + school + work, age_question + work + school).is_empty()
}

// Moves and copies

// Has questions with these wordings for children, and then with those for adults.
fn by_age(children: [Str], adults: [Str]) -> Text {
  age_question
    + children.map(key => "question c{key}: {key}\nshow if age < 15\ntext\n").join("")
    + adults.map(key => "question a{key}: {key}\nshow if age >= 15\ntext\n").join("")
}

test "a question that has moved past copies is one finding" {
  paper = by_age(["a", "b", "c"], ["x", "a", "b", "c"])
  expect shown(compared(paper, by_age(["a", "b", "c"], ["a", "b", "c", "x"]))).size == 1
}

test "a question with copies that has moved is one finding" {
  paper = by_age(["a", "h"], ["b", "c", "h"])
  others = by_age(["a"], ["b", "c"]).trim_prefix(age_question)
  expect shown(compared(paper, "{age_question}question h: h\ntext\n{others}")).size == 1
  expect shown(compared(paper, by_age(["a", "h"], ["h", "b", "c"]))).size == 1
}

test "two questions with copies can be in one order for children, and another for adults" {
  paper = by_age(["a", "b"], ["b", "a"])
  expect compared(paper, paper).is_empty()
  expect keys_of(compared(paper, by_age(["a", "b"], ["a", "b"]))) == ["b"]
}

// Moves among sections that are swapped

// Who is asked a question. Nobody is in two groups.
type Asked = all | first_group | second_group | third_group

// What the questions for a group have in common.
type Sections =
  | one_rule
  | own_rules
  | wordings  // So they're copies.

// Each question is given by its place in `asked`.
fn in_order(asked: [Asked], sections: Sections, order: [Int]) -> Text {
  start = "question g: Group\nnumber 1 to 3\nquestion n: Number\nnumber 0 to 99\n"
  start
    + order
      .map(at => {
        group = asked[at]
        if group == :all { return "question q{at}: Q{at}\ntext\n" }
        wording = if sections == :wordings {
          "C{asked[..at].count(each => each == group)}"
        } else {
          "Q{at}"
        }

        own_test = if sections == :own_rules { " and n != {at}" } else { "" }
        "question q{at}: {wording}\ntext\nshow if g = {Int(group)}{own_test}\n"
      })
      .join("")
}

// Sorts each run of questions for groups by group, which affects nobody.
fn regrouped(asked: [Asked], order: [Int], ranks: [Small; 4]) -> List<Int> {
  order
    .chunks_by(at => asked[at] == :all)
    .flat_map(run => run.sorted_by(at => ranks[Int(asked[at])]))
}

fn shown_differences(paper: Str, online: Str) -> List<Difference> {
  findings = compared(paper, online)
  expect findings.all(finding => finding.outcome is :shown(_))
  findings.map(finding => finding.difference)
}

test "a moved question is reported once, whatever else is reordered that affects nobody" (
  runs: [(Asked, Small); 5],
  sections: Sections,
  from: u8,
  to: u8,
  ranks: [Small; 4],
  is_regrouped_first: Bool,
) {
  asked = runs.flat_map(
    ((group, size)) => List.filled(if group == :all { 1 } else { 1 + size % 4 }, group)
  )
  on_paper = List.filled_by(asked.size, at => at)
  var online = if is_regrouped_first { regrouped(asked, on_paper, ranks) } else { copy on_paper }
  moved = online.remove(Int(from) % asked.size)
  online.insert(Int(to) % asked.size, moved)

  paper = in_order(asked, sections, on_paper)
  alone = shown_differences(paper, in_order(asked, sections, online))
  swapped = shown_differences(paper, in_order(asked, sections, regrouped(asked, online, ranks)))
  expect alone.size <= 1 and swapped == alone
}

test "two moved questions are reported once each, wherever they are among swapped sections" {
  asked: List<Asked> =
    [:all, :all] + List.filled(4, Asked.first_group) + List.filled(3, Asked.second_group)
  online: List<Int> = each([6, 7, 8, 0, 1, 2, 3, 4, 5], [6, 7, 8, 2, 3, 4, 5, 0, 1])
  sections: Sections = each(:one_rule, :own_rules)
  found = shown_differences(
    in_order(asked, sections, [0, 1, 2, 3, 4, 5, 6, 7, 8]),
    in_order(asked, sections, online),
  )
  expect found.map(difference => difference.topics()[0].key) == ["q0", "q1"]
}

// Moves that are too large or hidden

test "passing a question that's too large doesn't hide that a question has moved" {
  moved = "question moved: Moved\ntext\n"
  others = "question hard: Hard\nshow if {odd_ages}\ntext\nquestion easy: Easy\ntext\n"
  findings = compared(age_question + moved + others, age_question + others + moved, limit: 20)
  expect shown(findings).keys().map(difference => difference.topics().map(topic => topic.key))
    == [["moved", "easy"]]
}

test "a search that runs out of steps doesn't hide that a question has moved" {
  moved = "question moved: Moved\nshow if {has_pair(0)}\ntext\n"
  others = "question hard: Hard\nshow if {has_pair(4)}\ntext\nquestion easy: Easy\ntext\n"
  findings = compared(marks() + moved + others, marks() + others + moved, limit: 150)
  expect shown(findings).keys().map(difference => difference.topics().map(topic => topic.key))
    == [["moved", "easy"]]
}

test "a move that's hidden for one question, and too large for another, is called too large" {
  gate = "{age_question}question gate: Gate\n( ) Yes\n"
  moved = "question moved: Moved\ntext\n"
  others = "question stuck: Stuck\nshow if gate is not \"Yes\"\ntext\n"
    + "question hard: Hard\nshow if {odd_ages}\ntext\n"
  findings = compared("{gate}( ) No\n{moved}{others}", gate + others + moved, limit: 20)
  expect findings.any(
    finding => finding.difference is :reordered(..) and finding.outcome is :undecided
  )
}

test "a moved question is shown once if it's undecided whether the swap affects anybody" {
  // Only an answer that paper lacks leads to both sections, or else that's too large to tell.
  (first, second, extra) =
    each((`w is not "No"`, `w is not "Yes"`, "( ) Maybe\n"), (has_pair(0), has_pair(4), ""))
  start = "{marks()}question w: W\n( ) Yes\n( ) No\n"
  x = "question x: X\ntext\n"
  a = List.filled_by(4, n => "question a{n}: A{n}\nshow if {first}\ntext\n").join("")
  b = List.filled_by(3, n => "question b{n}: B{n}\nshow if {second}\ntext\n").join("")
  findings = compared(start + x + a + b, start + extra + each(b + a + x, b + x + a), limit: 150)
  expect shown(findings).count(difference => difference is :reordered(..)) == 1
  expect findings.any(finding => finding.outcome is :undecided | :hidden)
}

test "a move that's undecided is listed once" {
  children = by_age(["a", "b"], []).trim_prefix(age_question)
  adults = by_age([], each(["c", "d", "e"], ["a", "b", "e"])).trim_prefix(age_question)
  (own, rule) = each(("Y", ""), ("Yes", "show if {odd_ages}\n"))
  x = "question x: X\ntext\n{rule}"
  findings = compared(
    "{age_question}question w: W\n( ) Yes\n{x}{children}{adults}",
    "{age_question}question w: W\n( ) {own}\n{adults}{children}{x}",
    limit: 20,
  )
  expect findings.count(finding => finding.difference is :reordered(..)) == 1
}
