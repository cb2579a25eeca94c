// What `allow` lines cover, and what that does to a report.
import ./report { Report, Verdict }
import ./versions { Both, Version }
import ./testing/model { Plan, met_by }
import ./testing/printed { heading_of, headings }
import ./testing/samples { Branching, Edit, Sketch, Small }
import ./testing/snippets { age_question, one_of, perhaps_copies }
import ./testing/stages { report_on }

// Generated forms

// An `allow` line for one of the choices that generated forms have.
data AllowLine { version: Version, choice: Letter }

type Letter = a | b | c

fn AllowLine.lead(self) -> Text { "Only {@version.name} offers \"{@choice.name}\" for " }

// Edits the report that has nothing allowed, as a person would with a pencil.
fn with_allowed_struck_out(plain: Report, allow_lines: [AllowLine]) -> Report {
  covered = allow_lines.filter(one => plain.text.contains(one.lead()))
  if covered.is_empty() { return plain }

  var text = "", shown = 0, undecided = 0
  paragraphs = plain.text.split_text("\n\n")
  for paragraph in paragraphs[..paragraphs.size - 1] {
    if paragraph[0].is_digit() {
      if covered.any(one => paragraph.contains(one.lead())) { continue }
      shown += 1
      text.add("{shown}.{paragraph.cut('.').1 else panic("it's numbered")}\n\n")
    } else {
      left = paragraph.lines().filter(line => not covered.any(one => line.contains(one.lead())))
      if left[0].contains("undecided") { undecided += left.size - 1 }
      if left.size > 1 { text.add("{left.join("\n")}\n\n") }
    }
  }

  text.add("Allowed:\n")
  for one in covered {
    text.add("   {one.lead()}{plain.text.count(one.lead()).with_noun("question", "questions")}\n")
  }

  found = shown.with_noun("difference", "differences")
  rest = if undecided > 0 { ", {undecided} undecided" } else { "" }
  (last_line, verdict): (Text, Verdict) = if shown > 0 {
    ("Different: {found} found{rest}.", :different)
  } else if undecided > 0 {
    ("Undecided: {found} found{rest}.", :undecided)
  } else {
    ("Same, given the declared pairs, apart from the allowed choices.", :fine)
  }

  Report { text: "{text}\n{last_line}\n", verdict }
}

fn expect_only_struck_out(plans: Both<Plan>, drawn: [AllowLine], limit: Size) {
  allow_lines = Set.of(drawn).keys()
  declared = allow_lines.map(one => "allow {one.version.name} \"{one.choice.name}\"\n").join("")
  report = samples.report_of(plans, declared, limit)
  expect report == with_allowed_struck_out(samples.report_of(plans, "", limit), allow_lines)
  if report.verdict != :fine { return }

  for person in samples.everybody([plans.paper, plans.online]) {
    for difference in met_by(plans, person) {
      expect allow_lines.any(one => heading_of(plans, difference).starts_with(one.lead()))
    }
  }
}

test "allow lines strike out and count their choices, and change nothing else" (
  sketches: List<Sketch>,
  offers: List<(Small, Small)>,
  others: List<Edit>,
  allow_lines: List<AllowLine>,
  low_limit: Small?,
) {
  edits = offers.first_items(3).map(((at, offer)) => Edit.offer(at, offer % 5)) + others
  expect_only_struck_out(samples.plans_of(sketches, edits), allow_lines, low_limit else 100_000)
}

test "allow lines strike out and count the choices of copies, and change nothing else" (
  branching: Branching,
  mistakes: List<(Small, Edit)>,
  allow_lines: List<AllowLine>,
  low_limit: Small?,
) {
  plans = samples.branched_plans(branching, mistakes)
  expect_only_struck_out(plans, allow_lines, low_limit else 100_000)
}

// Choices that are paired, or may be

// Returns the lines under `Allowed:`.
fn allowed(report: Report) -> List<Text> {
  (_, some(rest)) = report.text.cut_text("Allowed:\n") else return []
  rest.cut_text("\n\n").0.lines().map(line => copy line.trim())
}

const allow_both = `allow paper "B"` + "\n" + `allow online "C"` + "\n"

test "a declared choice that one copy lacks isn't covered" {
  online = "{age_question}{one_of("A", "c")}show if age < 15\n{one_of("A B", "a")}show if age >= 15"
  paper = age_question + one_of("A B")
  declared = "{allow_both}question q = c or a\n"
  expect allowed(report_on(paper, online, declared)) == [`Only paper offers "B" for 1 question`]

  report = report_on(paper, online, declared + `choice "B" = "B"`)
  expect allowed(report).is_empty() and headings(report).size == 1
}

test "a choice whose namesake was set aside is covered only for its own version" {
  yes_no = one_of("Yes No")
  declared = "question q = q\nchoice 'Yes' = 'No'\nallow online 'No'\nallow paper 'No'"
  report = report_on(yes_no, yes_no, declared.replace("'", "\""))
  expect allowed(report) == [`Only paper offers "No" for 1 question`]
  expect headings(report) == [`Only online offers "Yes" for "Q" (paper q, online q)`]
}

test "a choice that an everywhere line may have paired isn't covered, and stays undecided" {
  declared = allow_both + `everywhere "B" = "C"`
  (paper, online) = (perhaps_copies("A B", "A"), perhaps_copies("A", "A C"))
  expect headings(report_on(paper, online, declared)).size == 2

  report = report_on(paper, online, declared, limit: 20)
  expect allowed(report).is_empty() and report.text.contains("\nUndecided: ")
}

test "a choice that an everywhere line pairs only if repeats in doubt aren't copies isn't covered" {
  (paper, online) = (perhaps_copies("A B", "A B"), perhaps_copies("A C", "A B"))
  declared = allow_both + `everywhere "B" = "C"`
  expect allowed(report_on(paper, online, declared)).size == 2
  expect allowed(report_on(paper, online, declared, limit: 20)).is_empty()
}

test "a choice of repeats in doubt is covered if no line could pair it, and each repeat counts" {
  (paper, online) = (perhaps_copies("A B", "A"), perhaps_copies("A D", "A C D"))
  declared = `everywhere "B" = "C"` + "\n" + `everywhere "E" = "D"` + "\n" + `allow online "D"`
  expect allowed(report_on(paper, online, declared)) == [`Only online offers "D" for 1 question`]
  expect allowed(report_on(paper, online, declared, limit: 20))
    == [`Only online offers "D" for 2 questions`]
}
