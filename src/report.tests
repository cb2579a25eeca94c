import ./reader
import ./testing/model { Plan, met_by }
import ./testing/printed { expect_true_as_printed, read_back }
import ./testing/samples { Branching, Edit, Sketch, Small, Subject, Turn }
import ./testing/snippets { age_question }
import ./testing/stages { paired_in_order, report_on, report_on_paired }

// Respondents and their paths

test "a respondent, as printed, takes the printed paths and meets the difference" (
  sketches: List<Sketch>,
  edits: List<Edit>,
) {
  plans = samples.plans_of(sketches, edits)
  for entry in read_back(samples.report_of(plans).text) { expect_true_as_printed(plans, entry) }
}

test "a respondent who meets copies takes the printed paths and meets the difference" (
  branching: Branching,
  mistakes: List<(Small, Edit)>,
) {
  plans = samples.branched_plans(branching, mistakes)
  for entry in read_back(samples.report_of(plans).text) { expect_true_as_printed(plans, entry) }
}

test "at any limit, an example of what a version lacks where it skips the question is true" (
  sketches: [Sketch; 3],
  offers: [Small; 3],
  variations: [List<Edit>; 3],
  turns: Both<List<Turn>>,
  place: Small,
  low_limit: Small?,
) {
  subjects: List<Subject> = [:work, :travel, :age]
  plans = samples.branched_plans(
    Branching {
      sketches: List.filled_by(3, at => {
        Sketch { ..sketches[at], subject: subjects[(at + place) % 3], offer: offers[at] % 5 }
      }),
      variations,
      turns,
    },
    [(0, :offer(place, offers[0] % 4)), (0, :swap(0, 2)), (0, :drop(place / 3))],
  )

  limit = if low_limit is some(low) { 3 * low } else { 100_000 }
  both = Paired { versions: samples.versions_of(plans), basis: :wordings }
  for entry in read_back(report_on_paired(both, limit).text) {
    expect_true_as_printed(plans, entry)
  }
}

test "every choice that a respondent marks is printed, as it's worded" {
  start = "question t: Travel\n[ ] Bus\n[ ] Car\n[ ] The \"Tube\"\n"
  extra = `question x: X` + "\ntext\n" + `show if t has "bus" and t has "the \"tube\""`
  text = report_on(start, start + extra).text
  [entry] = read_back(text) else panic("one is missing")
  expect entry.answers == [(`"Travel" (paper t, online t)`, `"Bus", "The \"Tube\""`)]
}

test "answers are listed where the copy that's met is asked" {
  health = "Health\n( ) Good\n( ) Poor\n"
  start = "{age_question}question child: {health}show if age < 15\n"
    + "question work: Work\n( ) Yes\n( ) No\n"
    + "question adult: {health}show if age >= 15 and work is \"Yes\"\n"
  text = report_on("{start}question x: X\nshow if adult is \"Poor\"\ntext", start).text
  expect read_back(text)[0].answers.map(answer => answer.1) == ["15", `"Yes"`, `"Poor"`]
}

fn plain_questions(from: Int, to: Int) -> Text {
  List.filled_by(to - from, n => "question q{from + n}: Q{from + n}\ntext\n").join("")
}

test "a folded run stops short of a question that's skipped" {
  start = "{plain_questions(0, 6)}skip to q7\n{plain_questions(6, 12)}"
  text = report_on(start, start + plain_questions(12, 13)).text
  [entry] = read_back(text) else panic("one is missing")
  expect entry.paths == [
    "q0 through q5 > q7 > q8 > q9 > q10 > q11 > end",
    "q0 through q5 > q7 > q8 > q9 > q10 > q11 > [q12]",
  ]
}

test "the question at issue is never folded away" {
  (start, rest) = (plain_questions(0, 7), plain_questions(7, 14))
  choice = "question c: C\n( ) Yes\n"
  text = report_on("{start}{choice}( ) No\n{rest}", start + choice + rest).text
  [entry] = read_back(text) else panic("No is missing")
  expect entry.paths == ["q0 through q6 > [c] > q7", "q0 through q6 > [c] (answer not offered)"]
}

// What a difference says about its question

test "a missing question comes with who is asked it, and no namesake that's paired" {
  start = "question a: Age\nnumber 0 to 120\n"
  expect report_on(start, "{start}question b: Age\nshow if a > 99\ntext").text.starts_with("""
    1. Only online has "Age" (online b)
       Online asks it if a >= 100
       Example respondent:
    """)
}

test "a question with copies is named by all its labels, even if it has no pair" {
  start = "question n: N\nnumber 1 to 3\n"
  thrice = List.filled_by(3, n => "question {n}: Age\nshow if n = {n + 1}\ntext\n").join("")
  text = report_on(start + thrice, "{start}question age: Age\nnumber 0 to 9").text
  expect text.contains(`Only paper has "Age" (paper 0 or 1 or 2)` + "\n   Paper asks it always\n")
  expect text.contains("   Paper 0 or 1 or 2 has the same wording, but takes free text\n")
  expect text.ends_with("2 differences found.\n") and not text.contains("Check the pairing")
}

test "who is said to be asked a question is everybody who is asked a copy" (branching: Branching) {
  plans = samples.branched_plans(branching)
  positions = List.filled_by(plans.paper.items.size, at => Size(at))
  explained = explanations.explain(samples.versions_of(plans).forms.paper, positions, 100_000)
  start = "{plans.paper.description}question x: X\ntext\nshow if "
  for position, item in plans.paper.items {
    said: Text = match explained[position] {
      :everybody => "home0 was asked"
      :nobody => "not home0 was asked"
      :alternatives(conditions) => conditions.join(" or ")
      :depends_on(_) => continue
      :undecided => panic("the form is small")
    }

    asked = plans.paper.copies(item.topic).map(each => "{each.label} was asked").join(" or ")
    expect report_on(start + said, start + asked).text == same
  }
}

test "a wording that somebody is asked twice, and one version has more often, comes with a warning" {
  once = "{age_question}question h: Health\ntext"
  twice = age_question + """
    skip to adult if age >= 15
    question child: Health
      text
    question adult: Health
      text
    """
  for (paper, online, counts) in [
    (twice, once, "2 questions on paper and 1 online"),
    (once, twice, "1 question on paper and 2 online"),
  ] {
    text = report_on(paper, online).text
    expect read_back(text).size == 2
    expect text.count("\n   Check the pairing: \"Health\" is {counts}\n") == 2
  }

  evenly = report_on(twice, twice.replace("15", "16"))
  expect not evenly.text.contains("Check the pairing")
}

// Unicode's spaces, apart from those that end a line.
fn spaces_in_a_line() -> List<Text> {
  chars = List.filled_by(0x3001, code => Char.of(u32(code)) else panic("it's valid"))
  chars.filter(char => char.is_space() and lines.split("a{char}b").size == 1).map(char => "{char}")
}

test "a wording is printed with its spaces, whichever they are and wherever it's named" {
  space = each(spaces_in_a_line())
  start = "question a: A~a\n( ) B~b\n( ) C~c\n"
  paper = "{start}( ) D~d\nquestion e: E~e\nshow if a is \"B~b\"\ntext"
  [with_marks, with_spaces] = ["~", space].map(gap => {
    spaced = paper.replace("~", gap)
    routes(reader.parse(spaced), 100).text + report_on(spaced, start.replace("~", gap)).text
  }) else panic("there are two")

  expect with_spaces == with_marks.replace("~", if space == "\t" { " " } else { space })
}

// The last line

test "the last line and the exit code say just what's known" (
  sketches: List<Sketch>,
  edits: List<Edit>,
  low_limit: Small?,
) {
  plans = samples.plans_of(sketches, edits)
  people = samples.everybody([plans.paper, plans.online])
  is_different = people.any(person => not met_by(plans, person).is_empty())
  Report { text, verdict } = samples.report_of(plans, limit: low_limit else 100_000)
  last_line = text.lines().last() else panic("there's a conclusion")
  shown = read_back(text).size
  is_unsettled = text.contains("These possible differences are undecided")
  expect last_line.ends_with(" undecided.") == is_unsettled
  if shown > 0 {
    expect is_different and verdict.exit_code == 1 and last_line.starts_with("Different: {shown} ")
  } else if is_unsettled {
    expect low_limit is not none and verdict.exit_code == 3 and last_line.starts_with("Undecided: ")
  } else {
    expect not is_different and verdict.exit_code == 0 and last_line.starts_with("Same: ")
  }
}

test "the same interviews are the same, however their questions are printed" (
  branching: Branching,
) {
  expect samples.report_of(samples.branched_plans(branching)).text == same
}

// Routes

// Returns the form's description with the conditions that `routes` prints in place of its rules, or
// none if some are too many to list.
fn rewritten_from_routes(plan: Plan) -> Text? {
  listing = routes(reader.parse(plan.description), 100_000).text
  if listing.contains("too many cases") { return none }

  asked_when = listing.replace("\n        or ", " or ")
    .lines()
    .filter_map(line => { line.strip_prefix("  Asked ").map(when => copy when) })

  var description = "", position = 0
  for line in plan.description.lines() {
    if line.starts_with("show") or line.starts_with("skip") { continue }
    description.add("{line}\n")
    if not line.starts_with("question") { continue }
    match asked_when[position] {
      "always" => {}
      "never" => description.add("show if not {plan.items[0].label} was asked\n")
      else => description.add("show {asked_when[position]}\n")
    }

    position += 1
  }

  description
}

test "the routes, as printed, admit the same people as the rules" (sketches: List<Sketch>) {
  plan = samples.plan_of(sketches)
  description = rewritten_from_routes(plan) else return
  versions = paired_in_order(plan.description, description)
  expect report_on_paired(Paired { versions, basis: :wordings }).verdict == :fine
}

test "a question that's reached in too many ways is explained by what it depends on" {
  quoted = List.filled_by(9, n => "\"{n}\"")
  start = "question age: Age\nnumber 0 to 9\nquestion t: T\n[ ] "
    + quoted.join("\n[ ] ").replace("\"", "")
  last = "\nquestion home: Home\n( ) A\n( ) B\nquestion z: Z\ntext\nshow if "
  eight = "t has one of {quoted[..8].join(", ")}"
  expect routes(reader.parse(start + last + eight), 1000).text.count("        or ") == 7

  nine = "age < 5 and {eight} or age >= 5 and home is \"A\""
  expect routes(reader.parse(start + last + nine), 1000).text
    .ends_with("z: Z\n  Asked in too many cases to list, depending on age, t, home\n")
}
