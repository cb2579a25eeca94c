// Writes what was worked out, for people to read.
import printf
import ./examples { Difference, Example }
import ./explanations { Explanation }
import ./forms { Form, Kind, Question, Test, Topic }
import ./interviews { Answer, Route }
import ./lines { quote }
import ./outcomes { Finding, are_harmless }
import ./pairing { Paired }
import ./questionnaires { Allowed, Choice, Questionnaire }
import ./versions { Both, Version }
import ./wording { is_declared, joint_wordings }

pub table Verdict | exit_code: u8 {
  fine            | 0
  different       | 1
  undecided       | 3
}

pub data Report { text: Text = "", verdict: Verdict = :fine }

// Wordings come from files, so they mustn't be able to control the terminal.
fn Report.line(edit self, line: Str) { @text.add("{printf.replace_control_chars(line)}\n") }

pub fn routes(form: Form, limit: Size) -> Report {
  // The verdict is undecided just when some question's explanation is.
  claim any explanations.explain(_, _, _) returned explained {
    result.verdict
      == if (any position in 0..form.questions.size {
        explained.get(position) == Explanation.undecided
      }) {
        Verdict.undecided
      } else {
        Verdict.fine
      }
  }

  explained = explanations.explain(form, List.filled_by(form.questions.size, at => Size(at)), limit)
  var report = Report {}
  for position, question in form.questions {
    explanation = explained[position]
    if explanation == :undecided { report.verdict = :undecided }
    report.line("{question.label}: {question.wording}")
    report.explanation("  Asked", explanation)
  }

  report
}

fn Report.explanation(edit self, lead: Str, explanation: Explanation) {
  match explanation {
    :everybody => @line("{lead} always")
    :nobody => @line("{lead} never")
    :undecided => @line("{lead} in cases that are too large to work out (undecided)")
    :depends_on(labels) =>
      @line("{lead} in too many cases to list, depending on {labels.join(", ")}")
    :alternatives(conditions) => for index, condition in conditions {
      @line(
        if index == 0 { "{lead} if {condition}" } else { "{" ".repeat(lead.size)} or {condition}" }
      )
    }
  }
}

// A run of this many neighboring questions in a path is shown by its two ends.
const min_folded_run = 6

const same = "Same: everybody gets the same questions in the same order, with the same choices.\n"
const same_as_declared = "Same, given the declared pairs: everybody gets the same questions in the same order, with the same choices.\n"
const same_as_allowed = "Same, given the declared pairs, apart from the allowed choices.\n"

pub fn differences(paired: Paired, findings: [Finding], limit: Size) -> Report {
  // "Same" never comes with something undecided, and "different" always comes with an example.
  claim (result.verdict == :fine) == are_harmless(findings)
  claim (result.verdict == :different) == findings.any(finding => finding.outcome is :shown(_))

  // It never says that the choices are the same if some were only allowed.
  spec has_allowed = findings.any(finding => finding.outcome is :allowed(_))
  claim result.text.ends_with(same_as_allowed) == (are_harmless(findings) and has_allowed)
  claim result.text.ends_with(same)
    == (are_harmless(findings) and not has_allowed and paired.basis is :wordings)
  claim result.text.ends_with(same_as_declared)
    == (are_harmless(findings) and not has_allowed and paired.basis is :pairs_file(_))

  versions = paired.versions
  own = paired.as_written()
  explained = Both {
    paper: explanations.explain(own.paper, to_explain(versions, findings, :paper), limit),
    online: explanations.explain(own.online, to_explain(versions, findings, :online), limit),
  }

  var report = Report {}, shown = 0, undecided = List<Text>(), hidden = List<Text>()
  var harmless = List<Text>()
  for index, finding in findings {
    invariant shown >= 0, (shown > 0) == findings[..index].any(each => each.outcome is :shown(_))
    invariant (shown + undecided.size + hidden.size == 0) == are_harmless(findings[..index])

    summary = summary_of(versions, finding.difference)
    match finding.outcome {
      :shown(example) => {
        shown += 1
        report.line("{shown}. {summary}")
        report.details(versions, explained, finding.difference)
        for topic in finding.difference.topics() { report.doubt_about_pairing(versions, topic) }
        report.example(versions, finding.difference, example)
        report.line("")
      }
      :undecided => undecided.push(summary)
      :hidden => hidden.push(summary)
      :affects_nobody => harmless.push(summary)
      :allowed(_) => {}
    }
  }

  report.list("Harmless, because that version asks the question of nobody:", harmless)
  report.list(
    "These possible differences are undecided, as they're too large (see --limit):",
    undecided,
  )
  report.list("These possible differences are undecided, as a missing answer comes first:", hidden)
  covered = coverage(findings)
  report.list("Allowed:", allowed_lines(versions.allowed, covered))
  report.conclude(
    shown,
    undecided.size + hidden.size,
    has_pairs: paired.basis is :pairs_file(_),
    has_allowed: not covered.is_empty(),
  )
  report
}

// Counts the questions that each allowed choice covers.
fn coverage(findings: [Finding]) -> Map<Choice, Int> {
  claim every choice: Choice {
    (result.get(choice) else 0)
      == findings.count(finding => finding.outcome is :allowed(its) and its == choice)
  }

  claim result.is_empty() == not findings.any(finding => finding.outcome is :allowed(_))

  var counts = Map<Choice, Int>()
  for finding in findings {
    if finding.outcome is :allowed(choice) { counts.increment(choice) }
  }

  counts
}

fn allowed_lines(allowed: Allowed, covered: Map<Choice, Int>) -> List<Text> {
  allowed.filter_map((choice, wording) => {
    questions = (try covered.get(choice)).with_noun("question", "questions")
    "Only {choice.version.name} offers {quote(wording)} for {questions}"
  })
}

fn Report.list(edit self, heading: Str, items: [Text]) {
  if items.is_empty() { return }
  @line(heading)
  for item in items { @line("   {item}") }
  @line("")
}

fn Report.conclude(edit self, shown: Int, undecided: Int, has_pairs: Bool, has_allowed: Bool) {
  claim @verdict
    == if shown > 0 {
      Verdict.different
    } else if undecided > 0 {
      Verdict.undecided
    } else {
      Verdict.fine
    }

  claim @text.ends_with(same_as_allowed) == (@verdict == :fine and has_allowed)
  claim @text.ends_with(same) == (@verdict == :fine and not has_allowed and not has_pairs)
  claim @text.ends_with(same_as_declared) == (@verdict == :fine and not has_allowed and has_pairs)

  @verdict = if shown > 0 { :different } else if undecided > 0 { :undecided } else { :fine }
  found = shown.with_noun("difference", "differences")
  @text.add(match @verdict {
    :fine if has_allowed => same_as_allowed
    :fine if has_pairs => same_as_declared
    :fine => same
    :undecided => "Undecided: {found} found, {undecided} undecided.\n"
    :different if undecided > 0 => "Different: {found} found, {undecided} undecided.\n"
    :different => "Different: {found} found.\n"
  })

  // Every last line ends alike. These are the bytes that tell the ways of saying "Same" apart.
  prove (@text.bytes[@text.size - 3] == 's') == (@verdict == :fine)
  prove if @verdict == :fine { (@text.bytes[@text.size - 11] == 'd') == has_allowed }
  prove if @verdict == :fine and not has_allowed {
    (@text.bytes[@text.size - same.size] == 'S') == not has_pairs
  }
}

fn summary_of(versions: Questionnaire, difference: Difference) -> Text {
  match difference {
    :skipped(asked_in, topic) => {
      "{asked_in.title} asks, but {asked_in.other().name} skips, {name_of(versions, topic)}"
    }
    :missing_question(only_in, topic) => "Only {only_in.name} has {name_of(versions, topic)}"
    :missing_answer(only_in, topic, test) => {
      "Only {only_in.name} offers {test_text(versions, topic, test)} for {name_of(versions, topic)}"
    }
    :reordered(first, second) => {
      "Paper asks {name_of(versions, first)} before {name_of(versions, second)}, but online after"
    }
  }
}

fn test_text(versions: Questionnaire, topic: Topic, test: Test) -> Text {
  match test {
    :includes(key) => choice_text(versions, topic, key)
    :within(span) => if span.low == span.high { "{span.low}" } else { "{span.low} to {span.high}" }
    :anything => "an answer"
  }
}

// Names a question by its wording and its labels in each version that has it.
fn name_of(versions: Questionnaire, topic: Topic) -> Text {
  having = Version.all.filter(version => versions.has(version, topic))
  labels = having.map(version => "{version.name} {labels_of(versions, version, topic)}")
  "{quote(versions.first_copy(having[0], topic).wording)} ({labels.join(", ")})"
}

fn labels_of(versions: Questionnaire, version: Version, topic: Topic) -> Text {
  questions = versions.questions(version)
  versions.copies(version, topic).map(position => questions[position].label).join(" or ")
}

// Returns the positions of the version's questions for which `details` says who is asked them.
fn to_explain(versions: Questionnaire, findings: [Finding], version: Version) -> List<Size> {
  findings.filter_map(finding => {
    if finding.outcome is not :shown(_) { return none }
    :skipped(_, topic) | :missing_question(_, topic) = finding.difference else return none
    versions.copies(version, topic).first()
  })
}

fn Report.details(
  edit self,
  versions: Questionnaire,
  explained: Both<Map<Size, Explanation>>,
  difference: Difference,
) {
  match difference {
    :skipped(_, topic) => for version in Version.all {
      explanation = explained.of(version)[versions.position(version, topic)]
      @explanation("   {version.title} asks it", explanation)
    }
    :missing_question(only_in, topic) => {
      explanation = explained.of(only_in)[versions.position(only_in, topic)]
      @explanation("   {only_in.title} asks it", explanation)
      for kind in Kind.all {
        namesake = Topic { ..topic, kind }
        if not versions.has(only_in.other(), namesake) or versions.has(only_in, namesake) {
          continue
        }

        label = labels_of(versions, only_in.other(), namesake)
        @line(
          "   {only_in.other().title} {label} has the same wording, but takes {kind.description}"
        )
      }
    }
    :missing_answer(..) | :reordered(..) => {}
  }
}

// Repeated wordings are paired in order, which is a guess if one version has more of them.
fn Report.doubt_about_pairing(edit self, versions: Questionnaire, topic: Topic) {
  if is_declared(topic.key) { return }

  on_paper = versions.repeat_count(:paper, topic)
  online = versions.repeat_count(:online, topic)
  if on_paper == online or min(on_paper, online) == 0 { return }

  wording = versions.first_copy(if on_paper > online { :paper } else { :online }, topic).wording
  counts = "{on_paper.with_noun("question", "questions")} on paper and {online} online"
  @line("   Check the pairing: {quote(wording)} is {counts}")
}

fn Report.example(edit self, versions: Questionnaire, difference: Difference, example: Example) {
  @line(
    if example.answers.is_empty() {
      "   Example respondent: anybody"
    } else {
      "   Example respondent:"
    }
  )
  routes = example.routes(versions, difference)
  for topic in in_order_asked(example.answers.keys(), versions.questions(:paper), routes.paper) {
    @line("     {name_of(versions, topic)}: {answer_text(versions, topic, example.answers[topic])}")
  }

  for version in Version.all {
    path = path_text(versions.questions(version), routes.of(version), difference.topics())
    @line("   {"{version.title} path:".pad_end(12)} {path}")
  }
}

// The topics come in the order of their first copies, and the route may have met later ones. Those
// that it asks change places with each other, and the rest stay where they are.
fn in_order_asked(take topics: List<Topic>, questions: [Question], route: Route) -> List<Topic> {
  var positions = route.answered.keys()
  if route.ending is :stuck_at(position) { positions.push(position) }

  listed = Set.of(topics)
  asked = Set.of(positions.map(at => questions[at].topic).filter(topic => listed.has(topic)))
  var left = asked.keys().reversed()
  for edit topic in topics {
    if asked.has(topic) { topic = left.pop() else panic("each is listed once") }
  }

  topics
}

fn answer_text(versions: Questionnaire, topic: Topic, answer: Answer) -> Text {
  match answer {
    :number(number) => "{number}"
    :one_choice(key) => choice_text(versions, topic, key)
    :many_choices(keys) if keys.is_empty() => "nothing marked"
    :many_choices(keys) => keys.map(key => choice_text(versions, topic, key)).join(", ")
  }
}

fn choice_text(versions: Questionnaire, topic: Topic, key: Str) -> Text {
  if joint_wordings(key) is some((on_paper, online)) {
    return "{quote(on_paper)} (online {quote(online)})"
  }

  for version in Version.all {
    for position in versions.copies(version, topic) {
      choices = versions.questions(version)[position].offer.choices()
      if choices.get(key) is some(wording) { return quote(wording) }
    }
  }

  panic("one of the versions offers each choice")
}

// The questions on the `disputed` topics are put in brackets.
fn path_text(questions: [Question], route: Route, disputed: [Topic]) -> Text {
  var steps = List<Text>()
  for run in runs_of(route.answered.keys(), position => disputed.has(questions[position].topic)) {
    if run.last - run.first + 1 >= min_folded_run {
      steps.push("{questions[run.first].label} through {questions[run.last].label}")
    } else {
      for question in questions[run.first..=run.last] { steps.push(step_text(question, disputed)) }
    }
  }

  steps.push(match route.ending {
    :reaches(position) => step_text(questions[position], disputed)
    :stuck_at(position) => "{step_text(questions[position], disputed)} (answer not offered)"
    :finishes => "end"
  })

  steps.join(" > ")
}

fn step_text(question: Question, disputed: [Topic]) -> Text {
  if disputed.has(question.topic) { "[{question.label}]" } else { question.label }
}

// The questions from `first` to `last`, including both.
type Run { first: Size, last: Size }

// Joins up positions that are neighbors, unless one of them has to stand alone.
fn runs_of(positions: [Size], stands_alone: fn(Size) -> Bool) -> List<Run> {
  // So `A through B` never covers a question that was skipped, and none is left out.
  claim unfolded(result) == positions

  var runs = List<Run>()
  for index, position in positions {
    invariant unfolded(runs) == positions[..index], runs.all(run => run.first <= run.last)

    if runs.last() is some(run)
        and run.last + 1 == position
        and not stands_alone(run.last)
        and not stands_alone(position) {
      runs[runs.size - 1].last = position
    } else {
      runs.push(Run { first: position, last: position })
    }
  }

  runs
}

spec fn unfolded(runs: [Run]) -> [Int] {
  run = runs.last() else return []
  unfolded(runs[..runs.size - 1]) + range_list(run.first, run.last + 1)
}
