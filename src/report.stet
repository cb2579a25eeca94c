// Writes what was worked out, for people to read.
import printf
import ./explanations { Explainer, Explanation }
import ./forms { Form }

pub table Verdict | exit_code: u8 {
  fine            | 0
  undecided       | 3
}

pub data Report { text: Text = "", verdict: Verdict = :fine }

// Wordings come from files, so they mustn't be able to control the terminal.
fn Report.line(edit self, line: Str) { @text.add("{printf.replace_control_chars(line)}\n") }

pub fn routes(form: Form, limit: Size) -> Report {
  explainer = Explainer(form, limit)
  var report = Report {}
  for position, question in form.questions {
    explanation = explainer.explain(position)
    if explanation == :undecided { report.verdict = :undecided }
    report.line("{question.label}: {question.wording}")
    report.explanation("  Asked", explanation)
  }

  report
}

fn Report.explanation(edit self, lead: Str, explanation: Explanation) {
  match explanation {
    :everybody => @line("{lead} always")
    :nobody => @line("{lead} never")
    :undecided => @line("{lead} in cases that are too large to work out (undecided)")
    :depends_on(labels) =>
      @line("{lead} in too many cases to list, depending on {labels.join(", ")}")
    :alternatives(conditions) => for index, condition in conditions {
      @line(
        if index == 0 { "{lead} if {condition}" } else { "{" ".repeat(lead.size)} or {condition}" }
      )
    }
  }
}
