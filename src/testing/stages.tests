// Takes two descriptions through the stages of `compare`, as far as a test needs.
import ../comparison
import ../examples { Difference }
import ../forms { Form }
import ../outcomes { Finding }
import ../pairing { Paired }
import ../pairs_file
import ../questionnaires { Questionnaire }
import ../reader
import ../report { Report }
import ../versions { Both }

// Enough steps for any form that isn't meant to be too large.
const ample = 100_000

pub fn read_both(paper: Str, online: Str) -> Both<Form> {
  Both { paper: reader.parse(paper), online: reader.parse(online) }
}

pub fn paired(paper: Str, online: Str, limit: Size = ample) -> Questionnaire {
  pairing.by_wording(read_both(paper, online), limit).versions
}

// Unlike the program, this takes no repeats for copies.
pub fn paired_in_order(paper: Str, online: Str) -> Questionnaire {
  Questionnaire(reader.parse(paper), reader.parse(online))
}

pub fn compared(paper: Str, online: Str, limit: Size = ample) -> List<Finding> {
  comparison.compare(paired(paper, online, limit), limit)
}

// `declared` is the text of the pairs file, if there is one.
pub fn report_on(paper: Str, online: Str, declared: Str? = none, limit: Size = ample) -> Report {
  read = read_both(paper, online)
  both = if declared is some(text) {
    pairing.as_declared(read, pairs_file.parse(text, read), limit)
  } else {
    pairing.by_wording(read, limit)
  }

  report_on_paired(both, limit)
}

pub fn report_on_paired(both: Paired, limit: Size = ample) -> Report {
  report.differences(both, comparison.compare(both.versions, limit), limit)
}

// The differences that have an example.
pub fn shown(findings: [Finding]) -> Set<Difference> {
  Set.of(
    findings.filter(finding => finding.outcome is :shown(_)).map(finding => finding.difference)
  )
}

// The wording of the first question in each finding.
pub fn keys_of(findings: [Finding]) -> List<Text> {
  findings.map(finding => finding.difference.topics()[0].key)
}
