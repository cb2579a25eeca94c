// Lists every way in which the two versions might differ, and examines each.
import ./diagrams { Store }
import ./examples { Difference }
import ./forms { Topic }
import ./pairing { Questionnaire, Version }
import ./search { Outcome, Search }

pub data Finding { difference: Difference, outcome: Outcome }

// Returns no findings if the versions are the same. `limit` is in steps for each piece of work.
pub fn compare(versions: Questionnaire, limit: Size) -> List<Finding> {
  var store = Store(limit), findings = List<Finding>()
  search = Search(edit store, versions)
  for topic, _ in versions.offers() {
    for difference in possible_differences(versions, topic) {
      outcome = search.examine(edit store, difference)

      // What's missing is worth a mention even if it affects nobody, since it's there in the text.
      if outcome is :affects_nobody and difference is :skipped(..) { continue }
      findings.push(Finding { difference, outcome })
    }
  }

  findings
}

fn possible_differences(versions: Questionnaire, topic: Topic) -> List<Difference> {
  if Version.all.first_where(version => not versions.has(version, topic)) is some(lacking) {
    return [:missing_question(lacking.other(), topic)]
  }

  var differences: List<Difference> = [:skipped(:paper, topic), :skipped(:online, topic)]
  for version in Version.all {
    other = versions.question(version.other(), topic).offer
    for test in versions.question(version, topic).offer.missing_from(other) {
      differences.push(:missing_answer(version, topic, test))
    }
  }

  differences
}
