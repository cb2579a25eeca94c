// Lists every way in which the two versions might differ, and examines each.
import ./diagrams { Store }
import ./examples { Difference }
import ./pairing { Questionnaire, Version }
import ./search { Outcome, Search }

pub data Finding { difference: Difference, outcome: Outcome }

// Returns no findings if the versions are the same. `limit` is in steps for each piece of work.
pub fn compare(versions: Questionnaire, limit: Size) -> List<Finding> {
  var store = Store(limit), findings = List<Finding>()
  search = Search(edit store, versions)
  for topic, _ in versions.offers() {
    if not Version.all.all(version => versions.has(version, topic)) { continue }
    for version in Version.all {
      difference: Difference = :skipped(version, topic)
      outcome = search.examine(edit store, difference)
      if outcome is not :affects_nobody { findings.push(Finding { difference, outcome }) }
    }
  }

  findings
}
