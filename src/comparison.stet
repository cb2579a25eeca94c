// Lists every way in which the two versions might differ, and examines each.
import diff
import ./diagrams { Store }
import ./examples { Difference }
import ./forms { Topic }
import ./interviews { Respondent }
import ./pairing { Questionnaire, Version }
import ./search { Outcome, Search }
import ./spaces { Space }

pub data Finding { difference: Difference, outcome: Outcome }

pub spec fn are_true_of(findings: [Finding], versions: Questionnaire) -> Bool {
  every finding in findings { finding.outcome.is_true_of(versions, finding.difference) }
}

// Returns no findings if the versions are the same. `limit` is in steps for each piece of work.
pub fn compare(versions: Questionnaire, limit: Size) -> List<Finding> {
  // A difference is only reported if it affects somebody, however the conditions are written.
  claim are_true_of(result, versions)

  offers = versions.offers()
  space = Space(offers)
  prove every person: Respondent { space.has(person) == versions.is_respondent(person) }
  var store = space.store(limit), findings = List<Finding>()
  search = Search(edit store, versions, space)
  for topic, _ in offers {
    invariant search.fits(store), are_true_of(findings, versions)

    for difference in possible_differences(versions, topic) {
      invariant search.fits(store), are_true_of(findings, versions)

      outcome = search.examine(edit store, difference)

      // What's missing is worth a mention even if it affects nobody, since it's there in the text.
      if outcome is :affects_nobody and difference is :skipped(..) { continue }
      findings.push(Finding { difference, outcome })
    }
  }

  for moved in moved_topics(versions) {
    invariant search.fits(store), are_true_of(findings, versions)

    if find_reordering(edit store, search, versions, moved, findings) is some(finding) {
      findings.push(finding)
    }
  }

  findings
}

fn possible_differences(versions: Questionnaire, topic: Topic) -> List<Difference> {
  if Version.all.first_where(version => not versions.has(version, topic)) is some(lacking) {
    return [:missing_question(lacking.other(), topic)]
  }

  var differences: List<Difference> = [:skipped(:paper, topic), :skipped(:online, topic)]
  for version in Version.all {
    other = versions.question(version.other(), topic).offer
    for test in versions.question(version, topic).offer.missing_from(other) {
      differences.push(:missing_answer(version, topic, test))
    }
  }

  differences
}

fn paired_topics(versions: Questionnaire, version: Version) -> List<Topic> {
  topics = versions.questions(version).map(question => question.topic)
  topics.filter(topic => versions.has(version.other(), topic))
}

// Returns a few topics without which the rest are in the same order in both versions.
fn moved_topics(versions: Questionnaire) -> List<Topic> {
  on_paper = paired_topics(versions, :paper)
  diff.items(on_paper, paired_topics(versions, :online)).filter_map(change => {
    if change is :removed(index) { on_paper[index] } else { none }
  })
}

// A question that has moved past fifty others is one mistake, so this returns just one finding for
// it: the first that has an example, or else one that's undecided.
fn find_reordering(
  edit store: Store,
  search: Search,
  versions: Questionnaire,
  moved: Topic,
  earlier: [Finding],
) -> Finding? {
  proved require search.fits(store)
  claim search.fits(store)
  claim if result is some(finding) {
    finding.outcome.is_true_of(search.versions, finding.difference)
  }

  var unsettled: Finding? = none
  for question in versions.questions(:paper) {
    difference = reordering(versions, moved, question.topic) else continue
    outcome = search.examine(edit store, difference)
    if outcome is :affects_nobody or earlier.any(finding => finding.difference == difference) {
      continue
    }

    if outcome is :shown(_) { return Finding { difference, outcome } }
    if unsettled is none { unsettled = Finding { difference, outcome } }
  }

  unsettled
}

// Returns none unless both versions have the other topic, on opposite sides of the moved one.
fn reordering(versions: Questionnaire, moved: Topic, other: Topic) -> Difference? {
  if not versions.has(:online, other) { return none }
  is_first_on_paper = versions.position(:paper, moved) < versions.position(:paper, other)
  is_first_online = versions.position(:online, moved) < versions.position(:online, other)
  if is_first_on_paper == is_first_online { return none }
  if is_first_on_paper { :reordered(moved, other) } else { :reordered(other, moved) }
}
