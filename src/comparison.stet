// Lists every way in which the two versions might differ, and examines each.
import diff
import ./diagrams { Store }
import ./examples { Difference }
import ./forms { Topic }
import ./interviews { Respondent }
import ./meaning { accepts }
import ./pairing { Questionnaire, Version }
import ./search { Outcome, Search }
import ./spaces { Space }

pub data Finding { difference: Difference, outcome: Outcome }

pub spec fn are_true_of(findings: [Finding], versions: Questionnaire) -> Bool {
  every finding in findings { finding.outcome.is_true_of(versions, finding.difference) }
}

pub spec fn are_harmless(findings: [Finding]) -> Bool {
  every finding in findings { finding.outcome is :affects_nobody }
}

// Returns no findings if the versions are the same. `limit` is in steps for each piece of work.
pub fn compare(versions: Questionnaire, limit: Size) -> List<Finding> {
  // A difference is only reported if it affects somebody, however the conditions are written.
  claim are_true_of(result, versions)

  // Nothing is missed: unless there's a finding that isn't harmless, the versions are the same.
  claim if are_harmless(result) {
    every person: Respondent {
      if versions.is_respondent(person) { versions.is_same_for(person) }
    }
  }

  offers = versions.offers()
  space = Space(offers)
  var store = space.store(limit), findings = List<Finding>()
  search = Search(edit store, versions, space)
  for topic, _ in offers {
    invariant if are_harmless(findings) {
      every done, _ in offers { _rest.has(done) or agree_on(versions, done) }
    }

    findings.append(findings_about(edit store, search, topic))
  }

  moved = moved_topics(versions)
  for index, topic in moved {
    invariant if are_harmless(findings) {
      (every each: Topic { agree_on(versions, each) }) and every i in 0..index {
        every other: Topic { is_in_place(versions, moved[i], other) }
      }
    }

    if find_reordering(edit store, search, topic, findings) is some(finding) {
      findings.push(finding)
    }
  }

  findings
}

// Examines everything about the topic but its place in the order.
fn findings_about(edit store: Store, search: Search, topic: Topic) -> List<Finding> {
  proved require search.fits(store)
  claim search.fits(store), are_true_of(result, search.versions)
  claim if are_harmless(result) { agree_on(search.versions, topic) }

  var findings = List<Finding>()
  differences = possible_differences(search.versions, topic)
  for index, difference in differences {
    invariant if are_harmless(findings) {
      every i in 0..index { affects_nobody(search.versions, differences[i]) }
    }

    outcome = search.examine(edit store, difference, store.limit)

    // What's missing is worth a mention even if it affects nobody, since it's there in the text.
    if outcome is :affects_nobody and difference is :skipped(..) { continue }
    findings.push(Finding { difference, outcome })
  }

  findings
}

fn possible_differences(versions: Questionnaire, topic: Topic) -> List<Difference> {
  claim every person: Respondent {
    versions.agree_on(topic, person)
      or any difference in result { difference.affects(versions, person) }
  }

  if not versions.has(:paper, topic) { return [:missing_question(:online, topic)] }
  if not versions.has(:online, topic) { return [:missing_question(:paper, topic)] }

  skips: List<Difference> = [:skipped(:paper, topic), :skipped(:online, topic)]
  skips + missing_answers(versions, :paper, topic) + missing_answers(versions, :online, topic)
}

fn missing_answers(versions: Questionnaire, only_in: Version, topic: Topic) -> List<Difference> {
  claim every person: Respondent {
    if versions.asks(only_in, topic, person)
        and versions.offer(only_in, topic) is some(own)
        and versions.offer(only_in.other(), topic) is some(other)
        and accepts(own, person.get(topic))
        and not accepts(other, person.get(topic)) {
      any difference in result { difference.affects(versions, person) }
    }
  }

  other = versions.question(only_in.other(), topic).offer
  tests = versions.question(only_in, topic).offer.missing_from(other)
  tests.map(test => Difference.missing_answer(only_in, topic, test))
}

fn paired_topics(versions: Questionnaire, version: Version) -> List<Topic> {
  topics = versions.questions(version).map(question => question.topic)
  topics.filter(topic => versions.has(version.other(), topic))
}

// Returns a few topics without which the rest are in the same order in both versions.
fn moved_topics(versions: Questionnaire) -> List<Topic> {
  claim every first: Topic, second: Topic {
    if versions.is_reordered(first, second) { result.has(first) or result.has(second) }
  }

  on_paper = paired_topics(versions, :paper)
  moved = diff.items(on_paper, paired_topics(versions, :online)).filter_map(change => {
    if change is :removed(index) { on_paper[index] } else { none }
  })

  // Nothing is proved about the library's diff, and "Same" depends on it.
  if not versions.is_in_order_without(Set.of(moved)) { panic("a diff keeps the rest in order") }
  moved
}

// A question that has moved past fifty others is one mistake, so this returns just one finding for
// it: the first that has an example, or else one that's undecided.
fn find_reordering(
  edit store: Store,
  search: Search,
  moved: Topic,
  earlier: [Finding],
) -> Finding? {
  proved require search.fits(store)
  claim search.fits(store)
  claim if result is some(finding) {
    finding.outcome.is_true_of(search.versions, finding.difference)
  }

  claim if result is some(finding) { finding.outcome is not :affects_nobody }
  claim if result is none and are_harmless(earlier) and are_true_of(earlier, search.versions) {
    every other: Topic { is_in_place(search.versions, moved, other) }
  }

  versions = search.versions
  questions = versions.questions(:paper)
  var unsettled: Finding? = none

  // The questions that it has passed share one limit for work that comes to nothing. Once that's
  // spent, each gets only a share of another.
  var spare = store.limit
  share = min(store.limit, max(store.limit / questions.size, diagrams.simple_task_steps))
  for index, question in questions {
    invariant search.fits(store)
    invariant if unsettled is some(finding) {
      finding.outcome is not :affects_nobody
        and finding.outcome.is_true_of(versions, finding.difference)
    }

    invariant if unsettled is none and are_harmless(earlier) and are_true_of(earlier, versions) {
      every i in 0..index { is_in_place(versions, moved, questions[i].topic) }
    }

    difference = reordering(versions, moved, question.topic) else continue
    outcome = search.examine(edit store, difference, max(spare, share))
    if outcome is :undecided { spare = min(spare, store.steps_left) }
    if outcome is :affects_nobody or earlier.any(finding => finding.difference == difference) {
      continue
    }

    if outcome is :shown(_) { return Finding { difference, outcome } }
    if unsettled is none { unsettled = Finding { difference, outcome } }
  }

  unsettled
}

// Returns none unless both versions have the other topic, on opposite sides of the moved one.
fn reordering(versions: Questionnaire, moved: Topic, other: Topic) -> Difference? {
  if not versions.has(:online, other) { return none }
  is_first_on_paper = versions.position(:paper, moved) < versions.position(:paper, other)
  is_first_online = versions.position(:online, moved) < versions.position(:online, other)
  if is_first_on_paper == is_first_online { return none }
  if is_first_on_paper { :reordered(moved, other) } else { :reordered(other, moved) }
}

spec fn affects_nobody(versions: Questionnaire, difference: Difference) -> Bool {
  Outcome.affects_nobody.is_true_of(versions, difference)
}

spec fn agree_on(versions: Questionnaire, topic: Topic) -> Bool {
  every person: Respondent {
    if versions.is_respondent(person) { versions.agree_on(topic, person) }
  }
}

// Nobody is asked the topic on the other side of another one.
spec fn is_in_place(versions: Questionnaire, topic: Topic, other: Topic) -> Bool {
  (not versions.is_reordered(topic, other) or affects_nobody(versions, :reordered(topic, other)))
    and (not versions.is_reordered(other, topic)
      or affects_nobody(versions, :reordered(other, topic)))
}
