// Lists every way in which the two versions might differ, and examines each.
import ./examiners { Budget, Examiner }
import ./examples { Difference }
import ./forms { Test, Topic }
import ./interviews { Answer, Respondent }
import ./joint_offers
import ./meaning { accepts, satisfies }
import ./meaning_of_same { agree_on, is_possible, is_same_for }
import ./moves
import ./outcomes { Finding, Outcome, affects_nobody, are_harmless, are_true_of }
import ./questionnaires { Questionnaire }
import ./versions { Version }

// Returns no findings if the versions are the same. `limit` is in steps for each piece of work.
pub fn compare(versions: Questionnaire, limit: Size) -> List<Finding> {
  // A difference is only reported if it affects somebody, however the conditions are written.
  claim are_true_of(result, versions)

  // Nothing is missed: unless there's a finding that isn't harmless, the versions are the same.
  claim if are_harmless(result) {
    every person: Respondent {
      if is_possible(versions, person) { is_same_for(versions, person) }
    }
  }

  // An allowed choice never gets an example, or a place in a list. Nothing else is let off.
  claim every finding in result {
    is_allowed_rightly(versions, finding.difference, finding.outcome)
  }

  // A choice is only allowed for a version that offers it, on a question where the other doesn't.
  claim every finding in result { is_own_choice(versions, finding.difference) }

  // An answer that the other version lacks altogether is found even where it skips the question.
  claim every topic: Topic { has_missing_answers(result, versions, topic) }

  offers = joint_offers.by_topic(versions)
  var examiner = Examiner(versions, limit), findings = List<Finding>()
  for topic, _ in offers {
    invariant if are_harmless(findings) {
      every done, _ in offers { _rest.has(done) or agree_for_all_on(versions, done) }
    }

    invariant every done, _ in offers {
      _rest.has(done) or has_missing_answers(findings, versions, done)
    }

    findings.append(findings_about(edit examiner, topic))
  }

  findings.append(moves.examine(edit examiner))
  findings
}

// Examines everything about the topic but its place in the order.
fn findings_about(edit examiner: Examiner, topic: Topic) -> List<Finding> {
  claim identical(examiner.versions, old examiner.versions), are_true_of(result, examiner.versions)
  claim if are_harmless(result) { agree_for_all_on(examiner.versions, topic) }
  claim has_missing_answers(result, examiner.versions, topic)
  claim every finding in result { is_own_choice(examiner.versions, finding.difference) }
  claim every finding in result {
    is_allowed_rightly(examiner.versions, finding.difference, finding.outcome)
  }

  var findings = List<Finding>()
  differences = possible_differences(examiner.versions, topic)
  for index, difference in differences {
    invariant if are_harmless(findings) {
      every i in 0..index { is_harmless(examiner.versions, differences[i]) }
    }

    invariant every i in 0..index {
      affects_nobody(examiner.versions, differences[i])
        or any finding in findings { finding.difference == differences[i] }
    }

    outcome = outcome_of(edit examiner, difference) else continue
    findings.push(Finding { difference, outcome })
  }

  findings
}

// Returns none if the difference isn't worth a mention.
fn outcome_of(edit examiner: Examiner, difference: Difference) -> Outcome? {
  claim identical(examiner.versions, old examiner.versions)
  claim (result else :affects_nobody).is_true_of(examiner.versions, difference)
  claim if result is some(outcome) { is_allowed_rightly(examiner.versions, difference, outcome) }

  // Most questions may have an allowed choice, and their examples would be slow to find.
  allowed = difference.allowed_choice(examiner.versions).map(choice => Outcome.allowed(choice))
  if allowed is not none and is_plainly_missing(examiner.versions, difference) { return allowed }

  var budget = Budget(examiner.limit)
  outcome = examiner.examine(difference, edit budget)
  if outcome is :affects_nobody and not is_plainly_missing(examiner.versions, difference) {
    return none
  }

  allowed else outcome
}

// What's missing is worth a mention even if it affects nobody, since it's there in the text. An
// answer that only some copies offer isn't, since copies may differ.
fn is_plainly_missing(versions: Questionnaire, difference: Difference) -> Bool {
  match difference {
    :missing_question(..) => true
    :missing_answer(only_in, topic, answers) => versions.copies(only_in, topic)
      .all(own => { versions.always_offers_alone(only_in, own, topic, answers) })
    :skipped(..) | :reordered(..) => false
  }
}

fn possible_differences(versions: Questionnaire, topic: Topic) -> List<Difference> {
  claim every person: Respondent {
    agree_on(versions, topic, person) or any difference in result {
      difference.affects(versions, person) and difference.allowed_choice(versions) is none
    }
  }

  claim every person: Respondent, only_in: Version {
    if has_answer_only_in(versions, only_in, topic, person) {
      any difference in result {
        is_answer_in(difference, only_in, topic) and difference.affects(versions, person)
      }
    }
  }

  claim every difference in result { is_own_choice(versions, difference) }

  if not versions.has(:paper, topic) { return [:missing_question(:online, topic)] }
  if not versions.has(:online, topic) { return [:missing_question(:paper, topic)] }

  skips: List<Difference> = [:skipped(:paper, topic), :skipped(:online, topic)]
  skips + missing_answers(versions, :paper, topic) + missing_answers(versions, :online, topic)
}

fn missing_answers(versions: Questionnaire, only_in: Version, topic: Topic) -> List<Difference> {
  claim every person: Respondent {
    if versions.accepts(only_in, topic, person)
        and versions.asks(only_in.other(), topic, person)
        and not versions.accepts(only_in.other(), topic, person) {
      any difference in result { difference.affects(versions, person) }
    }
  }

  claim every person: Respondent {
    if has_answer_only_in(versions, only_in, topic, person) {
      any difference in result { difference.affects(versions, person) }
    }
  }

  claim every difference in result { is_answer_in(difference, only_in, topic) }
  claim every difference in result { is_own_choice(versions, difference) }

  between = missing_between_copies(versions, only_in, topic)
  prove every person: Respondent, key: Text {
    if versions.accepts(only_in, topic, person)
        and versions.has(only_in.other(), topic)
        and satisfies(person.get(topic), :includes(key))
        and versions.lacks_choice(only_in.other(), topic, key) {
      any difference in between { difference.affects(versions, person) }
    }
  }

  Set.of(between + missing_from_all_copies(versions, only_in, topic)).keys()
}

fn missing_between_copies(
  versions: Questionnaire,
  only_in: Version,
  topic: Topic,
) -> List<Difference> {
  claim every person: Respondent {
    if versions.accepts(only_in, topic, person)
        and versions.asks(only_in.other(), topic, person)
        and not versions.accepts(only_in.other(), topic, person) {
      any difference in result { difference.affects(versions, person) }
    }
  }

  claim every own in versions.copies(only_in, topic) {
    every key: Text {
      if versions.questions(only_in)[own].offer.has_choice(key)
          and versions.has(only_in.other(), topic)
          and versions.lacks_choice(only_in.other(), topic, key) {
        result.has(:missing_answer(only_in, topic, :includes(key)))
          and versions.always_offers_alone(only_in, own, topic, :includes(key))
      }
    }
  }

  claim every difference in result { is_own_choice(versions, difference) }

  var tests = Set<Test>()
  (own, theirs) = (versions.copies(only_in, topic), versions.copies(only_in.other(), topic))
  for index, position in own {
    invariant every test in tests {
      is_own_choice(versions, :missing_answer(only_in, topic, test))
    }

    offer = versions.questions(only_in)[position].offer
    for count, counterpart in theirs {
      invariant every i in 0..index {
        every at in theirs { covers(tests, versions, only_in, own[i], at) }
      }

      invariant every j in 0..count { covers(tests, versions, only_in, position, theirs[j]) }
      invariant every test in tests {
        is_own_choice(versions, :missing_answer(only_in, topic, test))
      }

      tests.extend(offer.missing_from(versions.questions(only_in.other())[counterpart].offer))
    }
  }

  tests.keys().map(test => Difference.missing_answer(only_in, topic, test))
}

// A choice that all the copies lack is missing from each, but a span of numbers may be narrower
// than what any one of them lacks.
fn missing_from_all_copies(
  versions: Questionnaire,
  only_in: Version,
  topic: Topic,
) -> List<Difference> {
  claim every person: Respondent {
    if versions.accepts(only_in, topic, person)
        and not versions.asks(only_in.other(), topic, person)
        and person.get(topic) is some(answer)
        and answer is :number(_)
        and versions.lacks_altogether(only_in.other(), topic, answer) {
      any difference in result { difference.affects(versions, person) }
    }
  }

  claim every difference in result { is_own_choice(versions, difference) }

  var tests = List<Test>()
  copies = versions.copies(only_in, topic)
  for index, own in copies {
    invariant every i in 0..index { versions.are_gaps_among(tests, only_in, copies[i], topic) }
    invariant every test in tests { test is :within(_) }

    tests.append(versions.gaps(only_in, own, topic))
  }

  tests.map(test => Difference.missing_answer(only_in, topic, test))
}

// There's a test for each answer that one version offers at `own`, and the other lacks at `theirs`.
spec fn covers(
  tests: Set<Test>,
  versions: Questionnaire,
  only_in: Version,
  own: Int,
  theirs: Int,
) -> Bool {
  offering = versions.questions(only_in).get(own) else return true
  lacking = versions.questions(only_in.other()).get(theirs) else return true
  (every key: Text {
    if offering.offer.has_choice(key) and not lacking.offer.has_choice(key) {
      tests.has(:includes(key))
    }
  })
    and every answer: Answer {
      if accepts(offering.offer, answer) and not accepts(lacking.offer, answer) {
        any test in tests {
          satisfies(answer, test) and offering.offer.has_alone(test, lacking.offer)
        }
      }
    }
}

spec fn is_harmless(versions: Questionnaire, difference: Difference) -> Bool {
  affects_nobody(versions, difference) or difference.allowed_choice(versions) is not none
}

spec fn is_allowed_rightly(
  versions: Questionnaire,
  difference: Difference,
  outcome: Outcome,
) -> Bool {
  difference.allowed_choice(versions) == if outcome is :allowed(choice) { choice } else { none }
}

// If it's a missing choice, one of that version's copies offers it and one of the other's doesn't.
spec fn is_own_choice(versions: Questionnaire, difference: Difference) -> Bool {
  :missing_answer(only_in, topic, :includes(key)) = difference else return true
  not versions.lacks_choice(only_in, topic, key)
    and any theirs in versions.copies(only_in.other(), topic) {
      not versions.questions(only_in.other())[theirs].offer.has_choice(key)
    }
}

spec fn agree_for_all_on(versions: Questionnaire, topic: Topic) -> Bool {
  every person: Respondent {
    if is_possible(versions, person) { agree_on(versions, topic, person) }
  }
}

// One version takes an answer from the person that none of the other's copies offers.
spec fn has_answer_only_in(
  versions: Questionnaire,
  only_in: Version,
  topic: Topic,
  person: Respondent,
) -> Bool {
  versions.accepts(only_in, topic, person)
    and versions.has(only_in.other(), topic)
    and person.get(topic) is some(answer)
    and versions.lacks_altogether(only_in.other(), topic, answer)
}

spec fn is_answer_in(difference: Difference, only_in: Version, topic: Topic) -> Bool {
  difference is :missing_answer(version, its_topic, _) and version == only_in and its_topic == topic
}

// There is a finding for each such answer.
spec fn has_missing_answers(findings: [Finding], versions: Questionnaire, topic: Topic) -> Bool {
  every person: Respondent, only_in: Version {
    if is_possible(versions, person) and has_answer_only_in(versions, only_in, topic, person) {
      any finding in findings {
        is_answer_in(finding.difference, only_in, topic)
          and finding.difference.affects(versions, person)
      }
    }
  }
}
