// Works out who is affected by a difference, for all respondents at once.
//
// This follows the rules alone. It doesn't stop somebody whose answer isn't offered.
import ./audiences { known }
import ./diagrams { Group, Store }
import ./examples { Difference }
import ./forms { Test, Topic }
import ./interviews { Respondent }
import ./surveys { Survey }
import ./versions { Version }

// Returns the people whom the rules would bring to the difference, if nobody got stuck.
pub fn people(edit store: Store, survey: Survey, difference: Difference) -> Group {
  proved require survey.fits(store)
  claim store.preserves(old store)
  claim if succeeds {
    store.owns(result) and every person: Respondent {
      if survey.space.has(person) {
        survey.space.is_in(store, result, person) == difference.affects(survey.versions, person)
      }
    }
  }

  if rules_out(survey, difference) { return :nobody }

  match difference {
    :skipped(asked_in, topic) => {
      store.without(
        known(survey.audience(asked_in, topic)),
        known(survey.audience(asked_in.other(), topic)),
      )
    }
    :missing_question(only_in, topic) => known(survey.audience(only_in, topic))
    :missing_answer(only_in, topic, test) => {
      passing = survey.space.passing(edit store, topic, test)
      offered = offered_alone(edit store, survey, only_in, topic, test)
      store.both(offered, passing)
    }
    :reordered(first, second) => {
      online = asked_in_order(edit store, survey, :online, second, first, :everybody)
      asked_in_order(edit store, survey, :paper, first, second, online)
    }
  }
}

// One audience can show that the difference affects nobody, even if the others are too large.
fn rules_out(survey: Survey, difference: Difference) -> Bool {
  match difference {
    :skipped(asked_in, topic) => {
      asks_nobody(survey, asked_in, topic)
        or survey.audience(asked_in.other(), topic) == Group.everybody
    }
    :missing_question(only_in, topic) | :missing_answer(only_in, topic, _) => {
      asks_nobody(survey, only_in, topic)
    }
    :reordered(first, second) => {
      Version.all.any(
        version => asks_nobody(survey, version, first) or asks_nobody(survey, version, second)
      )
    }
  }
}

fn asks_nobody(survey: Survey, version: Version, topic: Topic) -> Bool {
  survey.audience(version, topic) == Group.nobody
}

// Returns the people who are offered these answers by their copy of the question in just one
// version.
fn offered_alone(
  edit store: Store,
  survey: Survey,
  only_in: Version,
  topic: Topic,
  answers: Test,
) -> Group {
  proved require survey.fits(store)
  claim store.preserves(old store)
  claim if succeeds {
    store.owns(result) and every person: Respondent {
      if survey.space.has(person) {
        survey.space.is_in(store, result, person)
          == (survey.versions.met(only_in, topic, person) is some(own)
            and survey.versions.offers_alone_to(only_in, own, topic, answers, person))
      }
    }
  }

  var found: Group = :nobody
  copies = survey.versions.copies(only_in, topic)
  for index, own in copies {
    invariant store.preserves(old store), store.owns(found)
    invariant every person: Respondent {
      if survey.space.has(person) {
        survey.space.is_in(store, found, person)
          == (survey.versions.met(only_in, topic, person) is some(met)
            and copies[..index].has(met)
            and survey.versions.offers_alone_to(only_in, met, topic, answers, person))
      }
    }

    lacking = lacking(edit store, survey, only_in, own, topic, answers)
    offered = store.both(survey.meeting(only_in, own), lacking)
    found = store.either(found, offered)
  }

  found
}

// Returns the people to whom the other version doesn't offer these answers, if the copy at `own`
// does.
fn lacking(
  edit store: Store,
  survey: Survey,
  only_in: Version,
  own: Size,
  topic: Topic,
  answers: Test,
) -> Group {
  proved require survey.fits(store)
  claim store.preserves(old store)
  claim if succeeds {
    store.owns(result) and every person: Respondent {
      if survey.space.has(person) {
        survey.space.is_in(store, result, person)
          == survey.versions.offers_alone_to(only_in, own, topic, answers, person)
      }
    }
  }

  if survey.versions.always_offers_alone(only_in, own, topic, answers) { return :everybody }

  // If each copy has a choice of its own, this saves trying every pair of copies for each.
  offer = survey.versions.questions(only_in)[own].offer
  if answers is :includes(key) and not offer.has_choice(key) { return :nobody }

  var found: Group = :nobody
  copies = survey.versions.copies(only_in.other(), topic)
  for index, theirs in copies {
    invariant store.preserves(old store), store.owns(found)
    invariant every person: Respondent {
      if survey.space.has(person) {
        survey.space.is_in(store, found, person)
          == (survey.versions.met(only_in.other(), topic, person) is some(met)
            and copies[..index].has(met)
            and survey.versions.offers_alone(only_in, own, met, answers))
      }
    }

    if survey.versions.offers_alone(only_in, own, theirs, answers) {
      found = store.either(found, survey.meeting(only_in.other(), theirs))
    }
  }

  prove every person: Respondent {
    if survey.space.has(person) {
      survey.space.is_in(store, found, person)
        == (survey.versions.met(only_in.other(), topic, person) is some(met)
          and survey.versions.offers_alone(only_in, own, met, answers))
    }
  }

  if not survey.versions.is_gap(only_in, own, topic, answers) { return found }
  skipping = not_asked(edit store, survey, only_in.other(), topic)
  store.either(found, skipping)
}

// Returns the people whom the version asks no copy of the question.
fn not_asked(edit store: Store, survey: Survey, version: Version, topic: Topic) -> Group {
  proved require survey.fits(store)
  claim store.preserves(old store)
  claim if succeeds {
    store.owns(result) and every person: Respondent {
      if survey.space.has(person) {
        survey.space.is_in(store, result, person)
          == not survey.versions.asks(version, topic, person)
      }
    }
  }

  store.without(:everybody, known(survey.audience(version, topic)))
}

// Returns those of the group whom the version asks `first`, and later `second`.
fn asked_in_order(
  edit store: Store,
  survey: Survey,
  version: Version,
  first: Topic,
  second: Topic,
  group: Group,
) -> Group {
  proved require survey.fits(store), store.owns(group)
  claim store.preserves(old store)
  claim if succeeds {
    store.owns(result) and every person: Respondent {
      if survey.space.has(person) {
        survey.space.is_in(store, result, person)
          == (survey.space.is_in(old store, group, person)
            and survey.versions.asks_in_order(version, first, second, person))
      }
    }
  }

  var found: Group = :nobody
  copies = survey.versions.copies(version, second)
  for index, later in copies {
    invariant store.preserves(old store), store.owns(found)
    invariant every person: Respondent {
      if survey.space.has(person) {
        survey.space.is_in(store, found, person)
          == (survey.space.is_in(old store, group, person)
            and survey.versions.asks_in_order(version, first, second, person)
            and survey.versions.met(version, second, person) is some(met)
            and copies[..index].has(met))
      }
    }

    earlier = known(survey.asked_before(version, first, later))
    prove every person: Respondent {
      if survey.space.has(person) and survey.versions.met(version, second, person) == later {
        survey.space.is_in(store, earlier, person)
          == survey.versions.asks_in_order(version, first, second, person)
      }
    }

    if earlier == :nobody { continue }
    meeting = store.both(survey.meeting(version, later), group)
    prove store.preserves(old store),
      every person: Respondent {
        if survey.space.has(person) {
          survey.space.is_in(store, meeting, person)
            == (survey.space.is_in(old store, group, person)
              and survey.versions.met(version, second, person) == later)
        }
      }

    in_order = store.both(earlier, meeting)
    prove store.preserves(old store),
      every person: Respondent {
        if survey.space.has(person) {
          survey.space.is_in(store, in_order, person)
            == (survey.space.is_in(old store, group, person)
              and survey.versions.asks_in_order(version, first, second, person)
              and survey.versions.met(version, second, person) == later)
        }
      }

    found = store.either(found, in_order)
  }

  found
}
