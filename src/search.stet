// Looks for a respondent who shows a given difference, among all possible respondents.
import ./audiences { known }
import ./diagrams { Group, Store, TooLarge }
import ./doubts { Doubt }
import ./examples { Difference, Example }
import ./forms { Test, Topic }
import ./interviews { Respondent }
import ./outcomes { Outcome }
import ./pairing { Both, Version }
import ./spaces
import ./surveys { Survey }

// Those who are in both groups can go no further.
type Obstacle { audience: Group?, not_offered: Group? }

pub type Search { pub readonly survey: Survey, doubt: Doubt? }

pub fn Search.new(take survey: Survey) -> Search {
  Search { doubt: Doubt.of(survey.versions), survey }
}

// Leaves the store's groups as they were. Each search for an example can take that many steps.
pub fn Search.examine(self, edit store: Store, difference: Difference, steps: Size) -> Outcome {
  proved require @survey.fits(store)
  claim store.preserves(old store), store.size() == old store.size()
  claim result.is_true_of(@survey.versions, difference)

  outcome = @try_to_find(edit store, difference, :both_versions, steps)
  if outcome is :shown(_) | :affects_nobody or difference is :skipped(..) | :reordered(..) {
    return outcome
  }

  fallback = @try_to_find(edit store, difference, :own_version, steps)
  may_be_gap =
    difference is :missing_answer(_, topic, :within(_)) and @survey.versions.has_copies(topic)
  if fallback is :shown(_) | :affects_nobody or not may_be_gap { return fallback }

  gap = @try_to_find(edit store, difference, :gap, steps)
  if gap is :undecided { @try_to_find(edit store, difference, :offered_gap, steps) } else { gap }
}

// Returns whether the rules bring anybody to the difference, or none if that's too large.
pub fn Search.affects_anybody(
  self,
  edit store: Store,
  difference: Difference,
  steps: Size,
) -> Bool? {
  proved require @survey.fits(store)
  claim store.preserves(old store)

  size = store.size()
  found = store.attempt_within(steps, task => @affected(edit task, difference) != :nobody)
  store.shrink_to(size)
  found
}

// What's missing from one version is best shown by somebody who gets to its place in both. If
// there's nobody, or that's too large, it's enough that they get there in the version that has it.
// Last come the copies for which a span is narrower than what some of the others lack. That
// depends on both routes, so it may take a search for somebody whose answers are offered on them.
type Through = both_versions | own_version | gap | offered_gap

fn Search.try_to_find(
  self,
  edit store: Store,
  difference: Difference,
  through: Through,
  steps: Size,
) -> Outcome {
  proved require @survey.fits(store)
  claim store.preserves(old store), store.size() == old store.size()
  claim result.is_true_of(@survey.versions, difference)

  size = store.size()
  outcome =
    store.attempt_within(steps, task => @find(edit task, difference, through)) else :undecided
  store.shrink_to(size)
  outcome
}

fn Search.find(self, edit store: Store, difference: Difference, through: Through) -> Outcome {
  proved require @survey.fits(store)
  claim store.preserves(old store)
  claim if succeeds { result.is_true_of(@survey.versions, difference) }

  affected = @affected(edit store, difference)
  if affected == :nobody { return :affects_nobody }
  proof spaces.is_canonical(@survey.space, store, affected, :nobody)

  (group, stops) = @getting_there(edit store, difference, through, affected) else {
    rejections = @survey.rejections.map(each => {
      Obstacle { audience: each.rejected, not_offered: each.not_offered }
    })

    is_real = some_unstuck(edit store, affected, rejections) != :nobody
    return if is_real { :hidden } else { :affects_nobody }
  }

  briefest = @briefest(edit store, stops, group)
  example = Example.like(@survey.versions, difference, @survey.space.member(store, briefest)) else {
    if through == :gap { return :undecided }
    panic("the diagrams agree with the interviews")
  }

  if @doubt is some(doubt) and doubt.undermines(difference, example) { return :undecided }
  :shown(example)
}

// One audience can show that the difference affects nobody, even if the others are too large.
fn Search.rules_out(self, difference: Difference) -> Bool {
  match difference {
    :skipped(asked_in, topic) => {
      @asks_nobody(asked_in, topic) or @survey.audience(asked_in.other(), topic) == Group.everybody
    }
    :missing_question(only_in, topic) | :missing_answer(only_in, topic, _) => {
      @asks_nobody(only_in, topic)
    }
    :reordered(first, second) => {
      Version.all.any(version => @asks_nobody(version, first) or @asks_nobody(version, second))
    }
  }
}

fn Search.asks_nobody(self, version: Version, topic: Topic) -> Bool {
  @survey.audience(version, topic) == Group.nobody
}

// Returns the people whom the rules would bring to the difference, if nobody got stuck.
fn Search.affected(self, edit store: Store, difference: Difference) -> Group {
  proved require @survey.fits(store)
  claim store.preserves(old store)
  claim if succeeds {
    store.owns(result) and every person: Respondent {
      if @survey.space.has(person) {
        @survey.space.is_in(store, result, person) == difference.affects(@survey.versions, person)
      }
    }
  }

  if @rules_out(difference) { return :nobody }

  match difference {
    :skipped(asked_in, topic) => {
      store.without(
        known(@survey.audience(asked_in, topic)),
        known(@survey.audience(asked_in.other(), topic)),
      )
    }
    :missing_question(only_in, topic) => known(@survey.audience(only_in, topic))
    :missing_answer(only_in, topic, test) => {
      passing = @survey.space.passing(edit store, topic, test)
      offered = @offered_alone(edit store, only_in, topic, test)
      store.both(offered, passing)
    }
    :reordered(first, second) => {
      online = @asked_in_order(edit store, :online, second, first, :everybody)
      @asked_in_order(edit store, :paper, first, second, online)
    }
  }
}

// Returns the people who are offered these answers by their copy of the question in just one
// version.
fn Search.offered_alone(
  self,
  edit store: Store,
  only_in: Version,
  topic: Topic,
  answers: Test,
) -> Group {
  proved require @survey.fits(store)
  claim store.preserves(old store)
  claim if succeeds {
    store.owns(result) and every person: Respondent {
      if @survey.space.has(person) {
        @survey.space.is_in(store, result, person)
          == (@survey.versions.met(only_in, topic, person) is some(own)
            and @survey.versions.offers_alone_to(only_in, own, topic, answers, person))
      }
    }
  }

  var found: Group = :nobody
  copies = @survey.versions.copies(only_in, topic)
  for index, own in copies {
    invariant store.preserves(old store), store.owns(found)
    invariant every person: Respondent {
      if @survey.space.has(person) {
        @survey.space.is_in(store, found, person)
          == (@survey.versions.met(only_in, topic, person) is some(met)
            and copies[..index].has(met)
            and @survey.versions.offers_alone_to(only_in, met, topic, answers, person))
      }
    }

    lacking = @lacking(edit store, only_in, own, topic, answers)
    offered = store.both(@survey.meeting(only_in, own), lacking)
    found = store.either(found, offered)
  }

  found
}

// Returns the people to whom the other version doesn't offer these answers, if the copy at `own`
// does.
fn Search.lacking(
  self,
  edit store: Store,
  only_in: Version,
  own: Size,
  topic: Topic,
  answers: Test,
) -> Group {
  proved require @survey.fits(store)
  claim store.preserves(old store)
  claim if succeeds {
    store.owns(result) and every person: Respondent {
      if @survey.space.has(person) {
        @survey.space.is_in(store, result, person)
          == @survey.versions.offers_alone_to(only_in, own, topic, answers, person)
      }
    }
  }

  if @survey.versions.always_offers_alone(only_in, own, topic, answers) { return :everybody }

  // If each copy has a choice of its own, this saves trying every pair of copies for each.
  offer = @survey.versions.questions(only_in)[own].offer
  if answers is :includes(key) and not offer.has_choice(key) { return :nobody }

  var found: Group = :nobody
  copies = @survey.versions.copies(only_in.other(), topic)
  for index, theirs in copies {
    invariant store.preserves(old store), store.owns(found)
    invariant every person: Respondent {
      if @survey.space.has(person) {
        @survey.space.is_in(store, found, person)
          == (@survey.versions.met(only_in.other(), topic, person) is some(met)
            and copies[..index].has(met)
            and @survey.versions.offers_alone(only_in, own, met, answers))
      }
    }

    if @survey.versions.offers_alone(only_in, own, theirs, answers) {
      found = store.either(found, @survey.meeting(only_in.other(), theirs))
    }
  }

  prove every person: Respondent {
    if @survey.space.has(person) {
      @survey.space.is_in(store, found, person)
        == (@survey.versions.met(only_in.other(), topic, person) is some(met)
          and @survey.versions.offers_alone(only_in, own, met, answers))
    }
  }

  if not @survey.versions.is_gap(only_in, own, topic, answers) { return found }
  skipping = @not_asked(edit store, only_in.other(), topic)
  store.either(found, skipping)
}

// Returns the people whom the version asks no copy of the question.
fn Search.not_asked(self, edit store: Store, version: Version, topic: Topic) -> Group {
  proved require @survey.fits(store)
  claim store.preserves(old store)
  claim if succeeds {
    store.owns(result) and every person: Respondent {
      if @survey.space.has(person) {
        @survey.space.is_in(store, result, person)
          == not @survey.versions.asks(version, topic, person)
      }
    }
  }

  store.without(:everybody, known(@survey.audience(version, topic)))
}

// Returns those of the group whom the version asks `first`, and later `second`.
fn Search.asked_in_order(
  self,
  edit store: Store,
  version: Version,
  first: Topic,
  second: Topic,
  group: Group,
) -> Group {
  proved require @survey.fits(store), store.owns(group)
  claim store.preserves(old store)
  claim if succeeds {
    store.owns(result) and every person: Respondent {
      if @survey.space.has(person) {
        @survey.space.is_in(store, result, person)
          == (@survey.space.is_in(old store, group, person)
            and @survey.versions.asks_in_order(version, first, second, person))
      }
    }
  }

  var found: Group = :nobody
  copies = @survey.versions.copies(version, second)
  for index, later in copies {
    invariant store.preserves(old store), store.owns(found)
    invariant every person: Respondent {
      if @survey.space.has(person) {
        @survey.space.is_in(store, found, person)
          == (@survey.space.is_in(old store, group, person)
            and @survey.versions.asks_in_order(version, first, second, person)
            and @survey.versions.met(version, second, person) is some(met)
            and copies[..index].has(met))
      }
    }

    earlier = known(@survey.asked_before(version, first, later))
    prove every person: Respondent {
      if @survey.space.has(person) and @survey.versions.met(version, second, person) == later {
        @survey.space.is_in(store, earlier, person)
          == @survey.versions.asks_in_order(version, first, second, person)
      }
    }

    if earlier == :nobody { continue }
    meeting = store.both(@survey.meeting(version, later), group)
    prove store.preserves(old store),
      every person: Respondent {
        if @survey.space.has(person) {
          @survey.space.is_in(store, meeting, person)
            == (@survey.space.is_in(old store, group, person)
              and @survey.versions.met(version, second, person) == later)
        }
      }

    in_order = store.both(earlier, meeting)
    prove store.preserves(old store),
      every person: Respondent {
        if @survey.space.has(person) {
          @survey.space.is_in(store, in_order, person)
            == (@survey.space.is_in(old store, group, person)
              and @survey.versions.asks_in_order(version, first, second, person)
              and @survey.versions.met(version, second, person) == later)
        }
      }

    found = store.either(found, in_order)
  }

  found
}

// Returns some of the affected people who aren't stuck before the difference, and where their
// routes stop, or none if all are stuck. That depends on the copies that they meet.
fn Search.getting_there(
  self,
  edit store: Store,
  difference: Difference,
  through: Through,
  affected: Group,
) -> (Group, Both<Size>)? {
  claim store.preserves(old store)

  (version, topic) = difference.lead()
  leads = @survey.versions.copies(version, topic)
  for index, lead in leads {
    meeting = @meeting_or_left(edit store, affected, version, leads, index)
    if meeting == :nobody { continue }

    counterparts = difference.counterparts(@survey.versions, lead)
    is_missing_there = difference is not :missing_answer(_, _, answers)
      or @survey.versions.always_offers_alone(version, lead, topic, answers)
      or through is :gap | :offered_gap and @survey.versions.is_gap(version, lead, topic, answers)
    if counterparts.is_empty() or through != :both_versions and is_missing_there {
      stops = difference.stops(lead, counterparts.last())
      var obstacles = @before(stops, version)
      if through == :offered_gap { obstacles += @offered_by_neither(edit store, stops, version) }
      group = some_unstuck(edit store, meeting, obstacles)
      if group != :nobody { return (group, stops) }
      continue
    }

    for at, counterpart in counterparts {
      in_both = @meeting_or_left(edit store, meeting, version.other(), counterparts, at)
      if in_both == :nobody { continue }

      stops = difference.stops(lead, counterpart)
      group = @getting_to(edit store, difference, stops, in_both)
      if group != :nobody { return (group, stops) }
    }
  }

  none
}

// Returns the other version's obstacles, but for the answers that this one takes.
fn Search.offered_by_neither(
  self,
  edit store: Store,
  stops: Both<Size>,
  version: Version,
) -> List<Obstacle> {
  claim store.preserves(old store)

  var obstacles = @before(stops, version.other())
  for position, edit obstacle in obstacles {
    invariant store.preserves(old store)

    if obstacle.not_offered == Group.nobody { continue }
    topic = @survey.versions.questions(version.other())[position].topic
    asked = @survey.asked_before(version, topic, stops.of(version))
    obstacle.not_offered = store.without(known(obstacle.not_offered), known(asked))
  }

  obstacles
}

// Returns those of the group who meet one of the copies. The last also gets those who meet none.
fn Search.meeting_or_left(
  self,
  edit store: Store,
  group: Group,
  version: Version,
  copies: [Size],
  index: Size,
) -> Group {
  claim store.preserves(old store)

  if index + 1 < copies.size {
    return store.both(group, @survey.meeting(version, copies[index]))
  }

  if index == 0 { return group }
  store.without(group, known(@survey.reaches.of(version)[copies[index - 1]].so_far))
}

// Returns some of the group who get to the difference in both versions, or nobody if none do.
fn Search.getting_to(
  self,
  edit store: Store,
  difference: Difference,
  stops: Both<Size>,
  group: Group,
) -> Group {
  claim store.preserves(old store)

  match difference {
    :skipped(..) | :reordered(..) => {
      some_unstuck(edit store, group, @before(stops, :paper) + @before(stops, :online))
    }
    :missing_question(only_in, _) => {
      some_unstuck(edit store, group, @before(stops, only_in) + @before(stops, only_in.other()))
    }
    :missing_answer(only_in, _, _) => {
      there = @before(stops, only_in.other())
      lacking = there.size - 1

      // If that audience is too large, it's still worth getting as far as the question.
      asked_in_both = store.both(group, there[lacking].audience else :everybody)
      some_unstuck(edit store, asked_in_both, @before(stops, only_in) + there[..lacking])
    }
  }
}

// Narrows the group to people with short interviews, by avoiding each question on the way that can
// still be avoided. Questions with the same audience go together, and the largest such set is
// first.
fn Search.briefest(self, edit store: Store, stops: Both<Size>, group: Group) -> Group {
  claim store.preserves(old store)

  var question_counts = Map<Group, Int>()
  for version in Version.all {
    for question in @before(stops, version) {
      if question.audience is some(audience) { question_counts.increment(audience) }
    }
  }

  var briefest = group
  for (audience, _) in question_counts.into_list().sorted_by(((_, count)) => -count) {
    // A longer example is better than none.
    spared = store.without(briefest, audience) catch TooLarge {} { break }
    if spared != :nobody { briefest = spared }
  }

  briefest
}

fn Search.before(self, stops: Both<Size>, version: Version) -> List<Obstacle> {
  @survey.reaches.of(version)[..stops.of(version)].map(reach => {
    Obstacle { audience: reach.audience, not_offered: reach.not_offered }
  })
}

// Returns some of the group's people who aren't stuck at any of the questions, or nobody if all
// are.
//
// Somebody is stuck if their answer isn't offered and they're asked for it. Tracking both for every
// question can be exponential, so this first settles for people with an offered answer, or else for
// those who aren't asked. It only tracks the questions for which that leaves nobody.
fn some_unstuck(edit store: Store, group: Group, questions: [Obstacle]) -> Group {
  claim store.preserves(old store)
  claim if succeeds and result == :nobody and are_owned(old store, group, questions) {
    every point: [Int] {
      if (old store).has(group, point) { is_asked_any(old store, questions, point) }
    }
  }

  var possible = group
  var untracked = questions.filter(question => question.not_offered != Group.nobody)
  while possible != :nobody {
    invariant store.preserves(old store), every question in untracked { questions.has(question) }
    invariant if are_owned(old store, group, questions) {
      store.owns(possible) and every point: [Int] {
        if (old store).has(group, point) {
          store.has(possible, point) or is_asked_any(old store, questions, point)
        }
      }
    }

    var narrowed = possible, blocking: Size? = none
    for index, question in reverse untracked {
      offered = store.without(narrowed, known(question.not_offered))
      narrowed = if offered != :nobody {
        offered
      } else {
        store.without(narrowed, known(question.audience))
      }

      if narrowed == :nobody {
        blocking = index
        break
      }
    }

    question = untracked.remove(blocking else return narrowed)
    stuck = store.both(known(question.audience), known(question.not_offered))
    possible = store.without(possible, stuck)
  }

  :nobody
}

spec fn are_owned(store: Store, group: Group, questions: [Obstacle]) -> Bool {
  store.owns(group) and every question in questions {
    if question.audience is some(audience) { store.owns(audience) }
  }
}

spec fn is_asked_any(store: Store, questions: [Obstacle], point: [Int]) -> Bool {
  any question in questions {
    question.audience is some(audience) and store.has(audience, point)
  }
}
