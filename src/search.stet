// Looks for a respondent who shows a given difference, among all possible respondents.
import ./affected
import ./audiences { known }
import ./diagrams { Group, Store, TooLarge }
import ./doubts { Doubt }
import ./examples { Difference, Example }
import ./obstacles { some_unstuck }
import ./outcomes { Outcome }
import ./pairing { Both, Version }
import ./spaces
import ./surveys { Survey }

pub type Search { pub readonly survey: Survey, doubt: Doubt? }

pub fn Search.new(take survey: Survey) -> Search {
  Search { doubt: Doubt.of(survey.versions), survey }
}

// Leaves the store's groups as they were. Each search for an example can take that many steps.
pub fn Search.examine(self, edit store: Store, difference: Difference, steps: Size) -> Outcome {
  proved require @survey.fits(store)
  claim store.preserves(old store), store.size() == old store.size()
  claim result.is_true_of(@survey.versions, difference)

  outcome = @try_to_find(edit store, difference, :both_versions, steps)
  if outcome is :shown(_) | :affects_nobody or difference is :skipped(..) | :reordered(..) {
    return outcome
  }

  fallback = @try_to_find(edit store, difference, :own_version, steps)
  may_be_gap =
    difference is :missing_answer(_, topic, :within(_)) and @survey.versions.has_copies(topic)
  if fallback is :shown(_) | :affects_nobody or not may_be_gap { return fallback }

  gap = @try_to_find(edit store, difference, :gap, steps)
  if gap is :undecided { @try_to_find(edit store, difference, :offered_gap, steps) } else { gap }
}

// Returns whether the rules bring anybody to the difference, or none if that's too large.
pub fn Search.affects_anybody(
  self,
  edit store: Store,
  difference: Difference,
  steps: Size,
) -> Bool? {
  proved require @survey.fits(store)
  claim store.preserves(old store)

  size = store.size()
  found =
    store.attempt_within(steps, task => affected.people(edit task, @survey, difference) != :nobody)
  store.shrink_to(size)
  found
}

// What's missing from one version is best shown by somebody who gets to its place in both. If
// there's nobody, or that's too large, it's enough that they get there in the version that has it.
// Last come the copies for which a span is narrower than what some of the others lack. That
// depends on both routes, so it may take a search for somebody whose answers are offered on them.
type Through = both_versions | own_version | gap | offered_gap

fn Search.try_to_find(
  self,
  edit store: Store,
  difference: Difference,
  through: Through,
  steps: Size,
) -> Outcome {
  proved require @survey.fits(store)
  claim store.preserves(old store), store.size() == old store.size()
  claim result.is_true_of(@survey.versions, difference)

  size = store.size()
  outcome =
    store.attempt_within(steps, task => @find(edit task, difference, through)) else :undecided
  store.shrink_to(size)
  outcome
}

fn Search.find(self, edit store: Store, difference: Difference, through: Through) -> Outcome {
  proved require @survey.fits(store)
  claim store.preserves(old store)
  claim if succeeds { result.is_true_of(@survey.versions, difference) }

  people = affected.people(edit store, @survey, difference)
  if people == :nobody { return :affects_nobody }
  proof spaces.is_canonical(@survey.space, store, people, :nobody)

  (group, stops) = @getting_there(edit store, difference, through, people) else {
    is_nobody = obstacles.are_all_rejected(edit store, @survey, people)
    return if is_nobody { :affects_nobody } else { :hidden }
  }

  briefest = @briefest(edit store, stops, group)
  example = Example.like(@survey.versions, difference, @survey.space.member(store, briefest)) else {
    if through == :gap { return :undecided }
    panic("the diagrams agree with the interviews")
  }

  if @doubt is some(doubt) and doubt.undermines(difference, example) { return :undecided }
  :shown(example)
}

// Returns some of the affected people who aren't stuck before the difference, and where their
// routes stop, or none if all are stuck. That depends on the copies that they meet.
fn Search.getting_there(
  self,
  edit store: Store,
  difference: Difference,
  through: Through,
  affected: Group,
) -> (Group, Both<Size>)? {
  claim store.preserves(old store)

  (version, topic) = difference.lead()
  leads = @survey.versions.copies(version, topic)
  for index, lead in leads {
    meeting = @meeting_or_left(edit store, affected, version, leads, index)
    if meeting == :nobody { continue }

    counterparts = difference.counterparts(@survey.versions, lead)
    is_missing_there = difference is not :missing_answer(_, _, answers)
      or @survey.versions.always_offers_alone(version, lead, topic, answers)
      or through is :gap | :offered_gap and @survey.versions.is_gap(version, lead, topic, answers)
    if counterparts.is_empty() or through != :both_versions and is_missing_there {
      stops = difference.stops(lead, counterparts.last())
      var on_the_way = obstacles.before(@survey, version, stops.of(version))
      if through == :offered_gap {
        on_the_way += obstacles.offered_by_neither(edit store, @survey, version, stops)
      }

      group = some_unstuck(edit store, meeting, on_the_way)
      if group != :nobody { return (group, stops) }
      continue
    }

    for at, counterpart in counterparts {
      in_both = @meeting_or_left(edit store, meeting, version.other(), counterparts, at)
      if in_both == :nobody { continue }

      stops = difference.stops(lead, counterpart)
      group = @getting_to(edit store, difference, stops, in_both)
      if group != :nobody { return (group, stops) }
    }
  }

  none
}

// Returns those of the group who meet one of the copies. The last also gets those who meet none.
fn Search.meeting_or_left(
  self,
  edit store: Store,
  group: Group,
  version: Version,
  copies: [Size],
  index: Size,
) -> Group {
  claim store.preserves(old store)

  if index + 1 < copies.size {
    return store.both(group, @survey.meeting(version, copies[index]))
  }

  if index == 0 { return group }
  store.without(group, known(@survey.reaches.of(version)[copies[index - 1]].so_far))
}

// Returns some of the group who get to the difference in both versions, or nobody if none do.
fn Search.getting_to(
  self,
  edit store: Store,
  difference: Difference,
  stops: Both<Size>,
  group: Group,
) -> Group {
  claim store.preserves(old store)

  match difference {
    :skipped(..) | :reordered(..) => {
      some_unstuck(
        edit store,
        group,
        obstacles.before(@survey, :paper, stops.of(:paper))
          + obstacles.before(@survey, :online, stops.of(:online)),
      )
    }
    :missing_question(only_in, _) => {
      some_unstuck(
        edit store,
        group,
        obstacles.before(@survey, only_in, stops.of(only_in))
          + obstacles.before(@survey, only_in.other(), stops.of(only_in.other())),
      )
    }
    :missing_answer(only_in, _, _) => {
      lacking = stops.of(only_in.other()) - 1
      there = obstacles.before(@survey, only_in.other(), lacking)

      // If that audience is too large, it's still worth getting as far as the question.
      asked_in_both =
        store.both(group, @survey.reaches.of(only_in.other())[lacking].audience else :everybody)
      some_unstuck(
        edit store,
        asked_in_both,
        obstacles.before(@survey, only_in, stops.of(only_in)) + there,
      )
    }
  }
}

// Narrows the group to people with short interviews, by avoiding each question on the way that can
// still be avoided. Questions with the same audience go together, and the largest such set is
// first.
fn Search.briefest(self, edit store: Store, stops: Both<Size>, group: Group) -> Group {
  claim store.preserves(old store)

  var question_counts = Map<Group, Int>()
  for version in Version.all {
    for reach in @survey.reaches.of(version)[..stops.of(version)] {
      if reach.audience is some(audience) { question_counts.increment(audience) }
    }
  }

  var briefest = group
  for (audience, _) in question_counts.into_list().sorted_by(((_, count)) => -count) {
    // A longer example is better than none.
    spared = store.without(briefest, audience) catch TooLarge {} { break }
    if spared != :nobody { briefest = spared }
  }

  briefest
}
