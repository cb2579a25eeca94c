// Chooses a respondent who shows a given difference, among all possible respondents.
//
// It narrows them to those who are affected, then to those who get there, and then to those with
// short interviews. One of those is made into an Example, which checks that they show the
// difference.
import ./affected
import ./approaches { Approach }
import ./arrivals { Arrival, Goal }
import ./diagrams { Group, Store, TooLarge }
import ./doubts { Doubt }
import ./examples { Difference, Example }
import ./interviews { Respondent }
import ./obstacles
import ./outcomes { Outcome }
import ./questionnaires { Questionnaire }
import ./spaces
import ./surveys { Survey }
import ./versions { Version }

pub type Search { pub readonly survey: Survey, doubt: Doubt? }

pub fn Search.new(take survey: Survey) -> Search {
  Search { doubt: Doubt.of(survey.versions), survey }
}

// Tries one approach after another. Each can take that many steps, and leaves the store as it was.
pub fn Search.examine(self, edit store: Store, difference: Difference, steps: Size) -> Outcome {
  proved require @survey.fits(store)
  claim store.preserves(old store), store.size() == old store.size()
  claim result.is_true_of(@survey.versions, difference)

  var approach: Approach = :both_routes
  loop {
    outcome = @try_to_find(edit store, difference, approach, steps)
    approach = approach.next(@survey.versions, difference, outcome) else return outcome
  }
}

// Returns whether the rules bring anybody to the difference, or none if that's too large.
pub fn Search.affects_anybody(
  self,
  edit store: Store,
  difference: Difference,
  steps: Size,
) -> Bool? {
  proved require @survey.fits(store)
  claim store.preserves(old store)

  size = store.size()
  found =
    store.attempt_within(steps, task => affected.people(edit task, @survey, difference) != :nobody)
  store.shrink_to(size)
  found
}

fn Search.try_to_find(
  self,
  edit store: Store,
  difference: Difference,
  approach: Approach,
  steps: Size,
) -> Outcome {
  proved require @survey.fits(store)
  claim store.preserves(old store), store.size() == old store.size()
  claim result.is_true_of(@survey.versions, difference)

  size = store.size()
  outcome = store.attempt_within(steps, task => @find(edit task, difference, approach))
  store.shrink_to(size)
  outcome else :undecided
}

fn Search.find(self, edit store: Store, difference: Difference, approach: Approach) -> Outcome {
  proved require @survey.fits(store)
  claim store.preserves(old store)
  claim if succeeds { result.is_true_of(@survey.versions, difference) }

  people = affected.people(edit store, @survey, difference)
  if people == :nobody { return :affects_nobody }
  proof spaces.is_canonical(@survey.space, store, people, :nobody)

  goal = Goal { survey: @survey, difference, approach }
  arrival = goal.first_arrival(edit store, people) else {
    is_nobody = obstacles.are_all_rejected(edit store, @survey, people)
    return if is_nobody { :affects_nobody } else { :hidden }
  }

  briefest = @briefest(edit store, arrival)
  respondent = @survey.space.member(store, briefest)
  example = example_from(@survey.versions, difference, respondent) else {
    if approach.can_miss { return :undecided }
    panic("the diagrams agree with the interviews")
  }

  if @doubt is some(doubt) and doubt.undermines(difference, example) { return :undecided }
  :shown(example)
}

// Narrows the people to those with short interviews, by avoiding each question on the way that can
// still be avoided. Questions with the same audience go together, and the largest such set is
// first.
fn Search.briefest(self, edit store: Store, arrival: Arrival) -> Group {
  claim store.preserves(old store)

  var question_counts = Map<Group, Int>()
  for version in Version.all {
    for reach in @survey.reaches.of(version)[..arrival.stops.of(version)] {
      if reach.audience is some(audience) { question_counts.increment(audience) }
    }
  }

  var briefest = arrival.people
  for (audience, _) in question_counts.into_list().sorted_by(((_, count)) => -count) {
    // A longer example is better than none.
    spared = store.without(briefest, audience) catch TooLarge {} { break }
    if spared != :nobody { briefest = spared }
  }

  briefest
}

// Most respondents are examples as they are, so their answers are only changed if they aren't.
fn example_from(
  versions: Questionnaire,
  difference: Difference,
  respondent: Respondent,
) -> Example? {
  claim if result is some(example) {
    example.is_true_of(versions, difference) and example.can_be_given(versions)
  }

  if Example.of(versions, difference, respondent) is some(example) { return example }
  Example.of(versions, difference, try with_offered_answers(versions, difference, respondent))
}

// Somebody who was chosen for their route through one version may be stopped in the other, at an
// answer that neither offers them. This changes those answers.
fn with_offered_answers(
  versions: Questionnaire,
  difference: Difference,
  respondent: Respondent,
) -> Respondent? {
  version = difference.lead().0
  routes = try examples.interview(versions, difference, respondent)
  offered = respondent.filter((topic, answer) => {
    examples.is_offered_on(versions, version, routes.of(version), topic, answer)
  })

  interviews.get_through(
    versions.forms.of(version.other()),
    respondent,
    Set.of(offered.keys()),
  ) catch interviews.AnswerNeeded { .. } {
    return none
  }
}
