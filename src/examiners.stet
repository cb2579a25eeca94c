// Examines differences with the variables in the order asked. What's too large for that is tried
// again with each follow-up next to its item, in a store of its own.
import ./audiences { Audience }
import ./diagrams { Store }
import ./examples { Difference }
import ./follow_ups
import ./forms { Topic }
import ./interviews { Respondent }
import ./joint_offers
import ./meaning_of_same { is_respondent }
import ./outcomes { Outcome }
import ./questionnaires { Questionnaire }
import ./search { Search }
import ./spaces { Space }
import ./surveys { Survey }
import ./versions { Both }

// The steps that a series of examinations can take in one order of the variables. They share
// `spare` for work that comes to nothing. Once that's spent, each gets only `share`.
data Quota { spare: Size, share: Size }

pub type Budget { as_asked: Quota, by_item: Quota }

pub fn Budget.new(spare: Size, share: Size = 0) -> Budget {
  Budget { as_asked: Quota { spare, share }, by_item: Quota { spare, share } }
}

// For the examinations of that many questions, which get a share each of one more limit.
pub fn Budget.shared_by(count: Size, limit: Size) -> Budget {
  Budget(limit, min(limit, max(limit / count, diagrams.simple_task_steps)))
}

// The work in one order of the variables.
type Trial { store: Store, search: Search }
  claim @search.survey.fits(@store)

fn Trial.new(versions: Questionnaire, take space: Space, limit: Size) -> Trial {
  proved require every person: Respondent { space.has(person) == is_respondent(versions, person) }
  claim identical(result.search.survey.versions, versions)

  var store = space.store(limit)
  search = Search(Survey(edit store, versions, space))
  Trial { store, search }
}

fn Trial.examine(edit self, difference: Difference, edit quota: Quota) -> Outcome {
  claim identical(@search, old @search), result.is_true_of(@search.survey.versions, difference)

  outcome = @search.examine(edit @store, difference, max(quota.spare, quota.share))
  if outcome is :undecided { quota.spare = min(quota.spare, @store.steps_left) }
  outcome
}

// All of this work is taken from `spare`, since even an answer doesn't end the series.
fn Trial.affects_anybody(edit self, difference: Difference, edit quota: Quota) -> Bool? {
  claim identical(@search, old @search)

  found = @search.affects_anybody(edit @store, difference, max(quota.spare, quota.share))
  quota.spare = min(quota.spare, @store.steps_left)
  found
}

pub type Examiner {
  pub readonly versions: read Questionnaire,
  pub readonly limit: Size,
  as_asked: Trial,
  by_item: Trial? = none,
  has_looked_for_lists: Bool = false,
}
  claim identical(@as_asked.search.survey.versions, @versions)
  claim if @by_item is some(trial) { identical(trial.search.survey.versions, @versions) }

pub fn Examiner.new(versions: Questionnaire, limit: Size) -> Examiner {
  claim identical(result.versions, versions)

  Examiner {
    versions,
    limit,
    as_asked: Trial(versions, Space(joint_offers.by_topic(versions)), limit),
  }
}

pub fn Examiner.examine(edit self, difference: Difference, edit budget: Budget) -> Outcome {
  claim identical(@versions, old @versions), result.is_true_of(@versions, difference)

  outcome = @as_asked.examine(difference, edit budget.as_asked)
  if outcome is not :undecided { return outcome }

  @prepare_by_item()
  edit trial = @by_item else return :undecided
  trial.examine(difference, edit budget.by_item)
}

// Returns whether the rules were found to bring somebody to the difference, even if they're stuck.
pub fn Examiner.is_known_to_affect(edit self, difference: Difference, edit budget: Budget) -> Bool {
  claim identical(@versions, old @versions)

  if @as_asked.affects_anybody(difference, edit budget.as_asked) is some(found) { return found }

  @prepare_by_item()
  edit trial = @by_item else return false
  trial.affects_anybody(difference, edit budget.by_item) == true
}

// Questions that are alike are asked of the same people, as far as that's known.
pub data Likeness { as_asked: Both<Audience>, by_item: Both<Audience>? }

pub fn Examiner.likeness(self, topic: Topic) -> Likeness {
  Likeness {
    as_asked: @as_asked.search.survey.audiences(topic),
    by_item: @by_item.map(trial => trial.search.survey.audiences(topic)),
  }
}

// Most comparisons never need it.
fn Examiner.prepare_by_item(edit self) {
  claim identical(@versions, old @versions)

  if @has_looked_for_lists { return }
  @has_looked_for_lists = true
  forms = @versions.forms
  space = follow_ups.by_item(@as_asked.search.survey.space, [forms.paper, forms.online]) else return
  @by_item = Trial(@versions, space, @limit)
}
