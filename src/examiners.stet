// Examines differences with the variables in the order asked. What's too large for that is tried
// again with each follow-up next to its item, in a store of its own.
import ./audiences { Audience }
import ./diagrams { Store }
import ./examples { Difference }
import ./follow_ups
import ./forms { Topic }
import ./outcomes { Outcome }
import ./pairing { Both, Questionnaire }
import ./search { Search }
import ./spaces { Space }
import ./surveys { Survey }

// The steps that a series of examinations can take in one order of the variables. They share
// `spare` for work that comes to nothing. Once that's spent, each gets only `share`.
data Allowance { spare: Size, share: Size }

pub type Budget { first: Allowance, second: Allowance }

pub fn Budget.new(spare: Size, share: Size = 0) -> Budget {
  Budget { first: Allowance { spare, share }, second: Allowance { spare, share } }
}

// For the examinations of that many questions, which get a share each of one more limit.
pub fn Budget.shared_by(count: Size, limit: Size) -> Budget {
  Budget(limit, min(limit, max(limit / count, diagrams.simple_task_steps)))
}

type Trial { store: Store, search: Search }
  claim @search.survey.fits(@store)

fn Trial.new(versions: Questionnaire, limit: Size, take order: List<Size>?) -> Trial {
  claim identical(result.search.survey.versions, versions)

  as_asked = Space(versions.offers())
  space = if order is some(other) { as_asked.rearranged(other) } else { as_asked }
  var store = space.store(limit)
  search = Search(Survey(edit store, versions, space))
  Trial { store, search }
}

fn Trial.examine(edit self, difference: Difference, edit allowance: Allowance) -> Outcome {
  claim identical(@search, old @search), result.is_true_of(@search.survey.versions, difference)

  outcome = @search.examine(edit @store, difference, max(allowance.spare, allowance.share))
  if outcome is :undecided { allowance.spare = min(allowance.spare, @store.steps_left) }
  outcome
}

// All of this work is taken from `spare`, since even an answer doesn't end the series.
fn Trial.affects_anybody(edit self, difference: Difference, edit allowance: Allowance) -> Bool? {
  claim identical(@search, old @search)

  found = @search.affects_anybody(edit @store, difference, max(allowance.spare, allowance.share))
  allowance.spare = min(allowance.spare, @store.steps_left)
  found
}

pub type Examiner {
  pub readonly versions: read Questionnaire,
  pub readonly limit: Size,
  first: Trial,
  second: Trial? = none,
  has_looked_for_lists: Bool = false,
}
  claim identical(@first.search.survey.versions, @versions)
  claim if @second is some(trial) { identical(trial.search.survey.versions, @versions) }

pub fn Examiner.new(versions: Questionnaire, limit: Size) -> Examiner {
  claim identical(result.versions, versions)

  Examiner { versions, limit, first: Trial(versions, limit, none) }
}

pub fn Examiner.examine(edit self, difference: Difference, edit budget: Budget) -> Outcome {
  claim identical(@versions, old @versions), result.is_true_of(@versions, difference)

  outcome = @first.examine(difference, edit budget.first)
  if outcome is not :undecided { return outcome }

  @prepare_second()
  edit trial = @second else return :undecided
  trial.examine(difference, edit budget.second)
}

// Returns whether the rules were found to bring somebody to the difference, even if they're stuck.
pub fn Examiner.is_known_to_affect(edit self, difference: Difference, edit budget: Budget) -> Bool {
  claim identical(@versions, old @versions)

  if @first.affects_anybody(difference, edit budget.first) is some(found) { return found }

  @prepare_second()
  edit trial = @second else return false
  trial.affects_anybody(difference, edit budget.second) == true
}

// Questions that are alike are asked of the same people, as far as that's known.
pub data Likeness { first: Both<Audience>, second: Both<Audience>? }

pub fn Examiner.likeness(self, topic: Topic) -> Likeness {
  Likeness {
    first: @first.search.survey.audiences(topic),
    second: @second.map(trial => trial.search.survey.audiences(topic)),
  }
}

// Most comparisons never need it.
fn Examiner.prepare_second(edit self) {
  claim identical(@versions, old @versions)

  if @has_looked_for_lists { return }
  @has_looked_for_lists = true
  forms = @versions.forms
  order = follow_ups.order(Space(@versions.offers()), [forms.paper, forms.online]) else return
  @second = Trial(@versions, @limit, order)
}
