// Looks for a respondent who shows a given difference, among all possible respondents.
import ./audiences { Audience, known }
import ./diagrams { Group, Store, TooLarge }
import ./examples { Difference, Example }
import ./forms { Form, Topic }
import ./interviews { Respondent }
import ./pairing { Both, Questionnaire, Version }
import ./spaces { Space }

pub type Outcome =
  | shown(Example)
  | affects_nobody
  | hidden  // Everybody it could affect is stuck at an earlier question.
  | undecided

// Whatever the limit, an outcome that isn't `undecided` is true.
pub spec fn Outcome.is_true_of(self, versions: Questionnaire, difference: Difference) -> Bool {
  is_real = any person: Respondent {
    versions.is_respondent(person) and difference.affects(versions, person)
  }

  match self {
    :shown(example) => is_real and example.is_true_of(versions, difference)
    :affects_nobody => not is_real
    :hidden => is_real
    :undecided => true
  }
}

// What's known about one question of one version.
type Reach { audience: Audience, not_offered: Group? }

pub type Search {
  pub readonly versions: read Questionnaire,
  space: Space,
  reaches: Both<List<Reach>>,
}
  claim every person: Respondent { @space.has(person) == @versions.is_respondent(person) }

pub fn Search.new(edit store: Store, versions: Questionnaire, take space: Space) -> Search {
  proved require space.is_for(store)
  proved require every person: Respondent { space.has(person) == versions.is_respondent(person) }
  claim result.fits(store), identical(result.versions, versions)

  paper = reaches_in(edit store, space, versions.forms.paper)
  online = reaches_in(edit store, space, versions.forms.online)
  Search { versions, space, reaches: Both { paper, online } }
}

// The audiences are right, as the store now stands.
pub spec fn Search.fits(self, store: Store) -> Bool {
  @space.is_for(store)
    and are_right(store, @space, @versions.forms.paper, @reaches.paper)
    and are_right(store, @space, @versions.forms.online, @reaches.online)
}

spec fn are_right(store: Store, space: Space, form: Form, reaches: [Reach]) -> Bool {
  every position, reach in reaches {
    audiences.is_right(store, space, form, position, reach.audience)
  }
}

fn reaches_in(edit store: Store, space: Space, form: Form) -> List<Reach> {
  proved require space.is_for(store)
  claim store.preserves(old store), are_right(store, space, form, result)

  var reaches = List<Reach>()
  worked_out = audiences.work_out(edit store, space, form)
  for position, audience in worked_out {
    invariant store.preserves(old store), audiences.are_right(store, space, form, worked_out)
    invariant reaches.size == position, are_right(store, space, form, reaches)

    not_offered = store.attempt(task => space.not_offered(edit task, form.questions[position]))
    reaches.push(Reach { audience, not_offered })
  }

  reaches
}

// Leaves the store's groups as they were. Each search for an example can take that many steps.
pub fn Search.examine(self, edit store: Store, difference: Difference, steps: Size) -> Outcome {
  proved require @fits(store)
  claim store.preserves(old store), store.size() == old store.size()
  claim result.is_true_of(@versions, difference)

  outcome = @try_to_find(edit store, difference, :both_versions, steps)
  if outcome is :shown(_) | :affects_nobody or difference is :skipped(..) | :reordered(..) {
    return outcome
  }

  @try_to_find(edit store, difference, :own_version, steps)
}

// What's missing from one version is best shown by somebody who gets to its place in both. If
// there's nobody, or that's too large, it's enough that they get there in the version that has it.
type Through = both_versions | own_version

fn Search.try_to_find(
  self,
  edit store: Store,
  difference: Difference,
  through: Through,
  steps: Size,
) -> Outcome {
  proved require @fits(store)
  claim store.preserves(old store), store.size() == old store.size()
  claim result.is_true_of(@versions, difference)

  size = store.size()
  outcome =
    store.attempt_within(steps, task => @find(edit task, difference, through)) else :undecided
  store.shrink_to(size)
  outcome
}

fn Search.find(self, edit store: Store, difference: Difference, through: Through) -> Outcome {
  proved require @fits(store)
  claim store.preserves(old store)
  claim if succeeds { result.is_true_of(@versions, difference) }

  affected = @affected(edit store, difference)
  if affected == :nobody { return :affects_nobody }
  proof spaces.is_canonical(@space, store, affected, :nobody)

  group = @getting_there(edit store, difference, through, affected)
  if group == :nobody { return :hidden }

  briefest = @briefest(edit store, difference, group)
  example = Example.of(@versions, difference, @space.member(store, briefest))
  :shown(example else panic("the diagrams agree with the interviews"))
}

fn Search.reach(self, version: Version, topic: Topic) -> Reach {
  @reaches.of(version)[@versions.position(version, topic)]
}

fn Search.audience(self, version: Version, topic: Topic) -> Group {
  known(@reach(version, topic).audience)
}

// One audience can show that the difference affects nobody, even if the others are too large.
fn Search.rules_out(self, difference: Difference) -> Bool {
  match difference {
    :skipped(asked_in, topic) => {
      @asks_nobody(asked_in, topic) or @reach(asked_in.other(), topic).audience == Group.everybody
    }
    :missing_question(only_in, topic) | :missing_answer(only_in, topic, _) => {
      @asks_nobody(only_in, topic)
    }
    :reordered(first, second) => {
      Version.all.any(version => @asks_nobody(version, first) or @asks_nobody(version, second))
    }
  }
}

fn Search.asks_nobody(self, version: Version, topic: Topic) -> Bool {
  @reach(version, topic).audience == Group.nobody
}

// Returns the people whom the rules would bring to the difference, if nobody got stuck.
fn Search.affected(self, edit store: Store, difference: Difference) -> Group {
  proved require @fits(store)
  claim store.preserves(old store)
  claim if succeeds {
    store.owns(result) and every person: Respondent {
      if @space.has(person) {
        @space.is_in(store, result, person) == difference.affects(@versions, person)
      }
    }
  }

  if @rules_out(difference) { return :nobody }

  match difference {
    :skipped(asked_in, topic) => {
      store.without(@audience(asked_in, topic), @audience(asked_in.other(), topic))
    }
    :missing_question(only_in, topic) => @audience(only_in, topic)
    :missing_answer(only_in, topic, test) => {
      passing = @space.passing(edit store, topic, test)
      store.both(@audience(only_in, topic), passing)
    }
    :reordered(first, second) => store.all_of([
      @audience(:paper, first),
      @audience(:paper, second),
      @audience(:online, first),
      @audience(:online, second),
    ])
  }
}

// Returns some of the affected people who aren't stuck before the difference, or nobody if all are.
fn Search.getting_there(
  self,
  edit store: Store,
  difference: Difference,
  through: Through,
  affected: Group,
) -> Group {
  claim store.preserves(old store)

  match difference {
    :skipped(..) | :reordered(..) => {
      on_the_way = Version.all.flat_map(version => copy @before_stop(difference, version))
      some_unstuck(edit store, affected, on_the_way)
    }
    :missing_question(only_in, topic) | :missing_answer(only_in, topic, _) => {
      here = @before_stop(difference, only_in)
      if through == :own_version { return some_unstuck(edit store, affected, here) }

      other = only_in.other()
      there = @reaches.of(other)[..@versions.place_for(other, topic)]
      asked_in_both = if @versions.has(other, topic) {
        // If that audience is too large, it's still worth getting as far as the question.
        store.both(affected, @reach(other, topic).audience else :everybody)
      } else {
        affected
      }

      some_unstuck(edit store, asked_in_both, here + there)
    }
  }
}

// Narrows the group to people with short interviews, by avoiding each question on the way that can
// still be avoided. Questions with the same audience go together, and the largest such set is
// first.
fn Search.briefest(self, edit store: Store, difference: Difference, group: Group) -> Group {
  claim store.preserves(old store)

  var question_counts = Map<Group, Int>()
  for version in Version.all {
    for reach in @before_stop(difference, version) {
      if reach.audience is some(audience) { question_counts.increment(audience) }
    }
  }

  var briefest = group
  for (audience, _) in question_counts.into_list().sorted_by(((_, count)) => -count) {
    // A longer example is better than none.
    spared = store.without(briefest, audience) catch TooLarge {} { break }
    if spared != :nobody { briefest = spared }
  }

  briefest
}

fn Search.before_stop(self, difference: Difference, version: Version) -> [Reach] {
  @reaches.of(version)[..difference.stop(@versions, version)]
}

// Returns some of the group's people who aren't stuck at any of the questions, or nobody if all
// are.
//
// Somebody is stuck if their answer isn't offered and they're asked for it. Tracking both for every
// question can be exponential, so this first settles for people with an offered answer, or else for
// those who aren't asked. It only tracks the questions for which that leaves nobody.
fn some_unstuck(edit store: Store, group: Group, questions: [Reach]) -> Group {
  claim store.preserves(old store)

  var possible = group, untracked = questions.filter(reach => reach.not_offered != Group.nobody)
  while possible != :nobody {
    var narrowed = possible, obstacle: Size? = none
    for index, reach in reverse untracked {
      offered = store.without(narrowed, known(reach.not_offered))
      narrowed = if offered != :nobody {
        offered
      } else {
        store.without(narrowed, known(reach.audience))
      }

      if narrowed == :nobody {
        obstacle = index
        break
      }
    }

    reach = untracked.remove(obstacle else return narrowed)
    stuck = store.both(known(reach.audience), known(reach.not_offered))
    possible = store.without(possible, stuck)
  }

  :nobody
}
