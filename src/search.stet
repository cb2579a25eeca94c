// Looks for a respondent who shows a given difference, among all possible respondents.
import ./audiences { Audience, known }
import ./diagrams { Group, Store }
import ./examples { Difference, Example }
import ./forms { Form, Topic }
import ./pairing { Both, Questionnaire, Version }
import ./spaces { Space }

pub type Outcome =
  | shown(Example)
  | affects_nobody
  | hidden  // Everybody it could affect is stuck at an earlier question.
  | undecided

// What's known about one question of one version.
type Reach { audience: Audience, not_offered: Group? }

pub type Search { versions: read Questionnaire, space: Space, reaches: Both<List<Reach>> }

pub fn Search.new(edit store: Store, versions: Questionnaire) -> Search {
  space = Space(versions.offers())
  paper = reaches_in(edit store, space, versions.forms.paper)
  online = reaches_in(edit store, space, versions.forms.online)
  Search { versions, space, reaches: Both { paper, online } }
}

fn reaches_in(edit store: Store, space: Space, form: Form) -> List<Reach> {
  var reaches = List<Reach>()
  for position, audience in audiences.work_out(edit store, space, form) {
    not_offered = store.attempt(task => space.not_offered(edit task, form.questions[position]))
    reaches.push(Reach { audience, not_offered })
  }

  reaches
}

// Leaves the store as it was.
pub fn Search.examine(self, edit store: Store, difference: Difference) -> Outcome {
  size = store.size()
  outcome = store.attempt(task => @find(edit task, difference)) else :undecided
  store.shrink_to(size)
  outcome
}

fn Search.find(self, edit store: Store, difference: Difference) -> Outcome {
  affected = @affected(edit store, difference)
  if affected == :nobody { return :affects_nobody }

  group = some_unstuck(edit store, affected, @on_the_way(difference))
  if group == :nobody { return :hidden }

  example = Example.of(@versions, difference, @space.member(store, group))
  :shown(example else panic("the diagrams agree with the interviews"))
}

fn Search.audience(self, version: Version, topic: Topic) -> Group {
  known(@reaches.of(version)[@versions.position(version, topic)].audience)
}

// Returns the people whom the rules would bring to the difference, if nobody got stuck.
fn Search.affected(self, edit store: Store, difference: Difference) -> Group {
  match difference {
    :skipped(asked_in, topic) => {
      store.without(@audience(asked_in, topic), @audience(asked_in.other(), topic))
    }
  }
}

// Returns the questions that an example mustn't get stuck at.
fn Search.on_the_way(self, difference: Difference) -> List<Reach> {
  Version.all.flat_map(version => copy @reaches.of(version)[..difference.stop(@versions, version)])
}

// Returns some of the group's people who aren't stuck at any of the questions, or nobody if all
// are.
//
// Somebody is stuck if their answer isn't offered and they're asked for it. Tracking both for every
// question can be exponential, so this first wants an offered answer whether it's asked for or not,
// and only tracks the questions for which that leaves nobody.
fn some_unstuck(edit store: Store, group: Group, questions: [Reach]) -> Group {
  var possible = group, untracked = questions.filter(reach => reach.not_offered != Group.nobody)
  while possible != :nobody {
    var narrowed = possible, obstacle: Size? = none
    for index, reach in reverse untracked {
      narrowed = store.without(narrowed, known(reach.not_offered))
      if narrowed == :nobody {
        obstacle = index
        break
      }
    }

    reach = untracked.remove(obstacle else return narrowed)
    stuck = store.both(known(reach.audience), known(reach.not_offered))
    possible = store.without(possible, stuck)
  }

  :nobody
}
