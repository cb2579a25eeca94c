// Works out who is asked each question of a form, for all respondents at once.
//
// This follows the rules alone. It doesn't stop somebody whose answer isn't offered.
part proofs/audiences

import ./diagrams { Group, Store, TooLarge }
import ./forms { Condition, Form }
import ./interviews { Respondent }
import ./meaning { is_asked, is_met, sent_to, skip_taken }
import ./spaces { Space }

// The people who are asked a question, or none if that was too large to work out.
pub type Audience = Group?

// Unless it's unknown, the audience has just the people whom the rules say are asked the question.
pub spec fn is_right(
  store: Store,
  space: Space,
  form: Form,
  position: Int,
  audience: Audience,
) -> Bool {
  group = audience else return true
  store.owns(group) and every person: Respondent {
    if space.has(person) {
      space.is_in(store, group, person) == is_asked(form, person, position)
    }
  }
}

pub spec fn are_right(store: Store, space: Space, form: Form, audiences: [Audience]) -> Bool {
  every position, audience in audiences { is_right(store, space, form, position, audience) }
}

// A form that's been worked out as far as some question.
//
// Later questions can fill the store. So a caller does all that it needs for one question before it
// goes on to the next.
pub type Progress { pub readonly audiences: List<Audience>, flow: Flow }

pub fn Progress.new() -> Progress {
  claim result.audiences.is_empty()
  claim every store: Store, space: Space, form: Form { result.fits(store, space, form) }

  Progress { audiences: [], flow: Flow { arriving: :everybody, skipping: Map() } }
}

// The audiences so far are right, and the flow knows where everybody is bound for.
pub spec fn Progress.fits(self, store: Store, space: Space, form: Form) -> Bool {
  are_right(store, space, form, @audiences)
    and @flow.is_tracked(store, space, form, just_after(form, @audiences.size - 1))
}

// Works out who is asked the next question.
pub fn Progress.advance(edit self, edit store: Store, space: Space, form: Form) {
  require @audiences.size < form.questions.size
  proved require space.is_for(store), @fits(store, space, form)
  claim store.preserves(old store), @fits(store, space, form)
  claim @audiences.size == old @audiences.size + 1

  position = @audiences.size
  Rules { space, form, audiences: @audiences }.land(edit store, edit @flow)
  @audiences.push(Rules { space, form, audiences: @audiences }.next_audience(edit store, @flow))
  for index in 0..form.questions[position].skips.size {
    Rules { space, form, audiences: @audiences }.divert(edit store, edit @flow, position, index)
  }
}

// Work that needs a group that was too large is too large itself.
pub fn known(group: Group?) -> Group { group else fail TooLarge {} }

// Everybody is either arriving at the current question, or skipping to a later position.
type Flow { arriving: Group?, skipping: Map<Size, Group?> }

// `audiences` covers the questions that a condition can test.
type Rules { space: read Space, form: read Form, audiences: [Audience] }

// Those who skipped to the next question join those who are arriving at it.
fn Rules.land(self, edit store: Store, edit flow: Flow) {
  spec position = @audiences.size
  proved require @fit(store), position < @form.questions.size
  proved require flow.is_tracked(store, @space, @form, just_after(@form, position - 1))
  claim store.preserves(old store), @fit(store)
  claim flow.is_tracked(store, @space, @form, Stage { position, skips_tried: 0 })

  proof passes_on(@form, position)
  landing = flow.skipping.swap_remove(@audiences.size) else return
  arriving = store.attempt(task => after_landing(edit task, flow.arriving, landing, flow.skipping))
  prove store.preserves(old store)
  prove is_bound_for(store, @space, @form, Stage { position, skips_tried: 0 }, none, arriving)
  flow.arriving = arriving
}

fn Rules.next_audience(self, edit store: Store, flow: Flow) -> Audience {
  spec position = @audiences.size
  spec stage = Stage { position, skips_tried: 0 }
  proved require @fit(store), position < @form.questions.size
  proved require flow.is_tracked(store, @space, @form, stage)
  claim store.preserves(old store), @fit(store), flow.is_tracked(store, @space, @form, stage)
  claim is_right(store, @space, @form, position, result)

  store.attempt(task => {
    shown = @admitted(edit task, @form.questions[@audiences.size].shown_if)
    task.both(known(flow.arriving), shown)
  })
}

// Sends off those who take one of the latest question's skips.
fn Rules.divert(self, edit store: Store, edit flow: Flow, position: Size, index: Size) {
  spec next = Stage { position, skips_tried: index + 1 }
  proved require @fit(store), @audiences.size == position + 1, position < @form.questions.size
  proved require flow.is_tracked(store, @space, @form, Stage { position, skips_tried: index })
  claim store.preserves(old store), @fit(store)
  claim flow.is_tracked(store, @space, @form, next)

  skip = @form.questions[position].skips[index]

  // Those who took an earlier skip are no longer arriving, so they can't take this one too.
  leaving = store.attempt(task => {
    admitted = @admitted(edit task, skip.condition)
    task.all_of([known(flow.arriving), known(@audiences[position]), admitted])
  })

  prove store.preserves(old store)
  prove every person: Respondent {
    if leaving is some(group) and @space.has(person) {
      store.owns(group)
        and @space.is_in(store, group, person)
          == takes_skip(@form, person, Stage { position, skips_tried: index })
    }
  }

  flow.arriving = store.attempt(task => task.without(known(flow.arriving), known(leaving)))
  prove store.preserves(old store), is_bound_for(store, @space, @form, next, none, flow.arriving)
  others: Group? = flow.skipping.get(skip.to) else some(:nobody)
  prove is_bound_for(store, @space, @form, Stage { position, skips_tried: index }, skip.to, others)
  joined = store.attempt(task => task.either(known(others), known(leaving)))
  prove store.preserves(old store), is_bound_for(store, @space, @form, next, skip.to, joined)
  prove every to, group in flow.skipping {
    to == skip.to or is_bound_for(store, @space, @form, next, to, group)
  }

  flow.skipping[skip.to] = joined
}

// Returns who is arriving once those who skipped to here have joined them.
fn after_landing(
  edit store: Store,
  arriving: Group?,
  landing: Group?,
  skipping: Map<Size, Group?>,
) -> Group {
  proved require every _, group in skipping {
    if group is some(each) { store.owns(each) }
  }

  claim store.preserves(old store)
  claim if succeeds {
    store.owns(result)
      and if arriving is some(before) and landing is some(joining) {
        every point: [Int] {
          store.has(result, point) == (store.has(before, point) or store.has(joining, point))
        }
      } else {
        (every _, group in skipping { group is not none }) and every point: [Int] {
          store.has(result, point)
            == every _, group in skipping { group is some(each) and not store.has(each, point) }
        }
      }
  }

  if arriving is some(before) and landing is some(joining) { return store.either(before, joining) }

  // A skip that's too large only leaves the questions that it passes over undecided.
  elsewhere = store.any_of(skipping.map((_, group) => known(group)))
  store.without(:everybody, elsewhere)
}

fn Rules.admitted(self, edit store: Store, condition: Condition) -> Group {
  proved require @fit(store)
  claim store.preserves(old store)
  claim if succeeds { @admits(store, condition, result) }

  match condition {
    :answer(position, test) => {
      passing = @space.passing(edit store, @form.questions[position].topic, test)
      store.both(known(@audiences[position]), passing)
    }
    :opposite(inner) => {
      excluded = @admitted(edit store, inner)
      store.without(:everybody, excluded)
    }
    :all_of(parts) => {
      groups = @each_admitted(edit store, parts)
      store.all_of(groups)
    }
    :any_of(parts) => {
      groups = @each_admitted(edit store, parts)
      store.any_of(groups)
    }
  }
}

fn Rules.each_admitted(self, edit store: Store, conditions: [Condition]) -> List<Group> {
  proved require @fit(store)
  claim store.preserves(old store)
  claim if succeeds {
    result.size == conditions.size
      and every i, group in result { @admits(store, conditions[i], group) }
  }

  var groups = List<Group>()
  for index, condition in conditions {
    invariant store.preserves(old store), groups.size == index

    groups.push(@admitted(edit store, condition))
  }

  groups
}

spec fn Rules.admits(self, store: Store, condition: Condition, group: Group) -> Bool {
  store.owns(group) and every person: Respondent {
    if @space.has(person) {
      @space.is_in(store, group, person) == is_met(@form, person, @audiences.size, condition)
    }
  }
}

spec fn Rules.fit(self, store: Store) -> Bool {
  @space.is_for(store) and are_right(store, @space, @form, @audiences)
}
