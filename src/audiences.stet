// Works out who is asked each question of a form, for all respondents at once.
//
// This follows the rules alone. It doesn't stop somebody whose answer isn't offered.
import ./diagrams { Group, Store, TooLarge }
import ./forms { Condition, Form }
import ./spaces { Space }

// The people who are asked a question, or none if that was too large to work out.
pub type Audience = Group?

pub fn work_out(edit store: Store, space: Space, form: Form) -> List<Audience> {
  proved require space.is_for(store)

  var audiences = List<Audience>()

  // Everybody is either arriving at the current question, or skipping to a later position.
  var arriving: Group? = :everybody, skipping = Map<Size, Group?>()
  for position, question in form.questions {
    if skipping.swap_remove(position) is some(landing) {
      arriving = store.attempt(task => after_landing(edit task, arriving, landing, skipping))
    }

    audiences.push(store.attempt(task => {
      shown = Rules { space, form, audiences }.admitted(edit task, question.shown_if)
      task.both(known(arriving), shown)
    }))

    for skip in question.skips {
      // Those who took an earlier skip are no longer arriving, so they can't take this one too.
      leaving = store.attempt(task => {
        admitted = Rules { space, form, audiences }.admitted(edit task, skip.condition)
        task.all_of([known(arriving), known(audiences[position]), admitted])
      })

      arriving = store.attempt(task => task.without(known(arriving), known(leaving)))
      edit others = skipping.get_or_insert(skip.to, Group.nobody)
      others = store.attempt(task => task.either(known(others), known(leaving)))
    }
  }

  audiences
}

// Work that needs a group that was too large is too large itself.
pub fn known(group: Group?) -> Group { group else fail TooLarge {} }

// Returns who is arriving once those who skipped to here have joined them.
fn after_landing(
  edit store: Store,
  arriving: Group?,
  landing: Group?,
  skipping: Map<Size, Group?>,
) -> Group {
  if arriving is some(before) and landing is some(joining) { return store.either(before, joining) }

  // A skip that's too large only leaves the questions that it passes over undecided.
  elsewhere = store.any_of(skipping.map((_, group) => known(group)))
  store.without(:everybody, elsewhere)
}

// `audiences` covers the questions that a condition can test.
type Rules { space: read Space, form: read Form, audiences: [Audience] }

fn Rules.admitted(self, edit store: Store, condition: Condition) -> Group {
  proved require @space.is_for(store)

  match condition {
    :answer(position, test) => {
      passing = @space.passing(edit store, @form.questions[position].topic, test)
      store.both(known(@audiences[position]), passing)
    }
    :opposite(inner) => {
      excluded = @admitted(edit store, inner)
      store.without(:everybody, excluded)
    }
    :all_of(parts) => {
      groups = parts.map(part => @admitted(edit store, part))
      store.all_of(groups)
    }
    :any_of(parts) => {
      groups = parts.map(part => @admitted(edit store, part))
      store.any_of(groups)
    }
  }
}
