// Where each person is while a form is worked out.
part of audiences

// A question, and how many of its skips have been dealt with.
spec data Stage { position: Int, skips_tried: Int }

spec fn just_after(form: Form, position: Int) -> Stage {
  Stage { position, skips_tried: form.questions.get(position)?.skips.size else 0 }
}

// Where the person is skipping to, if they are.
spec fn bound_for(form: Form, person: Respondent, stage: Stage) -> Int? {
  decreases max(stage.skips_tried, 0)

  Stage { position, skips_tried } = stage
  question = try form.questions.get(position)
  if skips_tried <= 0 {
    to = sent_to(form, person, position)
    return if to > position { to } else { none }
  }

  earlier = bound_for(form, person, Stage { position, skips_tried: skips_tried - 1 })
  skip = question.skips.get(skips_tried - 1) else return earlier
  applies = is_asked(form, person, position) and is_met(form, person, position + 1, skip.condition)
  if earlier is none and applies { skip.to } else { earlier }
}

// The person takes the next skip to be tried.
spec fn takes_skip(form: Form, person: Respondent, stage: Stage) -> Bool {
  bound_for(form, person, stage) is none
    and bound_for(form, person, Stage { ..stage, skips_tried: stage.skips_tried + 1 }) is not none
}

// Each group that's known has the people that it's meant to, and nobody who is skipping is lost.
spec fn Flow.is_tracked(self, store: Store, space: Space, form: Form, stage: Stage) -> Bool {
  is_bound_for(store, space, form, stage, none, @arriving)
    and (every to, group in @skipping { is_bound_for(store, space, form, stage, to, group) })
    and every person: Respondent {
      if space.has(person) and bound_for(form, person, stage) is some(to) { @skipping.has(to) }
    }
}

spec fn is_bound_for(
  store: Store,
  space: Space,
  form: Form,
  stage: Stage,
  to: Int?,
  people: Group?,
) -> Bool {
  group = people else return true
  store.owns(group) and every person: Respondent {
    if space.has(person) {
      space.is_in(store, group, person) == (bound_for(form, person, stage) == to)
    }
  }
}

// Trying a question's skips one by one finds the first that applies.
proof fn finds_first_skip(form: Form, person: Respondent, stage: Stage) {
  require 0 <= stage.position < form.questions.size
  require 0 <= stage.skips_tried <= form.questions[stage.position].skips.size

  spec position = stage.position
  claim if is_asked(form, person, position) {
    skip_taken(form, person, position, 0)
      == if bound_for(form, person, stage) is some(to) {
        some(to)
      } else {
        skip_taken(form, person, position, stage.skips_tried)
      }
  } else {
    bound_for(form, person, stage) == bound_for(form, person, Stage { position, skips_tried: 0 })
  }

  claim if bound_for(form, person, stage) is some(to) { to > position }

  decreases stage.skips_tried

  if stage.skips_tried > 0 {
    finds_first_skip(form, person, Stage { position, skips_tried: stage.skips_tried - 1 })
  }
}

// Those who were skipping go on doing so, unless this is where they land.
proof fn passes_on(form: Form, position: Int) {
  require 0 <= position < form.questions.size
  claim every person: Respondent {
    earlier = bound_for(form, person, just_after(form, position - 1))
    bound_for(form, person, Stage { position, skips_tried: 0 })
      == if earlier == position { none } else { earlier }
  } by {
    if position > 0 {
      finds_first_skip(form, person, just_after(form, position - 1))
    }
  }
}
