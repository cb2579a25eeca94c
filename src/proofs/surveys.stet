// What the groups that a Survey keeps stand for. One that's unknown says nothing.
part of surveys

// The people who meet a copy of the question before the position `end`.
spec fn have_met(
  store: Store,
  space: Space,
  form: Form,
  topic: Topic,
  end: Int,
  people: Group?,
) -> Bool {
  group = people else return true
  store.owns(group) and every person: Respondent {
    if space.has(person) {
      space.is_in(store, group, person)
        == (copy_met(form, person, topic, form.questions.size) is some(met) and met < end)
    }
  }
}

// The people who meet the copy at this position.
spec fn meet(
  store: Store,
  space: Space,
  form: Form,
  topic: Topic,
  position: Int,
  people: Group?,
) -> Bool {
  group = people else return true
  store.owns(group) and every person: Respondent {
    if space.has(person) {
      space.is_in(store, group, person)
        == (copy_met(form, person, topic, form.questions.size) == position)
    }
  }
}

// The question offers none of these people's answers.
spec fn are_not_offered(store: Store, space: Space, question: Question, people: Group?) -> Bool {
  group = people else return true
  store.owns(group) and every person: Respondent {
    if space.has(person) and space.is_in(store, group, person) {
      not accepts(question.offer, person.get(question.topic))
    }
  }
}

spec fn Reach.is_right(self, store: Store, space: Space, form: Form, position: Int) -> Bool {
  form.questions.get(position) is some(question)
    and meet(store, space, form, question.topic, position, @meeting)
    and have_met(store, space, form, question.topic, position + 1, @so_far)
    and are_not_offered(store, space, question, @not_offered)
}

spec fn are_right(store: Store, space: Space, form: Form, reaches: [Reach]) -> Bool {
  every position, reach in reaches { reach.is_right(store, space, form, position) }
}

spec fn FormSurvey.fits(self, store: Store, space: Space, form: Form) -> Bool {
  @progress.fits(store, space, form)
    and @progress.audiences.size == @reaches.size
    and are_right(store, space, form, @reaches)
    and (every topic, latest in @latest_copies {
      latest < @reaches.size and form.questions.get(latest)?.topic == topic
    })
    and every done in 0..@reaches.size {
      form.questions.get(done) is some(question)
        and @latest_copies.get(question.topic) is some(latest)
        and done <= latest
    }
}

spec fn are_impossible(
  store: Store,
  space: Space,
  versions: Questionnaire,
  people: Group?,
) -> Bool {
  group = people else return true
  store.owns(group) and every person: Respondent {
    if space.has(person) and space.is_in(store, group, person) { not is_possible(versions, person) }
  }
}
