// Why a form whose conditions have been restated asks everybody what it did before.
part of retyping

// The two forms have the same topics, and have asked the same of the questions that can be tested.
spec fn agree_so_far(
  form: Form,
  own: Respondent,
  other: Form,
  person: Respondent,
  testable: Int,
) -> Bool {
  other.questions.size == form.questions.size
    and (every i, question in form.questions { other.questions[i].topic == question.topic })
    and every earlier in 0..testable {
      is_asked(other, person, earlier) == is_asked(form, own, earlier)
    }
}

spec fn restates(
  new: Condition,
  condition: Condition,
  form: Form,
  parts: Map<Topic, Parts>,
) -> Bool {
  every other: Form, person: Respondent, own: Respondent, testable: Int {
    if is_own_wording_of(own, person, parts) and agree_so_far(form, own, other, person, testable) {
      is_met(other, person, testable, new) == is_met(form, own, testable, condition)
    }
  }
}

spec fn has_rules_of(
  new: Question,
  question: Question,
  form: Form,
  parts: Map<Topic, Parts>,
) -> Bool {
  new.topic == question.topic
    and restates(new.shown_if, question.shown_if, form, parts)
    and new.skips.size == question.skips.size
    and every i, skip in question.skips {
      new.skips[i].to == skip.to and restates(new.skips[i].condition, skip.condition, form, parts)
    }
}

spec fn has_all_rules_of(other: Form, form: Form, parts: Map<Topic, Parts>) -> Bool {
  other.questions.size == form.questions.size and every i, question in form.questions {
    has_rules_of(other.questions[i], question, form, parts)
  }
}

// By induction on the questions, since each rule only tests those that have come up.
proof fn asks_the_same(
  form: Form,
  own: Respondent,
  other: Form,
  person: Respondent,
  parts: Map<Topic, Parts>,
  end: Int,
) {
  require has_all_rules_of(other, form, parts), is_own_wording_of(own, person, parts)
  require 0 <= end <= form.questions.size
  claim agree_so_far(form, own, other, person, end)
  claim sent_to(other, person, end) == sent_to(form, own, end)

  decreases end

  if end > 0 { asks_the_same(form, own, other, person, parts, end - 1) }
}
