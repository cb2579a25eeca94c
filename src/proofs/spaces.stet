// How respondents and points stand for each other.
part of spaces

spec fn Space.is_point(self, values: [Int]) -> Bool {
  values.size == @variables.size
    and every i, variable in @variables { variable.domain.low <= values[i] <= variable.domain.high }
}

// The slot's variables stand for this answer.
spec fn is_answer_at(slot: Slot, values: [Int], answer: Answer?) -> Bool {
  slot.first + width(slot.offer) <= values.size and match slot.offer {
    :free_text => true
    :number(_) => answer is some(:number(number)) and number == values[slot.first]
    :one_choice(choices) =>
      answer is some(:one_choice(key)) and choices.position(key) == values[slot.first]
    :many_choices(choices) => {
      answer is some(:many_choices(keys))
        and (every key in keys { choices.has(key) })
        and every i in 0..choices.size {
          keys.has(choices.key_at(i)) == (values[slot.first + i] == 1)
        }
    }
  }
}

pub spec fn Space.point_of(self, person: Respondent) -> [Int] {
  opaque

  claim result.size == @variables.size
  claim every i in 0..result.size {
    result[i] == @value_of(person, @variable_at(i))
      and Int.min_value() <= result[i] <= Int.max_value()
  }

  @order.map(variable => @value_of(person, @variables[variable]))
}

spec fn Space.value_of(self, person: Respondent, variable: Variable) -> Int {
  offer = @offer(variable.topic) else return 0
  match (offer, person.get(variable.topic)) {
    (:number(_), some(:number(number))) => number
    (:one_choice(choices), some(:one_choice(key))) => choices.position(key) else 0
    (:many_choices(choices), some(:many_choices(keys))) => {
      if variable.choice < choices.size and keys.has(choices.key_at(variable.choice)) {
        1
      } else {
        0
      }
    }
    else => 0
  }
}

// Each slot has its own run of variables, and there are no others.
spec fn is_laid_out(slots: Map<Topic, Slot>, variables: [Variable]) -> Bool {
  (every topic, slot in slots {
    slot.first + width(slot.offer) <= variables.size
      and every i in slot.first..slot.first + width(slot.offer) {
        is_variable(variables[i], topic, slot.offer, i - slot.first)
      }
  })
    and every i, variable in variables {
      slots.get(variable.topic) is some(slot) and slot.first <= i < slot.first + width(slot.offer)
    }
}

spec fn are_inverses(a: [Size], b: [Size]) -> Bool {
  a.size == b.size
    and (every i in 0..a.size { a[i] < b.size and b[a[i]] == i })
    and every i in 0..b.size { b[i] < a.size and a[b[i]] == i }
}

spec fn width(offer: Offer) -> Int {
  match offer {
    :free_text => 0
    :number(_) | :one_choice(_) => 1
    :many_choices(choices) => choices.size
  }
}

spec fn is_variable(variable: Variable, topic: Topic, offer: Offer, choice: Int) -> Bool {
  Span { low, high } = variable.domain
  variable.topic == topic and variable.choice == choice and match offer {
    :free_text => false
    :number(span) => variable.domain == span
    :one_choice(choices) => low == 0 and high == choices.size - 1
    :many_choices(_) => low == 0 and high == 1
  }
}
