// Puts a space's variables in order *by item*, for work that's too large in the order asked.
//
// Say that each item of a list has a follow-up. If all the items come first, a diagram for "said
// yes to any follow-up" has to remember every set of items. If each follow-up comes straight after
// its item, it needs a few nodes for each. Any order gives right answers, so nothing is
// proved about which one this finds.
import ./forms { Condition, Form, Topic }
import ./interviews { Respondent }
import ./spaces { Space }

// With fewer items, a second try would take as long as the first, and gain little.
const min_items = 3

// The variable that a question follows up, and how many earlier questions may have done so too.
type Lead { variable: Size, uses: Int }

// Returns the space to try again in, or none if the forms have no list.
pub fn by_item(space: Space, forms: [read Form]) -> Space? {
  claim if result is some(other) {
    every person: Respondent { other.has(person) == space.has(person) }
  }

  space.rearranged(try order_by_item(space, forms))
}

// Returns the positions of the variables, with each question's straight after the one that it
// follows up. Later questions never change the order of earlier ones.
fn order_by_item(space: Space, forms: [read Form]) -> List<Size>? {
  var leads = Map<Topic, Lead>()
  for form in forms {
    for topic, lead in leads_in(form, space) {
      if leads.get(topic) is some(other) and other.uses <= lead.uses { continue }
      if lead.variable < space.variable_for(topic, :anything) { leads[topic] = lead }
    }
  }

  var followers = List.filled(space.variables.size, List<Size>()), waiting = List<Size>()
  for at, variable in reverse space.variables {
    edit list = if leads.get(variable.topic) is some(lead) {
      followers[lead.variable]
    } else {
      waiting
    }

    list.push(at)
  }

  var found = List<Size>(), items = 0
  while waiting.pop() is some(at) {
    found.push(at)
    if followers[at].first() is some(last) and waiting.last() is some(next) and next < last {
      items += 1
    }

    waiting.extend(followers[at])
  }

  if items >= min_items { found } else { none }
}

// A question follows up something that its `show if` tests, or else that the latest skip does.
// That's what has been tested least, since a test such as "is an adult" is shared by all the
// follow-ups.
fn leads_in(form: Form, space: Space) -> Map<Topic, Lead> {
  var leads = Map<Topic, Lead>(), seen = Set<Topic>(), by_position = List<Size?>()
  var uses = Map<Size, Int>(), skipped_by = List<Size>()
  for question in form.questions {
    shown_by = tested_in(question.shown_if, form, space, by_position)
    tested = if shown_by.is_empty() { skipped_by } else { shown_by }
    lead = tested
      .map(variable => Lead { variable, uses: uses.get(variable) else 0 })
      .min_by(each => (each.uses, -each.variable))
    for variable in Set.of(tested) { uses.increment(variable) }
    if seen.add(question.topic) and lead is some(found) { leads[question.topic] = found }
    by_position.push(lead?.variable)

    // What comes before the next skip stays together.
    if shown_by.is_empty() and lead is some(found) { skipped_by = [found.variable] }
    if question.skips.min_by(skip => skip.to) is some(nearest) {
      skipped_by = tested_in(nearest.condition, form, space, by_position)
    }
  }

  leads
}

// Whether a question was asked comes down to the variable that it follows up, which is in `leads`.
fn tested_in(condition: Condition, form: Form, space: Space, leads: [Size?]) -> List<Size> {
  match condition {
    :answer(position, :anything) => if leads[position] is some(lead) { [lead] } else { [] }
    :answer(position, test) => [space.variable_for(form.questions[position].topic, test)]
    :opposite(inner) => tested_in(inner, form, space, leads)
    :all_of(parts) | :any_of(parts) => parts.flat_map(part => tested_in(part, form, space, leads))
  }
}
