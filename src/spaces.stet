// Turns answers into the variables of a diagram.
//
// A number is one variable. So is a single choice, whose value is its position among the choices.
// A question that takes many choices has a variable for each, which is 1 if it's marked.
part proofs/spaces

import ./diagrams { Group, Store }
import ./forms { Form, Offer, Question, Span, Test, Topic }
import ./interviews { Answer, Respondent }
import ./meaning { accepts, is_ready_for, satisfies }

// The variables are in the order that they're asked. A diagram tests them in the `order` given, and
// knows each by its level in that.
pub type Space {
  slots: Map<Topic, Slot>,
  pub readonly variables: List<Variable>,
  pub readonly order: List<Size>,
  levels: List<Size>,
}
  claim is_laid_out(@slots, @variables)
  claim @order.size == @variables.size and are_inverses(@order, @levels)

// `choice` is the position of the choice that the variable marks, if the topic takes many.
pub data Variable { topic: Topic, domain: Span, choice: Size = 0 }

// Somebody whose value is in the span is in a node's group if they're in `rest`.
pub data Branch { span: Span, rest: Group }

// A topic's variables begin at `first`.
type Slot { first: Size, offer: Offer }

const marked = Span { low: 1, high: 1 }

// Takes every answer that a respondent may have for each topic. Diagrams tend to stay small if the
// topics are in the order that they're asked.
pub fn Space.new(offers: Map<Topic, Offer>) -> Space {
  claim every topic: Topic { identical(result.offer(topic), offers.get(topic)) }

  var slots = Map<Topic, Slot>(), variables = List<Variable>()
  for topic, offer in offers {
    invariant every each: Topic {
      identical(slots.get(each)?.offer, if _rest.has(each) { none } else { offers.get(each) })
    }

    spec before = variables
    slots[topic] = Slot { first: variables.size, offer }
    match offer {
      :free_text => {}
      :number(span) => variables.push(Variable { topic, domain: span })
      :one_choice(choices) => {
        variables.push(Variable { topic, domain: Span { low: 0, high: choices.size - 1 } })
      }
      :many_choices(choices) => for choice in 0..choices.size {
        invariant variables.size == before.size + choice
        invariant every i in 0..before.size { variables[i] == before[i] }
        invariant every i in before.size..variables.size {
          is_variable(variables[i], topic, offer, i - before.size)
        }

        variables.push(Variable { topic, domain: Span { low: 0, high: 1 }, choice })
      }
    }
  }

  order = List.filled_by(variables.size, at => Size(at))
  Space { slots, variables, order, levels: order }
}

// Returns the space with its variables tested in another order, which has to name each once.
pub fn Space.rearranged(self, take order: List<Size>) -> Space {
  require order.size == @variables.size
  claim every person: Respondent { result.has(person) == @has(person) }

  var levels = List.filled(@variables.size, Size(0))
  for level, variable in order { levels[variable] = level }
  for variable, level in levels {
    invariant every done in 0..variable { order.get(levels[done]) == done }

    if order.get(level) != variable { panic("the order names each variable") }
  }

  for level, variable in order {
    if levels.get(variable) != level { panic("the order names no variable twice") }
  }

  Space { slots: @slots, variables: @variables, order, levels }
}

// Undoes `rearranged`. Returns none if the variables are already tested in the order asked.
pub fn Space.as_asked(self) -> Space? {
  if @order.is_sorted() { none } else { @rearranged(@order.sorted()) }
}

// Returns the variable that a node with this level tests.
pub fn Space.variable_at(self, level: Size) -> read Variable { @variables[@order[level]] }

// Returns the position of the mark that the test is of, or else of the topic's first variable.
pub fn Space.variable_for(self, topic: Topic, test: Test) -> Size {
  slot = @slots[topic]
  if slot.offer is :many_choices(choices) and test is :includes(key) {
    return slot.first + (choices.position(key) else panic("a rule only names a known choice"))
  }

  slot.first
}

pub fn Space.of_form(form: Form) -> Space {
  claim every person: Respondent {
    if is_ready_for(form, person) { result.has(person) }
  }

  Space(Map.of(form.questions, question => (question.topic, question.offer)))
}

// Returns an empty store for this space's groups.
pub fn Space.store(self, limit: Size) -> Store {
  claim @is_for(result)

  Store(limit, proof_only(@order.map(variable => @variables[variable].domain)))
}

pub spec fn Space.is_for(self, store: Store) -> Bool {
  store.domains.size == @variables.size
    and every i in 0..@variables.size { store.domains[i] == @variable_at(i).domain }
}

// Returns the people whose answer would pass the test, whether or not they're asked.
pub fn Space.passing(self, edit store: Store, topic: Topic, test: Test) -> Group {
  require test is not :within(_) or @slots.get(topic)?.offer is some(:number(_))
  proved require @is_for(store)
  claim store.preserves(old store)
  claim if succeeds {
    store.owns(result) and every person: Respondent {
      if @has(person) {
        @is_in(store, result, person) == satisfies(person.get(topic), test)
      }
    }
  }

  slot = @slots[topic]
  match test {
    :anything => :everybody
    :within(span) => @within(edit store, slot.first, span)
    :includes(key) => {
      index = slot.offer.choices().position(key) else panic("a rule only names a known choice")
      if slot.offer is :many_choices(_) { return @within(edit store, slot.first + index, marked) }
      @within(edit store, slot.first, Span { low: index, high: index })
    }
  }
}

// Returns the people whose answer the question doesn't offer.
pub fn Space.not_offered(self, edit store: Store, question: Question) -> Group {
  proved require @is_for(store)
  claim store.preserves(old store)
  claim if succeeds {
    store.owns(result) and every person: Respondent {
      if @has(person) and @is_in(store, result, person) {
        not accepts(question.offer, person.get(question.topic))
      }
    }
  }

  if question.offer is :number(span) {
    offered = @passing(edit store, question.topic, :within(span))
    return store.without(:everybody, offered)
  }

  var missing = List<Group>()
  for key, _ in @slots[question.topic].offer.choices() {
    invariant store.preserves(old store)
    invariant every group in missing {
      store.owns(group) and every person: Respondent {
        if @has(person) and @is_in(store, group, person) {
          not accepts(question.offer, person.get(question.topic))
        }
      }
    }

    if not question.offer.has_choice(key) {
      missing.push(@passing(edit store, question.topic, :includes(key)))
    }
  }

  store.any_of(missing)
}

// No node gets a bound outside its variable's domain. That's what makes `age <= 120` the same group
// as everybody, and keeps anybody from being invented with an age of 121.
pub fn Space.within(self, edit store: Store, variable: Size, span: Span) -> Group {
  proved require @is_for(store)
  claim store.preserves(old store)
  claim if succeeds {
    store.owns(result) and every person: Respondent {
      if @has(person) {
        @is_in(store, result, person)
          == span.has(diagrams.value(@point_of(person), @levels[variable]))
      }
    }
  }

  domain = @variables[variable].domain
  if span.high < domain.low or span.low > domain.high { return :nobody }

  up_to_high: Group = if span.high < domain.high {
    store.at_most(@levels[variable], span.high)
  } else {
    :everybody
  }

  below_low: Group = if span.low > domain.low {
    store.at_most(@levels[variable], span.low - 1)
  } else {
    :nobody
  }

  store.without(up_to_high, below_low)
}

// Divides the domain of a node's variable into the spans that the node treats alike, in order.
pub fn Space.branches(self, store: Store, position: Size) -> List<Branch> {
  proved require @is_for(store)
  claim every branch in result {
    domain = @variable_at(store.node(position).variable).domain
    domain.low <= branch.span.low and branch.span.high <= domain.high
  }

  variable = store.node(position).variable
  domain = @variable_at(variable).domain
  var branches = List<Branch>(), low = domain.low, rest: Group = :node(position)
  while rest is :node(next) and store.node(next).variable == variable {
    node = store.node(next)
    branches.push(Branch { span: Span { low, high: node.bound }, rest: node.at_most })
    low = node.bound + 1
    rest = node.above
  }

  branches.push(Branch { span: Span { low, high: domain.high }, rest })
  branches
}

// Invents somebody who is in the group, with an answer for every topic.
pub fn Space.member(self, store: Store, group: Group) -> Respondent {
  require group != :nobody
  proved require @is_for(store)

  var values = @variables.map(variable => variable.domain.low), rest = group
  while rest is :node(position) {
    index = @order[store.node(position).variable]
    branches = @branches(store, position)
    branch = branches.first_where(each => each.rest != :nobody) else panic("no node is empty")

    // A number just under a threshold says more about the rule than the lowest one would.
    is_under = @variables[index].topic.kind == :number and branch.span == branches[0].span
    values[index] = if is_under { branch.span.high } else { branch.span.low }
    rest = branch.rest
  }

  @respondent_at(values)
}

fn Space.respondent_at(self, values: [Int]) -> Respondent {
  proved require @is_point(values)
  claim never panics
  claim terminates
  claim every topic, slot in @slots { is_answer_at(slot, values, result.get(topic)) }

  var respondent: Respondent = Map()
  for topic, slot in @slots {
    invariant respondent.size + _rest.size() <= @slots.size
    invariant every done, its_slot in @slots {
      _rest.has(done) or is_answer_at(its_slot, values, respondent.get(done))
    }

    match slot.offer {
      :free_text => {}
      :number(_) => respondent[topic] = :number(values[slot.first])
      :one_choice(choices) => respondent[topic] = :one_choice(choices.key_at(values[slot.first]))
      :many_choices(choices) => {
        var keys = List<Text>()
        for index in 0..choices.size {
          invariant keys.size <= index,
            every key in keys { choices.position(key) is some(i) and i < index }
          invariant every i in 0..index {
            keys.has(choices.key_at(i)) == (values[slot.first + i] == 1)
          }

          if marked.has(values[slot.first + index]) { keys.push(choices.key_at(index)) }
        }

        respondent[topic] = :many_choices(keys)
      }
    }
  }

  respondent
}

pub spec fn Space.offer(self, topic: Topic) -> Offer? { @slots.get(topic)?.offer }

// The person has one of the space's answers for each topic that isn't free text.
pub spec fn Space.has(self, person: Respondent) -> Bool {
  every topic, slot in @slots {
    slot.offer is :free_text or person.has(topic) and accepts(slot.offer, person.get(topic))
  }
}

pub spec fn Space.is_in(self, store: Store, group: Group, person: Respondent) -> Bool {
  store.has(group, @point_of(person))
}

// Any two groups with the same people are `==`, so a group with no people is `nobody`.
pub proof fn is_canonical(space: Space, store: Store, a: Group, b: Group) {
  require space.is_for(store), store.owns(a), store.owns(b), a != b
  claim any person: Respondent {
    space.has(person) and space.is_in(store, a, person) != space.is_in(store, b, person)
  }

  point = store.point_between(a, b)
  person = space.respondent_at(space.levels.map(level => point[level]))
  prove every i in 0..point.size { space.point_of(person)[i] == point[i] }
}
