// What it means for two versions to be "Same", and for whom. Only claims use this.
//
// It builds on meaning.stet, which says who is asked each question of one form.
import ./forms { Offer, Topic }
import ./interviews { Answer, Respondent }
import ./meaning { satisfies }
import ./questionnaires { Questionnaire }
import ./versions { Version }

// The person is asked the same questions by both versions, in the same order, and each of their
// answers is offered by both or by neither, but for the allowed choices.
pub spec fn is_same_for(versions: Questionnaire, person: Respondent) -> Bool {
  (every topic: Topic { agree_on(versions, topic, person) })
    and every first: Topic, second: Topic { agree_on_order(versions, first, second, person) }
}

pub spec fn agree_on(versions: Questionnaire, topic: Topic, person: Respondent) -> Bool {
  versions.asks(:paper, topic, person) == versions.asks(:online, topic, person)
    and every version: Version {
      if versions.accepts(version, topic, person)
          and not versions.accepts(version.other(), topic, person) {
        gives_allowed_choice(versions, version, topic, person)
      }
    }
}

// The person picks or marks a choice that this version may offer alone, and does offer them alone.
spec fn gives_allowed_choice(
  versions: Questionnaire,
  version: Version,
  topic: Topic,
  person: Respondent,
) -> Bool {
  any choice, _ in versions.allowed {
    choice.version == version
      and satisfies(person.get(topic), :includes(choice.key))
      and versions.met(version, topic, person) is some(own)
      and versions.offers_alone_to(version, own, topic, :includes(choice.key), person)
  }
}

spec fn agree_on_order(
  versions: Questionnaire,
  first: Topic,
  second: Topic,
  person: Respondent,
) -> Bool {
  not versions.asks_in_order(:paper, first, second, person)
    or not versions.asks_in_order(:online, second, first, person)
}

// The people that the versions are compared for. They have an answer ready for each question that
// isn't free text, out of what the two versions offer between them.
pub spec fn is_respondent(versions: Questionnaire, person: Respondent) -> Bool {
  every topic: Topic {
    if versions.has(:paper, topic) or versions.has(:online, topic) {
      topic.kind == :free_text
        or person.get(topic) is some(answer) and offer_between_them(versions, topic, answer)
    }
  }
}

// Copies can offer different answers, so a respondent may have one that neither version offers in
// the copy that they meet. No interview could record it, so they stand for nobody.
pub spec fn is_possible(versions: Questionnaire, person: Respondent) -> Bool {
  is_respondent(versions, person) and every topic: Topic { not rejects(versions, topic, person) }
}

spec fn rejects(versions: Questionnaire, topic: Topic, person: Respondent) -> Bool {
  versions.has_copies(topic)
    and (versions.asks(:paper, topic, person) or versions.asks(:online, topic, person))
    and not versions.accepts(:paper, topic, person)
    and not versions.accepts(:online, topic, person)
}

pub spec fn offer_between_them(versions: Questionnaire, topic: Topic, answer: Answer) -> Bool {
  is_between(versions.offers_on(:paper, topic) + versions.offers_on(:online, topic), answer)
}

// This takes in any numbers that lie between the offers, and marks that are drawn from several.
spec fn is_between(offers: [Offer], answer: Answer) -> Bool {
  match answer {
    :number(number) => {
      (any offer in offers { offer is :number(span) and span.low <= number })
        and any offer in offers { offer is :number(span) and number <= span.high }
    }
    :one_choice(key) => any offer in offers { offer is :one_choice(choices) and choices.has(key) }
    :many_choices(keys) => {
      (any offer in offers { offer is :many_choices(_) }) and every key in keys {
        any offer in offers { offer is :many_choices(choices) and choices.has(key) }
      }
    }
  }
}
