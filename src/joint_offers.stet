// Gathers the answers that the two versions offer between them, which are those a respondent can
// have.
import ./forms { Offer, Span, Topic }
import ./interviews { Answer }
import ./meaning { accepts }
import ./meaning_of_same { offer_between_them }
import ./questionnaires { Questionnaire }

// Returns every topic, with the answers that either version offers for it. They're in the paper
// form's order, and a topic that's only online follows the one that it follows there.
pub fn by_topic(versions: Questionnaire) -> Map<Topic, Offer> {
  claim every topic, offer in result { is_joint_offer(versions, topic, offer) }
  claim every topic: Topic {
    if versions.has(:paper, topic) or versions.has(:online, topic) { result.has(topic) }
  }

  var ranked = List<(Int, Topic)>()
  for position, question in versions.questions(:paper) {
    invariant ranked.size == position
    invariant every i, entry in ranked { entry.1 == versions.forms.paper.questions[i].topic }

    ranked.push((position, question.topic))
  }

  var previous = -1
  for position, question in versions.questions(:online) {
    invariant every topic: Topic {
      if versions.has(:paper, topic)
          or versions.copies(:online, topic).first() is some(at) and at < position {
        any entry in ranked { entry.1 == topic }
      }
    }

    if versions.has(:paper, question.topic) {
      previous = versions.position(:paper, question.topic)
    } else {
      ranked.push((previous, question.topic))
    }
  }

  ranked.sort_by(entry => entry.0)
  var offers = Map<Topic, Offer>()
  for index, (_, topic) in ranked {
    invariant every i in 0..index { offers.has(ranked[i].1) }

    if not offers.has(topic) { offers[topic] = joint_offer(versions, topic) }
  }

  offers
}

fn joint_offer(versions: Questionnaire, topic: Topic) -> Offer {
  claim is_joint_offer(versions, topic, result)

  offers = versions.offers_on(:paper, topic) + versions.offers_on(:online, topic)
  var offer = offers[0]
  for index in 1..offers.size {
    invariant offer.kind() == topic.kind
    invariant takes_in(offer, offers[..index])

    widen(edit offer, offers[index])
  }

  offer
}

// `offer` has the answers that the versions offer for the topic between them.
spec fn is_joint_offer(versions: Questionnaire, topic: Topic, offer: Offer) -> Bool {
  (versions.has(:paper, topic) or versions.has(:online, topic))
    and offer.kind() == topic.kind
    and every answer: Answer {
      accepts(offer, answer) == offer_between_them(versions, topic, answer)
    }
}

// The joint offer has the lowest and highest of the offers' numbers, or all their choices.
spec fn takes_in(joint: Offer, offers: [Offer]) -> Bool {
  (every key: Text {
    joint.has_choice(key) == any offer in offers { offer.has_choice(key) }
  })
    and if joint is :number(whole) {
      (every offer in offers {
        offer is :number(span) and whole.low <= span.low and span.high <= whole.high
      })
        and (any offer in offers { offer is :number(span) and span.low == whole.low })
        and any offer in offers { offer is :number(span) and span.high == whole.high }
    }
}

fn widen(edit offer: Offer, other: Offer) {
  proved require offer.kind() == other.kind()
  claim offer.kind() == other.kind(), takes_in(offer, [old offer, other])

  if offer is :number(a) and other is :number(b) {
    offer = :number(Span { low: min(a.low, b.low), high: max(a.high, b.high) })
    return
  }

  choices = other.choices()
  for key, wording in choices {
    invariant offer.kind() == other.kind()
    invariant every each: Text {
      offer.has_choice(each)
        == ((old offer).has_choice(each) or choices.has(each) and not _rest.has(each))
    }

    offer.add_choice(key, wording)
  }
}
