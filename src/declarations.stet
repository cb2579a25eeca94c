// Pairs two forms as a pairs file declares. Whatever it names gets a key that nothing else has, so
// the comparison needs no rules of its own for them.
import ./choice_links
import ./copies
import ./forms { Choices, Form, Topic }
import ./lines { Mistake }
import ./pairs_file { Link, Named, Pairs }
import ./questionnaires { Choice, Questionnaire }
import ./retyping { Parts }
import ./versions { Both, Version }
import ./wording

// Takes the forms as they were read. Fails if declared copies can both be asked of somebody.
pub fn pair_questions(forms: Both<Form>, declared: Pairs, limit: Size) -> Questionnaire {
  paper = set_aside(forms, :paper, declared)
  versions = copies.pair(paper, set_aside(forms, :online, declared), limit)
  for named in declared.questions {
    topic = topic_of(versions, named)
    is_split = Version.all.any(version => versions.repeat_count(version, topic) > 1)
    if is_split and not versions.in_doubt.has(topic) {
      fail Mistake {
        line: named.line,
        message: "a version can ask somebody two of these, so they aren't copies of one question",
      }
    }
  }

  versions
}

fn set_aside(forms: Both<Form>, version: Version, declared: Pairs) -> Form {
  var keys = Map<Size, Text>()
  for index, named in declared.questions {
    for position in named.positions.of(version) { keys[position] = wording.declared_key(index) }
  }

  retyping.with_question_keys(forms.of(version), keys)
}

// Of its first copy.
fn topic_of(versions: Questionnaire, named: Named) -> Topic {
  version: Version = if named.positions.paper.is_empty() { :online } else { :paper }
  versions.questions(version)[named.positions.of(version)[0]].topic
}

// Takes what `pair_questions` returned, in which each form has its choices as they were written.
pub fn pair_choices(written: Questionnaire, declared: Pairs) -> Questionnaire {
  var parts = Both { paper: Map<Topic, Parts>(), online: Map<Topic, Parts>() }
  var choices_in_doubt = Map<Topic, Set<Choice>>()
  own_links = Map.of(declared.questions, named => (topic_of(written, named), named.choices))
  for topic in Set.of(written.questions(:paper).map(question => question.topic)) {
    if topic.occurrence > 1 and written.in_doubt.has(topic.first()) { continue }

    topics = possible_copies(written, topic)
    offered = offered_on(written, topics)
    links = choice_links.links_for(offered, own_links.get(topic) else [], declared.everywhere)
    if not own_links.has(topic)
        and topics.size > 1
        and not hold_in_order(written, topics, links, declared.everywhere) {
      choices_in_doubt[topic] = perhaps_paired(written, topics, links, declared.everywhere)
      continue
    }

    if links.is_empty() { continue }

    shared = choice_links.parts_of(offered, links)
    for each in topics {
      parts.paper[each] = shared.paper
      parts.online[each] = shared.online
    }
  }

  paper = retyping.with_parts(written.forms.paper, parts.paper)
  online = retyping.with_parts(written.forms.online, parts.online)
  Questionnaire(paper, online, written.in_doubt, choices_in_doubt, declared.allowed)
}

// Repeats that are in doubt have these links if they're copies. Returns whether each pair of them
// would have the same, for the choices that it offers, if they aren't.
fn hold_in_order(
  versions: Questionnaire,
  repeats: [Topic],
  links: [Link],
  everywhere: [Link],
) -> Bool {
  repeats.all(topic => {
    if not Version.all.all(version => versions.has(version, topic)) { return true }
    offered = offered_on(versions, [topic])
    choice_links.links_for(offered, [], everywhere) == links.filter(link => {
      Version.all.any(version => link.of(version).any(key => offered.of(version).has(key)))
    })
  })
}

// Returns the choices in the links that the repeats have if they're copies, or that any pair of
// them has if they aren't.
fn perhaps_paired(
  versions: Questionnaire,
  repeats: [Topic],
  links: [Link],
  everywhere: [Link],
) -> Set<Choice> {
  in_order =
    repeats.flat_map(topic => choice_links.links_for(offered_on(versions, [topic]), [], everywhere))
  var choices = Set<Choice>()
  for link in links + in_order {
    for version in Version.all {
      choices.extend(link.of(version).map(key => Choice { version, key }))
    }
  }

  choices
}

// Returns the topic, and if it's in doubt the repeats that may be its copies.
fn possible_copies(versions: Questionnaire, topic: Topic) -> List<Topic> {
  if not versions.in_doubt.has(topic) { return [topic] }
  count = max(versions.repeat_count(:paper, topic), versions.repeat_count(:online, topic))
  List.filled_by(count, index => Topic { ..topic, occurrence: index + 1 })
}

// Returns the choices that any of each version's questions on the topics offers.
fn offered_on(versions: Questionnaire, topics: [Topic]) -> Both<Choices> {
  Both {
    paper: offered_in(versions, :paper, topics),
    online: offered_in(versions, :online, topics),
  }
}

fn offered_in(versions: Questionnaire, version: Version, topics: [Topic]) -> Choices {
  var offered: Choices = Map()
  for topic in topics {
    for position in versions.copies(version, topic) {
      for key, text in versions.questions(version)[position].offer.choices() {
        _ = offered.get_or_insert(key, text)
      }
    }
  }

  offered
}
