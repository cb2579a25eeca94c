// Pairs two forms as a pairs file declares. Whatever it names gets a key that nothing else has, so
// the comparison needs no rules of its own for them.
import ./copies
import ./forms { Form, Topic }
import ./lines { Mistake }
import ./pairing { Both, Questionnaire, Version }
import ./pairs { Named, Pairs }
import ./retyping
import ./wording

// Takes the forms as they were read. Fails if declared copies can both be asked of somebody.
pub fn pair(forms: Both<Form>, declared: Pairs, limit: Size) -> Questionnaire {
  paper = set_aside(forms, :paper, declared)
  versions = copies.pair(paper, set_aside(forms, :online, declared), limit)
  for named in declared.questions {
    topic = topic_of(versions, named)
    is_split = Version.all.any(version => versions.repeats(version, topic) > 1)
    if is_split and not versions.in_doubt.has(topic) {
      fail Mistake {
        line: named.line,
        message: "a version can ask somebody two of these, so they aren't copies of one question",
      }
    }
  }

  versions
}

fn set_aside(forms: Both<Form>, version: Version, declared: Pairs) -> Form {
  var keys = Map<Size, Text>()
  for index, named in declared.questions {
    for position in named.positions.of(version) { keys[position] = wording.declared_key(index) }
  }

  retyping.with_question_keys(forms.of(version), keys)
}

// Of its first copy.
fn topic_of(versions: Questionnaire, named: Named) -> Topic {
  version: Version = if named.positions.paper.is_empty() { :online } else { :paper }
  versions.questions(version)[named.positions.of(version)[0]].topic
}
