// Pairs the questions and choices of two forms, by their wordings alone or as a pairs file
// declares.
import ./copies
import ./declarations
import ./forms { Form, has_distinct_topics }
import ./pairs_file { Pairs }
import ./questionnaires { Questionnaire }
import ./versions { Both }

pub data Paired { versions: Questionnaire, basis: Basis }

// What the pairing went by. A pairs file can change a form's choices, so `as_written` has the same
// questions and topics with each form's own.
pub type Basis = wordings | pairs_file(as_written: Both<Form>)

pub fn by_wording(take read: Both<Form>, limit: Size) -> Paired {
  proved require has_distinct_topics(read.paper.questions)
  proved require has_distinct_topics(read.online.questions)

  Paired { versions: copies.pair(take read.paper, take read.online, limit), basis: :wordings }
}

// Fails if declared copies can both be asked of somebody.
pub fn as_declared(read: Both<Form>, declared: Pairs, limit: Size) -> Paired {
  written = declarations.pair_questions(read, declared, limit)
  versions = declarations.pair_choices(written, declared)
  Paired { versions, basis: :pairs_file(written.forms) }
}

pub fn Paired.as_written(self) -> read Both<Form> {
  match @basis {
    :wordings => @versions.forms
    :pairs_file(as_written) => as_written
  }
}
