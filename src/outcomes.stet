// What can come of examining a possible difference, and what each outcome promises.
import ./examples { Difference, Example }
import ./interviews { Respondent }
import ./meaning_of_same { is_possible, is_respondent }
import ./questionnaires { Choice, Questionnaire }

pub type Outcome =
  | shown(Example)
  | affects_nobody
  | hidden  // Everybody it could affect is stuck at an earlier question.
  | undecided
  | allowed(Choice)  // The pairs file says that it isn't a difference.

// Whatever the limit, an outcome that isn't `undecided` is true.
pub spec fn Outcome.is_true_of(self, versions: Questionnaire, difference: Difference) -> Bool {
  is_real = any person: Respondent {
    is_respondent(versions, person) and difference.affects(versions, person)
  }

  match self {
    :shown(example) => {
      is_real and example.is_true_of(versions, difference) and example.can_be_given(versions)
    }
    :affects_nobody => not any person: Respondent {
      is_possible(versions, person) and difference.affects(versions, person)
    }
    :hidden => is_real
    :undecided => true
    :allowed(choice) => difference.allowed_choice(versions) == choice
  }
}

pub data Finding { difference: Difference, outcome: Outcome }

pub spec fn are_true_of(findings: [Finding], versions: Questionnaire) -> Bool {
  every finding in findings { finding.outcome.is_true_of(versions, finding.difference) }
}

pub spec fn are_harmless(findings: [Finding]) -> Bool {
  every finding in findings { finding.outcome is :affects_nobody | :allowed(_) }
}

pub spec fn affects_nobody(versions: Questionnaire, difference: Difference) -> Bool {
  Outcome.affects_nobody.is_true_of(versions, difference)
}
