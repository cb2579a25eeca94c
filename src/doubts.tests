import ./testing/snippets { age_question, has_pair, marks, odd_ages }
import ./testing/stages { compared, keys_of, paired, shown }

// Children are asked about their health, and adults too, by a condition that's too large for a
// limit of 20.
fn health_in_doubt(choices: Str = "( ) Good\n( ) Poor") -> Text {
  """
    {age_question}
    question child: Health
      show if age < 15
      {choices}
    question adult: Health
      show if age >= 15 and ({odd_ages} or age >= 15)
      ( ) Good
      ( ) Poor

    """
}

test "if it's too large to tell whether repeats are copies, what depends on that is undecided" {
  paper = "{health_in_doubt()}question a: After\nshow if child is \"Poor\"\ntext\n"
  online = age_question + """
    question adult: Health
      show if age >= 15
      ( ) Good
      ( ) Poor
    question child: Health
      show if age < 15
      ( ) Good
      ( ) Poor
    question a: After
      show if child is "Poor"
      text

    """
  expect compared(paper, online).is_empty()

  findings = compared("{paper}question x: X\ntext", online, limit: 20)
  expect keys_of(findings.filter(finding => finding.outcome is :shown(_))) == ["x"]
  expect keys_of(findings.filter(finding => finding.outcome is :undecided)).has("after")
}

test "a difference that's real whether or not repeats are copies is shown" {
  findings = compared(health_in_doubt("( ) Good\n( ) Fair\n( ) Poor"), health_in_doubt(), limit: 20)
  expect shown(findings).keys() is [:missing_answer(:paper, _, :includes("fair"))]
}

test "repeats aren't in doubt if either version plainly asks somebody two of them" {
  more = "question again: Health\n( ) Good\n"
  once = "question h: Health\n( ) Good\n"
  expect paired(health_in_doubt(), once, limit: 20).in_doubt.size == 1
  expect paired(health_in_doubt() + more, once, limit: 20).in_doubt.is_empty()
  expect paired(health_in_doubt(), once + more, limit: 20).in_doubt.is_empty()
}

test "repeats that pair in order are the same, even if they may be copies" {
  form = "{marks()}question a: Specify\nshow if {has_pair(0)}\ntext\n"
    + "question b: Specify\nshow if {has_pair(4)}\ntext"
  expect paired(form, form, limit: 150).in_doubt.size == 1
  expect compared(form, form, limit: 150).is_empty()
}
