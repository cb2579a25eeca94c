// Choices that a pairs file allows one version to add.
import server/scenarios { CommandResult }
import ../main { expect_declared, one_difference, refused, same_as_declared }
import ../testing/snippets { age_question, worked }

const rather_not = "( ) Prefer not to say\n"
const allow_online = "allow online \"Prefer not to say\"\n"
const age_as_1 = age_question.replace("age:", "1:")
const voluntary = "Did you do any voluntary work?\n( ) Yes\n( ) No\n"

fn same_but_for(lines: [Str]) -> CommandResult {
  CommandResult {
    stdout: "Allowed:\n{lines.map(line => "   {line}\n").join("")}\n"
      + "Same, given the declared pairs, apart from the allowed choices.\n",
  }
}

// What a line covers

test "an allowed choice is counted, and isn't a difference" with scenarios {
  expect_declared(
    "question 1: {worked}question 2: {voluntary}",
    "question work: {worked}{rather_not}question vol: {voluntary}{rather_not}",
    allow_online,
    same_but_for([`Only online offers "Prefer not to say" for 2 questions`]),
  )
}

test "other differences are reported before what's allowed" with scenarios {
  expect_declared(
    "{age_as_1}skip to end if 1 < 15\nquestion 2: {worked}",
    "{age_question}question work: {worked}{rather_not}show if age > 15",
    allow_online,
    one_difference("""
      Paper asks, but online skips, "Did you work last week?" (paper 2, online work)
         Paper asks it if 1 >= 15
         Online asks it if age >= 16
         Example respondent:
           "How old are you?" (paper 1, online age): 15
         Paper path:  1 > [2]
         Online path: age > end

      Allowed:
         Only online offers "Prefer not to say" for 1 question
      """),
  )
}

test "a choice that's allowed online isn't allowed on paper" with scenarios {
  expect_declared(
    "question 1: {worked}{rather_not}question 2: {voluntary}",
    "question work: {worked}question vol: {voluntary}",
    allow_online,
    one_difference("""
      Only paper offers "Prefer not to say" for "Did you work last week?" (paper 1, online work)
         Example respondent:
           "Did you work last week?" (paper 1, online work): "Prefer not to say"
         Paper path:  [1] > 2
         Online path: [work] (answer not offered)
      """),
  )
}

test "what's allowed is in the file's order and wording, with copies counted once" with scenarios {
  health = "How is your health?\n( ) Good\n( ) Poor\n"
  travel = "How do you travel?\n[ ] Bus\n[ ] Train\n"
  expect_declared(
    "{age_as_1}question 2: {health}show if 1 < 15\n"
      + "question 3: {health}( ) Not applicable\nshow if 1 >= 15\nquestion 4: {travel}",
    "{age_question}question child: {health}{rather_not}show if age < 15\n"
      + "question adult: {health}{rather_not}show if age >= 15\n"
      + "question travel: {travel}[ ] PREFER NOT TO SAY.",
    "allow paper \"not applicable\"\nallow online \"Other\"\n{allow_online}",
    same_but_for([
      `Only paper offers "not applicable" for 1 question`,
      `Only online offers "Prefer not to say" for 2 questions`,
    ]),
  )
}

test "a choice isn't covered where a line has paired it" with scenarios {
  expect_declared(
    "question 1: {worked}( ) Refused\nquestion 2: Marital status\n( ) Single\n( ) Married",
    "question work: {worked}{rather_not}"
      + "question marital: Are you married?\n( ) Never married\n( ) Married\n{rather_not}",
    """
      question 2 = marital
      allow online "Prefer not to say"
        choice "Single" = "Never married"
      everywhere "Refused" = "Prefer not to say"
      """,
    same_but_for([`Only online offers "Prefer not to say" for 1 question`]),
  )
}

test "an allow line that covers nothing isn't mentioned" with scenarios {
  expect_declared(
    "question 1: {worked}{rather_not}",
    "question work: {worked}{rather_not}",
    allow_online,
    same_as_declared,
  )
}

test "an allow line that repeats another, or names no version, is refused" with scenarios {
  (declared, message) = each(
    (
      "{allow_online}allow paper \"Prefer not to say\"\nallow online \"prefer not to say.\"\n",
      `pairs.txt:3: the online choice "prefer not to say." is allowed twice`,
    ),
    (
      "# Which version?\nallow \"Prefer not to say\"\n",
      "pairs.txt:2: expected `paper` or `online` at `\"Prefer not to say\"`",
    ),
  )
  expect_declared(
    "question 1: {worked}",
    "question work: {worked}{rather_not}",
    declared,
    refused(message),
  )
}

// Where an allowed choice leads

test "allowing a choice doesn't hide that it leads somewhere else" with scenarios {
  (on_paper, on_screen) = each(
    ("", `skip to end if work is "Prefer not to say"`),
    (`skip to end if 1 is "No"`, `skip to end if work is not "Yes"`),
  )
  expect_declared(
    "question 1: {worked}{on_paper}\nquestion 2: {voluntary}",
    "question work: {worked}{rather_not}{on_screen}\nquestion vol: {voluntary}",
    allow_online,
    CommandResult {
      exit_code: 3,
      stdout: """
        These possible differences are undecided, as a missing answer comes first:
           Paper asks, but online skips, "Did you do any voluntary work?" (paper 2, online vol)

        Allowed:
           Only online offers "Prefer not to say" for 1 question

        Undecided: 0 differences found, 1 undecided.

        """,
    },
  )
}

test "a skip and a condition that part only for an allowed choice are undecided" with scenarios {
  expect_declared(
    """
      question 1: Do you work?
        ( ) Yes
        ( ) No
        skip to end if 1 is "No"
      question 2: What is your job?
        text
      """,
    """
      question work: Do you work?
        ( ) Yes
        ( ) No
        ( ) Prefer not to say
      question job: What is your job?
        show if work is "Yes"
        text
      """,
    allow_online,
    CommandResult {
      exit_code: 3,
      stdout: """
        These possible differences are undecided, as a missing answer comes first:
           Paper asks, but online skips, "What is your job?" (paper 2, online job)

        Allowed:
           Only online offers "Prefer not to say" for 1 question

        Undecided: 0 differences found, 1 undecided.

        """,
    },
  )
}

test "the versions are the same if both rules send an allowed choice the same way" with scenarios {
  expect_declared(
    "question 1: {worked}skip to end if 1 is not \"Yes\"\nquestion 2: {voluntary}",
    "question work: {worked}{rather_not}question vol: {voluntary}show if work is \"Yes\"",
    allow_online,
    same_but_for([`Only online offers "Prefer not to say" for 1 question`]),
  )
}
