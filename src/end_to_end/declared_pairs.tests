// Questions and choices that a pairs file declares to be the same.
import server/scenarios { CommandResult }
import ../main { expect_declared, one_difference, refused, same_as_declared }
import ../testing/snippets { worked }

// Questions

test "declared questions are paired, and their paths still compared" with scenarios {
  expect_declared(
    """
      question 1: What was your age last birthday?
        number 0 to 115
        skip to end if 1 < 15
      question 2: Did you work last week?
        ( ) Yes
        ( ) No
      """,
    """
      question age: How old are you?
        number 0 to 115
      question work: Last week, did you have a job?
        show if age > 15
        ( ) Yes
        ( ) No
      """,
    "question 1 = age\nquestion 2 = work\n",
    one_difference("""
      Paper asks, but online skips, "Did you work last week?" (paper 2, online work)
         Paper asks it if 1 >= 15
         Online asks it if age >= 16
         Example respondent:
           "What was your age last birthday?" (paper 1, online age): 15
         Paper path:  1 > [2]
         Online path: age > end
      """),
  )
}

test "a repeat that's declared to be on paper only leaves the others to pair up" with scenarios {
  born = "Where were you born?\n( ) Here\n( ) Elsewhere\n"
  language = "What is your main language?\n( ) English\n"
  specify = "Please specify\ntext\n"
  expect_declared(
    "question 1: {born}skip to 3 if 1 is \"Here\"\nquestion 2: {specify}"
      + "question 3: {language}( ) Other\nskip to end if 3 is \"English\"\nquestion 4: {specify}",
    "question born: {born}question lang: {language}( ) Another language\n"
      + "question lang_other: {specify}show if lang is \"Another language\"",
    """
      paper only 2
      everywhere "English" = "Another language"
      everywhere "Other" = "Another language"
      """,
    one_difference("""
      Only paper has "Please specify" (paper 2)
         Paper asks it if 1 is "Elsewhere"
         Example respondent:
           "Where were you born?" (paper 1, online born): "Elsewhere"
         Paper path:  1 > [2]
         Online path: born > lang
      """),
  )
}

// Choices

test "declared choices can be swapped, and conditions keep their own wordings" with scenarios {
  arrive = "In what year did you arrive?\nnumber 1910 to 2027\n"
  expect_declared(
    "question 1: Were you born in this country?\n( ) Yes\n( ) No\nskip to end if 1 is \"Yes\"\n"
      + "question 2: {arrive}",
    "question abroad: Were you born abroad?\n( ) Yes\n( ) No\n"
      + "question arrive: {arrive}show if abroad is \"No\"",
    """
      question 1 = abroad
        choice "Yes" = "No"
        choice "No" = "Yes"
      """,
    CommandResult {
      exit_code: 1,
      stdout: """
        1. Paper asks, but online skips, "In what year did you arrive?" (paper 2, online arrive)
           Paper asks it if 1 is "No"
           Online asks it if abroad is "No"
           Example respondent:
             "Were you born in this country?" (paper 1, online abroad): "No" (online "Yes")
           Paper path:  1 > [2]
           Online path: abroad > end

        2. Online asks, but paper skips, "In what year did you arrive?" (paper 2, online arrive)
           Paper asks it if 1 is "No"
           Online asks it if abroad is "No"
           Example respondent:
             "Were you born in this country?" (paper 1, online abroad): "Yes" (online "No")
           Paper path:  1 > end
           Online path: abroad > [arrive]

        Different: 2 differences found.

        """,
    },
  )
}

fn expect_marital(last_part: Str, expected: CommandResult) {
  expect_declared(
    """
      question 1: What is your marital status?
        ( ) Single
        ( ) Married
        ( ) Divorced or separated
        skip to end if 1 is not "Divorced or separated"
      question 2: In what year did you stop living together?
        number 1940 to 2027
      """,
    """
      question marital: What is your marital status?
        ( ) Never married
        ( ) Married
        ( ) Divorced
        ( ) Separated
      question parted: In what year did you stop living together?
        show if marital is "Divorced"
        number 1940 to 2027
      """,
    """
      question 1 = marital
        choice "Single" = "Never married"
        choice "Divorced or separated" = "Divorced" or "{last_part}"
      """,
    expected,
  )
}

test "the parts of a broad choice can take different paths" with scenarios {
  expect_marital("Separated", one_difference("""
    Paper asks, but online skips, "In what year did you stop living together?" (paper 2, online parted)
       Paper asks it if 1 is "Divorced or separated"
       Online asks it if marital is "Divorced"
       Example respondent:
         "What is your marital status?" (paper 1, online marital): "Divorced or separated" (online "Separated")
       Paper path:  1 > [2]
       Online path: marital > end
    """))
}

test "a declared choice that isn't offered is refused" with scenarios {
  expect_marital(
    "Living apart",
    refused(`pairs.txt:3: online marital has no choice "Living apart"`),
  )
}

test "a broad choice is marked if any of its parts is" with scenarios {
  pass = "Do you have a travel pass?\n( ) Yes\n( ) No\nshow if"
  expect_declared(
    "question 1: Which did you use? Mark all that apply.\n[ ] Bus\n[ ] Train\n"
      + "question 2: {pass} 1 has \"Bus\"",
    "question travel: Which did you use? Select all that apply.\n[ ] Public transport\n"
      + "question pass: {pass} travel has \"Public transport\"",
    "question 1 = travel\n" + `choice "Bus" or "Train" = "Public transport"`,
    one_difference("""
      Online asks, but paper skips, "Do you have a travel pass?" (paper 2, online pass)
         Paper asks it if 1 has "Bus"
         Online asks it if travel has "Public transport"
         Example respondent:
           "Which did you use? Mark all that apply." (paper 1, online travel): "Train" (online "Public transport")
         Paper path:  1 > end
         Online path: travel > [pass]
      """),
  )
}

// Several kinds of line together

fn expect_health(after_child: Str, declared: Str, expected: CommandResult) {
  (dont_know, not_sure) = ("( ) Don't know\n", "( ) Not sure\n")
  expect_declared(
    "question 1: What was your age last birthday?\nnumber 0 to 115\nskip to 3 if 1 >= 15\n"
      + "question 2: How is this child's health?\n( ) Good\n( ) Poor\n{dont_know}{after_child}\n"
      + "question 3: How is your health?\n( ) Good\n( ) Poor\n{dont_know}"
      + "question 4: {worked}{dont_know}",
    "question age: How old are you?\nnumber 0 to 115\n"
      + "question health: How is this person's health?\n( ) Good\n( ) Bad\n{not_sure}"
      + "question work: {worked}{not_sure}show if age > 14",
    declared,
    expected,
  )
}

test "an everywhere line applies to declared questions, and to the others" with scenarios {
  expect_health(
    "skip to end",
    """
      # Paper is on the left.
      everywhere "Don't know" = "Not sure"
      question 1 = age
      question 2 or 3 = health
        choice "poor" = "Bad"
      """,
    same_as_declared,
  )
}

test "questions aren't copies if children go on to the one for adults" with scenarios {
  expect_health(
    "",
    "question 1 = age\nquestion 2 or 3 = health\n",
    refused(
      "pairs.txt:2: a version can ask somebody two of these, so they aren't copies of one question"
    ),
  )
}
