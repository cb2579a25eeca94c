// Questions that are printed in several branches of a form.
import server/scenarios { CommandResult, run_command, write_file }
import ../main {
  all_the_same, expect_comparison, expect_declared, one_difference, refused, same_as_declared,
  with_tool,
}

const health_in_branches = """
  question 1: Are you 15 or over?
    ( ) Yes
    ( ) No
    skip to 4 if 1 is "Yes"
  question 2: Do you go to school?
    ( ) Yes
    ( ) No
  question 3: How is your health?
    ( ) Good
    ( ) Poor
    skip to end
  question 4: Did you work last week?
    ( ) Yes
    ( ) No
  question 5: How is your health?
    ( ) Good
    ( ) Poor

  """

const health_once = """
  question adult: Are you 15 or over?
    ( ) Yes
    ( ) No
  question school: Do you go to school?
    show if adult is "No"
    ( ) Yes
    ( ) No
  question work: Did you work last week?
    show if adult is "Yes"
    ( ) Yes
    ( ) No
  question health: How is your health?
    ( ) Good
    ( ) Poor

  """

// Copies by their wording

test "a question that's printed in two branches is the one that online has once" with scenarios {
  doctor = "Have you seen a doctor?\n( ) Yes\n( ) No\nshow if"
  expect_comparison(
    health_in_branches.replace("skip to end", "skip to 6")
      + "question 6: {doctor} 3 is \"Poor\" or 5 is \"Poor\"",
    "{health_once}question doctor: {doctor} health is \"Poor\"",
    all_the_same,
  )
}

test "the branches that a question is printed in can be in either order" with scenarios {
  adults_first = """
    question adult: Are you 15 or over?
      ( ) Yes
      ( ) No
    question work: Did you work last week?
      show if adult is "Yes"
      ( ) Yes
      ( ) No
    question adult_health: How is your health?
      show if adult is "Yes"
      ( ) Good
      ( ) Poor
    question school: Do you go to school?
      show if adult is "No"
      ( ) Yes
      ( ) No
    question child_health: How is your health?
      show if adult is "No"
      ( ) Good
      ( ) Poor
    """
  expect_comparison(health_in_branches, adults_first, all_the_same)
}

test "a choice that one copy has is shown by somebody who meets that copy" with scenarios {
  expect_comparison(
    health_in_branches.trim_suffix("( ) Poor\n") + "( ) Fair\n( ) Poor",
    health_once,
    one_difference("""
      Only paper offers "Fair" for "How is your health?" (paper 3 or 5, online health)
         Example respondent:
           "Are you 15 or over?" (paper 1, online adult): "Yes"
           "How is your health?" (paper 3 or 5, online health): "Fair"
         Paper path:  1 > 4 > [5] > end
         Online path: adult > work > [health] (answer not offered)
      """),
  )
}

test "who is asked a question covers all its copies" with scenarios {
  expect_comparison(health_in_branches, "{health_once}show if adult is \"Yes\"", one_difference("""
    Paper asks, but online skips, "How is your health?" (paper 3 or 5, online health)
       Paper asks it always
       Online asks it if adult is "Yes"
       Example respondent:
         "Are you 15 or over?" (paper 1, online adult): "No"
       Paper path:  1 > 2 > [3]
       Online path: adult > school > end
    """))
}

test "a wording that somebody is asked twice is paired in order" with scenarios {
  adult = "Are you 15 or over?\n( ) Yes\n( ) No\n"
  health = "How is your health?\n( ) Good\n( ) Poor\n"
  expect_comparison(
    "question 1: {adult}question 2: {health}skip to end if 1 is \"No\"\nquestion 3: {health}",
    "question adult: {adult}question health: {health}",
    one_difference("""
      Only paper has "How is your health?" (paper 3)
         Paper asks it if 1 is "Yes"
         Check the pairing: "How is your health?" is 2 questions on paper and 1 online
         Example respondent:
           "Are you 15 or over?" (paper 1, online adult): "Yes"
         Paper path:  1 > 2 > [3]
         Online path: adult > health > end
      """),
  )
}

test "routes lists each copy by itself" with scenarios {
  with_tool(() => {
    write_file("a", health_in_branches)
    listing = run_command("routes a").stdout
    expect listing.contains("3: How is your health?\n  Asked if 1 is \"No\"\n")
    expect listing.contains("5: How is your health?\n  Asked if 1 is \"Yes\"\n")
  })
}

test "an example gives no answer that only the copies for other people offer" with scenarios {
  (lunch, travel) = ("Where do you eat lunch?\nshow if", "How do you travel?\nshow if")
  expect_comparison(
    "question 1: Do you work?\n( ) Yes\n( ) No\n"
      + "question 2: {lunch} 1 is \"Yes\"\n( ) At work\n( ) At home\n"
      + "question 3: {lunch} 1 is \"No\"\n( ) At home\n"
      + "question 4: {travel} 1 is \"Yes\"\n( ) Bus\n",
    "question work: Do you work?\n( ) Yes\n( ) No\n"
      + "question t2: {travel} work is \"No\"\n( ) Bus\n( ) Car\n"
      + "question l1: {lunch} work is \"Yes\"\n( ) At work\n( ) At home\n"
      + "question l2: {lunch} work is \"No\"\n( ) At home\n"
      + "question t1: {travel} work is \"Yes\"\n( ) Bus\n",
    CommandResult {
      exit_code: 1,
      stdout: """
        1. Online asks, but paper skips, "How do you travel?" (paper 4, online t2 or t1)
           Paper asks it if 1 is "Yes"
           Online asks it always
           Example respondent:
             "Do you work?" (paper 1, online work): "No"
           Paper path:  1 > 3 > end
           Online path: work > [t2]

        2. Only online offers "Car" for "How do you travel?" (paper 4, online t2 or t1)
           Example respondent:
             "Do you work?" (paper 1, online work): "No"
             "How do you travel?" (paper 4, online t2 or t1): "Car"
           Paper path:  1 > 3 > end
           Online path: work > [t2] > l2

        Different: 2 differences found.

        """,
    },
  )
}

// Declared copies

test "declared copies can have different wordings" with scenarios {
  expect_declared(
    health_in_branches.replace("3: How is your", "3: How is this child's"),
    health_once.replace("How is your", "How is this person's"),
    "question 3 or 5 = health",
    same_as_declared,
  )
}

test "declared copies are refused if somebody can be asked two" with scenarios {
  expect_declared(
    health_in_branches.replace("skip to end", ""),
    health_once,
    "question 1 = adult\nquestion 3 or 5 = health\n",
    refused(
      "pairs.txt:2: a version can ask somebody two of these, so they aren't copies of one question"
    ),
  )
}
