// These tests run the real main on a simulated machine. So do those in end_to_end/, with the
// helpers that are here.
import server/scenarios { CommandResult, run_command, write_file }
import ./testing/snippets { age_question, worked }

const paper: [u8] = embed "../examples/paper.txt"
const online: [u8] = embed "../examples/online.txt"
const report_text: Str = embed "../examples/report.txt"

pub fn with_tool(scene: fn()) {
  scenarios.run(main, autostart: false, () => {
    write_file("paper", paper)
    write_file("online", online)
    scene()
  })
}

pub fn expect_comparison(on_paper: Str, on_screen: Str, expected: CommandResult) {
  with_tool(() => {
    write_file("a", on_paper)
    write_file("b", on_screen)
    expect run_command("compare a b") == expected
  })
}

pub fn expect_declared(on_paper: Str, on_screen: Str, declared: Str, expected: CommandResult) {
  with_tool(() => {
    write_file("a", on_paper)
    write_file("b", on_screen)
    write_file("pairs.txt", declared)
    expect run_command("compare a b --pairs pairs.txt") == expected
  })
}

pub const all_the_same = CommandResult {
  stdout: "Same: everybody gets the same questions in the same order, with the same choices.\n",
}

pub const same_as_declared = CommandResult {
  stdout: "Same, given the declared pairs: "
    + "everybody gets the same questions in the same order, with the same choices.\n",
}

pub fn one_difference(entry: Str) -> CommandResult {
  CommandResult { exit_code: 1, stdout: "1. {entry}\n\nDifferent: 1 difference found.\n" }
}

pub fn refused(message: Str) -> CommandResult {
  CommandResult { exit_code: 2, stderr: "question-paths: {message}\n" }
}

test "a file that can't be used is named, with exit code 2" with scenarios {
  with_tool(() => {
    write_file("bad", "question a: A\ntext\nskip to b")
    expect run_command("routes bad") == CommandResult {
      exit_code: 2,
      stderr: "question-paths: bad:3: no question has the label b\n",
    }

    expect run_command("routes x")
      == CommandResult { exit_code: 2, stderr: "question-paths: x: no such file or folder\n" }
    expect run_command("routes paper --limit 0").exit_code == 2
  })
}

test "compare reports each difference with a respondent" with scenarios {
  with_tool(() => {
    expect run_command("compare paper online")
      == CommandResult { exit_code: 1, stdout: report_text }
  })
}

test "a form is the same as itself" with scenarios {
  file = each("paper", "online")
  with_tool(() => { expect run_command("compare {file} {file}") == all_the_same })
}

test "declared questions are paired, and their paths still compared" with scenarios {
  expect_declared(
    """
      question 1: What was your age last birthday?
        number 0 to 115
        skip to end if 1 < 15
      question 2: Did you work last week?
        ( ) Yes
        ( ) No
      """,
    """
      question age: How old are you?
        number 0 to 115
      question work: Last week, did you have a job?
        show if age > 15
        ( ) Yes
        ( ) No
      """,
    "question 1 = age\nquestion 2 = work\n",
    one_difference("""
      Paper asks, but online skips, "Did you work last week?" (paper 2, online work)
         Paper asks it if 1 >= 15
         Online asks it if age >= 16
         Example respondent:
           "What was your age last birthday?" (paper 1, online age): 15
         Paper path:  1 > [2]
         Online path: age > end
      """),
  )
}

test "a pairs file that can't be used is named" with scenarios {
  expect_declared(
    "question 1: {worked}",
    "question work: {worked}",
    "\nquestion 1 = age",
    refused("pairs.txt:2: no online question has the label age"),
  )
}

test "a missing pairs file is named, an empty one is accepted, and routes takes none"
    with scenarios {
  with_tool(() => {
    expect run_command("compare paper online --pairs x") == refused("x: no such file or folder")
    write_file("x", "")
    expect run_command("--pairs x compare paper paper") == same_as_declared
    result = run_command("routes paper --pairs x")
    expect result is CommandResult { exit_code: 2, stdout: "", .. }
    expect result.stderr.contains("--pairs is only for compare")
  })
}

test "declared choices can be swapped, and conditions keep their own wordings" with scenarios {
  arrive = "In what year did you arrive?\nnumber 1910 to 2027\n"
  expect_declared(
    "question 1: Were you born in this country?\n( ) Yes\n( ) No\nskip to end if 1 is \"Yes\"\n"
      + "question 2: {arrive}",
    "question abroad: Were you born abroad?\n( ) Yes\n( ) No\n"
      + "question arrive: {arrive}show if abroad is \"No\"",
    """
      question 1 = abroad
        choice "Yes" = "No"
        choice "No" = "Yes"
      """,
    CommandResult {
      exit_code: 1,
      stdout: """
        1. Paper asks, but online skips, "In what year did you arrive?" (paper 2, online arrive)
           Paper asks it if 1 is "No"
           Online asks it if abroad is "No"
           Example respondent:
             "Were you born in this country?" (paper 1, online abroad): "No" (online "Yes")
           Paper path:  1 > [2]
           Online path: abroad > end

        2. Online asks, but paper skips, "In what year did you arrive?" (paper 2, online arrive)
           Paper asks it if 1 is "No"
           Online asks it if abroad is "No"
           Example respondent:
             "Were you born in this country?" (paper 1, online abroad): "Yes" (online "No")
           Paper path:  1 > end
           Online path: abroad > [arrive]

        Different: 2 differences found.

        """,
    },
  )
}

fn expect_marital(last_part: Str, expected: CommandResult) {
  expect_declared(
    """
      question 1: What is your marital status?
        ( ) Single
        ( ) Married
        ( ) Divorced or separated
        skip to end if 1 is not "Divorced or separated"
      question 2: In what year did you stop living together?
        number 1940 to 2027
      """,
    """
      question marital: What is your marital status?
        ( ) Never married
        ( ) Married
        ( ) Divorced
        ( ) Separated
      question parted: In what year did you stop living together?
        show if marital is "Divorced"
        number 1940 to 2027
      """,
    """
      question 1 = marital
        choice "Single" = "Never married"
        choice "Divorced or separated" = "Divorced" or "{last_part}"
      """,
    expected,
  )
}

test "the parts of a broad choice can take different paths" with scenarios {
  expect_marital("Separated", one_difference("""
    Paper asks, but online skips, "In what year did you stop living together?" (paper 2, online parted)
       Paper asks it if 1 is "Divorced or separated"
       Online asks it if marital is "Divorced"
       Example respondent:
         "What is your marital status?" (paper 1, online marital): "Divorced or separated" (online "Separated")
       Paper path:  1 > [2]
       Online path: marital > end
    """))
}

test "a declared choice that isn't offered is refused" with scenarios {
  expect_marital(
    "Living apart",
    refused(`pairs.txt:3: online marital has no choice "Living apart"`),
  )
}

test "a broad choice is marked if any of its parts is" with scenarios {
  pass = "Do you have a travel pass?\n( ) Yes\n( ) No\nshow if"
  expect_declared(
    "question 1: Which did you use? Mark all that apply.\n[ ] Bus\n[ ] Train\n"
      + "question 2: {pass} 1 has \"Bus\"",
    "question travel: Which did you use? Select all that apply.\n[ ] Public transport\n"
      + "question pass: {pass} travel has \"Public transport\"",
    "question 1 = travel\n" + `choice "Bus" or "Train" = "Public transport"`,
    one_difference("""
      Online asks, but paper skips, "Do you have a travel pass?" (paper 2, online pass)
         Paper asks it if 1 has "Bus"
         Online asks it if travel has "Public transport"
         Example respondent:
           "Which did you use? Mark all that apply." (paper 1, online travel): "Train" (online "Public transport")
         Paper path:  1 > end
         Online path: travel > [pass]
      """),
  )
}

fn expect_health(after_child: Str, declared: Str, expected: CommandResult) {
  (dont_know, not_sure) = ("( ) Don't know\n", "( ) Not sure\n")
  expect_declared(
    "question 1: What was your age last birthday?\nnumber 0 to 115\nskip to 3 if 1 >= 15\n"
      + "question 2: How is this child's health?\n( ) Good\n( ) Poor\n{dont_know}{after_child}\n"
      + "question 3: How is your health?\n( ) Good\n( ) Poor\n{dont_know}"
      + "question 4: {worked}{dont_know}",
    "question age: How old are you?\nnumber 0 to 115\n"
      + "question health: How is this person's health?\n( ) Good\n( ) Bad\n{not_sure}"
      + "question work: {worked}{not_sure}show if age > 14",
    declared,
    expected,
  )
}

test "an everywhere line applies to declared questions, and to the others" with scenarios {
  expect_health(
    "skip to end",
    """
      # Paper is on the left.
      everywhere "Don't know" = "Not sure"
      question 1 = age
      question 2 or 3 = health
        choice "poor" = "Bad"
      """,
    same_as_declared,
  )
}

test "questions aren't copies if children go on to the one for adults" with scenarios {
  expect_health(
    "",
    "question 1 = age\nquestion 2 or 3 = health\n",
    refused(
      "pairs.txt:2: a version can ask somebody two of these, so they aren't copies of one question"
    ),
  )
}

test "a repeat that's declared to be on paper only leaves the others to pair up" with scenarios {
  born = "Where were you born?\n( ) Here\n( ) Elsewhere\n"
  language = "What is your main language?\n( ) English\n"
  specify = "Please specify\ntext\n"
  expect_declared(
    "question 1: {born}skip to 3 if 1 is \"Here\"\nquestion 2: {specify}"
      + "question 3: {language}( ) Other\nskip to end if 3 is \"English\"\nquestion 4: {specify}",
    "question born: {born}question lang: {language}( ) Another language\n"
      + "question lang_other: {specify}show if lang is \"Another language\"",
    """
      paper only 2
      everywhere "English" = "Another language"
      everywhere "Other" = "Another language"
      """,
    one_difference("""
      Only paper has "Please specify" (paper 2)
         Paper asks it if 1 is "Elsewhere"
         Example respondent:
           "Where were you born?" (paper 1, online born): "Elsewhere"
         Paper path:  1 > [2]
         Online path: born > lang
      """),
  )
}

const rather_not = "( ) Prefer not to say\n"
const allow_online = "allow online \"Prefer not to say\"\n"

test "an allow line that repeats another, or names no version, is refused" with scenarios {
  (declared, message) = each(
    (
      "{allow_online}allow paper \"Prefer not to say\"\nallow online \"prefer not to say.\"\n",
      `pairs.txt:3: the online choice "prefer not to say." is allowed twice`,
    ),
    (
      "# Which version?\nallow \"Prefer not to say\"\n",
      "pairs.txt:2: expected `paper` or `online` at `\"Prefer not to say\"`",
    ),
  )
  expect_declared(
    "question 1: {worked}",
    "question work: {worked}{rather_not}",
    declared,
    refused(message),
  )
}

fn same_but_for(lines: [Str]) -> CommandResult {
  CommandResult {
    stdout: "Allowed:\n{lines.map(line => "   {line}\n").join("")}\n"
      + "Same, given the declared pairs, apart from the allowed choices.\n",
  }
}

const age_as_1 = age_question.replace("age:", "1:")
const voluntary = "Did you do any voluntary work?\n( ) Yes\n( ) No\n"

test "an allowed choice is counted, and isn't a difference" with scenarios {
  expect_declared(
    "question 1: {worked}question 2: {voluntary}",
    "question work: {worked}{rather_not}question vol: {voluntary}{rather_not}",
    allow_online,
    same_but_for([`Only online offers "Prefer not to say" for 2 questions`]),
  )
}

test "other differences are reported before what's allowed" with scenarios {
  expect_declared(
    "{age_as_1}skip to end if 1 < 15\nquestion 2: {worked}",
    "{age_question}question work: {worked}{rather_not}show if age > 15",
    allow_online,
    one_difference("""
      Paper asks, but online skips, "Did you work last week?" (paper 2, online work)
         Paper asks it if 1 >= 15
         Online asks it if age >= 16
         Example respondent:
           "How old are you?" (paper 1, online age): 15
         Paper path:  1 > [2]
         Online path: age > end

      Allowed:
         Only online offers "Prefer not to say" for 1 question
      """),
  )
}

test "a choice that's allowed online isn't allowed on paper" with scenarios {
  expect_declared(
    "question 1: {worked}{rather_not}question 2: {voluntary}",
    "question work: {worked}question vol: {voluntary}",
    allow_online,
    one_difference("""
      Only paper offers "Prefer not to say" for "Did you work last week?" (paper 1, online work)
         Example respondent:
           "Did you work last week?" (paper 1, online work): "Prefer not to say"
         Paper path:  [1] > 2
         Online path: [work] (answer not offered)
      """),
  )
}

test "what's allowed is in the file's order and wording, with copies counted once" with scenarios {
  health = "How is your health?\n( ) Good\n( ) Poor\n"
  travel = "How do you travel?\n[ ] Bus\n[ ] Train\n"
  expect_declared(
    "{age_as_1}question 2: {health}show if 1 < 15\n"
      + "question 3: {health}( ) Not applicable\nshow if 1 >= 15\nquestion 4: {travel}",
    "{age_question}question child: {health}{rather_not}show if age < 15\n"
      + "question adult: {health}{rather_not}show if age >= 15\n"
      + "question travel: {travel}[ ] PREFER NOT TO SAY.",
    "allow paper \"not applicable\"\nallow online \"Other\"\n{allow_online}",
    same_but_for([
      `Only paper offers "not applicable" for 1 question`,
      `Only online offers "Prefer not to say" for 2 questions`,
    ]),
  )
}

test "a choice isn't covered where a line has paired it" with scenarios {
  expect_declared(
    "question 1: {worked}( ) Refused\nquestion 2: Marital status\n( ) Single\n( ) Married",
    "question work: {worked}{rather_not}"
      + "question marital: Are you married?\n( ) Never married\n( ) Married\n{rather_not}",
    """
      question 2 = marital
      allow online "Prefer not to say"
        choice "Single" = "Never married"
      everywhere "Refused" = "Prefer not to say"
      """,
    same_but_for([`Only online offers "Prefer not to say" for 1 question`]),
  )
}

test "an allow line that covers nothing isn't mentioned" with scenarios {
  expect_declared(
    "question 1: {worked}{rather_not}",
    "question work: {worked}{rather_not}",
    allow_online,
    same_as_declared,
  )
}

test "allowing a choice doesn't hide that it leads somewhere else" with scenarios {
  (on_paper, on_screen) = each(
    ("", `skip to end if work is "Prefer not to say"`),
    (`skip to end if 1 is "No"`, `skip to end if work is not "Yes"`),
  )
  expect_declared(
    "question 1: {worked}{on_paper}\nquestion 2: {voluntary}",
    "question work: {worked}{rather_not}{on_screen}\nquestion vol: {voluntary}",
    allow_online,
    CommandResult {
      exit_code: 3,
      stdout: """
        These possible differences are undecided, as a missing answer comes first:
           Paper asks, but online skips, "Did you do any voluntary work?" (paper 2, online vol)

        Allowed:
           Only online offers "Prefer not to say" for 1 question

        Undecided: 0 differences found, 1 undecided.

        """,
    },
  )
}

test "the versions are the same if both rules send an allowed choice the same way" with scenarios {
  expect_declared(
    "question 1: {worked}skip to end if 1 is not \"Yes\"\nquestion 2: {voluntary}",
    "question work: {worked}{rather_not}question vol: {voluntary}show if work is \"Yes\"",
    allow_online,
    same_but_for([`Only online offers "Prefer not to say" for 1 question`]),
  )
}

test "a skip and a condition that part only for an allowed choice are undecided" with scenarios {
  expect_declared(
    """
      question 1: Do you work?
        ( ) Yes
        ( ) No
        skip to end if 1 is "No"
      question 2: What is your job?
        text
      """,
    """
      question work: Do you work?
        ( ) Yes
        ( ) No
        ( ) Prefer not to say
      question job: What is your job?
        show if work is "Yes"
        text
      """,
    allow_online,
    CommandResult {
      exit_code: 3,
      stdout: """
        These possible differences are undecided, as a missing answer comes first:
           Paper asks, but online skips, "What is your job?" (paper 2, online job)

        Allowed:
           Only online offers "Prefer not to say" for 1 question

        Undecided: 0 differences found, 1 undecided.

        """,
    },
  )
}
