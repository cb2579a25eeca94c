// What `compare` prints for each kind of difference.
import server/scenarios { CommandResult, run_command, write_file }
import ../main { all_the_same, expect_comparison, one_difference, with_tool }
import ../testing/snippets { age_question }

// Skipped and missing questions

test "a long run of questions is shown by its ends" with scenarios {
  start = List.filled_by(9, n => "question q{n}: Q{n}\ntext\n").join("")
  with_tool(() => {
    write_file("a", start)
    write_file("b", "{start}show if not q0 was asked")
    expect run_command("compare a b").stdout.contains("""
      Example respondent: anybody
         Paper path:  q0 through q7 > [q8]
         Online path: q0 through q7 > end
      """)
  })
}

test "a question that takes another kind of answer is pointed out" with scenarios {
  with_tool(() => {
    write_file("a", "question 1: Age\nnumber 0 to 120")
    write_file("b", "question age: Age\n( ) Young\n( ) Old")
    expect run_command("compare a b").stdout.contains("""
      Only paper has "Age" (paper 1)
         Paper asks it always
         Online age has the same wording, but takes one choice
      """)
  })
}

test "a question with another kind of answer is missing from each version" with scenarios {
  expect_comparison(
    """
      question 1: First name
        text
      question 2: Last name
        text
      question 3: Street
        text
      question 4: Town
        text
      question 5: Postcode
        text
      question 6: Telephone
        text
      question 7: How many rooms?
        number 1 to 20
      """,
    """
      question a1: First name
        text
      question a2: Last name
        text
      question a3: Street
        text
      question a4: Town
        text
      question a5: Postcode
        text
      question a6: Telephone
        text
      question rooms: How many rooms?
        ( ) Up to 3
        ( ) More
      """,
    CommandResult {
      exit_code: 1,
      stdout: """
        1. Only online has "How many rooms?" (online rooms)
           Online asks it always
           Paper 7 has the same wording, but takes a number
           Example respondent: anybody
           Paper path:  1 through 6 > 7
           Online path: a1 through a6 > [rooms]

        2. Only paper has "How many rooms?" (paper 7)
           Paper asks it always
           Online rooms has the same wording, but takes one choice
           Example respondent: anybody
           Paper path:  1 through 6 > [7]
           Online path: a1 through a6 > rooms

        Different: 2 differences found.

        """,
    },
  )
}

// Missing answers

test "numbers that only one version accepts are reported" with scenarios {
  with_tool(() => {
    write_file("a", "question 1: Age\nnumber -9223372036854775808 to 9223372036854775807")
    write_file("b", "question age: Age\nnumber 0 to 99")
    output = run_command("compare a b").stdout
    expect output.contains("1. Only paper offers -9223372036854775808 to -1 for")
    expect output.contains("2. Only paper offers 100 to 9223372036854775807 for")
  })
}

test "a report gives one missing number by itself, and says when nothing is marked" with scenarios {
  expect_comparison(
    """
      question 1: How many hours?
        number 0 to 100
      question 2: How do you travel?
        [ ] Bus
        [ ] Car
        skip to end if not 2 has one of "Bus", "Car"
      question 3: How long does it take?
        text
      """,
    """
      question hours: How many hours?
        number 0 to 99
      question travel: How do you travel?
        [ ] Bus
        [ ] Car
      question time: How long does it take?
        text
      """,
    CommandResult {
      exit_code: 1,
      stdout: """
        1. Only paper offers 100 for "How many hours?" (paper 1, online hours)
           Example respondent:
             "How many hours?" (paper 1, online hours): 100
           Paper path:  [1] > 2
           Online path: [hours] (answer not offered)

        2. Online asks, but paper skips, "How long does it take?" (paper 3, online time)
           Paper asks it if not 2 has "Bus" and 2 has "Car"
                         or 2 has "Bus"
           Online asks it always
           Example respondent:
             "How do you travel?" (paper 2, online travel): nothing marked
           Paper path:  1 > 2 > end
           Online path: hours > travel > [time]

        Different: 2 differences found.

        """,
    },
  )
}

// Changes of order

test "questions in another order are reported" with scenarios {
  with_tool(() => {
    write_file("a", "question a: A\ntext\nquestion b: B\ntext")
    write_file("b", "question b: B\ntext\nquestion a: A\ntext")
    expect run_command("compare a b").stdout == """
      1. Paper asks "A" (paper a, online a) before "B" (paper b, online b), but online after
         Example respondent: anybody
         Paper path:  [a] > [b]
         Online path: [b] > [a]

      Different: 1 difference found.

      """
  })
}

test "a moved question is reported once, even if two sections are swapped too" with scenarios {
  born = "question born: Where were you born?\ntext\n"
  (child, adult) = ("show if age < 15\ntext\n", "show if age >= 15\ntext\n")
  children = "question school: Which school?\n{child}question class: Which class?\n{child}"
  adults = "question job: What is your job?\n{adult}question boss: Who is your employer?\n{adult}"
    + "question pay: How are you paid?\n{adult}"
  expect_comparison(
    age_question + born + children + adults,
    age_question + adults + children + born,
    one_difference("""
      Paper asks "Where were you born?" (paper born, online born) before "Which school?" (paper school, online school), but online after
         Example respondent:
           "How old are you?" (paper age, online age): 14
         Paper path:  age > [born] > [school]
         Online path: age > [school] > class > [born]
      """),
  )
}

test "two sections that change places around a question are one difference" with scenarios {
  expect_comparison(
    """
      question age: How old are you?
        number 0 to 120
      question school: Which school?
        show if age < 15
        text
      question class: Which class?
        show if age < 15
        text
      question born: Where were you born?
        text
      question job: What is your job?
        show if age >= 15
        text
      question pay: How are you paid?
        show if age >= 15
        text
      """,
    """
      question age: How old are you?
        number 0 to 120
      question job: What is your job?
        show if age >= 15
        text
      question pay: How are you paid?
        show if age >= 15
        text
      question born: Where were you born?
        text
      question school: Which school?
        show if age < 15
        text
      question class: Which class?
        show if age < 15
        text
      """,
    CommandResult {
      exit_code: 1,
      stdout: """
        1. Paper asks "Which school?" (paper school, online school) before "Where were you born?" (paper born, online born), but online after
           Example respondent:
             "How old are you?" (paper age, online age): 14
           Paper path:  age > [school] > class > [born]
           Online path: age > [born] > [school]

        Different: 1 difference found.

        """,
    },
  )
}

// What isn't a difference

test "the conclusion doesn't say that choices are in the same order" with scenarios {
  with_tool(() => {
    write_file("a", "question a: Health\n( ) Good\n( ) Poor")
    write_file("b", "question a: Health\n( ) Poor\n( ) Good")
    expect run_command("compare a b") == all_the_same
  })
}

test "a question that nobody is asked is mentioned, but isn't a difference" with scenarios {
  with_tool(() => {
    write_file("a", "question a: A\ntext")
    write_file("b", "question a: A\ntext\nskip to end\nquestion b: B\ntext")
    result = run_command("compare a b")
    expect result.exit_code == 0
    expect result.stdout.contains("of nobody:\n   Only online has \"B\" (online b)\n\nSame")
  })
}

test "versions are the same despite their typesetting, and a question that nobody is asked"
    with scenarios {
  expect_comparison(
    """
      question 1: What’s your age group?
        ( ) 15–64
        ( ) 65 or over
      """,
    """
      question group: WHAT'S YOUR AGE GROUP
        ( ) 65 or over.
        ( ) 15 - 64
        skip to end
      question old: Any comments?
        text
      """,
    CommandResult {
      stdout: """
        Harmless, because that version asks the question of nobody:
           Only online has "Any comments?" (online old)

        Same: everybody gets the same questions in the same order, with the same choices.

        """,
    },
  )
}

// What's undecided

test "a comparison that's too large is undecided" with scenarios {
  with_tool(() => {
    result = run_command("compare paper paper --limit 1")
    expect result.exit_code == 3
    expect result.stdout.starts_with(
      "These possible differences are undecided, as they're too large"
    )
    expect result.stdout.contains("\nUndecided: 0 differences found, ")
  })
}

test "a difference is reported beside those that are too large" with scenarios {
  start = """
    question age: How old are you?
      number 0 to 120
    question check: Have you had your check-up?
      show if age = 40 or age = 45 or age = 50 or age = 55 or age = 60 or age = 65 or age = 70 or age = 75
      ( ) Yes
      ( ) No

    """
  with_tool(() => {
    write_file("paper.txt", start)
    write_file("online.txt", "{start}question mail: What is your email?\n  text\n")
    expect run_command("--limit 3 compare paper.txt online.txt") == CommandResult {
      exit_code: 1,
      stdout: """
        1. Only online has "What is your email?" (online mail)
           Online asks it always
           Example respondent:
             "How old are you?" (paper age, online age): 0
           Paper path:  age > end
           Online path: age > [mail]

        These possible differences are undecided, as they're too large (see --limit):
           Paper asks, but online skips, "Have you had your check-up?" (paper check, online check)
           Online asks, but paper skips, "Have you had your check-up?" (paper check, online check)

        Different: 1 difference found, 2 undecided.

        """,
    }
  })
}

test "a possible difference that nobody can get to is undecided" with scenarios {
  with_tool(() => {
    write_file("a", "question a: A\n( ) Yes\nquestion b: B\ntext")
    write_file("b", "question a: A\n( ) Y\nskip to end\nquestion b: B\ntext")
    expect run_command("compare a b").stdout.ends_with("""
      These possible differences are undecided, as a missing answer comes first:
         Paper asks, but online skips, "B" (paper b, online b)

      Different: 2 differences found, 1 undecided.

      """)
  })
}
