// What the commands accept in a form, and what they refuse.
import server/scenarios { CommandResult, run_command, write_file }
import ../main { expect_comparison, refused, with_tool }
import ../testing/snippets { age_question }

// Wordings

test "a wording can't control the terminal" with scenarios {
  with_tool(() => {
    write_file("odd", "question a: A\u{1b}[2J\ntext")
    expect run_command("routes odd").stdout == "a: A\u{fffd}[2J\n  Asked always\n"
  })
}

test "a tab in a wording prints as a space" with scenarios {
  with_tool(() => {
    write_file(
      "pasted",
      """
        question 1: What do you do\twhen an advert plays?
          ( ) I skip to the next song
          skip to 3 if 1 is "I skip to the next song"
          ( ) I\tlisten
        question 2: Did you buy anything?
          ( ) Yes
          ( ) No
          skip to end
        question 3: Why do you skip?
          text
        """,
    )
    expect run_command("routes pasted") == CommandResult {
      stdout: """
        1: What do you do when an advert plays?
          Asked always
        2: Did you buy anything?
          Asked if 1 is "I listen"
        3: Why do you skip?
          Asked if 1 is "I skip to the next song"

        """,
    }
  })
}

// Rules

test "a rule that tests a later question is refused" with scenarios {
  with_tool(() => {
    write_file(
      "form.txt",
      """
        question job: What is your job?
          show if age >= 15
          text
        question age: How old are you?
          number 0 to 120
        """,
    )
    expect run_command("routes form.txt")
      == refused("form.txt:2: age hasn't been asked yet when this rule applies")
  })
}

const hours = "question 2: How many hours?\n  number 0 to 168\nquestion 3: Anything else?\n  text\n"

test "both commands refuse a skip that seems to belong to a choice" with scenarios {
  (choices, message) = each(
    ("( ) No\n    skip to 3\n  ( ) Yes", "a skip between choices would apply to everybody"),
    ("( ) Yes\n  ( ) No → Skip to 3", "a skip in a choice's wording would apply to nobody"),
  )
  command = each("routes copied", "compare copied paper", "compare paper copied")
  with_tool(() => {
    write_file("copied", "question 1: Did you work last week?\n  {choices}\n{hours}")
    expect run_command(command) == CommandResult {
      exit_code: 2,
      stderr: "question-paths: copied:3: {message}: "
        + "write `skip to 3 if 1 is \"No\"` on a line of its own\n",
    }
  })
}

fn refused_condition(place: Str) -> CommandResult {
  refused(
    "{place}: a `show if` between choices would apply to the whole question: "
      + "a single choice can't have a condition"
  )
}

test "a condition that seems to belong to a choice is refused" with scenarios {
  start = "{age_question}question status: What do you mainly do?\n"
  expect_comparison(
    "{start}  show if age >= 50\n  ( ) Working\n  ( ) Retired\n  ( ) Other\n",
    "{start}  ( ) Working\n  ( ) Retired\n    show if age >= 50\n  ( ) Other\n",
    refused_condition("b:6"),
  )
}

test "a condition among marks is refused, whatever other lines are around it" with scenarios {
  with_tool(() => {
    write_file(
      "form",
      age_question + """
        question travel: How do you travel?
          [ ] Bus
          [ ] Own car

          # Drivers only.
          show if age >= 17
          skip to end if travel has "Bus"
          [ ] Train
        question notes: Anything else?
          text
        """,
    )
    expect run_command("routes form") == refused_condition("form:8")
  })
}

test "a condition can be above the first choice or below the last" with scenarios {
  with_tool(() => {
    write_file(
      "form",
      age_question + """
        question work: Do you work?
          show if age >= 15
          ( ) Yes
          ( ) No
        question travel: How do you travel?
          [ ] Bus
          [ ] Train
          show if age >= 17
        question notes: Anything else?
          text
        """,
    )
    expect run_command("routes form") == CommandResult {
      stdout: """
        age: How old are you?
          Asked always
        work: Do you work?
          Asked if age >= 15
        travel: How do you travel?
          Asked if age >= 17
        notes: Anything else?
          Asked always

        """,
    }
  })
}
