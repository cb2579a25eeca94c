// What `routes` prints.
import server/scenarios { CommandResult, run_command, write_file }
import ../main { with_tool }

test "routes says who is asked each question" with scenarios {
  with_tool(() => {
    expect run_command("routes paper") == CommandResult {
      stdout: """
        Q1: What is your name?
          Asked always
        Q2: How old are you?
          Asked always
        Q3: What is your marital status?
          Asked if Q2 >= 15
        Q4: Did you work last week?
          Asked if Q2 >= 15
        Q5: How did you get to work?
          Asked if Q2 >= 15 and Q4 is "Yes"
        Q6: Are you looking for work?
          Asked if Q2 >= 15 and Q4 is "No"
        Q7: How is your health?
          Asked always

        """,
    }
  })
}

test "routes gives each way to a question, and says if there is none" with scenarios {
  with_tool(() => {
    write_file(
      "form.txt",
      """
        question age: How old are you?
          number 0 to 120
        question travel: How do you travel?
          show if age is 15 to 64
          [ ] Bus
          [ ] Car
        question pass: Do you have a travel pass?
          show if age >= 65 or travel has "Bus"
          ( ) Yes
          ( ) No
        question school: Which school?
          show if age < 15 and travel was asked
          text
        question moved: Did you move last year?
          show if age != 0
          ( ) Yes
          ( ) No
        """,
    )
    expect run_command("routes form.txt") == CommandResult {
      stdout: """
        age: How old are you?
          Asked always
        travel: How do you travel?
          Asked if age is 15 to 64
        pass: Do you have a travel pass?
          Asked if age is 15 to 64 and travel has "Bus"
                or age >= 65
        school: Which school?
          Asked never
        moved: Did you move last year?
          Asked if age >= 1

        """,
    }
  })
}

test "routes that are too large are undecided" with scenarios {
  with_tool(() => {
    result = run_command("routes paper --limit 1")
    expect result.exit_code == 3 and result.stdout.contains("(undecided)")
  })
}
