// These tests run the real main on a simulated machine.
import server/scenarios { CommandResult, run_command, write_file }

const paper: [u8] = embed "../examples/paper.txt"
const online: [u8] = embed "../examples/online.txt"
const report_text: Str = embed "../examples/report.txt"

fn with_tool(scene: fn()) {
  scenarios.run(main, autostart: false, () => {
    write_file("paper", paper)
    write_file("online", online)
    scene()
  })
}

test "routes says who is asked each question" with scenarios {
  with_tool(() => {
    expect run_command("routes paper") == CommandResult {
      stdout: """
        Q1: What is your name?
          Asked always
        Q2: How old are you?
          Asked always
        Q3: What is your marital status?
          Asked if Q2 >= 15
        Q4: Did you work last week?
          Asked if Q2 >= 15
        Q5: How did you get to work?
          Asked if Q2 >= 15 and Q4 is "Yes"
        Q6: Are you looking for work?
          Asked if Q2 >= 15 and Q4 is "No"
        Q7: How is your health?
          Asked always

        """,
    }
  })
}

test "routes that are too large are undecided" with scenarios {
  with_tool(() => {
    result = run_command("routes paper --limit 1")
    expect result.exit_code == 3 and result.stdout.contains("(undecided)")
  })
}

test "a file that can't be used is named, with exit code 2" with scenarios {
  with_tool(() => {
    write_file("bad", "question a: A\ntext\nskip to b")
    expect run_command("routes bad") == CommandResult {
      exit_code: 2,
      stderr: "question-paths: bad:3: no question has the label b\n",
    }

    expect run_command("routes x")
      == CommandResult { exit_code: 2, stderr: "question-paths: x: no such file or folder\n" }
    expect run_command("routes paper --limit 0").exit_code == 2
  })
}

test "a wording can't control the terminal" with scenarios {
  with_tool(() => {
    write_file("odd", "question a: A\u{1b}[2J\ntext")
    expect run_command("routes odd").stdout == "a: A\u{fffd}[2J\n  Asked always\n"
  })
}

test "compare reports each difference with a respondent" with scenarios {
  with_tool(() => {
    expect run_command("compare paper online")
      == CommandResult { exit_code: 1, stdout: report_text }
  })
}

test "a form is the same as itself" with scenarios {
  file = each("paper", "online")
  with_tool(() => {
    expect run_command("compare {file} {file}") == CommandResult {
      stdout: "Same: everybody gets the same questions and choices, in the same order.\n",
    }
  })
}

test "a comparison that's too large is undecided" with scenarios {
  with_tool(() => {
    result = run_command("compare paper paper --limit 1")
    expect result.exit_code == 3
    expect result.stdout.starts_with("Undecided, because they're too large to check")
    expect result.stdout.contains("\nUndecided: 0 differences found, ")
  })
}

test "a long run of questions is shown by its ends" with scenarios {
  start = List.filled_by(9, n => "question q{n}: Q{n}\ntext\n").join("")
  with_tool(() => {
    write_file("a", start)
    write_file("b", "{start}show if not q0 was asked")
    expect run_command("compare a b").stdout.contains("""
      Example respondent: anybody
         Paper path:  q0 through q7 > [q8]
         Online path: q0 through q7 > end
      """)
  })
}
