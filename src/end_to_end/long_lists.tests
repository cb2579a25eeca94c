// A list of items, with a follow-up for each.
import server/scenarios { CommandResult, run_command, write_file }
import ../main { all_the_same, expect_comparison, one_difference, with_tool }

// People mark what they've had, and are asked of each whether they still have it.
fn illnesses(count: Int) -> Text {
  marks = List.filled_by(count, n => "[ ] Illness {n + 1}\n")
  follow_ups = List.filled_by(count, n => {
    "question s{n + 1}: Do you still have illness {n + 1}?\n"
      + "show if had has \"Illness {n + 1}\"\n( ) Yes\n( ) No\n"
  })

  "question had: Which of these have you ever had?\n{marks.join("")}{follow_ups.join("")}"
    + "question health: How is your health?\n( ) Good\n( ) Poor\n"
}

const limits = "question limits: Does your illness limit what you do?\n( ) Yes\n( ) No\n"

fn illnesses_by_skip(count: Int) -> Text {
  none_left = List.filled_by(count, n => "s{n + 1} is not \"Yes\"").join(" and ")
  "{illnesses(count)}skip to end if {none_left}\n{limits}"
}

// The rule leaves out the illnesses after the first `tested`.
fn illnesses_by_condition(count: Int, tested: Int) -> Text {
  any_left = List.filled_by(tested, n => "s{tested - n} is \"Yes\"").join(" or ")
  "{illnesses(count)}{limits}show if {any_left}\n"
}

test "a list of illnesses with follow-ups is the same as itself" with scenarios {
  expect_comparison(illnesses_by_condition(17, 17), illnesses_by_condition(17, 17), all_the_same)
}

test "a list of 40 is the same by a skip and by a condition" with scenarios {
  expect_comparison(illnesses_by_skip(40), illnesses_by_condition(40, 40), all_the_same)
}

test "an illness that one version's rule leaves out is found" with scenarios {
  all = List.filled_by(39, n => "s{n + 1}").join(", ")
  expect_comparison(
    illnesses_by_skip(40),
    illnesses_by_condition(40, 39),
    one_difference("""
      Paper asks, but online skips, "Does your illness limit what you do?" (paper limits, online limits)
         Paper asks it in too many cases to list, depending on had, {all}, s40
         Online asks it in too many cases to list, depending on had, {all}
         Example respondent:
           "Which of these have you ever had?" (paper had, online had): "Illness 40"
           "Do you still have illness 40?" (paper s40, online s40): "Yes"
         Paper path:  had > s40 > health > [limits]
         Online path: had > s40 > health > end
      """),
  )
}

test "routes works out a list of illnesses" with scenarios {
  follow_ups = List.filled_by(25, n => {
    "s{n + 1}: Do you still have illness {n + 1}?\n  Asked if had has \"Illness {n + 1}\"\n"
  })

  all = List.filled_by(25, n => "s{n + 1}").join(", ")
  with_tool(() => {
    write_file("form", illnesses_by_skip(25))
    expect run_command("routes form") == CommandResult {
      stdout: "had: Which of these have you ever had?\n  Asked always\n{follow_ups.join("")}"
        + "health: How is your health?\n  Asked always\n"
        + "limits: Does your illness limit what you do?\n"
        + "  Asked in too many cases to list, depending on had, {all}\n",
    }
  })
}
