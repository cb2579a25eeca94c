// These tests run the real main on a simulated machine. So do those in end_to_end/, with the
// helpers that are here.
import server/scenarios { CommandResult, run_command, write_file }
import ./testing/snippets { worked }

const paper: [u8] = embed "../examples/paper.txt"
const online: [u8] = embed "../examples/online.txt"
const report_text: Str = embed "../examples/report.txt"
const readme: Str = embed "../README.md"

pub fn with_tool(scene: fn()) {
  scenarios.run(main, autostart: false, () => {
    write_file("paper", paper)
    write_file("online", online)
    scene()
  })
}

pub fn expect_comparison(on_paper: Str, on_screen: Str, expected: CommandResult) {
  with_tool(() => {
    write_file("a", on_paper)
    write_file("b", on_screen)
    expect run_command("compare a b") == expected
  })
}

pub fn expect_declared(on_paper: Str, on_screen: Str, declared: Str, expected: CommandResult) {
  with_tool(() => {
    write_file("a", on_paper)
    write_file("b", on_screen)
    write_file("pairs.txt", declared)
    expect run_command("compare a b --pairs pairs.txt") == expected
  })
}

pub const all_the_same = CommandResult {
  stdout: "Same: everybody gets the same questions in the same order, with the same choices.\n",
}

pub const same_as_declared = CommandResult {
  stdout: "Same, given the declared pairs: "
    + "everybody gets the same questions in the same order, with the same choices.\n",
}

pub fn one_difference(entry: Str) -> CommandResult {
  CommandResult { exit_code: 1, stdout: "1. {entry}\n\nDifferent: 1 difference found.\n" }
}

pub fn refused(message: Str) -> CommandResult {
  CommandResult { exit_code: 2, stderr: "question-paths: {message}\n" }
}

test "a file that can't be used is named, with exit code 2" with scenarios {
  with_tool(() => {
    write_file("bad", "question a: A\ntext\nskip to b")
    expect run_command("routes bad") == CommandResult {
      exit_code: 2,
      stderr: "question-paths: bad:3: no question has the label b\n",
    }

    expect run_command("routes x")
      == CommandResult { exit_code: 2, stderr: "question-paths: x: no such file or folder\n" }
    expect run_command("routes paper --limit 0").exit_code == 2
  })
}

test "compare reports each difference with a respondent" with scenarios {
  with_tool(() => {
    expect run_command("compare paper online")
      == CommandResult { exit_code: 1, stdout: report_text }
  })
}

// Returns the text of each indented block in README.md.
fn readme_blocks() -> List<Text> {
  readme.split_text("\n\n").chunks_by(part => part.starts_with("    ")).filter_map(parts => {
    block = parts.join("\n\n")
    (try block.strip_prefix("    ")).replace("\n    ", "\n") + "\n"
  })
}

test "the first comparison in README.md runs as it's shown" with scenarios {
  [on_paper, on_screen, commands, compared, routes, ..] = readme_blocks() else panic("it has five")
  with_tool(() => {
    write_file("paper.txt", on_paper)
    write_file("online.txt", on_screen)
    expect run_command(commands.trim_prefix("stet build\ntmp/main ").trim())
      == CommandResult { exit_code: 1, stdout: compared }
    expect run_command("routes paper.txt") == CommandResult { stdout: routes }
  })
}

test "a form is the same as itself" with scenarios {
  file = each("paper", "online")
  with_tool(() => { expect run_command("compare {file} {file}") == all_the_same })
}

test "a pairs file that can't be used is named" with scenarios {
  expect_declared(
    "question 1: {worked}",
    "question work: {worked}",
    "\nquestion 1 = age",
    refused("pairs.txt:2: no online question has the label age"),
  )
}

test "a missing pairs file is named, an empty one is accepted, and routes takes none"
    with scenarios {
  with_tool(() => {
    expect run_command("compare paper online --pairs x") == refused("x: no such file or folder")
    write_file("x", "")
    expect run_command("--pairs x compare paper paper") == same_as_declared
    result = run_command("routes paper --pairs x")
    expect result is CommandResult { exit_code: 2, stdout: "", .. }
    expect result.stderr.contains("--pairs is only for compare")
  })
}
