// The command line. This is the only module that reads or writes anything.
import cli
import io
import system
import ./comparison
import ./copies
import ./forms { Form }
import ./interviews { Respondent }
import ./reader
import ./report { Report }

// Compares the paper and online versions of a questionnaire.
data Options {
  limit: Limit = 250_000,  // steps to spend on one piece of work
  command: Command,
}

type Limit = Int where 1 <= it <= 1_000_000_000_000

type Command =
  | compare(paper: cli.File, online: cli.File)  // report how the two versions differ
  | routes(form: cli.File)                      // say which earlier answers lead to each question

Options is cli.Cli { limit as "--limit STEPS", command as "COMMAND" }

data Trouble { message: Text }

fn read_form(file: cli.File) -> Form {
  claim if succeeds { forms.has_distinct_topics(result.questions) }

  description = io.read_text(file.path()) catch e { fail Trouble { message: e.unquoted() } }
  reader.parse(description) catch mistake {
    fail Trouble { message: "{file.path()}:{mistake.line}: {mistake.message}" }
  }
}

fn run(options: Options) -> u8 {
  // The exit code of `compare` is 0 only if the versions are the same for everybody, 1 if there's
  // an example of a difference, and 3 if there's none but something is undecided.
  claim if succeeds and options.command is :compare(..) {
    any comparison.compare(versions, _) returned findings {
      if findings.any(finding => finding.outcome is :shown(_)) {
        result == 1
      } else if findings.any(finding => finding.outcome is :undecided | :hidden) {
        result == 3
      } else {
        result == 0 and every person: Respondent {
          if versions.is_possible(person) { versions.is_same_for(person) }
        }
      }
    }
  }

  // It prints the report that the exit code came from, and nothing else.
  claim if succeeds and options.command is :compare(..) {
    any report.differences(_, _, _) returned made {
      io.printed() == made.text.bytes and result == made.verdict.exit_code
    }
  }

  written: Report = match options.command {
    :compare(paper, online) => {
      versions = copies.pair(read_form(paper), read_form(online), options.limit)
      report.differences(versions, comparison.compare(versions, options.limit), options.limit)
    }
    :routes(form) => report.routes(read_form(form), options.limit)
  }

  io.with_stdout(add => add(written.text)) catch e {
    fail Trouble { message: "the output is incomplete: {e.text()}" }
  }

  written.verdict.exit_code
}

fn main() -> u8 {
  // Unless it stops at the command line, as for `--help`, the exit code is `run`'s or 2.
  claim cli.report called or result == 2 or any run(_) returned code { code == result }

  options = cli.read<Options>("question-paths") catch e { return cli.report(e) }
  run(options) catch trouble {
    io.report(2, "question-paths: {system.unquoted_line(trouble.message)}")
  }
}
