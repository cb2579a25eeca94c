// The command line. This is the only module that reads or writes anything.
import cli
import io
import system
import ./comparison
import ./forms { Form }
import ./interviews { Respondent }
import ./lines { Mistake }
import ./meaning_of_same { is_possible, is_same_for }
import ./pairing { Paired }
import ./pairs_file
import ./reader
import ./report { Report }
import ./versions { Both }

// Compares the paper and online versions of a questionnaire.
data Options {
  limit: Limit = 250_000,  // steps to spend on one piece of work
  pairs: cli.File?,        // for compare, the questions and choices that are declared the same
  command: Command,
} where pairs is none or command is :compare(..), "--pairs is only for compare"

type Limit = Int where 1 <= it <= 1_000_000_000_000

type Command =
  | compare(paper: cli.File, online: cli.File)  // report how the two versions differ
  | routes(form: cli.File)                      // say which earlier answers lead to each question

Options is cli.Cli {
  limit as "--limit STEPS", pairs as "--pairs FILE", command as "COMMAND"
}

data Trouble { message: Text }

fn read_text(file: cli.File) -> Text {
  io.read_text(file.path()) catch e { fail Trouble { message: e.unquoted() } }
}

fn trouble_in(file: cli.File, mistake: Mistake) -> Trouble {
  Trouble { message: "{file.path()}:{mistake.line}: {mistake.message}" }
}

fn read_form(file: cli.File) -> Form {
  claim if succeeds { forms.has_distinct_topics(result.questions) }

  description = read_text(file)
  reader.parse(description) catch mistake { fail trouble_in(file, mistake) }
}

fn pair_as_declared(file: cli.File, read: Both<Form>, limit: Size) -> Paired {
  description = read_text(file)
  pairing.as_declared(read, pairs_file.parse(description, read), limit) catch mistake {
    fail trouble_in(file, mistake)
  }
}

fn run(options: Options) -> u8 {
  // The exit code of `compare` is 0 only if the versions are the same for everybody, but for the
  // allowed choices, 1 if there's an example of a difference, and 3 if there's none but something
  // is undecided.
  claim if succeeds and options.command is :compare(..) {
    any comparison.compare(versions, _) returned findings {
      if findings.any(finding => finding.outcome is :shown(_)) {
        result == 1
      } else if findings.any(finding => finding.outcome is :undecided | :hidden) {
        result == 3
      } else {
        result == 0 and every person: Respondent {
          if is_possible(versions, person) { is_same_for(versions, person) }
        }
      }
    }
  }

  // It prints the report that the exit code came from, and nothing else.
  claim if succeeds and options.command is :compare(..) {
    any report.differences(_, _, _) returned made {
      io.printed() == made.text.bytes and result == made.verdict.exit_code
    }
  }

  output: Report = match options.command {
    :compare(paper, online) => {
      read = Both { paper: read_form(paper), online: read_form(online) }
      paired = if options.pairs is some(file) {
        pair_as_declared(file, read, options.limit)
      } else {
        pairing.by_wording(read, options.limit)
      }

      findings = comparison.compare(paired.versions, options.limit)
      report.differences(paired, findings, options.limit)
    }
    :routes(form) => report.routes(read_form(form), options.limit)
  }

  io.with_stdout(add => add(output.text)) catch e {
    fail Trouble { message: "the output is incomplete: {e.text()}" }
  }

  output.verdict.exit_code
}

fn main() -> u8 {
  // Unless it stops at the command line, as for `--help`, the exit code is `run`'s or 2.
  claim cli.report called or result == 2 or any run(_) returned code { code == result }

  options = cli.read<Options>("question-paths") catch e { return cli.report(e) }
  run(options) catch trouble {
    io.report(2, "question-paths: {system.unquoted_line(trouble.message)}")
  }
}
