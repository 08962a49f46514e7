// The command line, and all of the program's input and output.
import cli
import io
import system
import ./survey_file

// Turns a survey's raw soil readings into a clean picture of buried walls.
type Command =
  | clean(survey: cli.File)  // clean the readings in a survey file

Command is cli.Cli

// The ways that a run can fail. Each one holds the message for the user.
type Failure = bad_survey(Text) | read_failed(Text)

fn clean_file(path: Path) {
  contents = io.read(path) catch e { fail Failure.read_failed("{e}") }
  survey = survey_file.parse(contents) catch e {
    fail Failure.bad_survey("line {e.line_number}: {e.message}")
  }

  Console.print("{survey.readings().size.with_noun("reading", "readings")}")
}

fn run(command: Command) {
  match command {
    :clean(file) => clean_file(file.path())
  }
}

// Prints the message on standard error, with any control characters escaped, and returns the code.
fn report_error(exit_code: u8, message: Str) -> u8 {
  io.report(exit_code, "villa: {system.unquoted_line(message)}")
}

fn main() -> u8 {
  command = cli.read<Command>("villa") catch e { return cli.report(e) }
  run(command) catch failure {
    return match failure {
      :bad_survey(message) => report_error(1, message)
      :read_failed(message) => report_error(2, message)
    }
  }

  0
}
