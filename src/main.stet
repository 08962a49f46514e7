// The command line, and all of the program's input and output.
import cli
import io
import system
import ./picture
import ./readings_csv
import ./survey_file

// Turns a survey's raw soil readings into a clean picture of buried walls.
type Command =
  | clean(survey: cli.File, Clean)  // clean the readings in a survey file

data Clean {
  out: cli.File,  // the folder to save the results in
}

Command is cli.Cli
Clean is cli.Cli { out as "-o --out FOLDER" }

// The ways that a run can fail. Each one holds the message for the user.
type Failure = bad_survey(Text) | read_failed(Text) | would_overwrite(Text) | write_failed(Text)

data Output { name: Text, contents: Text }

fn clean_file(path: Path, folder: Path) {
  contents = io.read(path) catch e { fail Failure.read_failed("{e}") }
  survey = survey_file.parse(contents) catch e {
    fail Failure.bad_survey("line {e.line_number}: {e.message}")
  }

  outputs = [
    Output { name: "raw.svg", contents: picture.draw(survey, :raw) },
    Output { name: "readings.csv", contents: readings_csv.write(survey) },
  ]
  refuse_to_overwrite(path, outputs, folder)
  save(outputs, folder)
  Console.print("{survey.readings().size.with_noun("reading", "readings")}")
}

fn refuse_to_overwrite(input: Path, outputs: [Output], folder: Path) {
  for output in outputs {
    is_input = io.is_same_file(input, "{folder}/{output.name}") catch e {
      fail Failure.write_failed("{e}")
    }

    if is_input {
      fail Failure.would_overwrite("{output.name} would overwrite the survey file")
    }
  }
}

fn save(outputs: [Output], folder: Path) {
  {
    io.make_folders(folder)
    for output in outputs { io.save("{folder}/{output.name}", output.contents) }
  } catch e {
    fail Failure.write_failed("{e}")
  }
}

fn run(command: Command) {
  match command {
    :clean(file, options) => clean_file(file.path(), options.out.path())
  }
}

// Prints the message on standard error, with any control characters escaped, and returns the code.
fn report_error(exit_code: u8, message: Str) -> u8 {
  io.report(exit_code, "villa: {system.unquoted_line(message)}")
}

fn main() -> u8 {
  command = cli.read<Command>("villa") catch e { return cli.report(e) }
  run(command) catch failure {
    return match failure {
      :bad_survey(message) => report_error(1, message)
      :read_failed(message) | :would_overwrite(message) => report_error(2, message)
      :write_failed(message) => report_error(3, message)
    }
  }

  0
}
