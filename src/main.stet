// The command line, and all of the program's input and output.
import cli
import io
import system
import ./cleaning
import ./corrections
import ./corrections_file
import ./picture
import ./practice
import ./readings_csv
import ./smoothing
import ./summary
import ./survey { Survey }
import ./survey_file

// Turns a survey's raw soil readings into a clean picture of buried walls.
type Command =
  | clean(survey: cli.File, Clean)  // clean the readings in a survey file
  | practice(Practice)              // invent a site, survey it badly, and clean that

data Clean {
  out: cli.File,                                 // the folder to save the results in
  skip: List<cleaning.Step>,                     // leave a step out
  max_shift: Size = cleaning.default_max_shift,  // the most readings that a line may be moved by
  corrections: cli.File?,                        // a file of corrections to make by hand
  smooth: Bool,                                  // also save a smoother plan, for printing
}

data Practice {
  out: cli.File,  // the folder to save the site and the results in
  seed: Int = 1,  // each number gives a different site
}

Command is cli.Cli

Clean is cli.Cli {
  out as "-o --out FOLDER", skip as "--skip STEP", corrections as "--corrections FILE"
}

Practice is cli.Cli { out as "-o --out FOLDER" }

// The ways that a run can fail. Each one holds the message for the user.
type Failure = mistake(Text) | read_failed(Text) | would_overwrite(Text) | write_failed(Text)

data Output { name: Text, contents: Text }
data Results { summary: Text, outputs: List<Output> }

fn Output.path_in(self, folder: Path) -> Path { "{folder}/{@name}" }

fn clean_file(
  path: Path,
  corrections_path: Path?,
  options: cleaning.Options,
  wants_smooth: Bool,
  folder: Path,
) {
  // Nothing is saved to a place until it's been found not to be either of the user's files.
  claim before io.save(target, _, _) { io.is_same_file(path, target) returned false }
  claim before io.save(target, _, _) {
    if corrections_path is some(file) { io.is_same_file(file, target) returned false }
  }

  claim never uses files except [files.read, io.make_folders, io.save]

  // A mistake in either file gives no results.
  claim before io.save(_, _, _) { survey_file.parse returned _ }
  claim before io.save(_, _, _) {
    corrections_path is none or (corrections_file.parse returned _ and corrections.apply returned _)
  }

  // What's cleaned is the survey that was read, with the options that were given.
  claim before cleaning.clean(entered, used) {
    used == options and last survey_file.parse returned parsed and identical(parsed, entered)
  }

  // Smoothing adds one file at the end, and leaves the others as they were made without it.
  claim before deliver(delivered, _) {
    last present returned plain
      and delivered.outputs.size == plain.outputs.size + (if wants_smooth { 1 } else { 0 })
      and delivered.outputs[..plain.outputs.size] == plain.outputs
  }

  contents = io.read(path) catch e { fail Failure.read_failed("{e}") }
  survey = survey_file.parse(contents) catch e {
    fail Failure.mistake("line {e.line_number}: {e.message}")
  }

  var cleaned = cleaning.clean(survey, options)
  if corrections_path is some(file) { correct(edit cleaned, file) }

  var results = present(survey, cleaned)
  if wants_smooth { results.add_smooth_plan(cleaned) }

  refuse_to_overwrite(path, "survey", results.outputs, folder)
  if corrections_path is some(file) {
    refuse_to_overwrite(file, "corrections", results.outputs, folder)
  }

  deliver(results, folder)
}

fn correct(edit cleaned: Survey, path: Path) {
  contents = io.read(path) catch e { fail Failure.read_failed("{e}") }
  {
    written = corrections_file.parse(contents, cleaned)
    corrections.apply(edit cleaned, written)
  } catch e {
    fail Failure.mistake("corrections line {e.line_number}: {e.message}")
  }
}

fn clean_practice_site(seed: Int, folder: Path) {
  site = practice.invent(seed)
  var results = present(site.survey, cleaning.clean(site.survey))
  results.outputs.push(Output { name: "practice.txt", contents: survey_file.write(site.survey) })
  results.outputs.push(Output { name: "truth.svg", contents: picture.draw(site.truth, :truth) })
  deliver(results, folder)
}

fn present(entered: Survey, cleaned: Survey) -> Results {
  Results {
    summary: summary.write(cleaned),
    outputs: [
      Output { name: "plan.svg", contents: picture.draw(cleaned, :plan) },
      Output { name: "removed.svg", contents: picture.draw(cleaned, :removed) },
      Output { name: "raw.svg", contents: picture.draw(entered, :raw) },
      Output { name: "readings.csv", contents: readings_csv.write(cleaned) },
    ],
  }
}

fn Results.add_smooth_plan(edit self, cleaned: Survey) {
  @summary.add(summary.gaps_note(smoothing.count_gaps(cleaned)))
  @outputs.push(Output { name: "smooth.svg", contents: picture.draw(cleaned, :smooth) })
}

fn refuse_to_overwrite(input: Path, kind: Str, outputs: [Output], folder: Path) {
  for at, output in outputs {
    invariant every earlier in outputs[..at] {
      io.is_same_file(input, earlier.path_in(folder)) returned false
    }

    is_input = io.is_same_file(input, output.path_in(folder)) catch e {
      fail Failure.write_failed("{e}")
    }

    if is_input {
      fail Failure.would_overwrite("{output.name} would overwrite the {kind} file")
    }
  }
}

fn deliver(results: Results, folder: Path) {
  {
    io.make_folders(folder)
    for output in results.outputs { io.save(output.path_in(folder), output.contents) }
  } catch e {
    fail Failure.write_failed("{e}")
  }

  Console.print(results.summary)
  Console.print("Saved {results.outputs.map(output => output.name).join(", ")}")
}

fn run(command: Command) {
  match command {
    :clean(file, clean) => {
      options = cleaning.Options { skipped: clean.skip, max_shift: clean.max_shift }
      clean_file(file.path(), clean.corrections?.path(), options, clean.smooth, clean.out.path())
    }
    :practice(options) => clean_practice_site(options.seed, options.out.path())
  }
}

// Prints the message on standard error, with any control characters escaped, and returns the code.
fn report_error(exit_code: u8, message: Str) -> u8 {
  io.report(exit_code, "villa: {system.unquoted_line(message)}")
}

fn main() -> u8 {
  command = cli.read<Command>("villa") catch e { return cli.report(e) }
  run(command) catch failure {
    return match failure {
      :mistake(message) => report_error(1, message)
      :read_failed(message) | :would_overwrite(message) => report_error(2, message)
      :write_failed(message) => report_error(3, message)
    }
  }

  0
}
