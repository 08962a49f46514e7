// Helpers for the tests that run the `clean` command, inside main.tests' `with_tool`.
import server/scenarios { CommandResult, read_file, run_command, write_file }

// Writes out a survey file, using none of the program's code. The squares come in the layout's
// order, with their lines as they were walked. Those are a meter apart unless a side is given.
pub fn survey_text(layout: Str, squares: [List<Text>], side: Int? = none) -> Text {
  (lines, readings) = (squares[0].size, squares[0][0].words().count())
  var text = "side {side else lines}\nlines {lines}\nreadings {readings}\nlayout\n{layout}\n"
  for index, name in layout.words().list() {
    text.add("square {name}\n{squares[index].join("\n")}\n")
  }

  text
}

// A line of ground that reads 50, and meets a wall two readings wide after `start` of them.
pub fn wall_line(start: Int, readings: Size) -> Text {
  List.filled_by(readings, step => if start <= step < start + 2 { "70" } else { "50" }).join(" ")
}

// A square's 20 lines, as they were walked. `value` is given a cell's x and y from its top left.
pub fn walked_square(readings: Size, value: fn(Int, Int) -> Int) -> List<Text> {
  List.filled_by(20, y => {
    words = List.filled_by(readings, x => "{value(x, y)}")
    (if y % 2 == 0 { words } else { words.reversed() }).join(" ")
  })
}

// Cleans a survey file that has this text, into the folder that `saved` reads.
pub fn clean_text(text: Str, options: Str = "") -> CommandResult {
  write_file("site.txt", text)
  run_command("clean site.txt --out results {options}")
}

pub fn saved(name: Str) -> Text { read_file("results/{name}") else panic("it was saved") }

// What a run prints, given its table's rows and the paragraphs after them.
pub fn summary_of(
  size: Str,
  rows: [Str],
  paragraphs: [Str] = [],
  is_smoothed: Bool = false,
) -> CommandResult {
  var stdout = "Survey: {size}\n\nsquare  largest stripe  mismatch  readings tamed  lines shifted\n"
  for row in rows { stdout.add("{row}\n") }
  for paragraph in paragraphs { stdout.add("\n{paragraph}\n") }
  stdout.add("\nSaved plan.svg, removed.svg, raw.svg, readings.csv")
  stdout.add(if is_smoothed { ", smooth.svg\n" } else { "\n" })
  CommandResult { stdout }
}
