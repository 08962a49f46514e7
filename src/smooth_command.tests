// These tests run `clean --smooth`, and look at what it prints and saves.
import server/scenarios { CommandResult, read_file, run_command, write_file }
import ./commands { clean_text, saved, summary_of, survey_text, wall_line }
import ./main { small_survey, with_tool }

const in_step = [5, 5, 5, 5, 5, 5]
const fourth_line_late = [5, 5, 5, 7, 5, 5]
const first_line_early = [3, 5, 5, 5, 5, 5]
const shifts_by_hand = "--skip stagger --corrections hand.txt --smooth"

// Cleans squares of six lines, each of which meets a wall after the given number of its 12
// readings.
fn clean_walls(layout: Str, wall_starts: [[Int; 6]], options: Str) -> CommandResult {
  squares = wall_starts.map(starts => starts.map(start => wall_line(start, 12)))
  clean_text(survey_text(layout, squares), options)
}

test "the smooth plan is listed last, and gaps aren't mentioned if there are none" with scenarios {
  with_tool(() => {
    expect clean_walls("A1", [in_step], "--smooth") == summary_of(
      "72 readings in 1 square",
      ["A1                   0         0               0              0"],
      is_smoothed: true,
    )

    write_file("hand.txt", "shift A1 3 2\n")
    expect clean_walls("A1", [in_step], "--corrections hand.txt --smooth") == summary_of(
      "72 readings in 1 square",
      ["A1                   0         0               0              0"],
      ["Corrections by hand: 1\nLines of A1 put back, since shifting didn't help: 3"],
      is_smoothed: true,
    )
  })
}

test "smoothing closes a gap between two lines, and changes no other file" with scenarios {
  shifted_off = "Shifted off the surveyed ground, and only listed in readings.csv: 2 readings"
  others = ["plan.svg", "removed.svg", "raw.svg", "readings.csv"]
  with_tool(() => {
    expect clean_walls("A1", [fourth_line_late], "") == summary_of(
      "72 readings in 1 square",
      ["A1                   0         0               0              1"],
      [shifted_off],
    )
    expect read_file("results/smooth.svg") is none

    without_option = others.map(name => read_file("results/{name}"))
    expect clean_walls("A1", [fourth_line_late], "--smooth") == summary_of(
      "72 readings in 1 square",
      ["A1                   0         0               0              1"],
      [shifted_off, "Gaps closed in smooth.svg: 2 of 2"],
      is_smoothed: true,
    )
    expect others.map(name => read_file("results/{name}")) == without_option
  })
}

test "a gap along the plan's edge stays partly green" with scenarios {
  with_tool(() => {
    write_file("hand.txt", "shift A1 1 2\n")
    expect clean_walls("A1", [first_line_early], shifts_by_hand) == summary_of(
      "72 readings in 1 square",
      ["A1                   0         0               0              1"],
      [
        "Shifted off the surveyed ground, and only listed in readings.csv: 2 readings",
        "Corrections by hand: 1",
        "Gaps closed in smooth.svg: 0 of 2",
      ],
      is_smoothed: true,
    )

    svg = saved("smooth.svg")
    expect svg.contains(`<path fill="#b0c496" d="M0 0h3v1H0z"/>`)
    expect svg.contains(">Cleaned plan, corrected by hand, smoothed</text>")
  })
}

test "a gap is closed from the square above" with scenarios {
  with_tool(() => {
    write_file("hand.txt", "shift B1 1 2\n")
    expect clean_walls("A1\nB1", [in_step, first_line_early], shifts_by_hand) == summary_of(
      "144 readings in 2 squares",
      [
        "A1                   0         0               0              0",
        "B1                   0         0               0              1",
      ],
      [
        "Shifted off the surveyed ground, and only listed in readings.csv: 2 readings",
        "Corrections by hand: 1",
        "Gaps closed in smooth.svg: 2 of 2",
      ],
      is_smoothed: true,
    )
  })
}

test "a gap is closed from the square beside it" with scenarios {
  with_tool(() => {
    write_file("hand.txt", "shift A2 1 1\nshift A2 6 2\n")
    expect clean_walls("A1 A2", [in_step, [4, 5, 5, 5, 5, 7]], shifts_by_hand) == summary_of(
      "144 readings in 2 squares",
      [
        "A1                   0         0               0              0",
        "A2                   0         0               0              2",
      ],
      [
        "Shifted off the surveyed ground, and only listed in readings.csv: 3 readings",
        "Corrections by hand: 2",
        "Gaps closed in smooth.svg: 1 of 3",
      ],
      is_smoothed: true,
    )
  })
}

test "the smooth plan never overwrites the survey file or the corrections file" with scenarios {
  (contents, files, kind): (Str, Str, Str) = each(
    (small_survey, "smooth.svg", "survey"),
    ("mismatch A 1", "field.txt --corrections smooth.svg", "corrections"),
  )

  with_tool(() => {
    write_file("smooth.svg", contents)
    expect run_command("clean {files} --out . --smooth") == CommandResult {
      exit_code: 2,
      stderr: "villa: smooth.svg would overwrite the {kind} file\n",
    }

    expect read_file("plan.svg") is none
    expect run_command("clean {files} --out .").exit_code == 0
    expect read_file("smooth.svg") == contents
  })
}
