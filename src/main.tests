// These tests run the real main on a simulated machine, and try its files, options and errors.
// saved_table.tests, corrections_command.tests and smooth_command.tests run it too.
import server/scenarios { CommandResult, read_file, run_command, write_file }
import ./commands { clean_text, saved, summary_of, survey_text, walked_square }

pub const small_survey = """
  side 2
  lines 2
  readings 3
  layout
  A
  square A
  5 5 5
  7 7 .
  """

// Plays a scene on a machine that has the program, and the small survey in field.txt.
pub fn with_tool(scene: fn()) {
  scenarios.run(main, autostart: false, files: [("field.txt", small_survey)], scene)
}

test "saves the pictures and a table of the readings" with scenarios {
  with_tool(() => {
    expect run_command("clean field.txt --out results") == CommandResult {
      stdout: """
        Survey: 5 readings in 1 square

        square  largest stripe  mismatch  readings tamed  lines shifted
        A                    1         0               0              0

        Saved plan.svg, removed.svg, raw.svg, readings.csv

        """,
    }

    expect read_file("results/readings.csv")?.lines().last() == "A,2,2,1,1.5,0,yes,7,6,1,1,0,0"
    for name in ["plan", "removed", "raw"] {
      expect read_file("results/{name}.svg")?.ends_with("</svg>\n") == true
    }
  })
}

test "README.md's example prints what it shows" with scenarios {
  text = """
    # A line that starts with # is a comment.
    title Long Acre
    unit ohm
    bearing 0
    side 5
    lines 5
    readings 10

    layout
    A1 A2

    square A1
    50 50 50 70 50 50 50 50 50 50
    53 53 53 53 53 53 73 53 53 53
    50 50 50 70 50 50 50 50 50 50
    53 53 53 53 73 53 53 53 53 53
    50 50 50 70 70 70 70 70 70 70

    square A2
    40 40 40 40 40 40 40 40  .  .
     . 40 40 40 40 40 40 40 40 40
    40 40 40 40 40 40 400 40 40 40
    40 40 40 40 40 40 40 40 40 40
    60 60 60 60 40 40 40 40 40 40
    """

  with_tool(() => {
    expect clean_text(text) == CommandResult {
      stdout: """
        Long Acre: 97 readings in 2 squares

        square  largest stripe  mismatch  readings tamed  lines shifted
        A1                   3         5               0              1
        A2                   0        -5               1              0

        Shifted off the surveyed ground, and only listed in readings.csv: 2 readings

        Saved plan.svg, removed.svg, raw.svg, readings.csv

        """,
    }
  })
}

// The patches of one color that a saved picture paints, as SVG paths.
fn patches_in(name: Str) -> List<Text> {
  paths = saved("{name}.svg").lines().filter(line => line.starts_with("<path fill="))
  paths.map(path => Text(path.split('"').list()[3]))
}

test "the plan has the wall, what was removed has the stripe, and the raw picture has both"
    with scenarios {
  with_tool(() => {
    expect clean_text(survey_text("A", [["0 0 9", "11 2 2"]])).exit_code == 0
    expect patches_in("plan") == ["M0 0h2v1H0zM0 1h2v1H0z", "M2 0h1v1H2zM2 1h1v1H2z"]
    expect patches_in("removed") == ["M0 0h3v1H0z", "M0 1h3v1H0z"]
    expect patches_in("raw") == ["M0 0h2v1H0z", "M2 0h1v1H2z", "M0 1h2v1H0z", "M2 1h1v1H2z"]
  })
}

test "lists the squares in the layout's order, including one that's all blank" with scenarios {
  text = """
    \u{feff}title Long Acre
    side 2
    lines 2
    readings 3
    layout
    A1 A2 A3
    square A3
    58 58 58
    58 58 58
    # A2 was flooded.
    square A2
    . . .
    . . .
    square A1
    50 50 50
    50 50 50

    """

  with_tool(() => {
    expect clean_text(text.replace("\n", "\r\n")) == CommandResult {
      stdout: """
        Long Acre: 12 readings in 3 squares

        square  largest stripe  mismatch  readings tamed  lines shifted
        A1                   0        -4               0              0
        A2                   -         -               0              0
        A3                   0         4               0              0

        Saved plan.svg, removed.svg, raw.svg, readings.csv

        """,
    }
  })
}

test "counts each of a row of iron posts as tamed" with scenarios {
  posts =
    walked_square(20, (x, y) => if x == 10 and y % 2 == 0 and 4 <= y <= 16 { 400 } else { 50 })
  with_tool(() => {
    expect clean_text(survey_text("A1", [posts])) == summary_of("400 readings in 1 square", [
      "A1                   0         0               7              0",
    ])
  })
}

test "reports a stripe, but not a wall that ends a reading short of the far edge" with scenarios {
  first = walked_square(20, (_, y) => if y == 3 { 56 } else if y == 10 { 70 } else { 50 })
  second = walked_square(20, (x, y) => if y == 10 and x < 19 { 70 } else { 50 })
  with_tool(() => {
    expect clean_text(survey_text("A1 A2", [first, second]))
      == summary_of("800 readings in 2 squares", [
        "A1                   6         0               0              0",
        "A2                   0         0               0              0",
      ])
  })
}

test "leaves out the steps that it's told to" with scenarios {
  with_tool(() => {
    expect run_command("clean field.txt -o results --skip stripes --skip spikes").exit_code == 0
    expect read_file("results/readings.csv")?.lines().last() == "A,2,2,1,1.5,0,yes,7,7,0,0,0,0"
    expect run_command("clean field.txt -o results --skip walls").exit_code == 2
  })
}

test "still tames iron if stripes and mismatches are both left in" with scenarios {
  first = walked_square(20, (_, y) => if y == 2 { 51 } else { 50 })
  second = walked_square(20, (x, y) => if (x, y) == (10, 12) { 400 } else { 58 })
  text = survey_text("A1 A2", [first, second])
  with_tool(() => {
    expect clean_text(text, "--skip stripes --skip squares")
      == summary_of("800 readings in 2 squares", [
        "A1                   0         0               0              0",
        "A2                   0         0               1              0",
      ])
  })
}

test "shifts a line no further than it's told to" with scenarios {
  with_tool(() => {
    wall = "0 0 0 0 9 0 0 0 0"
    write_file("late.txt", survey_text("A", [[wall, "0 0 9 0 0 0 0 0 0", wall]]))
    expect run_command("clean late.txt -o moved --max-shift 2").exit_code == 0
    expect read_file("moved/readings.csv")?.contains("A,2,3,1.5,1.5,-2,yes,9,9,0") == true
    expect run_command("clean late.txt -o fixed --max-shift 0").exit_code == 0
    expect read_file("fixed/readings.csv")?.contains("A,2,3,2.1667,1.5,0,yes,9,9,0") == true
    expect run_command("clean late.txt -o moved --max-shift=-1").exit_code == 2
  })
}

// It has three walls across the lines, and its return lines are this many readings out of step.
fn lagging_square(lag: Int) -> List<Text> {
  walked_square(80, (x, y) => if 10 <= (x - y % 2 * lag) % 25 < 14 { 70 } else { 50 })
}

test "shifts lines past the usual limit if it's allowed to" with scenarios {
  text = survey_text("A1\nB1", [lagging_square(6), lagging_square(0)])
  with_tool(() => {
    expect clean_text(text, "--max-shift 8") == summary_of(
      "3,200 readings in 2 squares",
      [
        "A1                   0         0               0             10",
        "B1                   0         0               0              0",
      ],
      ["Shifted off the surveyed ground, and only listed in readings.csv: 60 readings"],
    )
  })
}

test "never overwrites the survey file" with scenarios {
  (file, folder, name): (Str, Str, Str) =
    each(("readings.csv", ".", "readings.csv"), ("out/plan.svg", "out", "plan.svg"))
  with_tool(() => {
    write_file(file, small_survey)
    expect run_command("clean {file} --out {folder}")
      == CommandResult { exit_code: 2, stderr: "villa: {name} would overwrite the survey file\n" }

    expect read_file(file) == small_survey
  })
}

test "fails if the results can't be saved" with scenarios {
  with_tool(() => {
    result = run_command("clean field.txt --out field.txt")
    expect result.exit_code == 3 and result.stdout == ""
  })
}

test "names a result that can't be saved because a folder is in its place" with scenarios {
  with_tool(() => {
    write_file("out/raw.svg/note.txt", "A folder is in the way.\n")
    result = run_command("clean field.txt --out out")
    expect result.exit_code == 3 and result.stdout == "" and result.stderr.contains("raw.svg")
  })
}

test "says what's wrong with a survey file" with scenarios {
  with_tool(() => {
    write_file("typo.txt", "side 2\nlnes 2\nlayout\n")
    expect run_command("clean typo.txt --out results") == CommandResult {
      exit_code: 1,
      stderr: "villa: line 2: there's no setting called \"lnes\"\n",
    }

    expect run_command("clean x --out results")
      == CommandResult { exit_code: 2, stderr: "villa: \"x\": no such file or folder\n" }
  })
}

// Cleans a survey whose squares have two lines of three readings. Its layout starts at line 5.
fn clean_from_layout(rest: Str) -> CommandResult {
  clean_text("side 3\nlines 2\nreadings 3\nlayout\n{rest}")
}

test "commas that could mean two things are refused, and nothing is saved" with scenarios {
  squares = ["A1", "A3", "B1", "B2"].map(name => "square {name}\n50,50,50\n50,50,50\n").join("")
  (rest, message): (Text, Text) = each(
    ("A1,,A3\nB1,B2,\n{squares}", "line 5: this line has an empty cell (write . there)"),
    ("A1\nsquare A1\n7,8,9\n7,,8,9\n", "line 8: this line has an empty cell (write . there)"),
    (
      "A1\nsquare A1\n7,5 8\n7 8 9\n",
      "line 7: separate the readings all in the same way, by commas or by spaces"
        + " (decimals take a point)",
    ),
    (
      "A1,. A3\nB1 B2 .\n{squares}",
      "line 5: separate the squares all in the same way, by commas or by spaces",
    ),
  )

  with_tool(() => {
    expect clean_from_layout(rest) == CommandResult { exit_code: 1, stderr: "villa: {message}\n" }
    expect read_file("results/plan.svg") is none
  })
}

test "spaces around commas, commas at the end and a mix of lines are accepted" with scenarios {
  with_tool(() => {
    first = "square A1,,\n50, 50 ,50,,\n50  \t50\t\t50\n"
    result = clean_from_layout("A1, A2,\n{first}square A2\n50,.,50\n50 50 50,\n")
    expect result.exit_code == 0 and result.stdout.starts_with("Survey: 11 readings in 2 squares")
  })
}
