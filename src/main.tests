// These tests run the real main on a simulated machine.
import server/scenarios { CommandResult, read_file, run_command, write_file }
import ./commands { clean_text, saved, summary_of, survey_text, wall_line }

const small_survey = """
  side 2
  lines 2
  readings 3
  layout
  A
  square A
  5 5 5
  7 7 .
  """

fn with_tool(scene: fn()) {
  scenarios.run(main, autostart: false, files: [("field.txt", small_survey)], scene)
}

test "saves the pictures and a table of the readings" with scenarios {
  with_tool(() => {
    expect run_command("clean field.txt --out results") == CommandResult {
      stdout: """
        Survey: 5 readings in 1 square

        square  largest stripe  mismatch  readings tamed  lines shifted
        A                    1         0               0              0

        Saved plan.svg, removed.svg, raw.svg, readings.csv

        """,
    }

    expect read_file("results/readings.csv")?.lines().last() == "A,2,2,1,1.5,0,yes,7,6,1,1,0,0"
    for name in ["plan", "removed", "raw"] {
      expect read_file("results/{name}.svg")?.ends_with("</svg>\n") == true
    }
  })
}

// The patches of one color that a saved picture paints, as SVG paths.
fn patches_in(name: Str) -> List<Text> {
  paths = saved("{name}.svg").lines().filter(line => line.starts_with("<path fill="))
  paths.map(path => Text(path.split('"').list()[3]))
}

test "the plan has the wall, what was removed has the stripe, and the raw picture has both"
    with scenarios {
  with_tool(() => {
    expect clean_text(survey_text("A", [["0 0 9", "11 2 2"]])).exit_code == 0
    expect patches_in("plan") == ["M0 0h2v1H0zM0 1h2v1H0z", "M2 0h1v1H2zM2 1h1v1H2z"]
    expect patches_in("removed") == ["M0 0h3v1H0z", "M0 1h3v1H0z"]
    expect patches_in("raw") == ["M0 0h2v1H0z", "M2 0h1v1H2z", "M0 1h2v1H0z", "M2 1h1v1H2z"]
  })
}

test "leaves out the steps that it's told to" with scenarios {
  with_tool(() => {
    expect run_command("clean field.txt -o results --skip stripes --skip spikes").exit_code == 0
    expect read_file("results/readings.csv")?.lines().last() == "A,2,2,1,1.5,0,yes,7,7,0,0,0,0"
    expect run_command("clean field.txt -o results --skip walls").exit_code == 2
  })
}

test "shifts a line no further than it's told to" with scenarios {
  with_tool(() => {
    wall = "0 0 0 0 9 0 0 0 0"
    write_file("late.txt", survey_text("A", [[wall, "0 0 9 0 0 0 0 0 0", wall]]))
    expect run_command("clean late.txt -o moved --max-shift 2").exit_code == 0
    expect read_file("moved/readings.csv")?.contains("A,2,3,1.5,1.5,-2,yes,9,9,0") == true
    expect run_command("clean late.txt -o fixed --max-shift 0").exit_code == 0
    expect read_file("fixed/readings.csv")?.contains("A,2,3,2.1667,1.5,0,yes,9,9,0") == true
    expect run_command("clean late.txt -o moved --max-shift=-1").exit_code == 2
  })
}

test "never overwrites the survey file" with scenarios {
  with_tool(() => {
    write_file("readings.csv", small_survey)
    expect run_command("clean readings.csv --out .") == CommandResult {
      exit_code: 2,
      stderr: "villa: readings.csv would overwrite the survey file\n",
    }

    expect read_file("readings.csv") == small_survey
  })
}

test "fails if the results can't be saved" with scenarios {
  with_tool(() => {
    result = run_command("clean field.txt --out field.txt")
    expect result.exit_code == 3 and result.stdout == ""
  })
}

test "says what's wrong with a survey file" with scenarios {
  with_tool(() => {
    write_file("typo.txt", "side 2\nlnes 2\nlayout\n")
    expect run_command("clean typo.txt --out results") == CommandResult {
      exit_code: 1,
      stderr: "villa: line 2: there's no setting called \"lnes\"\n",
    }

    expect run_command("clean x --out results")
      == CommandResult { exit_code: 2, stderr: "villa: \"x\": no such file or folder\n" }
  })
}

// Cleans a survey whose squares have two lines of three readings. Its layout starts at line 5.
fn clean_from_layout(rest: Str) -> CommandResult {
  clean_text("side 3\nlines 2\nreadings 3\nlayout\n{rest}")
}

test "commas that could mean two things are refused, and nothing is saved" with scenarios {
  squares = ["A1", "A3", "B1", "B2"].map(name => "square {name}\n50,50,50\n50,50,50\n").join("")
  (rest, message): (Text, Text) = each(
    ("A1,,A3\nB1,B2,\n{squares}", "line 5: this line has an empty cell (write . there)"),
    ("A1\nsquare A1\n7,8,9\n7,,8,9\n", "line 8: this line has an empty cell (write . there)"),
    (
      "A1\nsquare A1\n7,5 8\n7 8 9\n",
      "line 7: separate the readings all in the same way, by commas or by spaces"
        + " (decimals take a point)",
    ),
    (
      "A1,. A3\nB1 B2 .\n{squares}",
      "line 5: separate the squares all in the same way, by commas or by spaces",
    ),
  )

  with_tool(() => {
    expect clean_from_layout(rest) == CommandResult { exit_code: 1, stderr: "villa: {message}\n" }
    expect read_file("results/plan.svg") is none
  })
}

test "spaces around commas, commas at the end and a mix of lines are accepted" with scenarios {
  with_tool(() => {
    first = "square A1,,\n50, 50 ,50,,\n50  \t50\t\t50\n"
    result = clean_from_layout("A1, A2,\n{first}square A2\n50,.,50\n50 50 50,\n")
    expect result.exit_code == 0 and result.stdout.starts_with("Survey: 11 readings in 2 squares")
  })
}

// A few kinds of reading, so that walls, spikes and blanks often meet, and the extremes.
table Entry | text: Str {
  ground    | "0"
  faint     | "0.000001"
  wall      | "9"
  iron      | "-300.25"
  highest   | "1000000"
  lowest    | "-1000000"
  blank     | "."
}

type Side = Int where 1 <= it <= 9

// One row of readings.csv.
data Row {
  square: Text,
  line: Int,
  step: Int,
  x: Int,
  shift: Int,
  is_drawn: Bool,
  original: Text,
  cleaned: Amount,
  removed: Amount,
}

type Amount = Decimal(6)

// Readings are a meter apart, so that `x` counts cells.
fn parse_row(text: Str) -> Row? {
  [square, line, step, x, _, shift, drawn, original, cleaned, removed, ..] =
    text.split(',').list() else return none
  Row {
    square,
    line: try line.to_int(),
    step: try step.to_int(),
    x: try (try x.to_float()).floor().to_int(),
    shift: try shift.to_int(),
    is_drawn: drawn == "yes",
    original,
    cleaned: try Amount.read(cleaned),
    removed: try Amount.read(removed),
  }
}

// Cleans two squares side by side, each given as lines in the order that they were walked. Then it
// checks the spec's rules on the saved table, using none of the program's code. Returns the number
// of readings that were shifted.
fn check_rules(squares: [List<Text>]) -> Int {
  width = squares[0][0].words().count()
  var entered = List<(Text, Int, Int, Int, Text)>(), surveyed = Set<(Int, Int)>()
  for number, lines in squares {
    for index, line in lines {
      for step, word in line.words().list() {
        if word == "." { continue }
        x = number * width + if index % 2 == 0 { step } else { width - 1 - step }
        entered.push(("{number}", index + 1, step + 1, x, word))
        surveyed.add((x, index + 1))
      }
    }
  }

  result = clean_text(survey_text("0 1", squares, side: width))
  expect result.exit_code == if entered.is_empty() { 1 } else { 0 }
  if entered.is_empty() { return 0 }

  csv = saved("readings.csv")
  rows = csv.lines()[1..].map(text => parse_row(text) else panic("a row has numbers"))
  expect rows.map(row => (row.square, row.line, row.step, row.x - row.shift, row.original))
    == entered
  for row in rows {
    expect row.cleaned + row.removed == Amount.read(row.original)
    is_in_square = "{row.x.floor_div(width)}" == row.square
    expect row.is_drawn == (is_in_square and surveyed.has((row.x, row.line)))
  }

  for _, line in rows.group_by(row => (row.square, row.line)) {
    expect line.all(row => row.shift == line[0].shift)
    if line[0].shift != 0 { expect gain_from_shift(line, rows) > 0 }
  }

  rows.count(row => row.shift != 0)
}

fn gain_from_shift(line: [Row], rows: [Row]) -> Amount {
  var gain: Amount = 0
  for shifted in line.filter(row => row.is_drawn) {
    unshifted =
      line.first_where(row => row.x - row.shift == shifted.x) else panic("it was surveyed")
    for beside in rows {
      if beside.is_drawn and beside.x == shifted.x and (beside.line - shifted.line).abs() == 1 {
        gain += (unshifted.cleaned - beside.cleaned).abs()
          - (shifted.cleaned - beside.cleaned).abs()
      }
    }
  }

  gain
}

test "the saved table keeps the spec's rules, whatever the readings" (
  entries: [Entry; 23],
  lines: Side,
  readings: Side,
) with scenarios {
  squares = List.filled_by(2, square => List.filled_by(lines, line => {
    words = List.filled_by(readings, step => {
      Text(entries[((square * lines + line) * readings + step) % entries.size].text)
    })

    words.join(" ")
  }))

  with_tool(() => { _ = check_rules(squares) })
}

test "the saved table keeps the spec's rules when lines are shifted beside blanks" with scenarios {
  square: List<Text> = [
    "0 0 0 0 9 0 0 0 0", "2 . 2 2 2 2 11 2 2", "0 0 0 0 9 0 0 . 0", "0 0 0 0 9 0 0 0 0",
  ]
  with_tool(() => { expect check_rules([square, square]) == 16 })
}

// A line of level ground.
fn level(value: Int) -> Text { List.filled(10, "{value}").join(" ") }

fn level_square(value: Int, lines: Size = 8) -> List<Text> { List.filled(lines, level(value)) }

// Cleans a row of squares named A1, A2 and so on, whose lines are given as they were walked.
fn clean_by_hand(squares: [List<Text>], hand: Str, options: Str = "") -> CommandResult {
  layout = List.filled_by(squares.size, index => "A{index + 1}").join(" ")
  write_file("hand.txt", hand)
  clean_text(survey_text(layout, squares), "--corrections hand.txt {options}")
}

test "a wall that was taken for a stripe is put back by hand" with scenarios {
  var walled = level_square(50), striped = level_square(50)
  walled[2] = level(70)
  striped[5] = level(54)
  hand = "# The trench found a wall under this line.\n\nstripe A1 3 0\n"
  with_tool(() => {
    expect clean_by_hand([walled, striped], hand) == summary_of(
      "160 readings in 2 squares",
      [
        "A1                   0         0               0              0",
        "A2                   4         0               0              0",
      ],
      ["Corrections by hand: 1"],
    )
  })
}

test "corrections that later ones replace are still counted" with scenarios {
  hand = "mismatch A2 3\nmismatch A2 7.25\nstripe A3 even -1.5\nstripe A3 4-8 0\n"
  with_tool(() => {
    expect clean_by_hand([level_square(50), level_square(60), level_square(44)], hand)
      == summary_of(
        "240 readings in 3 squares",
        [
          "A1                   0         0               0              0",
          "A2                   0      7.25               0              0",
          "A3                 1.5        -6               0              0",
        ],
        ["Corrections by hand: 4"],
      )
  })
}

test "nothing is saved if either file is at fault, and the survey's mistakes come first"
    with scenarios {
  (survey, hand, exit_code, message): (Str, Str, u8, Str) = each(
    ("field.txt", "typo.txt", 1, `corrections line 1: there's no correction called "lnes"`),
    ("field.txt", "x", 2, `"x": no such file or folder`),
    ("field.txt", "raw.svg", 2, "raw.svg would overwrite the corrections file"),
    ("typo.txt", "typo.txt", 1, `line 1: there's no setting called "lnes"`),
    ("typo.txt", "x", 1, `line 1: there's no setting called "lnes"`),
  )

  with_tool(() => {
    write_file("typo.txt", "lnes 2\nlayout\n")
    write_file("raw.svg", "mismatch A 1")
    expect run_command("clean {survey} --out . --corrections {hand}")
      == CommandResult { exit_code, stderr: "villa: {message}\n" }
    expect read_file("plan.svg") is none and read_file("raw.svg") == "mismatch A 1"
  })
}

test "a hearth that was taken for iron is kept by hand" with scenarios {
  var square = level_square(50, lines: 10)
  square[3] = "50 50 50 50 50 50 50 400 400 50"
  square[4] = "50 400 400 50 50 50 50 50 50 50"
  square[7] = "50 50 400 50 50 50 50 50 50 50"
  with_tool(() => {
    expect clean_by_hand([square], "keep A1 4-5 2-3\n") == summary_of(
      "100 readings in 1 square",
      ["A1                   0         0               1              0"],
      ["Corrections by hand: 1"],
    )
  })
}

test "iron is tamed by hand even if spikes are skipped" with scenarios {
  var square = level_square(50)
  square[1] = "50 50 50 50 50 50 90 . 90 50"
  square[2] = "50 90 90 90 50 50 50 50 50 50"
  square[6] = "50 50 50 50 50 50 50 50 300 50"
  with_tool(() => {
    expect clean_by_hand([square], "iron A1 2-3 2-4\nkeep A1 2 2\n", "--skip spikes") == summary_of(
      "79 readings in 1 square",
      ["A1                   0         0               4              0"],
      ["Corrections by hand: 2"],
    )
  })
}

test "iron with only blanks around it is refused, and nothing is saved" with scenarios {
  var square = level_square(50)
  square[0] = "50 . 50 50 50 50 50 50 50 50"
  square[1] = "50 50 50 50 50 50 50 50 . ."
  with_tool(() => {
    expect clean_by_hand([square], "stripe A1 2 0\niron A1 1 1\n") == CommandResult {
      exit_code: 1,
      stderr: "villa: corrections line 2: there's no reading around this area that isn't iron\n",
    }

    expect read_file("results/plan.svg") is none
  })
}

// Lines 2 and 6 are two readings out of step.
fn staggered_square() -> List<Text> {
  wall_starts = [5, 6, 5, 8, 5, 6, 5, 8]
  wall_starts.map(start => wall_line(start, 15))
}

test "a line is held still by hand" with scenarios {
  with_tool(() => {
    expect clean_by_hand([staggered_square()], "shift A1 2 0\n") == summary_of(
      "120 readings in 1 square",
      ["A1                   0         0               0              1"],
      [
        "Shifted off the surveyed ground, and only listed in readings.csv: 2 readings",
        "Corrections by hand: 1",
      ],
    )
  })
}

test "our shifts may pass --max-shift, and those that don't help are listed" with scenarios {
  with_tool(() => {
    expect clean_by_hand([staggered_square()], "shift A1 even -2\n", "--max-shift 0") == summary_of(
      "120 readings in 1 square",
      ["A1                   0         0               0              2"],
      [
        "Shifted off the surveyed ground, and only listed in readings.csv: 4 readings",
        "Corrections by hand: 1\nLines of A1 put back, since shifting didn't help: 4, 8",
      ],
    )
  })
}

test "a shift of over a third of a line is reported before a later mistake" with scenarios {
  hand = "# Ten readings, so three at most.\nshift A1 2 3\nshift A2 2 -4\nstripe B9 1 0\n"
  with_tool(() => {
    result = clean_by_hand([level_square(50), level_square(50)], hand)
    expect result.exit_code == 1 and result.stdout == ""
    expect result.stderr.starts_with("villa: corrections line 3: \"-4\" isn't a whole number")
  })
}

test "the table marks what a correction covers, but not a shift that was put back" with scenarios {
  (hand, marks): (Text, Text) = each(
    ("# None yet", "no no no no no"),
    ("mismatch A1 0", "yes yes yes yes yes"),
    ("stripe A1 1 0", "yes yes yes no no"),
    ("keep A1 1-2 3", "no no yes yes no"),
    ("iron A1 1-2 1", "yes no no no no"),
    ("shift A1 2 0", "no no no yes yes"),
    ("shift A1 2 -1", "no no no yes yes"),
    ("shift A1 1 0\nshift A1 1 -1", "no no no no no"),
    ("shift A1 1 -1\nkeep A1 1 2", "no yes no no no"),
  )

  with_tool(() => {
    expect clean_by_hand([["0 9 0", "9 5 ."]], hand, "--skip stripes").exit_code == 0
    csv = saved("readings.csv")
    expect csv.lines().map(row => row.split(',').list()[13]).join(" ") == "by_hand {marks}"
  })
}

const in_step = [5, 5, 5, 5, 5, 5]
const fourth_line_late = [5, 5, 5, 7, 5, 5]
const first_line_early = [3, 5, 5, 5, 5, 5]
const shifts_by_hand = "--skip stagger --corrections hand.txt --smooth"

// Cleans squares of six lines, each of which meets a wall after the given number of its 12
// readings.
fn clean_walls(layout: Str, wall_starts: [[Int; 6]], options: Str) -> CommandResult {
  squares = wall_starts.map(starts => starts.map(start => wall_line(start, 12)))
  clean_text(survey_text(layout, squares), options)
}

test "the smooth plan is listed last, and gaps aren't mentioned if there are none" with scenarios {
  with_tool(() => {
    expect clean_walls("A1", [in_step], "--smooth") == summary_of(
      "72 readings in 1 square",
      ["A1                   0         0               0              0"],
      is_smoothed: true,
    )

    write_file("hand.txt", "shift A1 3 2\n")
    expect clean_walls("A1", [in_step], "--corrections hand.txt --smooth") == summary_of(
      "72 readings in 1 square",
      ["A1                   0         0               0              0"],
      ["Corrections by hand: 1\nLines of A1 put back, since shifting didn't help: 3"],
      is_smoothed: true,
    )
  })
}

test "smoothing closes a gap between two lines, and changes no other file" with scenarios {
  shifted_off = "Shifted off the surveyed ground, and only listed in readings.csv: 2 readings"
  others = ["plan.svg", "removed.svg", "raw.svg", "readings.csv"]
  with_tool(() => {
    expect clean_walls("A1", [fourth_line_late], "") == summary_of(
      "72 readings in 1 square",
      ["A1                   0         0               0              1"],
      [shifted_off],
    )
    expect read_file("results/smooth.svg") is none

    without_option = others.map(name => read_file("results/{name}"))
    expect clean_walls("A1", [fourth_line_late], "--smooth") == summary_of(
      "72 readings in 1 square",
      ["A1                   0         0               0              1"],
      [shifted_off, "Gaps closed in smooth.svg: 2 of 2"],
      is_smoothed: true,
    )
    expect others.map(name => read_file("results/{name}")) == without_option
  })
}

test "a gap along the plan's edge stays partly green" with scenarios {
  with_tool(() => {
    write_file("hand.txt", "shift A1 1 2\n")
    expect clean_walls("A1", [first_line_early], shifts_by_hand) == summary_of(
      "72 readings in 1 square",
      ["A1                   0         0               0              1"],
      [
        "Shifted off the surveyed ground, and only listed in readings.csv: 2 readings",
        "Corrections by hand: 1",
        "Gaps closed in smooth.svg: 0 of 2",
      ],
      is_smoothed: true,
    )

    svg = saved("smooth.svg")
    expect svg.contains(`<path fill="#b0c496" d="M0 0h3v1H0z"/>`)
    expect svg.contains(">Cleaned plan, corrected by hand, smoothed</text>")
  })
}

test "a gap is closed from the square above" with scenarios {
  with_tool(() => {
    write_file("hand.txt", "shift B1 1 2\n")
    expect clean_walls("A1\nB1", [in_step, first_line_early], shifts_by_hand) == summary_of(
      "144 readings in 2 squares",
      [
        "A1                   0         0               0              0",
        "B1                   0         0               0              1",
      ],
      [
        "Shifted off the surveyed ground, and only listed in readings.csv: 2 readings",
        "Corrections by hand: 1",
        "Gaps closed in smooth.svg: 2 of 2",
      ],
      is_smoothed: true,
    )
  })
}

test "a gap is closed from the square beside it" with scenarios {
  with_tool(() => {
    write_file("hand.txt", "shift A2 1 1\nshift A2 6 2\n")
    expect clean_walls("A1 A2", [in_step, [4, 5, 5, 5, 5, 7]], shifts_by_hand) == summary_of(
      "144 readings in 2 squares",
      [
        "A1                   0         0               0              0",
        "A2                   0         0               0              2",
      ],
      [
        "Shifted off the surveyed ground, and only listed in readings.csv: 3 readings",
        "Corrections by hand: 2",
        "Gaps closed in smooth.svg: 1 of 3",
      ],
      is_smoothed: true,
    )
  })
}

test "the smooth plan never overwrites the survey file or the corrections file" with scenarios {
  (contents, files, kind): (Str, Str, Str) = each(
    (small_survey, "smooth.svg", "survey"),
    ("mismatch A 1", "field.txt --corrections smooth.svg", "corrections"),
  )

  with_tool(() => {
    write_file("smooth.svg", contents)
    expect run_command("clean {files} --out . --smooth") == CommandResult {
      exit_code: 2,
      stderr: "villa: smooth.svg would overwrite the {kind} file\n",
    }

    expect read_file("plan.svg") is none
    expect run_command("clean {files} --out .").exit_code == 0
    expect read_file("smooth.svg") == contents
  })
}
