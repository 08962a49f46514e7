// These tests run `clean --corrections`, and look at what it prints and saves.
import server/scenarios { CommandResult, read_file, run_command, write_file }
import ./commands { clean_text, saved, summary_of, survey_text, walked_square, wall_line }
import ./main { with_tool }

// A line of level ground.
fn level(value: Int) -> Text { List.filled(10, "{value}").join(" ") }

fn level_square(value: Int, lines: Size = 8) -> List<Text> { List.filled(lines, level(value)) }

// Cleans a row of squares named A1, A2 and so on, whose lines are given as they were walked.
fn clean_by_hand(squares: [List<Text>], hand: Str, options: Str = "") -> CommandResult {
  layout = List.filled_by(squares.size, index => "A{index + 1}").join(" ")
  write_file("hand.txt", hand)
  clean_text(survey_text(layout, squares), "--corrections hand.txt {options}")
}

test "a wall that was taken for a stripe is put back by hand" with scenarios {
  var walled = level_square(50), striped = level_square(50)
  walled[2] = level(70)
  striped[5] = level(54)
  hand = "# The trench found a wall under this line.\n\nstripe A1 3 0\n"
  with_tool(() => {
    expect clean_by_hand([walled, striped], hand) == summary_of(
      "160 readings in 2 squares",
      [
        "A1                   0         0               0              0",
        "A2                   4         0               0              0",
      ],
      ["Corrections by hand: 1"],
    )
  })
}

test "corrections that later ones replace are still counted" with scenarios {
  hand = "mismatch A2 3\nmismatch A2 7.25\nstripe A3 even -1.5\nstripe A3 4-8 0\n"
  with_tool(() => {
    expect clean_by_hand([level_square(50), level_square(60), level_square(44)], hand)
      == summary_of(
        "240 readings in 3 squares",
        [
          "A1                   0         0               0              0",
          "A2                   0      7.25               0              0",
          "A3                 1.5        -6               0              0",
        ],
        ["Corrections by hand: 4"],
      )
  })
}

test "nothing is saved if either file is at fault, and the survey's mistakes come first"
    with scenarios {
  (survey, hand, exit_code, message): (Str, Str, u8, Str) = each(
    ("field.txt", "typo.txt", 1, `corrections line 1: there's no correction called "lnes"`),
    ("field.txt", "x", 2, `"x": no such file or folder`),
    ("field.txt", "raw.svg", 2, "raw.svg would overwrite the corrections file"),
    ("typo.txt", "typo.txt", 1, `line 1: there's no setting called "lnes"`),
    ("typo.txt", "x", 1, `line 1: there's no setting called "lnes"`),
  )

  with_tool(() => {
    write_file("typo.txt", "lnes 2\nlayout\n")
    write_file("raw.svg", "mismatch A 1")
    expect run_command("clean {survey} --out . --corrections {hand}")
      == CommandResult { exit_code, stderr: "villa: {message}\n" }
    expect read_file("plan.svg") is none and read_file("raw.svg") == "mismatch A 1"
  })
}

test "a hearth that was taken for iron is kept by hand" with scenarios {
  var square = level_square(50, lines: 10)
  square[3] = "50 50 50 50 50 50 50 400 400 50"
  square[4] = "50 400 400 50 50 50 50 50 50 50"
  square[7] = "50 50 400 50 50 50 50 50 50 50"
  with_tool(() => {
    expect clean_by_hand([square], "keep A1 4-5 2-3\n") == summary_of(
      "100 readings in 1 square",
      ["A1                   0         0               1              0"],
      ["Corrections by hand: 1"],
    )
  })
}

test "iron is tamed by hand even if spikes are skipped" with scenarios {
  var square = level_square(50)
  square[1] = "50 50 50 50 50 50 90 . 90 50"
  square[2] = "50 90 90 90 50 50 50 50 50 50"
  square[6] = "50 50 50 50 50 50 50 50 300 50"
  with_tool(() => {
    expect clean_by_hand([square], "iron A1 2-3 2-4\nkeep A1 2 2\n", "--skip spikes") == summary_of(
      "79 readings in 1 square",
      ["A1                   0         0               4              0"],
      ["Corrections by hand: 2"],
    )
  })
}

test "iron with only blanks around it is refused, and nothing is saved" with scenarios {
  var square = level_square(50)
  square[0] = "50 . 50 50 50 50 50 50 50 50"
  square[1] = "50 50 50 50 50 50 50 50 . ."
  with_tool(() => {
    expect clean_by_hand([square], "stripe A1 2 0\niron A1 1 1\n") == CommandResult {
      exit_code: 1,
      stderr: "villa: corrections line 2: there's no reading around this area that isn't iron\n",
    }

    expect read_file("results/plan.svg") is none
  })
}

// Lines 2 and 6 are two readings out of step.
fn staggered_square() -> List<Text> {
  wall_starts = [5, 6, 5, 8, 5, 6, 5, 8]
  wall_starts.map(start => wall_line(start, 15))
}

test "a line is held still by hand" with scenarios {
  with_tool(() => {
    expect clean_by_hand([staggered_square()], "shift A1 2 0\n") == summary_of(
      "120 readings in 1 square",
      ["A1                   0         0               0              1"],
      [
        "Shifted off the surveyed ground, and only listed in readings.csv: 2 readings",
        "Corrections by hand: 1",
      ],
    )
  })
}

test "our shifts may pass --max-shift, and those that don't help are listed" with scenarios {
  with_tool(() => {
    expect clean_by_hand([staggered_square()], "shift A1 even -2\n", "--max-shift 0") == summary_of(
      "120 readings in 1 square",
      ["A1                   0         0               0              2"],
      [
        "Shifted off the surveyed ground, and only listed in readings.csv: 4 readings",
        "Corrections by hand: 1\nLines of A1 put back, since shifting didn't help: 4, 8",
      ],
    )
  })
}

test "only the last corrections file is used, and only a line's last shift in it" with scenarios {
  square = walked_square(20, (x, y) => {
    wall_start = if y == 4 { 10 } else { 8 }
    if wall_start <= x < wall_start + 2 { 70 } else { 50 }
  })

  with_tool(() => {
    write_file("first.txt", "mismatch A1 5\n")
    write_file("hand.txt", "shift A1 5 -2\nshift A1 5 1\n")
    options = "--corrections first.txt --corrections hand.txt"
    expect clean_text(survey_text("A1", [square]), options) == summary_of(
      "400 readings in 1 square",
      ["A1                   0         0               0              0"],
      ["Corrections by hand: 2\nLines of A1 put back, since shifting didn't help: 5"],
    )
  })
}

test "a shift of over a third of a line is reported before a later mistake" with scenarios {
  hand = "# Ten readings, so three at most.\nshift A1 2 3\nshift A2 2 -4\nstripe B9 1 0\n"
  with_tool(() => {
    result = clean_by_hand([level_square(50), level_square(50)], hand)
    expect result.exit_code == 1 and result.stdout == ""
    expect result.stderr.starts_with("villa: corrections line 3: \"-4\" isn't a whole number")
  })
}

test "the table marks what a correction covers, but not a shift that was put back" with scenarios {
  (hand, marks): (Text, Text) = each(
    ("# None yet", "no no no no no"),
    ("mismatch A1 0", "yes yes yes yes yes"),
    ("stripe A1 1 0", "yes yes yes no no"),
    ("keep A1 1-2 3", "no no yes yes no"),
    ("iron A1 1-2 1", "yes no no no no"),
    ("shift A1 2 0", "no no no yes yes"),
    ("shift A1 2 -1", "no no no yes yes"),
    ("shift A1 1 0\nshift A1 1 -1", "no no no no no"),
    ("shift A1 1 -1\nkeep A1 1 2", "no yes no no no"),
  )

  with_tool(() => {
    expect clean_by_hand([["0 9 0", "9 5 ."]], hand, "--skip stripes").exit_code == 0
    csv = saved("readings.csv")
    expect csv.lines().map(row => row.split(',').list()[13]).join(" ") == "by_hand {marks}"
  })
}
