// These tests run the real main on a simulated machine.
import server/scenarios { CommandResult, read_file, run_command, write_file }

const small_survey = """
  side 2
  lines 2
  readings 3
  layout
  A
  square A
  5 5 5
  7 7 .
  """

fn with_tool(scene: fn()) {
  scenarios.run(main, autostart: false, files: [("field.txt", small_survey)], scene)
}

test "saves the pictures and a table of the readings" with scenarios {
  with_tool(() => {
    expect run_command("clean field.txt --out results") == CommandResult {
      stdout: """
        Survey: 5 readings in 1 square

        square  largest stripe  mismatch  readings tamed  lines shifted
        A                    1         0               0              0

        Saved plan.svg, removed.svg, raw.svg, readings.csv

        """,
    }

    expect read_file("results/readings.csv")?.lines().last() == "A,2,2,1,1.5,0,yes,7,6,1,1,0,0"
    for name in ["plan", "removed", "raw"] {
      expect read_file("results/{name}.svg")?.ends_with("</svg>\n") == true
    }
  })
}

test "leaves out the steps that it's told to" with scenarios {
  with_tool(() => {
    expect run_command("clean field.txt -o results --skip stripes --skip spikes").exit_code == 0
    expect read_file("results/readings.csv")?.lines().last() == "A,2,2,1,1.5,0,yes,7,7,0,0,0,0"
    expect run_command("clean field.txt -o results --skip walls").exit_code == 2
  })
}

test "shifts a line no further than it's told to" with scenarios {
  with_tool(() => {
    wall = "0 0 0 0 9 0 0 0 0"
    lines = "{wall}\n0 0 9 0 0 0 0 0 0\n{wall}"
    write_file("late.txt", "side 3\nlines 3\nreadings 9\nlayout\nA\nsquare A\n{lines}")
    expect run_command("clean late.txt -o moved --max-shift 2").exit_code == 0
    expect read_file("moved/readings.csv")?.contains("A,2,3,1.5,1.5,-2,yes,9,9,0") == true
    expect run_command("clean late.txt -o fixed --max-shift 0").exit_code == 0
    expect read_file("fixed/readings.csv")?.contains("A,2,3,2.1667,1.5,0,yes,9,9,0") == true
    expect run_command("clean late.txt -o moved --max-shift=-1").exit_code == 2
  })
}

test "never overwrites the survey file" with scenarios {
  with_tool(() => {
    write_file("readings.csv", small_survey)
    expect run_command("clean readings.csv --out .") == CommandResult {
      exit_code: 2,
      stderr: "villa: readings.csv would overwrite the survey file\n",
    }

    expect read_file("readings.csv") == small_survey
  })
}

test "fails if the results can't be saved" with scenarios {
  with_tool(() => {
    result = run_command("clean field.txt --out field.txt")
    expect result.exit_code == 3 and result.stdout == ""
  })
}

test "says what's wrong with a survey file" with scenarios {
  with_tool(() => {
    write_file("typo.txt", "side 2\nlnes 2\nlayout\n")
    expect run_command("clean typo.txt --out results") == CommandResult {
      exit_code: 1,
      stderr: "villa: line 2: there's no setting called \"lnes\"\n",
    }

    expect run_command("clean x --out results")
      == CommandResult { exit_code: 2, stderr: "villa: \"x\": no such file or folder\n" }
  })
}
