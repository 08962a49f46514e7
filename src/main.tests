// These tests run the real main on a simulated machine.
import server/scenarios { CommandResult, run_command }

const small_survey = """
  side 2
  lines 2
  readings 3
  layout
  A
  square A
  5 5 5
  7 7 .
  """

fn with_tool(scene: fn()) {
  files = [("field.txt", small_survey), ("typo.txt", "side 2\nlnes 2\nlayout\n")]
  scenarios.run(main, autostart: false, files: files.map(x => (x.0, x.1.bytes)), scene)
}

test "reads a survey" with scenarios {
  with_tool(() => {
    expect run_command("clean field.txt") == CommandResult { stdout: "5 readings\n" }
  })
}

test "says what's wrong with a survey file" with scenarios {
  with_tool(() => {
    expect run_command("clean typo.txt") == CommandResult {
      exit_code: 1,
      stderr: "villa: line 2: there's no setting called \"lnes\"\n",
    }

    expect run_command("clean x")
      == CommandResult { exit_code: 2, stderr: "villa: \"x\": no such file or folder\n" }
  })
}
