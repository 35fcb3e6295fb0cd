// These tests run the real main on a simulated machine.
import server/scenarios { CommandResult, run_command }

const options = "--hz 1000 --bits 8 --bph 36000"

fn with_tool(scene: fn()) {
  scenarios.run(main, autostart: false, files: [("log", "# a watch\r\n1\r\n\r\n2")], scene)
}

test "reads a file or standard input" with scenarios {
  with_tool(() => {
    expect run_command("{options} log") == CommandResult { stdout: "2 readings\n" }
    expect run_command("{options}", input: "7\n") == CommandResult { stdout: "1 reading\n" }
    expect run_command("{options} x")
      == CommandResult { exit_code: 2, stderr: "escapement: \"x\": no such file or folder\n" }
  })
}

test "reports malformed lines and goes on" with scenarios {
  with_tool(() => {
    expect run_command("{options}", input: "1\nx\n256\n2\n") == CommandResult {
      exit_code: 3,
      stdout: "2 readings\n",
      stderr: "escapement: skipped line 2: expected one whole number, in decimal digits\n"
        + "escapement: skipped line 3: the reading is too large for the counter\n",
    }
  })
}

test "refuses a counter that can't time the watch" with scenarios {
  with_tool(() => {
    expect run_command("--hz 1000000 --bits 16 --bph 28800 log") == CommandResult {
      exit_code: 2,
      stderr: "escapement: the counter is too small: it has to take more than two beats to wrap\n",
    }

    expect run_command("--hz 0 --bits 16 --bph 28800 log").exit_code == 2
    expect run_command("--hz 1000 --bits 65 --bph 28800 log").exit_code == 2
    expect run_command("--hz 1000 --bits 16 log").exit_code == 2
  })
}
