// --settle leaves out the start of each sitting, or of a log with no positions.
import server/scenarios { CommandResult, run_command }
import ./main { at_18_000, beats_from, clean_report, options, with_tool }

test "a log with no positions settles once, at its start" with scenarios {
  input = beats_from(1000, 10, gain: 200.0) + beats_from(2_001_000, 51)
  expected = """
    Left out 10 readings while settling: lines 1 to 10

    Stretch 1: lines 11 to 61, 10.000 s
      rate        0.0 s/day, give or take 8.9 (no clear gain or loss)
      beat error  0.40 ms, give or take 0.21
      beats       51 heard, 0 missed

    """

  with_tool(() => {
    expect run_command("{at_18_000} --settle 2", input: input) == CommandResult { stdout: expected }
    expect run_command("{at_18_000} --settle 600", input: input) == CommandResult {
      exit_code: 1,
      stderr: "escapement: the log has fewer than four readings\n",
    }
  })
}

test "each sitting settles, and a position can be tried again" with scenarios {
  input = "position dial up\n{beats_from(7, 10)}"
    + "position crown down\n{beats_from(1000, 25, 150.0)}{beats_from(5_001_000, 61, 30.0)}"
    + "position dial up\n{beats_from(500, 25, -150.0)}{beats_from(5_000_499, 62, 21.0)}"
  expected = """
    Position dial up (line 1)

    Left out 10 readings while settling: lines 2 to 11

    Not measured: the log has fewer than four readings

    Position crown down (line 12)

    Left out 25 readings while settling: lines 13 to 37

    Stretch 1: lines 38 to 98, 11.996 s
      rate        +30.0 s/day, give or take 7.4 (gaining)
      beat error  0.40 ms, give or take 0.21
      beats       61 heard, 0 missed

    Position dial up (line 99)

    Left out 26 readings while settling: lines 100 to 125

    Stretch 1: lines 126 to 186, 11.997 s
      rate        +21.0 s/day, give or take 7.4 (gaining)
      beat error  0.40 ms, give or take 0.21
      beats       61 heard, 0 missed

    Summary
      dial up     +21.0 s/day, give or take 7.4; beat error 0.40 ms, give or take 0.21
      crown down  +30.0 s/day, give or take 7.4; beat error 0.40 ms, give or take 0.21

    Over 2 of 2 positions
      mean rate   +25.5 s/day, give or take 7.4 (gaining)
      spread      9.0 s/day, give or take 14.8 (no clear difference)

    """

  with_tool(() => {
    expect run_command("{at_18_000} --settle 5", input: input) == CommandResult { stdout: expected }
  })
}

test "--settle takes whole seconds from 0 to 600" with scenarios {
  with_tool(() => {
    expect run_command("{options} --settle 0 log") == CommandResult { stdout: clean_report }
    for wrong in ["-1", "601", "1.5", "5s"] {
      run = run_command("{options} --settle {wrong} log")
      expect run.exit_code == 2 and run.stdout == "" and run.stderr.contains("--settle")
    }
  })
}
