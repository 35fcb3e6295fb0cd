// There are no figures from a counter that can't time the watch, or a log that doesn't fit it.
import server/scenarios { CommandResult, run_command }
import ./analysis
import ./main { counts_at_19_800, lines_of, options, with_tool }

test "refuses a counter that can't time the watch" with scenarios {
  with_tool(() => {
    expect run_command("--hz 1000000 --bits 16 --bph 28800 log") == CommandResult {
      exit_code: 2,
      stderr: "escapement: the counter is too small: it has to take more than two beats to wrap\n",
    }

    expect run_command("--hz 0 --bits 16 --bph 28800 log").exit_code == 2
    expect run_command("--hz 1000 --bits 65 --bph 28800 log").exit_code == 2
    expect run_command("--hz 1000 --bits 16 log").exit_code == 2
  })
}

test "refuses a counter that counts just under 64 times in a beat" with scenarios {
  input = lines_of([
    0, 62, 125, 188, 250, 312, 375, 438, 500, 562, 625, 688, 750, 812, 875, 938, 1000, 1062, 1125,
    1188,
  ])
  with_tool(() => {
    expect run_command("--hz 511.9 --bits 16 --bph 28800", input: input) == CommandResult {
      exit_code: 2,
      stderr: "escapement: the counter is too slow: it has to count at least 64 times in a beat\n",
    }
  })
}

test "refuses a counter that wraps in exactly two beats" with scenarios {
  with_tool(() => {
    expect run_command("--hz 1024 --bits 8 --bph 28800", input: "0\n128\n".repeat(10))
      == CommandResult {
        exit_code: 2,
        stderr: "escapement: the counter is too small: it has to take more than two beats to wrap\n",
      }
  })
}

test "prints no figures for a log that it can't measure" with scenarios {
  with_tool(() => {
    expect run_command(options) == CommandResult {
      exit_code: 1,
      stderr: "escapement: the log has fewer than four readings\n",
    }

    expect run_command("--hz 1000000 --bits 32 --bph 21600 log") == CommandResult {
      exit_code: 1,
      stderr: "escapement: {analysis.Refusal.mostly_noise.message}\n",
    }
  })
}

// Another watch that keeps time, on a 32,768 Hz counter.
const counts_at_21_600: List<Int> = [
  38230, 43692, 54621, 60097, 65539, 71007, 81949, 87376, 92849, 103781, 109237, 120163, 131081,
  136542, 141994, 147457, 152932, 169323, 174771, 180244, 185676, 191148, 196617, 207529, 218419,
  223934, 229372, 234851, 251236, 256691, 262132, 267618, 273072, 278548, 289471, 294910, 300394,
  305844, 311308, 316745, 327675, 333153, 338599, 344073, 349535, 355008, 360443,
]

test "a wrong --bph is refused, with the advice to check it" with scenarios {
  input = lines_of(each(counts_at_19_800, counts_at_21_600))
  with_tool(() => {
    run = run_command("--hz 32768 --bits 24 --bph 28800", input: input)
    expect run.exit_code == 1 and run.stdout == "" and run.stderr.contains("check --bph")
  })
}

test "a log that a wrong --bph gets refused is measured with the right one" with scenarios {
  expected = """
    Stretch 1: lines 1 to 54, 10.000 s
      rate        +0.5 s/day, give or take 8.0 (no clear gain or loss)
      beat error  0.42 ms, give or take 0.22
      beats       54 heard, 2 missed

    """

  with_tool(() => {
    expect run_command("--hz 32768 --bits 24 --bph 19800", input: lines_of(counts_at_19_800))
      == CommandResult { stdout: expected }
  })
}
