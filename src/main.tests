// Runs the real main on a simulated machine. This file tests how a log is read, and has the helpers
// for the main_*.tests files, each of which tests one other rule.
import server/scenarios { CommandResult, run_command }
import ./analysis
import ./bench { Watch, clock_times, usual }

pub const options = "--hz 1000000 --bits 32 --bph 28800"
pub const at_18_000 = "--hz 1000000 --bits 32 --bph 18000"
pub const watch = Watch { gain: 12.0, beat_error_ms: 0.8 }
pub const good_18_000 = Watch { bph: 18_000, beat_error_ms: 0.4 }

pub fn log_of(times: [F64], setup: Setup = usual, start: u64 = 4_294_000_000) -> Text {
  bench.readings(times, setup, start).map(reading => "{reading.count}\n").join("")
}

pub fn lines_of(counts: [Int]) -> Text { counts.map(count => "{count}\n").join("") }

// The lines for this many beats of an 18,000 bph watch, the first of which reads `start`.
pub fn beats_from(start: u64, beats: Int, gain: F64 = 0.0, beat_error_ms: F64 = 0.4) -> Text {
  log_of(Watch { bph: 18_000, gain, beat_error_ms }.times(0, beats), usual, start)
}

// A watch that keeps time, on a 32,768 Hz counter.
pub const counts_at_19_800: List<Int> = [
  32767, 38741, 44675, 50655, 56608, 62564, 68513, 74483, 80424, 86402, 92348, 98319, 110242,
  116179, 122143, 128089, 134066, 140009, 145984, 151920, 157894, 163837, 169807, 175755, 181729,
  187665, 193641, 199583, 205559, 211504, 217476, 223412, 229386, 235337, 241301, 247248, 253223,
  265135, 271085, 277049, 282999, 288967, 294911, 300880, 306828, 312801, 318744, 324714, 330662,
  336629, 342566, 348544, 354491, 360458,
]

pub fn skipped(line: Int) -> Text {
  "escapement: skipped line {line}: expected one whole number, in decimal digits\n"
}

pub const clean_report = """
  Stretch 1: lines 1 to 481, 59.992 s
    rate        +12.0 s/day, give or take 1.0 (gaining)
    beat error  0.80 ms, give or take 0.05
    beats       481 heard, 0 missed

  """

pub fn with_tool(scene: fn()) {
  scenarios.run(main, autostart: false, files: [("log", log_of(watch.times(0, 481)))], scene)
}

// Expects this report, and nothing else, of sounds at these times from an 18,000 bph watch.
pub fn expect_report(times: [F64], expected: Str) {
  input = log_of(times)
  with_tool(() => {
    expect run_command("--hz 1000000 --bits 32 --bph 18000", input: input)
      == CommandResult { stdout: expected }
  })
}

test "reads a file or standard input" with scenarios {
  with_tool(() => {
    expect run_command("{options} log") == CommandResult { stdout: clean_report }
    input = log_of(watch.times(0, 481)).replace("\n", " # a beat\r\n")
    expect run_command(options, input: input) == CommandResult { stdout: clean_report }
    expect run_command("{options} -", input: input) == CommandResult { stdout: clean_report }
    expect run_command("{options} x")
      == CommandResult { exit_code: 2, stderr: "escapement: \"x\": no such file or folder\n" }
  })
}

test "reports ambiguous gaps, each side of them, and noise" with scenarios {
  slow = Watch { gain: -20.0, beat_error_ms: 1.5 }
  times = watch.times(0, 100)
    + [3.06]
    + watch.times(103, 200)
    + slow.times(1000, 1200)
    + List.filled_by(16, n => 151.06 + F64(n) / 4.0)
  expected = """
    Stretch 1: lines 1 to 198, 24.872 s
      rate        +12.0 s/day, give or take 2.2 (gaining)
      beat error  0.80 ms, give or take 0.08
      beats       197 heard, 3 missed

    Ambiguous gap: lines 198 to 199, 100.157 s
      It could be anything from 798 to 805 beats.
      It wasn't counted, and each side is measured separately.

    Stretch 2: lines 199 to 398, 24.882 s
      rate        -20.0 s/day, give or take 2.2 (losing)
      beat error  1.50 ms, give or take 0.08
      beats       200 heard, 0 missed

    Ambiguous gap: lines 398 to 399, 1.149 s
      The beats after it are out of step with those before.
      It wasn't counted, and each side is measured separately.

    Stretch 3: lines 399 to 414, 3.750 s
      rate        0.0 s/day, give or take 14.4 (no clear gain or loss)
      beat error  not measured: too few ticks and tocks in a row
      beats       16 heard, 15 missed

    Ignored 1 reading as noise: line 26

    """

  with_tool(() => {
    expect run_command(options, input: log_of(times)) == CommandResult { stdout: expected }
  })
}

test "the report says why the log was split at a garbled reading" with scenarios {
  var lines = log_of(watch.times(0, 200)).lines().map(line => Text(line))
  lines[100] = "5"
  with_tool(() => {
    report = run_command(options, input: lines.join("\n")).stdout
    expect report.contains("""
      Ambiguous gap: lines 100 to 102, 4295.217 s
        It's a whole wrap of the counter or more, so a reading in it may be garbled.
      """)
    expect report.ends_with("\n\nIgnored 1 reading as noise: line 101\n")
  })
}

test "reports malformed lines, and counts them as missed beats" with scenarios {
  var lines = log_of(watch.times(0, 481)).lines().map(line => Text(line))
  lines[1] = "x"
  lines[9] = "4294967296"
  with_tool(() => {
    expect run_command(options, input: lines.join("\n")) == CommandResult {
      exit_code: 3,
      stdout: clean_report.replace("481 heard, 0 missed", "479 heard, 2 missed"),
      stderr: "escapement: skipped line 2: expected one whole number, in decimal digits\n"
        + "escapement: skipped line 10: the reading is too large for the counter\n",
    }
  })
}

test "cautions that a small counter could hide a silence, once beats are missed" with scenarios {
  small = Setup { ..usual, bits: 20 }
  command = "--hz 1000000 --bits 20 --bph 28800"
  with_tool(() => {
    expect run_command(command, input: log_of(watch.times(0, 481), small))
      == CommandResult { stdout: clean_report }
    expect run_command(
      command,
      input: log_of(watch.times(0, 9) + watch.times(10, 481), small),
    ).stderr
      == "escapement: note: the counter wraps every 1.049 s, so these results assume that the "
        + "sensor was never silent for that long\n"
  })
}

test "cautions about a small counter if the log was split, though no beats seem missed"
    with scenarios {
  times = watch.times(0, 200) + watch.times(230, 400)
  with_tool(() => {
    run = run_command("--hz 1000000 --bits 20 --bph 28800", input: log_of(times, Setup {
      ..usual,
      bits: 20,
    }))

    expect run.stdout.count(" 0 missed") == 2
    expect run.stderr.starts_with("escapement: note: the counter wraps every 1.049 s")
  })
}

test "prints no figures for a log that it can't measure" with scenarios {
  with_tool(() => {
    expect run_command(options) == CommandResult {
      exit_code: 1,
      stderr: "escapement: the log has fewer than four readings\n",
    }

    expect run_command("--hz 1000000 --bits 32 --bph 21600 log") == CommandResult {
      exit_code: 1,
      stderr: "escapement: {analysis.Refusal.mostly_noise.message}\n",
    }
  })
}

test "refuses a counter that can't time the watch" with scenarios {
  with_tool(() => {
    expect run_command("--hz 1000000 --bits 16 --bph 28800 log") == CommandResult {
      exit_code: 2,
      stderr: "escapement: the counter is too small: it has to take more than two beats to wrap\n",
    }

    expect run_command("--hz 0 --bits 16 --bph 28800 log").exit_code == 2
    expect run_command("--hz 1000 --bits 65 --bph 28800 log").exit_code == 2
    expect run_command("--hz 1000 --bits 16 log").exit_code == 2
  })
}

// Another watch that keeps time, on a 32,768 Hz counter.
const counts_at_21_600: List<Int> = [
  38230, 43692, 54621, 60097, 65539, 71007, 81949, 87376, 92849, 103781, 109237, 120163, 131081,
  136542, 141994, 147457, 152932, 169323, 174771, 180244, 185676, 191148, 196617, 207529, 218419,
  223934, 229372, 234851, 251236, 256691, 262132, 267618, 273072, 278548, 289471, 294910, 300394,
  305844, 311308, 316745, 327675, 333153, 338599, 344073, 349535, 355008, 360443,
]

test "a wrong --bph is refused, with the advice to check it" with scenarios {
  input = lines_of(each(counts_at_19_800, counts_at_21_600))
  with_tool(() => {
    run = run_command("--hz 32768 --bits 24 --bph 28800", input: input)
    expect run.exit_code == 1 and run.stdout == "" and run.stderr.contains("check --bph")
  })
}

test "a log that a wrong --bph gets refused is measured with the right one" with scenarios {
  expected = """
    Stretch 1: lines 1 to 54, 10.000 s
      rate        +0.5 s/day, give or take 8.0 (no clear gain or loss)
      beat error  0.42 ms, give or take 0.22
      beats       54 heard, 2 missed

    """

  with_tool(() => {
    expect run_command("--hz 32768 --bits 24 --bph 19800", input: lines_of(counts_at_19_800))
      == CommandResult { stdout: expected }
  })
}

test "a beat error that isn't measured has no give or take" with scenarios {
  ticks = List.filled_by(20, n => good_18_000.time_of(300 + 2 * n))
  expect_report(good_18_000.times(0, 18) + ticks, """
    Stretch 1: lines 1 to 18, 3.400 s
      rate        0.0 s/day, give or take 27.0 (no clear gain or loss)
      beat error  0.40 ms, give or take 0.51
      beats       18 heard, 0 missed

    Ambiguous gap: lines 18 to 19, 56.600 s
      It could be anything from 282 to 284 beats.
      It wasn't counted, and each side is measured separately.

    Stretch 2: lines 19 to 38, 7.600 s
      rate        0.0 s/day, give or take 11.4 (no clear gain or loss)
      beat error  not measured: too few ticks and tocks in a row
      beats       20 heard, 19 missed

    """)
}

test "the caution about a small counter comes once, if any sitting calls for it" with scenarios {
  small = Setup { ..usual, bits: 20 }
  whole = "position A\n{log_of(watch.times(0, 40), small)}"
  gapped = "position A\n{log_of(watch.times(0, 9) + watch.times(10, 40), small)}"
  (input, cautions) = each((whole + whole, 0), (gapped + whole, 1), (whole + gapped + gapped, 1))
  with_tool(() => {
    run = run_command("--hz 1000000 --bits 20 --bph 28800", input: input)
    expect run.exit_code == 0 and run.stderr.count("the counter wraps") == cautions
  })
}
