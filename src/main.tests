// Runs the real main on a simulated machine. This file tests how a log is read, and has the helpers
// for the main_*.tests files, each of which tests one other rule.
import server/scenarios { CommandResult, run_command }
import ./bench { Watch, usual }

pub const options = "--hz 1000000 --bits 32 --bph 28800"
pub const at_18_000 = "--hz 1000000 --bits 32 --bph 18000"
pub const watch = Watch { gain: 12.0, beat_error_ms: 0.8 }
pub const good_18_000 = Watch { bph: 18_000, beat_error_ms: 0.4 }

pub fn log_of(times: [F64], setup: Setup = usual, start: u64 = 4_294_000_000) -> Text {
  bench.readings(times, setup, start).map(reading => "{reading.count}\n").join("")
}

pub fn lines_of(counts: [Int]) -> Text { counts.map(count => "{count}\n").join("") }

// The lines for this many beats of an 18,000 bph watch, the first of which reads `start`.
pub fn beats_from(start: u64, beats: Int, gain: F64 = 0.0, beat_error_ms: F64 = 0.4) -> Text {
  log_of(Watch { bph: 18_000, gain, beat_error_ms }.times(0, beats), usual, start)
}

// A watch that keeps time, on a 32,768 Hz counter.
pub const counts_at_19_800: List<Int> = [
  32767, 38741, 44675, 50655, 56608, 62564, 68513, 74483, 80424, 86402, 92348, 98319, 110242,
  116179, 122143, 128089, 134066, 140009, 145984, 151920, 157894, 163837, 169807, 175755, 181729,
  187665, 193641, 199583, 205559, 211504, 217476, 223412, 229386, 235337, 241301, 247248, 253223,
  265135, 271085, 277049, 282999, 288967, 294911, 300880, 306828, 312801, 318744, 324714, 330662,
  336629, 342566, 348544, 354491, 360458,
]

pub fn skipped(line: Int) -> Text {
  "escapement: skipped line {line}: expected one whole number, in decimal digits\n"
}

pub const clean_report = """
  Stretch 1: lines 1 to 481, 59.992 s
    rate        +12.0 s/day, give or take 1.0 (gaining)
    beat error  0.80 ms, give or take 0.05
    beats       481 heard, 0 missed

  """

pub fn with_tool(scene: fn()) {
  scenarios.run(main, autostart: false, files: [("log", log_of(watch.times(0, 481)))], scene)
}

// Expects this report, and nothing else, of sounds at these times from an 18,000 bph watch.
pub fn expect_report(times: [F64], expected: Str) {
  input = log_of(times)
  with_tool(() => {
    expect run_command(at_18_000, input: input) == CommandResult { stdout: expected }
  })
}

test "reads a file or standard input" with scenarios {
  with_tool(() => {
    expect run_command("{options} log") == CommandResult { stdout: clean_report }
    input = log_of(watch.times(0, 481)).replace("\n", " # a beat\r\n")
    expect run_command(options, input: input) == CommandResult { stdout: clean_report }
    expect run_command("{options} -", input: input) == CommandResult { stdout: clean_report }
  })
}

test "reads a file with comments and CR LF, from a calibrated 64-bit counter that wraps"
    with scenarios {
  times = Watch { bph: 21_600, gain: -18.0, beat_error_ms: 0.7 }.times(0, 91)
  start: u64 = 18_446_744_073_709_351_616
  lines = log_of(times, Setup { hz: 32_768.4, bits: 64, bph: 21_600 }, start)
  file = "# as received\n\n{lines}".replace("{start}", "{start}  # wound").replace("\n", "\r\n")
  expected = """
    Stretch 1: lines 3 to 93, 15.003 s
      rate        -18.0 s/day, give or take 4.9 (losing)
      beat error  0.70 ms, give or take 0.17
      beats       91 heard, 0 missed

    """

  scenarios.run(main, autostart: false, files: [("bench/watch.txt", file)], () => {
    expect run_command("--hz 32768.4 --bits 64 --bph 21600 bench/watch.txt")
      == CommandResult { stdout: expected }
  })
}

test "a file that's missing is named, and gives exit code 2" with scenarios {
  with_tool(() => {
    expect run_command("{options} missing.txt") == CommandResult {
      exit_code: 2,
      stderr: "escapement: \"missing.txt\": no such file or folder\n",
    }
  })
}

test "reports malformed lines, and counts them as missed beats" with scenarios {
  var lines = log_of(watch.times(0, 481)).lines().map(line => Text(line))
  lines[1] = "x"
  lines[9] = "4294967296"
  with_tool(() => {
    expect run_command(options, input: lines.join("\n")) == CommandResult {
      exit_code: 3,
      stdout: clean_report.replace("481 heard, 0 missed", "479 heard, 2 missed"),
      stderr: "escapement: skipped line 2: expected one whole number, in decimal digits\n"
        + "escapement: skipped line 10: the reading is too large for the counter\n",
    }
  })
}

test "a reading that's one too large for the counter is skipped, on standard input" with scenarios {
  times = Watch { gain: 25.0, beat_error_ms: 1.2 }.times(0, 121)
  input = "{log_of(times[..40], usual, 0)}4294967296\n{log_of(times[41..], usual, 0)}"
  expected = """
    Stretch 1: lines 1 to 121, 14.996 s
      rate        +25.0 s/day, give or take 3.7 (gaining)
      beat error  1.20 ms, give or take 0.10
      beats       120 heard, 1 missed

    """

  with_tool(() => {
    expect run_command("{options} -", input: input) == CommandResult {
      exit_code: 3,
      stdout: expected,
      stderr: "escapement: skipped line 41: the reading is too large for the counter\n",
    }
  })
}
