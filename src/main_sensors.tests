// A slow counter, or a polled or jittery sensor, doesn't change the verdict on a watch.
import random
import server/scenarios { CommandResult, run_command }
import ./bench { Watch, usual }
import ./main { lines_of, log_of, options, with_tool }
import ./setup { Setup }

test "a slow counter's beat error comes with a wide give or take" with scenarios {
  input = lines_of(List.filled_by(61, n => 5 + n * 125 + n % 2))
  expected = """
    Stretch 1: lines 1 to 61, 7.500 s
      rate        0.0 s/day, give or take 35.2 (no clear gain or loss)
      beat error  1.00 ms, give or take 1.60
      beats       61 heard, 0 missed

    """

  with_tool(() => {
    expect run_command("--hz 1000 --bits 16 --bph 28800", input: input)
      == CommandResult { stdout: expected }
  })
}

test "a sensor that hears every third beat gives the rate, but no beat error" with scenarios {
  times = Watch { gain: 14.0, beat_error_ms: 0.5 }.times(0, 241).chunks(3).map(three => three[0])
  expected = """
    Stretch 1: lines 1 to 81, 29.995 s
      rate        +14.0 s/day, give or take 1.9 (gaining)
      beat error  not measured: too few ticks and tocks in a row
      beats       81 heard, 160 missed

    """

  with_tool(() => {
    expect run_command(options, input: log_of(times, usual, 0))
      == CommandResult { stdout: expected }
  })
}

test "a losing watch fails, though the sensor is polled every millisecond" with scenarios {
  times = Watch { gain: -60.0, beat_error_ms: 0.5 }.times(0, 480)
  input = log_of(bench.polled(times, 1000.0), usual, 0)
  expected = """
    Stretch 1: lines 1 to 480, 59.917 s
      rate        -60.0 s/day, give or take 4.4 (losing)
      beat error  0.49 ms, give or take 1.21
      beats       480 heard, 0 missed

    Within 10.0 s/day: no, stretch 1 is losing

    """

  with_tool(() => {
    expect run_command("{options} --within 10", input: input)
      == CommandResult { exit_code: 5, stdout: expected }
  })
}

// Expects one stretch with no noise, which is no clear gain or loss and passes `--within 10`.
fn expect_perfect_watch_passes(input: Str, command: Str) {
  with_tool(() => {
    report = run_command("{command} --within 10", input: input).stdout
    expect report.count("Stretch") == 1 and not report.contains("noise")
    expect report.contains("(no clear gain or loss)")
      and report.ends_with("Within 10.0 s/day: yes\n")
  })
}

test "a perfect watch passes, though a sound card is read in blocks" with scenarios {
  times = Watch { beat_error_ms: 0.5 }.times(0, 480)
  input = log_of(bench.polled(times, 44_100.0 / 64.0), Setup { ..usual, hz: 44_100 }, 0)
  expect_perfect_watch_passes(input, "--hz 44100 --bits 32 --bph 28800")
}

// A minute of a perfect watch, whose tocks are heard with a standard deviation of 1 ms.
fn with_jittery_tocks(seed: u64) -> List<F64> {
  var rng = random.new(seed)
  List.filled_by(480, n => {
    deviation = List.filled_by(12, _ => rng.float()).sum() - 6.0
    1.0 + F64(n) / 8.0 + F64(n % 2) * (0.5 + deviation) / 1000.0
  })
}

test "a perfect watch passes, though its tocks jitter and its ticks don't" with scenarios {
  input = log_of(with_jittery_tocks(u64(each(0..8))))
  expect_perfect_watch_passes(input, options)
}
