// The report says where the log was split and why, and a note warns of wraps that could be hidden.
import server/scenarios { CommandResult, run_command }
import ./bench { Watch, usual }
import ./main { clean_report, expect_report, good_18_000, log_of, options, watch, with_tool }
import ./setup { Setup }

test "reports ambiguous gaps, each side of them, and noise" with scenarios {
  slow = Watch { gain: -20.0, beat_error_ms: 1.5 }
  times = watch.times(0, 100)
    + [3.06]
    + watch.times(103, 200)
    + slow.times(1000, 1200)
    + List.filled_by(16, n => 151.06 + F64(n) / 4.0)
  expected = """
    Stretch 1: lines 1 to 198, 24.872 s
      rate        +12.0 s/day, give or take 2.2 (gaining)
      beat error  0.80 ms, give or take 0.08
      beats       197 heard, 3 missed

    Ambiguous gap: lines 198 to 199, 100.157 s
      It could be anything from 798 to 805 beats.
      It wasn't counted, and each side is measured separately.

    Stretch 2: lines 199 to 398, 24.882 s
      rate        -20.0 s/day, give or take 2.2 (losing)
      beat error  1.50 ms, give or take 0.08
      beats       200 heard, 0 missed

    Ambiguous gap: lines 398 to 399, 1.149 s
      The beats after it are out of step with those before.
      It wasn't counted, and each side is measured separately.

    Stretch 3: lines 399 to 414, 3.750 s
      rate        0.0 s/day, give or take 14.4 (no clear gain or loss)
      beat error  not measured: too few ticks and tocks in a row
      beats       16 heard, 15 missed

    Ignored 1 reading as noise: line 26

    """

  with_tool(() => {
    expect run_command(options, input: log_of(times)) == CommandResult { stdout: expected }
  })
}

test "a beat error that isn't measured has no give or take" with scenarios {
  ticks = List.filled_by(20, n => good_18_000.time_of(300 + 2 * n))
  expect_report(good_18_000.times(0, 18) + ticks, """
    Stretch 1: lines 1 to 18, 3.400 s
      rate        0.0 s/day, give or take 27.0 (no clear gain or loss)
      beat error  0.40 ms, give or take 0.51
      beats       18 heard, 0 missed

    Ambiguous gap: lines 18 to 19, 56.600 s
      It could be anything from 282 to 284 beats.
      It wasn't counted, and each side is measured separately.

    Stretch 2: lines 19 to 38, 7.600 s
      rate        0.0 s/day, give or take 11.4 (no clear gain or loss)
      beat error  not measured: too few ticks and tocks in a row
      beats       20 heard, 19 missed

    """)
}

test "the report says why the log was split at a garbled reading" with scenarios {
  var lines = log_of(watch.times(0, 200)).lines().map(line => Text(line))
  lines[100] = "5"
  with_tool(() => {
    report = run_command(options, input: lines.join("\n")).stdout
    expect report.contains("""
      Ambiguous gap: lines 100 to 102, 4295.217 s
        It's a whole wrap of the counter or more, so a reading in it may be garbled.
      """)
    expect report.ends_with("\n\nIgnored 1 reading as noise: line 101\n")
  })
}

test "a garbled reading on a small counter splits the log, and brings the caution" with scenarios {
  times = Watch { bph: 19_800, gain: 9.0, beat_error_ms: 0.6 }.times(0, 121)
  small = Setup { hz: 32_768, bits: 16, bph: 19_800 }
  input = "{log_of(times[..60], small, 0)}59752\n{log_of(times[61..], small, 0)}"
  expected = """
    Stretch 1: lines 1 to 60, 10.727 s
      rate        +9.1 s/day, give or take 7.5 (gaining)
      beat error  0.60 ms, give or take 0.22
      beats       60 heard, 0 missed

    Ambiguous gap: lines 60 to 62, 2.364 s
      It's a whole wrap of the counter or more, so a reading in it may be garbled.
      It wasn't counted, and each side is measured separately.

    Stretch 2: lines 62 to 121, 10.726 s
      rate        +9.0 s/day, give or take 7.5 (gaining)
      beat error  0.60 ms, give or take 0.22
      beats       60 heard, 0 missed

    Ignored 1 reading as noise: line 61

    """

  with_tool(() => {
    expect run_command("--hz 32768 --bits 16 --bph 19800", input: input) == CommandResult {
      stdout: expected,
      stderr: "escapement: note: the counter wraps every 2.000 s, so these results assume that the "
        + "sensor was never silent for that long\n",
    }
  })
}

test "cautions that a small counter could hide a silence, once beats are missed" with scenarios {
  small = Setup { ..usual, bits: 20 }
  command = "--hz 1000000 --bits 20 --bph 28800"
  with_tool(() => {
    expect run_command(command, input: log_of(watch.times(0, 481), small))
      == CommandResult { stdout: clean_report }
    expect run_command(
      command,
      input: log_of(watch.times(0, 9) + watch.times(10, 481), small),
    ).stderr
      == "escapement: note: the counter wraps every 1.049 s, so these results assume that the "
        + "sensor was never silent for that long\n"
  })
}

test "cautions about a small counter if the log was split, though no beats seem missed"
    with scenarios {
  times = watch.times(0, 200) + watch.times(230, 400)
  with_tool(() => {
    run = run_command("--hz 1000000 --bits 20 --bph 28800", input: log_of(times, Setup {
      ..usual,
      bits: 20,
    }))

    expect run.stdout.count(" 0 missed") == 2
    expect run.stderr.starts_with("escapement: note: the counter wraps every 1.049 s")
  })
}

test "the caution about a small counter comes once, if any sitting calls for it" with scenarios {
  small = Setup { ..usual, bits: 20 }
  whole = "position A\n{log_of(watch.times(0, 40), small)}"
  gapped = "position A\n{log_of(watch.times(0, 9) + watch.times(10, 40), small)}"
  (input, cautions) = each((whole + whole, 0), (gapped + whole, 1), (whole + gapped + gapped, 1))
  with_tool(() => {
    run = run_command("--hz 1000000 --bits 20 --bph 28800", input: input)
    expect run.exit_code == 0 and run.stderr.count("the counter wraps") == cautions
  })
}
