// Clocks, echoes and knocks are left out and listed, and don't sway the figures.
import server/scenarios { CommandResult, run_command }
import ./bench { Watch, clock_times, usual }
import ./main { expect_report, good_18_000, lines_of, log_of, options, watch, with_tool }
import ./setup { Setup }

test "counts all the noise, and lists the first ten lines of it" with scenarios {
  (echoes, ending) = each((10, "20\n"), (11, "20, ...\n"))
  times = watch.times(0, 200) + watch.times(0, echoes).map(time => time + 0.01)
  with_tool(() => {
    expect run_command(options, input: log_of(times)).stdout.ends_with(
      "\n\nIgnored {echoes} readings as noise: lines 2, 4, 6, 8, 10, 12, 14, 16, 18, {ending}"
    )
  })
}

test "a watch beside a ticking clock is measured" with scenarios {
  expect_report(good_18_000.times(0, 100) + clock_times(0.07, 20), """
    Stretch 1: lines 1 to 120, 19.800 s
      rate        0.0 s/day, give or take 4.5 (no clear gain or loss)
      beat error  0.40 ms, give or take 0.15
      beats       100 heard, 0 missed

    Ignored 20 readings as noise: lines 2, 8, 14, 20, 26, 32, 38, 44, 50, 56, ...

    """)
}

test "a perfect watch passes beside a clock that loses 100 seconds a day" with scenarios {
  times =
    Watch { bph: 21_600, beat_error_ms: 0.5 }.times(0, 360) + clock_times(0.08, 60, apart: 1.00116)
  input = log_of(times, Setup { hz: 32_768, bits: 32, bph: 21_600 }, 0)
  expected = """
    Stretch 1: lines 1 to 420, 59.834 s
      rate        0.0 s/day, give or take 1.3 (no clear gain or loss)
      beat error  0.50 ms, give or take 0.10
      beats       360 heard, 0 missed

    Ignored 60 readings as noise: lines 2, 9, 16, 23, 30, 37, 44, 51, 58, 65, ...

    Within 10.0 s/day: yes

    """

  with_tool(() => {
    expect run_command("--hz 32768 --bits 32 --bph 21600 --within 10", input: input)
      == CommandResult { stdout: expected }
  })
}

test "a watch that gains a little passes beside a clock that loses 74 seconds a day"
    with scenarios {
  times =
    Watch { gain: 4.0, beat_error_ms: 0.5 }.times(0, 480) + clock_times(0.05, 60, apart: 1.00086)
  expected = """
    Stretch 1: lines 1 to 540, 59.873 s
      rate        +4.0 s/day, give or take 1.0 (gaining)
      beat error  0.50 ms, give or take 0.05
      beats       480 heard, 0 missed

    Ignored 60 readings as noise: lines 2, 11, 20, 29, 38, 47, 56, 65, 74, 83, ...

    Within 10.0 s/day: yes

    """

  with_tool(() => {
    expect run_command("{options} --within 10", input: log_of(times))
      == CommandResult { stdout: expected }
  })
}

test "the echoes of the first beats aren't a stretch, where those beats were missed"
    with scenarios {
  echoes = good_18_000.times(0, 56).map(time => time + 0.01)
  expect_report(good_18_000.times(16, 56) + echoes, """
    Stretch 1: lines 17 to 95, 7.800 s
      rate        0.0 s/day, give or take 11.4 (no clear gain or loss)
      beat error  0.40 ms, give or take 0.26
      beats       40 heard, 0 missed

    Ignored 56 readings as noise: lines 1, 2, 3, 4, 5, 6, 7, 8, 9, 10, ...

    """)
}

test "sounds at twice the watch's speed aren't a stretch, at the log's end" with scenarios {
  faster = Watch { bph: 36_000, gain: 300.0, beat_error_ms: 0.4 }
  expect_report(good_18_000.times(0, 120) + faster.times(0, 40).map(time => time + 24.03), """
    Stretch 1: lines 1 to 120, 23.800 s
      rate        0.0 s/day, give or take 3.7 (no clear gain or loss)
      beat error  0.40 ms, give or take 0.15
      beats       120 heard, 0 missed

    Ignored 40 readings as noise: lines 121, 122, 123, 124, 125, 126, 127, 128, 129, 130, ...

    """)
}

test "four knocks don't fail a perfect watch" with scenarios {
  beats = Watch { beat_error_ms: 0.5 }.times(0, 241).map(time => time + 2.07)
  input = lines_of([1000, 250_711, 500_422, 999_844]) + log_of(beats, usual, 0)
  expected = """
    Stretch 1: lines 5 to 245, 30.000 s
      rate        0.0 s/day, give or take 1.9 (no clear gain or loss)
      beat error  0.50 ms, give or take 0.07
      beats       241 heard, 0 missed

    Ignored 4 readings as noise: lines 1, 2, 3, 4

    Within 10.0 s/day: yes

    """

  with_tool(() => {
    expect run_command("{options} --within 10", input: input) == CommandResult { stdout: expected }
  })
}

test "15 beats are noise beside a longer stretch and 16 aren't, in each sitting by itself"
    with scenarios {
  up = Watch { gain: 5.0, beat_error_ms: 0.5 }
  down = Watch { gain: -4.0, beat_error_ms: 0.5 }
  input = "position dial up\n{log_of(up.times(0, 15), usual, 0)}"
    + log_of(up.times(0, 121), usual, 3_060_000)
    + log_of(up.times(0, 16), usual, 20_120_000)
    + "position crown down\n{log_of(down.times(0, 13), usual, 30_000_000)}"
  expected = """
    Position dial up (line 1)

    Stretch 1: lines 17 to 137, 14.999 s
      rate        +5.0 s/day, give or take 3.7 (gaining)
      beat error  0.50 ms, give or take 0.10
      beats       121 heard, 0 missed

    Ambiguous gap: lines 137 to 138, 2.061 s
      The beats after it are out of step with those before.
      It wasn't counted, and each side is measured separately.

    Stretch 2: lines 138 to 153, 1.875 s
      rate        +5.0 s/day, give or take 30.9 (no clear gain or loss)
      beat error  0.50 ms, give or take 0.32
      beats       16 heard, 0 missed

    Ignored 15 readings as noise: lines 2, 3, 4, 5, 6, 7, 8, 9, 10, 11, ...

    Position crown down (line 154)

    Stretch 1: lines 155 to 167, 1.500 s
      rate        -4.0 s/day, give or take 39.3 (no clear gain or loss)
      beat error  0.50 ms, give or take 0.32
      beats       13 heard, 0 missed

    Summary
      dial up     +5.0 s/day, give or take 3.7; beat error 0.50 ms, give or take 0.10; from stretch 1 of 2
      crown down  -4.0 s/day, give or take 39.3; beat error 0.50 ms, give or take 0.32

    Over 2 of 2 positions
      mean rate   +0.5 s/day, give or take 21.5 (no clear gain or loss)
      spread      9.0 s/day, give or take 43.0 (no clear difference)

    Within 10.0 s/day: yes

    """

  with_tool(() => {
    expect run_command("{options} --within 10", input: input) == CommandResult { stdout: expected }
  })
}
