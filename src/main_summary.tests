// The summary has a row for each position, and compares those that were measured.
import server/scenarios { CommandResult, run_command }
import ./bench { Watch, usual }
import ./main { at_18_000, beats_from, good_18_000, lines_of, log_of, skipped, with_tool }
import ./setup { Setup }

test "one position has a row, and nothing to compare it with" with scenarios {
  input = "position crown up, after 24 hours\n{beats_from(1000, 31, gain: -40.0)}postion dial up\n"
  expected = """
    Position crown up, after 24 hours (line 1)

    Stretch 1: lines 2 to 32, 6.003 s
      rate        -40.0 s/day, give or take 14.9 (losing)
      beat error  0.40 ms, give or take 0.34
      beats       31 heard, 0 missed

    Summary
      crown up, after 24 hours  -40.0 s/day, give or take 14.9; beat error 0.40 ms, give or take 0.34

    """

  with_tool(() => {
    expect run_command(at_18_000, input: input)
      == CommandResult { exit_code: 3, stdout: expected, stderr: skipped(33) }

    partly = run_command(at_18_000, input: "{input}position B\n")
    expect partly.exit_code == 4
    expect partly.stdout.ends_with("0.34\n  B                         not measured\n")
  })
}

test "a repeated position's last sitting counts, even if it's empty" with scenarios {
  input = "5\nposition dial up\n{beats_from(1000, 31)}position dial up\n"
  expected = """
    Left out 1 reading before the first position: line 1

    Position dial up (line 2)

    Stretch 1: lines 3 to 33, 6.000 s
      rate        0.0 s/day, give or take 14.9 (no clear gain or loss)
      beat error  0.40 ms, give or take 0.34
      beats       31 heard, 0 missed

    Position dial up (line 34)

    Not measured: the log has fewer than four readings

    Summary
      dial up  not measured

    """

  with_tool(() => {
    expect run_command(at_18_000, input: input) == CommandResult { exit_code: 1, stdout: expected }
    expect run_command(at_18_000, input: "{input}x\n")
      == CommandResult { exit_code: 1, stdout: expected, stderr: skipped(35) }
  })
}

test "sums up a whole sitting, a split one and a refused one" with scenarios {
  input = "position dial up\n{beats_from(1000, 101, 12.0)}"
    + "position crown down\n{beats_from(24_000_000, 20, -21.0, 0.9)}"
    + "{beats_from(28_070_000, 77, -21.0, 0.9)}positions\n"
    + "position crown left\n{lines_of(List.filled_by(12, n => 50_000_000 + n * 930_000))}"
  expected = """
    Position dial up (line 1)

    Stretch 1: lines 2 to 102, 19.997 s
      rate        +12.0 s/day, give or take 4.4 (gaining)
      beat error  0.40 ms, give or take 0.15
      beats       101 heard, 0 missed

    Position crown down (line 103)

    Stretch 1: lines 104 to 123, 3.802 s
      rate        -21.0 s/day, give or take 24.0 (no clear gain or loss)
      beat error  0.90 ms, give or take 0.34
      beats       20 heard, 0 missed

    Ambiguous gap: lines 123 to 124, 0.268 s
      The beats after it are out of step with those before.
      It wasn't counted, and each side is measured separately.

    Stretch 2: lines 124 to 200, 15.204 s
      rate        -21.0 s/day, give or take 5.8 (losing)
      beat error  0.90 ms, give or take 0.17
      beats       77 heard, 0 missed

    Position crown left (line 202)

    Not measured: found no steady beat within 5% of the intended rate; check --bph, --hz and --bits

    Summary
      dial up     +12.0 s/day, give or take 4.4; beat error 0.40 ms, give or take 0.15
      crown down  -21.0 s/day, give or take 5.8; beat error 0.90 ms, give or take 0.17; from stretch 2 of 2
      crown left  not measured

    Over 2 of 3 positions
      mean rate   -4.5 s/day, give or take 5.1 (no clear gain or loss)
      spread      33.0 s/day, give or take 10.2 (fastest dial up, slowest crown down)

    """

  with_tool(() => {
    expect run_command(at_18_000, input: input)
      == CommandResult { exit_code: 4, stdout: expected, stderr: skipped(201) }
  })
}

test "sums up four positions, with noise, missed beats and a counter that wraps" with scenarios {
  small = Setup { ..usual, bits: 24 }
  flat = Watch { ..good_18_000, gain: 10.0 }
  upright = Watch { bph: 18_000, gain: -4.0, beat_error_ms: 0.7 }
  slow = Watch { bph: 18_000, gain: -25.0 }
  input = "{beats_from(401_000, 3)}  position   dial up  # fully wound\n"
    + log_of(flat.times(0, 61) + [flat.time_of(29) + 0.09], small, 1_001_000)
    + "position dial down\n{log_of(flat.times(0, 61), small, 15_000_000)}"
    + "position 6H\n{log_of(upright.times(0, 20) + upright.times(23, 61), small, 12_221_784)}"
    + "position 6h\n{log_of(List.filled_by(31, n => slow.time_of(2 * n)), small, 9_445_568)}"
  expected = """
    Left out 3 readings before the first position: lines 1 to 3

    Position dial up (line 4)

    Stretch 1: lines 5 to 66, 11.999 s
      rate        +10.0 s/day, give or take 7.4 (gaining)
      beat error  0.40 ms, give or take 0.21
      beats       61 heard, 0 missed

    Ignored 1 reading as noise: line 35

    Position dial down (line 67)

    Stretch 1: lines 68 to 128, 11.999 s
      rate        +10.0 s/day, give or take 7.4 (gaining)
      beat error  0.40 ms, give or take 0.21
      beats       61 heard, 0 missed

    Position 6H (line 129)

    Stretch 1: lines 130 to 187, 12.001 s
      rate        -4.0 s/day, give or take 7.4 (no clear gain or loss)
      beat error  0.70 ms, give or take 0.21
      beats       58 heard, 3 missed

    Position 6h (line 188)

    Stretch 1: lines 189 to 219, 12.003 s
      rate        -25.0 s/day, give or take 7.3 (losing)
      beat error  not measured: too few ticks and tocks in a row
      beats       31 heard, 30 missed

    Summary
      dial up    +10.0 s/day, give or take 7.4; beat error 0.40 ms, give or take 0.21
      dial down  +10.0 s/day, give or take 7.4; beat error 0.40 ms, give or take 0.21
      6H         -4.0 s/day, give or take 7.4; beat error 0.70 ms, give or take 0.21
      6h         -25.0 s/day, give or take 7.3; beat error not measured

    Over 4 of 4 positions
      mean rate   -2.3 s/day, give or take 7.4 (no clear gain or loss)
      spread      35.0 s/day, give or take 14.8 (fastest dial up, slowest 6h)

    """

  with_tool(() => {
    expect run_command("--hz 1000000 --bits 24 --bph 18000", input: input) == CommandResult {
      stdout: expected,
      stderr: "escapement: note: the counter wraps every 16.777 s, so these results assume that "
        + "the sensor was never silent for that long\n",
    }
  })
}

test "a row takes the earlier of equal stretches, and any two rows can differ" with scenarios {
  input = "position A\n{beats_from(1000, 19, 30.0)}{beats_from(3_871_000, 19, 25.0)}"
    + "position B\n{beats_from(9_000_000, 101, 20.0)}"
    + "position C\n{beats_from(33_000_000, 101, 5.0)}"
  expected = """
    Position A (line 1)

    Stretch 1: lines 2 to 20, 3.599 s
      rate        +30.0 s/day, give or take 25.5 (gaining)
      beat error  0.40 ms, give or take 0.34
      beats       19 heard, 0 missed

    Ambiguous gap: lines 20 to 21, 0.271 s
      The beats after it are out of step with those before.
      It wasn't counted, and each side is measured separately.

    Stretch 2: lines 21 to 39, 3.599 s
      rate        +25.0 s/day, give or take 25.5 (no clear gain or loss)
      beat error  0.40 ms, give or take 0.34
      beats       19 heard, 0 missed

    Position B (line 40)

    Stretch 1: lines 41 to 141, 19.995 s
      rate        +20.0 s/day, give or take 4.4 (gaining)
      beat error  0.40 ms, give or take 0.15
      beats       101 heard, 0 missed

    Position C (line 142)

    Stretch 1: lines 143 to 243, 19.999 s
      rate        +5.0 s/day, give or take 4.4 (gaining)
      beat error  0.40 ms, give or take 0.15
      beats       101 heard, 0 missed

    Summary
      A  +30.0 s/day, give or take 25.5; beat error 0.40 ms, give or take 0.34; from stretch 1 of 2
      B  +20.0 s/day, give or take 4.4; beat error 0.40 ms, give or take 0.15
      C  +5.0 s/day, give or take 4.4; beat error 0.40 ms, give or take 0.15

    Over 3 of 3 positions
      mean rate   +18.3 s/day, give or take 11.5 (gaining)
      spread      25.0 s/day, give or take 29.9 (fastest A, slowest C)

    """

  with_tool(() => {
    expect run_command(at_18_000, input: input) == CommandResult { stdout: expected }
  })
}
