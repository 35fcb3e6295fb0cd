// --within passes or fails the watch, and changes only the ending and the exit code.
import server/scenarios { CommandResult, run_command }
import ./bench { Watch }
import ./main {
  at_18_000, beats_from, clean_report, counts_at_19_800, lines_of, log_of, options, with_tool,
}

// Expects --within to add this line and give this exit code, and to change nothing else.
fn expect_judged(input: Str, within: Str, line: Str, code: u8, command: Str = at_18_000) {
  with_tool(() => {
    plain = run_command(command, input: input)
    expect run_command("{command} --within {within}", input: input)
      == CommandResult { exit_code: code, stdout: "{plain.stdout}\n{line}\n", stderr: plain.stderr }
  })
}

test "a rate of exactly the tolerance passes, and a malformed line still gives 3" with scenarios {
  expect_judged("{beats_from(1000, 101, -12.0)}oops\n", "12", "Within 12.0 s/day: yes", 3)
}

test "a rate a tenth beyond the tolerance fails, which outranks a malformed line" with scenarios {
  input = "{beats_from(1000, 101, 12.0)}oops\n"
  expect_judged(input, "11.9", "Within 11.9 s/day: no, stretch 1 is gaining", 5)
}

test "a rate is judged as it's printed" with scenarios {
  expect_judged(beats_from(1000, 101, each(12.04, -12.04)), "12", "Within 12.0 s/day: yes", 0)
}

test "with no positions every stretch is judged, even a short one" with scenarios {
  input = beats_from(1000, 77, 20.0) + beats_from(15_471_000, 31, -60.0)
  within = each("15", "20")
  expect_judged(input, within, "Within {within}.0 s/day: no, stretch 2 is losing", 5)
}

test "the earlier of two rows that fail equally is named, though a third isn't measured"
    with scenarios {
  input = "position crown down\n{beats_from(1000, 61, -21.0)}"
    + "position dial up\n{beats_from(20_000_000, 61, 21.0)}position crown left\n"
  expect_judged(input, "10", "Within 10.0 s/day: no, crown down is losing", 5)
}

test "only rows are judged: not an earlier sitting, another stretch or the spread" with scenarios {
  input = "position dial up\n{beats_from(1000, 5)}{beats_from(1_001_000, 31, 90.0)}"
    + "position crown down\n{beats_from(20_000_000, 5)}{beats_from(21_000_000, 20, -80.0)}"
    + beats_from(25_070_000, 77, -7.0)
    + "position dial up\n{beats_from(50_000_000, 5, 150.0)}{beats_from(51_000_000, 77, 8.0)}"
  expect_judged(input, "10", "Within 10.0 s/day: yes", 0, command: "{at_18_000} --settle 1")
}

test "--within can't tell if a row isn't measured, and that outranks exit code 4" with scenarios {
  input = "position dial up\n{beats_from(1000, 77, 8.0)}"
    + "position crown down\n{beats_from(20_000_000, 3)}"
  expect_judged(input, "10", "Within 10.0 s/day: can't tell", 5)
}

test "--within can't tell if no row is measured, and the exit code is still 1" with scenarios {
  input = "position dial up\n{beats_from(1000, 3)}"
  expect_judged(input, "1000", "Within 1000.0 s/day: can't tell", 1)
}

test "--within can't tell if a rate is beyond the tolerance, but within its own give or take"
    with scenarios {
  input = log_of(Watch { gain: 3.0, beat_error_ms: 0.5 }.times(0, 61))
  expect_judged(input, "2", "Within 2.0 s/day: can't tell", 5, options)
}

test "a watch that keeps time isn't said to gain, however tight the tolerance" with scenarios {
  command = "--hz 32768 --bits 24 --bph 19800"
  expect_judged(lines_of(counts_at_19_800), "0.1", "Within 0.1 s/day: can't tell", 5, command)
}

test "--within prints no report for a refused log with no positions, or a bad name" with scenarios {
  (input, code) = each((beats_from(1000, 3), 1), ("{beats_from(1000, 31, 40.0)}position\n", 2))
  with_tool(() => {
    run = run_command("{at_18_000} --within 10", input: input)
    expect run.exit_code == code and run.stdout == ""
    expect run == run_command(at_18_000, input: input)
  })
}

test "--within takes 0.1 to 1000, with at most one decimal place" with scenarios {
  with_tool(() => {
    for wrong in ["0", "0.09", "0.15", "10.55", "-5", "1000.1", "ten", "10s", ""] {
      run = run_command("{at_18_000} --within {wrong}", input: beats_from(1000, 31, 40.0))
      expect run.exit_code == 2 and run.stdout == "" and run.stderr.contains("--within")
    }

    expect run_command("{options} --within 12.50 log")
      == CommandResult { stdout: "{clean_report}\nWithin 12.5 s/day: yes\n" }
  })
}
