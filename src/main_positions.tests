// A position's line begins a sitting that stands alone, and a bad one stops the run.
import server/scenarios { CommandResult, run_command }
import ./bench { Watch }
import ./main { at_18_000, beats_from, log_of, options, skipped, with_tool }

test "each sitting is reported as it would be with the rest of the log blanked out" with scenarios {
  command = "{at_18_000} --settle {each(0, 2)}"
  first = beats_from(1000, 40, gain: 30.0)

  // The counter goes on in step, or after a long gap, or is restarted, or is about to wrap.
  second = beats_from(each(7_998_223, 99_000_000, 0, 4_294_000_000), 30, gain: -20.0)
  with_tool(() => {
    a = run_command(command, input: "\n{first}").stdout
    b = run_command(command, input: "\n".repeat(42) + second).stdout
    expect run_command(command, input: "position A\n{first}position B\n{second}").stdout
      .starts_with("Position A (line 1)\n\n{a}\nPosition B (line 42)\n\n{b}")
    expect b.contains("-20.0 s/day")
  })
}

test "a position with a missing or bad name stops the run" with scenarios {
  bad = each("position  # which?", "position crown up, after 240 hours")
  input = "position dial up\n{beats_from(1000, 20)}{bad}\n{beats_from(9_000_000, 20)}"
  with_tool(() => {
    expect run_command(at_18_000, input: input) == CommandResult {
      exit_code: 2,
      stderr: "escapement: line 22: a position needs a name of 1 to 24 printable ASCII characters\n",
    }
  })
}

fn mistyped(line: Int) -> CommandResult {
  CommandResult {
    exit_code: 2,
    stderr: "escapement: line {line}: write a position in lower case, on a line of its own, as in "
      + "`position dial up`\n",
  }
}

test "a mistyped position stops the run, and so does one that's joined to a reading"
    with scenarios {
  first = "position dial up\n{log_of(Watch { gain: 3.0, beat_error_ms: 0.5 }.times(0, 240))}"
  second = log_of(Watch { gain: -60.0, beat_error_ms: 0.5 }.times(320, 520))
  with_tool(() => {
    command = "{options} --within 10"
    expect run_command(command, input: "{first}Position crown down\n{second}") == mistyped(242)
    expect run_command(command, input: "{first.trim()}position crown down\n{second}")
      == mistyped(241)
  })
}

test "the word position doesn't stop the run in a comment, or inside another word" with scenarios {
  input = "# Position as received\nposition crown up, after 24 hours\n"
    + "{log_of(Watch { gain: 3.0, beat_error_ms: 0.5 }.times(0, 121))}"
  expected = """
    Position crown up, after 24 hours (line 2)

    Stretch 1: lines 3 to 123, 14.999 s
      rate        +3.0 s/day, give or take 3.7 (no clear gain or loss)
      beat error  0.50 ms, give or take 0.10
      beats       121 heard, 0 missed

    Summary
      crown up, after 24 hours  +3.0 s/day, give or take 3.7; beat error 0.50 ms, give or take 0.10

    Within 10.0 s/day: yes

    """

  with_tool(() => {
    expect run_command(
      "{options} --within 10",
      input: "{input}repositioned  # the POSITION slipped\n",
    ) == CommandResult { exit_code: 3, stdout: expected, stderr: skipped(124) }
    expect run_command(options, input: "{input}Position dial up\n") == mistyped(124)
  })
}
