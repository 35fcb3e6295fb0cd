// The command: reads the options and the log, and prints the report.
import cli
import io
import system
import ./beat_log { BeatLog, Reading }
import ./counter { Bits, Capacity }
import ./report
import ./setup { BeatsPerHour, Hertz, Setup }
import ./summary { Row }
import ./timing { SettleSeconds }
import ./tolerance { Judgment, Tolerance }

// Reports a watch's rate and beat error, from a log with one counter reading on each line.
data Options {
  file: cli.FileOrDash?,      // the log, or standard input if it's left out
  hz: Hertz,                  // the counter's speed, in counts per second
  bits: Bits,                 // the counter's size, in bits
  bph: BeatsPerHour,          // the watch's intended beats per hour
  settle: SettleSeconds = 0,  // the seconds to leave out while the watch settles
  within: Tolerance?,         // pass or fail the watch against this many seconds a day
}

Options is cli.Cli { file as "FILE" }

const exit_not_measured: u8 = 1
const exit_cannot_run: u8 = 2
const exit_malformed_lines: u8 = 3
const exit_partly_measured: u8 = 4
const exit_not_passed: u8 = 5

type BadPosition { line: Int, problem: beat_log.Problem }

// What there is to say about a log.
data Findings {
  report: Text,
  caution: Text?,
  shortfall: u8? = none,  // the exit code, if any position wasn't measured
  judgment: Judgment?,    // none without --within
}

fn complain(message: Str) { Log.line("escapement: {system.unquoted_line(message)}") }

// Whether none of the malformed lines so far has the word `position`.
spec fn skipped_no_position() -> Bool {
  every beat_log.parse_line(line, _) failed _ { not beat_log.has_the_word(line) }
}

// Reports each malformed line and goes on, unless it was meant to mark a position.
fn read_log(file: cli.FileOrDash?, capacity: Capacity) -> BeatLog {
  claim if succeeds { beat_log.is_divided(result, Int.max_value() + 1) }
  claim if succeeds { skipped_no_position() }

  var log = BeatLog {}, line = 0
  io.reader_or_stdin(file?.path()).each_line(text => {
    invariant line >= 0 and beat_log.is_divided(log, line + 1)

    line += 1
    parsed = beat_log.parse_line(text, capacity) catch problem {
      if problem.stops_run { fail BadPosition { line, problem } }
      complain("skipped line {line}: {problem.message}")
      log.has_malformed_lines = true
      none
    }

    if parsed is some(entry) { log.add(line, entry) }
  })

  log
}

// Fails with the reason, if the log can't be measured.
fn time_whole_log(
  readings: [Reading],
  setup: Setup,
  settle: SettleSeconds,
  within: Tolerance?,
) -> Findings {
  whole = timing.measure(readings, setup, settle)
  match whole.outcome {
    :refused(refusal) => fail refusal
    :measured(found) => Findings {
      report: report.text(whole),
      caution: report.wrap_caution(whole, setup),
      judgment: within.map(limit => tolerance.judge_stretches(found.measurements, limit)),
    }
  }
}

fn shortfall_of(rows: [Row]) -> u8? {
  if rows.all(row => row.figures is none) { return exit_not_measured }
  if rows.any(row => row.figures is none) { return exit_partly_measured }
  none
}

fn time_positions(
  log: BeatLog,
  setup: Setup,
  settle: SettleSeconds,
  within: Tolerance?,
) -> Findings {
  sittings = timing.measure_each(log.sittings, setup, settle)
  rows = summary.rows_of(sittings)
  Findings {
    report: report.positions_text(log.unplaced, sittings, rows),
    caution: sittings.filter_map(sitting => report.wrap_caution(sitting.timing, setup)).first(),
    shortfall: shortfall_of(rows),
    judgment: within.map(limit => tolerance.judge_rows(rows, limit)),
  }
}

spec fn differ_only_in_judgment(a: Findings, b: Findings) -> Bool {
  a.report == b.report and a.caution == b.caution and a.shortfall == b.shortfall
}

pub proof fn a_tolerance_only_adds_a_judgment(
  log: BeatLog,
  setup: Setup,
  settle: SettleSeconds,
  limit: Tolerance,
) {
  claim if time_positions(log, setup, settle, limit) returns judged {
    if time_positions(log, setup, settle, none) returns plain {
      differ_only_in_judgment(judged, plain)
    }
  }

  claim if time_whole_log(log.unplaced, setup, settle, limit) returns judged {
    time_whole_log(log.unplaced, setup, settle, none) returns plain
      and differ_only_in_judgment(judged, plain)
  }

  claim if time_whole_log(log.unplaced, setup, settle, limit) fails refusal {
    time_whole_log(log.unplaced, setup, settle, none) fails plain and refusal == plain
  }
}

fn exit_code(findings: Findings, has_malformed_lines: Bool) -> u8 {
  // A script never takes any other answer for a yes.
  claim if findings.judgment is some(judgment) and judgment.answer is not :yes {
    result == if findings.shortfall == 1 { 1 } else { 5 }
  }

  if findings.shortfall == exit_not_measured { return exit_not_measured }
  if findings.judgment is some(judgment) and judgment.answer is not :yes { return exit_not_passed }
  if findings.shortfall is some(code) { return code }
  if has_malformed_lines { exit_malformed_lines } else { 0 }
}

fn main() -> u8 {
  // There's never a report in which one sitting may have been run into another.
  claim before io.write_stdout(_) { skipped_no_position() }

  options = cli.read<Options>("escapement") catch e { return cli.report(e) }
  setup = Setup { hz: options.hz, bits: options.bits, bph: options.bph }
  if setup.flaw() is some(flaw) {
    complain(flaw.message)
    return exit_cannot_run
  }

  log = read_log(options.file, counter.capacity(setup.bits)) catch e {
    match e {
      BadPosition(bad) => complain("line {bad.line}: {bad.problem.message}")
      io.Error(error) => Log.line("escapement: {error}")
    }

    return exit_cannot_run
  }

  findings = if log.sittings.is_empty() {
    time_whole_log(log.unplaced, setup, options.settle, options.within) catch refusal {
      complain(refusal.message)
      return exit_not_measured
    }
  } else {
    time_positions(log, setup, options.settle, options.within)
  }

  ending = findings.judgment.map(judgment => report.ending(judgment)) else ""
  io.write_stdout(findings.report + ending) catch e {
    return io.report(exit_cannot_run, "escapement: the report is incomplete: {e}")
  }

  if findings.caution is some(caution) { complain("note: {caution}") }
  exit_code(findings, log.has_malformed_lines)
}
