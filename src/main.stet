// The command: reads the options and the log, and prints the report.
import cli
import io
import system
import ./beat_log { Reading }
import ./counter { Bits, Capacity }
import ./report
import ./setup { BeatsPerHour, Hertz, Setup }
import ./timing { SettleSeconds }

// Reports a watch's rate and beat error, from a log with one counter reading on each line.
data Options {
  file: cli.FileOrDash?,      // the log, or standard input if it's left out
  hz: Hertz,                  // the counter's speed, in counts per second
  bits: Bits,                 // the counter's size, in bits
  bph: BeatsPerHour,          // the watch's intended beats per hour
  settle: SettleSeconds = 0,  // the seconds to leave out while the watch settles
}

Options is cli.Cli { file as "FILE" }

const exit_not_measured: u8 = 1
const exit_cannot_run: u8 = 2
const exit_malformed_lines: u8 = 3

data BeatLog { readings: List<Reading> = [], has_malformed_lines: Bool = false }

fn complain(message: Str) { Log.line("escapement: {system.unquoted_line(message)}") }

// Reports each malformed line and goes on, since to lose a line is only to miss a beat.
fn read_log(file: cli.FileOrDash?, capacity: Capacity) -> BeatLog {
  claim if succeeds { beat_log.is_in_order(result.readings) }

  var log = BeatLog {}, line = 0
  io.reader_or_stdin(file?.path()).each_line(text => {
    invariant beat_log.is_in_order(log.readings)
      and every reading in log.readings { reading.line <= line }

    line += 1
    parsed = beat_log.parse_line(text, capacity) catch problem {
      complain("skipped line {line}: {problem.message}")
      log.has_malformed_lines = true
      none
    }

    if parsed is some(count) { log.readings.push(Reading { line, count }) }
  })

  log
}

fn main() -> u8 {
  options = cli.read<Options>("escapement") catch e { return cli.report(e) }
  setup = Setup { hz: options.hz, bits: options.bits, bph: options.bph }
  if setup.flaw() is some(flaw) {
    complain(flaw.message)
    return exit_cannot_run
  }

  log = read_log(options.file, counter.capacity(setup.bits)) catch e {
    return io.report(exit_cannot_run, "escapement: {e}")
  }

  whole = timing.measure(log.readings, setup, options.settle)
  if whole.outcome is :refused(refusal) {
    complain(refusal.message)
    return exit_not_measured
  }

  io.write_stdout(report.text(whole)) catch e {
    return io.report(exit_cannot_run, "escapement: the report is incomplete: {e}")
  }

  if report.wrap_caution(whole, setup) is some(caution) { complain("note: {caution}") }
  if log.has_malformed_lines { exit_malformed_lines } else { 0 }
}
