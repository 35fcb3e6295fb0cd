// Times the watch over one sitting, or a log with no positions: lets it settle, then measures it.
import ./analysis { Analysis, Refusal }
import ./beat_log { Reading, Sitting }
import ./counter
import ./setup { Setup, units_per_one }
import ./stretch { is_beat }

pub type SettleSeconds = Int where 0 <= it <= 600

pub type Outcome = measured(Analysis) | refused(Refusal)

pub data Timing {
  settling: List<Reading>,
  outcome: Outcome,  // of the readings after those
}

// Whether this many counts take less than `settle` seconds. A Number's units are millionths.
spec fn is_too_soon(counts: Int, setup: Setup, settle: Int) -> Bool {
  counts * 1_000_000 < settle * setup.hz.units
}

// How many readings come less than `settle` after the first. It compares counts, since a fast
// counter's last count before that moment would round up to it in nanoseconds.
fn count_settling(readings: [Reading], setup: Setup, settle: SettleSeconds) -> Size {
  spec since_first = counter.unwrap(readings.map(each => each.count), counter.capacity(setup.bits))
  claim result <= readings.size
  claim every i in 0..result { is_too_soon(since_first[i], setup, settle) }
  claim if result < readings.size { not is_too_soon(since_first[result], setup, settle) }

  elapsed = counter.unwrap(readings.map(reading => reading.count), counter.capacity(setup.bits))
  elapsed.find_where(counts => counts * units_per_one >= i128(settle) * setup.hz.units)
    else readings.size
}

// In how many ways the line is accounted for: as settling, as a beat or as noise.
spec fn times_counted(line: Int, settling: [Reading], found: Analysis) -> Int {
  (if settling.any(reading => reading.line == line) { 1 } else { 0 })
    + (if is_beat(line, found.stretches) { 1 } else { 0 })
    + (if found.noise_lines.has(line) { 1 } else { 0 })
}

proof fn each_is_counted_once(readings: [Reading], settled_at: Size, setup: Setup) {
  require beat_log.is_in_order(readings), settled_at <= readings.size
  claim if analysis.analyze(readings[settled_at..], setup) returns found {
    every i in 0..readings.size {
      times_counted(readings[i].line, readings[..settled_at], found) == 1
    }
  }

  rest = readings[settled_at..]
  prove beat_log.is_in_order(rest)
  if analysis.analyze(rest, setup) returns found {
    prove every i in 0..settled_at { not found.noise_lines.has(readings[i].line) }
  }
}

pub fn measure(readings: [Reading], setup: Setup, settle: SettleSeconds) -> Timing {
  claim result.settling == readings[..count_settling(readings, setup, settle)]
  claim if settle == 0 { result.settling.size == 0 }

  // The rest are measured, or refused, as a log by themselves.
  spec rest = readings[result.settling.size..]
  claim match result.outcome {
    :measured(found) => analysis.analyze(rest, setup) returns alone and found == alone
    :refused(reason) => analysis.analyze(rest, setup) fails alone and reason == alone
  }

  claim if result.outcome is :measured(found) and beat_log.is_in_order(readings) {
    every reading in readings { times_counted(reading.line, result.settling, found) == 1 }
  }

  settled_at = count_settling(readings, setup, settle)
  outcome = Outcome.measured(analysis.analyze(readings[settled_at..], setup)) catch refusal {
    Outcome.refused(refusal)
  }

  proof if beat_log.is_in_order(readings) { each_is_counted_once(readings, settled_at, setup) }
  Timing { settling: readings[..settled_at], outcome }
}

// A reading is left out if, and only if, it truly came too soon, wherever the counter wrapped.
// `counts` are what the counter would show if it never filled.
pub proof fn settling_goes_by_true_time(
  readings: [Reading],
  counts: [i128],
  setup: Setup,
  settle: SettleSeconds,
  at: Size,
) {
  spec shown = readings.map(reading => reading.count)
  spec capacity = counter.capacity(setup.bits)

  require counter.are_readings_of(shown, counts, capacity), at < readings.size
  require count_settling(readings, setup, settle) returns _

  claim (at < count_settling(readings, setup, settle))
    == is_too_soon(counts[at] - counts[0], setup, settle)

  settled_at = count_settling(readings, setup, settle)
  counter.wrapping_makes_no_difference(shown, counts, capacity, min(at, settled_at))
}

pub data TimedSitting { name: Text, line: Int, timing: Timing }

pub fn measure_each(
  sittings: [Sitting],
  setup: Setup,
  settle: SettleSeconds,
) -> List<TimedSitting> {
  // A sitting's figures come from its own readings, and no others.
  claim result.size == sittings.size
  claim every i in 0..sittings.size {
    result[i].name == sittings[i].name
      and result[i].line == sittings[i].line
      and result[i].timing == measure(sittings[i].readings, setup, settle)
  }

  sittings.map(sitting => TimedSitting {
    name: sitting.name,
    line: sitting.line,
    timing: measure(sitting.readings, setup, settle),
  })
}
