// Times the watch over one sitting, or a log with no positions: lets it settle, then measures it.
import ./analysis { Analysis, Refusal }
import ./beat_log { Reading, Sitting }
import ./counter
import ./setup { Setup, units_per_one }

pub type SettleSeconds = Int where 0 <= it <= 600

pub type Outcome = measured(Analysis) | refused(Refusal)

pub data Timing {
  settling: List<Reading>,
  outcome: Outcome,  // of the readings after those
}

// How many readings come less than `settle` after the first. It compares counts, since a fast
// counter's last count before that moment would round up to it in nanoseconds.
fn count_settling(readings: [Reading], setup: Setup, settle: SettleSeconds) -> Size {
  elapsed = counter.unwrap(readings.map(reading => reading.count), counter.capacity(setup.bits))
  elapsed.find_where(counts => counts * units_per_one >= i128(settle) * setup.hz.units)
    else readings.size
}

pub fn measure(readings: [Reading], setup: Setup, settle: SettleSeconds) -> Timing {
  settled_at = count_settling(readings, setup, settle)
  outcome = Outcome.measured(analysis.analyze(readings[settled_at..], setup)) catch refusal {
    Outcome.refused(refusal)
  }

  Timing { settling: readings[..settled_at], outcome }
}

pub data TimedSitting { name: Text, line: Int, timing: Timing }

pub fn measure_each(
  sittings: [Sitting],
  setup: Setup,
  settle: SettleSeconds,
) -> List<TimedSitting> {
  sittings.map(sitting => TimedSitting {
    name: sitting.name,
    line: sitting.line,
    timing: measure(sitting.readings, setup, settle),
  })
}
