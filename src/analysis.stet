// Takes a log's readings all the way to its measurements.
part analysis_wrapping

import ./beat_error { BeatError }
import ./beat_log { Reading }
import ./clock
import ./counter
import ./rate { Rate }
import ./scale { Scale }
import ./search { Found }
import ./setup { Nanos, Setup }
import ./short_stretch { without_knocks, without_scraps }
import ./sound { Sound, has_no_echoes, is_in_order }
import ./steps
import ./stretch { Beat, Doubt, Stretch, are_made_of, is_beat }
import ./tally

// What one stretch of the log shows.
pub data Measurement {
  doubt_before: Doubt?,  // none for the log's first stretch
  first: Beat,
  last: Beat,
  heard: Size,
  rate: Rate,
  beat_error: BeatError?,
}

pub fn Measurement.missed(self) -> Int { @last.number - @first.number + 1 - @heard }

pub data Analysis {
  step: Nanos,  // that the readings come in, or 0 if they show none
  stretches: List<Stretch>,
  measurements: List<Measurement>,  // one for each stretch
  noise_lines: List<Int>,
}

// Why nothing in the log can be measured.
pub table Refusal | message: Str {
  too_few         | "the log has fewer than four readings"
  no_rhythm       | "found no steady beat within 5% of the intended rate; check --bph, --hz and --bits"
  mostly_noise    | "too many readings don't fit the beat; check --bph, --hz, --bits and the sensor"
}

// `step` is the one that the readings come in, or 0 if none has been found.
fn scale_of(setup: Setup, step: Nanos) -> Scale {
  Scale { intended_beat: setup.intended_time(1), resolution: max(setup.count_time(), step) }
}

fn step_of(heard: [Sound], setup: Setup) -> Nanos { steps.find(heard, scale_of(setup, step: 0)) }

fn sounds_of(readings: [Reading], setup: Setup) -> List<Sound> {
  claim result.size == readings.size
  claim every i in 0..readings.size { result[i].line == readings[i].line }

  times = setup.times(readings.map(reading => reading.count))
  List.filled_by(readings.size, at => Sound { line: readings[at].line, time: times[at] })
}

// Whether the measurement gives this stretch's own figures. A watch that keeps time to within the
// sensor's jitter isn't said to gain or lose.
spec fn describes(shown: Measurement, part: Stretch, setup: Setup, step: Int) -> Bool {
  shown.first == part.beats[0]
    and shown.last == part.last()
    and shown.heard == part.beats.size
    and part.timing_error() returns _
    and rate.is_rate(shown.rate, part.beats, setup.bph.units, part.timing_error())
    and (if rate.keeps_time(part.beats, setup, part.rhythm.jitter) {
      shown.rate.verdict() == :unclear
    })
    and beat_error.is_right(shown.beat_error, part.beats, setup.hz.units, part.rhythm.jitter, step)
    and if shown.beat_error is some(error) {
      beat_error.covers_a_count(error.margin, setup.hz.units)
    }
}

fn measure(stretches: [Stretch], at: Int, setup: Setup, step: Nanos) -> Measurement {
  claim describes(result, stretches[at], setup, step)
  claim (result.doubt_before is none) == (at == 0)

  part = stretches[at]
  Measurement {
    doubt_before: if at == 0 {
      none
    } else {
      stretches[at - 1].doubt_about(part, setup.wrap_time())
    },
    first: part.beats[0],
    last: part.last(),
    heard: part.beats.size,
    rate: rate.measure(part.beats, setup, part.timing_error())
      else panic("a stretch has two beats of one kind"),
    beat_error: beat_error.measure(part.beats, setup.hz, part.rhythm.jitter, step),
  }
}

fn measure_all(stretches: [Stretch], setup: Setup, step: Nanos) -> List<Measurement> {
  claim result.size == stretches.size
  claim every i in 0..result.size {
    describes(result[i], stretches[i], setup, step) and (result[i].doubt_before is none) == (i == 0)
  }

  List.filled_by(stretches.size, at => measure(stretches, at, setup, step))
}

fn unused_lines(sounds: [Sound], stretches: [Stretch]) -> List<Int> {
  claim result == sounds.map(sound => sound.line).filter(line => not is_beat(line, stretches))

  used = stretch.beat_lines(stretches)
  sounds.map(sound => sound.line).filter(line => not used.has(line))
}

fn beats_in(heard: [Sound], scale: Scale) -> Found {
  claim if succeeds and is_in_order(heard) { are_made_of(result.stretches, heard) }

  if heard.size < short_stretch.min_beats { fail Refusal.too_few }
  quiet = clock.without_ticks(heard, scale)
  search.find(quiet, scale) else fail Refusal.no_rhythm
}

// The readings have to be in the order of their lines.
pub fn analyze(readings: [Reading], setup: Setup) -> Analysis {
  // Each reading is either a beat of just one stretch, in its place, or else it's listed as noise.
  claim if succeeds and beat_log.is_in_order(readings) {
    are_made_of(result.stretches, sounds_of(readings, setup))
  }

  claim if succeeds {
    result.noise_lines
      == readings.map(reading => reading.line).filter(line => not is_beat(line, result.stretches))
  }

  // Each stretch is measured by itself, and a doubt is given at each split.
  claim if succeeds {
    result.measurements.size == result.stretches.size and every i in 0..result.stretches.size {
      describes(result.measurements[i], result.stretches[i], setup, result.step)
        and (result.measurements[i].doubt_before is none) == (i == 0)
    }
  }

  claim if succeeds { stretch.has_gaps_under(result.stretches, setup.wrap_time()) }

  // A handful of sounds is never measured beside a stretch of 16 beats or more.
  claim if succeeds and (any shown in result.measurements { shown.heard >= 16 }) {
    every shown in result.measurements { shown.heard >= 16 }
  }

  // Three readings in five are beats, echoes apart. With no echoes, that's of all the readings.
  claim if succeeds and beat_log.is_in_order(readings) {
    tally.are_mostly_beats(sounds_of(readings, setup), result.stretches, setup.intended_time(1))
  }

  claim if succeeds and has_no_echoes(sounds_of(readings, setup), setup.intended_time(1)) {
    5 * (readings.size - result.noise_lines.size) >= 3 * readings.size
  }

  heard = sounds_of(readings, setup)
  step = step_of(heard, setup)
  scale = scale_of(setup, step)
  found = beats_in(heard, scale)
  pieces = stretch.cut_at_wraps(take found.stretches, setup.wrap_time())
  stretches = without_knocks(without_scraps(pieces))
  if not tally.has_enough_beats(heard, stretches, found.orphans, scale.intended_beat) {
    fail Refusal.mostly_noise
  }

  Analysis {
    step,
    measurements: measure_all(stretches, setup, step),
    noise_lines: unused_lines(heard, stretches),
    stretches,
  }
}
