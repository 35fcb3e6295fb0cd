// Takes a log's readings all the way to its measurements.
import ./beat_error { Milliseconds }
import ./beat_log { Reading }
import ./noise { Sound }
import ./rate { Rate }
import ./rhythm
import ./setup { Setup }
import ./stretch { Beat, Doubt, Stretch }

// What one stretch of the log shows.
pub data Measurement {
  doubt_before: Doubt?,
  first: Beat,
  last: Beat,
  heard: Size,
  rate: Rate?,
  beat_error: Milliseconds?,
}

pub fn Measurement.missed(self) -> Int { @last.number - @first.number + 1 - @heard }

pub data Analysis { measurements: List<Measurement>, noise_lines: List<Int> }

// Why nothing in the log can be measured.
pub table Refusal | message: Str {
  too_few         | "the log has fewer than three readings"
  no_rhythm       | "found no steady beat within 5% of the intended rate; check --bph, --hz and --bits"
  mostly_noise    | "too many readings don't fit the beat; check --bph, --hz, --bits and the sensor"
}

fn measure(part: Stretch, setup: Setup) -> Measurement {
  Measurement {
    doubt_before: part.doubt_before,
    first: part.beats[0],
    last: part.last(),
    heard: part.beats.size,
    rate: rate.measure(part.beats, setup, part.rhythm.jitter),
    beat_error: beat_error.measure(part.beats),
  }
}

fn unused_lines(readings: [Reading], stretches: [Stretch]) -> List<Int> {
  used = Set.of(stretches.flat_map(part => part.beats.map(beat => beat.line)))
  readings.map(reading => reading.line).filter(line => not used.has(line))
}

pub fn analyze(readings: [Reading], setup: Setup) -> Analysis {
  if readings.size < 3 { fail Refusal.too_few }
  times = setup.times(readings.map(reading => reading.count))
  sounds = List.filled_by(readings.size, at => Sound { line: readings[at].line, time: times[at] })

  intended_beat = setup.intended_time(1)
  distinct_times = noise.without_echoes(sounds, intended_beat).map(sound => sound.time)
  learned =
    rhythm.learn(distinct_times, intended_beat, setup.count_time()) else fail Refusal.no_rhythm

  stretches = stretch.split(noise.likely_beats(sounds, learned), learned, setup.wrap_time())
  measurements = stretches.map(part => measure(part, setup))

  // With the wrong beats per hour, up to half of a watch's beats can still fall in step, and they
  // would look like a sound watch on a noisy sensor. So three in five have to be accounted for.
  measured_beats = measurements.sum(each => if each.rate is none { 0 } else { each.heard })
  if 5 * measured_beats < 3 * distinct_times.size { fail Refusal.mostly_noise }

  Analysis { measurements, noise_lines: unused_lines(readings, stretches) }
}
