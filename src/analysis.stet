// Takes a log's readings all the way to its measurements.
part analysis_wrapping

import ./beat_error { Milliseconds }
import ./beat_log { Reading }
import ./clock
import ./counter
import ./echo
import ./noise { Sound, is_in_order }
import ./rate { Rate }
import ./rhythm
import ./setup { Nanos, Setup }
import ./stretch { Beat, Doubt, Stretch, are_made_of }

// What one stretch of the log shows.
pub data Measurement {
  doubt_before: Doubt?,  // none for the log's first stretch
  first: Beat,
  last: Beat,
  heard: Size,
  rate: Rate,
  beat_error: Milliseconds?,
}

pub fn Measurement.missed(self) -> Int { @last.number - @first.number + 1 - @heard }

pub data Analysis {
  stretches: List<Stretch>,
  measurements: List<Measurement>,  // one for each stretch
  noise_lines: List<Int>,
}

// Why nothing in the log can be measured.
pub table Refusal | message: Str {
  too_few         | "the log has fewer than four readings"
  no_rhythm       | "found no steady beat within 5% of the intended rate; check --bph, --hz and --bits"
  mostly_noise    | "too many readings don't fit the beat; check --bph, --hz, --bits and the sensor"
}

// Fewer than this many sounds could be noise that fell in step by chance.
const min_beats_in_stretch = 4

// A rhythm other than the log's main one needs more evidence: a stretch that's this long.
const min_beats_for_new_rhythm = 16

// All that it takes to find the beats. The counter's size is left out, so that it can't affect
// them.
data Scale { intended_beat: Nanos, count_time: Nanos }

fn scale_of(setup: Setup) -> Scale {
  Scale { intended_beat: setup.intended_time(1), count_time: setup.count_time() }
}

fn sounds_of(readings: [Reading], setup: Setup) -> List<Sound> {
  claim result.size == readings.size
  claim every i in 0..readings.size { result[i].line == readings[i].line }

  times = setup.times(readings.map(reading => reading.count))
  List.filled_by(readings.size, at => Sound { line: readings[at].line, time: times[at] })
}

fn distinct_times(sounds: [Sound], scale: Scale) -> List<Nanos> {
  noise.without_echoes(sounds, scale.intended_beat).map(sound => sound.time)
}

fn long_enough(take stretches: List<Stretch>) -> List<Stretch> {
  claim every part in result { part.beats.size >= 4 and (old stretches).has(part) }
  claim every sounds: [Sound] {
    if are_made_of(old stretches, sounds) { are_made_of(result, sounds) }
  }

  stretches.into_filtered(part => part.beats.size >= min_beats_in_stretch)
}

// Finds the rhythm of most of the sounds, and the stretches that keep to it.
fn follow(sounds: [Sound], scale: Scale) -> List<Stretch>? {
  claim if is_in_order(sounds) and result is some(stretches) { are_made_of(stretches, sounds) }

  times = distinct_times(sounds, scale)
  learned = try rhythm.learn(times, scale.intended_beat, scale.count_time)
  long_enough(stretch.split(noise.likely_beats(sounds, learned), learned))
}

// With the wrong beats per hour, up to half of a watch's beats can still fall in step, and they
// would look like a sound watch on a noisy sensor. So three in five have to be accounted for.
fn accounts_for(stretches: [Stretch], sounds: [Sound], scale: Scale) -> Bool {
  5 * stretches.sum(part => part.beats.size) >= 3 * distinct_times(sounds, scale).size
}

// Returns the stretches in a run of sounds that didn't keep to the log's main rhythm, as when the
// regulator was moved. There are none if it's only noise.
fn retry(sounds: [Sound], scale: Scale) -> List<Stretch> {
  claim if is_in_order(sounds) { are_made_of(result, sounds) }

  stretches = follow(sounds, scale) else return []
  has_long_stretch = stretches.any(part => part.beats.size >= min_beats_for_new_rhythm)
  if has_long_stretch and accounts_for(stretches, sounds, scale) { stretches } else { [] }
}

fn find_stretches(sounds: [Sound], scale: Scale) -> List<Stretch> {
  claim if succeeds and is_in_order(sounds) { are_made_of(result, sounds) }

  main_stretches = follow(sounds, scale) else fail Refusal.no_rhythm
  var stretches = List<Stretch>(), done = 0
  spec mains = main_stretches
  for at, part in take main_stretches {
    invariant if is_in_order(sounds) {
      are_made_of(stretches, sounds)
        and (every earlier in stretches {
          done > 0 and earlier.last().line <= sounds[done - 1].line
        })
        and (if at == 0 {
          done == 0
        } else {
          done > 0 and sounds[done - 1].line <= mains[at - 1].last().line
        })
    }

    start = sounds.partition_point(sound => sound.line < part.beats[0].line)
    stretches.append(retry(sounds[done..start], scale))
    done = sounds.partition_point(sound => sound.line <= part.last().line)
    stretches.push(part)
  }

  stretches.append(retry(sounds[done..], scale))
  stretches
}

// Whether the measurement gives this stretch's own figures. A watch that keeps time to within the
// sensor's jitter isn't said to gain or lose.
spec fn describes(shown: Measurement, part: Stretch, setup: Setup) -> Bool {
  shown.first == part.beats[0]
    and shown.last == part.last()
    and shown.heard == part.beats.size
    and part.timing_error() returns _
    and rate.is_rate(shown.rate, part.beats, setup.bph.units, part.timing_error())
    and (if rate.keeps_time(part.beats, setup, part.rhythm.jitter) {
      shown.rate.verdict() == :unclear
    })
    and beat_error.is_right(shown.beat_error, part.beats)
}

fn measure(stretches: [Stretch], at: Int, setup: Setup) -> Measurement {
  claim describes(result, stretches[at], setup)
  claim (result.doubt_before is none) == (at == 0)

  part = stretches[at]
  Measurement {
    doubt_before: if at == 0 {
      none
    } else {
      stretches[at - 1].doubt_about(part, setup.wrap_time())
    },
    first: part.beats[0],
    last: part.last(),
    heard: part.beats.size,
    rate: rate.measure(part.beats, setup, part.timing_error())
      else panic("a stretch has two beats of one kind"),
    beat_error: beat_error.measure(part.beats),
  }
}

fn measure_all(stretches: [Stretch], setup: Setup) -> List<Measurement> {
  claim result.size == stretches.size
  claim every i in 0..result.size {
    describes(result[i], stretches[i], setup) and (result[i].doubt_before is none) == (i == 0)
  }

  List.filled_by(stretches.size, at => measure(stretches, at, setup))
}

spec fn is_beat(line: Int, stretches: [Stretch]) -> Bool {
  any part in stretches {
    any beat in part.beats { beat.line == line }
  }
}

fn unused_lines(sounds: [Sound], stretches: [Stretch]) -> List<Int> {
  claim result == sounds.map(sound => sound.line).filter(line => not is_beat(line, stretches))

  used = Set.of(stretches.flat_map(part => part.beats.map(beat => beat.line)))
  prove every line: Int { used.has(line) == is_beat(line, stretches) }
  sounds.map(sound => sound.line).filter(line => not used.has(line))
}

// The stretches in a log, and the sounds that they should account for.
data Found { stretches: List<Stretch>, sounds: List<Sound> }

fn beats_in(heard: [Sound], scale: Scale) -> Found {
  claim if succeeds and is_in_order(heard) { are_made_of(result.stretches, heard) }

  if heard.size < min_beats_in_stretch { fail Refusal.too_few }
  quiet = clock.without_ticks(heard, scale.intended_beat, scale.count_time)
  sounds = echo.without_orphans(quiet, scale.intended_beat, scale.count_time)
  Found { stretches: find_stretches(sounds, scale), sounds }
}

// The readings have to be in the order of their lines.
pub fn analyze(readings: [Reading], setup: Setup) -> Analysis {
  // Each reading is either a beat of just one stretch, in its place, or else it's listed as noise.
  claim if succeeds and beat_log.is_in_order(readings) {
    are_made_of(result.stretches, sounds_of(readings, setup))
  }

  claim if succeeds {
    result.noise_lines
      == readings.map(reading => reading.line).filter(line => not is_beat(line, result.stretches))
  }

  // Each stretch is measured by itself, and a doubt is given at each split.
  claim if succeeds {
    result.measurements.size == result.stretches.size and every i in 0..result.stretches.size {
      describes(result.measurements[i], result.stretches[i], setup)
        and (result.measurements[i].doubt_before is none) == (i == 0)
    }
  }

  claim if succeeds { stretch.has_gaps_under(result.stretches, setup.wrap_time()) }

  heard = sounds_of(readings, setup)
  scale = scale_of(setup)
  found = beats_in(heard, scale)
  stretches = long_enough(stretch.cut_at_wraps(take found.stretches, setup.wrap_time()))
  if not accounts_for(stretches, found.sounds, scale) { fail Refusal.mostly_noise }
  Analysis {
    measurements: measure_all(stretches, setup),
    noise_lines: unused_lines(heard, stretches),
    stretches,
  }
}
