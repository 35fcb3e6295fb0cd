// Compares the analysis with a simulated watch. This file tests the figures, and has the helpers
// for the analysis_*.tests files, each of which tests one other rule.
import random
import ./bench { Heard, Sensor, Watch, common_bph, usual, usual_for }

pub fn analyze_times(times: [F64], setup: Setup = usual) -> Analysis {
  analyze(bench.readings(times, setup), setup)
}

// Expects the watch's true figures, to within the rounding and this much jitter.
pub fn expect_true(found: Measurement, watch: Watch, jitter_ms: F64 = 0.001) {
  rate = found.rate
  error = found.beat_error else panic("no beat error")
  seconds = F64(Int(found.last.time - found.first.time)) / 1e9
  expect (F64(rate.gain) - watch.gain).abs() <= 0.05 + 2.0 * jitter_ms * 86.4 / seconds
  expect (F64(rate.gain) - watch.gain).abs() <= F64(rate.margin)
  expect (F64(error.size) - watch.beat_error_ms.abs()).abs() <= 0.005 + jitter_ms
}

// Expects that a stretch doesn't mislead, though it may be too short to give a beat error.
pub fn expect_within(found: Measurement, watch: Watch, error_ms: F64) {
  expect (F64(found.rate.gain) - watch.gain).abs() <= F64(found.rate.margin)
  if found.beat_error is some(error) {
    expect (F64(error.size) - watch.beat_error_ms.abs()).abs() <= 0.005 + error_ms
  }
}

// Expects that the real beats in each stretch are as many beats apart as it says, and that every
// reading is counted once.
pub fn expect_true_numbers(found: Analysis, heard: [Heard]) {
  for part in found.stretches {
    offsets = part.beats.filter_map(beat => {
      if heard[beat.line - 1].source is :beat(number) { some(number - beat.number) } else { none }
    })

    expect Set.of(offsets).size == 1
  }

  expect found.measurements.sum(each => each.heard) + found.noise_lines.size == heard.size
}

pub fn taken_for_a_clock(times: [F64], setup: Setup = usual) -> Int {
  heard = sounds_of(bench.readings(times, setup), setup)
  heard.size - clock.without_ticks(heard, scale_of(setup, step: 0)).size
}

pub type Gain = Int where -4000 <= it <= 4000
pub type SmallGain = Int where -300 <= it <= 300
pub type TenthsOfMs = Int where -150 <= it <= 150
pub type Missed = Int where 0 <= it <= 120

test "measures any watch, through runs of missed beats" (
  which: u8,
  gain: Gain,
  error: TenthsOfMs,
  dropouts: [Missed; 5],
) {
  bph = common_bph[which % 8]
  watch = Watch { bph, gain: F64(gain), beat_error_ms: F64(error) / 10.0 }
  var times = watch.times(0, 20), next = 20
  for missed in dropouts {
    times.append(watch.times(next + missed, next + missed + 15))
    next += missed + 15
  }

  found = analyze_times(times, usual_for(bph))
  expect found.measurements.size == 1 and found.noise_lines == []
  expect found.measurements[0].missed() == dropouts.sum()
  expect_true(found.measurements[0], watch)
}

test "measures through jitter, missed beats, strays and echoes" (seed: u64, has_echoes: Bool) {
  var rng = random.new(seed), times = List<F64>()
  watch = Watch { gain: F64(rng.between(-300, 300)), beat_error_ms: rng.float() * 6.0 }
  for time in watch.times(1, 481) {
    if rng.chance(0.85) { times.push(time + (rng.float() - 0.5) * 0.0004) }
    if has_echoes and rng.chance(0.7) { times.push(time + 0.012 + rng.float() * 0.002) }
    if rng.chance(0.05) { times.push(time + rng.float() * 0.125) }
  }

  found = analyze_times(times)
  longest = found.measurements.max_by(each => each.heard) else panic("no stretch")
  expect longest.heard > 100
  expect_true(longest, watch, jitter_ms: 0.5)
  for each in found.measurements { expect_within(each, watch, 0.5) }
}

type BriefMicroseconds = Int where -5000 <= it <= 5000

test "a slip that's too small to split the log isn't taken for a gain or a loss" (
  slip: BriefMicroseconds,
  missed: Missed,
) {
  watch = Watch { beat_error_ms: 0.4 }
  after = watch.times(240 + missed, 540).map(time => time + F64(slip) / 1e6)
  found = analyze_times(watch.times(0, 240) + after)
  expect found.measurements.all(each => each.rate.verdict() == :unclear)
}

test "strays that come nearly in step after the last beat aren't taken for a gain or a loss" {
  watch = Watch { beat_error_ms: 0.4 }
  strays = [260, 262, 264].map(number => watch.time_of(number) + 0.0015)
  found = analyze_times(watch.times(0, 240) + strays)
  expect found.measurements.map(each => each.rate.verdict()) == [:unclear]
}

type SlowSpeed = Int where 640 <= it <= 40_000

test "the true beat error is within the give or take, however slow the counter" (
  hz: SlowSpeed,
  error: TenthsOfMs,
  gain: SmallGain,
  seed: u64,
) {
  watch = Watch { gain: F64(gain), beat_error_ms: F64(error) / 10.0 }
  times = Sensor {}.listen(watch, 120, seed).map(sound => sound.time)
  for each in analyze_times(times, Setup { ..usual, hz: setup.Number(hz) }).measurements {
    found = each.beat_error else panic("no beat error")
    expect (F64(found.size) - watch.beat_error_ms.abs()).abs() <= F64(found.margin)
  }
}
