// Echoes don't pass for beats, even where the beats themselves were missed.
import random
import ./analysis { Gain, TenthsOfMs, analyze_times, expect_true_numbers, expect_within }
import ./bench { Echo, Sensor, Watch }

// Expects that no echo passes for a beat, that most beats are used, and that every stretch is
// right.
pub fn expect_only_beats_are_measured(watch: Watch, sensor: Sensor, seed: u64) {
  heard = sensor.listen(watch, 240, seed)
  found = analyze_times(heard.map(sound => sound.time))
  noise_lines = Set.of(found.noise_lines)
  for at, sound in heard {
    if sound.source == :echo { expect noise_lines.has(at + 1) }
  }

  beats = heard.count(sound => sound.source is :beat(_))
  expect 3 * found.measurements.sum(each => each.heard) >= 2 * beats
  expect found.measurements.any(each => each.beat_error is not none)
  expect_true_numbers(found, heard)
  for each in found.measurements { expect_within(each, watch, 2.0 * sensor.jitter_ms) }
}

test "echoes don't pass for beats when many first sounds are missed" (seed: u64) {
  missed = each(0.3, 0.4, 0.6)
  sensor = Sensor { ticks_missed: missed, tocks_missed: missed, echoes: [Echo {}] }
  expect_only_beats_are_measured(Watch { beat_error_ms: 0.4 }, sensor, seed)
}

// Echoes that are steadier than the beats, close, scattered, occasional, and several to a beat.
pub const awkward_echoes: List<List<Echo>> = [
  [Echo { from_ms: 12.0, to_ms: 12.0 }],
  [Echo { from_ms: 3.0, to_ms: 5.0 }],
  [Echo { from_ms: 3.0, to_ms: 28.0 }],
  [Echo { chance: 0.7 }],
  [Echo { chance: 0.8, from_ms: 4.0, to_ms: 6.0 }, Echo { chance: 0.95 }],
]

test "awkward kinds of echo don't pass for beats, on any watch" (
  which: u8,
  gain: Gain,
  error: TenthsOfMs,
  seed: u64,
) {
  watch = Watch { gain: F64(gain), beat_error_ms: F64(error) / 10.0 }
  sensor = Sensor { ticks_missed: 0.4, tocks_missed: 0.4, echoes: awkward_echoes[which % 5] }
  expect_only_beats_are_measured(watch, sensor, seed)
}

test "echoes don't pass for tocks that are much fainter than the ticks" (seed: u64) {
  sensor = Sensor { ticks_missed: 0.1, tocks_missed: 0.6, echoes: [Echo {}] }
  expect_only_beats_are_measured(Watch { beat_error_ms: 0.4 }, sensor, seed)
}

fn expect_echoes_are_ignored(seed: u64) {
  var rng = random.new(seed), times = List<F64>()
  watch = Watch { beat_error_ms: 0.2 }
  for time in watch.times(0, 200) {
    if rng.chance(0.75) { times.push(time) }
    times.push(time + 0.012)
  }

  for each in analyze_times(times).measurements {
    expect each.rate.gain == 0
    if each.beat_error is some(error) { expect error.size == 0.2 }
  }
}

test "echoes aren't taken for beat error in any stretch, however short" (seed: u64) {
  expect_echoes_are_ignored(seed)
}

test "echoes aren't taken for beat error where most of the ticks are missed for a while" {
  expect_echoes_are_ignored(15130217556382526835)
}
