// Noise that falls in step by chance isn't measured as a stretch, even if it goes on for a while.
import random
import ./analysis { SmallGain, analyze, analyze_times, expect_true }
import ./bench { Watch, common_bph, usual_for }
import ./setup { Setup }

type FewBeats = Int where 4 <= it <= 15

test "a few sounds in step are noise beside 16 beats or more, wherever they come" (
  few: FewBeats,
  gain: SmallGain,
) {
  watch = Watch { beat_error_ms: 0.4 }
  beats = watch.times(40, 120) + watch.times(400, 416)
  start = each(1.06, 16.06, 53.06)
  knocks = Watch { gain: F64(gain) }.times(0, few).map(time => time + start)
  found = analyze_times(beats + knocks)
  expect found.measurements.map(each => each.heard) == [80, 16] and found.noise_lines.size == few
}

test "short stretches are all measured if there's no long one" {
  watch = Watch { beat_error_ms: 0.4 }
  found = analyze_times(watch.times(0, 15) + watch.times(400, 408))
  expect found.measurements.map(each => each.heard) == [15, 8]
}

test "a short stretch that a garbled reading cuts off is noise" {
  setup = Setup { hz: 32_768, bits: 16, bph: 19_800 }
  var readings = bench.readings(Watch { bph: 19_800, beat_error_ms: 0.4 }.times(0, 111), setup)
  readings[100].count = 60_000
  expect analyze(readings, setup).measurements.map(each => each.heard) == [100]
}

test "a run at another rate is noise unless it has 16 beats" {
  (beats, stretches) = each((15, 1), (16, 2))
  found = analyze_times(Watch {}.times(0, 300) + Watch { gain: 2000.0 }.times(1000, 1000 + beats))
  expect found.measurements.size == stretches
}

fn expect_burst_is_ignored(seed: u64) {
  var rng = random.new(seed)
  burst = List.filled_by(rng.between(1, 60), _ => 90.0 + rng.float() * 20.0)
  found = analyze_times(Watch {}.times(0, 200) + burst)
  expect found.measurements.size == 1 and found.noise_lines.size == burst.size
}

test "a burst of noise after the beats isn't measured" (seed: u64) { expect_burst_is_ignored(seed) }

test "a burst of noise isn't measured, though a few of its strays are in step" {
  expect_burst_is_ignored(7027131603020542383)
}

test "a burst of noise isn't measured, though it has a loose rhythm of its own" {
  expect_burst_is_ignored(17359090991196014582)
}

type RunLength = Int where 16 <= it <= 70

// Expects one stretch, of just the watch's beats from 100 to 219, with this noise around them.
fn expect_only_the_watch(watch: Watch, noise: [F64]) {
  times = watch.times(100, 220)
  found = analyze_times(times + noise, usual_for(watch.bph))
  expect found.measurements.map(each => each.heard) == [120]
  expect_true(found.measurements[0], watch)
}

test "a run of nothing but echoes is noise, before the beats or after them" (
  which: u8,
  gain: SmallGain,
  run: RunLength,
  is_before: Bool,
) {
  watch = Watch { bph: common_bph[which % 8], gain: F64(gain), beat_error_ms: 0.4 }
  sounded = if is_before { watch.times(100 - run, 220) } else { watch.times(100, 220 + run) }
  expect_only_the_watch(watch, sounded.map(time => time + 0.01))
}

test "a run at twice the watch's speed is noise, though half of it falls in step" (
  which: u8,
  run: RunLength,
  is_before: Bool,
) {
  watch = Watch { bph: common_bph[which % 8], beat_error_ms: 0.4 }
  start = watch.time_of(if is_before { 50 } else { 230 }) + 0.03
  faster = Watch { bph: 2 * watch.bph, gain: 300.0, beat_error_ms: 0.4 }
  expect_only_the_watch(watch, faster.times(0, run).map(time => time + start))
}
