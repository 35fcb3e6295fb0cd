// The counter's wrapping changes nothing, and a gap of a whole wrap isn't counted.
import ./analysis { analyze, analyze_times, expect_true }
import ./beat_log { Reading }
import ./bench { Echo, Sensor, Watch, usual }
import ./setup { Setup }

type WideEnough = Int where 21 <= it <= 64

test "the counter's size and starting point change nothing" (bits: WideEnough, start: u64) {
  watch = Watch { gain: 12.0, beat_error_ms: 0.8 }
  times =
    watch.times(0, 50) + [6.3] + watch.times(57, 120) + watch.times(125, 200).map(t => t + 0.05)
  narrow = Setup { ..usual, bits }
  expect analyze(bench.readings(times, narrow, start), narrow) == analyze_times(times)
}

// The smallest counter that takes longer to wrap than any gap between the beats or the readings.
fn smallest_counter(readings: [Reading], noise_lines: [Int], wide: Setup) -> Setup {
  noise = Set.of(noise_lines)
  var longest: i128 = 0
  for list in [copy readings, readings.filter(reading => not noise.has(reading.line))] {
    for at in 1..list.size {
      longest = max(longest, i128(list[at].count) - list[at - 1].count)
    }
  }

  var narrow = Setup { ..wide, bits: 1 }
  while (i128(1) << narrow.bits) <= longest or narrow.flaw() is not none { narrow.bits += 1 }
  narrow
}

fn expect_same_on_smallest_counter(times: [F64], hz: Int, start: u64) {
  wide = Setup { ..usual, hz: setup.Number(hz), bits: 64 }
  readings = bench.readings(times, wide)
  expected = analyze(readings, wide)
  narrow = smallest_counter(readings, expected.noise_lines, wide)
  expect analyze(bench.readings(times, narrow, start), narrow) == expected
}

type Speed = Int where 10_000 <= it <= 100_000_000

test "the smallest counter that will do changes nothing, on a noisy log" (
  hz: Speed,
  start: u64,
  seed: u64,
) {
  sensor = Sensor {
    ticks_missed: 0.2,
    tocks_missed: 0.2,
    echoes: [Echo { chance: 0.5 }],
    strays: 0.2,
  }

  heard = sensor.listen(Watch { gain: 12.0, beat_error_ms: 0.8 }, 240, seed)
  expect_same_on_smallest_counter(heard.map(sound => sound.time), hz, start)
}

test "a small counter changes nothing, though the tocks take over a wrap to resume after strays" {
  watch = Watch { beat_error_ms: 0.8 }
  ticks = [100, 102, 104].map(number => watch.time_of(number))
  times = watch.times(0, 100) + ticks + ticks.map(time => time + 0.06) + watch.times(105, 200)
  expect_same_on_smallest_counter(times, 1_000_000, 0)
}

test "splits at a silence that's longer than a wrap" {
  watch = Watch { beat_error_ms: 1.0 }
  found = analyze_times(watch.times(0, 200) + watch.times(230, 400), Setup { ..usual, bits: 21 })
  expect found.measurements.size == 2
  for each in found.measurements { expect_true(each, watch) }
}

test "a garbled reading doesn't swap ticks and tocks, though a wrap is exactly 11 beats" {
  setup = Setup { hz: 32_768, bits: 16, bph: 19_800 }
  watch = Watch { bph: 19_800, beat_error_ms: 0.4 }
  var readings = bench.readings(watch.times(0, 200), setup)
  readings[100].count = 60_000
  found = analyze(readings, setup)
  expect found.noise_lines == [101]
  expect found.measurements.map(each => each.doubt_before) == [none, some(:whole_wrap)]
  for each in found.measurements { expect_true(each, watch, jitter_ms: 0.02) }
}
