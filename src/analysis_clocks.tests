// A nearby clock's ticks are noise, and a watch's own beats aren't taken for a clock's.
import ./analysis { Gain, SmallGain, analyze_times, expect_true, taken_for_a_clock }
import ./analysis_echoes { awkward_echoes, expect_only_beats_are_measured }
import ./analysis_gaps { Side, calm, expect_each_side_is_as_if_alone, heard_in_turn, rough }
import ./bench { Echo, Heard, Sensor, Watch, clock_times, common_bph, usual_for }
import ./setup { Setup }

test "a clock that ticks just before every eighth beat doesn't take the ticks' place" {
  watch = Watch { gain: 20.0, beat_error_ms: 0.4 }
  found = analyze_times(watch.times(0, 480) + clock_times(0.98, 59))
  expect found.measurements.size == 1
  expect_true(found.measurements[0], watch)
  expect found.noise_lines.size == 59
}

test "a clock isn't measured as the watch, once the watch is taken away" {
  watch = Watch { bph: 21_600, gain: 30.0, beat_error_ms: 0.4 }
  times = watch.times(0, 180) + clock_times(0.07, 55)
  found = analyze_times(times, usual_for(21_600))
  expect found.measurements.size == 1 and found.noise_lines.size == 55
}

type ClockPhase = Int where 0 <= it < 1000

// A tick that comes within 3 ms of a beat may be taken for it, as if the sensor had jittered. So
// may the first five, if the clock then meets the beats: missed beats could have spaced so few that
// way.
test "a clock doesn't pass for any watch, wherever it ticks" (
  which: u8,
  gain: SmallGain,
  phase_ms: ClockPhase,
  has_echoes: Bool,
  seed: u64,
) {
  watch = Watch { bph: common_bph[which % 8], gain: F64(gain), beat_error_ms: 0.4 }
  beats = watch.bph / 120
  echoes: List<Echo> = if has_echoes { [Echo {}] } else { [] }
  sounds = Sensor { ticks_missed: 0.1, tocks_missed: 0.1, echoes }.listen(watch, beats, seed)
  ticks = clock_times(F64(phase_ms) / 1000.0, 40).map(time => Heard { time, source: :stray })
  heard = (sounds + ticks).sorted_by(sound => sound.time)
  setup = usual_for(watch.bph)
  found = analyze_times(heard.map(sound => sound.time), setup)

  true_times = watch.times(0, 2 * beats)
  for part in found.stretches {
    for beat in part.beats {
      time = heard[beat.line - 1].time
      is_early = ticks.first_items(5).any(tick => tick.time == time)
      allowed = if is_early { 0.02 } else { 0.003 }
      expect true_times.any(true_time => (time - true_time).abs() <= allowed)
    }
  }

  expect 2 * found.measurements.sum(each => each.heard) >= beats
  expect found.measurements.any(each => each.beat_error is not none)
}

test "a clock that's just ahead of the beats for its first seven ticks isn't measured" {
  watch = Watch { bph: 14_400, gain: 124.0, beat_error_ms: 0.4 }
  times = watch.times(1, 121) + clock_times(0.24, 40)
  found = analyze_times(times, usual_for(14_400))
  expect found.measurements.size == 1
  expect_true(found.measurements[0], watch, jitter_ms: 0.1)
}

test "a clock that slowly crosses the beats doesn't make orphans of them" {
  watch = Watch { bph: 25_200, gain: -52.0, beat_error_ms: 0.4 }
  times = watch.times(0, 210) + clock_times(0.007, 30)
  found = analyze_times(times, usual_for(25_200))
  expect found.measurements.size == 1 and found.measurements[0].heard >= 180
}

test "a slow clock doesn't get a good log refused" {
  watch = Watch { bph: 18_000, beat_error_ms: 0.5 }
  times = watch.times(0, 300) + clock_times(0.14, 60, apart: 1.0007)
  found = analyze_times(times, Setup { hz: 32_768, bits: 32, bph: 18_000 })
  expect found.measurements.map(each => each.heard) == [300]
  expect_true(found.measurements[0], watch, jitter_ms: 0.02)
}

// A clock does most harm when it runs at about the watch's rate, so its own is drawn from that.
// It goes on for 20 seconds after the watch is taken away.
data Bedside { which: u8, gain: Gain, clock_gain: SmallGain, phase_ms: ClockPhase }

fn expect_clock_is_noise(bedside: Bedside, spread: F64, seed: u64) {
  gain = F64(bedside.gain) * spread
  watch = Watch { bph: common_bph[bedside.which % 8], gain, beat_error_ms: 0.4 }
  second = 86_400.0 / (86_400.0 + gain + F64(bedside.clock_gain))
  ticks = clock_times(F64(bedside.phase_ms) / 1000.0 * second, 60, apart: second)
  beats = Sensor {}.listen(watch, watch.bph / 90, seed).map(sound => sound.time)
  times = (beats + ticks).sorted_by(time => time)
  found = analyze_times(times, usual_for(watch.bph))

  // A tick that comes within 3 ms of a beat may be taken for it, as if the sensor had jittered.
  // Once in a great many logs it passes for a slip of the sensor's too, which allows a step more.
  allowed = 0.003 + F64(Int(found.step)) / 1e9
  true_times = watch.times(0, watch.bph / 50)
  for part in found.stretches {
    for beat in part.beats {
      expect true_times.any(true_time => (times[beat.line - 1] - true_time).abs() <= allowed)
    }
  }

  if ticks.all(tick => true_times.all(true_time => (tick - true_time).abs() > 0.003)) {
    expect found.measurements.size == 1 and 10 * found.measurements[0].heard >= 9 * beats.size
    expect_true(found.measurements[0], watch, jitter_ms: 0.1)
  }
}

test "a steady clock is noise, whatever time it keeps" (bedside: Bedside, seed: u64) {
  expect_clock_is_noise(bedside, each(0.0, 0.9), seed)
}

test "a clock that ticks just before the beats doesn't take the last beats with it" {
  expect_clock_is_noise(Bedside { which: 0, gain: 0, clock_gain: 0, phase_ms: 996 }, 0.0, 0)
}

test "a clock is noise, though it's in step with a fast watch every five seconds" {
  expect_clock_is_noise(Bedside { which: 1, gain: 1001, clock_gain: 9, phase_ms: 0 }, 0.9, 0)
}

test "a clock is noise, though it takes all the log to cross the beats" {
  expect_clock_is_noise(Bedside { which: 0, gain: -3735, clock_gain: 13, phase_ms: 251 }, 0.9, 14)
}

test "a clock is noise, though it keeps pace with a watch that's 4% out" {
  (gain, phase_ms) = each((3962, 50), (-3970, 583))
  expect_clock_is_noise(Bedside { which: 2, gain, clock_gain: 0, phase_ms }, 0.9, 0)
}

test "a clock that slips by a millisecond a tick doesn't pass for the sensor's steps" {
  bedside = Bedside { which: 0, gain: -3422, clock_gain: -81, phase_ms: 3 }
  expect_clock_is_noise(bedside, 0.9, 12605563817054068011)
}

test "a watch that's 4% fast isn't taken for a clock, though it's back in step every five seconds" {
  watch = Watch { bph: 17_280, gain: 3564.0 }
  expect analyze_times(watch.times(0, 95), usual_for(17_280)).noise_lines == []
}

test "beats aren't taken for a clock, though jitter spaces them like one for a while" {
  sensor = Sensor { ticks_missed: 0.15, tocks_missed: 0.15, jitter_ms: 1.0 }
  times = sensor.listen(Watch { gain: 5.0 }, 240, u64(each(0..20))).map(sound => sound.time)
  expect taken_for_a_clock(times) == 0
}

test "beats aren't taken for a clock, though misses space them like one for a while" {
  sensor = Sensor { ticks_missed: 0.4, tocks_missed: 0.4, echoes: awkward_echoes[0] }
  expect_only_beats_are_measured(Watch {}, sensor, 6617852424663088183)
}

test "a slow watch isn't taken for a clock, though a few of its echoes keep time" {
  slow = Side { ..calm, gain: -2860, beats: 367, has_echoes: true }
  drawn = [slow, calm, calm, Side { ..slow, gain: -2861, beats: 237 }]
  logs = heard_in_turn(drawn.map(side => side.simulated(1.0)), 9307601780550429843)
  expect taken_for_a_clock(logs.flat_map(times => times)) == 0
}

test "a clock that chance makes costs only the beats that it's made of" {
  drawn = [calm, calm, Side { ..calm, has_echoes: true }, Side { ..rough, jitter: 5 }]
  expect_each_side_is_as_if_alone(drawn.map(side => side.simulated(1.0)), 18446744073709551613)
}
