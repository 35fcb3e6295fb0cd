// Nothing is measured unless three readings in five are beats, echoes apart.
import random
import ./analysis { SmallGain, analyze, analyze_times }
import ./beat_log { Reading }
import ./bench { Echo, Heard, Sensor, Watch, clock_times, common_bph, usual_for }
import ./setup { Setup }

test "refuses too few readings, and plain noise" (seed: u64) {
  var rng = random.new(seed)
  expect analyze_times([0.0, 0.125]) fails :too_few
  expect analyze_times(List.filled_by(300, _ => rng.float() * 40.0)) fails :no_rhythm
    | :mostly_noise
}

test "any readings at all get an answer or a refusal" (counts: List<u64>) {
  setup = Setup { hz: each(1, 1_000_000_000_000), bits: 64, bph: each(1, 50) }
  readings = List.filled_by(counts.size, at => Reading { line: at + 1, count: counts[at] })
  _ = analyze(readings, setup) catch _ { return }
}

type Fifths = Int where 10 <= it <= 50

// Expects that three readings in five are enough, and that one more of noise is too many. `noise`
// gives the times of so many readings that are neither beats nor echoes.
fn expect_three_in_five(fifth: Fifths, has_echoes: Bool, noise: fn(Int) -> List<F64>) {
  beats = Watch { beat_error_ms: 0.4 }.times(8, 8 + 3 * fifth)
  times = if has_echoes { beats + beats.map(time => time + 0.012) } else { beats }
  expect analyze_times(times + noise(2 * fifth)).measurements.map(each => each.heard) == [3 * fifth]
  expect analyze_times(times + noise(2 * fifth + 1)) fails :mostly_noise
}

test "a clock's ticks count against the beats, and echoes don't" (fifth: Fifths, has_echoes: Bool) {
  expect_three_in_five(fifth, has_echoes, ticks => clock_times(1.07, ticks))
}

test "a stray counts against the beats, even just before one" (fifth: Fifths, has_echoes: Bool) {
  expect_three_in_five(fifth, has_echoes, count => [1.48, 2.615] + clock_times(30.07, count - 2))
}

test "the echoes of missed beats don't count against the beats, but a clock's ticks still do" {
  watch = Watch { beat_error_ms: 0.4 }
  beats = List.filled_by(119, n => n + 8).filter(n => n % 7 < 3).map(n => watch.time_of(n))
  times = beats + watch.times(8, 127).map(time => time + 0.012)
  expect beats.size == 51
  expect analyze_times(times + clock_times(1.07, 34)).measurements.map(each => each.heard) == [51]
  expect analyze_times(times + clock_times(1.07, 35)) fails :mostly_noise
}

test "the wrong beats per hour never passes for a healthy watch" {
  actual = each(common_bph)
  given = each(common_bph)
  if actual == given { return }
  times = Watch { bph: actual, beat_error_ms: each(0.0, 3.0) }.times(0, 300)
  found = analyze_times(times, usual_for(given)) catch _ { return }

  // Either it's hours out, or it's a watch at half the speed, which sounds like ticks with no
  // tocks.
  expect found.measurements.all(each => { each.beat_error is none or each.rate.gain.abs() > 3000 })
}

type Percent = Int where 0 <= it <= 60
type LogBeats = Int where 20 <= it <= 200

// Expects a refusal, or else that three in five of the beats that the sensor heard were used.
fn expect_no_figures_from_a_few(heard: [Heard], given: Int) {
  setup = usual_for(given)
  found = analyze_times(heard.map(sound => sound.time), setup) catch _ { return }
  expect 5 * found.measurements.sum(each => each.heard)
    >= 3 * heard.count(sound => sound.source != :echo)
}

test "no watch is measured from a few of its beats, whatever rate is given" (
  which: u8,
  gain: SmallGain,
  missed: Percent,
  beats: LogBeats,
  seed: u64,
) {
  watch = Watch { bph: common_bph[which % 8], gain: F64(gain), beat_error_ms: 0.4 }
  sensor = Sensor { ticks_missed: F64(missed) / 100.0, tocks_missed: F64(missed) / 100.0 }
  expect_no_figures_from_a_few(sensor.listen(watch, beats, seed), each(common_bph))
}

// Eighty beats, from a sensor that misses one in five and hears an echo now and then.
fn heard_with_some_echoes(bph: Int, chance: F64, seed: u64) -> List<Heard> {
  Sensor { ticks_missed: 0.2, tocks_missed: 0.2, echoes: [Echo { chance }] }.listen(
    Watch { bph, beat_error_ms: 0.4 },
    80,
    seed,
  )
}

test "a wrong rate is refused though the beats that don't fit it are late, like echoes" {
  times = heard_with_some_echoes(21_600, 0.3, 61).map(sound => sound.time)
  expect analyze_times(times, usual_for(25_200)) fails :mostly_noise
}

// The seeds are fixed, since once in a great many logs a beat falls just where an echo would.
test "no watch is measured from a few of its beats, though some have echoes" {
  heard = heard_with_some_echoes(each(common_bph), each(0.15, 0.3), u64(each(0..8)))
  expect_no_figures_from_a_few(heard, each(common_bph))
}
