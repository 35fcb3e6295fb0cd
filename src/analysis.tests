// Compares the analysis with a simulated watch. This file tests the figures, and has the helpers
// for the analysis_*.tests files, each of which tests one other rule.
import random
import ./bench { Echo, Heard, Sensor, Watch, clock_times, common_bph, usual, usual_for }

pub fn analyze_times(times: [F64], setup: Setup = usual) -> Analysis {
  analyze(bench.readings(times, setup), setup)
}

// Expects the watch's true figures, to within the rounding and this much jitter.
pub fn expect_true(found: Measurement, watch: Watch, jitter_ms: F64 = 0.001) {
  rate = found.rate
  error = found.beat_error else panic("no beat error")
  seconds = F64(Int(found.last.time - found.first.time)) / 1e9
  expect (F64(rate.gain) - watch.gain).abs() <= 0.05 + 2.0 * jitter_ms * 86.4 / seconds
  expect (F64(rate.gain) - watch.gain).abs() <= F64(rate.margin)
  expect (F64(error.size) - watch.beat_error_ms.abs()).abs() <= 0.005 + jitter_ms
}

// Expects that a stretch doesn't mislead, though it may be too short to give a beat error.
pub fn expect_within(found: Measurement, watch: Watch, error_ms: F64) {
  expect (F64(found.rate.gain) - watch.gain).abs() <= F64(found.rate.margin)
  if found.beat_error is some(error) {
    expect (F64(error.size) - watch.beat_error_ms.abs()).abs() <= 0.005 + error_ms
  }
}

pub type Gain = Int where -4000 <= it <= 4000
pub type TenthsOfMs = Int where -150 <= it <= 150
pub type Missed = Int where 0 <= it <= 120

test "measures any watch, through runs of missed beats" (
  which: u8,
  gain: Gain,
  error: TenthsOfMs,
  dropouts: [Missed; 5],
) {
  bph = common_bph[which % 8]
  watch = Watch { bph, gain: F64(gain), beat_error_ms: F64(error) / 10.0 }
  var times = watch.times(0, 20), next = 20
  for missed in dropouts {
    times.append(watch.times(next + missed, next + missed + 15))
    next += missed + 15
  }

  found = analyze_times(times, usual_for(bph))
  expect found.measurements.size == 1 and found.noise_lines == []
  expect found.measurements[0].missed() == dropouts.sum()
  expect_true(found.measurements[0], watch)
}

type WideEnough = Int where 21 <= it <= 64

test "the counter's size and starting point change nothing" (bits: WideEnough, start: u64) {
  watch = Watch { gain: 12.0, beat_error_ms: 0.8 }
  times =
    watch.times(0, 50) + [6.3] + watch.times(57, 120) + watch.times(125, 200).map(t => t + 0.05)
  narrow = Setup { ..usual, bits }
  expect analyze(bench.readings(times, narrow, start), narrow) == analyze_times(times)
}

// The smallest counter that takes longer to wrap than any gap between the beats or the readings.
fn smallest_counter(readings: [Reading], noise_lines: [Int], wide: Setup) -> Setup {
  noise = Set.of(noise_lines)
  var longest: i128 = 0
  for list in [copy readings, readings.filter(reading => not noise.has(reading.line))] {
    for at in 1..list.size {
      longest = max(longest, i128(list[at].count) - list[at - 1].count)
    }
  }

  var narrow = Setup { ..wide, bits: 1 }
  while (i128(1) << narrow.bits) <= longest or narrow.flaw() is not none { narrow.bits += 1 }
  narrow
}

fn expect_same_on_smallest_counter(times: [F64], hz: Int, start: u64) {
  wide = Setup { ..usual, hz: setup.Number(hz), bits: 64 }
  readings = bench.readings(times, wide)
  expected = analyze(readings, wide)
  narrow = smallest_counter(readings, expected.noise_lines, wide)
  expect analyze(bench.readings(times, narrow, start), narrow) == expected
}

type Speed = Int where 10_000 <= it <= 100_000_000

test "the smallest counter that will do changes nothing, on a noisy log" (
  hz: Speed,
  start: u64,
  seed: u64,
) {
  sensor = Sensor {
    ticks_missed: 0.2,
    tocks_missed: 0.2,
    echoes: [Echo { chance: 0.5 }],
    strays: 0.2,
  }

  heard = sensor.listen(Watch { gain: 12.0, beat_error_ms: 0.8 }, 240, seed)
  expect_same_on_smallest_counter(heard.map(sound => sound.time), hz, start)
}

test "a small counter changes nothing, though the tocks take over a wrap to resume after strays" {
  watch = Watch { beat_error_ms: 0.8 }
  ticks = [100, 102, 104].map(number => watch.time_of(number))
  times = watch.times(0, 100) + ticks + ticks.map(time => time + 0.06) + watch.times(105, 200)
  expect_same_on_smallest_counter(times, 1_000_000, 0)
}

test "measures through jitter, missed beats, strays and echoes" (seed: u64, has_echoes: Bool) {
  var rng = random.new(seed), times = List<F64>()
  watch = Watch { gain: F64(rng.between(-300, 300)), beat_error_ms: rng.float() * 6.0 }
  for time in watch.times(1, 481) {
    if rng.chance(0.85) { times.push(time + (rng.float() - 0.5) * 0.0004) }
    if has_echoes and rng.chance(0.7) { times.push(time + 0.012 + rng.float() * 0.002) }
    if rng.chance(0.05) { times.push(time + rng.float() * 0.125) }
  }

  found = analyze_times(times)
  longest = found.measurements.max_by(each => each.heard) else panic("no stretch")
  expect longest.heard > 100
  expect_true(longest, watch, jitter_ms: 0.5)
  for each in found.measurements { expect_within(each, watch, 0.5) }
}

// Expects that the real beats in each stretch are as many beats apart as it says, and that every
// reading is counted once.
pub fn expect_true_numbers(found: Analysis, heard: [Heard]) {
  for part in found.stretches {
    offsets = part.beats.filter_map(beat => {
      if heard[beat.line - 1].source is :beat(number) { some(number - beat.number) } else { none }
    })

    expect Set.of(offsets).size == 1
  }

  expect found.measurements.sum(each => each.heard) + found.noise_lines.size == heard.size
}

test "splits at a silence that's longer than a wrap" {
  watch = Watch { beat_error_ms: 1.0 }
  found = analyze_times(watch.times(0, 200) + watch.times(230, 400), Setup { ..usual, bits: 21 })
  expect found.measurements.size == 2
  for each in found.measurements { expect_true(each, watch) }
}

test "a garbled reading doesn't swap ticks and tocks, though a wrap is exactly 11 beats" {
  setup = Setup { hz: 32_768, bits: 16, bph: 19_800 }
  watch = Watch { bph: 19_800, beat_error_ms: 0.4 }
  var readings = bench.readings(watch.times(0, 200), setup)
  readings[100].count = 60_000
  found = analyze(readings, setup)
  expect found.noise_lines == [101]
  expect found.measurements.map(each => each.doubt_before) == [none, some(:whole_wrap)]
  for each in found.measurements { expect_true(each, watch, jitter_ms: 0.02) }
}

test "the wrong beats per hour never passes for a healthy watch" {
  actual = each(common_bph)
  given = each(common_bph)
  if actual == given { return }
  times = Watch { bph: actual, beat_error_ms: each(0.0, 3.0) }.times(0, 300)
  found = analyze_times(times, usual_for(given)) catch _ { return }

  // Either it's hours out, or it's a watch at half the speed, which sounds like ticks with no
  // tocks.
  expect found.measurements.all(each => { each.beat_error is none or each.rate.gain.abs() > 3000 })
}

test "refuses too few readings, and plain noise" (seed: u64) {
  var rng = random.new(seed)
  expect analyze_times([0.0, 0.125]) fails :too_few
  expect analyze_times(List.filled_by(300, _ => rng.float() * 40.0)) fails :no_rhythm
    | :mostly_noise
}

test "any readings at all get an answer or a refusal" (counts: List<u64>) {
  setup = Setup { hz: each(1, 1_000_000_000_000), bits: 64, bph: each(1, 50) }
  readings = List.filled_by(counts.size, at => Reading { line: at + 1, count: counts[at] })
  _ = analyze(readings, setup) catch _ { return }
}

type BriefMicroseconds = Int where -5000 <= it <= 5000

test "a slip that's too small to split the log isn't taken for a gain or a loss" (
  slip: BriefMicroseconds,
  missed: Missed,
) {
  watch = Watch { beat_error_ms: 0.4 }
  after = watch.times(240 + missed, 540).map(time => time + F64(slip) / 1e6)
  found = analyze_times(watch.times(0, 240) + after)
  expect found.measurements.all(each => each.rate.verdict() == :unclear)
}

test "strays that come nearly in step after the last beat aren't taken for a gain or a loss" {
  watch = Watch { beat_error_ms: 0.4 }
  strays = [260, 262, 264].map(number => watch.time_of(number) + 0.0015)
  found = analyze_times(watch.times(0, 240) + strays)
  expect found.measurements.map(each => each.rate.verdict()) == [:unclear]
}

pub type SmallGain = Int where -300 <= it <= 300

pub fn taken_for_a_clock(times: [F64], setup: Setup = usual) -> Int {
  heard = sounds_of(bench.readings(times, setup), setup)
  heard.size - clock.without_ticks(heard, setup.intended_time(1), setup.count_time()).size
}

type Percent = Int where 0 <= it <= 60
type LogBeats = Int where 20 <= it <= 200

// Expects a refusal, or else that three in five of the beats that the sensor heard were used.
fn expect_no_figures_from_a_few(heard: [Heard], given: Int) {
  setup = usual_for(given)
  found = analyze_times(heard.map(sound => sound.time), setup) catch _ { return }
  expect 5 * found.measurements.sum(each => each.heard)
    >= 3 * heard.count(sound => sound.source != :echo)
}

test "no watch is measured from a few of its beats, whatever rate is given" (
  which: u8,
  gain: SmallGain,
  missed: Percent,
  beats: LogBeats,
  seed: u64,
) {
  watch = Watch { bph: common_bph[which % 8], gain: F64(gain), beat_error_ms: 0.4 }
  sensor = Sensor { ticks_missed: F64(missed) / 100.0, tocks_missed: F64(missed) / 100.0 }
  expect_no_figures_from_a_few(sensor.listen(watch, beats, seed), each(common_bph))
}

type Fifths = Int where 10 <= it <= 50

// Expects that three readings in five are enough, and that one more of noise is too many. `noise`
// gives the times of so many readings that are neither beats nor echoes.
fn expect_three_in_five(fifth: Fifths, has_echoes: Bool, noise: fn(Int) -> List<F64>) {
  beats = Watch { beat_error_ms: 0.4 }.times(8, 8 + 3 * fifth)
  times = if has_echoes { beats + beats.map(time => time + 0.012) } else { beats }
  expect analyze_times(times + noise(2 * fifth)).measurements.map(each => each.heard) == [3 * fifth]
  expect analyze_times(times + noise(2 * fifth + 1)) fails :mostly_noise
}

test "a clock's ticks count against the beats, and echoes don't" (fifth: Fifths, has_echoes: Bool) {
  expect_three_in_five(fifth, has_echoes, ticks => clock_times(1.07, ticks))
}

test "a stray counts against the beats, even just before one" (fifth: Fifths, has_echoes: Bool) {
  expect_three_in_five(fifth, has_echoes, count => [1.48, 2.615] + clock_times(30.07, count - 2))
}

// Eighty beats, from a sensor that misses one in five and hears an echo now and then.
fn heard_with_some_echoes(bph: Int, chance: F64, seed: u64) -> List<Heard> {
  Sensor { ticks_missed: 0.2, tocks_missed: 0.2, echoes: [Echo { chance }] }.listen(
    Watch { bph, beat_error_ms: 0.4 },
    80,
    seed,
  )
}

test "a wrong rate is refused though the beats that don't fit it are late, like echoes" {
  times = heard_with_some_echoes(21_600, 0.3, 61).map(sound => sound.time)
  expect analyze_times(times, usual_for(25_200)) fails :mostly_noise
}

// The seeds are fixed, since once in a great many logs a beat falls just where an echo would.
test "no watch is measured from a few of its beats, though some have echoes" {
  heard = heard_with_some_echoes(each(common_bph), each(0.15, 0.3), u64(each(0..8)))
  expect_no_figures_from_a_few(heard, each(common_bph))
}

test "the echoes of missed beats don't count against the beats, but a clock's ticks still do" {
  watch = Watch { beat_error_ms: 0.4 }
  beats = List.filled_by(119, n => n + 8).filter(n => n % 7 < 3).map(n => watch.time_of(n))
  times = beats + watch.times(8, 127).map(time => time + 0.012)
  expect beats.size == 51
  expect analyze_times(times + clock_times(1.07, 34)).measurements.map(each => each.heard) == [51]
  expect analyze_times(times + clock_times(1.07, 35)) fails :mostly_noise
}

type SlowSpeed = Int where 640 <= it <= 40_000

test "the true beat error is within the give or take, however slow the counter" (
  hz: SlowSpeed,
  error: TenthsOfMs,
  gain: SmallGain,
  seed: u64,
) {
  watch = Watch { gain: F64(gain), beat_error_ms: F64(error) / 10.0 }
  times = Sensor {}.listen(watch, 120, seed).map(sound => sound.time)
  for each in analyze_times(times, Setup { ..usual, hz: setup.Number(hz) }).measurements {
    found = each.beat_error else panic("no beat error")
    expect (F64(found.size) - watch.beat_error_ms.abs()).abs() <= F64(found.margin)
  }
}

// A sensor's step, in thousandths of a 64th of a beat.
type StepSize = Int where 1 <= it <= 1000
type TenthsOfGain = Int where -3000 <= it <= 3000

// A minute of a steady watch, and the sensor's step in seconds.
data Polling { which: u8, gain: TenthsOfGain, error: TenthsOfMs, size: StepSize, phase: u8 }

fn Polling.watch(self) -> Watch {
  Watch { bph: common_bph[@which % 8], gain: F64(@gain) / 10.0, beat_error_ms: F64(@error) / 10.0 }
}

fn Polling.step(self) -> F64 { 3600.0 / F64(@watch().bph) / 64.0 * F64(@size) / 1000.0 }

fn Polling.noticed(self, times: [F64]) -> List<F64> {
  bench.polled(times.map(time => time + 1.0 + @step() * F64(@phase) / 256.0), 1.0 / @step())
}

// How many cycles differ from the one before. If none does, nothing shows the steps.
fn Polling.slips(self, times: [F64]) -> Int {
  cycles = List.filled_by(times.size - 2, at => times[at + 2] - times[at])
  List
    .filled_by(cycles.size - 1, at => cycles[at + 1] - cycles[at])
    .count(change => change.abs() > @step() / 2.0)
}

test "a steady watch's minute is one true stretch, whatever steps the readings come in" (
  polling: Polling,
) {
  watch = polling.watch()
  times = polling.noticed(watch.times(0, watch.bph / 60))
  setup = Setup { hz: each(1_000_000, 44_100), bits: 32, bph: setup.Number(watch.bph) }
  found = analyze_times(times, setup)
  expect found.measurements.size == 1 and found.noise_lines == []

  rate = found.measurements[0].rate
  error = found.measurements[0].beat_error else panic("no beat error")
  if polling.slips(times) == 0 {
    expect (F64(rate.gain) - watch.gain).abs()
      <= F64(rate.margin) + polling.step() * 86_400.0 / 59.0
  } else {
    expect (F64(rate.gain) - watch.gain).abs() <= F64(rate.margin)
    if polling.size > 333 {
      expect (F64(error.size) - watch.beat_error_ms.abs()).abs() <= F64(error.margin)
    }
  }
}

// The seeds are fixed, since the steps can't be seen in the few logs that hardly slip.
test "a polled minute is one true stretch, through late polls, jitter, misses and strays" {
  var rng = random.new(u64(each(0..40)))
  polling = Polling {
    which: u8(rng.below(8)),
    gain: rng.between(-3000, 3000),
    error: rng.between(0, 30),
    size: rng.between(200, 1000),
    phase: 0,
  }

  watch = polling.watch()
  sensor =
    each(Sensor { jitter_ms: 0.0 }, Sensor { ticks_missed: 0.1, tocks_missed: 0.1, strays: 0.02 })
  heard = sensor.listen(watch, watch.bph / 60, u64(rng.below(1000))).map(sound => sound.time)
  times = polling.noticed(heard).map(time => time + rng.float() * polling.step() / 10.0)
  found = analyze_times(times, usual_for(watch.bph))
  expect found.measurements.size == 1
  expect (F64(found.measurements[0].rate.gain) - watch.gain).abs()
    <= F64(found.measurements[0].rate.margin)
}

type Blur = Int where 0 <= it <= 20       // in tenths of a millisecond, either way
type FewMissed = Int where 0 <= it <= 20  // in a hundred

test "a steady watch's minute is one true stretch, however sharply each kind of beat is heard" (
  which: u8,
  gain: SmallGain,
  blurs: [Blur; 2],
  missed: [FewMissed; 2],
  seed: u64,
) {
  watch = Watch { bph: common_bph[which % 8], gain: F64(gain), beat_error_ms: 0.5 }
  sensor = Sensor {
    ticks_missed: F64(missed[0]) / 100.0,
    tocks_missed: F64(missed[1]) / 100.0,
    jitter_ms: F64(blurs[0]) / 10.0,
    tock_jitter_ms: F64(blurs[1]) / 10.0,
  }

  times = sensor.listen(watch, watch.bph / 60, seed).map(sound => sound.time)
  setup = usual_for(watch.bph)
  found = analyze_times(times, setup)
  expect found.measurements.size == 1

  // Now and then, jitter spaces ten beats as a clock would.
  lost = taken_for_a_clock(times, setup)
  expect 10 * (found.measurements[0].heard + lost) >= 9 * times.size and 4 * lost <= times.size
  expect_true(found.measurements[0], watch, jitter_ms: F64(max(blurs[0], blurs[1])) / 10.0 + 0.001)
}
