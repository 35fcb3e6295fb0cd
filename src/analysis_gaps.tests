// A gap is counted rightly or not at all, and each side of a split is measured by itself.
import random
import ./analysis {
  Gain, Measurement, Missed, analyze_times, expect_true, expect_true_numbers, expect_within,
  taken_for_a_clock,
}
import ./bench { Echo, Sensor, Watch }

type Silence = Int where 0 <= it <= 400

test "a silence of any length, on a noisy sensor, is counted rightly or not at all" (
  silence: Silence,
  gain: Gain,
  seed: u64,
) {
  watch = Watch { gain: F64(gain), beat_error_ms: 0.4 }
  sensor = Sensor { ticks_missed: 0.2, tocks_missed: 0.2, echoes: [Echo {}], strays: 0.02 }
  heard = sensor.listen(watch, 240 + silence, seed)
    .filter(sound => not (watch.time_of(120) <= sound.time < watch.time_of(120 + silence)))
  found = analyze_times(heard.map(sound => sound.time))
  expect_true_numbers(found, heard)
  for each in found.measurements { expect_within(each, watch, 0.3) }
  if silence > 160 {
    expect found.measurements.any(each => each.doubt_before is some(:too_long(_, _)))
  }
}

test "a short silence isn't ambiguous because the watch is nearly 5% slow" {
  watch = Watch { gain: -3990.0, beat_error_ms: 0.4 }
  heard = Sensor { jitter_ms: 1.0 }.listen(watch, 480, 1)
    .filter(sound => not (watch.time_of(200) <= sound.time < watch.time_of(280)))
  expect analyze_times(heard.map(sound => sound.time)).measurements.size == 1
}

type Microseconds = Int where 5000 <= it <= 120_000

test "a good watch that was held still for a moment still reads as good" (
  held: Microseconds,
  missed: Missed,
) {
  watch = Watch { beat_error_ms: 0.4 }
  after = watch.times(240 + missed / 2, 540).map(time => time + F64(held) / 1e6)
  found = analyze_times(watch.times(0, 240) + after)
  expect found.measurements.size == 2
  for each in found.measurements { expect_true(each, watch) }
}

test "measures each side of a long gap by itself" {
  before = Watch { gain: 30.0, beat_error_ms: 0.5 }
  after = Watch { gain: -45.0, beat_error_ms: 2.5 }
  found = analyze_times(before.times(0, 400) + after.times(each(2000, 2001), 2200))
  expect found.measurements.size == 2
  expect found.measurements[1].doubt_before is some(:too_long(_, _))
  expect_true(found.measurements[0], before)
  expect_true(found.measurements[1], after)
}

test "measures each side when the regulator was moved a long way between them" {
  before = Watch { gain: 300.0, beat_error_ms: 1.0 }
  after = Watch { gain: -300.0, beat_error_ms: 3.0 }
  times = before.times(0, each(50, 180, 400)) + after.times(each(410, 2000), 2200).first_items(200)
  found = analyze_times(times)
  expect found.measurements.size == 2 and found.noise_lines == []
  expect_true(found.measurements[0], before)
  expect_true(found.measurements[1], after)
}

test "a first beat that fits doesn't join a run at another rate to the one before" {
  before = Watch {}
  after = Watch { gain: 1000.0 }
  later = after.times(0, 100).map(time => time + before.time_of(300))
  found = analyze_times(before.times(0, 300) + later)
  expect found.measurements.map(each => each.doubt_before) == [none, some(:out_of_step)]
  expect_within(found.measurements[0], before, 0.0)
  expect_within(found.measurements[1], after, 0.0)
}

// What the sensor hears of each watch in turn, with a silence that's too long to count between
// them.
pub fn heard_in_turn(sides: [(Watch, Sensor, Int)], seed: u64) -> List<List<F64>> {
  List.filled_by(sides.size, at => {
    (watch, sensor, beats) = sides[at]
    sensor.listen(watch, beats, seed +% u64(at)).map(sound => sound.time + F64(at) * 130.037)
  })
}

fn analyze_rates(rates: [(F64, Int)], sensor: Sensor) -> List<Measurement> {
  sides = rates.map(((gain, beats)) => (Watch { gain, beat_error_ms: 0.4 }, sensor, beats))
  analyze_times(heard_in_turn(sides, 1).flat_map(times => times)).measurements
}

test "a missed beat isn't ambiguous because the watch was regulated later" {
  sensor = Sensor { ticks_missed: 0.1, tocks_missed: 0.1 }
  expect analyze_rates([(200.0, 240), (5.0, 480)], sensor).size == 2
}

test "measures all three tries at regulating a watch" {
  expect analyze_rates([(900.0, 240), (400.0, 160), (5.0, 720)], Sensor {}).size == 3
  expect analyze_rates([(2000.0, 240), (-2000.0, 240), (12.0, 240)], Sensor {}).size == 3
}

test "earlier tries at regulating a watch don't hide that it still gains" {
  found = analyze_rates([(300.0, 240), (-300.0, 240), (12.0, 240)], Sensor {})
  expect found.map(each => each.rate.verdict()) == [:gaining, :losing, :gaining]
}

test "a good watch still reads as good where it's heard less clearly" {
  watch = Watch { beat_error_ms: 0.4 }
  sides = [(watch, Sensor {}, 720), (watch, Sensor { jitter_ms: 1.5 }, 240)]
  found = analyze_times(heard_in_turn(sides, u64(each(0..8))).flat_map(times => times))
  expect found.measurements.map(each => each.rate.verdict()) == [:unclear, :unclear]
}

// The watch and the sensor on one side of a gap.
pub data Side { gain: Gain, beats: SideBeats, jitter: JitterTenthsOfMs, has_echoes: Bool }

pub type SideBeats = Int where 160 <= it <= 480
pub type JitterTenthsOfMs = Int where 1 <= it <= 10

pub fn Side.simulated(self, spread: F64) -> (Watch, Sensor, Int) {
  echoes: List<Echo> = if @has_echoes { [Echo {}] } else { [] }
  (
    Watch { gain: F64(@gain) * spread, beat_error_ms: 0.4 },
    Sensor { ticks_missed: 0.15, tocks_missed: 0.15, jitter_ms: F64(@jitter) / 10.0, echoes },
    Int(@beats),
  )
}

pub fn expect_each_side_is_as_if_alone(sides: [(Watch, Sensor, Int)], seed: u64) {
  logs = heard_in_turn(sides, seed)
  alone = logs.flat_map(times => analyze_times(times).measurements)
  whole = logs.flat_map(times => times)
  together = analyze_times(whole)
  expect together.measurements.size == alone.size

  // Whether there's a clock is judged from the whole log, and now and then chance makes one.
  lost = taken_for_a_clock(whole)
  for at, found in together.measurements {
    expect 10 * (found.heard + lost) >= 9 * alone[at].heard
    expect (found.rate.gain - alone[at].rate.gain).abs()
      <= max(found.rate.margin, alone[at].rate.margin)

    // The step is learned from the whole log too, and no side's jitter is under three steps.
    is_three_steps = together.stretches[at].timing_error() == 3 * together.step
    expect found.rate.margin <= alone[at].rate.margin * 4 or is_three_steps
  }
}

// The rates are drawn hours, minutes and seconds a day apart.
test "each side of a gap is measured as it would be in a log of its own" (
  drawn: [Side; 4],
  seed: u64,
) {
  spread = each(1.0, 0.1, 0.02)
  expect_each_side_is_as_if_alone(drawn.map(side => side.simulated(spread)), seed)
}

pub const calm = Side { gain: 0, beats: 160, jitter: 1, has_echoes: false }

pub const rough = Side { gain: 0, beats: 160, jitter: 9, has_echoes: true }

test "a side is measured as if alone, though its rate is barely within the last one's drift" {
  drawn = [calm, calm, Side { ..calm, gain: -3759, jitter: 5 }, Side { ..rough, gain: -3907 }]
  expect_each_side_is_as_if_alone(drawn.map(side => side.simulated(1.0)), 1581)
}

test "two rough sides are measured as if alone, though their blended rhythm fits short pieces" {
  drawn = [calm, calm, Side { ..rough, gain: 1372, beats: 336, jitter: 10 }, rough]
  expect_each_side_is_as_if_alone(drawn.map(side => side.simulated(1.0)), 28799)
}

test "a step that one side's jitter makes by chance only widens the others' give or takes" {
  drawn = [
    Side { ..calm, beats: 436 },
    Side { ..rough, gain: -3984, jitter: 6 },
    Side { ..calm, jitter: 6 },
    Side { ..calm, gain: -2158, beats: 453 },
  ]

  expect_each_side_is_as_if_alone(drawn.map(side => side.simulated(1.0)), 38_654_705_649)
}

// The seeds are fixed, since once in a great many logs chance does make a step.
test "sides that differ in rate and jitter aren't taken for a sensor's steps" {
  var rng = random.new(u64(each(0..20)))
  spread = each(1.0, 0.1, 0.02)
  sides = List.filled_by(
    4,
    _ => Side {
      gain: rng.between(-4000, 4000),
      beats: rng.between(160, 480),
      jitter: rng.between(1, 10),
      has_echoes: rng.chance(0.5),
    }.simulated(spread),
  )

  expect analyze_times(heard_in_turn(sides, 1).flat_map(times => times)).step == 0
}
