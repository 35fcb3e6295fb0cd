// A steady watch is one true stretch, though the sensor is polled or hears one kind of beat badly.
import random
import ./analysis { SmallGain, TenthsOfMs, analyze_times, expect_true, taken_for_a_clock }
import ./bench { Sensor, Watch, common_bph, usual_for }
import ./setup { Setup }

// A sensor's step, in thousandths of a 64th of a beat.
type StepSize = Int where 1 <= it <= 1000
type TenthsOfGain = Int where -3000 <= it <= 3000

// A minute of a steady watch, and the sensor's step in seconds.
data Polling { which: u8, gain: TenthsOfGain, error: TenthsOfMs, size: StepSize, phase: u8 }

fn Polling.watch(self) -> Watch {
  Watch { bph: common_bph[@which % 8], gain: F64(@gain) / 10.0, beat_error_ms: F64(@error) / 10.0 }
}

fn Polling.step(self) -> F64 { 3600.0 / F64(@watch().bph) / 64.0 * F64(@size) / 1000.0 }

fn Polling.noticed(self, times: [F64]) -> List<F64> {
  bench.polled(times.map(time => time + 1.0 + @step() * F64(@phase) / 256.0), 1.0 / @step())
}

// How many cycles differ from the one before. If none does, nothing shows the steps.
fn Polling.slips(self, times: [F64]) -> Int {
  cycles = List.filled_by(times.size - 2, at => times[at + 2] - times[at])
  List
    .filled_by(cycles.size - 1, at => cycles[at + 1] - cycles[at])
    .count(change => change.abs() > @step() / 2.0)
}

test "a steady watch's minute is one true stretch, whatever steps the readings come in" (
  polling: Polling,
) {
  watch = polling.watch()
  times = polling.noticed(watch.times(0, watch.bph / 60))
  setup = Setup { hz: each(1_000_000, 44_100), bits: 32, bph: setup.Number(watch.bph) }
  found = analyze_times(times, setup)
  expect found.measurements.size == 1 and found.noise_lines == []

  rate = found.measurements[0].rate
  error = found.measurements[0].beat_error else panic("no beat error")
  if polling.slips(times) == 0 {
    expect (F64(rate.gain) - watch.gain).abs()
      <= F64(rate.margin) + polling.step() * 86_400.0 / 59.0
  } else {
    expect (F64(rate.gain) - watch.gain).abs() <= F64(rate.margin)
    if polling.size > 333 {
      expect (F64(error.size) - watch.beat_error_ms.abs()).abs() <= F64(error.margin)
    }
  }
}

// The seeds are fixed, since the steps can't be seen in the few logs that hardly slip.
test "a polled minute is one true stretch, through late polls, jitter, misses and strays" {
  var rng = random.new(u64(each(0..40)))
  polling = Polling {
    which: u8(rng.below(8)),
    gain: rng.between(-3000, 3000),
    error: rng.between(0, 30),
    size: rng.between(200, 1000),
    phase: 0,
  }

  watch = polling.watch()
  sensor =
    each(Sensor { jitter_ms: 0.0 }, Sensor { ticks_missed: 0.1, tocks_missed: 0.1, strays: 0.02 })
  heard = sensor.listen(watch, watch.bph / 60, u64(rng.below(1000))).map(sound => sound.time)
  times = polling.noticed(heard).map(time => time + rng.float() * polling.step() / 10.0)
  found = analyze_times(times, usual_for(watch.bph))
  expect found.measurements.size == 1
  expect (F64(found.measurements[0].rate.gain) - watch.gain).abs()
    <= F64(found.measurements[0].rate.margin)
}

type Jitter = Int where 0 <= it <= 20     // in tenths of a millisecond, either way
type FewMissed = Int where 0 <= it <= 20  // in a hundred

test "a steady watch's minute is one true stretch, however sharply each kind of beat is heard" (
  which: u8,
  gain: SmallGain,
  jitters: [Jitter; 2],
  missed: [FewMissed; 2],
  seed: u64,
) {
  watch = Watch { bph: common_bph[which % 8], gain: F64(gain), beat_error_ms: 0.5 }
  sensor = Sensor {
    ticks_missed: F64(missed[0]) / 100.0,
    tocks_missed: F64(missed[1]) / 100.0,
    jitter_ms: F64(jitters[0]) / 10.0,
    tock_jitter_ms: F64(jitters[1]) / 10.0,
  }

  times = sensor.listen(watch, watch.bph / 60, seed).map(sound => sound.time)
  setup = usual_for(watch.bph)
  found = analyze_times(times, setup)
  expect found.measurements.size == 1

  // Now and then, jitter spaces ten beats as a clock would.
  lost = taken_for_a_clock(times, setup)
  expect 10 * (found.measurements[0].heard + lost) >= 9 * times.size and 4 * lost <= times.size
  expect_true(
    found.measurements[0],
    watch,
    jitter_ms: F64(max(jitters[0], jitters[1])) / 10.0 + 0.001,
  )
}
