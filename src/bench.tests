// A simulated watch and sensor. It's written from the spec, in floats, and shares no arithmetic
// with the program.
import random
import ./beat_log { Reading }
import ./setup { Number, Setup }

// The usual counter counts microseconds, and takes over an hour to wrap.
pub fn usual_for(bph: Int) -> Setup { Setup { hz: 1_000_000, bits: 32, bph: Number(bph) } }

pub const common_bph = [14_400, 17_280, 18_000, 19_800, 21_600, 25_200, 28_800, 36_000]
pub const usual = usual_for(28_800)

pub data Watch { bph: Int = 28_800, gain: F64 = 0.0, beat_error_ms: F64 = 0.0 }

// When the beat with this number comes, in seconds.
pub fn Watch.time_of(self, number: Int) -> F64 {
  beat = 3600.0 / F64(@bph) * 86_400.0 / (86_400.0 + @gain)
  F64(number) * beat + F64(number % 2) * @beat_error_ms / 1000.0
}

pub fn Watch.times(self, from: Int, to: Int) -> List<F64> {
  List.filled_by(to - from, at => @time_of(from + at))
}

pub data Echo { chance: F64 = 1.0, from_ms: F64 = 8.0, to_ms: F64 = 14.0 }

pub data Sensor {
  ticks_missed: F64 = 0.0,  // the chance that it misses a tick's first sound
  tocks_missed: F64 = 0.0,
  jitter_ms: F64 = 0.1,         // either way
  tock_jitter_ms: F64? = none,  // if it's not the same
  echoes: List<Echo> = [],      // which it may hear even if it missed the beat
  strays: F64 = 0.0,            // the chance of one in each beat
}

pub type Source = beat(number: Int) | echo | stray
pub data Heard { time: F64, source: Source }

// Returns what the sensor hears of this many beats, in order.
pub fn Sensor.listen(self, watch: Watch, beats: Int, seed: u64) -> List<Heard> {
  var rng = random.new(seed), heard = List<Heard>()
  for number in 1..=beats {
    time = watch.time_of(number)
    if not rng.chance(if number % 2 == 0 { @ticks_missed } else { @tocks_missed }) {
      most = if number % 2 == 0 { @jitter_ms } else { @tock_jitter_ms else @jitter_ms }
      jitter_ms = (2.0 * rng.float() - 1.0) * most
      heard.push(Heard { time: time + jitter_ms / 1000.0, source: :beat(number) })
    }

    for echo in @echoes {
      delay_ms = echo.from_ms + rng.float() * (echo.to_ms - echo.from_ms)
      if rng.chance(echo.chance) {
        heard.push(Heard { time: time + delay_ms / 1000.0, source: :echo })
      }
    }

    if rng.chance(@strays) {
      heard.push(Heard { time: time + rng.float() * 3600.0 / F64(watch.bph), source: :stray })
    }
  }

  heard.sorted_by(sound => sound.time)
}

// When a nearby clock ticks. `apart` is its second, which is exact unless it gains or loses.
pub fn clock_times(first: F64, ticks: Int, apart: F64 = 1.0) -> List<F64> {
  List.filled_by(ticks, n => first + F64(n) * apart)
}

// A sensor that's polled, or read in blocks, dates each sound from the start of its step.
pub fn polled(times: [F64], steps_per_second: F64) -> List<F64> {
  times.map(time => (time * steps_per_second).floor() / steps_per_second)
}

// What the counter shows at each of these times, if it showed `start` at time 0.
pub fn readings(times: [F64], setup: Setup, start: u64 = 0) -> List<Reading> {
  in_order = times.sorted_by(time => time)
  List.filled_by(times.size, at => {
    counts = (in_order[at] * F64(setup.hz)).round().to_int() else panic("the time is too large")
    Reading { line: at + 1, count: u64((i128(start) + counts).floor_mod(i128(1) << setup.bits)) }
  })
}
