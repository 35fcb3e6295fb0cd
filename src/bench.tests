// A simulated watch and sensor. It's written from the spec, in floats, and shares no arithmetic
// with the program.
import ./beat_log { Reading }
import ./setup { Setup }

pub data Watch { bph: Int = 28_800, gain: F64 = 0.0, beat_error_ms: F64 = 0.0 }

// When the beat with this number comes, in seconds.
pub fn Watch.time_of(self, number: Int) -> F64 {
  beat = 3600.0 / F64(@bph) * 86_400.0 / (86_400.0 + @gain)
  F64(number) * beat + F64(number % 2) * @beat_error_ms / 1000.0
}

pub fn Watch.times(self, from: Int, to: Int) -> List<F64> {
  List.filled_by(to - from, at => @time_of(from + at))
}

// What the counter shows at each of these times, if it showed `start` at time 0.
pub fn readings(times: [F64], setup: Setup, start: u64 = 0) -> List<Reading> {
  in_order = times.sorted_by(time => time)
  List.filled_by(times.size, at => {
    counts = (in_order[at] * F64(setup.hz)).round().to_int() else panic("the time is too large")
    Reading { line: at + 1, count: u64((i128(start) + counts).floor_mod(i128(1) << setup.bits)) }
  })
}
