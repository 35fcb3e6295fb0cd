// What the repairer says about the counter and the watch, and the times that follow from it.
import ./counter { Bits }

// Times and lengths of time, in nanoseconds. The time between two readings can overflow an Int.
pub type Nanos = i128

pub const nanos_per_second: Nanos = 1_000_000_000

pub type Number = Decimal(6)
pub const units_per_one = 1_000_000

pub type Hertz = Number where 1 <= it <= 1_000_000_000_000
pub type BeatsPerHour = Number where 1 <= it <= 1_000_000

pub data Setup { hz: Hertz, bits: Bits, bph: BeatsPerHour }

const min_counts_per_beat = 64

pub table Flaw | message: Str {
  too_slow     | "the counter is too slow: it has to count at least 64 times in a beat"
  too_small    | "the counter is too small: it has to take more than two beats to wrap"
}

// Says why this counter can't time this watch, if it can't.
pub fn Setup.flaw(self) -> Flaw? {
  counts_per_hour = i128(@hz.units) * 3600
  bph = i128(@bph.units)
  if counts_per_hour < min_counts_per_beat * bph { return :too_slow }

  // Otherwise one missed beat would be enough to hide a wrap.
  if counter.capacity(@bits) * bph <= 2 * counts_per_hour { return :too_small }
  none
}

expect Setup { hz: 512, bits: 8, bph: 28_800 }.flaw() is none
expect Setup { hz: 511.9, bits: 8, bph: 28_800 }.flaw() == :too_slow
expect Setup { hz: 1023.9, bits: 8, bph: 28_800 }.flaw() is none
expect Setup { hz: 1024, bits: 8, bph: 28_800 }.flaw() == :too_small

pub fn Setup.to_nanos(self, counts: i128) -> Nanos {
  // It's counts / hz seconds, to the nearest nanosecond. A Number's units are millionths.
  claim 2 * (result * @hz.units - counts * 1_000_000_000 * 1_000_000).abs() <= @hz.units

  counts.mul_div(nanos_per_second * units_per_one, @hz.units, :half_even)
    else panic("a log that fits in memory has too few wraps to overflow")
}

// Returns the time from the first reading to each of them.
pub fn Setup.times(self, readings: [u64]) -> List<Nanos> {
  counter.unwrap(readings, counter.capacity(@bits)).map(counts => @to_nanos(counts))
}

// How long one count takes.
pub fn Setup.count_time(self) -> Nanos { @to_nanos(1) }

// How long the counter takes to wrap.
pub fn Setup.wrap_time(self) -> Nanos { @to_nanos(counter.capacity(@bits)) }

// How long this many beats take in a watch that keeps time.
pub fn Setup.intended_time(self, beats: Int) -> Nanos {
  // It's beats / bph hours, to the nearest nanosecond. A Number's units are millionths.
  claim 2 * (result * @bph.units - beats * 3_600_000_000_000 * 1_000_000).abs() <= @bph.units

  i128(beats).mul_div(3600 * nanos_per_second * units_per_one, @bph.units, :half_even)
    else panic("64 bits of beats at one an hour fit in 128 bits")
}

test "turns counts and beats into nanoseconds" {
  setup = Setup { hz: 32_768, bits: 16, bph: 21_600 }
  expect setup.times([65_535, 0, 4095]) == [0, 30_518, 125_000_000]
  expect setup.wrap_time() == 2 * nanos_per_second
  expect setup.intended_time(1) == 166_666_667
  expect setup.intended_time(21_600) == 3600 * nanos_per_second
}
