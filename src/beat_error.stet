// Measures how unevenly the watch beats.
import ./setup { Hertz, Nanos, nanos_per_second, units_per_one }
import ./stretch { Beat }

pub type Milliseconds = Decimal(2)

pub data BeatError {
  size: Milliseconds,
  margin: Milliseconds,  // how much of that a count, and the sensor's step and jitter, could be
}

const nanos_per_hundredth = 10_000

// With fewer, a kind of beat may have been heard just once, so that nothing has checked it.
const min_intervals = 2

data Intervals { count: Size = 0, total: Nanos = 0 }

// Whether beats[i] is a tick (parity 0) or a tock (parity 1) whose very next beat was heard too.
spec fn is_start(beats: [Beat], i: Int, parity: Int) -> Bool {
  0 <= i < beats.size - 1
    and beats[i].number.floor_mod(2) == parity
    and beats[i + 1].number == beats[i].number + 1
}

spec fn interval_at(beats: [Beat], i: Int, parity: Int) -> Int {
  if is_start(beats, i, parity) { beats[i + 1].time - beats[i].time } else { 0 }
}

// How many such intervals start before position `end`, and how long they are in all.
spec fn count_of(beats: [Beat], parity: Int, end: Int) -> Int {
  range_list(0, end).count(i => is_start(beats, i, parity))
}

spec fn total_of(beats: [Beat], parity: Int, end: Int) -> Int {
  range_list(0, end).sum(i => interval_at(beats, i, parity))
}

// Adds up the tick-to-tock intervals, or the tock-to-tick ones. A gap with missed beats is neither.
fn intervals(beats: [Beat], from_tick: Bool) -> Intervals {
  spec parity = if from_tick { 0 } else { 1 }
  claim result.count == count_of(beats, parity, beats.size - 1)
  claim result.total == total_of(beats, parity, beats.size - 1)

  var found = Intervals {}
  for at in 0..beats.size - 1 {
    if beats[at].is_tick() == from_tick and beats[at + 1].number == beats[at].number + 1 {
      found.count += 1
      found.total += beats[at + 1].time - beats[at].time
    }
  }

  found
}

// Whether `hundredths` of a millisecond is the nearest to half the difference between the average
// tick-to-tock interval, a / m, and the average tock-to-tick interval, b / n.
spec fn is_beat_error(hundredths: Int, beats: [Beat]) -> Bool {
  end = beats.size - 1
  a = total_of(beats, 0, end)
  m = count_of(beats, 0, end)
  b = total_of(beats, 1, end)
  n = count_of(beats, 1, end)
  difference = max(a * n - b * m, b * m - a * n)
  (2 * hundredths - 1) * 10_000 * m * n <= difference <= (2 * hundredths + 1) * 10_000 * m * n
}

// For claims: a second's nanoseconds, times a million because a Number's units are millionths.
const second = 1_000_000_000 * 1_000_000

// Whether `hundredths` of a millisecond is one count at `hz` millionths of a hertz, plus `step`,
// plus jitter / root, rounded up.
spec fn is_sum(hundredths: Int, hz: Int, jitter: Int, step: Int, root: Int) -> Bool {
  sum = second * root + (step * root + jitter) * hz
  (hundredths - 1) * 10_000 * hz * root < sum <= hundredths * 10_000 * hz * root
}

spec fn is_whole_root(root: Int, n: Int) -> Bool { root * root <= n < (root + 1) * (root + 1) }

spec fn is_margin(hundredths: Int, hz: Int, jitter: Int, step: Int, n: Int) -> Bool {
  any root: Int {
    root > 0 and is_whole_root(root, n) and is_sum(hundredths, hz, jitter, step, root)
  }
}

// Whether this is the beat error, or is none because there aren't two intervals of each kind.
pub spec fn is_right(error: BeatError?, beats: [Beat], hz: Int, jitter: Int, step: Int) -> Bool {
  fewer = min(count_of(beats, 0, beats.size - 1), count_of(beats, 1, beats.size - 1))
  (error is none) == (fewer < 2)
    and if error is some(given) {
      is_beat_error(given.size.units, beats)
        and is_margin(given.margin.units, hz, jitter, step, fewer)
    }
}

// Whether the margin is as long as a count at `hz` millionths of a hertz, or longer.
pub spec fn covers_a_count(margin: Milliseconds, hz: Int) -> Bool {
  margin.units * 10_000 * hz >= second
}

// Averaging n intervals evens out the jitter. It can't even out the rounding to a count or to the
// sensor's step, which may fall the same way in every cycle.
fn margin(hz: Hertz, jitter: Nanos, step: Nanos, n: Size) -> Milliseconds {
  require n > 0, jitter >= 0, step >= 0
  claim is_margin(result.units, hz.units, jitter, step, n)
  claim covers_a_count(result, hz.units)

  // A count needn't be whole nanoseconds, so this too is put over one denominator.
  root = n.isqrt()
  sum = nanos_per_second * units_per_one * root + (step * root + jitter) * hz.units
  denominator = i128(hz.units) * root * nanos_per_hundredth
  hundredths = Int(sum.div_round(denominator, :ceiling) else never)
  prove root > 0 and is_whole_root(root, n) and is_sum(hundredths, hz.units, jitter, step, root)
  Milliseconds.units(hundredths)
}

// Returns none if there are too few intervals. The beats have to be from one stretch. `step` is
// the one that the readings come in, or 0 if they show none.
pub fn measure(beats: [Beat], hz: Hertz, jitter: Nanos, step: Nanos) -> BeatError? {
  claim is_right(result, beats, hz.units, jitter, step)
  claim if result is some(error) { covers_a_count(error.margin, hz.units) }

  ticks = intervals(beats, from_tick: true)
  tocks = intervals(beats, from_tick: false)
  if ticks.count < min_intervals or tocks.count < min_intervals { return none }

  // The averages are put over one denominator, so that there's only one rounding.
  difference = (ticks.total * tocks.count - tocks.total * ticks.count).abs()
  denominator = i128(ticks.count) * tocks.count * 2 * nanos_per_hundredth
  BeatError {
    size: Milliseconds.units(Int(difference.div_round(denominator, :half_up) else never)),
    margin: margin(hz, jitter, step, min(ticks.count, tocks.count)),
  }
}
