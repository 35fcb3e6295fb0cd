// The sensor's counter, which wraps to zero when it fills.

pub type Bits = Int where 1 <= it <= 64

// How many different readings a counter has.
pub type Capacity = i128 where 2 <= it <= 18_446_744_073_709_551_616

pub fn capacity(bits: Bits) -> Capacity { i128(1) << bits }

expect capacity(1) == 2
expect capacity(16) == 65_536
expect capacity(64) == 18_446_744_073_709_551_616

// Returns how far the counter advanced between two readings that are less than a wrap apart.
fn advance(from: u64, to: u64, capacity: Capacity) -> i128 {
  if to >= from { i128(to) - from } else { capacity - from + to }
}

// Undoes the wrapping: returns the counts from the first reading to each of them.
pub fn unwrap(readings: [u64], capacity: Capacity) -> List<i128> {
  claim result.size == readings.size
  claim if readings.size > 0 { result[0] == 0 }
  claim every i in 1..readings.size {
    result[i] == result[i - 1] + advance(readings[i - 1], readings[i], capacity)
  }

  var elapsed = List<i128>()
  for at, reading in readings {
    counts = if at == 0 { 0 } else { advance(readings[at - 1], reading, capacity) }
    elapsed.push((elapsed.last() else 0) + counts)
  }

  elapsed
}

expect unwrap([], 256) == []
expect unwrap([250, 255, 0, 0, 255, 254], 256) == [0, 5, 6, 6, 261, 516]
expect unwrap([u64.max_value(), 1, 0], capacity(64)) == [0, 2, capacity(64) + 1]

// Whether `readings` are what the counter shows when a counter that never fills would show `times`,
// and each is less than a wrap after the one before.
pub spec fn are_readings_of(readings: [u64], times: [i128], capacity: Capacity) -> Bool {
  readings.size == times.size
    and (every i in 0..times.size { times[i] >= 0 and readings[i] == times[i] % capacity })
    and (every i in 1..times.size { 0 <= times[i] - times[i - 1] < capacity })
}

// The true times come back, whatever the counter's size and wherever it started.
pub proof fn wrapping_makes_no_difference(
  readings: [u64],
  times: [i128],
  capacity: Capacity,
  at: Size,
) {
  require are_readings_of(readings, times, capacity), at < times.size
  claim unwrap(readings, capacity)[at] == times[at] - times[0]
  decreases at

  if at > 0 {
    wrapping_makes_no_difference(readings, times, capacity, at - 1)
  }
}
