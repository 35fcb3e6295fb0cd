// Each pair is a beat's number and its time in microseconds.
fn error_of(beats: [(Int, Int)]) -> Milliseconds? {
  measure(beats_at(beats), 1_000_000, jitter: 0, step: 0)?.size
}

fn beats_at(beats: [(Int, Int)]) -> List<Beat> {
  beats.map(((number, micros)) => Beat { number, time: micros * 1000, line: 1 })
}

fn margin_of(numbers: [Int], hz: Hertz, jitter: Nanos) -> Milliseconds? {
  measure(beats_at(numbers.map(n => (n, n * 100_000))), hz, jitter, step: 0)?.margin
}

test "the beat error is half the difference between the average intervals" {
  // Tick to tock averages 101.5 ms, and tock to tick 99 ms.
  expect error_of([(0, 0), (1, 101_000), (2, 200_000), (3, 302_000), (4, 401_000)]) == 1.25
}

test "the beat error is the same whichever kind of beat comes first" {
  expect error_of([(0, 0), (1, 99_000), (2, 200_000), (3, 299_000), (4, 400_000)]) == 1
  expect error_of([(0, 0), (1, 101_000), (2, 200_000), (3, 301_000), (4, 400_000)]) == 1
}

test "leaves out gaps with missed beats" {
  beats = [0, 1, 2, 5, 6, 8, 9, 12].map(n => (n, n * 100_000 + n % 2 * 700))
  expect error_of(beats) == 0.7
}

test "needs two intervals of each kind" {
  expect error_of([]) is none
  expect error_of([0, 1, 2, 3].map(n => (n, n * 100_000))) is none
  expect error_of([0, 2, 4, 6, 8, 10].map(n => (n, n * 100_000))) is none
}

test "the give or take is a count, plus the jitter over the root of the fewer intervals" {
  // Eighteen beats have nine intervals of one kind and eight of the other.
  first = each(0, 1)
  expect margin_of(List.filled_by(18, n => n + first), 1000, 3_000_000) == 2.5
  expect margin_of(List.filled_by(19, n => n), 1000, 3_000_000) == 2
}

test "only the sum is rounded up, though a count isn't whole nanoseconds" {
  numbers = List.filled_by(9, n => n)
  expect margin_of(numbers, 200_000, 10_000) == 0.01
  expect margin_of(numbers, 200_000, 10_001) == 0.02
  expect margin_of(numbers, 99_999.9, 0) == 0.02
}

test "the give or take has the whole of the sensor's step, however many intervals there are" {
  beats = beats_at(List.filled_by(801, n => (n, n * 100_000)))
  expect measure(beats, 100_000, 3_000_000, step: 1_000_000)?.margin == 1.16
}
