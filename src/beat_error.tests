// Each pair is a beat's number and its time in microseconds.
fn error_of(beats: [(Int, Int)]) -> Milliseconds? {
  measure(beats.map(((number, micros)) => Beat { number, time: micros * 1000, line: 1 }))
}

test "is half the difference between the average intervals" {
  // Tick to tock averages 101.5 ms, and tock to tick 99 ms.
  expect error_of([(0, 0), (1, 101_000), (2, 200_000), (3, 302_000), (4, 401_000)]) == 1.25
}

test "is the same whichever kind comes first" {
  expect error_of([(0, 0), (1, 99_000), (2, 200_000), (3, 299_000), (4, 400_000)]) == 1
  expect error_of([(0, 0), (1, 101_000), (2, 200_000), (3, 301_000), (4, 400_000)]) == 1
}

test "leaves out gaps with missed beats" {
  beats = [0, 1, 2, 5, 6, 8, 9, 12].map(n => (n, n * 100_000 + n % 2 * 700))
  expect error_of(beats) == 0.7
}

test "needs two intervals of each kind" {
  expect error_of([]) is none
  expect error_of([0, 1, 2, 3].map(n => (n, n * 100_000))) is none
  expect error_of([0, 2, 4, 6, 8, 10].map(n => (n, n * 100_000))) is none
}
