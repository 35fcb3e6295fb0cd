import ./bench

const five_a_second = bench.usual_for(18_000)

// Measures these beats of a watch whose tocks are 3 ms late, with a sensor that's good to 0.1 ms.
fn rate_of(numbers: [Int], beat: Nanos) -> Rate? {
  beats = numbers.map(n => Beat { number: n, time: n * beat + n % 2 * 3_000_000, line: 1 })
  measure(beats, five_a_second, 100_000)
}

test "short beats gain, and long ones lose" {
  // 86,400 * (200 / 198 - 1) is 872.73, and 86,400 * (200 / 202 - 1) is -855.45.
  expect rate_of([0, 1, 50, 51], 198_000_000) == Rate { gain: 872.7, margin: 0.9 }
  expect rate_of([0, 1, 50, 51], 202_000_000) == Rate { gain: -855.4, margin: 0.9 }
}

test "beat error isn't taken for rate" {
  expect rate_of([0, 1, 2, 3], 200_000_000)?.gain == 0
  expect rate_of([0, 1, 2], 200_000_000)?.gain == 0
  expect rate_of([0, 1, 7], 200_000_000)?.gain == 0
}

test "needs two beats of one kind" {
  expect rate_of([0], 200_000_000) is none
  expect rate_of([0, 5], 200_000_000) is none
}

test "only a rate beyond its margin is a gain or a loss" {
  expect Rate { gain: 1.1, margin: 1 }.verdict() == :gaining
  expect Rate { gain: -1.1, margin: 1 }.verdict() == :losing
  expect Rate { gain: each(-1, 0, 1), margin: 1 }.verdict() == :unclear
}
