import random

// The step that's found in a minute of beats, which are meant to be 125,000 microseconds apart.
fn step_in(micros: fn(Int) -> Int) -> Nanos {
  sounds = List.filled_by(480, n => Sound { line: n + 1, time: i128(micros(n)) * 1000 })
  find(sounds, Scale { intended_beat: 125_000_000, resolution: 1000 }) / 1000
}

test "finds a step that the beats slip by often, or only once" {
  beat = each(125_090, 125_003)
  step = each(700, 1000, 1953)
  expect step_in(n => (n * beat + n % 2 * 500) / step * step) == step
}

test "finds no step in round readings that never slip" {
  expect step_in(n => n * 125_000 + n % 2 * 1000) == 0
}

test "doesn't take a jolt for a step, where the other readings aren't in such steps" {
  jolt = each(-1500, 700, 1000, 1500, 2000)
  error = each(300, 400, 500)
  expect step_in(n => n * 125_000 + n % 2 * error + (if n < 240 { 0 } else { jolt })) == 0
}

test "doesn't take a change of rate for a step" {
  var rng = random.new(1)
  most = each(1, 100, 300, 500)
  expect step_in(n => n * 125_000 + n % 2 * 500 + max(n - 400, 0) * 700 + rng.below(most)) == 0
}

test "doesn't take jitter for a step" {
  var rng = random.new(u64(each(0..10)))
  most = each(300, 600, 1000, 3000)
  expect step_in(n => n * 125_000 + rng.below(most)) == 0
}
