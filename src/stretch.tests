const long_wrap: Nanos = 10_000_000

fn stretches_of(times: [Nanos], wrap_time: Nanos = long_wrap) -> List<Stretch> {
  sounds = times.map(time => Sound { line: 1, time })
  cut_at_wraps(split(sounds, Rhythm { beat: 1000, jitter: 5, drift: 1 }), wrap_time)
}

fn numbers(stretches: [Stretch]) -> List<List<Int>> {
  stretches.map(stretch => stretch.beats.map(beat => beat.number))
}

test "counts odd and even runs of missed beats" {
  expect numbers(stretches_of([0, 1050, 3050, 6000, 7050, 107_050])) == [[0, 1, 3, 6, 7, 107]]
  expect numbers(stretches_of([])) == []
}

test "splits at a gap that's too long to count" {
  stretches = stretches_of([0, 1000, 1_001_000, 1_002_000])
  expect numbers(stretches) == [[0, 1], [0, 1]]
  expect stretches[0].doubt_about(stretches[1], long_wrap) == :too_long(995, 1005)
}

test "splits where the beats come back out of step, even by a little" {
  slip: Nanos = each(-300, -30, 30, 500)
  stretches = stretches_of([0, 1000, 2000] + List.filled_by(20, n => (n + 6) * 1000 + slip))
  expect stretches.map(stretch => stretch.beats.size) == [3, 20]
  expect stretches[0].doubt_about(stretches[1], long_wrap) == :out_of_step
}

test "splits where a hidden wrap has swapped ticks and tocks" {
  // The true times from 3050 on are 11 beats later.
  expect numbers(stretches_of([0, 1050, 2000, 3050, 4050, 5000, 6050, 7000]))
    == [[0, 1, 2, 3], [0, 1, 2, 3]]
}

test "splits where only the tocks move" {
  expect numbers(stretches_of([0, 1000, 2000, 3000, 4000, 5050, 6000, 7050]))
    == [[0, 1, 2, 3, 4], [0, 1, 2]]
}

test "splits at a gap of a whole wrap" {
  stretches = stretches_of([0, 1000, 13_000], wrap_time: 11_000)
  expect stretches[0].doubt_about(stretches[1], 11_000) == :whole_wrap
}

test "numbers the beats after a whole wrap afresh" {
  times: List<Nanos> = [0, 1050, 2000, 13_050, 14_000, 17_050]
  expect numbers(stretches_of(times, wrap_time: 11_050)) == [[0, 1, 2], [0, 1, 4]]
  expect numbers(stretches_of(times, wrap_time: 11_051)) == [[0, 1, 2, 13, 14, 17]]
}

test "leaves out a sound that doesn't fit, if the beats carry on after it" {
  stray: Nanos = each(2500, 3100)
  expect numbers(stretches_of([0, 1000, 2000, stray, 4000, 5000])) == [[0, 1, 2, 4, 5]]
}

test "the timing error is the jitter, plus the worst slip that's beyond it" {
  expect stretches_of([0, 1050, 2005, 3050, 4000])[0].timing_error() == 5
  expect stretches_of([0, 1050, 20_012, 21_042, 40_006])[0].timing_error() == 5 + 12
  expect stretches_of([0, 1050, 20_000, 21_035, 22_000])[0].timing_error() == 5 + 15
}
