import ./bench { Watch }

const five_a_second = bench.usual_for(18_000)

fn readings_of(counts: [u64]) -> List<Reading> {
  List.filled_by(counts.size, at => Reading { line: at + 1, count: counts[at] })
}

expect count_settling([], five_a_second, each(0, 600)) == 0
expect count_settling(readings_of([7, 7, 8]), five_a_second, 0) == 0
expect count_settling(readings_of([7, 7, 8]), five_a_second, 1) == 3

test "a reading that comes just as the settling ends is kept, and one a count sooner isn't" {
  expect count_settling(readings_of([7, 2_000_006, 2_000_007]), five_a_second, 2) == 2
  expect count_settling(
    readings_of([0, 32_768, 32_769]),
    Setup { ..five_a_second, hz: 32_768.4 },
    1,
  ) == 2

  fastest = Setup { ..five_a_second, hz: 1_000_000_000_000, bits: 64 }
  end: u64 = 600_000_000_000_000
  expect count_settling(readings_of([0, end - 1, end]), fastest, 600) == 2
}

test "settling lasts as long however often the counter wraps" (start: u16, settle: SettleSeconds) {
  small = Setup { hz: 32_768, bits: 16, bph: 18_000 }
  readings = bench.readings(Watch { bph: 18_000 }.times(0, 5 * settle + 20), small, start)
  timing = measure(readings, small, settle)
  expect timing.settling == readings[..5 * settle]
  expect timing.outcome is :measured(found) and found.measurements.map(each => each.heard) == [20]
}

test "noise while settling doesn't count against the rest" {
  strays = List.filled_by(60, n => F64(n) * 0.077)
  readings = bench.readings(strays + Watch { bph: 18_000 }.times(25, 55), five_a_second)
  expect measure(readings, five_a_second, 0).outcome is :refused(_)
  expect measure(readings, five_a_second, 5).outcome is :measured(found) and found.noise_lines == []
}
