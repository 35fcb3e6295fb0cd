// Compares positions named 0, 1 and so on, with these gains and margins in tenths.
fn compared(rates: [(Int, Int)]) -> Comparison? {
  compare(List.filled_by(rates.size, at => Position {
    name: "{at}",
    rate: Rate { gain: SecondsPerDay.units(rates[at].0), margin: SecondsPerDay.units(rates[at].1) },
  }))
}

expect compared([]) is none
expect compared([(120, 44)]) is none

test "the mean's halves go away from zero, and its give or take goes up" {
  expect compared([(1, 1), (4, 2)])?.mean == Rate { gain: 0.3, margin: 0.2 }
  expect compared([(-1, 2), (-4, 2)])?.mean == Rate { gain: -0.3, margin: 0.2 }
  expect compared([(-1, 1), (0, 1), (0, 2)])?.mean == Rate { gain: 0.0, margin: 0.2 }
}

test "rates have to differ by more than their give or takes" {
  expect compared([(0, 10), (30, 20)])?.spread == Spread { size: 3.0, margin: 3.0, extremes: none }
  expect compared([(0, 10), (31, 20)])?.spread
    == Spread { size: 3.1, margin: 3.0, extremes: Extremes { fastest: "1", slowest: "0" } }
}

test "the spread names the earlier row on a tie, and takes the widest margins of any rows" {
  expect compared([(5, 70), (90, 1), (0, 1), (90, 1), (0, 1), (5, 70)])?.spread
    == Spread { size: 9.0, margin: 14.0, extremes: Extremes { fastest: "1", slowest: "2" } }
}
