// Compares the rates of the positions that were measured.
import ./rate { Rate, SecondsPerDay }

pub data Position { name: Text, rate: Rate }

pub data Extremes { fastest: Text, slowest: Text }

pub data Spread {
  size: SecondsPerDay,
  margin: SecondsPerDay,
  extremes: Extremes?,  // none if no two rates clearly differ
}

pub data Comparison { positions: Size, mean: Rate, spread: Spread }

// For claims, which count in tenths of a second a day.
spec fn gain(position: Position) -> Int { position.rate.gain.units }
spec fn margin(position: Position) -> Int { position.rate.margin.units }

// Whether `mean` is the nearest to total / n, with halves going away from zero.
spec fn is_rounded(mean: Int, total: Int, n: Int) -> Bool {
  excess = 2 * (mean * n - total)
  if total >= 0 { -n < excess <= n } else { -n <= excess < n }
}

spec fn is_mean(mean: Rate, positions: [Position]) -> Bool {
  n = positions.size
  is_rounded(mean.gain.units, positions.sum(each => gain(each)), n)
    and (mean.margin.units - 1) * n < positions.sum(each => margin(each)) <= mean.margin.units * n
}

spec fn has_clear_difference(positions: [Position]) -> Bool {
  any a in positions {
    any b in positions { gain(a) - gain(b) > margin(a) + margin(b) }
  }
}

// Whether this is the earliest position with the highest rate (sign 1) or the lowest (sign -1).
spec fn is_extreme(at: Int, positions: [Position], sign: Int) -> Bool {
  0 <= at < positions.size
    and (every other in positions { sign * gain(other) <= sign * gain(positions[at]) })
    and every i in 0..at { gain(positions[i]) != gain(positions[at]) }
}

// It says nothing of the spread's margin.
spec fn is_spread(spread: Spread, positions: [Position]) -> Bool {
  (spread.extremes is not none) == has_clear_difference(positions)
    and any high in 0..positions.size {
      any low in 0..positions.size {
        is_extreme(high, positions, 1)
          and is_extreme(low, positions, -1)
          and spread.size.units == gain(positions[high]) - gain(positions[low])
          and if spread.extremes is some(names) {
            names.fastest == positions[high].name and names.slowest == positions[low].name
          }
      }
    }
}

fn mean_of(positions: [Position]) -> Rate {
  require positions.size > 0
  claim is_mean(result, positions)

  Rate {
    gain: positions.sum(each => each.rate.gain).div(positions.size, :half_up),
    margin: positions.sum(each => each.rate.margin).div(positions.size, :ceiling),
  }
}

// The two that clearly differ needn't be the fastest and the slowest, whose margins may be wide.
fn any_clearly_differ(positions: [Position]) -> Bool {
  claim result == has_clear_difference(positions)

  lowest_top = positions.map(each => each.rate.gain + each.rate.margin).min() else return false
  positions.any(each => each.rate.gain - each.rate.margin > lowest_top)
}

fn two_largest_margins(positions: [Position]) -> SecondsPerDay {
  require positions.size >= 2

  positions.map(each => each.rate.margin).sorted().last_items(2).sum()
}

fn spread_of(positions: [Position]) -> Spread {
  require positions.size >= 2
  claim is_spread(result, positions)

  fastest = positions.max_by(each => each.rate.gain) else never
  slowest = positions.min_by(each => each.rate.gain) else never
  Spread {
    size: fastest.rate.gain - slowest.rate.gain,
    margin: two_largest_margins(positions),
    extremes: if any_clearly_differ(positions) {
      Extremes { fastest: fastest.name, slowest: slowest.name }
    } else {
      none
    },
  }
}

// Returns none if there are too few to compare.
pub fn compare(positions: [Position]) -> Comparison? {
  claim (result is none) == (positions.size < 2)
  claim if result is some(compared) {
    compared.positions == positions.size
      and is_mean(compared.mean, positions)
      and is_spread(compared.spread, positions)
  }

  // Putting positions together never blames a watch that none of them blames.
  spec is_all_unclear = every position in positions { position.rate.verdict() == :unclear }
  claim if is_all_unclear and result is some(compared) {
    compared.mean.verdict() == :unclear and compared.spread.extremes is none
  }

  if positions.size < 2 { return none }
  Comparison { positions: positions.size, mean: mean_of(positions), spread: spread_of(positions) }
}
