// Compares the rates of the positions that were measured.
import ./rate { Rate, SecondsPerDay }

pub data Position { name: Text, rate: Rate }

pub data Extremes { fastest: Text, slowest: Text }

pub data Spread {
  size: SecondsPerDay,
  margin: SecondsPerDay,
  extremes: Extremes?,  // none if no two rates clearly differ
}

pub data Comparison { positions: Size, mean: Rate, spread: Spread }

fn mean_of(positions: [Position]) -> Rate {
  require positions.size > 0

  Rate {
    gain: positions.sum(each => each.rate.gain).div(positions.size, :half_up),
    margin: positions.sum(each => each.rate.margin).div(positions.size, :ceiling),
  }
}

// The two that clearly differ needn't be the fastest and the slowest, whose margins may be wide.
fn any_clearly_differ(positions: [Position]) -> Bool {
  lowest_top = positions.map(each => each.rate.gain + each.rate.margin).min() else return false
  positions.any(each => each.rate.gain - each.rate.margin > lowest_top)
}

fn two_largest_margins(positions: [Position]) -> SecondsPerDay {
  require positions.size >= 2

  positions.map(each => each.rate.margin).sorted().last_items(2).sum()
}

fn spread_of(positions: [Position]) -> Spread {
  require positions.size >= 2

  fastest = positions.max_by(each => each.rate.gain) else never
  slowest = positions.min_by(each => each.rate.gain) else never
  Spread {
    size: fastest.rate.gain - slowest.rate.gain,
    margin: two_largest_margins(positions),
    extremes: if any_clearly_differ(positions) {
      Extremes { fastest: fastest.name, slowest: slowest.name }
    } else {
      none
    },
  }
}

// Returns none if there are too few to compare.
pub fn compare(positions: [Position]) -> Comparison? {
  if positions.size < 2 { return none }
  Comparison { positions: positions.size, mean: mean_of(positions), spread: spread_of(positions) }
}
