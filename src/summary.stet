// Picks the figures that stand for each position.
import ./analysis { Measurement }
import ./comparison { Comparison, Position }
import ./timing { Outcome, TimedSitting }

// The stretch that stands for a sitting.
pub data Figures {
  stretch: Measurement,
  number: Size,  // counted from 1
  stretches: Size,
}

pub data Row {
  name: Text,
  figures: Figures?,  // none if it wasn't measured
}

fn figures_of(outcome: Outcome) -> Figures? {
  claim (result is none) == (outcome is :refused(_))

  // It's the stretch with the most beats heard, and the earliest on a tie.
  claim if outcome is :measured(found) and result is some(figures) {
    figures.stretches == found.measurements.size
      and found.measurements.get(figures.number - 1) == figures.stretch
      and (every other in found.measurements { other.heard <= figures.stretch.heard })
      and every i in 0..figures.number - 1 { found.measurements[i].heard < figures.stretch.heard }
  }

  :measured(found) = outcome else return none
  at = found.measurements.find_max_by(stretch => stretch.heard)
    else panic("a sitting that's measured has a stretch")
  Figures { stretch: found.measurements[at], number: at + 1, stretches: found.measurements.size }
}

// One row for each name, in order of first appearance, from its last sitting.
pub fn rows_of(sittings: [TimedSitting]) -> List<Row> {
  var latest = Map<Text, Row>()
  for sitting in sittings {
    latest[sitting.name] = Row { name: sitting.name, figures: figures_of(sitting.timing.outcome) }
  }

  latest.values()
}

fn measured(rows: [Row]) -> List<Position> {
  rows.filter_map(row => Position { name: row.name, rate: (try row.figures).stretch.rate })
}

// Returns none unless two rows were measured.
pub fn compare(rows: [Row]) -> Comparison? {
  claim (result is none) == (rows.count(row => row.figures is not none) < 2)

  // If no row clearly gains or loses, there's no clear gain, loss or difference.
  spec is_all_unclear = every row in rows {
    if row.figures is some(figures) { figures.stretch.rate.verdict() == :unclear }
  }

  claim if is_all_unclear and result is some(compared) {
    compared.mean.verdict() == :unclear and compared.spread.extremes is none
  }

  comparison.compare(measured(rows))
}
