import ./beat_log { Sitting }
import ./bench { Watch, usual }

type Place = up | down | left | right
type Gain = Int where -60 <= it <= 60
type Beats = Int where 20 <= it <= 100

// A sitting with no beats is refused.
data Plan { place: Place, gain: Gain, beats: Beats?, start: u32 }

fn sitting_of(plan: Plan) -> Sitting {
  times = Watch { gain: F64(plan.gain) }.times(0, plan.beats else 0)
  Sitting { name: plan.place.name, line: 0, readings: bench.readings(times, usual, plan.start) }
}

test "the rows and the spread's give or take match a plain model" (plans: List<Plan>) {
  sittings = timing.measure_each(plans.map(plan => sitting_of(plan)), usual, 0)
  rows = rows_of(sittings)

  var names = List<Text>()
  for sitting in sittings { names.push_unique(sitting.name) }
  expect rows.map(row => row.name) == names

  var margins = List<Int>()
  for row in rows {
    last = sittings.last_where(sitting => sitting.name == row.name) else panic("it has a sitting")
    if last.timing.outcome is :measured(found) {
      expect row.figures == Figures { stretch: found.measurements[0], number: 1, stretches: 1 }
      margins.push(found.measurements[0].rate.margin.units)
    } else {
      expect row.figures is none
    }
  }

  var pair_sums = List<Int>()
  for at, margin in margins {
    for earlier in margins[..at] { pair_sums.push(margin + earlier) }
  }

  expect compare(rows)?.spread.margin.units == pair_sums.max()
}

test "a row goes by the beats heard, and not by how long a stretch lasted" {
  watch = Watch {}
  times = watch.times(0, 20) + watch.times(40, 60) + watch.times(1000, 1041)
  figures = figures_of(timing.measure(bench.readings(times, usual), usual, 0).outcome)
  expect figures is some(Figures { number: 2, stretches: 2, .. })
}
