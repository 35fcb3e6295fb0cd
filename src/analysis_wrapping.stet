// The proof that the counter's wrapping makes no difference to the whole analysis.
part of analysis

// A counter's readings, beside the `counts` that it would show if it never filled.
pub data Log { setup: Setup, readings: List<Reading>, counts: List<i128> }

spec fn is_faithful(log: Log) -> Bool {
  shown = log.readings.map(reading => reading.count)
  counter.are_readings_of(shown, log.counts, counter.capacity(log.setup.bits))
}

// Whether two counters of the same speed logged the same sounds, each from a start of its own.
spec fn are_of_same_sounds(a: Log, b: Log) -> Bool {
  a.setup.hz == b.setup.hz
    and is_faithful(a)
    and is_faithful(b)
    and a.readings.size == b.readings.size
    and every i in 0..a.readings.size {
      a.readings[i].line == b.readings[i].line
        and a.counts[i] - a.counts[0] == b.counts[i] - b.counts[0]
    }
}

// Whether each stretch starts less than `limit` after the one before ends.
spec fn has_splits_under(stretches: [Stretch], limit: Int) -> Bool {
  every i in 1..stretches.size {
    stretches[i].beats[0].time - stretches[i - 1].last().time < limit
  }
}

// The two logs get the same analysis, or the same refusal, if the counters are the same size, or if
// the beats that are found never come as much as a wrap apart.
pub proof fn wrapping_makes_no_difference(a: Log, b: Log) {
  spec heard = sounds_of(a.readings, a.setup)

  require are_of_same_sounds(a, b), a.setup.bph == b.setup.bph
  require sounds_of(a.readings, a.setup) returns _, sounds_of(b.readings, b.setup) returns _
  require a.setup.bits == b.setup.bits
    or if beats_in(heard, scale_of(a.setup, step_of(heard, a.setup))) returns found {
      limit = min(a.setup.wrap_time(), b.setup.wrap_time())
      stretch.has_gaps_under(found.stretches, limit)
        and has_splits_under(without_knocks(without_scraps(found.stretches)), limit)
    }

  claim if analyze(a.readings, a.setup) returns x and analyze(b.readings, b.setup) returns y {
    x == y
  }

  claim if analyze(a.readings, a.setup) fails x and analyze(b.readings, b.setup) fails y { x == y }
  claim not (analyze(a.readings, a.setup) succeeds and analyze(b.readings, b.setup) fails)
  claim not (analyze(a.readings, a.setup) fails and analyze(b.readings, b.setup) succeeds)

  same_sounds(a, b)
  if analyze(a.readings, a.setup) returns x and analyze(b.readings, b.setup) returns y {
    prove identical(x.stretches, y.stretches)
    same_measurements(x.stretches, a.setup, b.setup, x.step)
  }
}

proof fn same_measurements(stretches: [Stretch], a: Setup, b: Setup, step: Nanos) {
  require a.bph == b.bph, a.hz == b.hz
  require measure_all(stretches, a, step) returns _, measure_all(stretches, b, step) returns _
  require a.wrap_time() returns _, b.wrap_time() returns _
  require a.bits == b.bits or has_splits_under(stretches, min(a.wrap_time(), b.wrap_time()))
  claim measure_all(stretches, a, step) == measure_all(stretches, b, step)
}

proof fn same_sounds(a: Log, b: Log) {
  require are_of_same_sounds(a, b)
  require sounds_of(a.readings, a.setup) returns _, sounds_of(b.readings, b.setup) returns _
  claim sounds_of(a.readings, a.setup) == sounds_of(b.readings, b.setup)

  shown_a = a.readings.map(reading => reading.count)
  shown_b = b.readings.map(reading => reading.count)
  capacity_a = counter.capacity(a.setup.bits)
  capacity_b = counter.capacity(b.setup.bits)
  prove every i in 0..a.readings.size {
    counter.unwrap(shown_a, capacity_a)[i] == counter.unwrap(shown_b, capacity_b)[i]
  } by {
    counter.wrapping_makes_no_difference(shown_a, a.counts, capacity_a, i)
    counter.wrapping_makes_no_difference(shown_b, b.counts, capacity_b, i)
  }
}
