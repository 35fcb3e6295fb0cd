// Measures how many seconds a day the watch gains or loses.
import ./setup { Nanos, Setup }
import ./stretch { Beat }

pub type SecondsPerDay = Decimal(1)

const tenths_per_day = 864_000

pub data Rate {
  gain: SecondsPerDay,    // negative if the watch loses
  margin: SecondsPerDay,  // how much of that the sensor's jitter could account for
}

pub table Verdict | words: Str {
  gaining         | "gaining"
  losing          | "losing"
  unclear         | "no clear gain or loss"
}

pub fn Rate.verdict(self) -> Verdict {
  if @gain > @margin { :gaining } else if @gain < -@margin { :losing } else { :unclear }
}

// How long a run of beats took, how long it should have taken, and how far out the first may be.
data Span { actual: Nanos = 0, intended: Nanos = 0, error: Nanos = 0 }

// Whether `nanos` is within `jitter` of beats / bph hours. A Number's units are millionths.
spec fn is_on_time(nanos: Int, beats: Int, setup: Setup, jitter: Int) -> Bool {
  bph = setup.bph.units
  (nanos - jitter) * bph <= beats * 3_600_000_000_000 * 1_000_000 <= (nanos + jitter) * bph
}

// Whether any two ticks, and any two tocks, are as far apart as intended. It says nothing of where
// the tocks fall between the ticks, or of which beats were heard.
spec fn keeps_time(beats: [Beat], setup: Setup, jitter: Int) -> Bool {
  every a in beats {
    every b in beats {
      if (b.number - a.number) % 2 == 0 {
        is_on_time(b.time - a.time, b.number - a.number, setup, jitter)
      }
    }
  }
}

// From the first tick to the last, or the first tock to the last. Beat error can't affect either.
fn span(beats: [Beat], of_ticks: Bool, setup: Setup, jitter: Nanos) -> Span {
  claim if keeps_time(beats, setup, jitter) {
    -result.error <= result.intended - result.actual <= result.error
  }

  first = beats.first_where(beat => beat.is_tick() == of_ticks) else return Span {}
  last = beats.last_where(beat => beat.is_tick() == of_ticks) else return Span {}
  if first.number == last.number { return Span {} }
  Span {
    actual: last.time - first.time,
    intended: setup.intended_time(last.number - first.number),
    error: jitter,
  }
}

// Scales seconds gained in `elapsed` up to a day.
fn per_day(gained: Nanos, elapsed: Nanos, rounding: Round) -> SecondsPerDay {
  require elapsed > 0

  SecondsPerDay.units(Int((gained * tenths_per_day).div_round(elapsed, rounding) else never))
}

// Returns none unless there are two ticks or two tocks. The beats have to be from one stretch.
pub fn measure(beats: [Beat], setup: Setup, jitter: Nanos) -> Rate? {
  // A watch that keeps time is never said to gain or lose.
  claim if keeps_time(beats, setup, jitter) and result is some(rate) { rate.verdict() == :unclear }

  ticks = span(beats, true, setup, jitter)
  tocks = span(beats, false, setup, jitter)
  actual = ticks.actual + tocks.actual
  if actual == 0 { return none }
  Rate {
    gain: per_day(ticks.intended + tocks.intended - actual, actual, :half_up),
    margin: per_day(ticks.error + tocks.error, actual, :ceiling),
  }
}
