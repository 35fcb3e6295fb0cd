// Measures how many seconds a day the watch gains or loses.
part rate_lemmas

import ./setup { Nanos, Setup }
import ./stretch { Beat }

pub type SecondsPerDay = Decimal(1)

const tenths_per_day = 864_000

pub data Rate {
  gain: SecondsPerDay,    // negative if the watch loses
  margin: SecondsPerDay,  // how much of that the sensor's jitter could account for
} where margin >= 0

pub table Verdict | words: Str {
  gaining         | "gaining"
  losing          | "losing"
  unclear         | "no clear gain or loss"
}

pub fn Rate.verdict(self) -> Verdict {
  if @gain > @margin { :gaining } else if @gain < -@margin { :losing } else { :unclear }
}

// How long a run of beats took, how long it should have taken, and how far out the first may be.
data Span { actual: Nanos = 0, intended: Nanos = 0, error: Nanos = 0 }

// For claims: an hour's nanoseconds, times a million because a Number's units are millionths.
const hour = 3_600_000_000_000 * 1_000_000

// Whether `nanos` is within `jitter` of beats / bph hours.
spec fn is_on_time(nanos: Int, beats: Int, setup: Setup, jitter: Int) -> Bool {
  bph = setup.bph.units
  (nanos - jitter) * bph <= beats * hour <= (nanos + jitter) * bph
}

// Whether any two ticks, and any two tocks, are as far apart as intended. It says nothing of where
// the tocks fall between the ticks, or of which beats were heard.
pub spec fn keeps_time(beats: [Beat], setup: Setup, jitter: Int) -> Bool {
  every a in beats {
    every b in beats {
      if (b.number - a.number) % 2 == 0 {
        is_on_time(b.time - a.time, b.number - a.number, setup, jitter)
      }
    }
  }
}

// The ticks (parity 0) or the tocks (parity 1).
spec fn of_kind(beats: [Beat], parity: Int) -> [Beat] {
  beats.filter(beat => beat.number.floor_mod(2) == parity)
}

// How many beats, and how many nanoseconds, there are from the first of these to the last.
spec fn beats_across(beats: [Beat]) -> Int {
  if beats.size == 0 { 0 } else { beats[beats.size - 1].number - beats[0].number }
}

spec fn time_across(beats: [Beat]) -> Int {
  if beats_across(beats) == 0 { 0 } else { beats[beats.size - 1].time - beats[0].time }
}

// The time that the ticks and the tocks took, added together.
spec fn elapsed(beats: [Beat]) -> Int {
  time_across(of_kind(beats, 0)) + time_across(of_kind(beats, 1))
}

// How much more than that the watch's hands moved, at `bph` beats to the hour. To keep it exact,
// it's in nanoseconds times bph, which is in millionths.
spec fn gained(beats: [Beat], bph: Int) -> Int {
  counted = beats_across(of_kind(beats, 0)) + beats_across(of_kind(beats, 1))
  counted * hour - elapsed(beats) * bph
}

// Whether `tenths` of a second is the nearest to what's gained in 86,400 seconds, give or take a
// nanosecond in `gain`.
spec fn is_daily_gain(tenths: Int, gain: Int, time: Int, bph: Int) -> Bool {
  2 * (tenths * time * bph - 864_000 * gain).abs() <= (time + 2 * 864_000) * bph
}

// Whether `tenths` of a second a day is the nearest to `nanos` in `time`.
spec fn is_nearest(tenths: Int, nanos: Int, time: Int) -> Bool {
  2 * (tenths * time - 864_000 * nanos).abs() <= time
}

// Whether `tenths` of a second a day is `error` in `time`, rounded up.
spec fn is_margin(tenths: Int, error: Int, time: Int) -> Bool {
  (tenths - 1) * time < 864_000 * error <= tenths * time
}

// Of ticks and tocks, how many kinds were heard more than once.
spec fn kinds_timed(beats: [Beat]) -> Int {
  (if beats_across(of_kind(beats, 0)) == 0 { 0 } else { 1 })
    + (if beats_across(of_kind(beats, 1)) == 0 { 0 } else { 1 })
}

// Whether this is the rate of a watch that's meant to beat `bph` millionths of a time an hour.
pub spec fn is_rate(rate: Rate, beats: [Beat], bph: Int, jitter: Int) -> Bool {
  elapsed(beats) > 0
    and is_daily_gain(rate.gain.units, gained(beats, bph), elapsed(beats), bph)
    and is_margin(rate.margin.units, kinds_timed(beats) * jitter, elapsed(beats))
}

// From the first tick to the last, or the first tock to the last. Beat error can't affect either.
fn span(beats: [Beat], of_ticks: Bool, setup: Setup, jitter: Nanos) -> Span {
  spec kind = of_kind(beats, if of_ticks { 0 } else { 1 })
  claim result.actual == time_across(kind)
  claim 2 * (result.intended * setup.bph.units - beats_across(kind) * hour).abs() <= setup.bph.units
  claim result.error == if beats_across(kind) == 0 { 0 } else { jitter }
  claim if keeps_time(beats, setup, jitter) {
    -result.error <= result.intended - result.actual <= result.error
  }

  first = beats.first_where(beat => beat.is_tick() == of_ticks) else return Span {}
  last = beats.last_where(beat => beat.is_tick() == of_ticks) else return Span {}
  if first.number == last.number { return Span {} }
  Span {
    actual: last.time - first.time,
    intended: setup.intended_time(last.number - first.number),
    error: jitter,
  }
}

// Scales seconds gained in `time` up to a day.
fn per_day(gain: Nanos, time: Nanos, rounding: Round) -> SecondsPerDay {
  require time > 0
  claim if rounding == :half_up { is_nearest(result.units, gain, time) }
  claim if rounding == :ceiling { is_margin(result.units, gain, time) }

  SecondsPerDay.units(Int((gain * tenths_per_day).div_round(time, rounding) else never))
}

// Returns none unless there are two ticks or two tocks. The beats have to be from one stretch.
pub fn measure(beats: [Beat], setup: Setup, jitter: Nanos) -> Rate? {
  claim (result is none) == (elapsed(beats) == 0)
  claim if result is some(rate) { is_rate(rate, beats, setup.bph.units, jitter) }

  // A watch that keeps time is never said to gain or lose.
  claim if keeps_time(beats, setup, jitter) and result is some(rate) { rate.verdict() == :unclear }

  ticks = span(beats, true, setup, jitter)
  tocks = span(beats, false, setup, jitter)
  actual = ticks.actual + tocks.actual
  if actual == 0 { return none }
  intended = ticks.intended + tocks.intended
  gain = per_day(intended - actual, actual, :half_up)
  proof roundings_add_up(
    gain.units,
    intended - actual,
    gained(beats, setup.bph.units),
    actual,
    setup.bph.units,
  )
  margin = per_day(ticks.error + tocks.error, actual, :ceiling)
  proof rounds_within_margin(
    gain.units,
    margin.units,
    intended - actual,
    ticks.error + tocks.error,
    actual,
  )
  Rate { gain, margin }
}

// A fast watch is never said to lose, nor a slow one to gain. And one that's out by more than the
// jitter could explain, with 0.15 seconds a day to spare for rounding, is always told so.
pub proof fn the_verdict_points_the_right_way(rate: Rate, beats: [Beat], bph: Int, jitter: Int) {
  require is_rate(rate, beats, bph, jitter), bph > 0, jitter > 0

  spec gain = gained(beats, bph)
  spec is_clear =
    2 * 864_000 * gain.abs() > (2 * 864_000 * (2 * jitter + 1) + 3 * elapsed(beats)) * bph
  claim if gain >= 0 { rate.verdict() != :losing }
  claim if gain <= 0 { rate.verdict() != :gaining }
  claim if is_clear { rate.verdict() != :unclear }

  error = kinds_timed(beats) * jitter
  against_margin(rate.gain.units, rate.margin.units, gain, error, elapsed(beats), bph)
  against_margin(-rate.gain.units, rate.margin.units, -gain, error, elapsed(beats), bph)
}

// A steady watch, whose beats average `beat` nanoseconds, is given the rate that one such beat
// shows, whatever its beat error and whichever beats were missed.
pub proof fn a_steady_watch_gets_its_true_rate(
  rate: Rate,
  beats: [Beat],
  bph: Int,
  jitter: Int,
  beat: Int,
) {
  require is_rate(rate, beats, bph, jitter), bph > 0, beat > 0
  require every a in beats {
    every b in beats {
      if (b.number - a.number) % 2 == 0 { b.time - a.time == (b.number - a.number) * beat }
    }
  }

  claim is_daily_gain(rate.gain.units, hour - beat * bph, beat, bph)

  ticks = of_kind(beats, 0)
  tocks = of_kind(beats, 1)
  prove time_across(ticks) == beats_across(ticks) * beat
  prove time_across(tocks) == beats_across(tocks) * beat
  is_the_same_per_beat(
    rate.gain.units,
    hour - beat * bph,
    beat,
    bph,
    beats_across(ticks) + beats_across(tocks),
  )
}
