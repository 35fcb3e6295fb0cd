// Learns from the log how fast the watch really beats, and how steadily.
//
// A cycle is a tick and a tock. Beat error doesn't change its length, so everything here compares
// beats that are a whole number of cycles apart.
import ./gap { BeatTime }
import ./scale { Scale }
import ./setup { Nanos }
import ./sound { Sound }

pub data Rhythm {
  beat: BeatTime,  // half of the usual cycle
  jitter: Nanos,   // how far out any span of whole cycles may be
  drift: Nanos,    // how much further out it may be for each beat that it covers
}

// How far from its usual length a span of this many beats may be.
pub fn Rhythm.tolerance(self, beats: i128) -> Nanos { @jitter + beats * @drift }

// How far `span` is from the usual length of this even number of beats.
pub fn Rhythm.slip(self, span: Nanos, beats: i128) -> Nanos { (span - beats * @beat).abs() }

// Whether `span` is as long as this even number of beats should be.
pub fn Rhythm.is_in_step(self, span: Nanos, beats: i128) -> Bool {
  @slip(span, beats) <= @tolerance(beats)
}

// Whether it will do for beats whose own rhythm is `own`: it has their rate and about their jitter,
// and wasn't learned from far fewer beats.
pub fn Rhythm.suits(self, own: Rhythm) -> Bool {
  2 * (own.beat - @beat).abs() <= @drift
    and 2 * max(@jitter, own.jitter) <= 3 * min(@jitter, own.jitter)
    and 2 * @drift <= 3 * own.drift
}

// The rhythm of beats that never stray from this length. It allows for the readings' resolution,
// for the least jitter that any sensor is taken to have, and for a rate that wanders by up to
// 0.02%, or 17 seconds a day.
fn exact(beat: BeatTime, resolution: Nanos) -> Rhythm {
  Rhythm { beat, jitter: max(3 * resolution, beat / 200), drift: beat / 5000 }
}

// The rhythm of a watch that keeps time.
pub fn intended(scale: Scale) -> Rhythm { exact(scale.intended_beat, scale.resolution) }

// How much longer or shorter than intended a watch's beats may be: 5%.
pub fn leeway(length: Nanos) -> Nanos { length / 20 }

// From one sound to a later one.
data Span { start: Nanos, length: Nanos }

// Returns each pair of sounds that are within 5% of `target` apart.
fn spans_near(sounds: [Sound], target: Nanos) -> List<Span> {
  (shortest, longest) = (target - leeway(target), target + leeway(target))
  var spans = List<Span>()
  for at, sound in sounds {
    start = sound.time
    for later in sounds[at + 1..] {
      length = later.time - start
      if length > longest { break }
      if length >= shortest { spans.push(Span { start, length }) }
    }
  }

  spans
}

// Longer spans let in more noise, so they're only for a sensor that misses most of the short ones.
pub const beats_in_span = [2, 4, 6]

// Returns the lengths of the spans near `target`, or none if too few of the sounds begin one.
pub fn common_spans(sounds: [Sound], target: Nanos) -> List<Nanos>? {
  spans = spans_near(sounds, target)
  if spans.size * 8 > sounds.size { spans.map(span => span.length) } else { none }
}

pub fn median(values: [Nanos]) -> Nanos {
  require values.size > 0

  values.sorted()[values.size / 2]
}

// Ticks and tocks are told apart afresh for this many spans at a time, since gaps aren't counted
// yet.
const spans_in_run = 64

// Returns the median deviation of the ticks' spans or the tocks', if it's clearly worse than the
// other kind's. A median of both together would say little about it.
fn deviation_of_worse_kind(spans: [Span], usual: Nanos, beat: BeatTime) -> Nanos? {
  var steadier = List<Nanos>(), jittery = List<Nanos>()
  for run in spans.chunks(spans_in_run) {
    var kinds: [List<Nanos>; 2] = [[], []]
    for span in run {
      number = (span.start - run[0].start + beat / 2) / beat
      kinds[Int(number % 2)].push((span.length - usual).abs())
    }

    // So few may be strays, on a sensor that hears only one kind.
    if kinds.any(kind => kind.size < 4) { continue }
    worse = if median(kinds[0]) > median(kinds[1]) { 0 } else { 1 }
    jittery.extend(kinds[worse])
    steadier.extend(kinds[1 - worse])
  }

  // Chance makes one kind seem half as bad again, and more so where there are few spans.
  fewer = min(jittery.size, steadier.size)
  if fewer < 8 { return none }
  deviation = median(jittery)
  if 2 * fewer * deviation > (3 * fewer + 128) * median(steadier) { deviation } else { none }
}

// Returns the rhythm of spans that each cover this many beats, or none if they're too scattered.
fn from_spans(spans: [Span], beats: Int, resolution: Nanos) -> Rhythm? {
  require spans.size > 0, beats > 0

  lengths = spans.map(span => span.length)
  usual = median(lengths)
  usual_beat = usual / beats

  // Seven median deviations are about 4.7 standard deviations, and noise hardly moves them. The
  // floor is for a log that happens to be very even.
  deviation = deviation_of_worse_kind(spans, usual, usual_beat)
    else median(lengths.map(length => (length - usual).abs()))
  jitter = max(7 * deviation, exact(usual_beat, resolution).jitter)

  // A few spans of noise can agree loosely by chance, so it takes many to believe in a loose
  // rhythm.
  loosest = if spans.size >= 32 { usual_beat / 8 } else { max(usual_beat / 24, 8 * resolution) }
  if jitter > loosest { return none }

  // A median is no finer than the readings' resolution, but a mean is.
  steady = lengths.filter(length => (length - usual).abs() <= jitter)
  beat = steady.sum() / (steady.size * beats)

  // Even that mean may be a little out.
  drift = exact(beat, resolution).drift + jitter / (steady.size.isqrt() * beats)
  Rhythm { beat, jitter, drift }
}

// Returns none if the sounds have no steady rhythm within 5% of the intended one. They have to be
// in order, and free of echoes.
pub fn learn(sounds: [Sound], scale: Scale) -> Rhythm? {
  for beats in beats_in_span {
    spans = common_spans(sounds, beats * scale.intended_beat) else continue

    // Near the 5% limit, jitter puts some spans beyond it. Without them the beat would be off.
    centered = spans_near(sounds, median(spans))
    if from_spans(centered, beats, scale.resolution) is some(rhythm) { return rhythm }
  }

  none
}
