// Works out how many beats went by in the gap between two that were heard.
//
// Nobody heard the watch during the gap, so its beats may have been up to 0.5% longer or shorter
// than usual, which is 432 seconds a day. Beat error and jitter may add or take away a fifth of a
// beat more. A gap is only counted if all of that leaves just one answer.
import ./setup { Nanos }

// The length of a beat. This range covers every rate that a Setup allows.
pub type BeatTime = Nanos where 1 <= it <= 10_000_000_000_000

// A gap's length. The limit is beyond any log that fits in memory, and leaves room to multiply.
pub type Gap = Nanos where 0 <= it <= 1 << 119

pub type Count = exactly(beats: i128) | too_long(fewest: i128, most: i128) | between_beats

// Whether this many beats of about `beat` each could take as long as `gap`.
pub spec fn could_be(gap: Int, beats: Int, beat: Int) -> Bool {
  beats >= 1 and 200 * (gap - beats * beat).abs() <= beats * beat + 40 * beat
}

pub fn count(gap: Gap, beat: BeatTime) -> Count {
  claim match result {
    :exactly(beats) => every other: Int { could_be(gap, other, beat) == (other == beats) }
    :too_long(fewest, most) =>
      fewest < most and could_be(gap, fewest, beat) and could_be(gap, most, beat)
    :between_beats => every other: Int { not could_be(gap, other, beat) }
  }

  // A gap of up to 50 beats is always counted.
  claim every beats in 1..=50 {
    if could_be(gap, beats, beat) { result == :exactly(beats) }
  }

  fewest = max(-(40 * beat - 200 * gap).floor_div(201 * beat), 1)
  most = (200 * gap + 40 * beat) / (199 * beat)
  if fewest > most {
    :between_beats
  } else if fewest == most {
    :exactly(most)
  } else {
    :too_long(fewest, most)
  }
}

expect count(0, 1000) == :between_beats
expect count(each(794, 1206, 1500, 10_500), 1000) == :between_beats
expect count(each(795, 1000, 1205), 1000) == :exactly(1)
expect count(7020, 1000) == :exactly(7)
expect count(158_000, 1000) == :exactly(158)
expect count(100_500, 1000) == :too_long(100, 101)
expect count(1_000_000, 1000) == :too_long(995, 1005)

// A watch that really beat this many times is never given another count, and up to 50 beats it's
// always given that one.
pub proof fn never_miscounts(
  gap: Gap,
  beat: BeatTime,
  true_beats: Int,
  true_beat: Int,
  error: Int,
) {
  require true_beats >= 1, gap == true_beats * true_beat + error
  require 1000 * (true_beat - beat).abs() <= 5 * beat, 5 * error.abs() <= beat
  claim count(gap, beat) is not :between_beats
  claim if count(gap, beat) is :exactly(beats) { beats == true_beats }
  claim if true_beats <= 50 { count(gap, beat) is :exactly(_) }

  prove could_be(gap, true_beats, beat)
}
