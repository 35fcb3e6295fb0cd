import random

const ms: Nanos = 1_000_000

fn learn_from(times: [Nanos], resolution: Nanos = 1000) -> Rhythm? {
  learn(times.map(time => Sound { line: 1, time }), Scale { intended_beat: 100 * ms, resolution })
}

// The times of 400 beats, with every tock 3 ms late.
fn beat_times(beat: Nanos) -> List<Nanos> { List.filled_by(400, n => n * beat + n % 2 * 3 * ms) }

test "learns the true beat, whatever the beat error" {
  beat = each(96, 100, 104) * ms
  rhythm = learn_from(beat_times(beat)) else panic("no rhythm")
  expect rhythm.beat == beat
  expect rhythm.jitter == beat / 200
}

test "learns from a sensor that hears only every second or third beat" {
  nth = each(2, 3)
  times = beat_times(101 * ms).chunks(nth).map(chunk => chunk[0])
  expect learn_from(times)?.beat == 101 * ms
}

test "learns a beat that's finer than one count" {
  times = beat_times(100_200_000).map(time => time / ms * ms)
  rhythm = learn_from(times, resolution: ms) else panic("no rhythm")
  expect (rhythm.beat - 100_200_000).abs() < 3000
  expect rhythm.jitter == 3 * ms
}

test "allows more for a sensor that jitters" {
  var rng = random.new(1)
  times = beat_times(100 * ms).map(time => time + rng.below(2_000_000))
  rhythm = learn_from(times) else panic("no rhythm")
  expect 2 * ms < rhythm.jitter < 5 * ms
}

test "finds no rhythm in too few readings, in noise or far from the intended rate" {
  var rng = random.new(1)
  noise = List.filled_by(400, n => n * 100 * ms + rng.below(75_000_000))
  expect learn_from(noise) is none
  expect learn_from([]) is none
  expect learn_from([0, 100 * ms]) is none
  expect learn_from(beat_times(110 * ms)) is none
}

test "a longer span may be further out" {
  rhythm = Rhythm { beat: 1000, jitter: 5, drift: 1 }
  expect rhythm.is_in_step(each(1993, 2007), 2)
  expect not rhythm.is_in_step(each(1992, 2008), 2)
  expect rhythm.is_in_step(20_025, 20)
}

test "a few loose spans aren't a rhythm" {
  expect learn_from([0, 100, 195, 303, 399, 505].map(time => time * ms)) is none
}

test "learns the true beat of a watch that's nearly 5% slow, through jitter" {
  var rng = random.new(1)
  times = beat_times(104_900_000).map(time => time + rng.below(2_000_000))
  rhythm = learn_from(times) else panic("no rhythm")
  expect (rhythm.beat - 104_900_000).abs() <= rhythm.drift
}

type BeatMicroseconds = Int where 95_100 <= it <= 104_900
type JitterMicroseconds = Int where 1 <= it <= 2000

test "the true beat is within the drift of the learned one, at any rate and jitter" (
  beat_us: BeatMicroseconds,
  jitter_us: JitterMicroseconds,
  seed: u64,
) {
  var rng = random.new(seed)
  beat = i128(beat_us) * 1000
  times = beat_times(beat).map(time => time + rng.below(Int(jitter_us) * 1000))
  rhythm = learn_from(times) else panic("no rhythm")
  expect (rhythm.beat - beat).abs() <= rhythm.drift
}

test "allows for the tocks' jitter though the ticks have none, with gaps of any length" {
  var rng = random.new(1)
  times = List.filled_by(400, n => {
    i128(n + n / 130 * 21) * 100 * ms + n % 2 * rng.below(2_000_000)
  })

  rhythm = learn_from(times) else panic("no rhythm")
  expect 2 * ms < rhythm.jitter < 5 * ms
}
