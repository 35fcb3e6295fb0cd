// The times are in thousandths of a beat, at eight beats a second.
fn kept(times: [Nanos]) -> List<Nanos> {
  sounds = times.sorted().map(time => Sound { line: 1, time: time * 125_000 })
  without_ticks(sounds, Scale { intended_beat: 125_000_000, resolution: 1000 })
    .map(sound => sound.time / 125_000)
}

fn every_nth(nth: Int, first: Int) -> List<Nanos> {
  List.filled_by(120 / nth, n => i128(n * nth) * 1000 + first)
}

test "drops a sound that comes every few cycles, between beats or just before one" {
  beats = every_nth(1, 0)
  expect kept(beats + every_nth(each(4, 5, 6, 8, 10), each(300, 500, 900))) == beats
}

test "drops a clock's ticks, though they go on long after the beats" {
  beats = every_nth(1, 0).first_items(12)
  expect kept(every_nth(6, 500) + beats) == beats
}

test "keeps beats that are missed unevenly" {
  beats = every_nth(1, 0).filter(time => time / 1000 % 7 < 3)
  expect kept(beats) == beats
}

test "keeps the beats of a sensor that hears only every second or third" {
  beats = every_nth(each(2, 3), 0)
  expect kept(beats) == beats
}

test "keeps a watch that's so far out that it falls back in nth every few seconds" {
  beat: Nanos = each(960, 968, 1032, 1040)
  beats = every_nth(1, 0) + List.filled_by(300, n => 200_000 + n * beat)
  expect kept(beats) == beats
}

test "drops a clock that gains or loses, even where it crosses the beats" {
  beats = every_nth(1, 0)
  (first, apart) = each((303, 6010), (510, 4140), (903, 7500), (970, 6012))
  expect kept(beats + List.filled_by(31, n => i128(first + n * apart))) == beats
}

test "keeps a fast watch's beats, though they're missed in a pattern" {
  (period, heard) = each((3, 1), (4, 3))
  beats =
    every_nth(1, 0).filter(time => time / 1000 % period < heard).map(time => time / 1000 * 990)
  expect kept(beats) == beats
}
