fn kept(times: [Nanos]) -> List<Nanos> {
  sounds = times.map(time => Sound { line: 1, time })
  likely_beats(sounds, Rhythm { beat: 1000, jitter: 5, drift: 0 }).map(sound => sound.time)
}

test "keeps beats, with beat error and some of them missed" {
  expect kept([0, 1050, 2000, 5050, 10_000, 13_050]) == [0, 1050, 2000, 5050, 10_000, 13_050]
}

test "drops a stray, wherever it falls" {
  stray: Nanos = each(-1000 + 50, -100, 500, 900, 1000, 1100, 4100)
  expect kept([0, 1000, 2000, 3000, stray].sorted()) == [0, 1000, 2000, 3000]
}

test "drops echoes, even one whose beat was missed" {
  expect kept([80, 1000, 1080, 2000, 2080, 3000, 3080, 4000, 4080]) == [1000, 2000, 3000, 4000]
}

test "drops a sound that has no neighbor within reach" {
  expect kept([0, 2000, 12_000]) == [0, 2000]
  expect kept([0]) == []
  expect kept([]) == []
}

test "drops echoes whose beats were missed, though they're in step with each other" {
  beats: List<Nanos> = [1000, 3000, 4000, 5000, 6000, 7000]
  echoes = List.filled_by(8, n => i128(n) * 1000 + 80)
  expect kept((beats + echoes).sorted()) == beats
}

test "keeps beats that are each logged twice" {
  expect kept([0, 0, 1000, 1002, 2000, 2000, 3000, 3001]) == [0, 1000, 2000, 3000]
}

test "drops two strays that happen to be a cycle apart" {
  beats = List.filled_by(20, n => i128(n) * 1000)
  strays: List<Nanos> = [4900, 6900]
  expect kept((beats + strays).sorted()) == beats
}
