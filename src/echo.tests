// Forty beats, 10,000 apart. `burst` gives how long after each one its sounds come.
fn times_of(burst: fn(Int) -> List<Int>) -> List<Nanos> {
  List.filled_by(40, n => burst(n).map(delay => i128(n) * 10_000 + delay)).flat_map(times => times)
}

fn kept(times: [Nanos]) -> List<Nanos> {
  sounds = times.map(time => Sound { line: 1, time })
  without_orphans(sounds, Scale { intended_beat: 10_000, resolution: 1 }).map(sound => sound.time)
}

test "drops an echo whose beat was missed, however its delay varies" {
  heard = times_of(n => if n % 5 < 2 { [600 + n * 37 % 500] } else { [0, 600 + n * 37 % 500] })
  expect kept(heard) == times_of(n => if n % 5 < 2 { [] } else { [0, 600 + n * 37 % 500] })
}

test "drops all the echoes of a missed beat that has several" {
  heard = times_of(n => if n % 5 < 2 { [400, 900] } else { [0, 400, 900] })
  expect kept(heard) == times_of(n => if n % 5 < 2 { [] } else { [0, 400, 900] })
}

test "keeps a beat that has no echo" {
  heard = times_of(n => if n % 5 < 2 { [0] } else { [0, 900] })
  expect kept(heard) == heard
}

test "keeps late tocks that have no echoes, though the ticks have" {
  heard = times_of(n => if n % 2 == 1 { [900] } else { [0, 900] })
  expect kept(heard) == heard
}

test "a few strays just before beats don't make the other beats orphans" {
  heard = times_of(n => if n == 20 or n == 22 { [-900, 0] } else { [0] })
  expect kept(heard) == heard
  expect kept([]) == []
}

test "a stray before a beat doesn't make orphans, among beats that do have echoes" {
  heard = times_of(n => if n == 20 { [-900, 0] } else if n % 3 == 0 { [0, 900] } else { [0] })
  expect kept(heard) == heard
}

test "drops an orphan though the full bursts are too far apart to show the rhythm" {
  expect kept(times_of(n => if n % 8 == 0 { [0, 900] } else if n == 20 { [900] } else { [0] }))
    == times_of(n => if n % 8 == 0 { [0, 900] } else if n == 20 { [] } else { [0] })
}
