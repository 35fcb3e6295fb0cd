// What the sensor heard, and the ways to look through a list of it that's in order.
import ./gap { BeatTime }
import ./setup { Nanos }

// Something that the sensor heard, which may or may not be a beat.
pub data Sound { line: Int, time: Nanos }

// Whether each sound is from a later line than those before it.
pub spec fn is_in_order(sounds: [Sound]) -> Bool {
  every j in 0..sounds.size {
    every i in 0..j { sounds[i].line < sounds[j].line }
  }
}

// Whether `kept` has some of the sounds, unchanged, in order and once each.
pub spec fn is_selection(kept: [Sound], sounds: [Sound]) -> Bool {
  is_in_order(kept) and every sound in kept { sounds.has(sound) }
}

pub fn before_line(sounds: [Sound], line: Int) -> [Sound] {
  claim if is_in_order(sounds) {
    is_selection(result, sounds) and every sound in result { sound.line < line }
  }

  sounds[..sounds.partition_point(sound => sound.line < line)]
}

pub fn after_line(sounds: [Sound], line: Int) -> [Sound] {
  claim if is_in_order(sounds) {
    is_selection(result, sounds) and every sound in result { sound.line > line }
  }

  sounds[sounds.partition_point(sound => sound.line <= line)..]
}

// An escapement makes several sounds in each beat, and a sensor may bounce. So whatever comes in
// the quarter of a beat after a burst's first sound is an echo of it.
pub fn is_echo(sound: Sound, first: Sound, beat: BeatTime) -> Bool {
  sound.time - first.time < beat / 4
}

// Whether each sound comes at least a quarter of a beat after the one before.
pub spec fn has_no_echoes(sounds: [Sound], beat: Int) -> Bool {
  every i in 1..sounds.size { sounds[i].time - sounds[i - 1].time >= beat / 4 }
}

// Keeps the first sound of each burst, which is a sound and its echoes.
pub fn without_echoes(sounds: [Sound], beat: BeatTime) -> List<Sound> {
  claim if is_in_order(sounds) { is_selection(result, sounds) }

  var kept = List<Sound>()
  for sound in sounds {
    if kept.last() is some(last) and is_echo(sound, last, beat) { continue }
    kept.push(sound)
  }

  kept
}

// Returns the first sound that's within `tolerance` of `moment`. Of a burst, that's the beat and
// not its echo.
pub fn first_near(sounds: [Sound], moment: Nanos, tolerance: Nanos) -> Sound? {
  near = try sounds.get(sounds.partition_point(sound => sound.time < moment - tolerance))
  if near.time <= moment + tolerance { near } else { none }
}

// Returns the nearest such sound instead. That tells a clock's tick from a beat just before it.
pub fn nearest(sounds: [Sound], moment: Nanos, tolerance: Nanos) -> Sound? {
  next = sounds.partition_point(sound => sound.time < moment)
  best = try sounds[max(next - 1, 0)..].first_items(2).min_by(sound => (sound.time - moment).abs())
  if (best.time - moment).abs() <= tolerance { best } else { none }
}
