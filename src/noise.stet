// Weeds out readings that can't be beats.
import ./gap { BeatTime }
import ./rhythm { Rhythm }
import ./setup { Nanos }

// Something that the sensor heard, which may or may not be a beat.
pub data Sound { line: Int, time: Nanos }

// How many beats away a sound's neighbors may be. It's even, so that it's whole cycles.
pub const reach = 8

// An escapement makes several sounds in each beat, and a sensor may bounce. This keeps the first of
// each burst, by dropping whatever comes in the next quarter of a beat.
pub fn without_echoes(sounds: [Sound], beat: BeatTime) -> List<Sound> {
  var kept = List<Sound>()
  for sound in sounds {
    is_echo = kept.last() is some(last) and sound.time - last.time < beat / 4
    if not is_echo { kept.push(sound) }
  }

  kept
}

fn has_sound_near(sounds: [Sound], time: Nanos, tolerance: Nanos) -> Bool {
  at = sounds.partition_point(sound => sound.time < time - tolerance)
  sounds.get(at) is some(sound) and sound.time <= time + tolerance
}

// Keeps the sounds that repeat: those with another a few whole cycles before or after.
fn repeating(sounds: [Sound], rhythm: Rhythm) -> List<Sound> {
  sounds.filter(sound => {
    for beats in 2..=reach by 2 {
      span = beats * rhythm.beat
      tolerance = rhythm.tolerance(beats)
      if has_sound_near(sounds, sound.time + span, tolerance) { return true }
      if has_sound_near(sounds, sound.time - span, tolerance) { return true }
    }

    false
  })
}

// Returns the sounds that may be beats. They have to be in order of time.
pub fn likely_beats(sounds: [Sound], rhythm: Rhythm) -> List<Sound> {
  // Strays go first, or a beat that came just after one would be taken for its echo.
  first_sounds = without_echoes(repeating(sounds, rhythm), rhythm.beat)

  // An echo whose own beat was missed is still here, but the echoes that vouched for it are gone.
  repeating(first_sounds, rhythm)
}
