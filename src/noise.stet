// Weeds out readings that can't be beats.
import ./gap { BeatTime }
import ./rhythm { Rhythm }
import ./setup { Nanos }

// Something that the sensor heard, which may or may not be a beat.
pub data Sound { line: Int, time: Nanos }

// Whether each sound is from a later line than those before it.
pub spec fn is_in_order(sounds: [Sound]) -> Bool {
  every j in 0..sounds.size {
    every i in 0..j { sounds[i].line < sounds[j].line }
  }
}

// Whether `kept` has some of the sounds, unchanged, in order and once each.
pub spec fn is_selection(kept: [Sound], sounds: [Sound]) -> Bool {
  is_in_order(kept) and every sound in kept { sounds.has(sound) }
}

// How many beats away a sound's neighbors may be. It's even, so that it's whole cycles.
pub const reach = 8

// The same, for telling a beat from an echo. It's wider, so that a run of misses can't sway it.
pub const echo_reach = 32

// An escapement makes several sounds in each beat, and a sensor may bounce. So whatever comes in
// the quarter of a beat after a burst's first sound is an echo of it.
pub fn is_echo(sound: Sound, first: Sound, beat: BeatTime) -> Bool {
  sound.time - first.time < beat / 4
}

// Whether each sound comes at least a quarter of a beat after the one before.
pub spec fn has_no_echoes(sounds: [Sound], beat: Int) -> Bool {
  every i in 1..sounds.size { sounds[i].time - sounds[i - 1].time >= beat / 4 }
}

// Keeps the first sound of each burst.
pub fn without_echoes(sounds: [Sound], beat: BeatTime) -> List<Sound> {
  claim if is_in_order(sounds) { is_selection(result, sounds) }

  var kept = List<Sound>()
  for sound in sounds {
    if kept.last() is some(last) and is_echo(sound, last, beat) { continue }
    kept.push(sound)
  }

  kept
}

// Returns the first sound that's within `tolerance` of `time`.
pub fn sound_near(sounds: [Sound], time: Nanos, tolerance: Nanos) -> Sound? {
  near = try sounds.get(sounds.partition_point(sound => sound.time < time - tolerance))
  if near.time <= time + tolerance { near } else { none }
}

// At how many of the moments up to `max_beats` from `time`, in whole cycles, there's a sound.
pub fn repeats(time: Nanos, sounds: [Sound], rhythm: Rhythm, max_beats: Int) -> Int {
  var found = 0
  for beats in 2..=max_beats by 2 {
    span = beats * rhythm.beat
    found += [time - span, time + span].count(
      moment => sound_near(sounds, moment, rhythm.tolerance(beats)) is not none
    )
  }

  found
}

// Two strays may be in step by chance, so one repeat isn't enough, unless the log is so short or so
// sparse that its beats do little better.
fn repeats_needed(counts: [Int]) -> Int {
  if 2 * counts.count(count => count >= 4) > counts.size { 2 } else { 1 }
}

fn with_repeats(sounds: [Sound], counts: [Int], at_least: Int) -> List<Sound> {
  claim if is_in_order(sounds) { is_selection(result, sounds) }

  var kept = List<Sound>()
  for at, sound in sounds {
    if counts[at] >= at_least { kept.push(sound) }
  }

  kept
}

// Returns the sounds that may be beats. They have to be in order of time.
pub fn likely_beats(sounds: [Sound], rhythm: Rhythm) -> List<Sound> {
  claim if is_in_order(sounds) { is_selection(result, sounds) }

  counts = sounds.map(sound => repeats(sound.time, sounds, rhythm, reach))

  // Strays go first, or a beat that came just after one would be taken for its echo.
  candidates = without_echoes(with_repeats(sounds, counts, repeats_needed(counts)), rhythm.beat)

  // An echo whose own beat was missed may still be here, if echoes are rare. It gives itself away
  // by repeating as an echo, where nearly all of a true beat's repeats are first sounds. Even a
  // beat with too few repeats to be kept shows what's an echo.
  repeating = with_repeats(sounds, counts, 1)
  first_sounds = without_echoes(repeating, rhythm.beat)
  candidates.filter(sound => {
    as_first_sound = repeats(sound.time, first_sounds, rhythm, echo_reach)
    4 * as_first_sound > 3 * repeats(sound.time, repeating, rhythm, echo_reach)
  })
}
