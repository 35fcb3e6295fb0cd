// Weeds out readings that can't be beats.
import ./rhythm { Rhythm }
import ./setup { Nanos }
import ./sound { Sound, first_near, is_in_order, is_selection, without_echoes }

// How many beats away a sound's neighbors may be. It's even, so that it's whole cycles.
pub const max_beats_to_neighbor = 8

// The same, for telling a beat from an echo or a clock's tick. It's wider, so that a run of misses
// can't sway it.
pub const max_beats_to_far_neighbor = 32

// At how many of the moments up to `max_beats` from `time`, in whole cycles, there's a sound.
pub fn repeats(time: Nanos, sounds: [Sound], rhythm: Rhythm, max_beats: Int) -> Int {
  var found = 0
  for beats in 2..=max_beats by 2 {
    span = beats * rhythm.beat
    found += [time - span, time + span].count(
      moment => first_near(sounds, moment, rhythm.tolerance(beats)) is not none
    )
  }

  found
}

// Two strays may be in step by chance, so one repeat isn't enough, unless the log is so short or so
// sparse that its beats do little better.
fn repeats_needed(counts: [Int]) -> Int {
  if 2 * counts.count(count => count >= 4) > counts.size { 2 } else { 1 }
}

fn with_repeats(sounds: [Sound], counts: [Int], at_least: Int) -> List<Sound> {
  claim if is_in_order(sounds) { is_selection(result, sounds) }

  var kept = List<Sound>()
  for at, sound in sounds {
    if counts[at] >= at_least { kept.push(sound) }
  }

  kept
}

// Returns the sounds that may be beats. They have to be in order of time.
pub fn likely_beats(sounds: [Sound], rhythm: Rhythm) -> List<Sound> {
  claim if is_in_order(sounds) { is_selection(result, sounds) }

  counts = sounds.map(sound => repeats(sound.time, sounds, rhythm, max_beats_to_neighbor))

  // Strays go first, or a beat that came just after one would be taken for its echo.
  candidates = without_echoes(with_repeats(sounds, counts, repeats_needed(counts)), rhythm.beat)

  // An echo whose own beat was missed may still be here, if echoes are rare. It gives itself away
  // by repeating as an echo, where nearly all of a true beat's repeats are first sounds. Even a
  // beat with too few repeats to be kept shows what's an echo.
  repeating = with_repeats(sounds, counts, 1)
  first_sounds = without_echoes(repeating, rhythm.beat)
  candidates.filter(sound => {
    as_first_sound = repeats(sound.time, first_sounds, rhythm, max_beats_to_far_neighbor)
    4 * as_first_sound > 3 * repeats(sound.time, repeating, rhythm, max_beats_to_far_neighbor)
  })
}
