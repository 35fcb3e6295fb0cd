// Decides whether enough of a log's readings were taken for beats.
//
// It starts again from all that was heard. With the wrong beats per hour, most of a watch's beats
// can be dropped as a clock's ticks, and the few that are left then look like a clean log.
import ./gap { BeatTime }
import ./noise { Sound }
import ./stretch { Stretch, is_beat }

// The sounds of a log, but for those that follow another closely enough to be its echoes.
data Tally { beats: Size = 0, others: List<Sound> = [] }

// Whether it comes within a quarter of a beat after an earlier sound.
spec fn follows_a_sound(sound: Sound, heard: [Sound], beat: Int) -> Bool {
  any earlier in heard { earlier.line < sound.line and sound.time - earlier.time < beat / 4 }
}

// Whether it comes within a quarter of a beat after one of the stretch's beats was due, up to 64
// cycles from one that was heard.
spec fn follows_a_due_beat(time: Int, part: Stretch) -> Bool {
  any beat in part.beats {
    any cycles in -64..=64 {
      0 < time - (beat.time + 2 * cycles * part.rhythm.beat) <= part.rhythm.beat / 4
    }
  }
}

// Whether it's neither a beat nor anywhere that an echo could be.
spec fn is_stray(sound: Sound, heard: [Sound], stretches: [Stretch], beat: Int) -> Bool {
  not is_beat(sound.line, stretches)
    and not follows_a_sound(sound, heard, beat)
    and not any part in stretches { follows_a_due_beat(sound.time, part) }
}

// Whether there are three beats for every two strays.
pub spec fn are_mostly_beats(heard: [Sound], stretches: [Stretch], beat: Int) -> Bool {
  2 * heard.count(sound => is_beat(sound.line, stretches))
    >= 3 * heard.count(sound => is_stray(sound, heard, stretches, beat))
}

fn tally(heard: [Sound], stretches: [Stretch], beat: BeatTime) -> Tally {
  claim result.beats == heard.count(sound => is_beat(sound.line, stretches))
  claim if noise.has_no_echoes(heard, beat) { result.beats + result.others.size == heard.size }

  beat_lines = stretch.beat_lines(stretches)
  var found = Tally {}, first: Sound? = none
  for sound in heard {
    // A beat is no echo, even if a stray came just before it.
    if beat_lines.has(sound.line) {
      found.beats += 1
    } else if first is some(earlier) and noise.is_echo(sound, earlier, beat) {
      continue
    } else {
      found.others.push(sound)
    }

    first = sound
  }

  found
}

// Whether three sounds in five are beats, not counting echoes. `orphans` are those of missed beats.
pub fn has_enough_beats(
  heard: [Sound],
  stretches: [Stretch],
  orphans: [Sound],
  beat: BeatTime,
) -> Bool {
  claim if result and noise.is_in_order(heard) { are_mostly_beats(heard, stretches, beat) }

  Tally { beats, others } = tally(heard, stretches, beat)
  strays = others.count(sound => noise.sound_near(orphans, sound.time, 0) is none)
  5 * beats >= 3 * (beats + strays)
}
