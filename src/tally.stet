// Decides whether enough of a log's readings were taken for beats.
//
// It starts again from all that was heard. With the wrong beats per hour, most of a watch's beats
// can be dropped as a clock's ticks or as orphans, and the few that are left look like a clean log.
import ./echo
import ./gap { BeatTime }
import ./setup { Nanos }
import ./sound { Sound, after_line, before_line, has_no_echoes, is_echo, is_in_order }
import ./stretch { Stretch, is_beat }

// Whether it comes within a quarter of a beat after an earlier sound.
spec fn follows_a_sound(sound: Sound, heard: [Sound], beat: Int) -> Bool {
  any earlier in heard {
    earlier.line < sound.line and sound.time - earlier.time < beat / 4
  }
}

// Whether it comes within a quarter of a beat after one of the stretch's beats was due, up to 64
// cycles from one that was heard.
spec fn follows_a_due_beat(time: Int, part: Stretch) -> Bool {
  any beat in part.beats {
    any cycles in -64..=64 {
      0 < time - (beat.time + 2 * cycles * part.rhythm.beat) <= part.rhythm.beat / 4
    }
  }
}

// Whether it's neither a beat nor anywhere that an echo could be.
spec fn is_stray(sound: Sound, heard: [Sound], stretches: [Stretch], beat: Int) -> Bool {
  not is_beat(sound.line, stretches)
    and not follows_a_sound(sound, heard, beat)
    and not any part in stretches { follows_a_due_beat(sound.time, part) }
}

// Whether there are three beats for every two strays.
pub spec fn are_mostly_beats(heard: [Sound], stretches: [Stretch], beat: Int) -> Bool {
  2 * heard.count(sound => is_beat(sound.line, stretches))
    >= 3 * heard.count(sound => is_stray(sound, heard, stretches, beat))
}

data Tally {
  beats: Size = 0,
  delays: List<Nanos> = [],  // how long after its beat each echo of one came
  others: List<Sound> = [],  // the first sound of each burst that wasn't taken for a beat
}

fn tally(heard: [Sound], stretches: [Stretch], beat: BeatTime) -> Tally {
  claim result.beats == heard.count(sound => is_beat(sound.line, stretches))
  claim if has_no_echoes(heard, beat) {
    result.delays.size == 0 and result.beats + result.others.size == heard.size
  }

  claim if is_in_order(heard) {
    result.others.count(sound => is_stray(sound, heard, stretches, beat))
      == heard.count(sound => is_stray(sound, heard, stretches, beat))
  }

  beat_lines = stretch.beat_lines(stretches)
  var found = Tally {}, first: Sound? = none
  for at, sound in heard {
    invariant if first is some(earlier) { heard[..at].has(earlier) }
    invariant if has_no_echoes(heard, beat) {
      found.delays.size == 0
        and found.beats + found.others.size == at
        and if at > 0 { first == heard[at - 1] }
    }

    invariant if is_in_order(heard) {
      found.others.count(other => is_stray(other, heard, stretches, beat))
        == heard[..at].count(other => is_stray(other, heard, stretches, beat))
    }

    // A beat is no echo, even if a stray came just before it.
    if beat_lines.has(sound.line) {
      found.beats += 1
    } else if first is some(earlier) and is_echo(sound, earlier, beat) {
      if beat_lines.has(earlier.line) { found.delays.push(sound.time - earlier.time) }
      continue
    } else {
      found.others.push(sound)
    }

    first = sound
  }

  found
}

// The sounds during stretches[at], and in the gaps on each side of it.
fn around(stretches: [Stretch], at: Int, sounds: [Sound]) -> [Sound] {
  later = if at == 0 { sounds } else { after_line(sounds, stretches[at - 1].last().line) }
  next = stretches.get(at + 1) else return later
  before_line(later, next.beats[0].line)
}

// The times of the orphans that the measured beats bear out. Each comes about as long after a beat
// was due as the other echoes come after theirs, give or take half of the shortest such delay.
fn true_orphans(orphans: [Sound], stretches: [Stretch], delays: [Nanos]) -> Set<Nanos> {
  claim if delays.size == 0 { result.size == 0 }
  claim every time in result {
    any part in stretches { follows_a_due_beat(time, part) }
  }

  var times = Set<Nanos>()
  shortest = delays.min() else return times
  longest = delays.max() else return times
  for at, part in stretches {
    beats = part.beats.map(beat => beat.sound())
    for orphan in around(stretches, at, orphans) {
      lag = echo.lag_behind(orphan.time, beats, part.rhythm) else continue
      if lag > 0 and shortest / 2 <= lag <= longest + shortest / 2 { times.add(orphan.time) }
    }
  }

  times
}

// Whether three sounds in five are beats, not counting echoes. `orphans` may be those of missed
// beats.
pub fn has_enough_beats(
  heard: [Sound],
  stretches: [Stretch],
  orphans: [Sound],
  beat: BeatTime,
) -> Bool {
  claim if result and is_in_order(heard) { are_mostly_beats(heard, stretches, beat) }
  claim if has_no_echoes(heard, beat) {
    result == (5 * heard.count(sound => is_beat(sound.line, stretches)) >= 3 * heard.size)
  }

  Tally { beats, delays, others } = tally(heard, stretches, beat)
  echo_times = true_orphans(orphans, stretches, delays)
  5 * beats >= 3 * (beats + others.count(sound => not echo_times.has(sound.time)))
}
