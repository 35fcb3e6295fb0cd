// Decides whether enough of a log's readings were taken for beats.
//
// It starts again from all that was heard. With the wrong beats per hour, most of a watch's beats
// can be dropped as a clock's ticks, and the few that are left then look like a clean log.
import ./gap { BeatTime }
import ./noise { Sound }
import ./stretch { Stretch, is_beat }

// The sounds of a log, but for those that follow another closely enough to be its echoes.
data Tally { beats: Size = 0, others: List<Sound> = [] }

fn tally(heard: [Sound], stretches: [Stretch], beat: BeatTime) -> Tally {
  claim result.beats == heard.count(sound => is_beat(sound.line, stretches))
  claim if noise.has_no_echoes(heard, beat) { result.beats + result.others.size == heard.size }

  beat_lines = stretch.beat_lines(stretches)
  var found = Tally {}, first: Sound? = none
  for sound in heard {
    // A beat is no echo, even if a stray came just before it.
    if beat_lines.has(sound.line) {
      found.beats += 1
    } else if first is some(earlier) and noise.is_echo(sound, earlier, beat) {
      continue
    } else {
      found.others.push(sound)
    }

    first = sound
  }

  found
}

// Whether three sounds in five are beats, not counting echoes. `orphans` are those of missed beats.
pub fn has_enough_beats(
  heard: [Sound],
  stretches: [Stretch],
  orphans: [Sound],
  beat: BeatTime,
) -> Bool {
  Tally { beats, others } = tally(heard, stretches, beat)
  strays = others.count(sound => noise.sound_near(orphans, sound.time, 0) is none)
  5 * beats >= 3 * (beats + strays)
}
