// Finds the orphans: the echoes of beats that the sensor missed.
//
// An orphan is the first sound of its burst, just as a beat is. Many of them look like the beats of
// a jittery sensor, so they have to go before the jitter is learned. What gives one away is a
// fuller burst, a whole number of cycles from it, that starts earlier in its cycle.
import ./gap { BeatTime }
import ./noise
import ./rhythm { Rhythm }
import ./scale { Scale }
import ./setup { Nanos }
import ./sound { Sound, first_near, is_echo, is_in_order, is_selection }

// A sound, and any that follow it within a quarter of a beat.
data Burst { first: Sound, size: Size }

// How many beats away to look for a full burst. It's far, since most may have lost their first
// sound.
const max_beats_to_full_burst = 128

// If fewer than one burst in this many is full, they may only be beats with a stray beside them.
const bursts_per_full_one = 10

fn bursts_of(sounds: [Sound], beat: BeatTime) -> List<Burst> {
  var bursts = List<Burst>()
  for sound in sounds {
    if bursts.last() is some(last) and is_echo(sound, last.first, beat) {
      bursts[bursts.size - 1].size += 1
    } else {
      bursts.push(Burst { first: sound, size: 1 })
    }
  }

  bursts
}

// How many sounds it takes to believe that a burst's first wasn't missed. A beat may have several
// echoes, so it's as many as the fullest quarter of the bursts have.
fn full_size(bursts: [Burst]) -> Int {
  if bursts.is_empty() { return 2 }
  max(bursts.map(burst => burst.size).sorted()[bursts.size * 3 / 4], 2)
}

// How much later `time` is in its cycle than the nearest of these beats that's of the same kind.
pub fn lag_behind(time: Nanos, beats: [Sound], rhythm: Rhythm) -> Nanos? {
  claim if result is some(lag) {
    lag <= rhythm.beat / 4 and any beat in beats {
      any cycles in -64..=64 { lag == time - (beat.time + 2 * cycles * rhythm.beat) }
    }
  }

  window = (max_beats_to_full_burst + 1) * rhythm.beat
  start = beats.partition_point(beat => beat.time < time - window)
  nearby = beats[start..beats.partition_point(beat => beat.time <= time + window)]
  for distance in 2..=max_beats_to_full_burst by 2 {
    for moment in [time - distance * rhythm.beat, time + distance * rhythm.beat] {
      if first_near(nearby, moment, rhythm.beat / 4) is some(beat) {
        spec cycles = if moment < time { distance / 2 } else { -(distance / 2) }
        prove -64 <= cycles <= 64 and moment == time - 2 * cycles * rhythm.beat
        return moment - beat.time
      }
    }
  }

  none
}

// It allows nothing for drift, since to drop a beat is only to miss it.
fn is_late(time: Nanos, beats: [Sound], rhythm: Rhythm) -> Bool {
  lag_behind(time, beats, rhythm) is some(lag) and lag > rhythm.jitter
}

// Returns the first sound of each burst that's an orphan.
fn orphans_in(sounds: [Sound], scale: Scale) -> List<Sound> {
  bursts = bursts_of(sounds, scale.intended_beat)
  full = full_size(bursts)
  leaders = bursts.filter(burst => burst.size >= full).map(burst => burst.first)
  if leaders.size * bursts_per_full_one < bursts.size { return [] }

  // The leaders are free of orphans, but may be too sparse to learn from.
  learned = rhythm.learn(leaders, scale)
    else rhythm.learn(bursts.map(burst => burst.first), scale)
    else return []

  // A stray can lead a burst too, but it doesn't repeat. Trying one cycle first is only for speed.
  beats = leaders.filter(sound => {
    [2, noise.max_beats_to_far_neighbor].any(
      distance => noise.repeats(sound.time, leaders, learned, distance) > 0
    )
  })

  if beats.size * bursts_per_full_one < bursts.size { return [] }

  bursts
    .filter(burst => burst.size < full and is_late(burst.first.time, beats, learned))
    .map(burst => burst.first)
}

// Drops each burst whose beat was missed. The sounds have to be in order of time.
pub fn without_orphans(sounds: [Sound], scale: Scale) -> List<Sound> {
  claim if is_in_order(sounds) { is_selection(result, sounds) }

  orphans = orphans_in(sounds, scale)
  sounds.filter(sound => {
    started = orphans.partition_point(orphan => orphan.time <= sound.time)
    started == 0 or not is_echo(sound, orphans[started - 1], scale.intended_beat)
  })
}
