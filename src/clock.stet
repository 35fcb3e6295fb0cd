// Tells the ticking of a nearby clock from the watch's beats.
//
// A few seconds are a whole number of cycles for most watches, so a clock can be as well in step as
// the beats are. One that ticks just before a beat makes the beat look like its echo. What gives it
// away is that it comes only in every third cycle, say, where a sensor misses beats at random.
import ./gap { BeatTime }
import ./noise { Sound }
import ./rhythm { Rhythm }
import ./setup { Nanos }

// Sounds are a clock's once it's this unlikely that missed beats would space them so.
const odds_against_chance = 1000

// Returns how many cycles away the nearest repeat is, and its time. `direction` is 1 or -1.
fn next_repeat(time: Nanos, direction: Int, sounds: [Sound], on_time: Rhythm) -> (Int, Nanos)? {
  for beats in 2..=noise.echo_reach by 2 {
    moment = time + direction * beats * on_time.beat
    if noise.sound_near(sounds, moment, on_time.tolerance(beats)) is some(repeat) {
      return (beats / 2, repeat.time)
    }
  }

  none
}

// Whether a good part of the sounds around `time` repeat a cycle later or sooner, as beats do.
fn is_among_beats(time: Nanos, sounds: [Sound], on_time: Rhythm) -> Bool {
  window = noise.reach * on_time.beat
  later = sounds[sounds.partition_point(sound => sound.time < time - window)..]
  firsts = noise.without_echoes(
    later[..later.partition_point(sound => sound.time <= time + window)],
    on_time.beat,
  )
  4 * firsts.count(first => noise.repeats(first.time, firsts, on_time, 2) > 0) > firsts.size
}

// Returns `time` and its next repeats, if they keep coming every few cycles and never in between,
// for long enough to beat these odds.
fn ticks_from(
  time: Nanos,
  direction: Int,
  sounds: [Sound],
  on_time: Rhythm,
  odds_to_beat: Int,
) -> List<Nanos> {
  (period, first) = next_repeat(time, direction, sounds, on_time) else return []
  if period == 1 { return [] }

  // However many beats are missed, under one in 2 * period has its next repeat just that far away.
  var odds = 2 * period, ticks: List<Nanos> = [time, first]
  while odds < odds_to_beat {
    (cycles, repeat) = next_repeat(ticks[ticks.size - 1], direction, sounds, on_time) else return []
    if cycles % period != 0 { return [] }
    if cycles == period { odds *= 2 * period }
    ticks.push(repeat)
  }

  // A watch that's 3% to 5% out comes back into step with the right time in ten cycles or more.
  if period < 10 or ticks.all(tick => is_among_beats(tick, sounds, on_time)) { ticks } else { [] }
}

// A clock keeps time, however the watch runs. It's looked for twice, since it also has to be told
// from a beat that it nearly meets: a whole jitter ahead, it makes the other beats seem late.
fn clock_rhythms(intended_beat: BeatTime, count_time: Nanos) -> [Rhythm; 2] {
  exact = rhythm.exact(intended_beat, count_time)
  [exact, Rhythm { ..exact, jitter: exact.jitter * 2 / 3, drift: 0 }]
}

// Each sound gives chance another try, so it takes far better odds to show that there's a clock at
// all than to find the rest of its ticks.
fn has_clock(sounds: [Sound], rhythms: [Rhythm]) -> Bool {
  odds = odds_against_chance * sounds.size
  rhythms.any(on_time => {
    sounds.any(sound => ticks_from(sound.time, 1, sounds, on_time, odds).size > 0)
  })
}

fn tick_times(sounds: [Sound], intended_beat: BeatTime, rhythms: [Rhythm]) -> Set<Nanos> {
  // A tick that follows a beat closely can stay, as one more echo of it.
  var ticks = Set<Nanos>()
  for first in noise.without_echoes(sounds, intended_beat) {
    for on_time in rhythms {
      for direction in [-1, 1] {
        ticks.extend(ticks_from(first.time, direction, sounds, on_time, odds_against_chance))
      }
    }
  }

  ticks
}

// Drops a clock's ticks. The sounds have to be in order of time.
pub fn without_ticks(sounds: [Sound], intended_beat: BeatTime, count_time: Nanos) -> List<Sound> {
  claim if noise.is_in_order(sounds) { noise.is_selection(result, sounds) }

  rhythms = clock_rhythms(intended_beat, count_time)
  if not has_clock(sounds, rhythms) { return copy sounds }
  times = tick_times(sounds, intended_beat, rhythms)
  rest = sounds.filter(sound => not times.has(sound.time))
  firsts = noise.without_echoes(rest, intended_beat)

  // A sensor that's slow to recover may hear just every third beat. That sounds like a clock too,
  // but then there's little else, and no rhythm in it.
  is_the_watch = times.size >= firsts.size
    and rhythm.learn(firsts.map(first => first.time), intended_beat, count_time) is none
  if is_the_watch { copy sounds } else { rest }
}
