// Tells the ticking of a nearby clock from the watch's beats.
//
// A few seconds are a whole number of cycles for most watches, so a clock can be as well in step as
// the beats are. One that ticks just before a beat makes the beat look like its echo. What gives it
// away is that it comes only in every third cycle, say, where a sensor misses beats at random.
import ./gap { BeatTime }
import ./noise { Sound }
import ./rhythm { Rhythm }
import ./setup { Nanos }

// Sounds are a clock's once it's this unlikely that missed beats would space them so.
const odds_against_chance = 1000

// A few beats do beat those odds. A clock ticks far more often than once in this many sounds.
const sounds_per_tick = 40

// Returns how many cycles away the nearest repeat is, and its time. `direction` is 1 or -1.
fn next_repeat(time: Nanos, direction: Int, sounds: [Sound], on_time: Rhythm) -> (Int, Nanos)? {
  for beats in 2..=noise.echo_reach by 2 {
    moment = time + direction * beats * on_time.beat
    if noise.sound_near(sounds, moment, on_time.tolerance(beats)) is some(repeat) {
      return (beats / 2, repeat.time)
    }
  }

  none
}

// A watch that's 5% out comes back into step with the right time in ten cycles. So a period that
// long has to be just what a second hand would give: the fewest cycles that make whole seconds.
fn could_be_a_clocks(period: Int, on_time: Rhythm) -> Bool {
  ms = Int((2 * period * on_time.beat + 500_000) / 1_000_000)
  2 <= period < 10 or (period >= 10 and ms % 1000 == 0 and period.gcd(ms / 1000) == 1)
}

// Returns `time` and its next repeats, if they keep coming every few cycles and never in between.
fn ticks_from(time: Nanos, direction: Int, sounds: [Sound], on_time: Rhythm) -> List<Nanos> {
  (period, first) = next_repeat(time, direction, sounds, on_time) else return []
  if not could_be_a_clocks(period, on_time) { return [] }

  // However many beats are missed, under one in 2 * period has its next repeat just that far away.
  var odds = 2 * period, ticks: List<Nanos> = [time, first]
  while odds < odds_against_chance {
    (cycles, repeat) = next_repeat(ticks[ticks.size - 1], direction, sounds, on_time) else return []
    if cycles % period != 0 { return [] }
    if cycles == period { odds *= 2 * period }
    ticks.push(repeat)
  }

  ticks
}

fn tick_times(sounds: [Sound], intended_beat: BeatTime, count_time: Nanos) -> Set<Nanos> {
  // A clock keeps time, however the watch runs. It's looked for twice, since it also has to be told
  // from a beat that it nearly meets: a whole jitter ahead, it makes the other beats seem late.
  exact = rhythm.exact(intended_beat, count_time)
  strict = Rhythm { ..exact, jitter: exact.jitter * 2 / 3, drift: 0 }

  // A tick that follows a beat closely can stay, as one more echo of it.
  var ticks = Set<Nanos>()
  for first in noise.without_echoes(sounds, intended_beat) {
    for on_time in [exact, strict] {
      for direction in [-1, 1] {
        ticks.extend(ticks_from(first.time, direction, sounds, on_time))
      }
    }
  }

  ticks
}

// Drops a clock's ticks. The sounds have to be in order of time.
pub fn without_ticks(sounds: [Sound], intended_beat: BeatTime, count_time: Nanos) -> List<Sound> {
  claim if noise.is_in_order(sounds) { noise.is_selection(result, sounds) }

  times = tick_times(sounds, intended_beat, count_time)
  rest = sounds.filter(sound => not times.has(sound.time))
  firsts = noise.without_echoes(rest, intended_beat)
  ticks = times.size
  is_chance = ticks * sounds_per_tick < firsts.size

  // A sensor that's slow to recover may hear just every third beat. That sounds like a clock too,
  // but then there's little else, and no rhythm in it.
  is_the_watch = ticks >= firsts.size
    and rhythm.learn(firsts.map(first => first.time), intended_beat, count_time) is none
  if is_chance or is_the_watch { copy sounds } else { rest }
}
