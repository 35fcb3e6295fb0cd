// Tells the ticking of a nearby clock from the watch's beats.
//
// A few seconds are a whole number of cycles for most watches, so a clock can be as well in step as
// the beats are. One that ticks just before a beat makes the beat look like its echo. What gives it
// away is that it comes only in every third cycle, say, where a sensor misses beats at random.
//
// There are two searches for such a run of ticks, since each misses some that the other finds:
// - clock_on_time.stet looks for a clock that keeps good time. It knows the pace beforehand, so it
//   finds even ticks that are often missed, or are very near the beats.
// - clock_any_rate.stet looks for a steady clock, however much it gains or loses. It has to learn
//   the pace from four ticks in a row, and asks more of each run.
//
// This file has what they share: following a run, finding a sound's pace, and sparing the beats.
part clock_any_rate, clock_on_time

import ./noise
import ./rhythm { Rhythm, leeway }
import ./scale { Scale }
import ./setup { Nanos }
import ./sound { Sound, first_near, is_in_order, is_selection, nearest, without_echoes }

// Sounds are a clock's once it's this unlikely that missed beats would space them so.
const odds_against_chance = 1000

// Ticks that are further apart are too few to sway anything, and are left to be dropped as strays.
const max_beats_per_tick = 10

// That's three such ticks' worth, with plenty of echoes. It keeps a flood of sounds from being
// slow.
const sounds_to_find_pace = 160

// A sound that comes once in so many beats of this rhythm.
data Pace { beats: i128, rhythm: Rhythm }

// Drops a clock's ticks. The sounds have to be in order of time.
pub fn without_ticks(sounds: [Sound], scale: Scale) -> List<Sound> {
  claim if is_in_order(sounds) { is_selection(result, sounds) }

  any_rate = any_rate_ticks(sounds, scale)
  on_time = on_time_ticks(sounds, scale, has_steady_clock: not any_rate.is_empty())
  sounds.filter(sound => not on_time.has(sound.time) and not any_rate.has(sound.time))
}

// Each sound gives chance another try, so it takes far better odds to show that there's a clock at
// all than to find the rest of its ticks.
fn odds_to_show_clock(sounds: [Sound]) -> Int { odds_against_chance * sounds.size }

// Returns how many cycles away the nearest repeat is, and its time. `direction` is 1 or -1.
fn next_repeat(time: Nanos, direction: Int, sounds: [Sound], counted_in: Rhythm) -> (Int, Nanos)? {
  for beats in 2..=noise.max_beats_to_far_neighbor by 2 {
    moment = time + direction * beats * counted_in.beat
    if first_near(sounds, moment, counted_in.tolerance(beats)) is some(repeat) {
      return (beats / 2, repeat.time)
    }
  }

  none
}

// Whether a good part of the sounds around `time` repeat a cycle later or sooner, as beats do.
fn is_among_beats(time: Nanos, sounds: [Sound], counted_in: Rhythm) -> Bool {
  window = noise.max_beats_to_neighbor * counted_in.beat
  later = sounds[sounds.partition_point(sound => sound.time < time - window)..]
  firsts = without_echoes(
    later[..later.partition_point(sound => sound.time <= time + window)],
    counted_in.beat,
  )
  4 * firsts.count(first => noise.repeats(first.time, firsts, counted_in, 2) > 0) > firsts.size
}

// Returns `time` and its next repeats, if they keep coming every few cycles and never in between,
// for long enough to beat these odds. Those are cycles of `counted_in`, a rhythm that the clock
// would be in step with.
fn follow_run(
  time: Nanos,
  direction: Int,
  sounds: [Sound],
  counted_in: Rhythm,
  odds_to_beat: Int,
) -> List<Nanos> {
  (period, first) = next_repeat(time, direction, sounds, counted_in) else return []
  if period == 1 { return [] }

  // However many beats are missed, under one in 2 * period has its next repeat just that far away.
  var odds = 2 * period, ticks: List<Nanos> = [time, first]
  while odds < odds_to_beat {
    (cycles, repeat) =
      next_repeat(ticks[ticks.size - 1], direction, sounds, counted_in) else return []
    if cycles % period != 0 { return [] }
    if cycles == period { odds *= 2 * period }
    ticks.push(repeat)
  }

  // A watch that's 3% to 5% out comes back into step with the right time in ten cycles or more.
  if period < 10 or ticks.all(tick => is_among_beats(tick, sounds, counted_in)) {
    ticks
  } else {
    []
  }
}

// Finds the quickest pace at which the first of these sounds comes three more times, from a cycle
// up. The rhythm is stretched so that the pace is a whole number of its beats.
fn own_pace(from_here: [Sound], intended: Rhythm) -> Pace? {
  (quickest, slowest) = (2 * intended.beat, max_beats_per_tick * intended.beat)
  (min_apart, max_apart) = (quickest - leeway(quickest), slowest + leeway(slowest))
  sounds = from_here.first_items(sounds_to_find_pace)
  time = sounds[0].time
  for second in sounds[1..] {
    apart = second.time - time
    if apart < min_apart { continue }
    if apart > max_apart { break }
    third = first_near(sounds, second.time + apart, intended.jitter) else continue
    due = third.time + (third.time - time) / 2
    fourth = first_near(sounds, due, intended.jitter) else continue
    beats = (apart + intended.beat / 2) / intended.beat
    return Pace { beats, rhythm: Rhythm { ..intended, beat: (fourth.time - time) / (3 * beats) } }
  }

  none
}

// Takes back each supposed tick that goes on to repeat in every cycle, as a watch's beats do.
fn spare_beats(edit ticks: Set<Nanos>, sounds: [Sound], intended: Rhythm) {
  ticks.retain(time => {
    from_here = sounds[sounds.partition_point(sound => sound.time < time)..]
    pace = own_pace(from_here, intended) else return true
    pace.beats != 2 or (pace.rhythm.beat - intended.beat).abs() > leeway(intended.beat)
  })
}

// What's left to be beats, once these ticks and then all echoes are dropped.
fn heard_besides(ticks: Set<Nanos>, sounds: [Sound], scale: Scale) -> List<Sound> {
  without_echoes(sounds.filter(sound => not ticks.has(sound.time)), scale.intended_beat)
}

// How much has to be heard besides a search's ticks, to believe that they're a clock's.
type Company = more_sounds_or_a_rhythm | sounds_a_cycle_apart

// A sensor that's slow to recover may hear just every third beat. That sounds like a clock too, but
// then there's little else.
fn is_the_watch(ticks: Set<Nanos>, sounds: [Sound], scale: Scale, needs: Company) -> Bool {
  if ticks.is_empty() { return false }
  rest = heard_besides(ticks, sounds, scale)
  match needs {
    :more_sounds_or_a_rhythm => rest.size <= ticks.size and rhythm.learn(rest, scale) is none
    :sounds_a_cycle_apart => rhythm.common_spans(rest, 2 * scale.intended_beat) is none
  }
}
