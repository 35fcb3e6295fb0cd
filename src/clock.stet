// Tells the ticking of a nearby clock from the watch's beats.
//
// A few seconds are a whole number of cycles for most watches, so a clock can be as well in step as
// the beats are. One that ticks just before a beat makes the beat look like its echo. What gives it
// away is that it comes only in every third cycle, say, where a sensor misses beats at random.
import ./gap { BeatTime }
import ./noise
import ./rhythm { Rhythm }
import ./scale { Scale }
import ./setup { Nanos }
import ./sound { Sound, first_near, is_in_order, is_selection, nearest, without_echoes }

// Sounds are a clock's once it's this unlikely that missed beats would space them so.
const odds_against_chance = 1000

// Ticks that are further apart are too few to sway anything, and are left to be dropped as strays.
const max_beats_per_tick = 10

// That's three such ticks' worth, with plenty of echoes. It keeps a flood of sounds from being
// slow.
const sounds_to_find_pace = 160

// A run of ticks ends where they cross the beats, and those beyond may be too few to make another.
// So it accounts for this many more on each side.
const ticks_foreseen: i128 = 16

// A sound that comes once in so many beats of this rhythm.
data Pace { beats: i128, rhythm: Rhythm }

// Returns how many cycles away the nearest repeat is, and its time. `direction` is 1 or -1.
fn next_repeat(time: Nanos, direction: Int, sounds: [Sound], on_time: Rhythm) -> (Int, Nanos)? {
  for beats in 2..=noise.max_beats_to_far_neighbor by 2 {
    moment = time + direction * beats * on_time.beat
    if first_near(sounds, moment, on_time.tolerance(beats)) is some(repeat) {
      return (beats / 2, repeat.time)
    }
  }

  none
}

// Whether a good part of the sounds around `time` repeat a cycle later or sooner, as beats do.
fn is_among_beats(time: Nanos, sounds: [Sound], on_time: Rhythm) -> Bool {
  window = noise.max_beats_to_neighbor * on_time.beat
  later = sounds[sounds.partition_point(sound => sound.time < time - window)..]
  firsts = without_echoes(
    later[..later.partition_point(sound => sound.time <= time + window)],
    on_time.beat,
  )
  4 * firsts.count(first => noise.repeats(first.time, firsts, on_time, 2) > 0) > firsts.size
}

// Returns `time` and its next repeats, if they keep coming every few cycles and never in between,
// for long enough to beat these odds.
fn ticks_from(
  time: Nanos,
  direction: Int,
  sounds: [Sound],
  on_time: Rhythm,
  odds_to_beat: Int,
) -> List<Nanos> {
  (period, first) = next_repeat(time, direction, sounds, on_time) else return []
  if period == 1 { return [] }

  // However many beats are missed, under one in 2 * period has its next repeat just that far away.
  var odds = 2 * period, ticks: List<Nanos> = [time, first]
  while odds < odds_to_beat {
    (cycles, repeat) = next_repeat(ticks[ticks.size - 1], direction, sounds, on_time) else return []
    if cycles % period != 0 { return [] }
    if cycles == period { odds *= 2 * period }
    ticks.push(repeat)
  }

  // A watch that's 3% to 5% out comes back into step with the right time in ten cycles or more.
  if period < 10 or ticks.all(tick => is_among_beats(tick, sounds, on_time)) { ticks } else { [] }
}

// A good clock keeps time, however the watch runs. It's looked for twice, since it also has to be
// told from a beat that it nearly meets: a whole jitter ahead, it makes the other beats seem late.
fn clock_rhythms(scale: Scale) -> [Rhythm; 2] {
  intended = rhythm.intended(scale)
  [intended, Rhythm { ..intended, jitter: intended.jitter * 2 / 3, drift: 0 }]
}

// Each sound gives chance another try, so it takes far better odds to show that there's a clock at
// all than to find the rest of its ticks.
fn has_clock(sounds: [Sound], rhythms: [Rhythm]) -> Bool {
  odds = odds_against_chance * sounds.size
  rhythms.any(on_time => {
    sounds.any(sound => ticks_from(sound.time, 1, sounds, on_time, odds).size > 0)
  })
}

fn tick_times(sounds: [Sound], scale: Scale, rhythms: [Rhythm]) -> Set<Nanos> {
  // A tick that follows a beat closely can stay, as one more echo of it.
  var ticks = Set<Nanos>()
  for first in without_echoes(sounds, scale.intended_beat) {
    for on_time in rhythms {
      for direction in [-1, 1] {
        ticks.extend(ticks_from(first.time, direction, sounds, on_time, odds_against_chance))
      }
    }
  }

  ticks
}

// What's left to be beats, once these ticks and then all echoes are dropped.
fn heard_besides(ticks: Set<Nanos>, sounds: [Sound], scale: Scale) -> List<Sound> {
  without_echoes(sounds.filter(sound => not ticks.has(sound.time)), scale.intended_beat)
}

// The ticks of a clock that keeps good time. Its pace is known, so this finds even those that are
// often missed, or are very near the beats.
fn on_time_ticks(sounds: [Sound], scale: Scale) -> Set<Nanos> {
  rhythms = clock_rhythms(scale)
  if not has_clock(sounds, rhythms) { return Set() }
  times = tick_times(sounds, scale, rhythms)
  firsts = heard_besides(times, sounds, scale)

  // A sensor that's slow to recover may hear just every third beat. That sounds like a clock too,
  // but then there's little else, and no rhythm in it.
  is_the_watch = times.size >= firsts.size and rhythm.learn(firsts, scale) is none
  if is_the_watch { Set() } else { times }
}

// Finds the quickest pace at which the first of these sounds comes three more times, from a cycle
// up. The rhythm is stretched so that the pace is a whole number of its beats.
fn own_pace(from_here: [Sound], intended: Rhythm) -> Pace? {
  sounds = from_here.first_items(sounds_to_find_pace)
  time = sounds[0].time
  for second in sounds[1..] {
    apart = second.time - time
    if 20 * apart < 19 * 2 * intended.beat { continue }
    if 20 * apart > 21 * max_beats_per_tick * intended.beat { break }
    third = first_near(sounds, second.time + apart, intended.jitter) else continue
    due = third.time + (third.time - time) / 2
    fourth = first_near(sounds, due, intended.jitter) else continue
    beats = (apart + intended.beat / 2) / intended.beat
    return Pace { beats, rhythm: Rhythm { ..intended, beat: (fourth.time - time) / (3 * beats) } }
  }

  none
}

// Whether the sound at `time` goes on to repeat as beats do, at any rate within 5%.
fn comes_every_cycle(time: Nanos, sounds: [Sound], intended: Rhythm) -> Bool {
  from_here = sounds[sounds.partition_point(sound => sound.time < time)..]
  pace = own_pace(from_here, intended) else return false
  pace.beats == 2 and 20 * (pace.rhythm.beat - intended.beat).abs() <= intended.beat
}

// Whether it comes a beat from another sound, and nothing takes its place in the next cycle. A
// sensor that misses every other tock spaces the rest as a clock would.
fn is_lone_beat(time: Nanos, sounds: [Sound], beat: BeatTime) -> Bool {
  [time - beat, time + beat].any(moment => first_near(sounds, moment, beat / 5) is not none)
    and first_near(sounds, time + 2 * beat, beat / 4) is none
}

// If sounds[at] begins a run of a clock's ticks, at whatever pace, returns those and the ones
// around them.
fn ticks_around(at: Int, sounds: [Sound], intended: Rhythm) -> List<Nanos> {
  time = sounds[at].time
  pace = own_pace(sounds[at..], intended) else return []
  run = ticks_from(time, 1, sounds, pace.rhythm, odds_against_chance * sounds.size)
  last = run.last() else return []
  if run.all(tick => is_lone_beat(tick, sounds, pace.rhythm.beat)) { return [] }

  // At an odd number of beats apart, only every other tick is in the run.
  beats = if pace.beats % 2 == 0 { pace.beats } else { 2 * pace.beats }
  count = (last - time).div_round(beats * pace.rhythm.beat, :half_up) else never
  var ticks = List<Nanos>()
  for n in -ticks_foreseen..=count + ticks_foreseen {
    if nearest(sounds, time + n * (last - time) / count, intended.jitter) is some(tick) {
      ticks.push(tick.time)
    }
  }

  ticks
}

fn ticks_at_any_pace(sounds: [Sound], intended: Rhythm) -> Set<Nanos> {
  var ticks = Set<Nanos>()
  for at in 0..sounds.size { ticks.extend(ticks_around(at, sounds, intended)) }

  // A beat may come just when a tick was due.
  ticks.retain(time => not comes_every_cycle(time, sounds, intended))
  ticks
}

// The ticks of a clock that's steady, however much it gains or loses.
fn steady_ticks(sounds: [Sound], scale: Scale) -> Set<Nanos> {
  intended = rhythm.intended(scale)
  var ticks = ticks_at_any_pace(sounds, intended)

  // A sensor's jitter moves the ticks too. That's learned only now, since ticks can pass for
  // jitter.
  rest = heard_besides(ticks, sounds, scale)
  jitter = rhythm.learn(rest, scale)?.jitter else intended.jitter
  if 2 * jitter > 3 * intended.jitter {
    ticks.add_all(ticks_at_any_pace(sounds, Rhythm { ..intended, jitter }))
  }

  // They may be every third beat of the watch, unless something else is heard a cycle apart.
  is_the_watch = not ticks.is_empty()
    and rhythm.common_spans(heard_besides(ticks, sounds, scale), 2 * scale.intended_beat) is none
  if is_the_watch { Set() } else { ticks }
}

// Drops a clock's ticks. The sounds have to be in order of time.
pub fn without_ticks(sounds: [Sound], scale: Scale) -> List<Sound> {
  claim if is_in_order(sounds) { is_selection(result, sounds) }

  var on_time = on_time_ticks(sounds, scale)
  steady = steady_ticks(sounds, scale)

  // A clock and a watch that both gain or lose can seem to keep good time between them.
  if not steady.is_empty() {
    strict = clock_rhythms(scale)[1]
    on_time.retain(time => not comes_every_cycle(time, sounds, strict))
  }

  sounds.filter(sound => not on_time.has(sound.time) and not steady.has(sound.time))
}
