// The search for a clock that's steady, however much it gains or loses.
part of clock

// A run of ticks ends where they cross the beats, and those beyond may be too few to make another.
// So it accounts for this many more on each side.
const ticks_foreseen: i128 = 16

// Whether it comes a beat from another sound, and nothing takes its place in the next cycle. A
// sensor that misses every other tock spaces the rest as a clock would.
fn is_lone_beat(time: Nanos, sounds: [Sound], pace: Pace) -> Bool {
  beat = pace.rhythm.beat
  [time - beat, time + beat].any(moment => first_near(sounds, moment, beat / 5) is not none)
    and first_near(sounds, time + 2 * beat, beat / 4) is none
}

// If sounds[at] begins a run of a clock's ticks at its own pace, returns those and the ones that
// they foresee on each side.
fn extended_run(at: Int, sounds: [Sound], intended: Rhythm) -> List<Nanos> {
  time = sounds[at].time
  pace = own_pace(sounds[at..], intended) else return []
  run = follow_run(time, 1, sounds, pace.rhythm, odds_to_show_clock(sounds))
  last = run.last() else return []
  if run.all(tick => is_lone_beat(tick, sounds, pace)) { return [] }

  // At an odd number of beats apart, only every other tick is in the run.
  beats = if pace.beats % 2 == 0 { pace.beats } else { 2 * pace.beats }
  count = (last - time).div_round(beats * pace.rhythm.beat, :half_up) else never
  var ticks = List<Nanos>()
  for n in -ticks_foreseen..=count + ticks_foreseen {
    if nearest(sounds, time + n * (last - time) / count, intended.jitter) is some(tick) {
      ticks.push(tick.time)
    }
  }

  ticks
}

fn all_extended_runs(sounds: [Sound], intended: Rhythm) -> Set<Nanos> {
  var ticks = Set<Nanos>()
  for at in 0..sounds.size { ticks.extend(extended_run(at, sounds, intended)) }

  // A beat may come just when a tick was due.
  spare_beats(edit ticks, sounds, intended)
  ticks
}

fn any_rate_ticks(sounds: [Sound], scale: Scale) -> Set<Nanos> {
  intended = rhythm.intended(scale)
  var ticks = all_extended_runs(sounds, intended)

  // A sensor's jitter moves the ticks too. It's learned only now, since ticks can pass for jitter.
  jitter = rhythm.learn(heard_besides(ticks, sounds, scale), scale)?.jitter else intended.jitter
  if 2 * jitter > 3 * intended.jitter {
    ticks.add_all(all_extended_runs(sounds, Rhythm { ..intended, jitter }))
  }

  // This search matches every third beat of any watch, so it needs a plainer sign of other beats.
  if is_the_watch(ticks, sounds, scale, needs: :sounds_a_cycle_apart) { Set() } else { ticks }
}
