// The search for a clock that keeps good time, however the watch runs.
part of clock

// By the intended rhythm, a tick that's a whole jitter ahead of a beat makes the other beats seem
// late. This one tells them apart.
fn strict_rhythm(scale: Scale) -> Rhythm {
  intended = rhythm.intended(scale)
  Rhythm { ..intended, jitter: intended.jitter * 2 / 3, drift: 0 }
}

fn has_clock(sounds: [Sound], rhythms: [Rhythm]) -> Bool {
  odds = odds_to_show_clock(sounds)
  rhythms.any(counted_in => {
    sounds.any(sound => follow_run(sound.time, 1, sounds, counted_in, odds).size > 0)
  })
}

// Once it's known that there's a clock, even a short run is taken for its ticks.
fn short_runs(sounds: [Sound], scale: Scale, rhythms: [Rhythm]) -> Set<Nanos> {
  // A tick that follows a beat closely can stay, as one more echo of it.
  var ticks = Set<Nanos>()
  for first in without_echoes(sounds, scale.intended_beat) {
    for counted_in in rhythms {
      for direction in [-1, 1] {
        ticks.extend(follow_run(first.time, direction, sounds, counted_in, odds_against_chance))
      }
    }
  }

  ticks
}

// `has_steady_clock` says whether the other search found one.
fn on_time_ticks(sounds: [Sound], scale: Scale, has_steady_clock: Bool) -> Set<Nanos> {
  strict = strict_rhythm(scale)
  rhythms = [rhythm.intended(scale), strict]
  if not has_clock(sounds, rhythms) { return Set() }
  var ticks = short_runs(sounds, scale, rhythms)
  if is_the_watch(ticks, sounds, scale, needs: :more_sounds_or_a_rhythm) { return Set() }

  // A clock and a watch that both gain or lose can seem to keep good time between them, so some of
  // these runs may be partly beats.
  if has_steady_clock { spare_beats(edit ticks, sounds, strict) }
  ticks
}
