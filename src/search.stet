// Finds the stretches in a log, each by a rhythm that suits its own beats.
//
// The watch may have been regulated or moved while the sensor was logging, so no one rhythm need
// fit the whole log. The stretches that the main one suits are kept, and each run of sounds between
// them is searched again by itself.
import ./echo
import ./noise
import ./rhythm { Rhythm }
import ./scale { Scale }
import ./short_stretch { shows_rhythm, without_scraps }
import ./sound {
  Sound, after_line, before_line, first_near, is_in_order, is_selection, without_echoes,
}
import ./stretch { Stretch, are_made_of }

// So many sounds are enough to learn a rhythm from, and too few to mix several.
const sounds_in_sample = 64

// Each try at the main rhythm starts from a longer stretch than the last, so a few are enough.
const tries_at_main_rhythm = 3

// The stretches in a log, and the sounds that were left out as the echoes of missed beats.
pub data Found { stretches: List<Stretch>, orphans: List<Sound> }

// The stretches that keep to one rhythm, and the sounds that they were picked from.
data Followed { stretches: List<Stretch>, sounds: List<Sound> }

// Up to half of the sounds of something that beats at another speed can still fall in step, and
// they would look like the watch on a noisy sensor. So three in five have to be accounted for.
fn accounts_for(stretches: [Stretch], sounds: [Sound], scale: Scale) -> Bool {
  5 * stretches.sum(part => part.beats.size) >= 3 * without_echoes(sounds, scale.intended_beat).size
}

// The sounds from the stretch's first beat to its last.
fn during(part: Stretch, sounds: [Sound]) -> [Sound] {
  before_line(after_line(sounds, part.beats[0].line - 1), part.last().line + 1)
}

// The sounds have to be free of orphans.
fn learn(sounds: [Sound], scale: Scale) -> Rhythm? {
  rhythm.learn(without_echoes(sounds, scale.intended_beat), scale)
}

// The rhythm that these sounds would have in a log of their own.
fn own_rhythm(heard: [Sound], scale: Scale) -> Rhythm? {
  learn(echo.without_orphans(heard, scale), scale)
}

// The first rhythm that a few sounds in a row have.
fn sample_rhythm(heard: [Sound], scale: Scale) -> Rhythm? {
  for sample in heard.chunks(sounds_in_sample) {
    if own_rhythm(sample, scale) is some(learned) { return learned }
  }

  none
}

fn follow(sounds: [Sound], learned: Rhythm) -> List<Stretch> {
  claim if is_in_order(sounds) { are_made_of(result, sounds) }

  without_scraps(stretch.split(noise.likely_beats(sounds, learned), learned))
}

fn most_beats(stretches: [Stretch]) -> Int { stretches.map(part => part.beats.size).max() else 0 }

// Follows the rhythm of all the sounds. Where their rates are too far apart for that to get far, a
// sample's may do better.
fn first_try(heard: [Sound], sounds: [Sound], scale: Scale) -> List<Stretch>? {
  claim if is_in_order(sounds) and result is some(stretches) { are_made_of(stretches, sounds) }

  by_all = learn(sounds, scale).map(learned => follow(sounds, learned))
  to_beat = if by_all is some(stretches) { most_beats(stretches) } else { 0 }
  if to_beat >= sounds_in_sample { return by_all }
  by_sample = follow(sounds, sample_rhythm(heard, scale) else return by_all)
  if by_sample.any(part => shows_rhythm(part) and part.beats.size > to_beat) {
    by_sample
  } else {
    by_all
  }
}

// Finds the stretches that keep to the main rhythm. The first try's may be a blend that suits none
// of them, and then the longest stretch's own takes its place.
fn follow_main(heard: [Sound], scale: Scale) -> Followed? {
  claim if is_in_order(heard) and result is some(found) { are_made_of(found.stretches, heard) }

  sounds = echo.without_orphans(heard, scale)
  var stretches = try first_try(heard, sounds, scale)
  for _ in 0..tries_at_main_rhythm {
    invariant if is_in_order(heard) { are_made_of(stretches, sounds) }

    longest = stretches.max_by(part => part.beats.size) else break
    own = own_rhythm(during(longest, heard), scale) else break
    if not shows_rhythm(longest) or longest.rhythm.suits(own) { break }
    stretches = follow(sounds, own)
  }

  Followed { stretches, sounds }
}

// A stretch is confirmed if it was found by much the same rhythm as it would have been by itself.
fn is_confirmed(part: Stretch, heard: [Sound], scale: Scale) -> Bool {
  shows_rhythm(part)
    and own_rhythm(during(part, heard), scale) is some(own)
    and part.rhythm.suits(own)
}

// Returns the stretches in a run of sounds that the main rhythm didn't suit, or none if it's only
// noise. It starts from all that was heard, since a wrong rhythm can take beats for orphans. But a
// run of nothing but orphans would then pass for beats, so each stretch needs `trusted` sounds too.
fn retry(heard: [Sound], trusted: [Sound], scale: Scale) -> List<Stretch>? {
  claim if is_in_order(heard) and result is some(stretches) { are_made_of(stretches, heard) }

  Followed { stretches: found, sounds } = try follow_main(heard, scale)
  stretches = found.filter(part => {
    enough = min(part.beats.size, short_stretch.min_beats_to_show_rhythm)
    without_echoes(during(part, trusted), scale.intended_beat).size >= enough
  })

  is_convincing =
    stretches.any(part => shows_rhythm(part) and accounts_for([part], during(part, sounds), scale))
  if is_convincing { search_between(stretches, heard, sounds, scale) } else { none }
}

// Keeps the confirmed stretches, and searches the runs between them again. Where that finds
// nothing, the others stand. If none is confirmed it keeps them all, so each run is shorter than
// `heard`.
fn search_between(
  take found: List<Stretch>,
  heard: [Sound],
  trusted: [Sound],
  scale: Scale,
) -> List<Stretch> {
  claim if is_in_order(heard) and are_made_of(old found, heard) { are_made_of(result, heard) }

  // A short piece of a longer run can seem confirmed by chance, and would cut the run in two.
  enough = min(sounds_in_sample, most_beats(found) / 2)
  confirmed = found.map(part => part.beats.size >= enough and is_confirmed(part, heard, scale))
  keeps_all = not confirmed.has(true)
  var stretches = List<Stretch>(), unconfirmed = List<Stretch>(), rest = heard
  spec all = found
  for at, part in take found {
    invariant if is_in_order(heard) and are_made_of(all, heard) {
      is_selection(rest, heard)
        and are_made_of(stretches, heard)
        and are_made_of(unconfirmed, heard)
        and (every kept in stretches {
          (every sound in rest { kept.last().line < sound.line })
            and (every later in unconfirmed { kept.last().line < later.beats[0].line })
            and every i in at..all.size { kept.last().line < all[i].beats[0].line }
        })
        and every earlier in unconfirmed {
          every i in at..all.size { earlier.last().line < all[i].beats[0].line }
        }
    }

    if confirmed[at] or keeps_all {
      run = before_line(rest, part.beats[0].line)
      between = retry(run, trusted, scale) else unconfirmed
      prove if is_in_order(heard) and are_made_of(all, heard) {
        are_made_of(between, heard) and every other in between {
          other.last().line < part.beats[0].line
            and every kept in stretches { kept.last().line < other.beats[0].line }
        }
      }

      stretches.append(between)
      prove if is_in_order(heard) and are_made_of(all, heard) {
        are_made_of(stretches, heard)
          and every kept in stretches { kept.last().line < part.beats[0].line }
      }

      unconfirmed = []
      rest = after_line(rest, part.last().line)
      stretches.push(part)
    } else {
      unconfirmed.push(part)
    }
  }

  stretches.append(retry(rest, trusted, scale) else unconfirmed)
  stretches
}

// Returns none if the sounds have no rhythm near the intended one. They have to be in order of
// time.
pub fn find(heard: [Sound], scale: Scale) -> Found? {
  claim if is_in_order(heard) and result is some(found) { are_made_of(found.stretches, heard) }

  Followed { stretches, sounds } = try follow_main(heard, scale)
  Found {
    stretches: search_between(stretches, heard, sounds, scale),
    orphans: heard.filter(sound => first_near(sounds, sound.time, 0) is none),
  }
}
