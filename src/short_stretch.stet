// How many beats a stretch needs, since a few sounds of noise can fall in step by chance.
//
// There are three rules, which apply in this order:
// 1. Any stretch needs four beats. The search sees to that, and the analysis does again once it has
//    cut the stretches at whole wraps.
// 2. While the search goes on, it takes 16 to be believed to have a rhythm of its own.
//    Shorter ones that keep to a rhythm that's believed are still kept.
// 3. Last of all, if any stretch has 16, those with fewer are dropped. So they're only ever
//    measured where there's nothing better.
//
// The two 16s needn't be equal. The first decides which beats are found, and the second which of
// those are reported.
import ./sound { Sound }
import ./stretch { Stretch, are_made_of }

pub const min_beats = 4
pub const min_beats_to_show_rhythm = 16
const min_beats_to_outweigh_knocks = 16

// The first rule.
pub fn without_scraps(take stretches: List<Stretch>) -> List<Stretch> {
  claim every part in result { part.beats.size >= 4 and (old stretches).has(part) }
  claim every sounds: [Sound] {
    if are_made_of(old stretches, sounds) { are_made_of(result, sounds) }
  }

  stretches.into_filtered(part => part.beats.size >= min_beats)
}

// The second rule.
pub fn shows_rhythm(part: Stretch) -> Bool { part.beats.size >= min_beats_to_show_rhythm }

// The third rule.
pub fn without_knocks(take stretches: List<Stretch>) -> List<Stretch> {
  claim result
    == if (any part in old stretches { part.beats.size >= 16 }) {
      (old stretches).filter(part => part.beats.size >= 16)
    } else {
      old stretches
    }

  claim every part in result { (old stretches).has(part) }
  claim every sounds: [Sound] {
    if are_made_of(old stretches, sounds) { are_made_of(result, sounds) }
  }

  if not stretches.any(part => part.beats.size >= min_beats_to_outweigh_knocks) { return stretches }
  stretches.into_filtered(part => part.beats.size >= min_beats_to_outweigh_knocks)
}
