// Numbers the beats, and splits the log wherever a gap can't be counted.
import ./gap { could_be }
import ./noise
import ./rhythm { Rhythm }
import ./setup { Nanos }
import ./sound { Sound, is_in_order }

// Missed beats have numbers too. Nothing says which sound is which, so the even ones are the ticks.
pub data Beat { number: Int, time: Nanos, line: Int }

pub fn Beat.is_tick(self) -> Bool { @number % 2 == 0 }

pub fn Beat.sound(self) -> Sound { Sound { line: @line, time: @time } }

// Why a gap wasn't counted.
pub type Doubt = too_long(fewest: i128, most: i128) | out_of_step | whole_wrap

// Whether the beats' numbers are as far apart as the only count that fits the gap between them.
spec fn is_surely_counted(before: Beat, after: Beat, beat: Int) -> Bool {
  every beats: Int {
    could_be(after.time - before.time, beats, beat) == (beats == after.number - before.number)
  }
}

// A run of beats in which every gap was counted.
pub type Stretch {
  pub readonly rhythm: Rhythm,
  pub readonly beats: List<Beat>,
  last_of_other_kind: Beat? = none,  // the last tock if the last beat is a tick, and vice versa
}
  claim @beats.size > 0 and @beats[0].number == 0
  claim every i in 1..@beats.size { is_surely_counted(@beats[i - 1], @beats[i], @rhythm.beat) }
  claim if @last_of_other_kind is some(other) {
    @beats.has(other) and (other.number - @beats[@beats.size - 1].number) % 2 != 0
  }

// Whether `next` could follow these beats: its gap fits its number and is at most 50 beats,
// and it's in step with all those of its kind.
spec fn fits(next: Beat, beats: [Beat], rhythm: Rhythm) -> Bool {
  last = beats.last() else return false
  count = next.number - last.number
  1 <= count <= 50
    and could_be(next.time - last.time, count, rhythm.beat)
    and every earlier in beats {
      apart = next.number - earlier.number
      slip = next.time - earlier.time - apart * rhythm.beat
      if apart % 2 == 0 { max(slip, -slip) <= rhythm.jitter + apart * rhythm.drift }
    }
}

fn Stretch.new(first: Sound, rhythm: Rhythm) -> Stretch {
  Stretch { rhythm, beats: [Beat { number: 0, time: first.time, line: first.line }] }
}

pub fn Stretch.last(self) -> Beat { @beats[@beats.size - 1] }

// How far out the time between two of its ticks, or two of its tocks, may be. That's usually the
// sensor's jitter. But a gap is allowed to slip by more than that, in case the watch's rate
// wandered, and such a slip could as well be a stray or a jolt. So the worst of them is added.
pub fn Stretch.timing_error(self) -> Nanos {
  claim result >= @rhythm.jitter

  var worst: Nanos = 0, latest: [Beat?; 2] = [none, none]
  for beat in @beats {
    kind = beat.number.floor_mod(2)
    if latest[kind] is some(earlier) {
      slip = @rhythm.slip(beat.time - earlier.time, beat.number - earlier.number)
      if slip > @rhythm.jitter { worst = max(worst, slip) }
    }

    latest[kind] = beat
  }

  @rhythm.jitter + worst
}

// Returns the beat that this sound would be, if it came next.
fn Stretch.next_beat(self, sound: Sound) -> Beat {
  claim if succeeds {
    is_surely_counted(@last(), result, @rhythm.beat) and result.sound() == sound
  }

  claim every next: Beat {
    if next.sound() == sound and fits(next, @beats, @rhythm) { succeeds and result == next }
  }

  last = @last()

  number = match gap.count(sound.time - last.time, @rhythm.beat) {
    :exactly(beats) => last.number + Int(beats)
    :too_long(fewest, most) => fail Doubt.too_long(fewest, most)
    :between_beats => fail Doubt.out_of_step
  }

  // The count leaves room for any beat error. Between two ticks or two tocks there's none, so this
  // catches much smaller slips, as when the watch stopped for a moment.
  beat = Beat { number, time: sound.time, line: sound.line }
  same_kind: Beat? = if beat.is_tick() == last.is_tick() { last } else { @last_of_other_kind }
  if same_kind is some(earlier)
      and not @rhythm.is_in_step(beat.time - earlier.time, beat.number - earlier.number) {
    fail Doubt.out_of_step
  }

  beat
}

fn Stretch.push(edit self, beat: Beat) {
  proved require is_surely_counted(@last(), beat, @rhythm.beat)

  if beat.is_tick() != @last().is_tick() { @last_of_other_kind = @last() }
  @beats.push(beat)
}

// Adds the sound as the next beat, or fails with the reason to doubt it.
fn Stretch.add(edit self, sound: Sound) {
  claim if succeeds {
    @beats == old @beats + [@last()] and @last().sound() == sound
  }

  claim if fails { identical(self, old self) }
  claim every next: Beat {
    if next.sound() == sound and fits(next, old @beats, @rhythm) { succeeds and @last() == next }
  }

  @push(@next_beat(sound))
}

// Only noise in between can show so long a gap, and a garbled reading fakes exactly one wrap.
fn is_whole_wrap(before: Beat, after: Beat, wrap_time: Nanos) -> Bool {
  after.time - before.time >= wrap_time
}

// Why `next` isn't a part of this stretch.
pub fn Stretch.doubt_about(self, next: Stretch, wrap_time: Nanos) -> Doubt {
  if is_whole_wrap(@last(), next.beats[0], wrap_time) { return :whole_wrap }
  _ = @next_beat(next.beats[0].sound()) catch doubt { return doubt }

  // Its first beat fits, but it has a rhythm of its own, or noise that was dropped came between.
  :out_of_step
}

// Whether the stretch picks up again soon after the first of these sounds, which didn't fit it. Its
// ticks and its tocks both have to, or it could go on taking one kind and calling the other noise.
fn Stretch.resumes_in(self, sounds: [Sound]) -> Bool {
  var has_tick = false, has_tock = @last_of_other_kind is none
  for sound in sounds[1..] {
    if sound.time - sounds[0].time > noise.max_beats_to_neighbor * @rhythm.beat { break }
    beat = @next_beat(sound) catch _ { continue }
    if beat.is_tick() { has_tick = true } else { has_tock = true }
  }

  has_tick and has_tock
}

// Whether the stretch's beats are some of these sounds, unchanged, in order and once each.
pub spec fn is_made_of(part: Stretch, sounds: [Sound]) -> Bool {
  every j in 0..part.beats.size {
    sounds.has(part.beats[j].sound())
      and every i in 0..j { part.beats[i].line < part.beats[j].line }
  }
}

// The same for each of the stretches, and each ends before the next ones begin.
pub spec fn are_made_of(stretches: [Stretch], sounds: [Sound]) -> Bool {
  every j in 0..stretches.size {
    is_made_of(stretches[j], sounds)
      and every i in 0..j { stretches[i].last().line < stretches[j].beats[0].line }
  }
}

pub spec fn is_beat(line: Int, stretches: [Stretch]) -> Bool {
  any part in stretches {
    any beat in part.beats { beat.line == line }
  }
}

pub fn beat_lines(stretches: [Stretch]) -> Set<Int> {
  claim every line: Int { result.has(line) == is_beat(line, stretches) }

  Set.of(stretches.flat_map(part => part.beats.map(beat => beat.line)))
}

// Whether the stretches are all on lines `first` to `last`.
pub spec fn lie_within(stretches: [Stretch], first: Int, last: Int) -> Bool {
  every part in stretches { first <= part.beats[0].line and part.last().line <= last }
}

// Whether the sounds are these beats, and each of them fits those before it.
spec fn are_steady(beats: [Beat], sounds: [Sound], rhythm: Rhythm) -> Bool {
  beats.size == sounds.size
    and beats.size > 0
    and beats[0].number == 0
    and (every i in 0..beats.size { beats[i].sound() == sounds[i] })
    and every i in 1..beats.size { fits(beats[i], beats[..i], rhythm) }
}

// Puts the sounds, which are in order of time, into stretches. Any that it leaves out are noise.
pub fn split(sounds: [Sound], rhythm: Rhythm) -> List<Stretch> {
  claim if is_in_order(sounds) { are_made_of(result, sounds) }

  // It doesn't split a steady watch's beats, or leave any out.
  claim every beats: [Beat] {
    if are_steady(beats, sounds, rhythm) { result.size == 1 and result[0].beats == beats }
  }

  first = sounds.first() else return []
  var stretches = List<Stretch>(), current = Stretch.new(first, rhythm)
  for at in 1..sounds.size {
    invariant if is_in_order(sounds) {
      are_made_of(stretches, sounds)
        and is_made_of(current, sounds)
        and current.last().line <= sounds[at - 1].line
        and every part in stretches { part.last().line < current.beats[0].line }
    }

    invariant current.rhythm == rhythm
    invariant every beats: [Beat] {
      if are_steady(beats, sounds, rhythm) { stretches.size == 0 and current.beats == beats[..at] }
    }

    current.add(sounds[at]) catch _ {
      if not current.resumes_in(sounds[at..]) {
        stretches.push(replace(edit current, Stretch.new(sounds[at], rhythm)))
      }
    }
  }

  stretches.push(current)
  stretches
}

fn Stretch.pieces(self, wrap_time: Nanos) -> List<Stretch> {
  claim has_gaps_under(result, wrap_time)
  claim every sounds: [Sound] {
    if is_made_of(self, sounds) {
      are_made_of(result, sounds) and lie_within(result, @beats[0].line, @last().line)
    }
  }

  var pieces = List<Stretch>(), current = Stretch.new(@beats[0].sound(), @rhythm)
  for at in 1..@beats.size {
    invariant current.last().time == @beats[at - 1].time and current.rhythm == @rhythm
    invariant current.last().line == @beats[at - 1].line
    invariant every sounds: [Sound] {
      if is_made_of(self, sounds) {
        are_made_of(pieces, sounds)
          and is_made_of(current, sounds)
          and @beats[0].line <= current.beats[0].line
          and lie_within(pieces, @beats[0].line, current.beats[0].line - 1)
      }
    }

    (before, beat) = (@beats[at - 1], @beats[at])
    if is_whole_wrap(before, beat, wrap_time) {
      pieces.push(replace(edit current, Stretch.new(beat.sound(), @rhythm)))
    } else {
      current.push(Beat { ..beat, number: current.last().number + beat.number - before.number })
    }
  }

  pieces.push(current)
  pieces
}

// Whether each beat of each stretch comes less than `limit` after the one before.
pub spec fn has_gaps_under(stretches: [Stretch], limit: Int) -> Bool {
  every part in stretches {
    every i in 1..part.beats.size { part.beats[i].time - part.beats[i - 1].time < limit }
  }
}

fn Stretch.has_whole_wrap(self, wrap_time: Nanos) -> Bool {
  for at in 1..@beats.size {
    if is_whole_wrap(@beats[at - 1], @beats[at], wrap_time) { return true }
  }

  false
}

// Splits the stretches wherever a gap is a whole wrap or more. That's left until the beats have
// been found, so that the counter's size can't affect which they are.
pub fn cut_at_wraps(take stretches: List<Stretch>, wrap_time: Nanos) -> List<Stretch> {
  claim if has_gaps_under(old stretches, wrap_time) { identical(result, old stretches) }
  claim has_gaps_under(result, wrap_time)
  claim every sounds: [Sound] {
    if are_made_of(old stretches, sounds) { are_made_of(result, sounds) }
  }

  if not stretches.any(part => part.has_whole_wrap(wrap_time)) { return stretches }
  var pieces = List<Stretch>()
  for at, part in stretches {
    invariant has_gaps_under(pieces, wrap_time)
    invariant every sounds: [Sound] {
      if are_made_of(stretches, sounds) {
        are_made_of(pieces, sounds) and every piece in pieces {
          at > 0 and piece.last().line <= stretches[at - 1].last().line
        }
      }
    }

    pieces.append(part.pieces(wrap_time))
  }

  pieces
}

// If the stretch's sounds were really the watch's beats `true_numbers`, and the watch stayed within
// what gap.count allows for, then the stretch has numbered them all rightly.
pub proof fn ticks_and_tocks_never_trade_places(stretch: Stretch, true_numbers: [Size], at: Size) {
  require true_numbers.size == stretch.beats.size, at < true_numbers.size
  require every i in 1..true_numbers.size {
    could_be(
      stretch.beats[i].time - stretch.beats[i - 1].time,
      true_numbers[i] - true_numbers[i - 1],
      stretch.rhythm.beat,
    )
  }

  claim stretch.beats[at].number == true_numbers[at] - true_numbers[0]
  decreases at

  if at > 0 {
    ticks_and_tocks_never_trade_places(stretch, true_numbers, at - 1)
  }
}
