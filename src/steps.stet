// Finds the steps that the readings come in, if the sensor is polled or is read in blocks.
//
// Such a sensor gives most cycles just the same length, and makes up the difference now and then by
// slipping a whole step. So it seems to have no jitter, and each slip looks like a jolt. What gives
// it away is that all the readings are a whole number of those slips apart.
import ./rhythm { Rhythm, median }
import ./scale { Scale }
import ./setup { Nanos }
import ./sound { Sound, first_near, without_echoes }

// Sounds that are further apart aren't compared.
const max_cycles_apart = 16

// With fewer, a jittery sensor's slips can fall near whole steps by chance.
const min_repeats_for_late_polls = 32

// How many more or fewer steps a cycle may have than the slips suggest.
const max_steps_out = 16

// The steps have to explain this many slips for each interval that they don't.
const slips_per_misfit = 4

// Two sounds that are nearly a whole number of cycles apart.
data Repeat {
  start: Nanos,
  end: Nanos,
  slip: Nanos,            // how far from that they are
  first_interval: Nanos,  // from the start to the very next burst
}

// What the log shows. An interval is the time from one sound to the next, whatever they were.
data Evidence { cycle: Nanos, repeats: List<Repeat>, intervals: List<Nanos> }

// How far from whole steps the intervals may be. Two in three have to be `near`, and fewer than
// `misfits` may be beyond `far`.
data Allowance { near: Nanos, far: Nanos, misfits: Int }

// A 64th of a beat is the longest step that's promised, and the slips only give its length roughly.
fn longest_step(scale: Scale) -> Nanos { scale.intended_beat / 60 }

// Late polls put single slips on both sides of the step, which is their median. So slips are
// gathered up to a quarter beyond the longest step.
fn longest_slip(scale: Scale) -> Nanos { scale.intended_beat / 48 }

// How far `time` is from the nearest multiple of `unit`.
fn off_by(time: Nanos, unit: Nanos) -> Nanos {
  over = time % unit
  min(over, unit - over)
}

// Leaves out each of `firsts` whose next sound comes within `limit`, since a clock's tick just
// before a beat would look like a slip. But if most are like that, the sensor only bounces.
fn uncrowded(take firsts: List<Sound>, heard: [Sound], limit: Nanos) -> List<Sound> {
  clear = firsts.filter(first => first_near(heard, first.time + 1 + limit / 2, limit / 2) is none)
  if 2 * clear.size > firsts.size { clear } else { firsts }
}

// The length of the cycles that don't slip. If the sensor hears only every third or fourth beat, a
// few cycles stand for one.
fn usual_cycle(sounds: [Sound], intended: Rhythm) -> Nanos? {
  for beats in rhythm.beats_in_span {
    spans = rhythm.common_spans(sounds, beats * intended.beat) else continue
    usual = median(spans)
    alike = spans.filter(span => (span - usual).abs() <= intended.jitter / 2)
    return alike.sum() / alike.size
  }

  none
}

// Each sound's next repeat, if it has one that slips by no more than `limit`.
fn repeats_in(sounds: [Sound], cycle: Nanos, limit: Nanos) -> List<Repeat> {
  var repeats = List<Repeat>()
  for at, sound in sounds {
    for later in sounds[at + 1..] {
      (start, end) = (sound.time, later.time)
      if end - start > max_cycles_apart * cycle + limit { break }
      if end - start < cycle - limit { continue }
      slip = off_by(end - start, cycle)
      if slip > limit { continue }

      // A clock's ticks repeat too, but never in the very next cycle.
      if end - start <= cycle + limit
          or first_near(sounds, start - cycle, limit) is not none
          or first_near(sounds, end + cycle, limit) is not none {
        repeats.push(Repeat { start, end, slip, first_interval: sounds[at + 1].time - start })
      }

      break
    }
  }

  repeats
}

// How far an interval is from a whole number of steps, at this many to the cycle.
fn Evidence.off_step(self, interval: Nanos, steps: i128) -> Nanos {
  off_by(interval * steps, @cycle) / steps
}

// Whether the intervals are whole numbers of steps.
fn Evidence.fits(self, steps: i128, slipped: [Repeat], allowed: Allowance) -> Bool {
  var not_near = 0, misfits = 0
  for interval in @intervals {
    off = @off_step(interval, steps)
    if off > allowed.near { not_near += 1 }
    if off > allowed.far { misfits += 1 }
    if misfits >= allowed.misfits or 3 * not_near > @intervals.size { return false }
  }

  // A change of rate makes each cycle slip too. But it's shared between the cycle's two intervals,
  // which puts them half a step out.
  halved = slipped.count(repeat => @off_step(repeat.first_interval, steps) > allowed.near)
  halved <= slipped.size / 2 + 1
}

// The most that the slips may scatter. By chance alone, they'd scatter by a quarter of a step.
fn max_scatter(step: Nanos, polls_may_be_late: Bool, resolution: Nanos) -> Nanos {
  if_late = step / 8
  if_punctual = step / 100 + resolution
  if polls_may_be_late { if_late } else { min(if_late, if_punctual) }
}

fn Allowance.new(step: Nanos, scatter: Nanos, slips: Size, resolution: Nanos) -> Allowance {
  // The scatter is a median, so twice it covers most intervals, and seven times it nearly all.
  most = 2 * scatter + resolution
  nearly_all = 7 * scatter + 3 * resolution

  // Nothing is ever over half a step out, so `far` has to stop short of that to rule anything out.
  under_half = 2 * step / 5
  Allowance {
    near: most,
    far: min(nearly_all, under_half),
    misfits: slips.ceil_div(slips_per_misfit),
  }
}

// Returns the step that's about `rough`, if the log bears it out.
fn Evidence.step_near(self, rough: Nanos, scale: Scale) -> Nanos? {
  slipped = @repeats.filter(repeat => 2 * repeat.slip > rough)

  // One jolt or stray can look like one slip. That's only taken for a step if it would split the
  // log, and if the polls are punctual.
  slips_twice = slipped[slipped.size - 1].start > slipped[0].end
  if not slips_twice and rough <= rhythm.intended(scale).jitter { return none }
  polls_may_be_late = slips_twice and @repeats.size >= min_repeats_for_late_polls

  // The scatter is how far a typical slip is from a whole number of steps.
  scatter = median(@repeats.map(repeat => off_by(repeat.slip, rough)))
  if scatter > max_scatter(rough, polls_may_be_late, scale.resolution) { return none }
  allowed = Allowance.new(rough, scatter, slipped.size, scale.resolution)

  // A cycle is a whole number of steps too, which gives their length far more finely.
  for away in 0..=max_steps_out {
    for steps in [@cycle / rough - away, @cycle / rough + 1 + away] {
      if @fits(steps, slipped, allowed) { return @cycle / steps }
    }
  }

  none
}

// Returns the step, or 0 if the sounds show none but those that are well within the least jitter.
// They have to be in order of time. No step is known yet, so the scale's resolution is one count.
pub fn find(heard: [Sound], scale: Scale) -> Nanos {
  intended = rhythm.intended(scale)
  sounds = uncrowded(without_echoes(heard, scale.intended_beat), heard, longest_slip(scale))
  cycle = usual_cycle(sounds, intended) else return 0
  repeats = repeats_in(sounds, cycle, longest_slip(scale))
  var slips = repeats.map(repeat => repeat.slip).filter(slip => slip > intended.jitter / 2)
  if slips.is_empty() { return 0 }

  intervals = List.filled_by(heard.size - 1, at => heard[at + 1].time - heard[at].time)
  evidence = Evidence {
    cycle,
    repeats,
    intervals: intervals.filter(interval => interval <= max_cycles_apart * cycle),
  }

  // A slip may be of several steps, so each size is tried, from the largest down. Those
  // that are over two thirds of the largest are taken to be of one size.
  while slips.max() is some(largest) {
    rough = median(slips.filter(slip => 3 * slip > 2 * largest))
    if rough <= longest_step(scale) and evidence.step_near(rough, scale) is some(step) {
      return step
    }

    slips.retain(slip => 3 * slip <= 2 * largest)
  }

  0
}
