// Puts an analysis into words.
import ./analysis { Analysis, Measurement }
import ./beat_error { BeatError }
import ./beat_log { Reading }
import ./comparison { Comparison }
import ./rate { Rate }
import ./setup { Nanos, Setup, nanos_per_second }
import ./stretch { Beat, Doubt }
import ./summary { Figures, Row }
import ./timing { TimedSitting, Timing }
import ./tolerance { Judgment }

const max_noise_lines_shown = 10

// A counter that wraps sooner than this could do so while the sensor has lost the watch.
const short_wrap = 60 * nanos_per_second

fn seconds(time: Nanos) -> Text {
  ms = (time + 500_000) / 1_000_000
  "{ms / 1000}.{Int(ms % 1000).zero_pad(3)} s"
}

expect seconds(1_049_500_000) == "1.050 s"

fn gain_text(rate: Rate) -> Text {
  sign = if rate.gain > 0 { "+" } else { "" }
  "{sign}{rate.gain} s/day, give or take {rate.margin}"
}

fn rate_text(rate: Rate) -> Text { "{gain_text(rate)} ({rate.verdict().words})" }

fn beat_error_text(error: BeatError) -> Text { "{error.size} ms, give or take {error.margin}" }

fn stretch_text(number: Int, stretch: Measurement) -> Text {
  lines = "lines {stretch.first.line} to {stretch.last.line}"
  beat_error = if stretch.beat_error is some(error) {
    beat_error_text(error)
  } else {
    "not measured: too few ticks and tocks in a row"
  }

  """
    Stretch {number}: {lines}, {seconds(stretch.last.time - stretch.first.time)}
      rate        {rate_text(stretch.rate)}
      beat error  {beat_error}
      beats       {stretch.heard} heard, {stretch.missed()} missed
    """
}

fn gap_text(before: Beat, after: Beat, doubt: Doubt) -> Text {
  reason = match doubt {
    :too_long(fewest, most) => "It could be anything from {fewest} to {most} beats."
    :out_of_step => "The beats after it are out of step with those before."
    :whole_wrap => "It's a whole wrap of the counter or more, so a reading in it may be garbled."
  }

  """
    Ambiguous gap: lines {before.line} to {after.line}, {seconds(after.time - before.time)}
      {reason}
      It wasn't counted, and each side is measured separately.
    """
}

fn noise_text(lines: [Int]) -> Text {
  shown = lines.first_items(max_noise_lines_shown).map(line => "{line}").join(", ")
  more = if lines.size > max_noise_lines_shown { ", ..." } else { "" }
  label = if lines.size == 1 { "line" } else { "lines" }
  "Ignored {lines.size.with_noun("reading")} as noise: {label} {shown}{more}"
}

// Returns none if no readings were left out.
fn left_out_text(readings: [Reading], reason: Str) -> Text? {
  first = try readings.first()
  last = try readings.last()
  lines = if readings.size == 1 { "line {first.line}" } else { "lines {first.line} to {last.line}" }
  "Left out {readings.size.with_noun("reading")} {reason}: {lines}"
}

fn analysis_text(found: Analysis) -> Text {
  var paragraphs = List<Text>()
  for at, stretch in found.measurements {
    if stretch.doubt_before is some(doubt) {
      paragraphs.push(gap_text(found.measurements[at - 1].last, stretch.first, doubt))
    }

    paragraphs.push(stretch_text(at + 1, stretch))
  }

  if not found.noise_lines.is_empty() { paragraphs.push(noise_text(found.noise_lines)) }
  paragraphs.join("\n\n")
}

pub fn text(timed: Timing) -> Text {
  var paragraphs = List<Text>()
  if left_out_text(timed.settling, "while settling") is some(left_out) { paragraphs.push(left_out) }
  paragraphs.push(match timed.outcome {
    :measured(found) => analysis_text(found)
    :refused(refusal) => "Not measured: {refusal.message}"
  })

  paragraphs.join("\n\n") + "\n"
}

fn figures_text(figures: Figures) -> Text {
  beat_error = figures.stretch.beat_error.map(error => beat_error_text(error)) else "not measured"
  shown = "{gain_text(figures.stretch.rate)}; beat error {beat_error}"
  if figures.stretches == 1 { return shown }
  "{shown}; from stretch {figures.number} of {figures.stretches}"
}

fn summary_text(rows: [Row]) -> Text {
  width = rows.map(row => row.name.size).max() else panic("a log with positions has a row")
  var lines = "Summary\n"
  for row in rows {
    shown = row.figures.map(figures => figures_text(figures)) else "not measured"
    lines.add("  {row.name.pad_end(width)}  {shown}\n")
  }

  lines
}

fn comparison_text(compared: Comparison, rows: Size) -> Text {
  spread = compared.spread
  verdict = spread.extremes.map(names => "fastest {names.fastest}, slowest {names.slowest}")
    else "no clear difference"

  """
    Over {compared.positions} of {rows} positions
      mean rate   {rate_text(compared.mean)}
      spread      {spread.size} s/day, give or take {spread.margin} ({verdict})

    """
}

// The report of a log with positions.
pub fn positions_text(unplaced: [Reading], sittings: [TimedSitting], rows: [Row]) -> Text {
  var sections = List<Text>()
  if left_out_text(unplaced, "before the first position") is some(left_out) {
    sections.push("{left_out}\n")
  }

  for sitting in sittings {
    sections.push("Position {sitting.name} (line {sitting.line})\n\n{text(sitting.timing)}")
  }

  sections.push(summary_text(rows))
  if summary.compare(rows) is some(compared) { sections.push(comparison_text(compared, rows.size)) }
  sections.join("\n")
}

// What goes after the rest of the report, if a tolerance was given.
pub fn ending(judgment: Judgment) -> Text {
  answer: Text = match judgment.answer {
    :yes => "yes"
    :no(name, verdict) => "no, {name} is {verdict.words}"
    :cannot_tell => "can't tell"
  }

  "\nWithin {judgment.limit} s/day: {answer}\n"
}

// Warns when a wrap could be hiding in the log: the counter wraps often, and the sensor has gaps.
pub fn wrap_caution(timed: Timing, setup: Setup) -> Text? {
  :measured(found) = timed.outcome else return none
  has_gaps = found.measurements.any(each => each.missed() > 0 or each.doubt_before is not none)
  if not has_gaps or setup.wrap_time() >= short_wrap { return none }
  "the counter wraps every {seconds(setup.wrap_time())}, so these results assume that the sensor "
    + "was never silent for that long"
}
