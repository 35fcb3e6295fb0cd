// The log's format: each line has a counter reading in decimal, or names a position. A # starts a
// comment.
import ./counter { Capacity }

pub data Reading { line: Int, count: u64 }

pub type Entry = reading(count: u64) | position(name: Text)

const keyword = "position"
const max_name_size = 24

// Whether each reading is from a later line than those before it.
pub spec fn is_in_order(readings: [Reading]) -> Bool {
  every j in 0..readings.size {
    every i in 0..j { readings[i].line < readings[j].line }
  }
}

// To lose a reading is only to miss a beat, but to lose a position would join two sittings.
pub table Problem | stops_run: Bool | message: Str {
  not_a_number    | false           | "expected one whole number, in decimal digits"
  too_large       | false           | "the reading is too large for the counter"
  bad_name        | true            | "a position needs a name of 1 to 24 printable ASCII characters"
  mistyped        | true            | "write a position in lower case, on a line of its own, as in `position dial up`"
}

// Whether the first word of this trimmed text is `position`.
spec fn marks_position(text: [u8]) -> Bool {
  text.starts_with("position") and (text.size == 8 or text[8].is_space())
}

// Whether the word `position` starts here, in any mix of capitals and with no letter next to it.
spec fn is_word_at(text: [u8], at: Int) -> Bool {
  0 <= at <= text.size - 8
    and (every i in 0..8 { text[at + i].lower_ascii() == "position"[i] })
    and (at == 0 or not text[at - 1].is_letter())
    and (at + 8 == text.size or not text[at + 8].is_letter())
}

// Whether the line has that word outside its comment.
pub spec fn has_the_word(line: [u8]) -> Bool {
  text = line.cut('#').0.trim()
  any at in 0..text.size { is_word_at(text, at) }
}

spec fn is_name(text: [u8]) -> Bool {
  1 <= text.size <= 24 and every byte in text { 0x20 <= byte <= 0x7e }
}

fn mentions_position(text: [u8]) -> Bool {
  claim result == any at in 0..text.size { is_word_at(text, at) }

  for at in 0..=text.size - keyword.size {
    end = at + keyword.size
    if text[at..end].equals_no_case_ascii(keyword)
        and (at == 0 or not text[at - 1].is_letter())
        and (end == text.size or not text[end].is_letter()) {
      return true
    }
  }

  false
}

fn parse_name(text: [u8]) -> Text {
  if text.is_empty() or text.size > max_name_size { fail Problem.bad_name }
  if not text.all(byte => byte is ' '..='~') { fail Problem.bad_name }
  text.utf8() else panic("ASCII is UTF-8")
}

// Returns none if the line is blank or only a comment.
pub fn parse_line(line: [u8], capacity: Capacity) -> Entry? {
  claim if succeeds and result is some(:reading(count)) { count < capacity }

  // A line gives a reading if, and only if, it's just the digits of one that the counter can show.
  // It gives a position if, and only if, it's that word and a name.
  spec text = line.cut('#').0.trim()
  spec is_number = text.size > 0 and every byte in text { '0' <= byte <= '9' }
  claim if text.size == 0 {
    succeeds and result is none
  } else if marks_position(text) {
    if is_name(text[8..].trim()) {
      succeeds and result is some(:position(name)) and name.bytes == text[8..].trim()
    } else {
      fails :bad_name
    }
  } else if not is_number {
    if has_the_word(line) { fails :mistyped } else { fails :not_a_number }
  } else if parsed_int(text) is some(number) and number < capacity {
    succeeds and result is some(:reading(count)) and count == number
  } else {
    fails :too_large
  }

  // A line with the word is never passed over.
  claim if has_the_word(line) {
    fails :bad_name | :mistyped or (succeeds and result is some(:position(_)))
  }

  content = line.cut('#').0.trim()
  if content.is_empty() { return none }
  if content.strip_prefix(keyword) is some(rest) and (rest.is_empty() or rest[0].is_space()) {
    return :position(parse_name(rest.trim()))
  }

  if not content.all(byte => byte.is_digit()) {
    fail if mentions_position(content) { Problem.mistyped } else { Problem.not_a_number }
  }

  count = content.to_u64() else fail Problem.too_large
  if count >= capacity { fail Problem.too_large }
  :reading(count)
}

expect parse_line("0", 256) == :reading(0)
expect parse_line(" 0255\t# a comment", 256) == :reading(255)
expect parse_line("", 256) is none
expect parse_line("  # 12", 256) is none
expect parse_line("256", 256) fails :too_large
expect parse_line("18446744073709551615", counter.capacity(64)) == :reading(u64.max_value())
expect parse_line("18446744073709551616", counter.capacity(64)) fails :too_large
expect parse_line(each("-1", "+1", "1.5", "1 2", "0x10", "tick"), 256) fails :not_a_number
expect parse_line([0xff, 0], 256) fails :not_a_number

expect parse_line(" position \t dial  up # wound", 256) == :position("dial  up")
expect parse_line("position 12", 256) == :position("12")
expect parse_line("position {"~".repeat(24)}", 256) == :position("~".repeat(24))
expect parse_line("position {"~".repeat(25)}", 256) fails :bad_name
expect parse_line(each("position", "position#up", "position  # up"), 256) fails :bad_name
expect parse_line(each("position a\tb", "position é", "position \u{7f}"), 256) fails :bad_name

expect parse_line(
  each("Position up", "POSITION", "position:up", "12position up"),
  256,
) fails :mistyped

expect parse_line(each("new_position", "éposition up", "positions position"), 256) fails :mistyped

expect parse_line(
  each("positions", "reposition up", "postion up", "x # position"),
  256,
) fails :not_a_number

// A position's line, and the readings from there to the next one.
pub data Sitting { name: Text, line: Int, readings: List<Reading> = [] }

pub data BeatLog {
  unplaced: List<Reading> = [],  // those before the first position, or all if there's none
  sittings: List<Sitting> = [],
  has_malformed_lines: Bool = false,
}

pub fn BeatLog.add(edit self, line: Int, entry: Entry) {
  // A position begins an empty sitting, and a reading joins the latest. Nothing else changes.
  spec had = old @sittings
  claim match entry {
    :position(name) => @unplaced == old @unplaced and @sittings == had + [Sitting { name, line }]
    :reading(count) => @sittings.size == had.size
      and if had.last() is some(latest) {
        now = @sittings[had.size - 1]
        @unplaced == old @unplaced
          and @sittings[..had.size - 1] == had[..had.size - 1]
          and now.name == latest.name
          and now.line == latest.line
          and now.readings == latest.readings + [Reading { line, count }]
      } else {
        @unplaced == old @unplaced + [Reading { line, count }]
      }
  }

  match entry {
    :position(name) => @sittings.push(Sitting { name, line })
    :reading(count) => if edit @sittings.last() is some(sitting) {
      sitting.readings.push(Reading { line, count })
    } else {
      @unplaced.push(Reading { line, count })
    }
  }
}

// Whether the readings are in order, and from lines between these two.
spec fn lie_between(readings: [Reading], after: Int, before: Int) -> Bool {
  is_in_order(readings) and every reading in readings { after < reading.line < before }
}

// The line that a sitting begins at, or `end` if the log has no such sitting.
spec fn start_of(log: BeatLog, at: Int, end: Int) -> Int {
  if 0 <= at < log.sittings.size { log.sittings[at].line } else { end }
}

// Whether each sitting holds only readings from between its own line and the next sitting's, in
// order, in a log that stops before line `end`.
pub spec fn is_divided(log: BeatLog, end: Int) -> Bool {
  lie_between(log.unplaced, 0, start_of(log, 0, end)) and every i in 0..log.sittings.size {
    log.sittings[i].line < end
      and lie_between(log.sittings[i].readings, log.sittings[i].line, start_of(log, i + 1, end))
  }
}
