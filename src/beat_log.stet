// The log's format: one counter reading on each line, in decimal. A # starts a comment.
import ./counter { Capacity }

pub data Reading { line: Int, count: u64 }

// Whether each reading is from a later line than those before it.
pub spec fn is_in_order(readings: [Reading]) -> Bool {
  every j in 0..readings.size {
    every i in 0..j { readings[i].line < readings[j].line }
  }
}

pub table Problem | message: Str {
  not_a_number    | "expected one whole number, in decimal digits"
  too_large       | "the reading is too large for the counter"
}

// Returns the line's reading, or none if the line is blank or only a comment.
pub fn parse_line(line: [u8], capacity: Capacity) -> u64? {
  claim if succeeds and result is some(count) { count < capacity }

  // A line gives a reading if, and only if, it's just the digits of one that the counter can show.
  spec text = line.cut('#').0.trim()
  spec is_number = text.size > 0 and every byte in text { '0' <= byte <= '9' }
  claim if text.size == 0 {
    succeeds and result is none
  } else if not is_number {
    fails :not_a_number
  } else if parsed_int(text) is some(number) and number < capacity {
    succeeds and result is some(count) and count == number
  } else {
    fails :too_large
  }

  digits = line.cut('#').0.trim()
  if digits.is_empty() { return none }
  if not digits.all(byte => byte.is_digit()) { fail Problem.not_a_number }
  count = digits.to_u64() else fail Problem.too_large
  if count >= capacity { fail Problem.too_large }
  count
}

expect parse_line("0", 256) == 0
expect parse_line(" 0255\t# a comment", 256) == 255
expect parse_line("", 256) is none
expect parse_line("  # 12", 256) is none
expect parse_line("256", 256) fails :too_large
expect parse_line("18446744073709551615", counter.capacity(64)) == u64.max_value()
expect parse_line("18446744073709551616", counter.capacity(64)) fails :too_large
expect parse_line(each("-1", "+1", "1.5", "1 2", "0x10", "tick"), 256) fails :not_a_number
expect parse_line([0xff, 0], 256) fails :not_a_number
