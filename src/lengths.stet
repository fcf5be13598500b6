// Reads and writes a length of time, such as `45s`, `2m` or `1m30s`.
import ./tokens { Tokens }

pub const longest = 60 * 60

// In seconds.
pub type Length = Int where 1 <= it <= longest

const wanted = "a length from 1s to 60m, such as 45s, 2m or 1m30s"

pub fn read(edit input: Tokens) -> Length {
  length = input.word(wanted, parse)

  // The length has a space in it, as in `1m 30s`.
  if is_next(input) { fail input.unexpected(wanted) }
  length
}

pub fn read_if_given(edit input: Tokens) -> Length? {
  if is_next(input) { read(edit input) } else { none }
}

// No keyword begins with a digit, so a word that does is meant as a length.
fn is_next(input: Tokens) -> Bool { input.peek() is :word(word) and word[0].is_digit() }

fn parse(word: Str) -> Length? {
  (minutes, rest) = if word.cut('m') is (before, some(after)) {
    (before, after)
  } else {
    ("0", word)
  }

  seconds = if rest.is_empty() { "0" } else { try rest.strip_suffix("s") }
  Length.of(try parse_count(minutes) * 60 + try parse_count(seconds))
}

// A larger number is out of range in either unit.
fn parse_count(digits: Str) -> Int? { u16.of(try digits.to_u64()).map(count => Int(count)) }

pub fn describe(seconds: Size) -> Text {
  if seconds < 60 { return "{seconds}s" }
  if seconds % 60 == 0 { "{seconds / 60}m" } else { "{seconds / 60}m{seconds % 60}s" }
}
