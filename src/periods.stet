// Stretches of time, and how to read them from options and from the names of backups.
import time
import zone

// In seconds since 1970. `end` is the first second that isn't part of it.
pub data Period { start: Int, end: Int } where start < end

// When something happened, compared with the accident.
pub type Era = before | during | after

pub fn Period.era_of_second(self, second: Int) -> Era {
  claim (result == :before) == (second < @start)
  claim (result == :after) == (second >= @end)

  if second < @start { :before } else if second < @end { :during } else { :after }
}

// A period that overlaps this one at all counts as during it.
pub fn Period.era_of(self, other: Period) -> Era {
  claim (result == :before) == (other.end <= @start)
  claim (result == :after) == (other.start >= @end)

  if other.end <= @start { :before } else if other.start < @end { :during } else { :after }
}

// In a shape, # stands for a digit. The longest shapes come first.
const date_shapes: List<Text> = ["####-##-##", "########"]
const time_shapes: List<Text> = ["##:##:##", "##-##-##", "######", "##:##", "##-##", "####"]
const full_offset_shapes: List<Text> = ["##:##", "####"]
const offset_shapes: List<Text> = ["##:##", "##-##", "####", "##"]
const letters = ascii_set_where(byte => byte.is_letter())
const decimal_digits = ascii_set("0123456789")

fn starts_with_shape(text: [u8], shape: [u8]) -> Bool {
  for at, symbol in shape {
    byte = text.get(at) else return false
    fits = if symbol == '#' { byte.is_digit() } else { byte == symbol }
    if not fits { return false }
  }

  text.get(shape.size) is not some('0'..='9')
}

// The digits of a shape, two at a time, and the text that follows it.
type Pairs { values: List<Int>, rest: [u8] }

fn read_pairs(text: [u8], shapes: [Text]) -> Pairs? {
  for shape in shapes {
    if not starts_with_shape(text, shape) { continue }
    digits = text[..shape.size].filter(byte => byte.is_digit()).map(byte => Int(byte - '0'))
    values = digits.chunks(2).map(pair => pair[0] * 10 + pair[1])
    return Pairs { values, rest: text[shape.size..] }
  }

  none
}

// Returns what follows `word`, if `text` begins with it in either case, perhaps after a separator.
fn after_word(text: [u8], word: Literal) -> [u8]? {
  start = if text is [' ' | '_' | '-', ..] { 1 } else { 0 }
  end = text.skip(start, letters)
  if text[start..end].equals_no_case_ascii(word) { text[end..] } else { none }
}

// Takes any AM or PM into account, and returns the hour of the day and the text that follows.
fn read_half_day(hour: Int, text: [u8]) -> (Int, [u8]) {
  if 1 <= hour <= 12 {
    if after_word(text, "AM") is some(rest) { return (hour % 12, rest) }
    if after_word(text, "PM") is some(rest) { return (hour % 12 + 12, rest) }
  }

  (hour, text)
}

// Reads +01:00, -0500 or +03, if some place could have that offset. With `may_be_dash`, -01 is
// taken for a counter.
fn read_signed_offset(text: [u8], may_be_dash: Bool) -> (Int, [u8])? {
  sign = try text.first()
  if sign is not '+' | '-' { return none }
  shapes = if sign == '-' and may_be_dash { full_offset_shapes } else { offset_shapes }
  pairs = try read_pairs(text[1..], shapes)
  minutes = pairs.values.get(1) else 0
  east = (pairs.values[0] * 60 + minutes) * if sign == '+' { 1 } else { -1 }
  if minutes is 0 | 15 | 30 | 45 and -12 * 60 <= east <= 14 * 60 {
    (east * 60, pairs.rest)
  } else {
    none
  }
}

// Reads Z, UTC, GMT+01 or a signed offset, and returns the seconds east of UTC and the text that
// follows.
fn read_offset(text: [u8], may_be_dash: Bool) -> (Int, [u8])? {
  if text is ['Z', ..] { return (0, text[1..]) }
  if (after_word(text, "UTC") else after_word(text, "GMT")) is some(rest) {
    return if rest is ['+' | '-', '0'..='9', ..] {
      read_signed_offset(rest, false)
    } else {
      (0, rest)
    }
  }

  if text is [' ' | '_', ..] { return read_signed_offset(text[1..], false) }
  read_signed_offset(text, may_be_dash)
}

// Returns what follows a fraction of a second, such as .250 or the -250 of -250Z, or all of `text`
// if there's none.
fn after_fraction(text: [u8]) -> [u8] {
  if text is not ['.' | ',' | '-', '0'..='9', ..] { return text }
  rest = text[text.skip(1, decimal_digits)..]
  if text[0] == '-' and rest is not ['Z', ..] { text } else { rest }
}

type Reading { period: Period, rest: [u8] }

// Reads what follows the date in 2027-01-05T14:30.
fn read_time(date: time.Date, text: [u8], local: zone.Zone) -> Reading? {
  if text.first() is not some('T' | '_' | ' ' | '-') { return none }
  pairs = try read_pairs(text[1..], time_shapes)
  second = pairs.values.get(2)
  after_digits = if second is none { pairs.rest } else { after_fraction(pairs.rest) }
  (hour, after_clock) = read_half_day(pairs.values[0], after_digits)
  clock = try time.TimeOfDay.of(hour, pairs.values[1], second else 0)
  length = if second is none { 60 } else { 1 }
  has_colons = starts_with_shape(text[1..], "##:##")
  if read_offset(after_clock, not has_colons) is some((offset, rest)) {
    start = date.at(clock).seconds() - offset
    return Reading { period: Period { start, end: start + length }, rest }
  }

  // When the clocks change, a local time can mean either of two instants, so this covers both.
  (first, last) = match local.to_moment(zone.LocalTime { date, time: clock }) {
    :unique(only) => (only, only)
    :ambiguous(earlier, later) | :skipped(earlier, later) => (earlier, later)
  }

  Reading {
    period: Period { start: first.seconds(), end: last.seconds() + length },
    rest: pairs.rest,
  }
}

fn read_period(text: [u8], local: zone.Zone) -> Reading? {
  pairs = try read_pairs(text, date_shapes)
  year = pairs.values[0] * 100 + pairs.values[1]
  date = try time.Date.of(year, pairs.values[2], pairs.values[3])
  if read_time(date, pairs.rest, local) is some(reading) { return reading }
  start = local.start_of_day(date).seconds()
  end = local.start_of_day(try date.plus_days(1)).seconds()
  if start >= end { return none }  // A zone that crosses the date line skips a day.
  Reading { period: Period { start, end }, rest: pairs.rest }
}

// Returns the whole day, minute or second that `text` names.
pub fn parse(text: Str, local: zone.Zone) -> Period? {
  reading = try read_period(text, local)
  if reading.rest.is_empty() { reading.period } else { none }
}

// Like `parse`, for the first date in a name such as daily-2027-01-04_0200.
pub fn find_in(name: [u8], local: zone.Zone) -> Period? {
  for at in 0..name.size {
    if at > 0 and name[at - 1].is_digit() { continue }
    if read_period(name[at..], local) is some(reading) { return reading.period }
  }

  none
}
