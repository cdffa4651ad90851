// Reads times as analytics tools and spreadsheets write them. One that has no zone is taken as UTC.
import time
import unicode
import zone

// `is_day_first` says whether 3/4/2026 is in April. A date with no time of day is refused, since it
// can't put pages in order.
pub fn read_time(text: Str, is_day_first: Bool) -> Moment? {
  if not text.has(':') { return read_unix(text) }
  bare = text.strip_suffix(" UTC") else text
  if zone.parse_iso8601(bare) is some(parsed) {
    local = parsed.local_time()

    // A local time leaves out what's below a millisecond, which may be all that orders two events.
    return parsed.moment() else (local.date.at(local.time) + 1us * (parsed.extra_nanos / 1000))
  }

  (date_text, some(clock_text)) = bare.cut(' ') else return none
  date = try read_date(date_text, is_day_first)
  (clock, micros) = try read_clock(clock_text)
  date.at(clock) + 1us * micros
}

// The first two numbers of a date whose year comes last, which may be the day and month either way.
pub fn day_and_month(text: Str) -> (Int, Int)? {
  (first, second, year) = try date_numbers(text.cut(' ').0)
  if first <= 31 and year >= 0 { (first, second) } else { none }
}

// The number of digits tells seconds from milliseconds and microseconds, for the years 2001 to
// 2286.
fn read_unix(text: Str) -> Moment? {
  (whole, micros) = try cut_fraction(text)
  number = try whole.parse_digits(10)
  match whole.size {
    10 => Moment.checked_from_micros(number * 1_000_000 + micros)
    13 => Moment.checked_from_micros(number * 1000 + micros / 1000)
    16 => Moment.checked_from_micros(number)
    else => none
  }
}

// The part of a number before its point, and the millionths that come after.
fn cut_fraction(text: Str) -> (Str, Int)? {
  (whole, fraction) = text.cut('.')
  digits = "{fraction else ""}000000"
  if not digits.bytes.all(byte => byte.is_digit()) { return none }
  (whole, try digits.first_bytes(6).parse_digits(10))
}

fn date_numbers(text: Str) -> (Int, Int, Int)? {
  evened = text.replace(",", "").replace(".", "/").replace("-", "/")
  [a, b, c] = evened.split('/').list() else return none
  (try a.parse_digits(10), try b.parse_digits(10), try c.parse_digits(10))
}

fn read_date(text: Str, is_day_first: Bool) -> time.Date? {
  (a, b, c) = try date_numbers(text)
  if a > 31 { return time.Date.of(a, b, c) }
  year = if c < 100 { 2000 + c } else { c }
  if is_day_first { time.Date.of(year, b, a) } else { time.Date.of(year, a, b) }
}

// Reads 9:05, 21:05:30.25 or 9:05 PM, as a time to the second and the microseconds after that.
fn read_clock(text: Str) -> (time.TimeOfDay, Int)? {
  lower = text.lower_ascii()
  is_afternoon = lower.ends_with("pm")
  twelve_hour = lower.strip_suffix("pm") else lower.strip_suffix("am")
  (hour_text, some(rest)) = unicode.trim(twelve_hour else lower).cut(':') else return none
  (minute_text, second_text) = rest.cut(':')
  var hour = try hour_text.parse_digits(10)
  if twelve_hour is not none {
    if not (1 <= hour <= 12) { return none }
    hour = hour % 12 + if is_afternoon { 12 } else { 0 }
  }

  (second, micros) = try cut_fraction(second_text else "0")
  (
    try time.TimeOfDay.of(hour, try minute_text.parse_digits(10), try second.parse_digits(10)),
    micros,
  )
}
