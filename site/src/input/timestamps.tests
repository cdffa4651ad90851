fn shown(text: Str, is_day_first: Bool = false) -> Text {
  "{read_time(text, is_day_first) else return "refused"}"
}

test "the usual ways to write a time all mean the same moment" {
  text = each(
    "2026-12-03T14:05:00Z",
    "2026-12-03T15:05:00+01:00",
    "2026-12-03 14:05",
    "2026-12-03 14:05:00 UTC",
    "1796306700",
    "1796306700000",
    "1796306700000000",
    "2026/12/3 14:05",
    "12/3/2026 2:05 PM",
    "12/3/26, 2:05:00pm",
  )
  expect shown(text) == "2026-12-03T14:05:00.000Z"
}

expect shown("3.12.2026 9:05", is_day_first: true) == "2026-12-03T09:05:00.000Z"
expect shown("12/3/2026 12:05 AM") == "2026-12-03T00:05:00.000Z"
expect shown("12/3/2026 12:05 PM") == "2026-12-03T12:05:00.000Z"
expect shown("1796306700.25") == "2026-12-03T14:05:00.250Z"

test "what isn't clearly a time is refused" {
  text = each(
    "",
    "time",
    "42",
    "20261203",
    "202612031405",
    "2026-12-03",
    "14:05",
    "2026-02-30 10:00",
    "13/13/2026 10:00",
    "12/3/2026 13:05 PM",
    "-179630670",
    "12/3/2026 9:05:00.123456+01:00",
    "1796306700.123456 EST",
  )
  expect shown(text) == "refused"
}

test "no text can crash the reader of times" (text: Text, is_day_first: Bool) {
  _ = read_time(text, is_day_first)
}

expect day_and_month("25/3/2026 10:00") == (25, 3) and day_and_month("2026-03-25 10:00") is none

test "two times in the same millisecond aren't taken for a tie" {
  text = each(
    "2026-12-03 14:05:00.123456 UTC",
    "2026-12-03T15:05:00.123456789+01:00",
    "1796306700.123456",
    "1796306700123.456",
    "1796306700123456",
  )
  expect shown(text) == "2026-12-03T14:05:00.123456Z"
}

type Day = Int where 1 <= it <= 28
type Month = Int where 1 <= it <= 12
type Hour = Int where 0 <= it <= 23
type Sixtieth = Int where 0 <= it <= 59

test "any time reads the same, however it's written" (
  years: Sixtieth,
  month: Month,
  day: Day,
  hour: Hour,
  minute: Sixtieth,
  second: Sixtieth,
) {
  year = 2002 + years
  date = "{year}-{month.zero_pad(2)}-{day.zero_pad(2)}"
  rest = "{minute.zero_pad(2)}:{second.zero_pad(2)}"
  iso = "{date}T{hour.zero_pad(2)}:{rest}.000Z"
  seconds = (time.parse(iso) else panic("this is RFC 3339")).seconds()
  twelve_hour = "{(hour + 11) % 12 + 1}:{rest} {if hour < 12 { "AM" } else { "PM" }}"
  for text in [
    iso,
    "{date} {hour.zero_pad(2)}:{rest}",
    "{year}/{month}/{day} {hour}:{rest}",
    "{seconds}",
    "{seconds}000",
    "{seconds}000000",
  ] {
    expect shown(text) == iso and shown(text, is_day_first: true) == iso
  }

  expect shown("{month}/{day}/{(year - 2000).zero_pad(2)} {twelve_hour}") == iso
  expect shown("{day}.{month}.{year} {hour}:{rest}", is_day_first: true) == iso
}

test "a spreadsheet's time may have a fraction of a second, or a narrow space before PM" {
  expect shown("2026-12-03 9:05:00.123") == "2026-12-03T09:05:00.123Z"
  expect shown("12/3/2026, 2:05:00\u{202f}PM") == "2026-12-03T14:05:00.000Z"
}

type Micros = Int where 0 <= it <= 999_999

test "any way to write the date goes with any way to write the clock" (hour: Hour, micros: Micros) {
  date = each("2026-12-03", "2026/12/3", "12/3/2026", "12/3/26,")
  rest = "05:09.{micros.zero_pad(6)}"
  space = each("", " ", "\u{a0}", "\u{202f}")
  for clock in [
    "{hour}:{rest}",
    "{hour.zero_pad(2)}:{rest}",
    "{(hour + 11) % 12 + 1}:{rest}{space}{if hour < 12 { "AM" } else { "PM" }}",
  ] {
    expect read_time("{date} {clock}", false)
      == Moment.from_seconds(1_796_256_000 + hour * 3600 + 5 * 60 + 9) + 1us * micros
  }
}
