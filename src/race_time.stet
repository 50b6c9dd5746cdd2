// Reads and prints times such as 2:41:07.35. All times in this program count milliseconds.

// What a clock shows, which is under 1,000 hours.
pub type Reading = Int where 0 <= it < 3_600_000_000

// Reads H:MM:SS, with up to three decimals.
pub fn parse(text: Str) -> Reading? { Reading.of(try parse_span(text, hour_digits: 3)) }

// Reads a time on the race clock as `show` prints it. A press may be before the gun, or the
// timer's offset may take it past 999 hours.
pub fn parse_shown(text: Str) -> Int? {
  span = try parse_span(text.trim_prefix("-"), hour_digits: 4)
  if text.starts_with("-") { -span } else { span }
}

fn parse_span(text: Str, hour_digits: Size) -> Int? {
  (whole, fraction) = text.cut('.')
  [hours, minutes, seconds] = whole.split(':').list() else return none
  if hours.size > hour_digits { return none }
  total = (Int(try hours.parse_digits(10)) * 60 + try parse_sixtieths(minutes)) * 60
    + try parse_sixtieths(seconds)
  total * 1000 + try parse_fraction(fraction else "0")
}

fn parse_sixtieths(digits: Str) -> Int? {
  number = try digits.parse_digits(10)
  if digits.size == 2 and number < 60 { Int(number) } else { none }
}

fn parse_fraction(digits: Str) -> Int? {
  if not (1 <= digits.size <= 3) { return none }
  Int(try digits.pad_end(3, '0').parse_digits(10))
}

pub fn show(time: Int) -> Text {
  sign = if time < 0 { "-" } else { "" }
  seconds = time.abs() / 1000
  whole = "{seconds / 3600}:{(seconds / 60 % 60).zero_pad(2)}:{(seconds % 60).zero_pad(2)}"
  "{sign}{whole}.{(time.abs() % 1000).zero_pad(3)}"
}

test "a time has up to three decimals" {
  expect parse("2:41:07") == 9_667_000
  expect parse("02:41:07.3") == 9_667_300
  expect parse("0:00:00.035") == 35
  expect parse("999:59:59.999") == 3_599_999_999
}

test "a time that isn't H:MM:SS with up to three decimals is refused" {
  expect parse(each("", "41:07", "2:60:00", "2:00:60", "2:1:07", "-1:00:00", ":00:00")) is none
  expect parse(each("1000:00:00", "2:41:07.", "2:41:07.1234", "2:41:07.-1", "1:2:41:07")) is none
}

test "a time reads back as it was printed" (time: Reading) { expect parse(show(time)) == time }

test "any press's time on the race clock reads back as it was printed" (
  press: Reading,
  offset: Reading,
) {
  time = each(press + offset, press - offset)
  expect parse_shown(show(time)) == time
}

expect show(-61_005) == "-0:01:01.005"
