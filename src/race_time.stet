// Reads and prints times such as 2:41:07.35. All times in this program count milliseconds.

// What a clock shows, which is under 1,000 hours.
pub type Reading = Int where 0 <= it < 3_600_000_000

// Reads H:MM:SS, with up to three decimals.
pub fn parse(text: Str) -> Reading? {
  (whole, fraction) = text.cut('.')
  [hours, minutes, seconds] = whole.split(':').list() else return none
  if hours.size > 3 { return none }
  total = (Int(try hours.parse_digits(10)) * 60 + try parse_sixtieths(minutes)) * 60
    + try parse_sixtieths(seconds)
  Reading.of(total * 1000 + try parse_fraction(fraction else "0"))
}

fn parse_sixtieths(digits: Str) -> Int? {
  number = try digits.parse_digits(10)
  if digits.size == 2 and number < 60 { Int(number) } else { none }
}

fn parse_fraction(digits: Str) -> Int? {
  if not (1 <= digits.size <= 3) { return none }
  Int(try digits.pad_end(3, '0').parse_digits(10))
}

pub fn show(time: Int) -> Text {
  sign = if time < 0 { "-" } else { "" }
  seconds = time.abs() / 1000
  whole = "{seconds / 3600}:{(seconds / 60 % 60).zero_pad(2)}:{(seconds % 60).zero_pad(2)}"
  "{sign}{whole}.{(time.abs() % 1000).zero_pad(3)}"
}

test "a time has up to three decimals" {
  expect parse("2:41:07") == 9_667_000
  expect parse("02:41:07.3") == 9_667_300
  expect parse("0:00:00.035") == 35
  expect parse("999:59:59.999") == 3_599_999_999
}

test "anything else is refused" {
  expect parse(each("", "41:07", "2:60:00", "2:00:60", "2:1:07", "-1:00:00", ":00:00")) is none
  expect parse(each("1000:00:00", "2:41:07.", "2:41:07.1234", "2:41:07.-1", "1:2:41:07")) is none
}

test "a time reads back as it was printed" (time: Reading) { expect parse(show(time)) == time }

expect show(-61_005) == "-0:01:01.005"
