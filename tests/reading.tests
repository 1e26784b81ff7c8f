// Compares `read_points` with a reader that shares no code with it. A score that's misread would
// be rounded before the final rating is, and no claim about `rate` could see that.

import ratings { Points, read_points }

fn is_digits(text: Str) -> Bool { text.bytes.all(byte => '0' <= byte <= '9') }

fn unsigned(text: Str) -> Str { text.strip_prefix("-") else text.trim_prefix("+") }

// Moves the point six places to the right, digit by digit, and refuses to drop anything but a zero.
fn model(text: Str) -> Points? {
  lowered = text.lower_ascii()
  (number, after_e) = lowered.cut('e')
  (whole, after_point) = unsigned(number).cut('.')
  fraction = after_point else ""
  exponent = after_e else "0"

  var digits = "{whole}{fraction}"
  if digits.is_empty() or not is_digits(digits) { return none }
  if not 1 <= unsigned(exponent).size <= 3 or not is_digits(unsigned(exponent)) { return none }

  shift = 6 + (try exponent.to_int()) - fraction.size
  for _ in 0..shift { digits.push('0') }
  for _ in shift..0 {
    if digits.pop() is some(dropped) and dropped != '0' { return none }
  }

  millionths = try "0{digits}".to_int()
  if number.starts_with("-") and millionths != 0 { return none }
  Points.units(millionths)
}

fn expect_model(text: Str) { expect (text, read_points(text)) == (text, model(text)) }

test "points are read exactly, or not at all" {
  expect read_points("87.25") == 87.25
  expect read_points("0.000001") == 0.000001
  expect read_points("9223372036854.775807") == Points.units(Int.max_value())
  expect read_points(each("", "high", "-1", "0.0000001", "9223372036854.775808")) is none
}

test "a number isn't cut short at a comma, or at anything else" {
  expect read_points(each("87,5", "87,", "1,000", "87.5,", "87 5", "87.5.1", "87%", "87½")) is none
  expect read_points(each(" 87", "87 ", "87\n", "1_000", "175/2", "0x10", "８７", "nan")) is none
}

test "a seventh place is refused, and not rounded" {
  expect read_points(each("69.9999995", "70.0000001", "-0.0000001", "1e-7")) is none
  expect read_points("69.9999990") == 69.999999
}

test "the other spellings of a number have its value" {
  expect read_points(each("+87.5", "087.50", "8.75e1", "875E-1", "87.5000000000")) == 87.5
  expect read_points(each("0", "-0", "0.", ".0")) == 0
}

test "an exponent has up to three digits" {
  expect read_points("1e002") == 100
  expect read_points("1e0002") is none
}

fn expect_model_from(start: Str, more: Int) {
  expect_model(start)
  if more == 0 { return }
  for next in "057.,+-e ".chars { expect_model_from("{start}{next}", more - 1) }
}

test "every short text matches the model" { expect_model_from("", 5) }

test "a number with any stray character matches the model" {
  number = each("87", "87.25", "0.000001", "8.75e1", "9223372036854.775807")
  for code in 0..=255 {
    for at in 0..=number.size { expect_model("{number[..at]}{Char(u8(code))}{number[at..]}") }
  }
}

type Digit = Int where 0 <= it <= 9
type Exponent = Int where -20 <= it <= 20

fn spelled(digits: [Digit]) -> Text { digits.map(digit => "{digit}").join("") }

test "numbers of any length match the model" (
  whole: List<Digit>,
  fraction: List<Digit>,
  exponent: Exponent,
) {
  expect_model(spelled(whole))
  expect_model("{spelled(whole)}.{spelled(fraction)}")
  expect_model("{spelled(whole)}.{spelled(fraction)}e{exponent}")
}
