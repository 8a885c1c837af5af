import ./samples { number }

test "whole numbers, decimals and ratios are read exactly, and written in lowest terms" {
  (typed, written) = each(
    ("40", "40"),
    ("+007", "7"),
    ("-0", "0"),
    ("0.1", "1/10"),
    ("-2.50", "-5/2"),
    ("-.5", "-1/2"),
    ("3.", "3"),
    ("260/6", "130/3"),
    ("-12/4", "-3"),
    ("0/9", "0"),
    ("1.00000000000000000000000000001", "100000000000000000000000000001/1" + "0".repeat(29)),
  )
  expect "{number(typed)}" == written
}

test "anything else isn't a number" {
  expect parse(each("", "-", ".", "/", "1/", "/2", "1/0", "1/00", "1/-2", "1/2/3", "1.5/2")) is none
  expect parse(each("--1", "-+1", "++1", "1.2.3", ".-5", "1,5", "1e3", "1 2", "5W", "٣")) is none
}

test "a number may have any count of digits" {
  digits = "7".repeat(6000)
  expect "{number(digits)}" == digits
}

test "any text is refused, or reads back the same once it's written" (text: Text) {
  if parse(text) is some(value) { expect number("{value}").compare(value) == :equal }
}

test "an approximation has two places" {
  (typed, written) =
    each(("130/3", "43.33"), ("-2/3", "-0.67"), ("9.999", "10.00"), ("-1/300", "0.00"))
  expect number(typed).approximation() == written
  expect number("12/4").approximation() is none
}

test "an approximation that's halfway takes the even hundredth" {
  (typed, written) = each(("0.125", "0.12"), ("0.135", "0.14"), ("-0.125", "-0.12"))
  expect number(typed).approximation() == written
}

type Denominator = Int where 1 <= it <= 1000

// Writes a ratio of two Ints as a Fraction should be written.
fn reduced(above: Int, below: Int) -> Text {
  common = above.gcd(below) * below.sign()
  if below == common { "{above / common}" } else { "{above / common}/{below / common}" }
}

test "arithmetic agrees with the school rules" (x: i16, b: Denominator, y: i16, d: Denominator) {
  (a, c) = (Int(x), Int(y))
  (left, right) = (number("{a}/{b}"), number("{c}/{d}"))
  expect "{left.plus(right)}" == reduced(a * d + c * b, b * d)
  expect "{left.minus(right)}" == reduced(a * d - c * b, b * d)
  expect "{left.times(right)}" == reduced(a * c, b * d)
  if c != 0 { expect "{left.divided_by(right)}" == reduced(a * d, b * c) }
  expect (left.compare(right) == :less) == (a * d < c * b)
  expect (left.compare(right) == :greater) == (a * d > c * b)
}

test "an approximation is the nearest hundredth" (above: i16, below: Denominator) {
  rounded = number("{above}/{below}").approximation()
  expect (rounded is none) == (Int(above) % below == 0)
  if rounded is some(text) {
    expect text.cut('.') is (whole, some(places)) and not whole.is_empty() and places.size == 2
    expect text.replace(".", "").to_int() == Int(above).mul_div(100, below, :half_even)
  }
}

test "a decimal is exact, however the value was written" {
  (typed, written) = each(
    ("97.50", "97.5"),
    ("195/2", "97.5"),
    ("21/6", "3.5"),
    ("100.0", "100"),
    (".25", "0.25"),
    ("-0.50", "-0.5"),
    ("-0.0", "0"),
    ("0/7", "0"),
    ("-0.0000001", "-0.0000001"),
    ("1/1024", "0.0009765625"),
    ("1/3125", "0.00032"),
    ("12345678901234567890123.40", "12345678901234567890123.4"),
  )
  expect number(typed).decimal() == written
}

// The model is long division. With these denominators, a decimal that ends has at most 9 places.
fn by_long_division(above: Int, below: Denominator) -> Text? {
  var places = "", remainder = above.abs() % below
  while remainder != 0 {
    if places.size == 9 { return none }
    places.add_int(remainder * 10 / below)
    remainder = remainder * 10 % below
  }

  sign = if above < 0 { "-" } else { "" }
  "{sign}{above.abs() / below}{if places.is_empty() { "" } else { "." }}{places}"
}

test "a decimal agrees with long division" (above: i16) {
  for below in 1..=1000 {
    expect number("{above}/{below}").decimal() == by_long_division(above, below)
  }
}

test "a decimal ends after any count of twos and fives, unless there's another factor" (
  twos: u8,
  fives: u8,
) {
  below = Integer.from_int(2).pow(twos).mul(Integer.from_int(5).pow(fives))
  value = number("7/{below.mul_int(7)}")
  expect value.decimal() is some(text) and number(text).compare(value) == :equal
  expect number("1/{below.mul_int(7)}").decimal() is none
}

test "rounding takes the nearest hundredth, or the even one if it's halfway" {
  (typed, written) = each(
    ("40.125", "40.12"),
    ("-40.135", "-40.14"),
    ("70.1250001", "70.13"),
    ("99.999", "100"),
    ("55.104", "55.1"),
    ("-0.005", "0"),
    ("3/24", "0.12"),
  )
  expect number(typed).rounded().decimal() == written
}

test "a value whose decimal never ends isn't rounded" {
  expect "{number("220/3").rounded()}" == "220/3"
}
