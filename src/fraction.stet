// Exact fractions of any size, so that no measurement is rounded and no sum overflows.
import big { Integer, Nat }
import system
import ./exact { Ratio }
import ./numerals

// Arithmetic doesn't reduce its results, since only a number that's printed needs that. So use
// `compare` to tell whether two fractions are equal.
pub type Fraction { numerator: Integer, denominator: Integer }
  claim @denominator.value() > 0

pub spec fn Fraction.value(self) -> Ratio {
  Ratio { above: @numerator.value(), below: @denominator.value() }
}

// Reads a whole number, a decimal or a ratio with an optional sign, such as 40, -2.5 or 130/3.
pub fn parse(text: Str) -> Fraction? {
  claim (result is none) == (numerals.meaning(text) is none)
  claim if result is some(number) { numerals.meaning(text) == number.value() }

  if text.strip_prefix("-") is some(rest) { return (try parse_unsigned(rest)).negated() }
  parse_unsigned(text.trim_prefix("+"))
}

fn parse_unsigned(text: Str) -> Fraction? {
  claim (result is none) == (numerals.unsigned_meaning(text) is none)
  claim if result is some(number) { numerals.unsigned_meaning(text) == number.value() }

  if text.cut('/') is (above, some(below)) {
    denominator = try parse_digits(below)
    if denominator.is_zero() { return none }
    return Fraction { numerator: try parse_digits(above), denominator }
  }

  (whole, after_point) = text.cut('.')
  places = after_point else ""
  Fraction {
    numerator: try parse_digits(whole + places),
    denominator: Integer.from_int(10).pow(places.size),
  }
}

fn parse_digits(text: Str) -> Integer? {
  (try Nat.parse_decimal(text, system.no_limit)).to_integer()
}

fn Fraction.negated(self) -> Fraction {
  Fraction { numerator: @numerator.neg(), denominator: @denominator }
}

pub type Order = less | equal | greater

pub fn Fraction.compare(self, other: Fraction) -> Order {
  claim (result is :less) == @value().is_below(other.value())
  claim (result is :equal) == @value().equals(other.value())

  sign = @numerator.mul(other.denominator).compare(other.numerator.mul(@denominator))
  if sign < 0 { :less } else if sign == 0 { :equal } else { :greater }
}

pub fn Fraction.plus(self, other: Fraction) -> Fraction {
  claim result.value() == @value().plus(other.value())

  Fraction {
    numerator: @numerator.mul(other.denominator).add(other.numerator.mul(@denominator)),
    denominator: @denominator.mul(other.denominator),
  }
}

pub fn Fraction.minus(self, other: Fraction) -> Fraction {
  claim result.value() == @value().minus(other.value())

  @plus(other.negated())
}

pub fn Fraction.times(self, other: Fraction) -> Fraction {
  claim result.value() == @value().times(other.value())

  Fraction {
    numerator: @numerator.mul(other.numerator),
    denominator: @denominator.mul(other.denominator),
  }
}

pub fn Fraction.divided_by(self, divisor: Fraction) -> Fraction {
  proved require divisor.value().above != 0
  claim result.value() == @value().divided_by(divisor.value())

  numerator = @numerator.mul(divisor.denominator)
  denominator = @denominator.mul(divisor.numerator)
  if denominator.negative {
    Fraction { numerator: numerator.neg(), denominator: denominator.neg() }
  } else {
    Fraction { numerator, denominator }
  }
}

fn Fraction.in_lowest_terms(self) -> Fraction {
  claim result.value().equals(@value())

  common = @numerator.magnitude.gcd(@denominator.magnitude).to_integer()
  Fraction {
    numerator: divide_evenly(@numerator, common),
    denominator: divide_evenly(@denominator, common),
  }
}

// The library's gcd isn't proved, so this checks that the factor really is one.
fn divide_evenly(number: Integer, factor: Integer) -> Integer {
  claim result.value() * factor.value() == number.value()

  division = number.div_rem_floor(factor) else panic("a common factor isn't zero")
  if not division.remainder.is_zero() { panic("a common factor leaves no remainder") }
  division.quotient
}

// Writes the fraction in lowest terms, as in 130/3, or as a whole number if it is one.
pub Fraction is Shown {
  fn text(self) -> Text {
    claim numerals.meaning(result) is some(written) and written.equals(@value())

    Fraction { numerator, denominator } = @in_lowest_terms()
    proof numerals.whole_number_reads_back(numerator.value())
    proof numerals.ratio_reads_back(numerator.value(), denominator.value())
    if denominator == Integer.from_int(1) { "{numerator}" } else { "{numerator}/{denominator}" }
  }
}

// A number that's printed can be typed back in, and is then exactly the same.
pub proof fn printed_number_reads_back(number: Fraction) {
  claim if number.text() returns printed and parse(printed) returns typed {
    typed is some(same) and same.value().equals(number.value())
  }
}

// Writes the fraction to two places, as in 43.33, or returns none if it's a whole number.
pub fn Fraction.approximation(self) -> Text? {
  if @in_lowest_terms().denominator == Integer.from_int(1) { return none }
  hundredths = @nearest_hundredths()
  digits = hundredths.magnitude.decimal().pad_start(3, '0')
  sign = if hundredths.negative { "-" } else { "" }
  "{sign}{digits[..digits.size - 2]}.{digits[digits.size - 2..]}"
}

fn Fraction.nearest_hundredths(self) -> Integer {
  @numerator.mul_int(100).div_rounded(@denominator, :half_even)
    else panic("a denominator isn't zero")
}

// Rounds to the nearest hundredth, unless the value's decimal never ends.
pub fn Fraction.rounded(self) -> Fraction {
  spec value = @value()
  claim if @decimal() is none {
    result == self
  } else {
    result.value().below == 100
      and big.is_rounded_quotient(result.value().above, 100 * value.above, value.below, :half_even)
  }

  if @decimal() is none { return self }
  Fraction { numerator: @nearest_hundredths(), denominator: Integer.from_int(100) }
}

// Writes the exact value as a decimal with no trailing zeros, as in 97.5 or 40, or returns none if
// that decimal never ends.
pub fn Fraction.decimal(self) -> Text? {
  claim if result is some(text) {
    numerals.meaning(text) is some(written) and written.equals(@value())
  }

  places = @enough_places()
  division = @numerator.mul(Integer.from_int(10).pow(places)).div_rem_floor(@denominator)
    else panic("a denominator isn't zero")
  if not division.remainder.is_zero() { return none }

  text = write_decimal(division.quotient, places)
  spec scaled = Ratio { above: division.quotient.value(), below: big.power(10, places) }
  prove scaled.equals(@value())
  prove numerals.meaning(text) is some(written) and written.equals(@value()) by {
    if numerals.meaning(text) is some(read) {
      exact.order_is_transitive(read, scaled, @value())
      exact.order_is_transitive(@value(), scaled, read)
    }
  }

  text
}

// A decimal that ends needs a place for each 2 or for each 5 in its denominator, whichever is more.
// Each 5 takes over two bits, which bounds their count without a division.
fn Fraction.enough_places(self) -> Size {
  twos = @denominator.magnitude.trailing_zeros() else panic("a denominator isn't zero")
  max(twos, (@denominator.magnitude.bit_length() - twos) / 2)
}

// Writes the number with its last `places` digits after the point, less any trailing zeros.
fn write_decimal(scaled: Integer, places: Size) -> Text {
  claim numerals.meaning(result) is some(written)
    and written.is_valid()
    and written.equals(Ratio { above: scaled.value(), below: big.power(10, places) })

  digits = scaled.magnitude.decimal().pad_start(places + 1, '0')
  spec unpadded = decimal(scaled.magnitude.value())
  proof numerals.leading_zeros_add_nothing(places + 1 - unpadded.char_count(), unpadded)
  point = digits.size - places
  var end = digits.size
  while end > point and digits[end - 1] == '0' {
    // The digits that are left, with the places that are left, still have the same value.
    invariant numerals.number(digits.bytes[..end]) * big.power(10, places)
      == scaled.magnitude.value() * big.power(10, end - point)

    prove numerals.number(digits.bytes[..end]) == 10 * numerals.number(digits.bytes[..end - 1])
    end -= 1
  }

  proof numerals.decimal_reads_back(digits.bytes[..end], point)
  whole = digits[..point]
  unsigned = if end == point { "{whole}" } else { "{whole}.{digits[point..end]}" }
  if scaled.negative { "-{unsigned}" } else { unsigned }
}
