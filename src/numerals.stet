// What a written number means, for the claims about reading and printing one.
import big
import ./exact { Ratio }

// Returns none if the text isn't a whole number, a decimal or a ratio, with at most one sign.
pub spec fn meaning(text: [u8]) -> Ratio? {
  opaque
  if text.starts_with("-") {
    Ratio { above, below } = try unsigned_meaning(text[1..])
    return Ratio { above: -above, below }
  }

  unsigned_meaning(if text.starts_with("+") { text[1..] } else { text })
}

pub spec fn unsigned_meaning(text: [u8]) -> Ratio? {
  opaque
  if text.cut('/') is (above, some(below)) {
    if not is_digits(above) or not is_digits(below) or number(below) == 0 { return none }
    return Ratio { above: number(above), below: number(below) }
  }

  (whole, after_point) = text.cut('.')
  places = after_point else []
  if not is_digits(whole + places) { return none }
  Ratio { above: number(whole + places), below: big.power(10, places.size) }
}

pub spec fn is_digits(text: [u8]) -> Bool {
  text.size > 0 and every c in text { '0' <= c <= '9' }
}

pub spec fn number(digits: [u8]) -> Int { value_of_digits(digits, 10) }

pub proof fn whole_number_reads_back(whole: Int) {
  claim meaning(signed_decimal(whole)) == Ratio { above: whole, below: 1 }

  digits = decimal(whole.abs())
  decimal_back(whole.abs())
  prove digits.cut('/') == (digits, none)
  prove digits.cut('.') == (digits, none)
}

pub proof fn ratio_reads_back(above: Int, below: Int) {
  require below > 0
  claim meaning(signed_decimal(above) + ['/'] + signed_decimal(below)) == Ratio { above, below }

  (top, bottom) = (decimal(above.abs()), decimal(below))
  prove unsigned_meaning(top + ['/'] + bottom) == Ratio { above: above.abs(), below }
}

pub proof fn leading_zeros_add_nothing(count: Int, digits: [u8]) {
  claim number(repeated_byte('0', count) + digits) == number(digits)
  decreases max(count, 0) + digits.size

  if digits.size > 0 {
    leading_zeros_add_nothing(count, digits[..digits.size - 1])
  } else if count > 0 {
    leading_zeros_add_nothing(count - 1, digits)
  }
}

pub proof fn decimal_reads_back(digits: [u8], point: Int) {
  require is_digits(digits), 0 < point <= digits.size

  spec unsigned = if point == digits.size {
    digits
  } else {
    digits[..point] + ['.'] + digits[point..]
  }

  spec below = big.power(10, digits.size - point)
  claim meaning(unsigned) == Ratio { above: number(digits), below }
  claim meaning(['-'] + unsigned) == Ratio { above: -number(digits), below }

  prove unsigned.cut('/') == (unsigned, none)
}
