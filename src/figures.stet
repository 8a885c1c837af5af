// How each kind of figure is written.
import ./fraction { Fraction }
import ./numerals

// An exact fraction, with its value to two places unless it's whole, as in 95/2 (~47.50).
pub fn temperature(degrees: Fraction) -> Text {
  claim result
    == if degrees.approximation() is some(near) { "{degrees} (~{near})" } else { "{degrees}" }

  as_fraction(degrees)
}

// As in 97.125, or 220/3 (~73.33) if the decimal never ends.
pub fn exact_load(watts: Fraction) -> Text {
  claim result == temperature(watts) or has_value(result, watts)

  as_decimal_or_fraction(watts)
}

// Has no `~` part, so that it can be typed back in, as in 97.125 or 220/3.
pub fn exact_load_in_heading(watts: Fraction) -> Text {
  claim has_value(result, watts)

  watts.decimal() else "{watts}"
}

// A point's cooling or duty to the nearest hundredth, as in 97.12, unless its decimal never ends.
pub fn rounded_measurement(measured: Fraction) -> Text {
  spec rounded = measured.rounded()
  claim result == temperature(rounded) or has_value(result, rounded)

  as_decimal_or_fraction(measured.rounded())
}

spec fn has_value(text: Str, number: Fraction) -> Bool {
  numerals.meaning(text) is some(written) and written.equals(number.value())
}

fn as_decimal_or_fraction(number: Fraction) -> Text { number.decimal() else as_fraction(number) }

fn as_fraction(number: Fraction) -> Text {
  approximation = number.approximation() else return "{number}"
  "{number} (~{approximation})"
}
