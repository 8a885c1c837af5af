// The rational numbers that the claims speak of. None of this is built into the program.

pub spec data Ratio { above: Int, below: Int }

pub spec fn Ratio.is_valid(self) -> Bool { @below > 0 }

// The numerator of this minus the other, whose sign says which is larger.
pub spec fn Ratio.gap(self, other: Ratio) -> Int { @above * other.below - other.above * @below }

pub spec fn Ratio.is_below(self, other: Ratio) -> Bool { @gap(other) < 0 }
pub spec fn Ratio.equals(self, other: Ratio) -> Bool { @gap(other) == 0 }
pub spec fn Ratio.is_at_most(self, other: Ratio) -> Bool { @gap(other) <= 0 }

pub spec fn is_within(number: Ratio, low: Ratio, high: Ratio) -> Bool {
  number.is_valid() and low.is_at_most(number) and number.is_at_most(high)
}

pub spec fn Ratio.plus(self, other: Ratio) -> Ratio {
  Ratio { above: @above * other.below + other.above * @below, below: @below * other.below }
}

pub spec fn Ratio.minus(self, other: Ratio) -> Ratio {
  Ratio { above: @gap(other), below: @below * other.below }
}

pub spec fn Ratio.times(self, other: Ratio) -> Ratio {
  Ratio { above: @above * other.above, below: @below * other.below }
}

pub spec fn Ratio.divided_by(self, divisor: Ratio) -> Ratio {
  (above, below) = (@above * divisor.below, @below * divisor.above)
  if divisor.above < 0 { Ratio { above: -above, below: -below } } else { Ratio { above, below } }
}

pub proof fn order_is_transitive(a: Ratio, b: Ratio, c: Ratio) {
  require a.is_valid(), b.is_valid(), c.is_valid()
  claim if a.is_at_most(b) and b.is_at_most(c) { a.is_at_most(c) }
  claim if a.is_below(b) and b.is_at_most(c) { a.is_below(c) }
  claim if a.is_at_most(b) and b.is_below(c) { a.is_below(c) }

  prove a.gap(c) * b.below == a.gap(b) * c.below + b.gap(c) * a.below
}

pub proof fn sign_of_product(a: Int, b: Int) {
  claim (a * b == 0) == (a == 0 or b == 0)
  claim (a * b > 0) == ((a > 0 and b > 0) or (a < 0 and b < 0))
}
