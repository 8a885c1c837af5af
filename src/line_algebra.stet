// The algebra of a straight line through two rational points, for the proofs.
import ./exact { Ratio, sign_of_product }

pub spec data Line { x0: Ratio, y0: Ratio, x1: Ratio, y1: Ratio }

pub spec fn Line.y_at(self, x: Ratio) -> Ratio { @y0.plus(@share(x).times(@y1.minus(@y0))) }

// How far along x is, from 0 at the first point to 1 at the second.
pub spec fn Line.share(self, x: Ratio) -> Ratio { x.minus(@x0).divided_by(@x1.minus(@x0)) }

// The same line with its axes swapped, so that `y_at` solves for x.
pub spec fn Line.flipped(self) -> Line { Line { x0: @y0, y0: @x0, x1: @y1, y1: @x1 } }

pub spec fn Line.is_valid(self) -> Bool {
  @x0.is_valid() and @y0.is_valid() and @x1.is_valid() and @y1.is_valid() and not @x1.equals(@x0)
}

// A cross product with its denominators cleared, whose sign says which side of the line (x, y) is
// on.
pub spec fn Line.offset(self, x: Ratio, y: Ratio) -> Int {
  opaque
  @y0.gap(y) * @x1.gap(@x0) * x.below * @y1.below + x.gap(@x0) * @y1.gap(@y0) * @x1.below * y.below
}

pub proof fn flipping_negates_offset(line: Line, x: Ratio, y: Ratio) {
  claim line.flipped().offset(y, x) == -line.offset(x, y)
}

pub proof fn height_is_valid(line: Line, x: Ratio) {
  require line.is_valid(), x.is_valid()
  claim line.y_at(x).is_valid()
}

// The sign of the offset says whether the line passes above, through or below (x, y).
pub proof fn height_by_offset(line: Line, x: Ratio, y: Ratio) {
  require line.is_valid()

  offset = if line.x1.is_below(line.x0) { -line.offset(x, y) } else { line.offset(x, y) }
  claim line.y_at(x).equals(y) == (offset == 0)
  claim y.is_below(line.y_at(x)) == (offset > 0)

  Line { x0, y0, x1, y1 } = line
  direction = if x1.is_below(x0) { -1 } else { 1 }
  share = line.share(x)
  prove share.above == direction * (x.gap(x0) * (x1.below * x0.below))
  prove share.below == direction * (x.below * x0.below * x1.gap(x0))
  gap_of_step(y0, share, y1.minus(y0), y)
  factor_out(
    direction,
    share.above,
    share.below,
    y0.gap(y),
    x1.gap(x0),
    x.gap(x0),
    y1.gap(y0),
    x.below,
    y.below,
    x0.below,
    y0.below,
    x1.below,
    y1.below,
  )
  prove line.y_at(x).gap(y) == offset * (y0.below * x0.below)
}

proof fn gap_of_step(start: Ratio, share: Ratio, rise: Ratio, y: Ratio) {
  claim start.plus(share.times(rise)).gap(y)
    == start.gap(y) * share.below * rise.below + share.above * rise.above * start.below * y.below
}

// The last step of `height_by_offset`. Here x, y and the ends stand for their denominators.
proof fn factor_out(
  direction: Int,
  above: Int,
  below: Int,
  excess: Int,
  run: Int,
  along: Int,
  rise: Int,
  x: Int,
  y: Int,
  x0: Int,
  y0: Int,
  x1: Int,
  y1: Int,
) {
  require above == direction * (along * (x1 * x0)), below == direction * (x * x0 * run)
  claim excess * below * (y1 * y0) + above * rise * y0 * y
    == direction * (excess * run * x * y1 + along * rise * x1 * y) * (y0 * x0)
}

// The offset is also each end's height above y, weighted by the distance to the other end.
pub proof fn offset_by_ends(line: Line, x: Ratio, y: Ratio) {
  require line.is_valid()

  (x0, y0, x1, y1) = (line.x0, line.y0, line.x1, line.y1)
  (first, second) = (y0.gap(y).sign() * x1.gap(x).sign(), y1.gap(y).sign() * x.gap(x0).sign())
  claim if first * second >= 0 { line.offset(x, y).sign() == (first + second).sign() }

  prove line.offset(x, y)
    == y0.gap(y) * x1.gap(x) * (y1.below * x0.below) + y1.gap(y) * x.gap(x0) * (y0.below * x1.below)

  // The first term has the sign of the first end's height times its weight.
  sign_of_product(y0.gap(y), x1.gap(x))
  sign_of_product(y0.gap(y) * x1.gap(x), y1.below * x0.below)

  // The same goes for the second.
  sign_of_product(y1.gap(y), x.gap(x0))

  // Denominators are positive, so they change neither sign.
  sign_of_product(y1.gap(y) * x.gap(x0), y0.below * x1.below)
}
