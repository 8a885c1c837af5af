// The straight line between two neighboring points of a curve, and where it meets a load.
import ./curve { Point, is_cooler }
import ./exact { Ratio }
import ./fraction { Fraction }
import ./line_algebra { Line }

// The spec's linear interpolation.
pub spec fn cooling_at(from: Point, to: Point, temperature: Ratio) -> Ratio {
  opaque
  line(from, to).y_at(temperature)
}

spec fn line(from: Point, to: Point) -> Line {
  Line {
    x0: from.temperature.value(),
    y0: from.cooling.value(),
    x1: to.temperature.value(),
    y1: to.cooling.value(),
  }
}

pub spec fn spans(from: Point, to: Point, temperature: Ratio) -> Bool {
  exact.is_within(temperature, from.temperature.value(), to.temperature.value())
}

// True if one end cools less than the load, and the other more.
pub spec fn crosses(from: Point, to: Point, load: Ratio) -> Bool {
  (at_start, at_end) = (from.cooling.value().gap(load), to.cooling.value().gap(load))
  at_start < 0 < at_end or at_end < 0 < at_start
}

// The temperature at which the line through two points has the load as its cooling.
pub fn crossing_temperature(from: Point, to: Point, load: Fraction) -> Fraction {
  proved require is_cooler(from, to), crosses(from, to, load.value())
  claim result.value() == crossing(from, to, load.value())

  proof ends_give_the_slope(from, to, load.value())
  share = load.minus(from.cooling).divided_by(to.cooling.minus(from.cooling))
  from.temperature.plus(share.times(to.temperature.minus(from.temperature)))
}

pub spec fn crossing(from: Point, to: Point, load: Ratio) -> Ratio {
  opaque
  line(from, to).flipped().y_at(load)
}

// If the ends compare differently with the load, that tells whether cooling rises.
pub proof fn ends_give_the_slope(from: Point, to: Point, load: Ratio) {
  require load.is_valid()
  claim if from.cooling.value().gap(load).sign() < to.cooling.value().gap(load).sign() {
    from.cooling.value().is_below(to.cooling.value())
  }

  claim if from.cooling.value().gap(load).sign() > to.cooling.value().gap(load).sign() {
    to.cooling.value().is_below(from.cooling.value())
  }

  exact.order_is_transitive(from.cooling.value(), load, to.cooling.value())
  exact.order_is_transitive(to.cooling.value(), load, from.cooling.value())
}

// A segment that crosses the load has that cooling at just one temperature.
pub proof fn crossing_is_the_one_solution(from: Point, to: Point, load: Ratio, temperature: Ratio) {
  require is_cooler(from, to), load.is_valid(), crosses(from, to, load)
  claim cooling_at(from, to, temperature).equals(load)
    == temperature.equals(crossing(from, to, load))

  ends_give_the_slope(from, to, load)
  line_algebra.height_by_offset(line(from, to), temperature, load)
  line_algebra.height_by_offset(line(from, to).flipped(), load, temperature)

  // A point is on the line exactly when it's on the flipped one.
  line_algebra.flipping_negates_offset(line(from, to), temperature, load)
}

pub proof fn crossing_is_inside(from: Point, to: Point, load: Ratio) {
  require is_cooler(from, to), load.is_valid(), crosses(from, to, load)
  claim crossing(from, to, load).is_valid()
  claim from.temperature.value().is_below(crossing(from, to, load))
  claim crossing(from, to, load).is_below(to.temperature.value())

  ends_give_the_slope(from, to, load)
  line_algebra.height_is_valid(line(from, to).flipped(), load)
  line_algebra.height_by_offset(line(from, to).flipped(), load, from.temperature.value())
  line_algebra.height_by_offset(line(from, to).flipped(), load, to.temperature.value())
  line_algebra.offset_by_ends(line(from, to).flipped(), load, from.temperature.value())
  line_algebra.offset_by_ends(line(from, to).flipped(), load, to.temperature.value())
}

// Any other segment has that cooling only at an end that matches it, or throughout if both do.
pub proof fn solutions_without_crossing(from: Point, to: Point, load: Ratio, temperature: Ratio) {
  require is_cooler(from, to), spans(from, to, temperature), not crosses(from, to, load)
  claim cooling_at(from, to, temperature).equals(load)
    == ((from.cooling.value().equals(load) or temperature.equals(to.temperature.value()))
      and (to.cooling.value().equals(load) or temperature.equals(from.temperature.value())))

  line_algebra.height_by_offset(line(from, to), temperature, load)
  line_algebra.offset_by_ends(line(from, to), temperature, load)
}
