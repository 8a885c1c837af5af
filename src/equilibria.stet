// Finds every temperature at which a curve's cooling equals a heat load.
import ./curve { Curve, Point }
import ./fraction { Fraction, Order }

// What cooling does at a temperature. It can only peak or dip at one of the curve's points.
pub type Trend = rises | falls | peaks | dips

pub type Equilibrium =
  | point(temperature: Fraction, trend: Trend)
  | interval(low: Fraction, high: Fraction)

pub fn Equilibrium.is_stable(self) -> Bool { self is :point(_, :rises) }

// Returns the separate equilibria, from the coolest to the warmest.
pub fn find(curve: Curve, load: Fraction) -> List<Equilibrium> {
  sides = curve.points.map(point => point.cooling.compare(load))
  find_meetings(sides).map(meeting => equilibrium_at(curve, load, sides, meeting))
}

// Where the curve meets the load: strictly inside a segment, or at a run of its own points.
type Meeting = crossing(segment: Size) | run(first: Size, last: Size)

// `sides` says how each point's cooling compares with the load.
fn find_meetings(sides: [Order]) -> List<Meeting> {
  var meetings = List<Meeting>(), first = 0
  while first < sides.size {
    var last = first
    if sides[first] is :equal {
      while last + 1 < sides.size and sides[last + 1] is :equal { last += 1 }
      meetings.push(:run(first, last))
    } else if first + 1 < sides.size and are_opposite(sides[first], sides[first + 1]) {
      meetings.push(:crossing(first))
    }

    first = last + 1
  }

  meetings
}

fn are_opposite(one: Order, other: Order) -> Bool {
  (one, other) is (:less, :greater) | (:greater, :less)
}

fn equilibrium_at(curve: Curve, load: Fraction, sides: [Order], meeting: Meeting) -> Equilibrium {
  points = curve.points
  match meeting {
    :crossing(segment) => :point(
      crossing_temperature(points[segment], points[segment + 1], load),
      trend_between(sides[segment], sides[segment + 1]),
    )
    :run(first, last) if first == last =>
      :point(points[first].temperature, trend_between(sides.get(first - 1), sides.get(first + 1)))
    :run(first, last) => :interval(points[first].temperature, points[last].temperature)
  }
}

// The temperature at which the line through two points has the load as its cooling.
fn crossing_temperature(from: Point, to: Point, load: Fraction) -> Fraction {
  share = load.minus(from.cooling).divided_by(to.cooling.minus(from.cooling))
  from.temperature.plus(share.times(to.temperature.minus(from.temperature)))
}

// The trend at a lone equilibrium, given the sides of the nearest cooler and warmer points. At an
// end of the curve one of them is missing, and the other decides.
table trend_between(cooler: Order?, warmer: Order?) -> Trend {
  some(:less)    | some(:less)    => :peaks
  some(:greater) | some(:greater) => :dips
  some(:less)    | _              => :rises
  _              | some(:greater) => :rises
  _              | _              => :falls
}
