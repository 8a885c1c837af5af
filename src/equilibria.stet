// Finds every temperature at which a curve's cooling equals a heat load.
import ./curve { Curve }
import ./exact { Ratio }
import ./fraction { Fraction, Order }
import ./segment { crossing_temperature }

// What cooling does at a temperature. It can only peak or dip at one of the curve's points.
pub type Trend = rises | falls | peaks | dips

pub type Equilibrium =
  | point(temperature: Fraction, trend: Trend)
  | interval(low: Fraction, high: Fraction)

pub fn Equilibrium.is_stable(self) -> Bool { self is :point(_, :rises) }

// Returns the separate equilibria, from the coolest to the warmest.
pub fn find(curve: Curve, load: Fraction) -> List<Equilibrium> {
  sides = curve.points.map(point => point.cooling.compare(load))
  find_meetings(sides).map(meeting => equilibrium_at(curve, load, sides, meeting))
}

// Where the curve meets the load: strictly inside a segment, or at a run of its own points.
type Meeting = crossing(first: Size) | run(first: Size, last: Size)

spec fn is_meeting(sides: [Order], meeting: Meeting) -> Bool {
  match meeting {
    :crossing(first) => first + 1 < sides.size and are_opposite(sides[first], sides[first + 1])
    :run(first, last) => first <= last < sides.size
      and every i in first..=last { sides[i] is :equal }
      and (first == 0 or sides[first - 1] is not :equal)
      and (last + 1 == sides.size or sides[last + 1] is not :equal)
  }
}

spec fn are_sides(curve: Curve, load: Ratio, sides: [Order]) -> Bool {
  sides.size == curve.points.size and every i in 0..sides.size {
    (sides[i] is :less) == curve.points[i].cooling.value().is_below(load)
      and (sides[i] is :equal) == curve.points[i].cooling.value().equals(load)
  }
}

// `sides` says how each point's cooling compares with the load.
fn find_meetings(sides: [Order]) -> List<Meeting> {
  claim every meeting in result { is_meeting(sides, meeting) }

  var meetings = List<Meeting>(), first = 0
  while first < sides.size {
    invariant 0 <= first <= sides.size
    invariant first == 0
      or first == sides.size
      or sides[first - 1] is not :equal
      or sides[first] is not :equal
    invariant every meeting in meetings { is_meeting(sides, meeting) }

    var last = first
    if sides[first] is :equal {
      while last + 1 < sides.size and sides[last + 1] is :equal {
        invariant first <= last < sides.size and every i in first..=last { sides[i] is :equal }

        last += 1
      }

      meetings.push(:run(first, last))
    } else if first + 1 < sides.size and are_opposite(sides[first], sides[first + 1]) {
      meetings.push(:crossing(first))
    }

    first = last + 1
  }

  meetings
}

fn are_opposite(one: Order, other: Order) -> Bool {
  (one, other) is (:less, :greater) | (:greater, :less)
}

fn equilibrium_at(curve: Curve, load: Fraction, sides: [Order], meeting: Meeting) -> Equilibrium {
  proved require are_sides(curve, load.value(), sides), is_meeting(sides, meeting)

  points = curve.points
  match meeting {
    :crossing(first) => :point(
      crossing_temperature(points[first], points[first + 1], load),
      trend_between(sides[first], sides[first + 1]),
    )
    :run(first, last) if first == last =>
      :point(points[first].temperature, trend_between(sides.get(first - 1), sides.get(first + 1)))
    :run(first, last) => :interval(points[first].temperature, points[last].temperature)
  }
}

// The trend at a lone equilibrium, given the sides of the nearest cooler and warmer points. At an
// end of the curve one of them is missing, and the other decides.
table trend_between(cooler: Order?, warmer: Order?) -> Trend {
  some(:less)    | some(:less)    => :peaks
  some(:greater) | some(:greater) => :dips
  some(:less)    | _              => :rises
  _              | some(:greater) => :rises
  _              | _              => :falls
}
