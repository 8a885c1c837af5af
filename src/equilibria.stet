// Finds every temperature at which a curve's cooling equals a heat load.
part equilibria_proof

import ./curve { Curve }
import ./exact { Ratio }
import ./fraction { Fraction, Order }
import ./segment { cooling_at, crossing_temperature, spans }

// What cooling does at a temperature. It can only peak or dip at one of the curve's points.
pub type Trend = rises | falls | peaks | dips

pub type Equilibrium =
  | point(temperature: Fraction, trend: Trend)
  | interval(low: Fraction, high: Fraction)

pub fn Equilibrium.is_stable(self) -> Bool { self is :point(_, :rises) }

pub spec fn Equilibrium.coolest(self) -> Ratio {
  match self {
    :point(temperature, _) => temperature.value()
    :interval(low, _) => low.value()
  }
}

pub spec fn Equilibrium.warmest(self) -> Ratio {
  match self {
    :point(temperature, _) => temperature.value()
    :interval(_, high) => high.value()
  }
}

pub spec fn Equilibrium.includes(self, temperature: Ratio) -> Bool {
  exact.is_within(temperature, @coolest(), @warmest())
}

// True if the temperature is on the curve, and its cooling equals the load.
pub spec fn is_steady(curve: Curve, load: Ratio, temperature: Ratio) -> Bool {
  opaque
  points = curve.points
  any i in 0..points.size - 1 {
    spans(points[i], points[i + 1], temperature)
      and cooling_at(points[i], points[i + 1], temperature).equals(load)
  }
}

// True if cooling rises on each segment that has this temperature: two, where they join.
pub spec fn rises_at(curve: Curve, temperature: Ratio) -> Bool {
  opaque
  points = curve.points
  every i in 0..points.size - 1 {
    if spans(points[i], points[i + 1], temperature) {
      points[i].cooling.value().is_below(points[i + 1].cooling.value())
    }
  }
}

// True if the equilibrium isn't empty, each of its temperatures is steady, and it's called stable
// exactly if cooling rises there.
pub spec fn is_right(found: Equilibrium, curve: Curve, load: Ratio) -> Bool {
  opaque
  (found is :point(_, _) or found.coolest().is_below(found.warmest())) and every t: Ratio {
    if found.includes(t) {
      is_steady(curve, load, t) and found.is_stable() == rises_at(curve, t)
    }
  }
}

pub spec fn is_below_throughout(curve: Curve, load: Ratio) -> Bool {
  every point in curve.points { point.cooling.value().is_below(load) }
}

pub spec fn is_above_throughout(curve: Curve, load: Ratio) -> Bool {
  every point in curve.points { load.is_below(point.cooling.value()) }
}

// True if an equilibrium ends at this point, or inside the segment that it begins.
pub spec fn ends_at(curve: Curve, load: Ratio, index: Int) -> Bool {
  points = curve.points
  0 <= index < points.size
    and if index + 1 == points.size {
      points[index].cooling.value().equals(load)
    } else {
      segment.crosses(points[index], points[index + 1], load)
        or (points[index].cooling.value().equals(load)
          and not points[index + 1].cooling.value().equals(load))
    }
}

// How many equilibria end before the point with this index.
pub spec fn count_before(curve: Curve, load: Ratio, end: Int) -> Int {
  range_list(0, end).count(index => ends_at(curve, load, index))
}

// True if this segment is flat or falls, and has the load's cooling somewhere.
pub spec fn meets_without_rise(curve: Curve, load: Ratio, index: Int) -> Bool {
  points = curve.points
  0 <= index < points.size - 1
    and exact.is_within(load, points[index + 1].cooling.value(), points[index].cooling.value())
}

// Returns the separate equilibria, from the coolest to the warmest.
pub fn find(curve: Curve, load: Fraction) -> List<Equilibrium> {
  claim every found in result { is_right(found, curve, load.value()) }

  // No steady temperature is missed.
  claim every t: Ratio {
    if is_steady(curve, load.value(), t) {
      any found in result { found.includes(t) }
    }
  }

  // There's a gap between any two, so none is repeated and no flat stretch is split.
  claim every j in 0..result.size {
    every i in 0..j { result[i].warmest().is_below(result[j].coolest()) }
  }

  // If there's none, every point is on the same side of the load.
  claim if result.is_empty() {
    is_below_throughout(curve, load.value()) or is_above_throughout(curve, load.value())
  }

  // These let `bands` tell how many there are, and whether a lone one is stable, without a search.
  claim result.size == count_before(curve, load.value(), curve.points.size)
  claim if result is [only] {
    only.is_stable()
      == every i in 0..curve.points.size { not meets_without_rise(curve, load.value(), i) }
  }

  sides = curve.points.map(point => point.cooling.compare(load))
  meetings = find_meetings(sides)
  equilibria = meetings.map(meeting => equilibrium_at(curve, load, sides, meeting))

  proof all_are_right(curve, load.value(), sides, meetings, equilibria)
  proof none_is_missed(curve, load.value(), sides, meetings, equilibria)
  proof all_are_apart(curve, load.value(), sides, meetings, equilibria)
  proof one_side_without_meetings(curve, load.value(), sides, meetings)
  proof meetings_are_counted(curve, load.value(), sides)
  proof if meetings.size == 1 {
    lone_one_is_stable(equilibria[0], curve, load.value(), sides, meetings)
  }

  equilibria
}

// Where the curve meets the load: strictly inside a segment, or at a run of its own points.
type Meeting = crossing(first: Size) | run(first: Size, last: Size)

// `sides` says how each point's cooling compares with the load.
fn find_meetings(sides: [Order]) -> List<Meeting> {
  claim every meeting in result { is_meeting(sides, meeting) }
  claim has_meetings_before(sides, result, sides.size)
  claim are_in_order(result)
  claim result.size == meetings_ended(sides, sides.size)

  var meetings = List<Meeting>(), first = 0
  while first < sides.size {
    invariant every meeting in meetings { is_meeting(sides, meeting) and meeting.last() < first }

    // Nothing before `first` has been missed.
    invariant has_meetings_before(sides, meetings, first)
    invariant first <= sides.size and meetings.size == meetings_ended(sides, first)

    var last = first
    if sides[first] is :equal {
      while last + 1 < sides.size and sides[last + 1] is :equal {
        invariant meetings_ended(sides, last) == meetings_ended(sides, first)

        last += 1
      }

      meetings.push(:run(first, last))
    } else if first + 1 < sides.size and are_opposite(sides[first], sides[first + 1]) {
      meetings.push(:crossing(first))
    }

    first = last + 1
  }

  meetings
}

fn are_opposite(one: Order, other: Order) -> Bool {
  (one, other) is (:less, :greater) | (:greater, :less)
}

fn equilibrium_at(curve: Curve, load: Fraction, sides: [Order], meeting: Meeting) -> Equilibrium {
  proved require are_sides(curve, load.value(), sides), is_meeting(sides, meeting)
  claim describes(result, curve, load.value(), sides, meeting)

  points = curve.points
  match meeting {
    :crossing(first) => :point(
      crossing_temperature(points[first], points[first + 1], load),
      trend_between(sides[first], sides[first + 1]),
    )
    :run(first, last) if first == last =>
      :point(points[first].temperature, trend_between(sides.get(first - 1), sides.get(first + 1)))
    :run(first, last) => :interval(points[first].temperature, points[last].temperature)
  }
}

// The trend at a lone equilibrium, given the sides of the nearest cooler and warmer points. At an
// end of the curve one of them is missing, and the other decides.
table trend_between(cooler: Order?, warmer: Order?) -> Trend {
  some(:less)    | some(:less)    => :peaks
  some(:greater) | some(:greater) => :dips
  some(:less)    | _              => :rises
  _              | some(:greater) => :rises
  _              | _              => :falls
}
