// Why `find` is right. The search only deals in the indexes of points, and these lemmas carry what
// it finds over to temperatures.
part of equilibria

spec fn is_meeting(sides: [Order], meeting: Meeting) -> Bool {
  match meeting {
    :crossing(first) => first + 1 < sides.size and are_opposite(sides[first], sides[first + 1])
    :run(first, last) => first <= last < sides.size
      and every i in first..=last { sides[i] is :equal }
      and (first == 0 or sides[first - 1] is not :equal)
      and (last + 1 == sides.size or sides[last + 1] is not :equal)
  }
}

spec fn are_sides(curve: Curve, load: Ratio, sides: [Order]) -> Bool {
  sides.size == curve.points.size and every i in 0..sides.size {
    (sides[i] is :less) == curve.points[i].cooling.value().is_below(load)
      and (sides[i] is :equal) == curve.points[i].cooling.value().equals(load)
  }
}

// The indexes of the first and last points of a run. For a crossing, both are the point before it.
spec fn Meeting.first(self) -> Int {
  match self {
    :crossing(first) | :run(first, _) => first
  }
}

spec fn Meeting.last(self) -> Int {
  match self {
    :crossing(last) | :run(_, last) => last
  }
}

spec fn are_in_order(meetings: [Meeting]) -> Bool {
  every j in 0..meetings.size {
    every i in 0..j { meetings[i].last() < meetings[j].first() }
  }
}

spec fn has_meetings_before(sides: [Order], meetings: [Meeting], end: Int) -> Bool {
  every i in 0..min(end, sides.size) {
    if sides[i] is :equal or (i + 1 < sides.size and are_opposite(sides[i], sides[i + 1])) {
      any meeting in meetings { meeting.first() <= i <= meeting.last() }
    }
  }
}

spec fn temperature_of(curve: Curve, index: Int) -> Ratio {
  curve.points[index].temperature.value()
}

spec fn is_on_segment(curve: Curve, index: Int, t: Ratio) -> Bool {
  0 <= index < curve.points.size - 1 and spans(curve.points[index], curve.points[index + 1], t)
}

// True if this is the equilibrium that the meeting stands for.
spec fn describes(
  found: Equilibrium,
  curve: Curve,
  load: Ratio,
  sides: [Order],
  meeting: Meeting,
) -> Bool {
  opaque
  are_sides(curve, load, sides) and is_meeting(sides, meeting) and match meeting {
    :crossing(first) => found is :point(temperature, _)
      and temperature.value()
        == segment.crossing(curve.points[first], curve.points[first + 1], load)
      and found.is_stable() == (sides[first] is :less)
    :run(first, last) => found.coolest() == temperature_of(curve, first)
      and found.warmest() == temperature_of(curve, last)
      and (found is :interval(_, _)) == (first < last)
      and found.is_stable()
        == (first == last
          and (first == 0 or sides[first - 1] is :less)
          and (last + 1 == sides.size or sides[last + 1] is :greater))
  }
}

proof fn all_are_right(
  curve: Curve,
  load: Ratio,
  sides: [Order],
  meetings: [Meeting],
  equilibria: [Equilibrium],
) {
  require load.is_valid(), equilibria.size == meetings.size
  require every i in 0..meetings.size { describes(equilibria[i], curve, load, sides, meetings[i]) }
  claim every found in equilibria { is_right(found, curve, load) }

  prove every i in 0..meetings.size { is_right(equilibria[i], curve, load) } by {
    one_is_right(equilibria[i], curve, load, sides, meetings[i])
  }
}

proof fn one_is_right(
  found: Equilibrium,
  curve: Curve,
  load: Ratio,
  sides: [Order],
  meeting: Meeting,
) {
  require load.is_valid(), describes(found, curve, load, sides, meeting)
  claim is_right(found, curve, load)

  prove every t: Ratio {
    if found.includes(t) {
      is_steady(curve, load, t) and found.is_stable() == rises_at(curve, t)
    }
  } by {
    match meeting {
      :crossing(first) => crossing_is_right(found, curve, load, sides, first, t)
      :run(first, last) => run_is_right(found, curve, load, sides, first, last, t)
    }
  }
}

proof fn crossing_is_right(
  found: Equilibrium,
  curve: Curve,
  load: Ratio,
  sides: [Order],
  first: Size,
  t: Ratio,
) {
  require load.is_valid(), describes(found, curve, load, sides, :crossing(first)), found.includes(t)
  claim is_steady(curve, load, t), found.is_stable() == rises_at(curve, t)

  (from, to) = (curve.points[first], curve.points[first + 1])
  segment.crossing_is_inside(from, to, load)
  segment.crossing_is_the_one_solution(from, to, load, t)
  segment.ends_give_the_slope(from, to, load)
  exact.order_is_transitive(from.temperature.value(), found.coolest(), t)
  exact.order_is_transitive(t, found.coolest(), to.temperature.value())
  prove every i in 0..curve.points.size - 1 {
    if is_on_segment(curve, i, t) { i == first }
  } by {
    others_are_outside(curve, i, first, t)
    others_are_outside(curve, i, first + 1, t)
  }
}

proof fn run_is_right(
  found: Equilibrium,
  curve: Curve,
  load: Ratio,
  sides: [Order],
  first: Size,
  last: Size,
  t: Ratio,
) {
  require load.is_valid(),
    describes(found, curve, load, sides, :run(first, last)),
    found.includes(t)
  claim is_steady(curve, load, t), found.is_stable() == rises_at(curve, t)

  if first < last {
    flat_stretch_is_steady(curve, load, first, last, t)
  } else {
    prove every i in 0..curve.points.size - 1 {
      is_on_segment(curve, i, t) == (first - 1 <= i <= first)
    } by {
      others_are_outside(curve, i, first, t)
      exact.order_is_transitive(temperature_of(curve, i), temperature_of(curve, first), t)
      exact.order_is_transitive(t, temperature_of(curve, first), temperature_of(curve, i + 1))
    }

    if first > 0 {
      segment.solutions_without_crossing(curve.points[first - 1], curve.points[first], load, t)
      segment.ends_give_the_slope(curve.points[first - 1], curve.points[first], load)
    }

    if first + 1 < curve.points.size {
      segment.solutions_without_crossing(curve.points[first], curve.points[first + 1], load, t)
      segment.ends_give_the_slope(curve.points[first], curve.points[first + 1], load)
    }
  }
}

proof fn flat_stretch_is_steady(curve: Curve, load: Ratio, first: Int, last: Int, t: Ratio) {
  require load.is_valid(), 0 <= first < last < curve.points.size
  require every i in first..=last { curve.points[i].cooling.value().equals(load) }
  require exact.is_within(t, temperature_of(curve, first), temperature_of(curve, last))
  decreases last - first
  claim is_steady(curve, load, t), not rises_at(curve, t)

  (from, to) = (curve.points[first], curve.points[first + 1])
  if spans(from, to, t) {
    segment.solutions_without_crossing(from, to, load, t)
    exact.order_is_transitive(from.cooling.value(), to.cooling.value(), load)
  } else {
    flat_stretch_is_steady(curve, load, first + 1, last, t)
  }
}

// A temperature on a segment lies between the points before that segment and those after it.
proof fn others_are_outside(curve: Curve, index: Int, other: Int, t: Ratio) {
  require is_on_segment(curve, index, t), 0 <= other < curve.points.size
  claim if other < index { temperature_of(curve, other).is_below(t) }
  claim if other > index + 1 { t.is_below(temperature_of(curve, other)) }

  exact.order_is_transitive(temperature_of(curve, other), temperature_of(curve, index), t)
  exact.order_is_transitive(t, temperature_of(curve, index + 1), temperature_of(curve, other))
}

proof fn none_is_missed(
  curve: Curve,
  load: Ratio,
  sides: [Order],
  meetings: [Meeting],
  equilibria: [Equilibrium],
) {
  require load.is_valid(), equilibria.size == meetings.size, are_sides(curve, load, sides)
  require every i in 0..meetings.size { describes(equilibria[i], curve, load, sides, meetings[i]) }
  require has_meetings_before(sides, meetings, sides.size)
  claim every t: Ratio {
    if is_steady(curve, load, t) {
      any found in equilibria { found.includes(t) }
    }
  }

  prove every t: Ratio {
    if is_steady(curve, load, t) {
      any found in equilibria { found.includes(t) }
    }
  } by {
    prove every i in 0..curve.points.size - 1 {
      if solves(curve, load, i, t) {
        any found in equilibria { found.includes(t) }
      }
    } by {
      prove every k in 0..meetings.size {
        if meetings[k].first() <= anchor(sides, i) <= meetings[k].last() {
          equilibria[k].includes(t)
        }
      } by {
        solution_is_included(equilibria[k], curve, load, sides, meetings[k], i, t)
      }

      solution_has_anchor(curve, load, sides, i, t)
    }
  }
}

spec fn solves(curve: Curve, load: Ratio, index: Int, t: Ratio) -> Bool {
  is_on_segment(curve, index, t)
    and cooling_at(curve.points[index], curve.points[index + 1], t).equals(load)
}

// The point whose meeting has this segment's solutions.
spec fn anchor(sides: [Order], index: Int) -> Int {
  if sides[index + 1] is :equal { index + 1 } else { index }
}

proof fn solution_has_anchor(curve: Curve, load: Ratio, sides: [Order], index: Int, t: Ratio) {
  require load.is_valid(), are_sides(curve, load, sides), solves(curve, load, index, t)
  claim sides[anchor(sides, index)] is :equal or are_opposite(sides[index], sides[index + 1])

  (from, to) = (curve.points[index], curve.points[index + 1])
  if not segment.crosses(from, to, load) {
    segment.solutions_without_crossing(from, to, load, t)
    exact.order_is_transitive(to.temperature.value(), t, from.temperature.value())
  }
}

proof fn solution_is_included(
  found: Equilibrium,
  curve: Curve,
  load: Ratio,
  sides: [Order],
  meeting: Meeting,
  index: Int,
  t: Ratio,
) {
  require load.is_valid(),
    describes(found, curve, load, sides, meeting),
    solves(curve, load, index, t)
  require meeting.first() <= anchor(sides, index) <= meeting.last()
  claim found.includes(t)

  (from, to) = (curve.points[index], curve.points[index + 1])
  if meeting is :crossing(_) {
    segment.crossing_is_the_one_solution(from, to, load, t)
  } else {
    segment.solutions_without_crossing(from, to, load, t)
    others_are_outside(curve, index, meeting.first(), t)
    others_are_outside(curve, index, meeting.last(), t)
  }
}

proof fn all_are_apart(
  curve: Curve,
  load: Ratio,
  sides: [Order],
  meetings: [Meeting],
  equilibria: [Equilibrium],
) {
  require load.is_valid(), equilibria.size == meetings.size, are_in_order(meetings)
  require every i in 0..meetings.size { describes(equilibria[i], curve, load, sides, meetings[i]) }
  claim every j in 0..equilibria.size {
    every i in 0..j { equilibria[i].warmest().is_below(equilibria[j].coolest()) }
  }

  prove every j in 0..equilibria.size {
    every i in 0..j { equilibria[i].warmest().is_below(equilibria[j].coolest()) }
  } by {
    (cooler, warmer) = (equilibria[i].warmest(), equilibria[j].coolest())
    (next, start) = (meetings[i].last() + 1, meetings[j].first())
    stays_near_its_points(equilibria[i], curve, load, sides, meetings[i])
    stays_near_its_points(equilibria[j], curve, load, sides, meetings[j])
    exact.order_is_transitive(cooler, temperature_of(curve, next), temperature_of(curve, start))
    exact.order_is_transitive(cooler, temperature_of(curve, start), warmer)
  }
}

proof fn stays_near_its_points(
  found: Equilibrium,
  curve: Curve,
  load: Ratio,
  sides: [Order],
  meeting: Meeting,
) {
  require load.is_valid(), describes(found, curve, load, sides, meeting)
  claim 0 <= meeting.first() <= meeting.last() < curve.points.size
  claim temperature_of(curve, meeting.first()).is_at_most(found.coolest())
  claim if meeting.last() + 1 < curve.points.size {
    found.warmest().is_below(temperature_of(curve, meeting.last() + 1))
  }

  if meeting is :crossing(first) {
    segment.crossing_is_inside(curve.points[first], curve.points[first + 1], load)
  }
}

proof fn one_side_without_meetings(curve: Curve, load: Ratio, sides: [Order], meetings: [Meeting]) {
  require are_sides(curve, load, sides), has_meetings_before(sides, meetings, sides.size)
  claim if meetings.is_empty() {
    is_below_throughout(curve, load) or is_above_throughout(curve, load)
  }

  if meetings.is_empty() {
    // By induction, since no point is on the load and no two neighbors are on opposite sides.
    prove every i in 0..sides.size { sides[i] is not :equal and sides[i] == sides[0] }
  }
}

spec fn ends_a_meeting(sides: [Order], index: Int) -> Bool {
  0 <= index < sides.size
    and if sides[index] is :equal {
      index + 1 == sides.size or sides[index + 1] is not :equal
    } else {
      index + 1 < sides.size and are_opposite(sides[index], sides[index + 1])
    }
}

spec fn meetings_ended(sides: [Order], end: Int) -> Int {
  range_list(0, end).count(index => ends_a_meeting(sides, index))
}

proof fn meetings_are_counted(curve: Curve, load: Ratio, sides: [Order]) {
  require are_sides(curve, load, sides)
  claim meetings_ended(sides, sides.size) == count_before(curve, load, sides.size)
}

proof fn lone_one_is_stable(
  found: Equilibrium,
  curve: Curve,
  load: Ratio,
  sides: [Order],
  meetings: [Meeting],
) {
  require load.is_valid(), meetings.size == 1, describes(found, curve, load, sides, meetings[0])
  require has_meetings_before(sides, meetings, sides.size)
  claim found.is_stable()
    == every i in 0..curve.points.size { not meets_without_rise(curve, load, i) }

  prove are_sides(curve, load, sides) and is_meeting(sides, meetings[0])

  // A segment meets the load without rising if it starts at or above it, and ends at or below it.
  prove every i in 0..sides.size {
    meets_without_rise(curve, load, i)
      == (i + 1 < sides.size and sides[i] is not :less and sides[i + 1] is not :greater)
  }

  (first, last) = (meetings[0].first(), meetings[0].last())

  // Any such segment touches the one meeting.
  prove every i in 0..sides.size {
    if meets_without_rise(curve, load, i) { first - 1 <= i <= last }
  }

  // So the segments on either side of the meeting's first point decide.
  prove found.is_stable()
    == not (meets_without_rise(curve, load, first - 1) or meets_without_rise(curve, load, first))
}
