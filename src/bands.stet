// Judges all heat loads at once, in bands that share a verdict.
import ./curve { Curve, Point }
import ./load_range { LoadRange }
import ./sweep { Band }

pub type Verdict = cooling_above | cooling_below | stable | not_stable | hunts

// Returns the widest bands that the range divides into, lowest first.
pub fn find(curve: Curve, range: LoadRange) -> List<Band<Verdict>> {
  above_first_point = LoadRange { low: :above(curve.points[0].cooling), high: :top }
  layers = [departures(curve), without_rise(curve), [above_first_point]]
  sweep.divide(range, layers, counts => judge(counts[0], counts[1], counts[2] > 0))
}

// A curve that never meets the load is on one side of it throughout, so any point tells which.
table judge(equilibria: Int, segments_without_rise: Int, is_above_first_point: Bool) -> Verdict {
  0 | _ | true  => :cooling_below
  0 | _ | false => :cooling_above
  1 | 0 | _     => :stable
  1 | _ | _     => :not_stable
  _ | _ | _     => :hunts
}

// Returns the widest ranges of loads that have several equilibria on the edited curve and not on
// the previous one, lowest first.
pub fn newly_hunting(edited: Curve, previous: Curve?) -> List<LoadRange> {
  layers = [departures(edited), if previous is some(curve) { departures(curve) } else { [] }]
  all = sweep.divide(load_range.all_loads(), layers, counts => counts[0] > 1 and counts[1] <= 1)
  all.filter(band => band.verdict).map(band => band.loads)
}

// Each equilibrium ends where a segment leaves its load, or where the curve ends. So a load is in
// one of these ranges for each equilibrium that it has.
fn departures(curve: Curve) -> List<LoadRange> {
  points = curve.points
  var ranges = List<LoadRange>()
  for index in 0..points.size - 1 {
    if loads_left(points[index], points[index + 1]) is some(loads) { ranges.push(loads) }
  }

  last = points[points.size - 1].cooling
  ranges.push(load_range.from_to(last, last))
  ranges
}

// The loads that a segment meets and then leaves, which is all of its own but the one at its end.
fn loads_left(from: Point, to: Point) -> LoadRange? {
  match from.cooling.compare(to.cooling) {
    :less => LoadRange { low: :below(from.cooling), high: :below(to.cooling) }
    :greater => LoadRange { low: :above(to.cooling), high: :above(from.cooling) }
    :equal => none
  }
}

// The loads that each flat or falling segment meets, with both of its ends.
fn without_rise(curve: Curve) -> List<LoadRange> {
  points = curve.points
  var ranges = List<LoadRange>()
  for index in 0..points.size - 1 {
    (from, to) = (points[index].cooling, points[index + 1].cooling)
    if from.compare(to) is not :less { ranges.push(load_range.from_to(to, from)) }
  }

  ranges
}
