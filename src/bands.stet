// Judges all heat loads at once, in bands that share a verdict.
import ./curve { Curve, Point }
import ./equilibria { Equilibrium }
import ./exact { Ratio }
import ./fraction { Fraction }
import ./load_range { LoadRange }
import ./segment
import ./sweep { Band, depth }

pub type Verdict = cooling_above | cooling_below | stable | not_stable | hunts

// True if the verdict sums up the equilibria that were found for this load.
pub spec fn agrees(verdict: Verdict, curve: Curve, load: Ratio, found: [Equilibrium]) -> Bool {
  match verdict {
    :cooling_above => found.is_empty() and equilibria.is_above_throughout(curve, load)
    :cooling_below => found.is_empty() and equilibria.is_below_throughout(curve, load)
    :stable => found is [only] and only.is_stable()
    :not_stable => found is [only] and not only.is_stable()
    :hunts => found.size > 1
  }
}

// Returns the widest bands that the range divides into, lowest first.
pub fn find(curve: Curve, range: LoadRange) -> List<Band<Verdict>> {
  proved require range.is_valid()
  claim sweep.are_bands_of(result, range), sweep.cover_once(result, range)

  // A band's verdict holds for each of its loads, if that load is typed.
  claim every band in result {
    every load: Fraction {
      if band.loads.has(load.value()) and equilibria.find(curve, load) returns found {
        agrees(band.verdict, curve, load.value(), found)
      }
    }
  }

  above_first_point = LoadRange { low: :above(curve.points[0].cooling), high: :top }
  layers = [departures(curve), without_rise(curve), [above_first_point]]
  prove every load: Fraction {
    (depth(layers[2], load.value()) > 0) == curve.points[0].cooling.value().is_below(load.value())
  }

  sweep.divide(range, layers, counts => judge(counts[0], counts[1], counts[2] > 0))
}

// A curve that never meets the load is on one side of it throughout, so any point tells which.
table judge(count: Int, segments_without_rise: Int, is_above_first_point: Bool) -> Verdict {
  0 | _ | true  => :cooling_below
  0 | _ | false => :cooling_above
  1 | 0 | _     => :stable
  1 | _ | _     => :not_stable
  _ | _ | _     => :hunts
}

// `equilibria.find` claims that this count is the size of its answer.
pub spec fn hunts(curve: Curve, load: Ratio) -> Bool {
  equilibria.count_before(curve, load, curve.points.size) > 1
}

pub spec fn is_newly_hunted(edited: Curve, previous: Curve?, load: Ratio) -> Bool {
  hunts(edited, load) and not (previous is some(curve) and hunts(curve, load))
}

// Returns the widest ranges of loads that have several equilibria on the edited curve and not on
// the previous one, lowest first.
pub fn newly_hunting(edited: Curve, previous: Curve?) -> List<LoadRange> {
  // Each such load is in one of the ranges, and no other load is in any.
  claim every load: Fraction {
    depth(result, load.value())
      == if is_newly_hunted(edited, previous, load.value()) { 1 } else { 0 }
  }

  claim sweep.are_valid(result)

  layers = [departures(edited), if previous is some(curve) { departures(curve) } else { [] }]
  all = sweep.divide(load_range.all_loads(), layers, counts => counts[0] > 1 and counts[1] <= 1)
  prove every load: Fraction {
    all.count(band => band.verdict and band.loads.has(load.value()))
      == if is_newly_hunted(edited, previous, load.value()) { 1 } else { 0 }
  } by {
    prove all.count(band => band.loads.has(load.value())) == 1
    prove every band in all {
      if band.loads.has(load.value()) {
        band.verdict == is_newly_hunted(edited, previous, load.value())
      }
    }
  }

  all.filter(band => band.verdict).map(band => band.loads)
}

// Each equilibrium ends where a segment leaves its load, or where the curve ends. So a load is in
// one of these ranges for each equilibrium that it has.
fn departures(curve: Curve) -> List<LoadRange> {
  claim sweep.are_valid(result)
  claim every load: Ratio {
    if load.is_valid() {
      depth(result, load) == equilibria.count_before(curve, load, curve.points.size)
    }
  }

  points = curve.points
  var ranges = List<LoadRange>()
  for index in 0..points.size - 1 {
    invariant every load: Ratio {
      if load.is_valid() {
        depth(ranges, load) == equilibria.count_before(curve, load, index)
      }
    }

    if loads_left(points[index], points[index + 1]) is some(loads) { ranges.push(loads) }
  }

  last = points[points.size - 1].cooling
  ranges.push(load_range.from_to(last, last))
  ranges
}

// The loads that a segment meets and then leaves, which is all of its own but the one at its end.
fn loads_left(from: Point, to: Point) -> LoadRange? {
  spec start = from.cooling.value()
  spec end = to.cooling.value()
  claim if result is some(loads) { loads.is_valid() }
  claim every load: Ratio {
    if load.is_valid() {
      (result is some(loads) and loads.has(load))
        == (segment.crosses(from, to, load) or (start.equals(load) and not end.equals(load)))
    }
  } by {
    segment.ends_give_the_slope(from, to, load)
  }

  match from.cooling.compare(to.cooling) {
    :less => LoadRange { low: :below(from.cooling), high: :below(to.cooling) }
    :greater => LoadRange { low: :above(to.cooling), high: :above(from.cooling) }
    :equal => none
  }
}

// The loads that each flat or falling segment meets, with both of its ends.
fn without_rise(curve: Curve) -> List<LoadRange> {
  claim sweep.are_valid(result)
  claim every load: Ratio {
    (depth(result, load) == 0)
      == every i in 0..curve.points.size { not equilibria.meets_without_rise(curve, load, i) }
  }

  points = curve.points
  var ranges = List<LoadRange>()
  for index in 0..points.size - 1 {
    invariant every load: Ratio {
      (depth(ranges, load) == 0)
        == every i in 0..index { not equilibria.meets_without_rise(curve, load, i) }
    }

    (from, to) = (points[index].cooling, points[index + 1].cooling)
    prove every load: Ratio {
      if equilibria.meets_without_rise(curve, load, index) { to.value().is_at_most(from.value()) }
    } by {
      exact.order_is_transitive(to.value(), load, from.value())
    }

    if from.compare(to) is not :less { ranges.push(load_range.from_to(to, from)) }
  }

  ranges
}
