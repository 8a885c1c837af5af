import ./equilibria
import ./small_curves { Coolings, Ends, curve_of, halves_in, load_of, range_of }

// The model judges one load at a time, as if it were typed.
fn typed_verdict(curve: Curve, halves: Int) -> Verdict {
  load = load_of(halves)
  match equilibria.find(curve, load) {
    [] if curve.points.all(point => point.cooling.compare(load) is :less) => :cooling_below
    [] => :cooling_above
    [only] => if only.is_stable() { :stable } else { :not_stable }
    else => :hunts
  }
}

test "the bands are the runs of loads that get the same answer when they're typed" (
  coolings: Coolings,
  ends: Ends,
) {
  (curve, range) = (curve_of(coolings), range_of(ends))
  asked = halves_in(range)
  runs = asked.chunks_by(halves => typed_verdict(curve, halves))
  expect find(curve, range).map(band => (halves_in(band.loads), band.verdict))
    == runs.map(run => (copy run, typed_verdict(curve, run[0])))
}

test "the new loads are those that are flagged when they're typed after the edit, and not before" (
  before: Coolings?,
  after: Coolings,
) {
  (previous, edited) = (before.map(coolings => curve_of(coolings)), curve_of(after))
  new_loads = halves_in(load_range.all_loads()).filter(halves => {
    did_hunt = previous is some(curve) and typed_verdict(curve, halves) is :hunts
    typed_verdict(edited, halves) is :hunts and not did_hunt
  })

  // The loads of a run are all the same distance ahead of their places in the list.
  runs = new_loads.chunks_by(halves => halves - new_loads.count(other => other < halves))
  expect newly_hunting(edited, previous).map(loads => halves_in(loads)) == runs.map(run => copy run)
}
