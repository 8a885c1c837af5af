import ./small_curves { Coolings, Ends, Watts, curve_of, halves_in, range_of }

// The model tries every pair of points as a stretch, with every load of the band.
fn is_stretch(coolings: [Watts], first: Int, last: Int) -> Bool {
  for index in first..last {
    if coolings[index + 1] >= coolings[index] { return false }
  }

  (first == 0 or coolings[first - 1] <= coolings[first])
    and (last + 1 == coolings.size or coolings[last] <= coolings[last + 1])
}

fn model(coolings: [Watts], band: Band<Verdict>) -> List<Stretch> {
  if band.verdict is not :hunts { return [] }
  loads = halves_in(band.loads)
  var stretches = List<Stretch>()
  for first in 0..coolings.size {
    for last in first + 1..coolings.size {
      is_met = loads.any(halves => 2 * coolings[last] <= halves <= 2 * coolings[first])
      if is_met and is_stretch(coolings, first, last) { stretches.push(Stretch { first, last }) }
    }
  }

  stretches
}

test "a band that hunts lists each stretch that one of its loads meets, and there's always one" (
  coolings: Coolings,
  ends: Ends,
) {
  curve = curve_of(coolings)
  all = bands.find(curve, range_of(ends))
  blamed = to_blame(curve, all)
  expect blamed == all.map(band => model(coolings, band))
  expect blamed.map(listed => listed.size > 0) == all.map(band => band.verdict is :hunts)
}
