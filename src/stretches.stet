// Finds the falling stretches of a curve that are to blame for each band that could hunt.
import ./bands { Verdict }
import ./curve { Curve }
import ./load_range
import ./sweep { Band }

// A longest run of segments on which cooling falls, as the indexes of the points at its ends.
pub data Stretch { first: Size, last: Size }

// Returns the stretches to list under each band, coolest first. The bands must be in order.
pub fn to_blame(curve: Curve, all: [Band<Verdict>]) -> List<List<Stretch>> {
  claim result.size == all.size

  var blamed = List.filled(all.size, List<Stretch>())
  for stretch in falling(curve) {
    met = load_range.from_to(
      curve.points[stretch.last].cooling,
      curve.points[stretch.first].cooling,
    )

    // A logged curve has too many bands and stretches to try every pair.
    start = all.partition_point(band => not met.low.is_before(band.loads.high))
    end = all.partition_point(band => band.loads.low.is_before(met.high))
    for index in start..end {
      if all[index].verdict is :hunts { blamed[index].push(stretch) }
    }
  }

  blamed
}

fn falling(curve: Curve) -> List<Stretch> {
  var stretches = List<Stretch>(), first = 0
  while first < curve.points.size {
    var last = first
    while falls_after(curve, last) { last += 1 }

    if first < last { stretches.push(Stretch { first, last }) }
    first = last + 1
  }

  stretches
}

fn falls_after(curve: Curve, index: Int) -> Bool {
  index + 1 < curve.points.size
    and curve.points[index + 1].cooling.compare(curve.points[index].cooling) is :less
}
