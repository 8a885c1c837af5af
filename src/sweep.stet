// Divides a range of loads into bands, by how many other ranges each load is in. It takes one sort
// and one pass, however much those ranges overlap.
import ./load_range { Edge, LoadRange }

pub data Band<V> { loads: LoadRange, verdict: V }

// Passing this edge on the way up enters or leaves one range of a layer.
data Step { edge: Edge, layer: Size, change: Int }

// Returns the widest bands whose loads all get the same verdict, lowest first. To judge a load,
// `judge` is told how many ranges of each layer have it. No range may be empty.
pub fn divide<V: Equal + Copy + Owned>(
  range: LoadRange,
  layers: [List<LoadRange>],
  judge: fn([Int]) -> V,
) -> List<Band<V>> {
  var bands = List<Band<V>>(), counts = List.filled(layers.size, 0), low = range.low
  for step in sorted_steps(layers) {
    if not step.edge.is_before(range.high) { break }

    // The counts are only right once every step at an edge has been taken.
    if low.is_before(step.edge) {
      extend(edit bands, LoadRange { low, high: step.edge }, judge(counts))
      low = step.edge
    }

    counts[step.layer] += step.change
  }

  extend(edit bands, LoadRange { low, high: range.high }, judge(counts))
  bands
}

fn sorted_steps(layers: [List<LoadRange>]) -> List<Step> {
  var steps = List<Step>()
  for layer, ranges in layers {
    for range in ranges {
      steps.push(Step { edge: range.low, layer, change: 1 })
      steps.push(Step { edge: range.high, layer, change: -1 })
    }
  }

  steps.sort_with((one, other) => one.edge.is_before(other.edge))
  steps
}

// Adds the loads that come next, to the last band if that has their verdict.
fn extend<V: Equal + Copy>(edit bands: List<Band<V>>, take loads: LoadRange, take verdict: V) {
  if bands.size > 0 and bands[bands.size - 1].verdict == verdict {
    bands[bands.size - 1].loads.high = loads.high
  } else {
    bands.push(Band { loads, verdict })
  }
}
