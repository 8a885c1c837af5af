// Divides a range of loads into bands, by how many other ranges each load is in. It takes one sort
// and one pass, however much those ranges overlap.
part sweep_proof

import ./exact { Ratio }
import ./load_range { Edge, LoadRange }

pub data Band<V> { loads: LoadRange, verdict: V }

// How many of the ranges have this load.
pub spec fn depth(ranges: [LoadRange], load: Ratio) -> Int {
  ranges.count(range => range.has(load))
}

// True if the bands run from one end of the range to the other, each beginning where the last one
// ended, and no two neighbors share a verdict.
pub spec fn are_bands_of<V: Equal>(bands: [Band<V>], range: LoadRange) -> Bool {
  bands.size > 0
    and bands[0].loads.low == range.low
    and bands[bands.size - 1].loads.high == range.high
    and (every band in bands { band.loads.is_valid() })
    and every i in 1..bands.size {
      bands[i - 1].loads.high == bands[i].loads.low and bands[i - 1].verdict != bands[i].verdict
    }
}

pub spec fn are_valid(ranges: [LoadRange]) -> Bool {
  every range in ranges { range.is_valid() }
}

// No load of the range is left out or is in two bands, and no band reaches outside it.
pub spec fn cover_once<V>(bands: [Band<V>], range: LoadRange) -> Bool {
  opaque
  every load: Ratio {
    bands.count(band => band.loads.has(load)) == if range.has(load) { 1 } else { 0 }
  }
}

// Passing this edge on the way up enters or leaves one range of a layer.
data Step { edge: Edge, layer: Size, change: Int }

// Returns the widest bands whose loads all get the same verdict, lowest first. To judge a load,
// `judge` is told how many ranges of each layer have it.
pub fn divide<V: Equal + Copy + Owned>(
  range: LoadRange,
  layers: [List<LoadRange>],
  judge: fn([Int]) -> V,
) -> List<Band<V>> {
  proved require range.is_valid(), every layer in layers { are_valid(layer) }
  claim are_bands_of(result, range), cover_once(result, range)
  claim every band in result {
    every load: Ratio {
      if band.loads.has(load) {
        band.verdict == judge(layers.map(layer => depth(layer, load)))
      }
    }
  }

  steps = sorted_steps(layers)
  var bands = List<Band<V>>(), counts = List.filled(layers.size, 0), low = range.low
  spec var taken = 0
  for at, step in steps {
    invariant taken == at
    invariant counts.size == layers.size
    invariant every layer in 0..layers.size { counts[layer] == total(steps[..at], layer) }
    invariant low.precedes(range.high)
    invariant every i in 0..at { not low.precedes(steps[i].edge) }
    invariant are_bands_up_to(bands, range, low)
    invariant every band in bands {
      every load: Ratio {
        if band.loads.has(load) {
          band.verdict == judge(layers.map(layer => depth(layer, load)))
        }
      }
    }

    if not step.edge.is_before(range.high) { break }

    // The counts are only right once every step at an edge has been taken.
    if low.is_before(step.edge) {
      loads = LoadRange { low, high: step.edge }
      proof counts_are_depths(steps, layers, at, counts, loads)
      extend(edit bands, loads, judge(counts))
      low = step.edge
    }

    counts[step.layer] += step.change
    spec taken += 1
  }

  rest = LoadRange { low, high: range.high }
  proof counts_are_depths(steps, layers, taken, counts, rest)
  extend(edit bands, rest, judge(counts))
  proof bands_cover_once(bands, range)
  bands
}

fn sorted_steps(layers: [List<LoadRange>]) -> List<Step> {
  proved require every layer in layers { are_valid(layer) }
  claim are_sorted(result), add_up(result, layers)

  var steps = List<Step>()
  for layer, ranges in layers {
    invariant every other in 0..layers.size {
      every load: Ratio {
        if load.is_valid() {
          total_under(steps, other, load)
            == if other < layer { depth(layers[other], load) } else { 0 }
        }
      }
    }

    spec before = steps
    for at, range in ranges {
      invariant every other in 0..layers.size {
        every load: Ratio {
          if load.is_valid() {
            total_under(steps, other, load)
              == total_under(before, other, load)
                + if other == layer { depth(ranges[..at], load) } else { 0 }
          }
        }
      }

      prove every load: Ratio {
        if load.is_valid() and range.high.is_under(load) { range.low.is_under(load) }
      } by {
        load_range.a_load_separates_edges(range.high, range.low, load)
        load_range.edges_are_ordered(range.low, range.high, range.low)
      }

      steps.push(Step { edge: range.low, layer, change: 1 })
      steps.push(Step { edge: range.high, layer, change: -1 })
    }
  }

  steps.sort_with((one, other) => one.edge.is_before(other.edge))
  check_order(steps)
  steps
}

// The library's sort is only proved for a comparison that always returns, and one of huge numbers
// could run out of memory. So this checks the order that it gave.
fn check_order(steps: [Step]) {
  claim are_sorted(steps)

  for at in 1..steps.size {
    invariant every j in 0..min(at, steps.size) {
      every i in 0..j { not steps[j].edge.precedes(steps[i].edge) }
    }

    if steps[at].edge.is_before(steps[at - 1].edge) { panic("a sort leaves the steps in order") }
    prove every i in 0..at { not steps[at].edge.precedes(steps[i].edge) } by {
      load_range.edges_are_ordered(steps[at].edge, steps[at - 1].edge, steps[i].edge)
    }
  }
}

// Adds the loads that come next, to the last band if that has their verdict.
fn extend<V: Equal + Copy>(edit bands: List<Band<V>>, take loads: LoadRange, take verdict: V) {
  proved require loads.is_valid()
  claim every range: LoadRange {
    if are_bands_up_to(old bands, range, (old loads).low) {
      are_bands_up_to(bands, range, (old loads).high)
    }
  }

  proof if bands.size > 0 {
    load_range.edges_are_ordered(bands[bands.size - 1].loads.low, loads.high, loads.low)
    load_range.edges_are_ordered(loads.low, loads.high, loads.low)
  }

  if bands.size > 0 and bands[bands.size - 1].verdict == verdict {
    bands[bands.size - 1].loads.high = loads.high
  } else {
    bands.push(Band { loads, verdict })
  }
}
