// Why the counts in `divide` are right. The steps under a load add up to its depth in any order,
// and once they're sorted, those are just the steps that the sweep has taken.
part of sweep

spec fn are_bands_up_to<V: Equal>(bands: [Band<V>], range: LoadRange, high: Edge) -> Bool {
  if bands.is_empty() {
    high == range.low
  } else {
    are_bands_of(bands, LoadRange { low: range.low, high })
  }
}

spec fn total(steps: [Step], layer: Int) -> Int {
  steps.sum(step => if step.layer == layer { step.change } else { 0 })
}

spec fn total_under(steps: [Step], layer: Int, load: Ratio) -> Int {
  steps.sum(step => if step.layer == layer and step.edge.is_under(load) { step.change } else { 0 })
}

spec fn add_up(steps: [Step], layers: [List<LoadRange>]) -> Bool {
  every layer in 0..layers.size {
    every load: Ratio {
      if load.is_valid() {
        total_under(steps, layer, load) == depth(layers[layer], load)
      }
    }
  }
}

spec fn are_sorted(steps: [Step]) -> Bool {
  every j in 0..steps.size {
    every i in 0..j { not steps[j].edge.precedes(steps[i].edge) }
  }
}

proof fn counts_are_depths(
  steps: [Step],
  layers: [List<LoadRange>],
  taken: Int,
  counts: [Int],
  loads: LoadRange,
) {
  require are_sorted(steps), add_up(steps, layers), 0 <= taken <= steps.size
  require every i in 0..taken { not loads.low.precedes(steps[i].edge) }
  require taken == steps.size or not steps[taken].edge.precedes(loads.high)
  require counts.size == layers.size
  require every layer in 0..layers.size { counts[layer] == total(steps[..taken], layer) }
  claim every load: Ratio {
    if loads.has(load) { counts == layers.map(layer => depth(layer, load)) }
  } by {
    taken_steps_give_depth(steps, layers, taken, loads, load)
  }
}

proof fn taken_steps_give_depth(
  steps: [Step],
  layers: [List<LoadRange>],
  taken: Int,
  loads: LoadRange,
  load: Ratio,
) {
  require are_sorted(steps), add_up(steps, layers), 0 <= taken <= steps.size, loads.has(load)
  require every i in 0..taken { not loads.low.precedes(steps[i].edge) }
  require taken == steps.size or not steps[taken].edge.precedes(loads.high)
  claim every layer in 0..layers.size { total(steps[..taken], layer) == depth(layers[layer], load) }

  prove every i in 0..steps.size { steps[i].edge.is_under(load) == (i < taken) } by {
    load_range.a_load_separates_edges(loads.low, steps[i].edge, load)

    // The next step is above the load, and so are all that follow it.
    if taken < steps.size {
      load_range.a_load_separates_edges(steps[taken].edge, loads.high, load)
      load_range.a_load_separates_edges(steps[i].edge, steps[taken].edge, load)
    }
  }

  prove every layer in 0..layers.size {
    total(steps[..taken], layer) == total_under(steps, layer, load)
  } by {
    prove total_under(steps[taken..], layer, load) == 0
  }
}

proof fn bands_cover_once<V: Equal>(bands: [Band<V>], range: LoadRange) {
  require are_bands_of(bands, range)
  claim cover_once(bands, range)

  prove every load: Ratio {
    bands.count(band => band.loads.has(load)) == if range.has(load) { 1 } else { 0 }
  } by {
    if load.is_valid() { first_bands_cover_once(bands, range, bands.size, load) }
  }
}

proof fn first_bands_cover_once<V: Equal>(
  bands: [Band<V>],
  range: LoadRange,
  end: Int,
  load: Ratio,
) {
  require are_bands_of(bands, range), 1 <= end <= bands.size, load.is_valid()
  decreases end

  last = bands[end - 1].loads
  claim if last.high.is_under(load) { range.low.is_under(load) }
  claim bands[..end].count(band => band.loads.has(load))
    == if range.low.is_under(load) and not last.high.is_under(load) { 1 } else { 0 }

  if end > 1 { first_bands_cover_once(bands, range, end - 1, load) }
  load_range.a_load_separates_edges(last.high, last.low, load)
  load_range.edges_are_ordered(last.low, last.high, last.low)
}
