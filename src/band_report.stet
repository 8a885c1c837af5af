// Words the bands of load.
import ./bands { Verdict }
import ./curve { Curve }
import ./figures { exact_load, rounded_measurement, temperature }
import ./load_range { LoadRange }
import ./stretches { Stretch }
import ./sweep { Band }

// Returns a line for each band, and under it a line for each stretch that's to blame.
pub fn answer(curve: Curve, range: LoadRange) -> List<Text> {
  proved require range.is_valid()
  spec found = bands.find(curve, range)
  spec listed = stretches.to_blame(curve, found)
  claim result == range_list(0, found.size).flat_map(i => describe_band(curve, found[i], listed[i]))

  all = bands.find(curve, range)
  blamed = stretches.to_blame(curve, all)
  var lines = List<Text>()
  for index, band in all { lines.append(describe_band(curve, band, blamed[index])) }

  lines
}

// Returns none if the edit lets the cabinet hunt at no new load.
pub fn warning(edited: Curve, previous: Curve?) -> Text? {
  spec found = bands.newly_hunting(edited, previous)
  claim (result is none) == found.is_empty()
  claim if result is some(text) {
    text
      == "WARNING: this edit lets the cabinet hunt at new loads\n"
        + found.map(loads => "  {describe_loads(loads)}").join("\n")
  }

  ranges = bands.newly_hunting(edited, previous)
  if ranges.is_empty() { return none }
  lines = ranges.map(loads => "  {describe_loads(loads)}")
  "WARNING: this edit lets the cabinet hunt at new loads\n{lines.join("\n")}"
}

fn describe_band(curve: Curve, band: Band<Verdict>, blamed: [Stretch]) -> List<Text> {
  heading = "{describe_loads(band.loads)}: {describe_verdict(band.verdict)}"
  [heading] + blamed.map(stretch => describe_stretch(curve, stretch))
}

// The ends aren't rounded, since that would put the loads next to them in the wrong band.
fn describe_loads(loads: LoadRange) -> Text {
  match (loads.low, loads.high) {
    (:below(low), :above(high)) if low.compare(high) is :equal => "load = {exact_load(low)} W"
    (:below(low), :above(high)) => "{exact_load(low)} <= load <= {exact_load(high)} W"
    (:below(low), :below(high)) => "{exact_load(low)} <= load < {exact_load(high)} W"
    (:above(low), :above(high)) => "{exact_load(low)} < load <= {exact_load(high)} W"
    (:above(low), :below(high)) => "{exact_load(low)} < load < {exact_load(high)} W"
    (:bottom, :below(high)) => "load < {exact_load(high)} W"
    (:above(low), :top) => "load > {exact_load(low)} W"
    else => panic("a curve meets its lowest and highest cooling, and no load beyond them")
  }
}

table describe_verdict(verdict: Verdict) -> Str {
  :cooling_above => "no equilibrium, cooling is above the load"
  :cooling_below => "no equilibrium, cooling is below the load"
  :stable        => "1 equilibrium, stable"
  :not_stable    => "1 equilibrium, not stable"
  :hunts         => "several equilibria, WARNING: the cabinet could hunt between them"
}

fn describe_stretch(curve: Curve, stretch: Stretch) -> Text {
  (from, to) = (curve.points[stretch.first], curve.points[stretch.last])
  temperatures = "{temperature(from.temperature)} to {temperature(to.temperature)}"
  cooling = "{rounded_measurement(from.cooling)} to {rounded_measurement(to.cooling)} W"
  duty = "{rounded_measurement(from.duty)} to {rounded_measurement(to.duty)}"
  "  {temperatures}: cooling falls from {cooling}, duty {duty}"
}
