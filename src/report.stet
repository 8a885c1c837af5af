// Words the answer to one heat load.
import ./curve { Curve }
import ./equilibria { Equilibrium, Trend }
import ./figures { exact_load_in_heading, temperature }
import ./fraction { Fraction }

// Returns a heading, and then a line for each equilibrium.
pub fn answer(curve: Curve, load: Fraction) -> List<Text> {
  spec all = equilibria.find(curve, load)
  claim result.size == 1 + all.size
  claim every i in 0..all.size { result[i + 1] == describe(all[i]) }

  // The heading counts the equilibria, and warns exactly when there are several.
  spec written =
    exact_load_in_heading(if all.is_empty() { rounded_if_harmless(curve, load) } else { load })
  claim result[0] == match all.size {
    0 => "{written} W: no equilibrium, {why_none(curve, load)}"
    1 => "{written} W: 1 equilibrium"
    else => "{written} W: {all.size} equilibria, WARNING: the cabinet could hunt between them"
  }

  found = equilibria.find(curve, load)
  summary = match found.size {
    0 => "no equilibrium, {why_none(curve, load)}"
    1 => "1 equilibrium"
    else => "{found.size} equilibria, WARNING: the cabinet could hunt between them"
  }

  // An equilibrium's cooling is exactly the load, so it would be untrue of a rounded one.
  named = if found.is_empty() { rounded_if_harmless(curve, load) } else { load }
  ["{exact_load_in_heading(named)} W: {summary}"] + found.map(describe)
}

// Rounds a load that has no equilibrium, unless that would take it onto the curve or across it.
fn rounded_if_harmless(curve: Curve, load: Fraction) -> Fraction {
  spec is_below = equilibria.is_below_throughout(curve, load.value())
  spec is_above = equilibria.is_above_throughout(curve, load.value())
  claim result == load or result == load.rounded()
  claim if is_below { equilibria.is_below_throughout(curve, result.value()) }
  claim if is_above { equilibria.is_above_throughout(curve, result.value()) }

  rounded = load.rounded()
  if rounded.compare(load) is :equal { return load }
  side = curve.points[0].cooling.compare(load)
  if curve.points.all(point => point.cooling.compare(rounded) == side) { rounded } else { load }
}

// A curve that never meets the load is on one side of it throughout, so any point tells which.
fn why_none(curve: Curve, load: Fraction) -> Str {
  spec is_below = equilibria.is_below_throughout(curve, load.value())
  spec is_above = equilibria.is_above_throughout(curve, load.value())
  proved require is_below or is_above
  claim if is_below { result == "cooling is below the load on the whole curve" }
  claim if is_above { result == "cooling is above the load on the whole curve" }

  if curve.points[0].cooling.compare(load) is :less {
    "cooling is below the load on the whole curve"
  } else {
    "cooling is above the load on the whole curve"
  }
}

fn describe(equilibrium: Equilibrium) -> Text {
  // Each wording is spelled out, so that the claim doesn't rest on how the code picks a verdict.
  claim result == match equilibrium {
    :point(at, :rises) => "  {temperature(at)}: stable, cooling rises"
    :point(at, :falls) => "  {temperature(at)}: not stable, cooling falls"
    :point(at, :peaks) => "  {temperature(at)}: not stable, cooling peaks"
    :point(at, :dips) => "  {temperature(at)}: not stable, cooling dips"
    :interval(low, high) =>
      "  {temperature(low)} to {temperature(high)}: not stable, cooling is flat"
  }

  verdict = if equilibrium.is_stable() { "stable" } else { "not stable" }
  match equilibrium {
    :point(at, trend) => "  {temperature(at)}: {verdict}, cooling {trend.name}"
    :interval(low, high) =>
      "  {temperature(low)} to {temperature(high)}: {verdict}, cooling is flat"
  }
}
