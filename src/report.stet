// Words the answer to one heat load.
import ./curve { Curve }
import ./equilibria { Equilibrium, Trend }
import ./fraction { Fraction }

// Returns a heading, and then a line for each equilibrium.
pub fn answer(curve: Curve, load: Fraction) -> List<Text> {
  found = equilibria.find(curve, load)
  summary = match found.size {
    0 => "no equilibrium, {why_none(curve, load)}"
    1 => "1 equilibrium"
    else => "{found.size} equilibria, WARNING: the cabinet could hunt between them"
  }

  ["{load} W: {summary}"] + found.map(describe)
}

// A curve that never meets the load is on one side of it throughout, so any point tells which.
fn why_none(curve: Curve, load: Fraction) -> Str {
  if curve.points[0].cooling.compare(load) is :less {
    "cooling is below the load on the whole curve"
  } else {
    "cooling is above the load on the whole curve"
  }
}

fn describe(equilibrium: Equilibrium) -> Text {
  verdict = if equilibrium.is_stable() { "stable" } else { "not stable" }
  match equilibrium {
    :point(temperature, trend) => "  {show(temperature)}: {verdict}, cooling {trend.name}"
    :interval(low, high) => "  {show(low)} to {show(high)}: {verdict}, cooling is flat"
  }
}

fn show(temperature: Fraction) -> Text {
  approximation = temperature.approximation() else return "{temperature}"
  "{temperature} (~{approximation})"
}
