import ./curve as curves
import ./samples { number, stalling }

fn solve(curve_text: Str, load: Str) -> List<Text> {
  find(curves.parse(curve_text), number(load)).map(found => match found {
    :point(temperature, trend) => "{temperature} {trend.name}"
    :interval(low, high) => "{low} to {high}"
  })
}

test "a curve with a stall and a flat stretch" {
  expect solve(stalling, "50") == ["65/3 rises"]
  expect solve(stalling, "110") == ["95/3 rises", "125/3 falls", "275/6 rises"]
  expect solve(stalling, "130") == ["35 peaks", "95/2 rises"]
  expect solve(stalling, "100") == ["30 rises", "45 dips"]
  expect solve(stalling, "160") == ["50 to 60"]
  expect solve(stalling, each("39.999", "300.001")).is_empty()
}

test "at an end of the curve, its one segment decides" {
  expect solve(stalling, "40") == ["20 rises"]
  expect solve(stalling, "300") == ["70 rises"]
  expect solve("0 0 5\n1 0 3", "5") == ["0 falls"]
  expect solve("0 0 5\n1 0 3", "3") == ["1 falls"]
}

test "neighboring flat segments are one interval, and others are separate" {
  expect solve("0 0 5\n1 0 5\n2 0 5\n3 0 6\n4 0 5\n5 0 5", "5") == ["0 to 2", "4 to 5"]
}

test "a load just under a peak has two equilibria, however close" {
  expect solve("0 0 0\n1 0 1\n2 0 0", "0." + "9".repeat(30))
    == ["{"9".repeat(30)}/1{"0".repeat(30)} rises", "1{"0".repeat(29)}1/1{"0".repeat(30)} falls"]
}

// The model walks along a small curve in steps so fine that it lands on every equilibrium, with a
// step to spare between any two. It uses only Ints, and never solves for a temperature.
const steps_per_degree = 48

type Watts = Int where -2 <= it <= 2
type HalfWatts = Int where -5 <= it <= 5
type Width = Int where 1 <= it <= 3
data Segment { width: Width, end_cooling: Watts }

// `surplus` has the sign of the cooling minus the load.
data Sample { step: Int, surplus: Int }

fn sample_curve(
  start: Int,
  start_cooling: Watts,
  segments: [Segment],
  load: HalfWatts,
) -> List<Sample> {
  var step = start * steps_per_degree, cooling = start_cooling
  var samples: List<Sample> = [Sample { step, surplus: 2 * cooling - load }]
  for segment in segments {
    steps = segment.width * steps_per_degree
    for done in 1..=steps {
      step += 1
      scaled_cooling = cooling * (steps - done) + segment.end_cooling * done
      samples.push(Sample { step, surplus: 2 * scaled_cooling - load * steps })
    }

    cooling = segment.end_cooling
  }

  samples
}

fn degrees(sample: Sample) -> Text {
  common = sample.step.gcd(steps_per_degree)
  "{sample.step / common}/{steps_per_degree / common}".trim_suffix("/1")
}

fn model(samples: [Sample]) -> List<Text> {
  var found = List<Text>(), began = 0
  for at, sample in samples {
    (before, after) = (samples.get(at - 1)?.surplus, samples.get(at + 1)?.surplus)
    if sample.surplus != 0 { continue }
    if before != 0 { began = at }
    if after == 0 { continue }
    slopes = [before.map(surplus => -surplus), after].filter_map(slope => slope)
    found.push(
      if began < at {
        "{degrees(samples[began])} to {degrees(sample)}"
      } else if slopes.all(slope => slope > 0) {
        "{degrees(sample)} rises"
      } else if slopes.all(slope => slope < 0) {
        "{degrees(sample)} falls"
      } else {
        "{degrees(sample)} {if slopes[0] > 0 { "peaks" } else { "dips" }}"
      }
    )
  }

  found
}

test "the equilibria are those that a walk along the curve finds" (
  start: i8,
  start_cooling: Watts,
  first: Segment,
  rest: List<Segment>,
  load: HalfWatts,
) {
  segments = [first] + rest
  var temperature = Int(start), text = "{start} 0 {start_cooling}"
  for segment in segments {
    temperature += segment.width
    text.add("\n{temperature} 0 {segment.end_cooling}")
  }

  expect solve(text, "{load}/2") == model(sample_curve(start, start_cooling, segments, load))
}
