import ./curve as curves
import ./equilibria
import ./fraction { Fraction }

fn number(text: Str) -> Fraction { fraction.parse(text) else panic("a test's number is valid") }

// With so few values, points often tie. The loads in halves fall on, between and beyond them.
type Watts = Int where -3 <= it <= 3
type HalfWatts = Int where -8 <= it <= 8
type Coolings = List<Watts> where 2 <= it.size <= 12

fn load_of(halves: Int) -> Fraction { number("{halves}/2") }

// A point's temperature is its index. Equal coolings are written in different ways.
fn curve_of(coolings: [Watts]) -> Curve {
  var text = ""
  for index, cooling in coolings { text.add("{index} 0 {cooling * (index + 1)}/{index + 1}\n") }
  curves.parse(text)
}

// The model judges one load at a time, as if it were typed.
fn typed_verdict(curve: Curve, halves: Int) -> Verdict {
  load = load_of(halves)
  match equilibria.find(curve, load) {
    [] if curve.points.all(point => point.cooling.compare(load) is :less) => :cooling_below
    [] => :cooling_above
    [only] => if only.is_stable() { :stable } else { :not_stable }
    else => :hunts
  }
}

fn has(range: LoadRange, halves: Int) -> Bool {
  load = load_of(halves)
  is_past_low = match range.low {
    :bottom => true
    :below(low) => load.compare(low) is not :less
    :above(low) => load.compare(low) is :greater
    :top => false
  }

  is_past_low and match range.high {
    :bottom => false
    :below(high) => load.compare(high) is :less
    :above(high) => load.compare(high) is not :greater
    :top => true
  }
}

const all_halves = List.filled_by(19, index => index - 9)

fn halves_in(range: LoadRange) -> List<Int> { all_halves.filter(halves => has(range, halves)) }

test "the bands are the runs of loads that get the same answer when they're typed" (
  coolings: Coolings,
  ends: (HalfWatts, HalfWatts)?,
) {
  curve = curve_of(coolings)
  range = match ends {
    some((one, other)) => load_range.from_to(load_of(min(one, other)), load_of(max(one, other)))
    none => load_range.all_loads()
  }

  asked = halves_in(range)
  runs = asked.chunks_by(halves => typed_verdict(curve, halves))
  expect find(curve, range).map(band => (halves_in(band.loads), band.verdict))
    == runs.map(run => (copy run, typed_verdict(curve, run[0])))
}
