// Curves and loads that are so small that a model can try every load.
import ./curve as curves { Curve }
import ./fraction { Fraction }
import ./load_range { LoadRange }
import ./samples { number }

// With so few values, points often tie. The loads in halves fall on, between and beyond them.
pub type Watts = Int where -3 <= it <= 3
type HalfWatts = Int where -8 <= it <= 8
pub type Coolings = List<Watts> where 2 <= it.size <= 12

pub fn load_of(halves: Int) -> Fraction { number("{halves}/2") }

// A point's temperature is its index. Equal coolings are written in different ways.
pub fn curve_of(coolings: [Watts]) -> Curve {
  var text = ""
  for index, cooling in coolings { text.add("{index} 0 {cooling * (index + 1)}/{index + 1}\n") }
  curves.parse(text)
}

fn has(range: LoadRange, halves: Int) -> Bool {
  load = load_of(halves)
  is_past_low = match range.low {
    :bottom => true
    :below(low) => load.compare(low) is not :less
    :above(low) => load.compare(low) is :greater
    :top => false
  }

  is_past_low and match range.high {
    :bottom => false
    :below(high) => load.compare(high) is :less
    :above(high) => load.compare(high) is not :greater
    :top => true
  }
}

const all_halves = List.filled_by(19, index => index - 9)

pub fn halves_in(range: LoadRange) -> List<Int> { all_halves.filter(halves => has(range, halves)) }

// The ends of a range in either order, or none for all loads.
pub type Ends = (HalfWatts, HalfWatts)?

pub fn range_of(ends: Ends) -> LoadRange {
  (one, other) = ends else return load_range.all_loads()
  load_range.from_to(load_of(min(one, other)), load_of(max(one, other)))
}
