// Ranges of heat loads. Each end may be included, left out or missing.
import ./fraction { Fraction }

// A place between loads: under them all, just below or just above one of them, or over them all.
// No load is on an edge, so two ranges that share one have neither a gap nor an overlap.
pub type Edge = bottom | below(Fraction) | above(Fraction) | top

pub fn Edge.is_before(self, other: Edge) -> Bool {
  match (self, other) {
    (:top, _) | (_, :bottom) => false
    (:bottom, _) | (_, :top) => true
    (:below(load), :above(other_load)) => load.compare(other_load) is not :greater
    (:below(load) | :above(load), :below(other_load) | :above(other_load)) =>
      load.compare(other_load) is :less
  }
}

// The loads between two edges.
pub data LoadRange { low: Edge, high: Edge }

pub fn all_loads() -> LoadRange { LoadRange { low: :bottom, high: :top } }

// Both ends are included.
pub fn from_to(lowest: Fraction, highest: Fraction) -> LoadRange {
  LoadRange { low: :below(lowest), high: :above(highest) }
}

pub fn LoadRange.is_empty(self) -> Bool { not @low.is_before(@high) }

// Reads the words that follow `bands`: none for all loads, or else the lowest and the highest.
pub fn parse(words: [Str]) -> LoadRange? {
  if words.is_empty() { return all_loads() }
  [lowest, highest] = words else return none
  range = from_to(try fraction.parse(lowest), try fraction.parse(highest))
  if range.is_empty() { none } else { range }
}
