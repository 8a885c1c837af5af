// Ranges of heat loads. Each end may be included, left out or missing.
import ./exact { Ratio }
import ./fraction { Fraction }
import ./numerals

// A place between loads: under them all, just below or just above one of them, or over them all.
// No load is on an edge, so two ranges that share one have neither a gap nor an overlap.
pub type Edge = bottom | below(Fraction) | above(Fraction) | top

// True if the load is on the high side of this edge.
pub spec fn Edge.is_under(self, load: Ratio) -> Bool {
  opaque
  match self {
    :bottom => true
    :below(at) => at.value().is_at_most(load)
    :above(at) => at.value().is_below(load)
    :top => false
  }
}

pub spec fn Edge.precedes(self, other: Edge) -> Bool {
  opaque
  match other {
    :bottom => false
    :below(at) => if self is :below(own) {
      own.value().is_below(at.value())
    } else {
      @is_under(at.value())
    }
    :above(at) => @is_under(at.value())
    :top => self is not :top
  }
}

pub proof fn edges_are_ordered(a: Edge, b: Edge, c: Edge) {
  claim not (a.precedes(b) and b.precedes(a))
  claim if a.precedes(c) { a.precedes(b) or b.precedes(c) }

  if a is :below(x) | :above(x) and b is :below(y) | :above(y) and c is :below(z) | :above(z) {
    exact.order_is_transitive(z.value(), y.value(), x.value())
  }
}

pub proof fn a_load_separates_edges(low: Edge, high: Edge, load: Ratio) {
  require load.is_valid()
  claim if low.is_under(load) and not high.is_under(load) { low.precedes(high) }

  if low is :below(x) | :above(x) and high is :below(y) | :above(y) {
    exact.order_is_transitive(x.value(), load, y.value())
  }
}

pub fn Edge.is_before(self, other: Edge) -> Bool {
  claim result == @precedes(other)

  match (self, other) {
    (:top, _) | (_, :bottom) => false
    (:bottom, _) | (_, :top) => true
    (:below(load), :above(other_load)) => load.compare(other_load) is not :greater
    (:below(load) | :above(load), :below(other_load) | :above(other_load)) =>
      load.compare(other_load) is :less
  }
}

// The loads between two edges.
pub data LoadRange { low: Edge, high: Edge }

pub spec fn LoadRange.has(self, load: Ratio) -> Bool {
  load.is_valid() and @low.is_under(load) and not @high.is_under(load)
}

pub spec fn LoadRange.is_valid(self) -> Bool { @low.precedes(@high) }

pub fn all_loads() -> LoadRange { LoadRange { low: :bottom, high: :top } }

// Both ends are included.
pub fn from_to(lowest: Fraction, highest: Fraction) -> LoadRange {
  claim result.is_valid() == lowest.value().is_at_most(highest.value())
  claim every load: Ratio {
    result.has(load) == exact.is_within(load, lowest.value(), highest.value())
  }

  LoadRange { low: :below(lowest), high: :above(highest) }
}

pub fn LoadRange.is_empty(self) -> Bool { not @low.is_before(@high) }

// Reads the words that follow `bands`: none for all loads, or else the lowest and the highest.
pub fn parse(words: [Str]) -> LoadRange? {
  claim if result is some(range) { range.is_valid() }
  claim match words {
    [] => result is some(range) and every load: Ratio { range.has(load) == load.is_valid() }
    [first, second]
      if numerals.meaning(first) is some(lowest)
        and numerals.meaning(second) is some(highest)
        and lowest.is_at_most(highest) => result is some(range)
          and every load: Ratio { range.has(load) == exact.is_within(load, lowest, highest) }
    else => result is none
  }

  if words.is_empty() { return all_loads() }
  [lowest, highest] = words else return none
  range = from_to(try fraction.parse(lowest), try fraction.parse(highest))
  if range.is_empty() { none } else { range }
}
