import ./load_range
import ./samples { number }

// The edges around 0, 1 and 2 W, in order. Slot n holds the loads between edges n and n + 1.
const edge_names = ["bottom", "<0", ">0", "<1", ">1", "<2", ">2", "top"]

type Position = Int where 0 <= it <= 7
data Slots { one: Position, other: Position } where one != other

fn Slots.low(self) -> Int { min(@one, @other) }
fn Slots.high(self) -> Int { max(@one, @other) }

// Each edge is written with the denominator that's given, so equal loads may look different.
fn edge_at(position: Int, denominator: Int) -> Edge {
  if position == 0 { return :bottom }
  if position == 7 { return :top }
  load = number("{(position - 1) / 2 * denominator}/{denominator}")
  if position % 2 == 1 { :below(load) } else { :above(load) }
}

fn Slots.range(self) -> LoadRange {
  LoadRange { low: edge_at(@low(), 1), high: edge_at(@high(), 3) }
}

fn name(edge: Edge) -> Text {
  match edge {
    :bottom => "bottom"
    :below(load) => "<{load}"
    :above(load) => ">{load}"
    :top => "top"
  }
}

fn depth(layer: [Slots], slot: Int) -> Int {
  layer.count(slots => slots.low() <= slot < slots.high())
}

test "the bands are those that counting at each load gives" (
  within: Slots,
  added: List<Slots>,
  removed: List<Slots>,
) {
  layers = [added.map(slots => slots.range()), removed.map(slots => slots.range())]
  found = divide(within.range(), layers, counts => counts[0] - counts[1])

  verdicts = List.filled_by(7, slot => depth(added, slot) - depth(removed, slot))
  var expected = List<Text>(), low = within.low()
  for run in verdicts[low..within.high()].chunks_by(verdict => verdict) {
    expected.push("{edge_names[low]} {edge_names[low + run.size]}: {run[0]}")
    low += run.size
  }

  expect found.map(band => "{name(band.loads.low)} {name(band.loads.high)}: {band.verdict}")
    == expected
}
