import ./curve as curves
import ./samples { number }

fn answer_text(curve_text: Str, typed: Str) -> Text {
  answer(curves.parse(curve_text), number(typed)).join("\n")
}

// Unlike the example's, its flat stretch ends at a temperature that isn't whole.
const fractional_flat = "20 20 40\n35 40 130\n45 60 100\n50 70 160\n60.5 80 160\n70 100 300"

test "one equilibrium isn't flagged, even if it's an interval" {
  expect answer_text(fractional_flat, "50.5") == """
    50.5 W: 1 equilibrium
      87/4 (~21.75): stable, cooling rises
    """
  expect answer_text(fractional_flat, "160") == """
    160 W: 1 equilibrium
      50 to 121/2 (~60.50): not stable, cooling is flat
    """
}

test "several equilibria are flagged, whether or not they're stable" {
  expect answer_text(fractional_flat, "110") == """
    110 W: 3 equilibria, WARNING: the cabinet could hunt between them
      95/3 (~31.67): stable, cooling rises
      125/3 (~41.67): not stable, cooling falls
      275/6 (~45.83): stable, cooling rises
    """
  expect answer_text("0 0 0\n1 0 5\n2 0 0\n3 0 5\n4 0 5", "5") == """
    5 W: 2 equilibria, WARNING: the cabinet could hunt between them
      1: not stable, cooling peaks
      3 to 4: not stable, cooling is flat
    """
}

test "a load with no equilibrium is told which side it's on" {
  expect answer_text(fractional_flat, "301")
    == "301 W: no equilibrium, cooling is below the load on the whole curve"
  expect answer_text(fractional_flat, "-1")
    == "-1 W: no equilibrium, cooling is above the load on the whole curve"
}

test "a load is only rounded if its answer is as true of the rounded load" {
  (curve_text, typed, written) = each(
    (fractional_flat, "300.126", "300.13"),
    (fractional_flat, "39.995", "39.995"),
    (fractional_flat, "300.004", "300.004"),
    (fractional_flat, "-0.004", "0"),
    (fractional_flat, "1000/3", "1000/3"),
    (fractional_flat, "99.999", "99.999"),
    (fractional_flat, "231.7041", "231.7041"),
    ("0 0 1.001\n1 0 1.002", "1.003", "1.003"),
  )
  expect answer_text(curve_text, typed).cut(' ').0 == written
}

// These are so close together that rounding often takes a load past a point.
type Milliwatts = Int where -20 <= it <= 20
type Coolings = List<Milliwatts> where 2 <= it.size <= 4

test "typing the load that heads an answer gives that same answer" (coolings: Coolings) {
  var curve_text = ""
  for index, cooling in coolings { curve_text.add("{index} 0 {cooling}/1000\n") }
  for milliwatts in -30..=30 {
    first = answer_text(curve_text, "{milliwatts}/1000")
    expect answer_text(curve_text, first.cut(' ').0) == first
  }
}

test "each shape that a curve can have where it touches the load" {
  (before, after, expected) = each(
    (4, 4, "1: not stable, cooling peaks"),
    (4, 5, "1 to 2: not stable, cooling is flat"),
    (4, 6, "1: stable, cooling rises"),
    (5, 4, "0 to 1: not stable, cooling is flat"),
    (5, 5, "0 to 2: not stable, cooling is flat"),
    (5, 6, "0 to 1: not stable, cooling is flat"),
    (6, 4, "1: not stable, cooling falls"),
    (6, 5, "1 to 2: not stable, cooling is flat"),
    (6, 6, "1: not stable, cooling dips"),
  )
  expect answer_text("0 0 {before}\n1 0 5\n2 0 {after}", "5") == "5 W: 1 equilibrium\n  {expected}"
}
