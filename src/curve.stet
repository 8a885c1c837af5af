// A fan curve: the points that were measured, and the text that they're read from.
import ./exact { Ratio }
import ./fraction { Fraction }
import ./numerals
import ./text_lines { filled_lines }

// `cooling` is in watts. The duty is part of the measurement, and no answer depends on it.
pub data Point { temperature: Fraction, duty: Fraction, cooling: Fraction }

// Segment i of a curve is the straight line from point i to point i + 1.
pub type Curve { pub readonly points: List<Point> }
  claim @points.size >= 2
  claim every j in 0..@points.size {
    every i in 0..j { is_cooler(@points[i], @points[j]) }
  }

pub spec fn is_cooler(one: Point, other: Point) -> Bool {
  one.temperature.value().is_below(other.temperature.value())
}

pub type Flaw = too_few_points | not_warmer(index: Size)

pub fn Curve.new(take points: List<Point>) -> Curve {
  claim succeeds
    == (old points.size >= 2
      and every i in 1..old points.size { is_cooler((old points)[i - 1], (old points)[i]) })
  claim if succeeds { result.points == old points }

  if points.size < 2 { fail Flaw.too_few_points }
  for index in 1..points.size {
    invariant every j in 0..index {
      every i in 0..j { is_cooler(points[i], points[j]) }
    }

    if points[index - 1].temperature.compare(points[index].temperature) is not :less {
      fail Flaw.not_warmer(index)
    }

    prove every i in 0..index { is_cooler(points[i], points[index]) } by {
      exact.order_is_transitive(
        points[i].temperature.value(),
        points[index - 1].temperature.value(),
        points[index].temperature.value(),
      )
    }
  }

  Curve { points }
}

// Why a text isn't a curve. Lines count from 1.
pub type Rejection =
  | too_few_points
  | break_in_comment(line: Int, found: Char)
  | wrong_columns(line: Int)
  | not_a_number(line: Int, word: Text)
  | not_warmer(line: Int, previous_line: Int)

pub Rejection is Shown {
  fn text(self) -> Text {
    match self {
      :too_few_points => "a curve needs at least two points"
      :break_in_comment(line, found) => {
        name = "U+{Int(found).hex(4).upper_ascii()}"
        "line {line}: a comment holds {name}, which some editors show as a line break"
      }
      :wrong_columns(line) => "line {line}: expected three numbers: temperature, duty and cooling"
      :not_a_number(line, word) => "line {line}: \"{word}\" isn't a number"
      :not_warmer(line, previous_line) =>
        "line {line}: the temperature must be higher than the one on line {previous_line}"
    }
  }
}

// What the lines hold before their comments, where that isn't blank.
spec fn rows_of(lines: [[u8]]) -> [[u8]] {
  lines.filter(line => not is_blank(line.cut('#').0)).map(line => line.cut('#').0)
}

spec fn is_blank(text: [u8]) -> Bool {
  every n in utf8_chars(text) { is_blank_char(n) }
}

proof fn empty_lines_are_no_rows(lines: [[u8]]) {
  claim rows_of(text_lines.non_empty(lines)) == rows_of(lines)
}

spec fn numbers_in(row: [u8]) -> [Ratio?] { row.word_list().map(word => numerals.meaning(word)) }

spec fn is_written_as(point: Point, row: [u8]) -> Bool {
  opaque
  numbers_in(row) is [temperature, duty, cooling]
    and temperature == point.temperature.value()
    and duty == point.duty.value()
    and cooling == point.cooling.value()
}

spec fn is_a_point(row: [u8]) -> Bool { numbers_in(row) is [some(_), some(_), some(_)] }

spec fn is_cooler_row(one: [u8], other: [u8]) -> Bool {
  numbers_in(one) is [some(cooler), ..]
    and numbers_in(other) is [some(warmer), ..]
    and cooler.is_below(warmer)
}

// True if every editor agrees that the line's comment, if it has one, runs to the end of the line.
spec fn hides_nothing(line: [u8]) -> Bool {
  opaque
  if line.cut('#').1 is some(comment) {
    every n in utf8_chars(comment) { n is not 0x2028 | 0x2029 | 0x85 | 0x0b | 0x0c }
  }
}

// True if the curve has a point for each row of the text, with none dropped, moved or misread, and
// no comment could hide another.
pub spec fn Curve.is_read_from(self, text: Str) -> Bool {
  opaque
  rows = rows_of(filled_lines(text))
  @points.size == rows.size
    and (every i in 0..rows.size { is_written_as(@points[i], rows[i]) })
    and every line in filled_lines(text) { hides_nothing(line) }
}

// Reads a point from each line. Blank lines are skipped, and # starts a comment.
pub fn parse(text: Str) -> Curve {
  claim if succeeds { result.is_read_from(text) }

  // A text is accepted exactly when its rows are two or more points, each warmer than the last,
  // and its comments hide nothing.
  spec rows = rows_of(filled_lines(text))
  claim succeeds
    == (rows.size >= 2
      and (every line in filled_lines(text) { hides_nothing(line) })
      and (every row in rows { is_a_point(row) })
      and every i in 1..rows.size { is_cooler_row(rows[i - 1], rows[i]) })

  lines = text_lines.split(text)
  proof empty_lines_are_no_rows(lines.map(each => each.bytes))
  var points = List<Point>(), line_numbers = List<Int>()
  for index, line in lines {
    spec done = rows_of(lines[..index].map(each => each.bytes))

    invariant points.size == done.size
    invariant every i in 0..done.size { is_written_as(points[i], done[i]) }
    invariant every i in 0..index { hides_nothing(lines[i]) }

    if break_in_comment(line) is some(found) { fail Rejection.break_in_comment(index + 1, found) }
    (content, _) = line.cut('#')
    if content.is_blank() { continue }
    points.push(parse_point(content, index + 1))
    line_numbers.push(index + 1)
  }

  Curve.new(points) catch flaw {
    fail match flaw {
      :too_few_points => Rejection.too_few_points
      :not_warmer(index) => Rejection.not_warmer(line_numbers[index], line_numbers[index - 1])
    }
  }
}

// Returns the first character of the line's comment that only some editors take for a line break.
fn break_in_comment(line: Str) -> Char? {
  claim (result is none) == hides_nothing(line)

  comment = try line.cut('#').1
  for c in comment.chars {
    if c is '\u{2028}' | '\u{2029}' | '\u{85}' | '\u{b}' | '\u{c}' { return c }
  }

  none
}

fn parse_point(content: Str, line: Int) -> Point {
  claim succeeds == is_a_point(content)
  claim if succeeds { is_written_as(result, content) }

  [temperature, duty, cooling] = content.words().list() else fail Rejection.wrong_columns(line)
  Point {
    temperature: parse_number(temperature, line),
    duty: parse_number(duty, line),
    cooling: parse_number(cooling, line),
  }
}

fn parse_number(word: Str, line: Int) -> Fraction {
  fraction.parse(word) else fail Rejection.not_a_number(line, word)
}
