fn columns(text: Str) -> List<Text> {
  parse(text).points.map(point => "{point.temperature} {point.duty} {point.cooling}")
}

test "each line is a point, apart from comments and blank lines" {
  text =
    "\u{feff}# temperature duty cooling\r\n\r\n-5\t0  -1.5\r\n  20.25 30 100/3 # idle\n70 99 400"
  expect columns(text) == ["-5 0 -3/2", "81/4 30 100/3", "70 99 400"]
}

test "a second byte-order mark is dropped too" {
  expect columns("\u{feff}\u{feff}20 0 0\n30 0 5") == ["20 0 0", "30 0 5"]
}

table Ending | text: Str {
  lf         | "\n"
  cr_lf      | "\r\n"
  cr         | "\r"
}

type Content = point | noted_point | note | blank

test "every point is read, and every line is counted, however the lines end" (
  lines: List<(Content, Ending)>,
) {
  var text = "-2 0 0\n-1 0 0\n", points: List<Text> = ["-2 0 0", "-1 0 0"], last_point_line = 2
  for index, (content, ending) in lines {
    point = "{index} 0 0"
    text.add(match content {
      :point => point
      :noted_point => "{point} # idle"
      :note => "# stall"
      // With nothing between them, a CR and an LF would be one ending.
      :blank => if text.ends_with("\r") and ending is :lf { " " } else { "" }
    })

    text.add(ending.text)
    if content is :point | :noted_point {
      points.push(point)
      last_point_line = index + 3
    }
  }

  expect columns(text) == points
  expect parse("{text}-3 0 0") fails :not_warmer(line, previous_line)
    and line == lines.size + 3
    and previous_line == last_point_line
}

test "a rejection names the lines at fault" {
  expect parse("20 0 0\n# a note\n20.0 0 5") fails :not_warmer(3, 1)
  expect parse("20 0 0\n30 0 5\n\n25 0 9") fails :not_warmer(4, 2)
  expect parse("20 0 0\n30 5") fails :wrong_columns(2)
  expect parse("20 0 0 0\n30 0 5") fails :wrong_columns(1)
  expect parse("20 0 0\n30 50% 5") fails :not_a_number(2, "50%")
  expect parse(each("", "# nothing", "20 0 0")) fails :too_few_points
}

test "the first break in a comment is named, and one outside a comment ends no line" {
  expect parse("20 0 0\n30 0 # a\u{85}b\u{b}5\n#\u{c}") fails :break_in_comment(2, '\u{85}')

  odd = each("\u{2028}", "\u{2029}", "\u{85}", "\u{b}", "\u{c}")
  expect columns("{odd}\n20 0 0\n{odd}# note\n30 0 5") == ["20 0 0", "30 0 5"]
  expect parse("20 0 0{odd}30 0 5\n40 0 9") fails :wrong_columns(1)
}

test "a rejection says what's wrong" {
  (rejection, message) = each(
    (Rejection.too_few_points, "a curve needs at least two points"),
    (Rejection.wrong_columns(2), "line 2: expected three numbers: temperature, duty and cooling"),
    (Rejection.not_a_number(2, "50%"), "line 2: \"50%\" isn't a number"),
    (Rejection.not_warmer(4, 2), "line 4: the temperature must be higher than the one on line 2"),
  )
  expect "{rejection}" == message
}

test "temperatures that a float couldn't tell apart still increase" {
  expect columns("0.33333333333333333333333333 0 0\n1/3 0 1").size == 2
  expect parse("1/3 0 1\n0.33333333333333333333333333 0 0") fails :not_warmer(2, 1)
}

type Temperature = Int where -3 <= it <= 3

test "a curve is accepted exactly when its temperatures strictly increase" (
  temperatures: List<Temperature>,
) {
  lines = temperatures.map(temperature => "{temperature} 0 0")
  is_increasing = temperatures.is_sorted() and Set.of(temperatures).size == temperatures.size
  if is_increasing and temperatures.size >= 2 {
    expect columns(lines.join("\n")) == lines
  } else {
    expect parse(lines.join("\n")) fails _
  }
}

test "a damaged file is read or rejected without a panic" (position: u16, damage: Text) {
  var text = "# a curve\n20 30 40.5\n35 50 200/3\n"
  text.insert(Int(position) % text.size, damage)
  _ = parse(text) catch _ { return }
}
