import ./blame { mistake_in }

const bar = `stroke bar(length = unit) { (0, 0); (length, 0) }; let unit = 2;`

test "a sheet has its settings and its rows" {
  sheet = read(
    `
      title "Meşk"
      pen 2 mm, 3.5 mm
      paper A3 landscape
      indent 12.5 mm
      nib slant + 5
      row "Keşide" bar, bar(twice)
      row bar(1)
      `
      + "\n{bar} let slant = 60; let twice = unit * 2"
  )

  expect sheet.title == "Meşk"
  expect sheet.pens == [Pen { width: 2 }, Pen { width: 3.5 }]
  expect sheet.paper.sides() == (420, 297)
  expect sheet.indent == 12.5
  expect sheet.rows.map(row => row.caption else "none") == ["Keşide", "none"]
  ends = sheet.rows[0].models.map(model => model.figure.strokes()[0][1])
  expect ends.map(knot => "{dots.show(knot.at.x)} at {dots.show(knot.nib)}")
    == ["2 at 65", "4 at 65"]
}

test "the settings can be left out" {
  sheet = read(bar + "row bar")
  expect sheet.title is none and sheet.indent is none
  expect sheet.pens == [Pen { width: 3 }]
  expect sheet.paper.sides() == (210, 297)
  expect sheet.rows[0].models[0].figure.strokes()[0][0].nib == 70
}

test "a wrong setting is pointed out" {
  expect mistake_in("pen 2,5 mm", read) == ",5 mm: expected 'mm', but found ','"
  width = each("0", "50.1")
  expect mistake_in("pen {width} mm", read) == "{width} mm: a pen is from 0.1 to 50 mm wide"
  expect mistake_in("nib 1; nib 2", read) == "nib 2: 'nib' is given twice"
  expect mistake_in("paper B5", read) == "B5: expected A3, A4, A5 or letter, but found 'B5'"
  expect mistake_in("row a b", read) == "b: expected the end of the line, but found 'b'"
  expect mistake_in("", read) == ": there's nothing to draw: add a line such as 'row elif'"
}

test "an indent is a plain number from 0 to 100 with its mm, given once at the top level" {
  expect mistake_in("{bar} row bar; indent {each("0 mm", "100 mm", "0.00001mm")}", read)
    == "no mistake"
  expect mistake_in("indent 100.00001 mm", read) == "100.00001 mm: an indent is from 0 to 100 mm"
  expect mistake_in("indent -1 mm", read)
    == "-1 mm: expected a distance, such as 15 mm, but found '-'"
  expect mistake_in("indent a mm", read)
    == "a mm: expected a distance, such as 15 mm, but found 'a'"
  expect mistake_in("indent 1 + 2 mm", read) == "+ 2 mm: expected 'mm', but found '+'"
  expect mistake_in("indent 1,5 mm", read) == ",5 mm: expected 'mm', but found ','"
  expect mistake_in("indent 1 cm", read) == "cm: expected 'mm', but found 'cm'"
  expect mistake_in("indent 1 mm, 2 mm", read)
    == ", 2 mm: expected the end of the line, but found ','"
  expect mistake_in("indent 0 mm; indent 0 mm", read) == "indent 0 mm: 'indent' is given twice"
  expect mistake_in("stroke s \{ indent 1 mm }", read).starts_with("1 mm }: expected")
  expect mistake_in("figure f \{ indent 1 mm }", read).starts_with("indent 1 mm }: expected")
}

test "indent still works as a name" {
  source = each(
    `stroke indent(indent) { (0, 0); (indent, 0) }; row indent(indent: 2)`,
    `stroke s { indent: (0, 0); indent + (2, 0) }; figure indent { indent: draw s }; row indent`,
  )
  expect ends_in(source + each("", "; indent 5 mm")) == "2"
}

test "a point that's written with a decimal comma and a semicolon isn't taken for another point" {
  expect mistake_in(`stroke s { (0, 0); (1,5; -2) }; row s`, read)
    == "; -2) }; row s: expected ')', but found the end of the line"
}

test "a comment doesn't hide the point on the next line" {
  source = "stroke s \{ (0, 0) # Top.{each("\r", "\u{2028}")}(1, 1)\n(2, 0) }; row s"
  expect read(source).rows[0].models[0].figure.strokes()[0].size == 3
}

test "a name can have the non-joiner of Ottoman spelling, or a direction mark before its digit" {
  name = each("كشيده\u{200c}لى", "ب\u{200e}2")
  expect mistake_in("stroke {name} \{ (0, 0); (1, 1) }; row {name}", read) == "no mistake"
}

// `line(n)` is n + 0.5 dots wide.
const line = `nib 45; stroke line(n, y = 0) { (0, y); (-n, y) }; let six = 6;`

// The x at which each model's first stroke ends.
fn ends_in(source: Str) -> Text {
  read(source).rows[0].models.map(model => dots.show(model.figure.body[0][1].at.x)).join(" ")
}

test "each model has its own range and width, and they can be worked out" {
  row =
    `row "Three" line(n: 1 to 9) width 4, line(2), line(y: 1, n: six / 4 to six) width six - 1 / 3`
  expect ends_in(line + row) == "-3.5 -2 -5.1"
  expect ends_in(line + "row line(2, 4 to 5) width 2.5") == "-2"
  expect ends_in(line + "row line(3 to 5, 2) width 4") == "-3.5"
}

test "a width is met exactly at either end of a range, and is never passed" {
  expect ends_in(line + "row line(3 to 5) width 3.5, line(3 to 5) width 5.5") == "-3 -5"
  expect ends_in(line + "row line(3 to 12) width 10 / 3 * 3") == "-9.4"
}

test "a stretch counts neither marks nor measures" {
  figure = `figure f(n) { draw line(n); draw line(20) mark; measure width from (9, 0) to end };`
  expect ends_in(line + figure + "row f(1 to 9) width 4") == "-3.5"
}

test "a stretch that can't be made is pointed out" {
  over = "dots over its whole range: the nearest width is"
  (row, place, message) = each(
    ("line(3 to 5) width 3.49", "line(3", "'line' is wider than 3.49 {over} 3.5"),
    ("line(3 to 5) width -1", "line(3", "'line' is wider than -1 {over} 3.5"),
    ("line(3 to 5.09) width 5.51", "line(3", "'line' is narrower than 5.51 {over} 5.5"),
    ("line(3 to 5)", "3 to", "a range needs a 'width' after its call"),
    ("line(3) width 5", "width", "'width' needs a range in its call, such as 3 to 12"),
    ("line(3 to 5, 1 to 2) width 5", "1 to", "a call can have only one range"),
    ("line(5 to 3) width 5", "5 to", "this range runs backward"),
    ("line(3 to 103.1) width 5", "3 to", "a range can span at most 100"),
    ("line(3 to (5, 0)) width 5", "(5, 0)", "expected a number, but this is a point"),
    ("line(3 to 5) width (5, 0)", "(5, 0)", "expected a number, but this is a point"),
    ("line(m: 3 to 5) width 5", "m:", "'line' has no parameter 'm'"),
    ("line(1); figure f \{ draw line(3 to 5) }", "3 to", "a range can only be in a row"),
    ("line(1); let n = 3 to 5", "to 5", "expected the end of the line, but found 'to'"),
  )

  rest = row[row.cut_text(place).0.size..]
  expect mistake_in("{line}\nrow line(1),\n{row}", read) == "{rest}: {message}"
}

test "a mistake at any value is reported as usual, even far from the best one" {
  source = line + "figure f(n) \{ draw line(n); draw line(8 - n) };"
  stretched = source + "\nrow f(5 to 9) width 6"
  expect mistake_in(stretched, read) == mistake_in(source + "\nrow f(8)", read)
  expect read(stretched) fails Mistake { causes, .. }
    and causes.map(cause => cause.text)
      == ["in 'line', called", "in 'f', called", "while trying the value 8, for the row"]
}

// Values, and the ways to set a comma between two of them. Some end or start with a digit, and
// some have commas of their own.
const values: List<Text> = [
  "1", "25", "0.5", "-3", "a", "a2", "a * 2", "2 * a", "(1)", "(0,5)", "(1,5) * 2", "2 * (0,5)",
]

const commas: List<Text> = [",", ", ", " ,", ",\n", "\n,", " # 1,5\n,", "\u{200e},", ",\u{200f}"]

test "a comma between a call's values is a mistake just if it has a digit on each side" {
  (before, after) = each(
    ("row s(", ")"),
    ("row s(1, 2),s(0, q: ", ")"),
    ("figure f \{ draw s(", ") }; row f"),
    ("row s(1, 2); figure unused \{ draw s(", ") }"),
  )

  start = `let a = 1; let a2 = 2; stroke s(p,q=1,r=2,t=3) { (0,0); (1,5) };` + before
  for first in values {
    for second in values {
      for comma in commas {
        source = "{start}{first}{comma}{second}{after}"
        looks_decimal = first[first.size - 1].is_digit()
          and second[0].is_digit()
          and comma.bytes.all(byte => not byte.is_space())
        if looks_decimal {
          at = start.size + first.size + comma.cut(',').0.size
          expect read(source) fails Mistake { at: place, message, .. }
            and place == at
            and message.contains("1.5")
            and message.contains("1, 5")
        } else {
          expect mistake_in(source, read) == "no mistake"
        }
      }
    }
  }
}

test "a range's ends can't have a decimal comma either" {
  (before, rest) = each(("line(1", ",5 to 3) width 3"), ("line(1 to 3", ",5) width 3"))
  expect mistake_in("row {before}{rest}", read).starts_with("{rest}: a comma between digits")
}
