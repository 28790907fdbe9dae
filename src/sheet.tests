const bar = `stroke bar(length = unit) { (0, 0); (length, 0) }; let unit = 2;`

fn mistake_in(source: Str) -> Text {
  _ = read(source) catch mistake { return "{mistake.at}: {mistake.message}" }
  "no mistake"
}

test "a sheet has its settings and its rows" {
  sheet = read(
    `
      title "Meşk"
      pen 2 mm, 3.5 mm
      paper A3 landscape
      nib slant + 5
      row "Keşide" bar, bar(twice)
      row bar(1)
      `
      + "\n{bar} let slant = 60; let twice = unit * 2"
  )

  expect sheet.title == "Meşk"
  expect sheet.pens == [Pen { width: 2 }, Pen { width: 3.5 }]
  expect sheet.paper.sides() == (420, 297)
  expect sheet.rows.map(row => row.caption else "none") == ["Keşide", "none"]
  ends = sheet.rows[0].models.map(model => model.figure.strokes()[0][1])
  expect ends.map(knot => "{dots.show(knot.at.x)} at {dots.show(knot.nib)}")
    == ["2 at 65", "4 at 65"]
}

test "the settings can be left out" {
  sheet = read(bar + "row bar")
  expect sheet.title is none
  expect sheet.pens == [Pen { width: 3 }]
  expect sheet.paper.sides() == (210, 297)
  expect sheet.rows[0].models[0].figure.strokes()[0][0].nib == 70
}

test "a wrong setting is pointed out" {
  expect mistake_in("pen 2,5 mm") == "5: expected 'mm', but found ','"
  expect mistake_in("pen {each("0", "50.1")} mm") == "4: a pen is from 0.1 to 50 mm wide"
  expect mistake_in("nib 1; nib 2") == "7: 'nib' is given twice"
  expect mistake_in("paper B5") == "6: expected A3, A4, A5 or letter, but found 'B5'"
  expect mistake_in("row a b") == "6: expected the end of the line, but found 'b'"
  expect mistake_in("") == "0: there's nothing to draw: add a line such as 'row elif'"
}

test "a point that's written with a decimal comma and a semicolon isn't taken for another point" {
  expect mistake_in(`stroke s { (0, 0); (1,5; -2) }; row s`)
    == "23: expected ')', but found the end of the line"
}

test "a comment doesn't hide the point on the next line" {
  source = "stroke s \{ (0, 0) # Top.{each("\r", "\u{2028}")}(1, 1)\n(2, 0) }; row s"
  expect read(source).rows[0].models[0].figure.strokes()[0].size == 3
}

test "a name can have the non-joiner of Ottoman spelling, or a direction mark before its digit" {
  name = each("كشيده\u{200c}لى", "ب\u{200e}2")
  expect mistake_in("stroke {name} \{ (0, 0); (1, 1) }; row {name}") == "no mistake"
}
