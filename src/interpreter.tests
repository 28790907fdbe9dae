import ./samples { knot }

// The source is definitions, and then one call.
fn run(source: Str) -> Figure {
  var input = tokens.read(source), library = Library {}
  while input.eat_word("stroke") {
    library.define(syntax.parse_definition(edit input))
    while input.eat_line_end() {}
  }

  library.draw(syntax.parse_call(edit input))
}

// Returns the message, after the first characters of what it points to.
fn mistake_in(source: Str) -> Text {
  _ = run(source) catch mistake {
    return "{source[mistake.at..].first_bytes(6)}: {mistake.message}"
  }

  "no mistake"
}

const bar = `
  stroke bar(length, rise = length / 10) {
    measure width from start to end shift 1
    (0, 0)
    tip: (-length, rise)
  };
  `

test "parameters lengthen a stroke, and its measures" {
  figure = run(bar + each("bar(5)", "bar(length: 5)", "bar(rise: 0.5, length: 5)", "bar(5, 0.5)"))
  expect figure.strokes == [[knot(0, 0), knot(-5, 0.5)]]
  expect figure.measures.map(each => each.count().label()) == ["5"]
  expect figure.anchors.keys() == ["tip", "start", "end"]
  expect figure.anchors.get("tip") == figure.anchors.get("end")
}

test "the nib's angle and touch carry on, and a heading or a corner doesn't" {
  figure = run(`stroke s { (0, 0); (1, 0) nib 30 touch 0.5 heading up corner; (2, 0) }; s`)
  expect figure.strokes[0] == [
    knot(0, 0),
    Knot { ..knot(1, 0), nib: 30, touch: 0.5, heading: 90, is_corner: true },
    Knot { ..knot(2, 0), nib: 30, touch: 0.5 },
  ]
}

test "the teacher can say where a stroke's end is" {
  figure = run(`stroke s { (0, 0); end: (1, 0); let back = end - (3, 3); back }; s`)
  expect figure.anchors.get("end") == Point { x: 1, y: 0 }
  expect figure.strokes[0][2] == knot(-2, -3)
}

test "a wrong call is pointed out" {
  expect mistake_in(bar + "bat(1)") == "bat(1): no stroke is named 'bat'"
  expect mistake_in(bar + "bar") == "bar: 'bar' needs its 'length'"
  expect mistake_in(bar + "bar(1, 2, 3)") == "3): 'bar' takes 2 values"
  expect mistake_in(bar + "bar(size: 1)") == "size: : 'bar' has no parameter 'size'"
  expect mistake_in(bar + "bar(1, length: 2)") == "length: 'length' is given twice"
  expect mistake_in(bar + bar + "bar(1)") == "bar(le: 'bar' is already defined"
}

test "a stroke that can't be drawn is pointed out" {
  expect mistake_in(bar + "bar(0)") == "(-leng: this point is the same as the one before it"
  expect mistake_in(`stroke s { (0, 0) }; s`) == `s { (0: 's' needs at least two points`
  expect mistake_in(`stroke s { (0, 0) touch 2 }; s`) == "2 }; s: a touch is from 0 to 1"
  expect mistake_in(`stroke s { (0, 0) nib 361 }; s`) == "361 };: an angle is from -360 to 360"
  expect mistake_in(`stroke s { a: (0, 0); a: (1, 1) }; s`) == "a: (1,: 'a' is already defined"
}
