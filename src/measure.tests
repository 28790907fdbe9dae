import ./samples { Step }

fn from_origin(axis: Axis, x: Number, y: Number) -> Measure {
  Measure { axis, from: Point { x: 0, y: 0 }, to: Point { x, y } }
}

test "five dots are five dots, whichever way they lie" {
  measure = each(
    from_origin(:height, 2, 5),
    from_origin(:height, 0, -5),
    from_origin(:width, -5, 9),
    from_origin(:length, 3, -4),
    from_origin(:width, 5.00001, 0),
    from_origin(:width, 4.99999, 0),
  )

  expect measure.dots().whole.size == 5
  expect measure.dots().piece is none
  expect measure.count().text() == "5"
}

test "half a dot is a triangle" {
  measure = Measure { ..from_origin(:height, 0, 2.5), shift: -1 }
  expect measure.count().text() == "2.5"
  expect measure.dots().whole.size == 2
  expect measure.dots().piece == [vec2(-1.0, 2.0), vec2(-0.5, 2.5), vec2(-1.5, 2.5)]
}

test "the longest measure can be counted" {
  (from, to) = (Point { x: -10_000, y: -10_000 }, Point { x: 10_000, y: 10_000 })
  expect Measure { axis: :length, from, to }.count().text() == "28284.27"
}

test "the dots lie tip to tip, and end where the length does" (axis: Axis, x: Step, y: Step) {
  measure = from_origin(axis, Number.units(x * 130_000), Number.units(y * 125_000))
  (dots, track) = (measure.dots(), measure.track())
  var tip = vec2(0.0, 0.0)
  for dot in dots.whole {
    expect (dot[0] - tip).length() < 1e-9
    expect (dot[2] - dot[0]).length().is_near(1.0, 1e-9)
    expect (dot[3] - dot[1]).length().is_near(1.0, 1e-9)
    tip = dot[2]
  }

  if dots.piece is some(piece) {
    expect (piece[0] - tip).length() < 1e-9
    tip = piece[piece.size / 2].mix(piece[piece.size / 2 + 1], 0.5)
  }

  expect (tip - track.end).length() < 0.0051
}
