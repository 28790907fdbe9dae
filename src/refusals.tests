import ./measure { Measure }
import ./samples { knot }

test "the room that a figure's points take counts its measures, but not the nib or the dots" {
  (foot, top) = (knot(0, 0), knot(0, 5))
  figure = Figure {
    body: [[foot, top]],
    measures: [Measure { axis: :length, from: foot.at, to: top.at, shift: 1.5 }],
  }

  expect extent_of_points(figure, Pen { width: 2 })
    == Extent { left: 5, right: 1, above: 15, below: 1 }
}
