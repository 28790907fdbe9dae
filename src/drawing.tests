import ./curve
import ./samples { Sketch, knot, sketched }

fn measured(knots: curve.Knots) -> Figure {
  ends = (knots[0].at, knots[knots.size - 1].at)
  Figure {
    strokes: [knots],
    measures: [Measure { axis: :length, from: ends.0, to: ends.1, shift: 1.5 }],
  }
}

fn points_of(drawing: Drawing) -> List<Vector> {
  (drawing.ink + drawing.gauges.flat_map(each => each.rings())).flat_map(ring => ring)
}

test "five dots of a 2 mm pen are 14.1 mm, and the dots take room beside the ink" {
  figure = measured([knot(0, 0), knot(0, 5)])
  drawing = draw(figure, Pen { width: 2 })
  expect drawing.gauges[0].whole[4][2].y.is_near(-14.142, 0.001)
  expect drawing.extents().tracing == Extent { left: 1, right: 1, above: 16, below: 2 }
  expect drawing.extents().model == Extent { left: 7, right: 1, above: 16, below: 2 }
  expect least_extent(figure, Pen { width: 2 }) == Extent { left: 1, right: 1, above: 15, below: 1 }
}

test "another pen scales the ink and the dots together" (sketches: List<Sketch>, width: pen.Width) {
  figure = measured(sketched(sketches))
  small = points_of(draw(figure, Pen { width: 1 }))
  large = points_of(draw(figure, Pen { width }))
  expect small.size == large.size
  for i, point in small { expect (point.scale(F64(width)) - large[i]).length() < 1e-9 }
}
