import ./curve
import ./samples { Sketch, knot, sketched }

fn measured(knots: curve.Knots) -> Figure {
  ends = (knots[0].at, knots[knots.size - 1].at)
  Figure {
    body: [knots],
    measures: [Measure { axis: :length, from: ends.0, to: ends.1, shift: 1.5 }],
  }
}

fn points_of(drawing: Drawing) -> List<Vector> {
  (drawing.ink + drawing.gauges.flat_map(each => each.rings())).flat_map(ring => ring)
}

test "five dots of a 2 mm pen are 14.1 mm, and the notes take room beside the ink" {
  figure = measured([knot(0, 0), knot(0, 5)])
  drawing = draw(figure, Pen { width: 2 })
  expect drawing.gauges[0].whole[4][2].y.is_near(-14.142, 0.001)
  expect drawing.extents().tracing == Extent { left: 1, right: 1, above: 16, below: 2 }
  expect drawing.extents().model == Extent { left: 10, right: 3, above: 16, below: 7 }
}

test "another pen scales the ink and the dots together" (sketches: List<Sketch>, width: pen.Width) {
  figure = measured(sketched(sketches))
  small = points_of(draw(figure, Pen { width: 1 }))
  large = points_of(draw(figure, Pen { width }))
  expect small.size == large.size
  for i, point in small { expect (point.scale(F64(width)) - large[i]).length() < 1e-9 }
}

test "each stroke has its number behind its start, and an arrow at its end" {
  figure = Figure { body: [[knot(0, 5), knot(0, 0)], [knot(0, 0), knot(-5, 0)]] }
  [first, second] = draw(figure, Pen { width: 2 }).guides else panic("two strokes")
  expect (first.number, second.number) == (1, 2)
  expect first.badge.y < -14.2 - badge_radius and second.badge.x > badge_radius
  expect second.arrowhead[0].x.is_near(-14.142, 0.001)
  expect second.arrowhead[1].x.is_near(-13.142, 0.001)
}

test "a count stands on the side away from its stroke" {
  [count] =
    draw(measured([knot(0, 0), knot(0, 2.5)]), Pen { width: 2 }).counts else panic("one gauge")
  expect count.text == "2.5"
  expect count.center.x < -5.66 and count.center.y.is_near(-3.536, 0.001)
}
