import ./samples { Sketch, Step, knot, sketched }

fn bar() -> Figure {
  (start, end) = (Point { x: 0, y: 0 }, Point { x: -5, y: 0.5 })
  Figure {
    body: [[Knot { at: start, heading: 200 }, Knot { at: end, nib: 80 }]],
    measures: [Measure { axis: :width, from: start, to: end }],
    anchors: Map.of_pairs([("start", start), ("end", end)]),
  }
}

test "a join moves the strokes, the measures and the anchors together" {
  joined = bar().joined("end", Point { x: 1, y: 1 })
  expect joined.strokes()
    == [[Knot { ..knot(6, 0.5), heading: 200 }, Knot { ..knot(1, 1), nib: 80 }]]
  expect joined.anchors.get("start") == Point { x: 6, y: 0.5 }
  expect joined.measures[0].count() == bar().measures[0].count()
}

test "a join is refused for a missing anchor, or a point out of range" {
  expect bar().joined("middle", Point { x: 0, y: 0 }) fails NoSuchAnchor {}
  expect bar().joined("end", Point { x: 9_994, y: 0 }).strokes().size == 1
  expect bar().joined("start", Point { x: -9_999, y: 0 }) fails dots.ArithmeticError.too_large
}

test "a joined stroke of any size curves exactly as it did before" (
  sketches: List<Sketch>,
  x: Step,
  y: Step,
) {
  scale: dots.Number = each(1, 0.00001)
  knots: Knots = sketched(sketches).map(it => {
    Knot { ..it, at: Point { x: dots.multiply(it.at.x, scale), y: dots.multiply(it.at.y, scale) } }
  })

  figure = Figure { body: [knots], anchors: Map.of_pairs([("start", knots[0].at)]) }
  target = Point { x: dots.Number.units(x * 12_345), y: dots.Number.units(y * 98_765_431) }
  moved = curve.through(figure.joined("start", target).strokes()[0])
  for i, segment in curve.through(knots) {
    expect segment.leaving == moved[i].leaving and segment.arriving == moved[i].arriving
  }
}

test "a stroke that turns back after a tiny step loops the same way when it's joined far off" {
  knots: Knots = [knot(0, 0), knot(0.00001, -0.00001), knot(-3, 3), knot(-6, 0)]
  figure = Figure { body: [knots], anchors: Map.of_pairs([("start", knots[0].at)]) }
  moved = curve.through(figure.joined("start", Point { x: 300, y: 0 }).strokes()[0])
  expect (moved[2].leaving - curve.through(knots)[2].leaving).length() < 1e-6
}
