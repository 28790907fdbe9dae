import ./curve { Knot }
import ./samples { Sketch, knot, sketched }

fn edges_of(knots: Knots) -> Edges { reach_of([knots]).edges() }

test "the edges are the nib's, at its angle and its touch" {
  (angle, touch, half): (dots.Number, curve.Touch, Exact) =
    each((45, 1, 0.25), (135, 1, 0.25), (0, 1, 0.35), (90, 1, 0), (45, 0.2, 0.05), (45, 0, 0))
  edges = edges_of([knot(0, 0), knot(-3, 0)].map(it => Knot { ..it, nib: angle, touch }))
  expect edges == Edges { left: -3 - half, right: half }
  expect edges.width() == 3 + half + half
}

test "a curve reaches past its points" {
  // This is half of a circle whose radius is 2.
  bow: Knots = [
    Knot { ..knot(0, 4), heading: 180, nib: 45 },
    Knot { ..knot(0, 0), heading: 0, nib: 45 },
  ]
  expect edges_of(bow) == Edges { left: -2.25, right: 0.25 }
}

test "a nib that turns reaches furthest between the points" {
  twist: Knots = [Knot { ..knot(0, 0), nib: 90 }, Knot { ..knot(0, 4), nib: -90 }]
  expect edges_of(twist) == Edges { left: -0.35, right: 0.35 }
}

test "an edge is rounded to the nearest hundredth, and a tie goes outward" {
  expect Reach { left: -1.00499, right: 1.00499 }.edges() == Edges { left: -1, right: 1 }
  expect Reach { left: -1.005, right: 1.005 }.edges() == Edges { left: -1.01, right: 1.01 }
  expect Reach { left: 1.005, right: 2.005 }.edges() == Edges { left: 1, right: 2.01 }
  expect Reach { left: -2.005, right: -1.005 }.edges() == Edges { left: -2.01, right: -1 }
}

test "ink may reach past the range of a number" {
  widest: Knots = [Knot { ..knot(10_000, 0), nib: 45 }, Knot { ..knot(-10_000, 0), nib: 45 }]
  expect edges_of(widest).width() == 20_000.5
}

test "the reach is that of all the polygons that are drawn" (sketches: [[Sketch; 3]; 2]) {
  // A quarter turn brings the sketched points to the sides.
  strokes: List<Knots> = sketches.map(each => {
    sketched(each).map(it => Knot { ..it, at: dots.Point { x: it.at.y, y: it.at.x } })
  })

  corners = strokes.flat_map(knots => nib.ink(nib.sweep(knots))).flat_map(ring => ring)
  reach = reach_of(strokes)
  expect corners.all(corner => F64(reach.left) - 1e-5 < corner.x < F64(reach.right) + 1e-5)
  for x in [reach.left, reach.right] {
    expect corners.any(corner => corner.x.is_near(F64(x), 1e-5))
  }
}
