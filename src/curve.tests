import vectors { vec2 }
import ./samples { Sketch, knot, sketched }

fn is_near(a: Vector, b: Vector) -> Bool { (a - b).length() < 1e-3 }

fn is_along(a: Vector, b: Vector) -> Bool {
  (a.scale(1.0 / a.length()) - b.scale(1.0 / b.length())).length() < 1e-6
}

test "the controls are those of the first curve in MetaPost's manual" {
  segments = through([knot(0, 0), knot(60, 40), knot(40, 90), knot(10, 70), knot(30, 50)])
  expected = [
    (vec2(26.76463, -1.84543), vec2(51.4094, 14.58441)),
    (vec2(67.09875, 61.00188), vec2(59.76253, 84.57518)),
    (vec2(25.35715, 94.01947), vec2(10.48064, 84.5022)),
    (vec2(9.62895, 58.80421), vec2(18.80421, 49.62895)),
  ]

  for i, (first, second) in expected {
    expect is_near(segments[i].controls()[1], first)
    expect is_near(segments[i].controls()[2], second)
  }
}

test "two bare points make a straight line" {
  expect is_near(through([knot(0, 0), knot(4, 8)])[0].point_at(0.25), vec2(1.0, 2.0))
}

test "one heading makes an arc of a circle" {
  arc = each(
    through([Knot { ..knot(1, 0), heading: 90 }, knot(0, 1)]),
    through([knot(1, 0), Knot { ..knot(0, 1), heading: 180 }]),
  )

  for step in 0..=10 {
    expect arc[0].point_at(F64(step) / 10.0).length().is_near(1.0, 1e-3)
  }
}

test "a corner leaves both of its sides straight" {
  segments = through([knot(0, 0), Knot { ..knot(2, 0), is_corner: true }, knot(2, 2)])
  expect is_near(segments[0].point_at(0.5), vec2(1.0, 0.0))
  expect is_near(segments[1].point_at(0.5), vec2(2.0, 1.0))
}

test "a heading at a corner is only the way that the pen leaves" {
  segments = through([knot(0, 0), Knot { ..knot(2, 0), is_corner: true, heading: 45 }, knot(2, 2)])
  expect is_along(segments[0].arriving, vec2(1.0, 0.0))
  expect is_along(segments[1].leaving, vec2(1.0, 1.0))
}

test "an about-face turns left, whichever way it lies and however long it is" {
  (x, y) = each((1, 0), (-1, 0), (0, 1), (0, -1), (3, 7), (-7, 3))
  length = each(1..=9) * 10_000
  far = knot(Number.units(x * length), Number.units(y * length))
  segments = through([knot(0, 0), far, knot(Number(-x), Number(-y))])
  expect far.at.vector().cross(segments[1].leaving) > 0.0
}

test "a curve keeps to its points and headings, and only has kinks at corners" (
  sketches: List<Sketch>,
) {
  knots = sketched(sketches)
  segments = through(knots)
  for i, segment in segments {
    expect segment.point_at(0.0) == knots[i].at.vector()
    expect segment.point_at(1.0) == knots[i + 1].at.vector()
    if knots[i].heading is some(heading) {
      expect is_along(segment.leaving, direction(F64(heading).to_radians()))
    }

    if i > 0 and not knots[i].is_corner {
      expect is_along(segments[i - 1].arriving, segment.leaving)
    }
  }
}
