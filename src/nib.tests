import vectors { vec2 }
import ./samples { Sketch, knot, sketched }
import ./viewer { distance_to_line, edges, is_filled }

fn inked_area(knots: Knots) -> F64 { ink(sweep(knots)).sum(ring => area(ring)) }

test "a pull of one pen's width leaves a dot that's one dot high and wide" {
  poses = sweep([Knot { ..knot(-0.25, 0.25), nib: 45 }, Knot { ..knot(0.25, -0.25), nib: 45 }])
  [ring] = ink(poses) else panic("a straight pull is one ring")
  for corner in [vec2(0.0, 0.5), vec2(0.5, 0.0), vec2(0.0, -0.5), vec2(-0.5, 0.0)] {
    expect ring.any(each => (each - corner).length() < 1e-9)
  }

  expect area(ring).is_near(0.5, 1e-9)
}

test "a stroke is broad across the nib, and a hairline along it" {
  across = [Knot { ..knot(0, 0), nib: 90, touch: 0.5 }, Knot { ..knot(4, 0), nib: 90, touch: 0.5 }]
  expect inked_area(across).is_near(2.0 / 2.0.sqrt(), 1e-9)
  expect inked_area([Knot { ..knot(0, 0), nib: 90 }, Knot { ..knot(0, 4), nib: 90 }]) < 1e-9
}

test "the nib holds each stated angle at its point, and never overshoots" (sketches: List<Sketch>) {
  knots = sketched(sketches)
  poses = sweep(knots)
  var at = 0
  for i, easing in ease(knots, each => F64(each.nib)) {
    angle = F64(knots[i + 1].nib).to_radians()
    half = vec2(angle.cos(), angle.sin()).scale(F64(knots[i + 1].touch) / 8.0.sqrt())
    at += poses[at..].find_where(each => {
      each.center == knots[i + 1].at.vector() and (each.half - half).length() < 1e-9
    }) else panic("the nib missed a point")

    (low, high) = (min(easing.from, easing.to), max(easing.from, easing.to))
    for step in 0..=10 {
      expect low - 1e-9 <= easing.at(F64(step) / 10.0) <= high + 1e-9
    }
  }
}

test "the nib turns by the difference as it's written" {
  poses = sweep([Knot { ..knot(0, 0), nib: 350 }, Knot { ..knot(4, 0), nib: 10 }])
  turns = List.filled_by(poses.size - 1, i => {
    poses[i].half.cross(poses[i + 1].half).atan2(poses[i].half.dot(poses[i + 1].half))
  })

  expect turns.all(turn => turn < 0.0) and turns.sum().to_degrees().is_near(-340.0, 1e-6)
}

// The plain way to draw a stroke is to stamp the nib very often.
fn stamps(knots: Knots, per_segment: Int) -> List<Pose> {
  (angles, touches) = (ease(knots, each => F64(each.nib)), ease(knots, each => F64(each.touch)))
  var poses = List<Pose>()
  for i, segment in curve.through(knots) {
    for step in 0..=per_segment {
      t = F64(step) / F64(per_segment)
      poses.push(pose(segment.point_at(t), angles[i].at(t), touches[i].at(t)))
    }
  }

  poses
}

fn expect_ink_under_the_nib(knots: Knots) {
  outline = edges(ink(sweep(knots)))
  for stamp in stamps(knots, 17) {
    for share in [-1.0, -0.4, 0.0, 0.7, 1.0] {
      point = stamp.center + stamp.half.scale(share)
      expect is_filled(outline, point)
        or outline.any(((a, b)) => distance_to_line(point, a, b) < 0.003)
    }
  }
}

test "there's ink wherever the nib has been" (sketches: [Sketch; 3]) {
  expect_ink_under_the_nib(sketched(sketches))
}

test "there's ink where the nib turns as it slides along its own edge" {
  expect_ink_under_the_nib([
    knot(-5, 0),
    Knot { ..knot(1, 3), is_corner: true, nib: 15 },
    Knot { ..knot(0, 0), nib: 45 },
    knot(5, 0),
  ])
}

test "there's no ink where the nib hasn't been" (sketches: [Sketch; 3]) {
  knots = sketched(sketches)
  outline = edges(ink(sweep(knots)))

  // On the widest loop that the grid allows, these are under 0.05 dots apart.
  nibs = stamps(knots, 4000).map(stamp => stamp.tips())
  for stamp in stamps(knots, 7) {
    for turn in 0..6 {
      point = stamp.center + direction(F64(turn)).scale(0.3)
      if is_filled(outline, point) {
        expect nibs.any(tips => distance_to_line(point, tips[0], tips[1]) < 0.05)
      }
    }
  }
}
