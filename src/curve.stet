// Chooses a smooth curve through a stroke's points, by John Hobby's method ("Smooth, Easy to
// Compute Interpolating Splines", 1986), with every tension and curl at 1.
import math { pi, tau }
import ./dots { Number, Point, Vector, direction }

// A point that the teacher stated, and how she holds the pen there. Angles are in degrees.
pub data Knot {
  at: Point,
  heading: Number? = none,  // At a corner, this is the direction in which the pen leaves.
  is_corner: Bool = false,
  nib: Number = 70,
  touch: Touch = 1,
}

// The share of the nib's width that's on the paper.
pub type Touch = Number where 0 <= it <= 1

pub type Knots = List<Knot> where it.size >= 2, every i in 1..it.size { it[i - 1].at != it[i].at }

// A cubic Bézier curve. Its handles are offsets from its ends, so they stay the same if it's moved.
pub data Segment { from: Point, leaving: Vector, arriving: Vector, to: Point }

pub fn Segment.controls(self) -> [Vector; 4] {
  [@from.vector(), @from.vector() + @leaving, @to.vector() - @arriving, @to.vector()]
}

// t runs from 0 to 1.
pub fn Segment.point_at(self, t: F64) -> Vector {
  [a, b, c, d] = @controls()
  s = 1.0 - t
  a.scale(s * s * s) + b.scale(3.0 * s * s * t) + c.scale(3.0 * s * t * t) + d.scale(t * t * t)
}

pub fn through(knots: Knots) -> List<Segment> {
  // The curve runs from each stated point to the next, with no gap.
  claim result.size == knots.size - 1
  claim every i in 0..result.size {
    result[i].from == knots[i].at and result[i].to == knots[i + 1].at
  }

  bends = choose_bends(knots)
  List.filled_by(knots.size - 1, i => bent_segment(knots[i].at, knots[i + 1].at, bends[i]))
}

// How far a segment's ends turn from its chord, in radians. Hobby calls them theta and phi. They're
// equal on an arc of a circle.
data Bend { leaving: F64, arriving: F64 }

fn bent_segment(from: Point, to: Point, bend: Bend) -> Segment {
  chord = from.way_to(to)
  Segment {
    from,
    leaving: chord.rotate(direction(bend.leaving))
      .scale(handle_length(bend.leaving, bend.arriving)),
    arriving: chord.rotate(direction(-bend.arriving))
      .scale(handle_length(bend.arriving, bend.leaving)),
    to,
  }
}

// The length of a handle, in chords, from the bends at its own end and at the far one. It's at most
// 4, as in METAFONT, since it grows without bound when both ends point backward.
fn handle_length(near: F64, far: F64) -> F64 {
  sines = (near.sin() - far.sin() / 16.0) * (far.sin() - near.sin() / 16.0)
  above = 2.0 + 2.0.sqrt() * sines * (near.cos() - far.cos())
  golden = (5.0.sqrt() - 1.0) / 2.0
  below = 3.0 * (1.0 + golden * near.cos() + (1.0 - golden) * far.cos())
  if above >= 4.0 * below { 4.0 } else { above / below }
}

// A heading or a corner cuts the stroke into runs that don't affect each other.
fn choose_bends(knots: [Knot]) -> List<Bend> {
  var bends = List<Bend>(), first = 0
  for last in 1..knots.size {
    knot = knots[last]
    is_end = last == knots.size - 1
    if is_end or knot.is_corner or knot.heading is not none {
      arrival = if knot.is_corner and not is_end { none } else { knot.heading }
      points = knots[first..=last].map(each => each.at)
      bends.append(bends_of_run(points, knots[first].heading, arrival))
      first = last
    }
  }

  bends
}

// Finds the bends that make the curvature nearly equal on both sides of each point. An end with no
// heading curves as much as its neighbor does.
fn bends_of_run(points: [Point], departure: Number?, arrival: Number?) -> List<Bend> {
  n = points.size - 1
  if n == 1 and departure is none and arrival is none {
    return [Bend { leaving: 0.0, arriving: 0.0 }]
  }

  chords = List.filled_by(n, i => points[i].way_to(points[i + 1]))
  turns = List.filled_by(n + 1, i => if 0 < i < n { turn(chords[i - 1], chords[i]) } else { 0.0 })

  var equations: List<Equation> = [
    match departure {
      some(heading) => Equation { own: 1.0, total: turn_to_heading(chords[0], heading) }
      none => Equation { own: 1.0, after: 1.0, total: -turns[1] }
    },
  ]

  for i in 1..n {
    before = 1.0 / chords[i - 1].length()
    after = 1.0 / chords[i].length()
    total = -2.0 * before * turns[i] - after * turns[i + 1]
    equations.push(Equation { before, own: 2.0 * (before + after), after, total })
  }

  equations.push(match arrival {
    some(heading) => Equation { own: 1.0, total: turn_to_heading(chords[n - 1], heading) }
    none => Equation { before: 1.0, own: 1.0, total: 0.0 }
  })

  angles = solve(equations)
  List.filled_by(n, i => Bend { leaving: angles[i], arriving: -turns[i + 1] - angles[i + 1] })
}

// The smaller turn from one direction to another. An about-face always counts as a left turn, so
// that rounding can't flip a curve when its stroke is lengthened.
fn turn(from: Vector, to: Vector) -> F64 {
  angle = from.cross(to).atan2(from.dot(to))
  if angle < 1e-9 - pi { angle + tau } else { angle }
}

fn turn_to_heading(chord: Vector, heading: Number) -> F64 {
  turn(chord, direction(F64(heading).to_radians()))
}

// before * x[i - 1] + own * x[i] + after * x[i + 1] == total
data Equation { before: F64 = 0.0, own: F64, after: F64 = 0.0, total: F64 }

// The Thomas algorithm. Hobby's equations are diagonally dominant, so they need no pivoting.
fn solve(take equations: List<Equation>) -> List<F64> {
  for i in 1..equations.size {
    factor = equations[i].before / equations[i - 1].own
    equations[i].own -= factor * equations[i - 1].after
    equations[i].total -= factor * equations[i - 1].total
  }

  var answers = List.filled(equations.size, 0.0), next = 0.0
  for i, equation in reverse equations {
    next = (equation.total - equation.after * next) / equation.own
    answers[i] = next
  }

  answers
}
