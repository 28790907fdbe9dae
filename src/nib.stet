// Sweeps a broad nib along a stroke's curve, and finds the paper that it covers.
import ./curve { Knot, Knots, Segment }
import ./dots { Vector, direction }

// A dot is measured across its diagonal, and the nib is as wide as its side.
const half_nib = 0.5 / 2.0.sqrt()

// How far, in dots, an edge of the ink may stray from the true curve.
const tolerance = 0.001

// The nib at one moment: a line from `center - half` to `center + half`.
pub data Pose { center: Vector, half: Vector }

pub fn Pose.tips(self) -> [Vector; 2] { [@center - @half, @center + @half] }

fn pose(center: Vector, degrees: F64, touch: F64) -> Pose {
  Pose { center, half: direction(degrees.to_radians()).scale(half_nib * touch) }
}

fn pose_at(knot: Knot) -> Pose { pose(knot.at.vector(), F64(knot.nib), F64(knot.touch)) }

// Returns poses from the stroke's start to its end, close enough to join with straight lines.
pub fn sweep(knots: Knots) -> List<Pose> {
  // The middle of the nib stands on every stated point.
  claim every knot in knots {
    any each in result { identical(each.center, knot.at.vector()) }
  }

  angles = ease(knots, knot => F64(knot.nib))
  touches = ease(knots, knot => F64(knot.touch))
  var poses: List<Pose> = [pose_at(knots[0])]
  for i, segment in curve.through(knots) {
    poses.append(poses_between(segment, angles[i], touches[i]))
    poses.push(pose_at(knots[i + 1]))
  }

  poses
}

fn poses_between(segment: Segment, angle: Easing, touch: Easing) -> List<Pose> {
  steps = step_count(segment, angle.change().to_radians(), touch.change())
  List.filled_by(steps - 1, i => {
    t = F64(i + 1) / F64(steps)
    pose(segment.point_at(t), angle.at(t), touch.at(t))
  })
}

// A chord strays from its curve by at most an eighth of the acceleration times the step squared.
// A tip of the nib is accelerated both by the path and by the nib's own turning and lifting. And
// where a turning nib slides along its own edge, its middle bulges past the tips' trails.
fn step_count(segment: Segment, turn: F64, lift: F64) -> Int {
  [a, b, c, d] = segment.controls()
  of_path = 6.0 * max((a - b + c - b).length(), (b - c + d - c).length())
  twist = turn + lift
  of_nib = half_nib * (4.0 * twist * twist + 6.0 * twist)
  top_speed = 3.0 * max((b - a).length(), max((c - b).length(), (d - c).length()))
  of_sliding = 4.0 * top_speed * turn
  steps = ((of_path + of_nib + of_sliding) / (8.0 * tolerance)).sqrt().to_int()
    else panic("curves are finite")
  steps + 1
}

// How a setting of the nib changes along one segment: a cubic with these ends and slopes.
data Easing { from: F64, leaving: F64, arriving: F64, to: F64 }

fn Easing.change(self) -> F64 { (@to - @from).abs() }

fn Easing.at(self, t: F64) -> F64 {
  s = 1.0 - t
  @from + (@to - @from) * t * t * (3.0 - 2.0 * t) + s * t * (@leaving * s - @arriving * t)
}

// Passes a setting smoothly through its stated values. The slope at a point is the harmonic mean of
// the slopes on its two sides, or 0 where they disagree, so the setting never overshoots.
fn ease(knots: Knots, setting: fn(Knot) -> F64) -> List<Easing> {
  n = knots.size - 1
  values = knots.map(setting)
  lengths = List.filled_by(n, i => knots[i].at.way_to(knots[i + 1].at).length())
  rates = List.filled_by(n, i => (values[i + 1] - values[i]) / lengths[i])
  slopes = List.filled_by(n + 1, i => {
    (before, after) = (rates[max(i - 1, 0)], rates[min(i, n - 1)])
    if before * after > 0.0 { 2.0 * before * after / (before + after) } else { 0.0 }
  })

  List.filled_by(n, i => Easing {
    from: values[i],
    leaving: slopes[i] * lengths[i],
    arriving: slopes[i + 1] * lengths[i],
    to: values[i + 1],
  })
}

// A polygon.
pub type Ring = List<Vector>

// Returns polygons that together cover the ink. They may overlap, but they all wind
// counterclockwise, so no overlap cancels out when they're filled by the nonzero rule.
pub fn ink(poses: [Pose]) -> List<Ring> {
  var rings = List<Ring>(), first = 0
  while first < poses.size - 1 {
    lead = leading_side(poses[first], poses[first + 1])
    var last = first + 1
    if lead is none {
      rings.append(twisted_step(poses[first], poses[last]))
    } else {
      while last < poses.size - 1 and leading_side(poses[last], poses[last + 1]) == lead {
        last += 1
      }

      rings.push(ribbon(poses[first..=last]))
    }

    first = last
  }

  rings
}

type Side = front | back

// Returns the side toward which the whole nib moves, or none if its tips disagree. The side changes
// at each hairline, where the pen slides along its own edge.
fn leading_side(from: Pose, to: Pose) -> Side? {
  ([a, b], [c, d]) = (from.tips(), to.tips())
  areas = [
    from.half.cross(c - a),
    from.half.cross(d - b),
    to.half.cross(c - a),
    to.half.cross(d - b),
  ]
  if areas.all(area => area >= 0.0) { return :front }
  if areas.all(area => area <= 0.0) { return :back }
  none
}

// Goes out along one tip's trail, and back along the other's.
fn ribbon(poses: [Pose]) -> Ring {
  counterclockwise(poses.map(each => each.tips()[0]) + poses.reversed().map(each => each.tips()[1]))
}

// A nib that pivots on a point of its own edge covers a triangle on each side of that point.
fn twisted_step(from: Pose, to: Pose) -> List<Ring> {
  pivot = crossing(from, to) else return [ribbon([from, to])]
  ([a, b], [c, d]) = (from.tips(), to.tips())
  [counterclockwise([a, c, pivot]), counterclockwise([b, d, pivot])]
}

fn crossing(a: Pose, b: Pose) -> Vector? {
  skew = a.half.cross(b.half)
  along_a = (b.center - a.center).cross(b.half)
  along_b = (b.center - a.center).cross(a.half)
  if max(along_a.abs(), along_b.abs()) >= skew.abs() { return none }
  a.center + a.half.scale(along_a / skew)
}

fn counterclockwise(take ring: Ring) -> Ring {
  if area(ring) < 0.0 { ring.reverse() }
  ring
}

// It's negative if the ring winds clockwise.
fn area(ring: [Vector]) -> F64 {
  var twice = 0.0
  for i in 2..ring.size { twice += (ring[i - 1] - ring[0]).cross(ring[i] - ring[0]) }
  twice / 2.0
}
