// Finds how far ink reaches to the left and to the right, in dots, so that it suits any pen.
import ./curve { Knots }
import ./dots { Exact }
import ./nib

// Ink can reach past the range of a Number. This isn't rounded to hundredths, so that it can be
// moved along with its strokes.
pub data Reach { left: Exact, right: Exact }

// A reach, to the nearest hundredth of a dot.
pub data Edges { left: Exact, right: Exact }

const units_per_hundredth = dots.units_per_dot / 100

// The corners of the ink's polygons are tips of the nib, or lie between two of them.
pub fn reach_of(strokes: [Knots]) -> Reach {
  require strokes.size > 0

  var left = F64.infinity(), right = -F64.infinity()
  for knots in strokes {
    for pose in nib.sweep(knots) {
      for tip in pose.tips() { (left, right) = (min(left, tip.x), max(right, tip.x)) }
    }
  }

  Reach { left: exact(left), right: exact(right) }
}

fn exact(x: F64) -> Exact {
  Exact.from_float(x, :half_even) else panic("curves are finite")
}

pub fn Reach.moved(self, across: Exact) -> Reach {
  Reach { left: @left + across, right: @right + across }
}

pub fn Reach.union(self, other: Reach) -> Reach {
  Reach { left: min(@left, other.left), right: max(@right, other.right) }
}

// Whether `edge` is a whole number of hundredths, and no other is nearer to `reach`.
spec fn is_nearest_hundredth(edge: Exact, reach: Exact) -> Bool {
  edge.units % 1000 == 0 and (edge.units - reach.units).abs() <= 500
}

// A tie goes outward, so that a figure and its mirror image are equally wide.
pub fn Reach.edges(self) -> Edges {
  claim is_nearest_hundredth(result.left, @left) and is_nearest_hundredth(result.right, @right)

  Edges { left: -to_hundredth(-@left), right: to_hundredth(@right) }
}

// A tie goes up.
fn to_hundredth(x: Exact) -> Exact {
  hundredths = (x.units + units_per_hundredth / 2).floor_div(units_per_hundredth)
  Exact.units(hundredths * units_per_hundredth)
}

pub fn Edges.width(self) -> Exact { @right - @left }
