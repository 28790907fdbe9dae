// Strokes for the tests of several modules.
import ./curve { Knot, Knots }
import ./dots { Number, Point }

pub fn knot(x: Number, y: Number) -> Knot { Knot { at: Point { x, y } } }

// A coarse grid makes about-faces, straight runs and crossings common.
pub type Step = Int where -4 <= it <= 4
pub type Quarters = Int where 0 <= it <= 4

pub data Sketch { x: Step, y: Step, heading: Step?, is_corner: Bool, nib: Step, lift: Quarters }

// Starts left of the grid and ends right of it, so that any sketches make a stroke.
pub fn sketched(sketches: [Sketch]) -> Knots {
  var knots: List<Knot> = [knot(-5, 0)]
  for sketch in sketches {
    knots.push(Knot {
      at: Point { x: Number(sketch.x), y: Number(sketch.y) },
      heading: sketch.heading.map(step => Number(step * 45)),
      is_corner: sketch.is_corner,
      nib: Number(45 + sketch.nib * 15),
      touch: Number.units(100_000 - sketch.lift * 25_000),
    })
  }

  knots.push(knot(5, 0))
  knots.dedup_by(each => each.at)
  knots
}
