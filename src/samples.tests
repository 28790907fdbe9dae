// Strokes, measures and lessons for the tests of several modules.
import ./curve { Knot, Knots }
import ./dots { Number, Point }
import ./measure { Axis }

pub const letters_example: Str = embed "../examples/letters.reed"
pub const words_example: Str = embed "../examples/words.reed"
pub const lines_example: Str = embed "../examples/lines.reed"

pub fn knot(x: Number, y: Number) -> Knot { Knot { at: Point { x, y } } }

// A coarse grid makes about-faces, straight runs and crossings common.
pub type Step = Int where -4 <= it <= 4
pub type Quarters = Int where 0 <= it <= 4

pub data Sketch { x: Step, y: Step, heading: Step?, is_corner: Bool, nib: Step, lift: Quarters }

pub fn Sketch.knot(self) -> Knot {
  Knot {
    at: Point { x: Number(@x), y: Number(@y) },
    heading: @heading.map(step => Number(step * 45)),
    is_corner: @is_corner,
    nib: Number(45 + @nib * 15),
    touch: Number.units(100_000 - @lift * 25_000),
  }
}

// Starts left of the grid and ends right of it, so that any sketches make a stroke.
pub fn sketched(sketches: [Sketch]) -> Knots {
  var knots: List<Knot> = [knot(-5, 0)]
  for sketch in sketches { knots.push(sketch.knot()) }
  knots.push(knot(5, 0))
  knots.dedup_by(each => each.at)
  knots
}

// Sevenths and thirds keep the ink off the whole hundredths.
pub fn awkward(sketches: [Sketch]) -> Knots {
  sketched(sketches).map(knot => {
    Knot { ..knot, at: Point { x: dots.divide(knot.at.y, 7), y: dots.divide(knot.at.x, 3) } }
  })
}

// A stroke's definition, with its points named p0, p1 and so on.
pub fn written(name: Str, knots: Knots) -> Text {
  var source = "stroke {name} \{\n"
  for i, knot in knots {
    source += "p{i}: ({knot.at.x}, {knot.at.y}) nib {knot.nib} touch {knot.touch}"
    if knot.heading is some(heading) { source += " heading {heading}" }
    source += if knot.is_corner { " corner\n" } else { "\n" }
  }

  source + "}\n"
}

// In halves of a dot. A coarse grid makes measures that cross, overlap, lie side by side or have no
// length.
pub type Halves = Int where -6 <= it <= 6

pub data Ruler { axis: Axis, from: (Halves, Halves), to: (Halves, Halves), shift: Halves }

pub fn Ruler.line(self) -> Text {
  "measure {@axis.name} from {@from} / 2 to {@to} / 2 shift {@shift} / 2"
}
