// A figure as one pen draws it: in millimeters from the figure's origin, with y running down.
import ./dots { Vector }
import ./figure { Figure }
import ./layout { Entry, Extent }
import ./measure { Measure, spans }
import ./nib { Ring }
import ./pen { Pen }

pub data Drawing { ink: List<Ring>, gauges: List<Gauge> }

// A measure's dots, and the thin lines from their two ends to the points that are measured.
pub data Gauge { whole: List<Ring>, part: Ring?, witnesses: [Stretch; 2] }

pub data Stretch { from: Vector, to: Vector }

// Room for the thickness of the lines.
const margin = 0.5

pub fn draw(figure: Figure, pen: Pen) -> Drawing {
  Drawing {
    ink: figure.strokes.flat_map(knots => nib.ink(nib.sweep(knots))).map(ring => scaled(ring, pen)),
    gauges: figure.measures.map(each => gauge(each, pen)),
  }
}

fn scaled(points: [Vector], pen: Pen) -> List<Vector> { points.map(point => pen.on_paper(point)) }

fn gauge(measure: Measure, pen: Pen) -> Gauge {
  // Whatever the pen, a length of n dots gets exactly n dots.
  claim every n: Int {
    if spans(measure, n) { result.whole.size == n and result.part is none }
  }

  (marks, track) = (measure.marks(), measure.track())
  Gauge {
    whole: marks.whole.map(ring => scaled(ring, pen)),
    part: marks.part.map(ring => scaled(ring, pen)),
    witnesses: [
      Stretch { from: pen.on_paper(track.start), to: pen.on_paper(measure.from.vector()) },
      Stretch { from: pen.on_paper(track.end), to: pen.on_paper(measure.to.vector()) },
    ],
  }
}

fn Gauge.rings(self) -> List<Ring> {
  var rings = @whole + @witnesses.map(line => [line.from, line.to])
  if @part is some(part) { rings.push(part) }
  rings
}

pub fn Drawing.extents(self) -> Entry {
  rings = @ink + @gauges.flat_map(each => each.rings())
  Entry {
    model: extent_of(rings.flat_map(ring => ring)),
    tracing: extent_of(@ink.flat_map(ring => ring)),
  }
}

// The room that the figure's stated points take, which its drawing needs at the least. This is
// quick even for a figure that's far too large to draw.
pub fn least_extent(figure: Figure, pen: Pen) -> Extent {
  points = figure.strokes.flat_map(knots => knots.map(knot => knot.at))
    + figure.measures.flat_map(each => [each.from, each.to])
  extent_of(points.map(point => pen.on_paper(point.vector())))
}

// The baseline always counts, so that it runs through the figure's line.
fn extent_of(points: [Vector]) -> Extent {
  require points.size > 0

  var low = points[0], high = points[0]
  for point in points { (low, high) = (low.min(point), high.max(point)) }
  Extent {
    left: room_for(-low.x),
    right: room_for(high.x),
    above: room_for(max(-low.y, 0.0)),
    below: room_for(max(high.y, 0.0)),
  }
}

fn room_for(distance: F64) -> Int {
  (distance + margin).ceil().to_int() else panic("a drawing is finite")
}
